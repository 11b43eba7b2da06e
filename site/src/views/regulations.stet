// How the Board judges, with its numbers read from the rules themselves.
import widgets/dialog
import ../rules/convoy { Item }
import ../rules/verdict { Finding, doubtful_margin, marks_for_censure, sound_margin }
import ../words/findings

pub view Regulations() {
  var is_open = false

  <button type="button" class="link" on.click={@is_open = true}>"How you’re judged"</button>
  if @is_open {
    <dialog.Dialog aria-label="How you’re judged" on.close={@is_open = false}>
      <div class="regulations">
        <h2 tabindex="-1" autofocus>"Regulations of the Board"</h2>
        <p>
          "For each order, the Board draws a hundred winters that agree with every report you had. It "
          "tries all your options in those same winters, and its own officer finishes each voyage. "
          "The real winter gets no say. Every voyage is then scored:"
        </p>
        <dl>
          for item in Item.all {
            <div>
              <dt>{item.label}</dt>
              <dd>"{if item.points > 0 { "+" } else { "" }}{findings.points(item.points)}"</dd>
            </div>
          }
        </dl>
        <p class="margins">
          "An order within {sound_margin} points of the best average is sound. Within {doubtful_margin} it’s "
          "doubtful, and gets {Finding.doubtful.black_marks} black mark. Anything worse is a blunder, and "
          "gets {Finding.blunder.black_marks}. With {marks_for_censure} marks, you’re censured."
        </p>
        <p class="accounting">
          "The verdict’s account opens at the first hearing’s best average, and ends at your real points. "
          "For each order, " <em>"judgment"</em> " takes off its points behind the best. Its "
          <em>"luck"</em>
          " is the next hearing’s best average, or your real points after the last order, "
          "less that order’s average. So luck includes the chance of which hundred winters were drawn, "
          "and any difference between the officer’s orders and the best."
        </p>
        <p>
          "The newspapers are simpler. They cheer if you reach Vesper in time, with nobody dead and at "
          "most one ship short."
        </p>
        <p>
          "The pilot’s advice: reports are vague but never wrong. Trouble finds a holed ship first, and "
          "a second hole sinks her. Bad ice in one place hints at a hard winter everywhere."
        </p>
        <button type="button" on.click={@is_open = false}>"Understood"</button>
      </div>
    </dialog.Dialog>
  }
}
