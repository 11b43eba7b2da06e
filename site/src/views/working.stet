// The Board's working: how the order that was given compares with a rival.
import ../game
import ../inquiry
import ../rules/verdict { Ruling }
import ../words/findings
import ../words/orders
import ./doubts { DoubtTable }
import ./heads { Heads }

pub view WorkingView(ruling: Ruling) {
  live working = game.session.working(inquiry.open_turn, inquiry.rival)

  <section id="working" class="working" aria-label="The Board’s working" tabindex="-1">
    <header>
      <h2>"The Board’s working"</h2>
      <div class="rivals" role="radiogroup" aria-label="Rival">
        <span class="muted">"Your order against"</span>
        for i, trial in ruling.hearing.trials key i {
          if i == ruling.given { continue }
          <label>
            <input
              type="radio"
              name="rival"
              checked={i == inquiry.rival}
              on.change={inquiry.compare_with(i)}
            />
            {orders.words(trial.order)}
          </label>
        }
      </div>
      <p class="lead">"Your lead " <b>{findings.difference(@working.lead)}</b></p>
    </header>
    <section aria-label="Where the points went">
      <h3>"Where the points went"</h3>
      <p class="deciding">
        {findings.deciding(@working, ruling.hearing.trials[@working.rival].order)}
      </p>
      <Heads figures={@working.figures}/>
    </section>
    <section id="doubts" class="doubts" aria-label="What it turned on" tabindex="-1">
      <h3>"What it turned on"</h3>
      if @working.doubts.is_empty() {
        <p>
          "Nothing was in doubt: the reports left just one level for each item of “What you knew”."
        </p>
      } else {
        <p>
          "Your order’s wins and losses at each level that the reports allowed, and that level’s share of your lead. "
          "Pick a level to see its winters in the fans."
        </p>
        for doubt in @working.doubts key doubt.fact {
          <DoubtTable doubt={doubt} given={ruling.given}/>
        }
      }
    </section>
  </section>
}
