// The first screen.
import router
import ../game
import ../rules/command { Command, Number }
import ../rules/reports { any_level }
import ./chart { Chart }
import ./regulations { Regulations }

pub view Briefing() {
  var number: Number? = first_number()
  live in_harbor = Command(@number else 1).voyage
  live waiting = game.record.waiting()

  <main class="briefing">
    <Chart label="A chart of the gulf, with a convoy waiting" voyage={@in_harbor}/>
    <div class="letter">
      <hgroup>
        <p class="eyebrow">"November 1929"</p>
        <h1>"The Board of Hindsight"</h1>
        <p>
          "Take six ships through the ice to Vesper before its harbour freezes. The reports are "
          "patchy, and one captain wants to turn back."
        </p>
        <p>
          "Afterwards the newspapers will judge how it turned out. The Board will replay each of your "
          "orders in a hundred winters that you couldn’t have told apart, and judge the choice."
        </p>
        <div><Regulations/></div>
      </hgroup>
      <form on.submit={if @number is some(number) { game.start(number) }}>
        <label>
          "Convoy number"
          <input inputmode="numeric" value={edit @number}/>
        </label>
        <small>
          if @number is none {
            "Choose a number from 1 to 9999."
          } else {
            "The same number always gets the same winter."
          }
        </small>
        <button class="primary" disabled={@number is none}>"Take command"</button>
        if game.record.latest is some(latest) and not latest.is_waiting() {
          <Return number={latest.number}/>
        }
      </form>
      if not @waiting.is_empty() {
        <section aria-labelledby="unjudged">
          <h2 id="unjudged" class="eyebrow">"Still to be judged"</h2>
          <ul>
            for convoy in @waiting { <li><Return number={convoy}/></li> }
          </ul>
        </section>
      }
    </div>
  </main>
}

view Return(number: Number) {
  <button type="button" on.click={game.resume(number)}>"Return to convoy {number}"</button>
}

// A link may name a convoy, which is offered until it has been taken.
fn first_number() -> Number {
  if router.query("convoy")?.to_int() is some(given) and Number.of(given) is some(linked) {
    is_current = game.record.latest?.number == linked
    if not is_current and not game.record.honors.any(honor => honor.number == linked) {
      return linked
    }
  }

  1 + Random.below(9999)
}
