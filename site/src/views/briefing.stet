// The first screen.
import router
import ../game
import ../rules/command { Command, Number }
import ../rules/reports { any_level }
import ./chart { Chart }
import ./regulations { Regulations }

pub view Briefing() {
  var number: Number? = first_number()
  live in_harbor = Command(@number else 1).voyage
  live waiting = game.record.waiting()

  <main class="briefing" class.has-list={not @waiting.is_empty()}>
    <Chart label="A chart of the gulf, with a convoy waiting" voyage={@in_harbor}/>
    <div class="letter">
      if game.has_lost_some {
        <p class="alert warning" role="alert">
          "Some of your record was lost, because the save was damaged. All that could be read has been kept."
        </p>
      }
      <hgroup>
        <p class="eyebrow">"November 1929"</p>
        <h1>"The Board of Hindsight"</h1>
        <p>
          "Take six ships through the ice to Vesper before its harbour freezes. The reports are "
          "patchy, and one captain wants to turn back."
        </p>
        <p>
          "Afterwards the newspapers will judge how it turned out. The Board will replay each of your "
          "orders in a hundred winters that you couldn’t have told apart, and judge the choice."
        </p>
        <div><Regulations/></div>
      </hgroup>
      <form on.submit={if @number is some(number) { game.start(number) }}>
        <label>
          "Convoy number"
          <input inputmode="numeric" value={edit @number}/>
        </label>
        <small role="status">{advice(@number)}</small>
        <button class="primary" disabled={@number is none}>"Take command"</button>
        if game.record.latest is some(latest) and not latest.is_waiting() {
          <Return number={latest.number}/>
        }
      </form>
      if not @waiting.is_empty() {
        <section aria-labelledby="unjudged">
          <h2 id="unjudged" class="eyebrow">"Still to be judged"</h2>
          <ul>
            for convoy in @waiting { <li><Return number={convoy}/></li> }
          </ul>
        </section>
      }
    </div>
  </main>
}

view Return(number: Number) {
  <button type="button" on.click={game.resume(number)}>"Return to convoy {number}"</button>
}

fn advice(chosen: Number?) -> Text {
  number = chosen else return "Choose a number from 1 to 9999."
  is_waiting = game.record.is_waiting(number)
  state = if is_waiting {
    "Convoy {number} is waiting for you."
  } else {
    "Convoy {number} has been judged."
  }

  if game.record.title_on(number) is some(title) {
    return "{state} Your title on it is {title.label}, and sailing it again is practice."
  }

  if is_waiting { state } else { "The same number always gets the same winter." }
}

// A link's convoy is always offered as the page opens, and after play until it has been taken.
fn first_number() -> Number {
  fresh = game.record.fresh_numbers()
  if router.query("convoy")?.to_int() is some(given) and Number.of(given) is some(linked) {
    if not game.has_command or (linked != game.command.number and fresh.has(linked)) {
      return linked
    }
  }

  if fresh.is_empty() { 1 + Random.below(9999) } else { fresh[Random.below(fresh.size)] }
}
