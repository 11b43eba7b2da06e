// The first screen.
import router
import widgets/dialog
import ../game
import ../rules/command { Command, Number }
import ../rules/reports { any_level }
import ./chart { Chart }
import ./regulations { Regulations }

pub view Briefing() {
  var number: Number? = first_number()
  live waiting = Command(@number else 1).voyage

  <main class="briefing">
    <Chart label="A chart of the gulf, with a convoy waiting" voyage={@waiting}/>
    <div class="letter">
      <hgroup>
        <p class="eyebrow">"November 1929"</p>
        <h1>"The Board of Hindsight"</h1>
        <p>
          "Take six ships through the ice to Vesper before its harbour freezes. The reports are "
          "patchy, and one captain wants to turn back."
        </p>
        <p>
          "Afterwards the newspapers will judge how it turned out. The Board will replay each of your "
          "orders in a hundred winters that you couldn’t have told apart, and judge the choice."
        </p>
        <div><Regulations/></div>
      </hgroup>
      <form on.submit={await take_command(@number)}>
        <label>
          "Convoy number"
          <input inputmode="numeric" value={edit @number}/>
        </label>
        <small>
          if @number is none {
            "Choose a number from 1 to 9999."
          } else {
            "The same number always gets the same winter."
          }
        </small>
        <button class="primary" disabled={@number is none}>"Take command"</button>
        if game.has_command {
          <button type="button" on.click={game.show(:bridge)}>
            "Return to convoy {game.command.number}"
          </button>
        }
      </form>
    </div>
  </main>
}

// A link may name a convoy, which is offered until it has been taken.
fn first_number() -> Number {
  if router.query("convoy")?.to_int() is some(given) and Number.of(given) is some(linked) {
    is_current = game.has_command and game.command.number == linked
    if not is_current and not game.record.honors.any(honor => honor.number == linked) {
      return linked
    }
  }

  1 + Random.below(9999)
}

fn take_command(number: Number?) {
  chosen = number else return
  for at_stake in game.voyages_at_stake() {
    if not await agrees_to_leave(at_stake) { return }
  }

  game.start(chosen)
}

fn agrees_to_leave(command: Command) -> Bool {
  plight = if command.voyage.is_over() { "without a verdict" } else { "in the ice" }
  await dialog.confirm(
    "Leave convoy {command.number} {plight}?",
    detail: "That voyage will be forgotten.",
    accept: "Leave it",
    is_destructive: true,
  )
}
