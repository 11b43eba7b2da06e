// The first screen.
import ../game
import ../rules/command { Command, Number }
import ../rules/reports { any_level }
import ./chart { Chart }

pub view Briefing() {
  var number: Number? = Number.of(1 + Random.below(9999))
  live waiting = Command(@number else 1).voyage

  <main class="briefing">
    <Chart label="A chart of the gulf, with a convoy waiting" voyage={@waiting}/>
    <div class="letter">
      <hgroup>
        <p class="eyebrow">"November 1929"</p>
        <h1>"The Board of Hindsight"</h1>
        <p>
          "Take six ships through the ice to Vesper before its harbour freezes. The reports are "
          "patchy, and one captain wants to turn back."
        </p>
        <p>
          "Afterwards the newspapers will judge how it turned out. The Board will replay each of your "
          "orders in a hundred winters that you couldn’t have told apart, and judge the choice."
        </p>
      </hgroup>
      <form on.submit={if @number is some(chosen) { game.start(chosen) }}>
        <label>
          "Convoy number"
          <input inputmode="numeric" value={edit @number}/>
        </label>
        <small>
          if @number is none {
            "Choose a number from 1 to 9999."
          } else {
            "The same number always gets the same winter."
          }
        </small>
        <button class="primary" disabled={@number is none}>"Take command"</button>
      </form>
    </div>
  </main>
}
