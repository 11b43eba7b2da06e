// The voyage: the chart, the choice at hand, and the log.
import ../game
import ../rules/convoy { Convoy, Ship }
import ../rules/plan
import ../rules/reports
import ../rules/voyage { Order, Voyage }
import ../words/log
import ../words/orders
import ./chart { Chart }
import ./choice { Choice }
import ./logbook { Logbook }

pub view Bridge() {
  var pointed_at: Order? = none

  <main class="bridge">
    <div class="helm">
      <Chart
        label="The chart of your voyage"
        voyage={game.voyage}
        pointed_at={@pointed_at}
        under_way={game.under_way}
      />
      <Choice pointed_at={edit @pointed_at}/>
    </div>
    <aside>
      <Calendar voyage={game.voyage}/>
      <Ships convoy={game.voyage.convoy}/>
      <Logbook title="Log of the Fortitude" lines={log.lines(game.voyage)} still_open={true}/>
    </aside>
  </main>
}

const days_shown = 24

// A row of days, with those that have gone and those on which Vesper may be shut.
view Calendar(voyage: Voyage) {
  band = voyage.dossier.band(:freeze_up)
  last_days = reports.last_days(band)

  <section class="calendar" aria-label="The date">
    <p>
      <strong>"Day {voyage.convoy.day}"</strong>
      <span>{log.known(:freeze_up, band)}</span>
    </p>
    <div class="days" aria-hidden="true">
      for day in 1..=days_shown {
        <i
          class.gone={day <= voyage.convoy.day}
          class.doubt={last_days.earliest < day <= last_days.latest}
          class.shut={day > last_days.latest}
        ></i>
      }
    </div>
    if not voyage.is_over() {
      legs = plan.legs_from(voyage.stop)
      <small>
        "{legs.with_noun("leg", "legs")} to go. The pilot allows 3 or 4 days for a leg."
      </small>
    }
  </section>
}

view Ships(convoy: Convoy) {
  <ul class="ships" aria-label="The convoy">
    for ship in Ship.all {
      state = convoy.state(ship)
      <li class={state.name}>
        <b>{ship.title}</b>
        " "
        <small>
          if state == :sound { {ship.cargo} } else { {orders.state_word(state)} }
        </small>
      </li>
    }
  </ul>
}
