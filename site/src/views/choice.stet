// The choice at hand, with a card for each order that can be given.
import ../game
import ../rules/courses { Course }
import ../rules/prospects
import ../rules/voyage { Order, Voyage }
import ../words/log
import ../words/orders
import ./viewport { has_one_column }

pub view Choice(edit pointed_at: Order?) {
  <section class="choice" aria-label="Your orders" tabindex="-1">
    <p role="status" class="latest">
      if game.under_way is some(order) {
        "“{orders.words(order)}.” Aye aye."
      } else if game.voyage.log.last() is some(entry) {
        <span class={log.kind_of(entry).name}>{log.entry_words(entry)}</span>
      } else {
        "Each order shows what it may meet, the pilot’s odds on that, and what it would cost."
      }
    </p>
    if game.voyage.stage() is some(stage) {
      <hgroup>
        <h1>{orders.heading(stage)}</h1>
        <p>{orders.situation(stage, game.voyage.convoy)}</p>
      </hgroup>
      <div class="cards">
        for order in game.voyage.options() key orders.words(order) {
          <Card order={order} pointed_at={edit @pointed_at}/>
        }
      </div>
    } else {
      <hgroup>
        <h1>
          if game.voyage.convoy.is_frozen_out { "Frozen out" } else { "Vesper" }
        </h1>
        <p>{log.arrival(game.voyage.convoy).text}</p>
      </hgroup>
      <button class="primary" autofocus on.click={game.show(:newspaper)}>"Read the papers"</button>
    }
  </section>
}

view Card(order: Order, edit pointed_at: Order?) {
  <article
    class.given={game.under_way == order}
    class.scout={order == :scout}
    on.pointerenter={@pointed_at = order}
    on.pointerleave={@pointed_at = none}
    on.focusin={@pointed_at = order}
    on.focusout={@pointed_at = none}
  >
    <button class="plain" disabled={game.under_way is not none} on.click={choose(order)}>
      {orders.words(order)}
    </button>
    match order {
      :follow(course) => <Prospects voyage={game.voyage} course={course}/>
      :scout => <p>
        "It costs 1 day. Then you’ll know the ice in both passages, and choose again."
      </p>
    }
  </article>
}

fn choose(order: Order) {
  game.give(order)

  // On a narrow screen the cards are stacked, and the chart is out of sight above them.
  if has_one_column() { Window.scroll_to("top") }
}

view Prospects(voyage: Voyage, course: Course) {
  <small>{course.hinges_on.subject}</small>
  <ul>
    for prospect in prospects.of(voyage, course) {
      <li class.ruled-out={not prospect.is_possible} style.--chance="{prospect.percent}%">
        <span class="level">{course.hinges_on.word(prospect.level)}</span>
        " "
        if prospect.is_possible {
          <span class="percent">"{prospect.percent}%"</span>
          " "
          <span class="cost">
            <em>
              for i, harm in orders.harms(prospect.cost, prospect.warning) key i {
                if i > 0 { ", " }
                <span>{harm}</span>
              }
            </em>
            " "
            <span>{orders.delay(prospect.cost)}</span>
          </span>
        } else {
          <span class="cost">"ruled out"</span>
        }
      </li>
    }
  </ul>
}
