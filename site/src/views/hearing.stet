// The inquiry: one hearing for each decision.
import browser
import widgets/tabs
import ../draw/fan
import ../game
import ../inquiry
import ../rules/record { Obstacle }
import ../rules/command { Decision }
import ../rules/verdict { Ruling }
import ../words/findings
import ../words/log
import ../words/orders
import ./exhibit { ExhibitView, Jump }
import ./trial { TrialCard }
import ./viewport { go_to }
import ./working { WorkingView }

pub view Inquiry() {
  task follow_open_hearing {
    restart on inquiry.open_turn

    await next_draw()
    loop {
      slide_row_to_open_hearing()
      await Window.wait_for(["resize"])
    }
  }

  <main class="inquiry">
    <tabs.Tabs
      id="hearings"
      aria-label="Hearings"
      items={List.filled_by(inquiry.rulings.size, i => i)}
      selected={inquiry.open_turn}
      on.select={inquiry.open(value)}
    >
      view label(turn) {
        "{turn + 1}. {orders.topic(game.command.decisions[turn].voyage)}"
      }
    </tabs.Tabs>
    <tabs.Panel id="hearings">
      <Hearing
        decision={game.command.decisions[inquiry.open_turn]}
        ruling={inquiry.rulings[inquiry.open_turn]}
      />
    </tabs.Panel>
  </main>
}

// Window.scroll_into_view could move the page too, and take "Next hearing" from under the finger.
fn slide_row_to_open_hearing() {
  row = document.query_selector("[role=tablist]") else return
  open = row.query_selector("[aria-selected=true]") else return
  (outer, inner) = (row.get_bounding_client_rect(), open.get_bounding_client_rect())
  row.scroll_by(min(inner.left - outer.left, 0.0) + max(inner.right - outer.right, 0.0), 0)
}

view Hearing(decision: Decision, ruling: Ruling) {
  live span = fan.span_of(ruling.hearing, decision.voyage)

  <div class="hearing">
    <header>
      <hgroup>
        <p class="eyebrow">"On day {decision.voyage.convoy.day}, you ordered"</p>
        <h1>"“{orders.words(decision.order)}”"</h1>
        <p class="reasons" key={inquiry.open_turn}>{findings.reasons(ruling)}</p>
      </hgroup>
      <p class="stamp {ruling.finding.name}" key={inquiry.open_turn}>{ruling.finding.label}</p>
      <Next/>
      <SailAgain turn={inquiry.open_turn}/>
    </header>
    <Evidence decision={decision}/>
    <div class="trials" key={inquiry.open_turn}>
      for i in 0..ruling.hearing.trials.size { <TrialCard ruling={ruling} index={i} span={@span}/> }
      <Jump to="exhibit">"See winter {inquiry.exhibit.winter + 1}’s chart and log"</Jump>
    </div>
    <Signpost/>
    <p class="legend">
      "Every fan sails the same hundred winters, and each winter agrees with all the reports that you had. "
      "A rib is one voyage, as long as the days it took, with × where a ship sank. Pick one to see it."
    </p>
    <p class="hindsight">
      <b>"The real winter, which the Board disregards. "</b>
      {findings.hindsight(ruling, game.command.voyage, inquiry.open_turn)}
    </p>
    <ExhibitView hearing={ruling.hearing} heard={decision.voyage}/>
    <WorkingView ruling={ruling} key={inquiry.open_turn}/>
  </div>
}

// The way from the fans to the working. While they're dimmed, it says why.
view Signpost() {
  <p class="signpost">
    if inquiry.spotlight is some(lit) {
      "{lit.fact.subject}: {findings.level_name(lit.fact, lit.level)}. The other winters are dimmed. "
      <button class="link" on.click={go_to("doubts")}>"Back to the levels"</button>
    } else {
      "Where did the points go? "
      <button class="link" on.click={go_to("working")}>"See the Board’s working"</button>
    }
  </p>
}

view Next() {
  live is_last = inquiry.open_turn + 1 == inquiry.rulings.size

  <div class="onward">
    <button
      class="primary"
      on.click={if @is_last { inquiry.conclude() } else { inquiry.open(inquiry.open_turn + 1) }}
    >
      if @is_last { "Hear the verdict" } else { "Next hearing" }
    </button>
    if not @is_last {
      <button class="link" on.click={inquiry.conclude()}>"Skip to the verdict"</button>
    }
  </div>
}

view SailAgain(turn: Int) {
  live obstacle = game.record.obstacle(game.session.to_save(), turn)

  <div class="again">
    <button
      disabled={@obstacle is not none}
      aria-describedby="again-note"
      on.click={game.sail_again(turn)}
    >
      "Sail again from here"
    </button>
    <small id="again-note" role="status">{again_note(@obstacle)}</small>
  </div>
}

table again_note(obstacle: Obstacle?) -> Str {
  none                   => "This voyage’s hearings won’t be kept."
  some(:unheard_verdict) => "Hear the verdict first."
  some(:other_voyage)    => "Finish the voyage that’s waiting on this convoy first."
}

// What the reports said of the facts that the choice turned on.
view Evidence(decision: Decision) {
  <ul class="evidence" aria-label="What you knew">
    for fact in decision.voyage.evidence() {
      <li>{log.known(fact, decision.voyage.dossier.band(fact))}</li>
    }
  </ul>
}
