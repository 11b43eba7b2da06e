import test_tabs { BrowserTab, css, wait }
import ../rules/board
import ../rules/command { Command }
import ../support/steps {
  bridge_after, give, heading, hear_the_verdict, papers_on, sail_as, take_command, titles,
  verdict_on,
}
import ../support/voyages { anvil_voyage, play, reckless_voyage, sail }

with test_tabs

test "gambles that all come off make a lucky fool" {
  set_time_limit(120s)
  tab = verdict_on(reckless_voyage())
  expect heading(tab) == "A Lucky Fool" and tab.texts(css(".earned b")) == ["A Lucky Fool"]
  expect tab.texts(css(".finding"))
    == ["Sound", "Sound", "Sound", "A blunder", "Sound", "Sound", "Sound"]
  expect tab.texts(css(".summing-up dd"))
    == ["“Every Ship Safe at Vesper!”", "Censured. 6 of 7 orders sound, and 3 black marks."]
  expect tab.texts(css(".account dd")) == ["90.64", "−17.67", "+39.03", "112"]
  expect tab.texts(css("tbody td:nth-child(5)"))
    == ["+8.68", "+2.06", "+3.27", "+16.31", "+7.12", "−0.06", "+1.65"]
}

test "two doubtful orders aren't enough for a censure" {
  set_time_limit(120s)
  tab = verdict_on(anvil_voyage())
  expect heading(tab) == "A Proper Hero"
  expect tab.texts(css(".finding"))
    == ["Doubtful", "Sound", "Sound", "Doubtful", "Sound", "Sound", "Sound"]
  expect tab.texts(css(".summing-up dd"))[1] == "Upheld. 5 of 7 orders sound, and 2 black marks."
}

test "a row of the findings agrees with the hearing that it opens" {
  set_time_limit(120s)
  tab = verdict_on(reckless_voyage())
  expect tab.texts(css("tbody tr:nth-child(4) td"))
    == ["Run before it", "4", "Shelter behind the point", "12.24", "+16.31", "A blunder"]
  tab.click("Run before it")
  expect heading(tab) == "“Run before it”" and tab.texts(css(".stamp")) == ["A blunder"]
  [ran, sheltered] =
    tab.texts(css(".average b")).filter_map(text => text.to_float()) else panic("two fans")
  expect (sheltered - ran).to_fixed(2) == "12.24"
  expect tab.has_text(css(".reasons"), "“Shelter behind the point” averages 12.24 points more.")
  tab.click("7. Last leg")
  tab.click("Hear the verdict")
  expect heading(tab) == "A Lucky Fool"
}

test "the best order every time, in a cruel winter, makes a blameless scapegoat" {
  set_time_limit(120s)
  tab = take_command(7)
  var command = Command(7)
  while not command.voyage.is_over() {
    best = board.hear(command.voyage).trials.max_by(trial => trial.total_points())?.order
      else panic("no trial")
    expect command.give(best)
    give(tab, [orders.words(best)])
  }

  hear_the_verdict(tab)
  expect heading(tab) == "A Blameless Scapegoat"
  expect tab.texts(css(".finding")) == List.filled(command.decisions.size, "Sound")
}

// The table of findings that the rules give for these orders, one cell after another.
fn findings_for(command: Command) -> List<Text> {
  rulings = command.decisions.map(verdict.rule_on)
  List.filled_by(rulings.size, turn => turn).flat_map(turn => {
    (decision, ruling) = (command.decisions[turn], rulings[turn])
    next =
      rulings.get(turn + 1)?.best_trial().total_points() else (100 * command.voyage.convoy.points())
    is_best = ruling.best_trial().order == decision.order
    [
      orders.words(decision.order),
      "{decision.voyage.convoy.day}",
      if is_best { "The same" } else { orders.words(ruling.best_trial().order) },
      (F64(ruling.shortfall) / 100.0).to_fixed(2),
      findings.difference(next - ruling.given_trial().total_points()),
      "{ruling.finding.label}",
    ].list()
  })
}

test "each voyage in a tab gets its own findings, and the same ones after a reload" {
  set_time_limit(120s)
  tab = verdict_on(reckless_voyage())

  // The first has as many orders as the voyage before it, and the second is on the same convoy.
  for (number, pick) in [(7, u8(1)), (7, u8(2))] {
    command = play(number, [pick; 11])
    tab.click("Take another convoy")
    sail_as(tab, command)
    hear_the_verdict(tab)
    expect tab.texts(css("tbody td")) == findings_for(command)
  }

  (title, table) = (heading(tab), tab.texts(css("tbody td")))
  tab.reload()
  tab.click("Return to convoy 7")
  hear_the_verdict(tab)
  expect heading(tab) == title and tab.texts(css("tbody td")) == table

  // Only the first verdict on convoy 7 is on record.
  expect title == "A Plain Fool"
  expect titles(tab)
    == ["A Lucky Fool on 1 convoy so far", "A Blameless Scapegoat on 1 convoy so far"]
}

test "three doubtful orders are enough for a censure, however the papers cheer" {
  set_time_limit(120s)
  command = sail(7193, [
    "Take the Outer Bank", "Order him to keep station", "Take Widow’s Sound",
    "Turn the convoy to her", "Take Gannet Reach", "Go dead slow", "Wait for the aeroplane",
    "Take Hunger Strait",
  ])
  tab = papers_on(command)
  expect heading(tab) == "Vesper Is Saved!"
  expect tab.texts(css(".editorial"))[0].starts_with(
    "Our view. “Turn the convoy to her,” said the commander on day 7, and how right it proved!"
  )
  for step in ["Face the Board", "Skip to the verdict"] { tab.click(step) }
  expect tab.texts(css(".finding"))
    == ["Doubtful", "Doubtful", "Sound", "Sound", "Sound", "Doubtful", "Sound", "Sound"]
  expect tab.texts(css("tbody tr:has(.doubtful) td:nth-child(4)")) == ["3.85", "5.96", "5.45"]
  expect heading(tab) == "A Lucky Fool"
  expect tab.is_visible("Censured. 5 of 8 orders sound, and 3 black marks.")
}

test "a voyage that loses every ship still berths, and is judged like any other" {
  set_time_limit(120s)
  command = sail(655, [
    "Take Skerry Lead", "Keep full speed", "Take the Needle", "Let her work herself free",
    "Take the Anvil", "Order him to keep station", "Take Hunger Strait",
  ])
  tab = bridge_after(command)
  expect tab.texts(css(".ships small")) == List.filled(6, "sunk")
  expect tab.texts(css(".choice hgroup p")) == ["Berthed at Vesper with 0 ships."]
  tab.click("Read the papers")
  expect heading(tab) == "13 Dead in the Ice"
  for step in ["Face the Board", "Skip to the verdict"] { tab.click(step) }
  expect heading(tab) == "A Plain Fool"
  expect tab.is_visible("Censured. 3 of 7 orders sound, and 12 black marks.")
  expect tab.texts(css(".account dd")) == ["79.19", "−64.44", "−155.75", "−141"]
}

test "the findings sort by luck, and a row that has moved still opens its own hearing" {
  set_time_limit(120s)
  tab = verdict_on(reckless_voyage())
  luck = css("th button", showing: "Luck")
  tab.click(luck)
  expect tab.texts(css("tbody td:nth-child(5)"))
    == ["−0.06", "+1.65", "+2.06", "+3.27", "+7.12", "+8.68", "+16.31"]
  tab.click(luck)
  expect tab.texts(css("tbody tr:first-child :is(button, .finding)"))
    == ["Run before it", "A blunder"]
  tab.click(css("tbody tr:first-child button"))
  expect tab.texts(css("[role=tab][aria-selected=true]")) == ["4. Gale"]
}

test "a title counts once, and its challenge leads a friend to the same convoy" {
  set_time_limit(120s)
  tab = verdict_on(reckless_voyage())
  tab.click("Run before it")
  tab.click("Skip to the verdict")
  expect tab.texts(css(".quarter small")) == ["on 1 convoy so far"]
  tab.click("Copy a challenge")
  wait(1s)
  expect tab.copied()?.starts_with("The Board of Hindsight calls me a lucky fool.") == true
  expect tab.copied()?.ends_with("/?convoy=11") == true
}
