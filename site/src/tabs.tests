// Several tabs on one save.
import random
import test_tabs { BrowserTab, css, wait }
import ./rules/command { Command, Number }
import ./rules/saved_voyage { SavedVoyage }
import ./rules/verdict { Title }
import ./support/saves { in_the_save, save_with, voyage_after }
import ./support/steps {
  choose_convoy, give, heading, hear_the_verdict, hearings_on, offers, open_page, place,
  take_command, titles, verdict_on,
}
import ./support/voyages { anvil_voyage, orders_of, play, reckless_voyage, sail }
import ./words/log
import ./words/orders

with test_tabs

test "two tabs sail their own convoys, and neither erases the other's title" {
  set_time_limit(120s)
  second = take_command(7)
  first = hearings_on(reckless_voyage())
  second.click("Take Skerry Lead")
  first.click("Skip to the verdict")
  wait(2s)
  give(second, ["Let him go home"])
  expect heading(first) == "A Lucky Fool" and heading(second) == "Round Widow Island"
  expect first.texts(css(".quarter small")) == ["on 1 convoy so far"]
  first.reload()
  expect first.is_visible("Return to convoy 7")
}

test "two tabs on different convoys each keep their voyage" {
  (first, second) = (take_command(7), take_command(11))
  give(first, ["Take Skerry Lead", "Let him go home"])
  give(second, ["Take Skerry Lead"])
  first.close()
  second.close()

  tab = open_page()
  expect offers(tab) == [11, 7]
  tab.click("Return to convoy 11")
  expect place(tab) == "A ship is caught, Day 2"
  tab.click("The Board of Hindsight")
  tab.click("Return to convoy 7")
  expect place(tab) == "Round Widow Island, Day 4"
}

test "a tab that was opened earlier keeps another tab's voyage" {
  idle = open_page()
  give(take_command(7), ["Take Skerry Lead"])
  choose_convoy(idle, 12)
  idle.reload()
  expect offers(idle) == [12, 7]
}

test "a tab that was opened earlier doesn't take a voyage back to where it was" {
  tab = take_command(7)
  idle = open_page()
  give(tab, ["Take Skerry Lead", "Let him go home"])
  tab.close()
  idle.click("Return to convoy 7")
  expect heading(idle) == "Round Widow Island"
}

test "a voyage that a tab hasn't heard of is kept too, whatever that tab holds" {
  set_time_limit(120s)
  tab = open_page()
  others = [SavedVoyage { number: 12, orders: [] }, saved_voyage.of(play(12, []), false)]
  for held in others[..] + [voyage_after(0), voyage_after(5)] {
    for (count, chosen) in [(3, 11), (7, 13)] {
      tab.store(:local, "career", save_with(held, 12))
      tab.reload()
      tab.store(:local, "career", save_with(voyage_after(count), 12), is_heard: false)
      choose_convoy(tab, chosen)
      expect in_the_save(tab) == voyage_after(count)
    }
  }
}

test "however far behind a tab was, its next order is added to those that are saved" {
  set_time_limit(120s)
  tab = open_page()
  for count in [1, 3, 6] {
    for held in 0..count {
      tab.store(:local, "career", save_with(voyage_after(held), 12))
      tab.reload()
      tab.click("Return to convoy 11")

      // A tab that's out of sight may be frozen, and not hear of the save.
      tab.hide()
      tab.store(:local, "career", save_with(voyage_after(count), 12), is_heard: held % 2 == 0)
      tab.show()
      tab.click(css(".cards article:first-child button"))
      expect in_the_save(tab) == voyage_after(count + 1)
    }
  }
}

test "an order that crosses another tab's is dropped, and the saved one stands" {
  set_time_limit(120s)
  for order in ["Take the Outer Bank", "Wait for the aeroplane", "Take Skerry Lead"] {
    tab = take_command(11)
    tab.store(:local, "career", save_with(voyage_after(1), 12), is_heard: false)
    give(tab, [order])
    expect place(tab) == "A ship is caught, Day 2" and in_the_save(tab) == voyage_after(1)
    give(tab, ["Go back and cut her out"])
    expect in_the_save(tab) == voyage_after(2)
    tab.store(:local, "career", none)
    tab.close()
  }
}

test "an order is saved beside one that another tab has just given to another convoy" {
  tab = take_command(7)
  tab.store(:local, "career", save_with(voyage_after(1), 12), is_heard: false)
  give(tab, ["Take Skerry Lead", "Let him go home"])
  expect in_the_save(tab) == voyage_after(1) and in_the_save(tab, number: 7)?.orders.size == 2
}

test "a tab that slept through a voyage's end and its verdict can't sail it another way" {
  tab = take_command(11)
  tab.store(:local, "career", save_with(voyage_after(7), 11), is_heard: false)
  give(tab, ["Take the Outer Bank"])
  expect heading(tab) == "Vesper" and in_the_save(tab)?.orders == voyage_after(7).orders
}

test "a tab that's reading the Board can be sent back to the bridge by another tab's save" {
  set_time_limit(120s)
  for is_in_a_hearing in [false, true] {
    tab = verdict_on(anvil_voyage())
    if is_in_a_hearing {
      tab.click("Take the Anvil")
      tab.click(css(".doubt:last-child tr:first-child button"))
    }

    tab.store(:local, "career", `{"latest":{"number":7231,"orders":[]},"honors":[]}`)
    wait(1s)
    expect heading(tab) == "Out of Kettle Harbour"
    tab.close()
  }
}

// The rest plays at random in three tabs, against a plain model of the rules in README.md.
data Sailing { command: Command, is_practice: Bool }

data Model {
  // The one that was last given an order comes first.
  waiting: List<Int> = [],
  sailings: Map<Int, Sailing> = Map(),
  titles: Map<Int, Title> = Map(),
  latest: Int? = none,
}

fn take_up(tab: BrowserTab, number: Number, edit model: Model) -> Sailing {
  var offered = copy model.waiting
  if model.latest is some(latest) and not offered.has(latest) { offered.insert(0, latest) }
  expect offers(tab) == offered
  choose_convoy(tab, number)
  if not model.waiting.has(number) {
    model.sailings[number] = Sailing {
      command: Command(number),
      is_practice: model.titles.has(number),
    }

    model.latest = number
  }

  model.sailings[number]
}

fn sail_on(tab: BrowserTab, number: Number, pick: Int, edit model: Model) {
  edit command = model.sailings[number].command
  options = command.voyage.options()
  expect command.give(options[pick % options.size])
  give(tab, [orders.words(options[pick % options.size])])
  model.waiting = [Int(number)] + model.waiting.filter(other => other != number)
  model.latest = number
}

fn face_judgment(tab: BrowserTab, held: Sailing, edit model: Model) {
  number = held.command.number
  findings = held.command.decisions.map(decision => verdict.rule_on(decision).finding)
  earned =
    verdict.title(verdict.is_cheered(held.command.voyage.convoy), verdict.is_upheld(findings))
  if not held.is_practice { model.titles[number] = earned }
  if model.waiting.has(number) and model.sailings[number] == held {
    model.waiting.retain(other => other != number)
    model.latest = number
  }

  hear_the_verdict(tab)
  expect heading(tab) == earned.label
  expect tab.has_text(css("main"), "practice") == held.is_practice
  expect titles(tab).map(text => "{text.cut_text(" on ").0}").sorted()
    == Title.all
      .filter(title => model.titles.values().has(title))
      .map(title => "{title.label}")
      .sorted()
}

// Goes from the verdict to one of its hearings, and sails again from there unless that's refused.
fn sail_again(tab: BrowserTab, held: Sailing, pick: Int, edit model: Model) -> Sailing? {
  (number, turn) = (held.command.number, pick % held.command.decisions.size)
  again = Sailing { command: sail(number, orders_of(held.command)[..turn]), is_practice: true }
  is_refused = model.waiting.has(number) and model.sailings[number] != again
  tab.click(css("tbody tr:nth-child({turn + 1}) button"))
  expect tab.is_disabled("Sail again from here") == is_refused
  expect tab.is_visible("This voyage’s hearings won’t be kept.") == not is_refused
  if is_refused {
    tab.click("The Board of Hindsight")
    return none
  }

  tab.click("Sail again from here")
  model.sailings[number] = again
  model.waiting.retain(other => other != number)
  if turn > 0 { model.waiting.insert(0, number) }
  model.latest = number
  again
}

test "whatever is done in three tabs, no order is lost and only a first sailing earns a title" {
  set_time_limit(960s)
  var rng = random.new(each(1, 2)), model = Model {}
  tabs = [open_page(), open_page(), open_page()]

  // The voyage that's on each tab's bridge.
  var held: List<Sailing?> = [none, none, none]
  for _ in 0..110 {
    at = rng.below(3)
    tab = tabs[at]
    match copy held[at] {
      none => held[at] = take_up(tab, if rng.chance(0.7) { 11 } else { 7 }, edit model)
      some(_) if rng.chance(0.2) => {
        if rng.chance(0.5) { tab.reload() } else { tab.click("The Board of Hindsight") }
        held[at] = none
      }
      some(sailing) if sailing.command.voyage.is_over() => {
        face_judgment(tab, sailing, edit model)
        if rng.chance(0.5) {
          held[at] = sail_again(tab, sailing, rng.below(11), edit model)
        } else {
          tab.click("Take another convoy")
          held[at] = none
        }
      }
      some(sailing) => sail_on(tab, sailing.command.number, rng.below(6), edit model)
    }

    for i, other in tabs {
      var sailing = held[i] else continue
      if not sailing.command.voyage.is_over() { sailing = model.sailings[sailing.command.number] }
      voyage = sailing.command.voyage
      expect other.is_visible("Convoy {sailing.command.number}")
      expect other.texts(css(".logbook .words")) == log.lines(voyage).map(line => line.text)
      held[i] = sailing
    }
  }

  expect model.titles.size == 2 and model.sailings.any((_, sailing) => sailing.is_practice)
}
