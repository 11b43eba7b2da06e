// Plays at random in several tabs, against a plain model of the rules in README.md.
import random
import test_tabs { BrowserTab, css }
import ./rules/command { Command, Number }
import ./rules/verdict { Title }
import ./support/steps { choose_convoy, give, heading, hear_the_verdict, offers, open_page, titles }
import ./support/voyages { orders_of, sail }
import ./words/log
import ./words/orders

with test_tabs

data Sailing { command: Command, is_practice: Bool }

data Model {
  // The one that was last given an order comes first.
  waiting: List<Int> = [],
  sailings: Map<Int, Sailing> = Map(),
  titles: Map<Int, Title> = Map(),
  latest: Int? = none,
}

fn take_up(tab: BrowserTab, number: Number, edit model: Model) -> Sailing {
  var offered = copy model.waiting
  if model.latest is some(latest) and not offered.has(latest) { offered.insert(0, latest) }
  expect offers(tab) == offered
  choose_convoy(tab, number)
  if not model.waiting.has(number) {
    model.sailings[number] = Sailing {
      command: Command(number),
      is_practice: model.titles.has(number),
    }

    model.latest = number
  }

  model.sailings[number]
}

fn sail_on(tab: BrowserTab, number: Number, pick: Int, edit model: Model) {
  edit command = model.sailings[number].command
  options = command.voyage.options()
  expect command.give(options[pick % options.size])
  give(tab, [orders.words(options[pick % options.size])])
  model.waiting = [Int(number)] + model.waiting.filter(other => other != number)
  model.latest = number
}

fn face_judgment(tab: BrowserTab, held: Sailing, edit model: Model) {
  number = held.command.number
  findings = held.command.decisions.map(decision => verdict.rule_on(decision).finding)
  earned =
    verdict.title(verdict.is_cheered(held.command.voyage.convoy), verdict.is_upheld(findings))
  if not held.is_practice { model.titles[number] = earned }
  if model.waiting.has(number) and model.sailings[number] == held {
    model.waiting.retain(other => other != number)
    model.latest = number
  }

  hear_the_verdict(tab)
  expect heading(tab) == earned.label
  expect tab.has_text(css("main"), "practice") == held.is_practice
  expect titles(tab).map(text => "{text.cut_text(" on ").0}").sorted()
    == Title.all
      .filter(title => model.titles.values().has(title))
      .map(title => "{title.label}")
      .sorted()
}

// Goes from the verdict to one of its hearings, and sails again from there unless that's refused.
fn sail_again(tab: BrowserTab, held: Sailing, pick: Int, edit model: Model) -> Sailing? {
  (number, turn) = (held.command.number, pick % held.command.decisions.size)
  again = Sailing { command: sail(number, orders_of(held.command)[..turn]), is_practice: true }
  is_refused = model.waiting.has(number) and model.sailings[number] != again
  tab.click(css("tbody tr:nth-child({turn + 1}) button"))
  expect tab.is_disabled("Sail again from here") == is_refused
  expect tab.is_visible("This voyage’s hearings won’t be kept.") == not is_refused
  if is_refused {
    tab.click("The Board of Hindsight")
    return none
  }

  tab.click("Sail again from here")
  model.sailings[number] = again
  model.waiting.retain(other => other != number)
  if turn > 0 { model.waiting.insert(0, number) }
  model.latest = number
  again
}

test "whatever is done in three tabs, no order is lost and only a first sailing earns a title" {
  set_time_limit(960s)
  var rng = random.new(each(1, 2)), model = Model {}
  tabs = [open_page(), open_page(), open_page()]

  // The voyage that's on each tab's bridge.
  var held: List<Sailing?> = [none, none, none]
  for _ in 0..110 {
    at = rng.below(3)
    tab = tabs[at]
    match copy held[at] {
      none => held[at] = take_up(tab, if rng.chance(0.7) { 11 } else { 7 }, edit model)
      some(_) if rng.chance(0.2) => {
        if rng.chance(0.5) { tab.reload() } else { tab.click("The Board of Hindsight") }
        held[at] = none
      }
      some(sailing) if sailing.command.voyage.is_over() => {
        face_judgment(tab, sailing, edit model)
        if rng.chance(0.5) {
          held[at] = sail_again(tab, sailing, rng.below(11), edit model)
        } else {
          tab.click("Take another convoy")
          held[at] = none
        }
      }
      some(sailing) => sail_on(tab, sailing.command.number, rng.below(6), edit model)
    }

    for i, other in tabs {
      var sailing = held[i] else continue
      if not sailing.command.voyage.is_over() { sailing = model.sailings[sailing.command.number] }
      voyage = sailing.command.voyage
      expect other.is_visible("Convoy {sailing.command.number}")
      expect other.texts(css(".logbook .words")) == log.lines(voyage).map(line => line.text)
      held[i] = sailing
    }
  }

  expect model.titles.size == 2 and model.sailings.any((_, sailing) => sailing.is_practice)
}
