import json
import test_tabs { BrowserTab, css, wait }
import ./rules/career { Honor, Logged }
import ./rules/helpers { play }
import ./steps { open_page }

with test_tabs

// Convoy 11 after this many orders. It arrives with the seventh.
fn voyage_after(count: Int) -> Logged {
  Logged { number: 11, orders: career.logged(play(11, [])).orders[..count].list() }
}

fn career_with(latest: Logged, titled: Number) -> Text {
  var kept = Career()
  kept.latest = latest
  kept.award(Honor { number: titled, title: :hero })
  json.encode(kept)
}

fn saved_voyage(tab: BrowserTab) -> Logged? {
  json.decode<Career>(try tab.stored(:local, "career")).latest
}

// Takes command, but says no to any question. Returns whether that left the save as it was.
fn is_guarded(tab: BrowserTab) -> Bool {
  before = saved_voyage(tab)
  tab.click("Take command")
  tab.press("escape")
  saved_voyage(tab) == before
}

test "a voyage is guarded by a question from its first order until it has arrived and has a title" {
  set_time_limit(120s)
  tab = open_page()
  for titled in [11, 12] {
    for count in 0..=7 {
      tab.store(:local, "career", career_with(voyage_after(count), titled))
      tab.reload()
      expect (count, is_guarded(tab)) == (count, count != 0 and (count, titled) != (7, 11))
    }
  }
}

test "another tab's voyage is guarded too, whatever this tab holds" {
  set_time_limit(120s)
  tab = open_page()
  others = [Logged { number: 12, orders: [] }, career.logged(play(12, []))]
  for held in others[..] + [voyage_after(0), voyage_after(5)] {
    for count in [3, 7] {
      tab.store(:local, "career", career_with(held, 12))
      tab.reload()
      tab.store(:local, "career", career_with(voyage_after(count), 12))
      expect is_guarded(tab)
    }
  }
}

test "however far behind a tab was, its next order is added to those that are saved" {
  set_time_limit(120s)
  tab = open_page()
  for count in [1, 3, 6] {
    for held in 0..count {
      tab.store(:local, "career", career_with(voyage_after(held), 12))
      tab.reload()
      tab.click("Return to convoy 11")

      // A tab that's out of sight may be frozen, and not hear of the save.
      tab.hide()
      tab.store(:local, "career", career_with(voyage_after(count), 12), is_heard: held % 2 == 0)
      tab.show()
      tab.click(css(".cards article:first-child button"))
      expect saved_voyage(tab) == voyage_after(count + 1)
    }
  }
}

test "with two voyages at stake, each is asked about before the new one starts" {
  tab = open_page()
  tab.store(:local, "career", career_with(career.logged(play(12, [])), 1))
  tab.store(:local, "career", career_with(voyage_after(3), 1))
  tab.type("Convoy number", "13")
  tab.click("Take command")
  for question in ["Leave convoy 12 without a verdict?", "Leave convoy 11 in the ice?"] {
    wait(1s)
    expect tab.is_visible(question) and saved_voyage(tab) == voyage_after(3)
    tab.click("Leave it")
  }

  expect saved_voyage(tab) == Logged { number: 13, orders: [] }
}
