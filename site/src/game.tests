import json
import test_tabs { BrowserTab, css }
import ./rules/record { Honor }
import ./rules/saved_voyage { SavedVoyage }
import ./support/steps { choose_convoy, heading, offers, open_page, place, take_command }
import ./support/voyages { play }

with test_tabs

// Convoy 11 after this many orders. It arrives with the seventh.
fn voyage_after(count: Int) -> SavedVoyage {
  SavedVoyage { number: 11, orders: saved_voyage.of(play(11, []), false).orders[..count].list() }
}

// A save from before voyages waited, when it held only the latest.
fn save_with(latest: SavedVoyage, titled: Number) -> Text {
  json.fill(`{"latest":{"number":?,"orders":?},"honors":[?]}`, latest.number, latest.orders, Honor {
    number: titled,
    title: :hero,
  })
}

fn in_the_save(tab: BrowserTab, number: Number = 11) -> SavedVoyage? {
  json.decode<Record>(try tab.stored(:local, "career")).voyage_on(number)
}

test "an older save's voyage waits from its first order until it has arrived and has a title" {
  set_time_limit(120s)
  tab = open_page()
  for titled in [11, 12] {
    for count in 0..=7 {
      tab.store(:local, "career", save_with(voyage_after(count), titled))
      tab.reload()
      expect offers(tab) == [11]
      choose_convoy(tab, 11)
      kept = if (count, titled) == (7, 11) { 0 } else { count }
      expect in_the_save(tab)?.orders == voyage_after(kept).orders
      expect tab.is_visible("Day {voyage_after(kept).replay().voyage.convoy.day}")
    }
  }
}

test "a voyage that a tab hasn't heard of is kept too, whatever that tab holds" {
  set_time_limit(120s)
  tab = open_page()
  others = [SavedVoyage { number: 12, orders: [] }, saved_voyage.of(play(12, []), false)]
  for held in others[..] + [voyage_after(0), voyage_after(5)] {
    for (count, chosen) in [(3, 11), (7, 13)] {
      tab.store(:local, "career", save_with(held, 12))
      tab.reload()
      tab.store(:local, "career", save_with(voyage_after(count), 12), is_heard: false)
      choose_convoy(tab, chosen)
      expect in_the_save(tab) == voyage_after(count)
    }
  }
}

test "however far behind a tab was, its next order is added to those that are saved" {
  set_time_limit(120s)
  tab = open_page()
  for count in [1, 3, 6] {
    for held in 0..count {
      tab.store(:local, "career", save_with(voyage_after(held), 12))
      tab.reload()
      tab.click("Return to convoy 11")

      // A tab that's out of sight may be frozen, and not hear of the save.
      tab.hide()
      tab.store(:local, "career", save_with(voyage_after(count), 12), is_heard: held % 2 == 0)
      tab.show()
      tab.click(css(".cards article:first-child button"))
      expect in_the_save(tab) == voyage_after(count + 1)
    }
  }
}

test "an order that crosses another tab's is dropped, and the saved one stands" {
  set_time_limit(120s)
  for order in ["Take the Outer Bank", "Wait for the aeroplane", "Take Skerry Lead"] {
    tab = take_command(11)
    tab.store(:local, "career", save_with(voyage_after(1), 12), is_heard: false)
    steps.give(tab, [order])
    expect place(tab) == "A ship is caught, Day 2" and in_the_save(tab) == voyage_after(1)
    steps.give(tab, ["Go back and cut her out"])
    expect in_the_save(tab) == voyage_after(2)
    tab.store(:local, "career", none)
    tab.close()
  }
}

test "an order is saved beside one that another tab has just given to another convoy" {
  tab = take_command(7)
  tab.store(:local, "career", save_with(voyage_after(1), 12), is_heard: false)
  steps.give(tab, ["Take Skerry Lead", "Let him go home"])
  expect in_the_save(tab) == voyage_after(1) and in_the_save(tab, number: 7)?.orders.size == 2
}

test "a tab that slept through a voyage's end and its verdict can't sail it another way" {
  tab = take_command(11)
  tab.store(:local, "career", save_with(voyage_after(7), 11), is_heard: false)
  steps.give(tab, ["Take the Outer Bank"])
  expect heading(tab) == "Vesper" and in_the_save(tab)?.orders == voyage_after(7).orders
}
