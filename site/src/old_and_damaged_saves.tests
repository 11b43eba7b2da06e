// What the page makes of an older page's save, and of a damaged one.
import test_tabs { BrowserTab, css }
import ./support/saves { in_the_save, save_with, voyage_after }
import ./support/steps { choose_convoy, give, offers, open_page, place }

with test_tabs

const older_save = `{"latest":{"number":7,"orders":["scout",{"follow":"skerry_lead"}]},"honors":[{"number":11,"title":"lucky_fool"},{"number":7231,"title":"hero"}]}`

fn open_with(save: Str) -> BrowserTab {
  tab = open_page()
  tab.store(:local, "career", save)
  tab.reload()
  tab
}

// The older save, once this page has written it again with convoy 13 begun.
fn newer_save() -> Text {
  tab = open_with(older_save)
  choose_convoy(tab, 13)
  save = tab.stored(:local, "career") else panic("it was saved")
  tab.close()
  save
}

fn tells_of_a_loss(tab: BrowserTab) -> Bool { tab.has_text(css("main"), "record was lost") }

// The titles that the first screen gives convoys 11 and 7231.
fn titles_shown(tab: BrowserTab) -> List<Text> {
  var shown = List<Text>()
  for (number, title) in [(11, "A Lucky Fool"), (7231, "A Proper Hero")] {
    tab.type("Convoy number", "{number}")
    if tab.has_text(css("form"), title) { shown.push(title) }
  }

  shown
}

fn sail_convoy_12_and_reload(tab: BrowserTab) {
  choose_convoy(tab, 12)
  give(tab, ["Take Skerry Lead"])
  tab.click("The Board of Hindsight")
  expect tells_of_a_loss(tab)
  tab.reload()
  expect not tells_of_a_loss(tab)
}

test "an older page's save opens whole" {
  tab = open_with(older_save)
  expect not tells_of_a_loss(tab) and titles_shown(tab) == ["A Lucky Fool", "A Proper Hero"]
  choose_convoy(tab, 7)
  expect place(tab) == "Captain Voss wants to turn back, Day 5"
  expect tab.stored(:local, "career.unread") is none
}

test "a misspelt order costs only its voyage" {
  set_time_limit(120s)
  for save in [older_save, newer_save()] {
    damaged = save.replace("skerry_lead", "skerry_led")
    tab = open_with(damaged)
    expect titles_shown(tab) == ["A Lucky Fool", "A Proper Hero"]
    expect tells_of_a_loss(tab) and not offers(tab).has(7)
    sail_convoy_12_and_reload(tab)
    expect titles_shown(tab) == ["A Lucky Fool", "A Proper Hero"] and offers(tab) == [12]
    expect tab.stored(:local, "career.unread") == damaged
    tab.close()
  }
}

test "a misspelt title costs only itself" {
  set_time_limit(120s)
  for save in [older_save, newer_save()] {
    tab = open_with(save.replace("hero", "heron"))
    expect titles_shown(tab) == ["A Lucky Fool"] and tells_of_a_loss(tab) and offers(tab).has(7)
    sail_convoy_12_and_reload(tab)
    expect titles_shown(tab) == ["A Lucky Fool"] and offers(tab) == [12, 7]
    tab.click("Return to convoy 7")
    expect place(tab) == "Captain Voss wants to turn back, Day 5"
    tab.close()
  }
}

test "if nothing can be read, the page says so and starts a new record" {
  tab = open_with("not a record")
  expect tells_of_a_loss(tab) and titles_shown(tab).is_empty() and offers(tab).is_empty()
  sail_convoy_12_and_reload(tab)
  expect offers(tab) == [12] and tab.stored(:local, "career.unread") == "not a record"
}

test "damage that's done while the page is open is told of too" {
  tab = open_with(older_save)
  damaged = older_save.replace("hero", "heron")
  tab.store(:local, "career", damaged, is_heard: false)
  sail_convoy_12_and_reload(tab)
  expect titles_shown(tab) == ["A Lucky Fool"] and offers(tab) == [12, 7]
  expect tab.stored(:local, "career.unread") == damaged
}

test "a save that can't be read is ignored" {
  tab = open_page()
  tab.store(:local, "career", `{"latest":{"number":0,"orders":[]},"honors":[]}`)
  tab.reload()
  expect tab.texts(css("form button")) == ["Take command"]
}

test "an older save's voyage waits from its first order until it has arrived and has a title" {
  set_time_limit(120s)
  tab = open_page()
  for titled in [11, 12] {
    for count in 0..=7 {
      tab.store(:local, "career", save_with(voyage_after(count), titled))
      tab.reload()
      expect offers(tab) == [11]
      choose_convoy(tab, 11)
      kept = if (count, titled) == (7, 11) { 0 } else { count }
      expect in_the_save(tab)?.orders == voyage_after(kept).orders
      expect tab.is_visible("Day {voyage_after(kept).replay().voyage.convoy.day}")
    }
  }
}
