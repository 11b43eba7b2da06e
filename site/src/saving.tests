// What the browser keeps, and how a voyage waits for its verdict.
import test_tabs { css }
import ./support/steps {
  choose_convoy, give, heading, hear_the_verdict, hearings_on, offers, open_page, papers_on, place,
  take_command,
}
import ./support/voyages { reckless_voyage }

with test_tabs

test "a reload keeps the voyage, even an order that was still under way" {
  tab = take_command(7)
  give(tab, ["Wait for the aeroplane"])
  tab.click("Take Skerry Lead")
  tab.reload()
  tab.click("Return to convoy 7")
  expect heading(tab) == "Captain Voss wants to turn back"
  expect tab.texts(css(".calendar strong")) == ["Day 5"]
}

test "taking command of a waiting convoy returns to its voyage, even after another" {
  tab = take_command(7)
  give(tab, ["Take Skerry Lead"])
  tab.click("The Board of Hindsight")
  choose_convoy(tab, 12)
  tab.click("The Board of Hindsight")
  expect offers(tab) == [12, 7]
  choose_convoy(tab, 7)
  expect place(tab) == "Captain Voss wants to turn back, Day 4"
}

test "a voyage that has arrived waits for its verdict, through a reload and another command" {
  set_time_limit(120s)
  tab = papers_on(reckless_voyage())
  tab.reload()
  choose_convoy(tab, 12)
  tab.reload()
  tab.click("Return to convoy 11")
  expect heading(tab) == "Vesper"
}

test "a voyage that's left before its verdict can't be sailed again with hindsight" {
  set_time_limit(120s)
  tab = hearings_on(reckless_voyage())
  tab.click("The Board of Hindsight")
  choose_convoy(tab, 11)
  expect place(tab) == "Vesper, Day 8"
  hear_the_verdict(tab)
  expect heading(tab) == "A Lucky Fool" and not tab.has_text(css("main"), "practice")
  expect tab.is_visible("Censured. 6 of 7 orders sound, and 3 black marks.")
}

test "thirty convoys wait at once, and each can be reached on a phone" {
  set_time_limit(240s)
  tab = open_page()
  for number in 1..=30 {
    choose_convoy(tab, number)
    tab.click("Take Skerry Lead")
    tab.click("The Board of Hindsight")
  }

  tab.reload()
  expect offers(tab) == List.filled_by(30, i => 30 - i)
  tab.resize(390, 800)
  expect not tab.overflows_horizontally(css("html"))
  expect tab.bounding_box("Take command").y < tab.bounding_box("Return to convoy 30").y
  for number in 1..=30 {
    tab.click("Return to convoy {number}")
    expect tab.is_visible("Convoy {number}")
    tab.click("The Board of Hindsight")
  }
}

test "the game goes on when nothing can be saved" {
  tab = take_command(7)
  tab.set_storage_full(true)
  give(tab, ["Take Skerry Lead", "Let him go home", "Take the Needle"])
  expect tab.texts(css(".calendar strong")) == ["Day 6"]
}
