import test_tabs { css, wait }
import ./support/steps {
  choose_convoy, give, heading, hear_the_verdict, hearings_on, offers, open_page, papers_on, place,
  take_command, verdict_on,
}
import ./support/voyages { reckless_voyage }

with test_tabs

test "a reload keeps the voyage, even an order that was still under way" {
  tab = take_command(7)
  give(tab, ["Wait for the aeroplane"])
  tab.click("Take Skerry Lead")
  tab.reload()
  tab.click("Return to convoy 7")
  expect heading(tab) == "Captain Voss wants to turn back"
  expect tab.texts(css(".calendar strong")) == ["Day 5"]
}

test "taking command of a waiting convoy returns to its voyage, even after another" {
  tab = take_command(7)
  give(tab, ["Take Skerry Lead"])
  tab.click("The Board of Hindsight")
  choose_convoy(tab, 12)
  tab.click("The Board of Hindsight")
  expect offers(tab) == [12, 7]
  choose_convoy(tab, 7)
  expect place(tab) == "Captain Voss wants to turn back, Day 4"
}

test "a voyage that has arrived waits for its verdict, through a reload and another command" {
  set_time_limit(120s)
  tab = papers_on(reckless_voyage())
  tab.reload()
  choose_convoy(tab, 12)
  tab.reload()
  tab.click("Return to convoy 11")
  expect heading(tab) == "Vesper"
}

test "a save that can't be read is ignored" {
  tab = open_page()
  tab.store(:local, "career", `{"latest":{"number":0,"orders":[]},"honors":[]}`)
  tab.reload()
  expect tab.texts(css("form button")) == ["Take command"]
}

test "the game goes on when nothing can be saved" {
  tab = take_command(7)
  tab.set_storage_full(true)
  give(tab, ["Take Skerry Lead", "Let him go home", "Take the Needle"])
  expect tab.texts(css(".calendar strong")) == ["Day 6"]
}

test "a title counts once, and its challenge leads a friend to the same convoy" {
  set_time_limit(120s)
  tab = verdict_on(reckless_voyage())
  tab.click("Run before it")
  tab.click("Skip to the verdict")
  expect tab.texts(css(".quarter small")) == ["on 1 convoy so far"]
  tab.click("Copy a challenge")
  wait(1s)
  expect tab.copied()?.starts_with("The Board of Hindsight calls me a lucky fool.") == true
  expect tab.copied()?.ends_with("/?convoy=11") == true
}

test "a link offers its convoy until it has been taken, and a bad one is ignored" {
  tab = open_page("/?convoy=11")
  expect tab.value("Convoy number") == "11"
  tab.click("Take command")
  tab.click("The Board of Hindsight")
  expect tab.value("Convoy number") != "11"
  tab.visit("/?convoy=-4")
  expect not tab.is_disabled("Take command")
}

test "the regulations give the scale that the Board uses" {
  tab = take_command(7)
  tab.click("How you’re judged")
  expect tab.texts(css(".regulations dd")) == ["+20", "+15", "−10", "−5", "−1", "−50"]
  expect tab.has_text(css(".margins"), "within 3 points of the best average is sound. Within 8")
  tab.click("Understood")
  expect tab.count(css(".regulations")) == 0
}

test "the regulations explain the account, and own up to what its luck includes" {
  tab = take_command(7)
  tab.resize(390, 800)
  tab.click("How you’re judged")
  for words in [
    "judgment takes off its points behind",
    "the chance of which hundred winters were drawn",
    "any difference between the officer’s orders and the best",
  ] {
    expect tab.has_text(css(".accounting"), words)
  }

  expect not tab.overflows_horizontally(css("dialog"))
  tab.click("Understood")
  expect tab.count(css(".regulations")) == 0
}

test "every screen fits a phone" {
  set_time_limit(120s)
  tab = papers_on(reckless_voyage())
  tab.resize(360, 740)
  for step in ["Face the Board", "Skip to the verdict", "Take another convoy", "Take command"] {
    tab.click(step)
    expect not tab.overflows_horizontally(css("main"))
  }
}

test "no run of clicks and reloads breaks the page" {
  set_time_limit(120s)
  tab = hearings_on(reckless_voyage())
  tab.run_random_steps(60)
}

test "two tabs sail their own convoys, and neither erases the other's title" {
  set_time_limit(120s)
  second = take_command(7)
  first = hearings_on(reckless_voyage())
  second.click("Take Skerry Lead")
  first.click("Skip to the verdict")
  wait(2s)
  give(second, ["Let him go home"])
  expect heading(first) == "A Lucky Fool" and heading(second) == "Round Widow Island"
  expect first.texts(css(".quarter small")) == ["on 1 convoy so far"]
  first.reload()
  expect first.is_visible("Return to convoy 7")
}

test "a tab that was opened earlier keeps another tab's voyage" {
  idle = open_page()
  give(take_command(7), ["Take Skerry Lead"])
  choose_convoy(idle, 12)
  idle.reload()
  expect offers(idle) == [12, 7]
}

test "a tab that was opened earlier doesn't take a voyage back to where it was" {
  tab = take_command(7)
  idle = open_page()
  give(tab, ["Take Skerry Lead", "Let him go home"])
  tab.close()
  idle.click("Return to convoy 7")
  expect heading(idle) == "Round Widow Island"
}

test "a voyage that's left before its verdict can't be sailed again with hindsight" {
  set_time_limit(120s)
  tab = hearings_on(reckless_voyage())
  tab.click("The Board of Hindsight")
  choose_convoy(tab, 11)
  expect place(tab) == "Vesper, Day 8"
  hear_the_verdict(tab)
  expect heading(tab) == "A Lucky Fool" and not tab.has_text(css("main"), "practice")
  expect tab.is_visible("Censured. 6 of 7 orders sound, and 3 black marks.")
}

test "two tabs on different convoys each keep their voyage" {
  (first, second) = (take_command(7), take_command(11))
  give(first, ["Take Skerry Lead", "Let him go home"])
  give(second, ["Take Skerry Lead"])
  first.close()
  second.close()

  tab = open_page()
  expect offers(tab) == [11, 7]
  tab.click("Return to convoy 11")
  expect place(tab) == "A ship is caught, Day 2"
  tab.click("The Board of Hindsight")
  tab.click("Return to convoy 7")
  expect place(tab) == "Round Widow Island, Day 4"
}

test "thirty convoys wait at once, and each can be reached on a phone" {
  set_time_limit(240s)
  tab = open_page()
  for number in 1..=30 {
    choose_convoy(tab, number)
    tab.click("Take Skerry Lead")
    tab.click("The Board of Hindsight")
  }

  tab.reload()
  expect offers(tab) == List.filled_by(30, i => 30 - i)
  tab.resize(390, 800)
  expect not tab.overflows_horizontally(css("html"))
  expect tab.bounding_box("Take command").y < tab.bounding_box("Return to convoy 30").y
  for number in 1..=30 {
    tab.click("Return to convoy {number}")
    expect tab.is_visible("Convoy {number}")
    tab.click("The Board of Hindsight")
  }
}

test "a link offers its convoy while that's waiting, and says so" {
  tab = take_command(7)
  give(tab, ["Take Skerry Lead"])
  tab.visit("/?convoy=7")
  expect tab.value("Convoy number") == "7" and tab.has_text(css("form"), "Convoy 7 is waiting")
}
