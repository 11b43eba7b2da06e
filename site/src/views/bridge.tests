// Convoy 7 has a hard winter: close pack on both first passages, floes in the Needle, ridges in the
// Anvil, a leaking Marten, a sinking sealer, a storm, and a harbor that shuts after day 15.
import test_tabs { css, wait }
import ../support/steps { give, take_command }

with test_tabs

test "the calendar, the ships and the log follow the voyage" {
  tab = take_command(7)
  give(tab, ["Take Skerry Lead", "Let him go home", "Take the Needle"])
  expect tab.is_visible("Day 6") and tab.is_visible("Last day for Vesper: 15")
  expect tab.is_visible("2 legs to go. The pilot allows 3 or 4 days for a leg.")
  expect tab.count(css(".days .gone")) == 6 and tab.count(css(".days .shut")) == 9
  expect tab.texts(css(".ships small"))
    == ["sunk", "coal", "medicine", "lamp oil", "potatoes", "holed"]
  expect tab.texts(css(".logbook .loss .words")) == [
    "Close pack in Skerry Lead, and no room to turn. The Dagmar is holed, and pumping.",
    "Voss turned for home, and met ridges with nobody to break them. The Marten sank with flour aboard. 4 lives lost.",
  ]
}

test "a vague freeze-up is shown as a range of days" {
  tab = take_command(11)
  expect tab.is_visible("Last day for Vesper: 21 to 23")
  expect tab.count(css(".days .doubt")) == 2 and tab.count(css(".days .shut")) == 1
}

test "an order can't be given twice, or followed by another while it's under way" {
  tab = take_command(7)
  tab.double_click("Wait for the aeroplane")
  expect tab.is_disabled("Take Skerry Lead") and tab.is_visible("Day 0")
  wait(5s)
  expect tab.texts(css(".calendar strong")) == ["Day 1"]
  expect tab.texts(css("article button")) == ["Take Skerry Lead", "Take the Outer Bank"]
  expect tab.texts(css("article li:not(.ruled-out)"))
    == ["close pack 100% Dagmar holed 4 days", "close pack 100% 5 days"]
}

test "a new command that's taken while an order is under way starts clean" {
  tab = take_command(7)
  tab.click("Take Skerry Lead")
  tab.click("The Board of Hindsight")
  tab.click("Take command")
  expect not tab.is_disabled("Take Skerry Lead")
  wait(5s)
  expect tab.texts(css(".calendar strong")) == ["Day 0"]
}
