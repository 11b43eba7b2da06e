import test_tabs { css }
import ../support/steps { bridge_after, give, heading, papers_on, take_command }
import ../support/voyages { anvil_voyage, reckless_voyage, sail }

with test_tabs

test "the papers cheer a convoy that got through" {
  set_time_limit(120s)
  tab = papers_on(reckless_voyage())
  expect heading(tab) == "Every Ship Safe at Vesper!"

  // The courses took 2, 0, 2, 0, 2, 0 and 2 days.
  expect tab.texts(css(".story")) == [
    "The icebreaker Fortitude entered Vesper on day 8 with 6 of her 6 ships. Not a life was lost.",
  ]
}

test "the papers cheer a convoy that's one ship short" {
  set_time_limit(120s)
  tab = papers_on(anvil_voyage())
  expect heading(tab) == "Vesper Is Saved!"
  expect tab.texts(css(".story")) == [
    "The icebreaker Fortitude entered Vesper on day 15 with 5 of her 6 ships. At the bottom of the gulf: Dagmar. Holed, but afloat: St Olaf. Not a life was lost.",
  ]
}

test "the papers blame the order that cost most" {
  set_time_limit(120s)
  tab = take_command(7)
  give(tab, [
    "Take the Outer Bank", "Let him go home", "Take Widow’s Sound", "Turn the convoy to her",
    "Take Gannet Reach", "Shelter behind the point", "Take Hunger Strait",
  ])
  expect heading(tab) == "Frozen out"
  tab.click("Read the papers")
  expect heading(tab) == "4 Dead in the Ice"

  // The courses took 5, 0, 5, 3, 6, 2 and 3 days.
  expect tab.texts(css(".story")) == [
    "The icebreaker Fortitude found Vesper frozen shut on day 24, and must winter outside it with 5 of her 6 ships. At the bottom of the gulf: Marten. Holed, but afloat: Dagmar. The voyage cost 4 lives.",
  ]
  expect tab.has_text(css(".editorial"), "“Let him go home,” said the commander on day 5.")
}

test "a convoy that outlasts the calendar is frozen in, and the papers tell each ship's fate" {
  set_time_limit(120s)
  command = sail(6790, [
    "Take Skerry Lead", "Go dead slow", "Wait for the aeroplane", "Take Widow’s Sound",
    "Let her work herself free", "Wait for the aeroplane", "Take Gannet Reach", "Let him go home",
    "Wait for the aeroplane", "Take Lantern Road",
  ])
  tab = bridge_after(command)
  expect tab.texts(css(".calendar strong")) == ["Day 25"]
  expect tab.count(css(".days i")) == 24 and tab.count(css(".days .gone")) == 24
  expect tab.texts(css(".logbook .words")).last()
    == "Too late. Frozen in with 4 ships, within sight of the town."
  tab.click("Read the papers")
  expect heading(tab) == "Frozen In, a Mile from Port"
  expect tab.texts(css(".story"))[0].ends_with(
    "At the bottom of the gulf: Dagmar. Turned back: Marten. Holed, but afloat: St Olaf. Not a life was lost."
  )
}
