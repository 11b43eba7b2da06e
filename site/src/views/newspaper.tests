import test_tabs { css }
import ../steps { give, heading, sail_recklessly, take_command }

with test_tabs

test "the papers cheer a convoy that got through" {
  set_time_limit(120s)
  tab = sail_recklessly()
  expect heading(tab) == "Every Ship Safe at Vesper!"

  // The courses took 2, 0, 2, 0, 2, 0 and 2 days.
  expect tab.texts(css(".story")) == [
    "The icebreaker Fortitude entered Vesper on day 8 with 6 of her 6 ships. Not a life was lost.",
  ]
}

test "the papers cheer a convoy that's one ship short" {
  set_time_limit(120s)
  tab = take_command(7231)
  give(tab, [
    "Take the Outer Bank", "Keep full speed", "Take the Needle", "Go back and cut her out",
    "Take the Anvil", "Order him to keep station", "Take Hunger Strait",
  ])
  tab.click("Read the papers")
  expect heading(tab) == "Vesper Is Saved!"
  expect tab.texts(css(".story")) == [
    "The icebreaker Fortitude entered Vesper on day 15 with 5 of her 6 ships. At the bottom of the gulf: Dagmar. Holed, but afloat: St Olaf. Not a life was lost.",
  ]
}

test "the papers blame the order that cost most" {
  set_time_limit(120s)
  tab = take_command(7)
  give(tab, [
    "Take the Outer Bank", "Let him go home", "Take Widow’s Sound", "Turn the convoy to her",
    "Take Gannet Reach", "Shelter behind the point", "Take Hunger Strait",
  ])
  expect heading(tab) == "Frozen out"
  tab.click("Read the papers")
  expect heading(tab) == "4 Dead in the Ice"

  // The courses took 5, 0, 5, 3, 6, 2 and 3 days.
  expect tab.texts(css(".story")) == [
    "The icebreaker Fortitude found Vesper frozen shut on day 24, and must winter outside it with 5 of her 6 ships. At the bottom of the gulf: Marten. Holed, but afloat: Dagmar. The voyage cost 4 lives.",
  ]
  expect tab.has_text(css(".editorial"), "“Let him go home,” said the commander on day 5.")
}
