// The page as a whole.
import test_tabs { css }
import ./support/steps { heading, hearings_on, papers_on }
import ./support/voyages { reckless_voyage }

with test_tabs

test "every screen fits a phone" {
  set_time_limit(120s)
  tab = papers_on(reckless_voyage())
  tab.resize(360, 740)
  for step in ["Face the Board", "Skip to the verdict", "Take another convoy", "Take command"] {
    tab.click(step)
    expect not tab.overflows_horizontally(css("main"))
  }
}

test "no run of clicks and reloads breaks the page" {
  set_time_limit(120s)
  tab = hearings_on(reckless_voyage())
  tab.run_random_steps(60)
}

test "the example in README.md runs as it's shown" {
  set_time_limit(120s)
  tab = papers_on(reckless_voyage())
  expect heading(tab) == "Every Ship Safe at Vesper!"
  tab.click("Face the Board")
  for _ in 0..3 { tab.click("Next hearing") }
  expect heading(tab) == "“Run before it”" and tab.texts(css(".stamp")) == ["A blunder"]
  expect tab.has_text(css(".reasons"), "“Shelter behind the point” averages 12.24 points more.")
  for _ in 0..3 { tab.click("Next hearing") }
  tab.click("Hear the verdict")
  expect heading(tab) == "A Lucky Fool"
  expect tab.is_visible("Censured. 6 of 7 orders sound, and 3 black marks.")
  expect tab.texts(css(".account dd"))[1..3] == ["−17.67", "+39.03"]
  for step in ["Run before it", "Sail again from here"] { tab.click(step) }
  expect tab.is_enabled("Shelter behind the point")
}
