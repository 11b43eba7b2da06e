// The page as a whole.
import test_tabs { css }
import ./support/steps { hearings_on, papers_on }
import ./support/voyages { reckless_voyage }

with test_tabs

test "every screen fits a phone" {
  set_time_limit(120s)
  tab = papers_on(reckless_voyage())
  tab.resize(360, 740)
  for step in ["Face the Board", "Skip to the verdict", "Take another convoy", "Take command"] {
    tab.click(step)
    expect not tab.overflows_horizontally(css("main"))
  }
}

test "no run of clicks and reloads breaks the page" {
  set_time_limit(120s)
  tab = hearings_on(reckless_voyage())
  tab.run_random_steps(60)
}
