// Sailing a convoy that already has a title.
import json
import test_tabs { css }
import ./support/steps { copy_challenge, heading, hear_the_verdict, open_page, titles }
import ./support/voyages { reckless_voyage }

with test_tabs

test "an older page's voyage that earns another title than the one on record was practice" {
  set_time_limit(120s)
  given = reckless_voyage().decisions.map(decision => decision.order)
  tab = open_page()
  save =
    json.fill(`{"latest":{"number":11,"orders":?},"honors":[{"number":11,"title":"hero"}]}`, given)
  tab.store(:local, "career", save)
  tab.visit("/?convoy=11")
  expect tab.has_text(css("form"), "Convoy 11 has been judged.")
  expect not tab.has_text(css("main"), "record was lost")
  tab.click("Return to convoy 11")
  hear_the_verdict(tab)
  expect heading(tab) == "A Lucky Fool"
  expect tab.texts(css(".practice"))
    == ["This was practice. Your title on convoy 11 stands: A Proper Hero."]
  expect titles(tab) == ["A Proper Hero on 1 convoy so far"]
  expect copy_challenge(tab).starts_with("The Board of Hindsight calls me a proper hero.")
}
