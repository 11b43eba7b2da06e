// Sailing a convoy that already has a title.
import test_tabs { css }
import ./rules/saved_voyage
import ./support/saves { save_with }
import ./support/steps {
  choose_convoy, copy_challenge, give, heading, hear_the_verdict, offers, open_page, sail_as,
  titles, verdict_on,
}
import ./support/voyages { orders_of, reckless_voyage, sheltered_voyage }

with test_tabs

test "an older page's voyage that earns another title than the one on record was practice" {
  set_time_limit(120s)
  tab = open_page()
  tab.store(:local, "career", save_with(saved_voyage.of(reckless_voyage(), false), 11))
  tab.visit("/?convoy=11")
  expect tab.has_text(css("form"), "Convoy 11 has been judged.")
  expect not tab.has_text(css("main"), "record was lost")
  tab.click("Return to convoy 11")
  hear_the_verdict(tab)
  expect heading(tab) == "A Lucky Fool"
  expect tab.texts(css(".practice"))
    == ["This was practice. Your title on convoy 11 stands: A Proper Hero."]
  expect titles(tab) == ["A Proper Hero on 1 convoy so far"]
  expect copy_challenge(tab).starts_with("The Board of Hindsight calls me a proper hero.")
}

test "a second sailing is practice, which waits like any other and leaves the title as it was" {
  set_time_limit(120s)
  tab = verdict_on(reckless_voyage())

  // To hear the first verdict again isn't practice.
  tab.reload()
  tab.click("Return to convoy 11")
  hear_the_verdict(tab)
  expect heading(tab) == "A Lucky Fool" and tab.count(css(".practice")) == 0

  tab.click("Take another convoy")
  expect tab.value("Convoy number") != "11"
  tab.visit("/?convoy=11")
  expect tab.has_text(css("form"), "A Lucky Fool, and sailing it again is practice.")
  tab.click("Take command")
  expect tab.texts(css(".calendar strong")) == ["Day 0"]
  give(tab, orders_of(sheltered_voyage()))

  tab.reload()
  choose_convoy(tab, 11)
  hear_the_verdict(tab)
  expect heading(tab) == "A Proper Hero"
  expect tab.is_visible("Upheld. 7 of 7 orders sound, and 0 black marks.")
  expect tab.texts(css(".account dd")) == ["90.64", "−5.43", "+24.79", "110"]
  expect tab.texts(css(".practice"))
    == ["This was practice. Your title on convoy 11 stands: A Lucky Fool."]
  expect titles(tab) == ["A Lucky Fool on 1 convoy so far"]
  expect copy_challenge(tab).starts_with("The Board of Hindsight calls me a lucky fool. Try")

  tab.click("Take another convoy")
  choose_convoy(tab, 12)
  tab.click("The Board of Hindsight")
  expect offers(tab) == [12]
}

test "a practice voyage earns nothing, even if the title before it was lost" {
  set_time_limit(120s)
  tab = verdict_on(reckless_voyage())
  tab.click("Take another convoy")
  sail_as(tab, reckless_voyage())
  tab.store(:local, "career", tab.stored(:local, "career")?.replace("lucky_fool", "lucky_foal"))
  hear_the_verdict(tab)
  expect tab.has_text(css(".practice"), "no longer on record") and titles(tab).is_empty()
  challenge = copy_challenge(tab)
  expect challenge.starts_with("I have faced the Board of Hindsight. Try the same winter: ")
  expect challenge.ends_with("/?convoy=11")
}
