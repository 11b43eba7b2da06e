import json
import test_tabs { BrowserTab, css }
import ../rules/record { Honor }
import ../rules/saved_voyage { SavedVoyage }
import ../support/steps { choose_convoy, give, heading, open_page, take_command }

with test_tabs

fn store_record(tab: BrowserTab, voyages: List<SavedVoyage>, titled: [Number]) {
  honors = titled.map(number => Honor { number, title: :lucky_fool })
  text =
    json.fill(`{"latest":?,"earlier":?,"honors":?}`, voyages.first(), voyages[1..].list(), honors)
  tab.store(:local, "career", text)
}

fn hint(tab: BrowserTab) -> Text { tab.texts(css("form small")).join(" ") }

test "whatever a convoy's past, its link offers it, and the box says where it stands" {
  set_time_limit(120s)
  tab = open_page()
  store_record(
    tab,
    [
      SavedVoyage { number: 1, orders: [] },
      SavedVoyage { number: 2, orders: [:follow(:skerry_lead)] },
      SavedVoyage { number: 3, orders: [:follow(:skerry_lead)], is_practice: true },
    ],
    [3, 4],
  )

  untouched = "The same number always gets the same winter."
  titled = "Your title on it is A Lucky Fool, and sailing it again is practice."
  said = [
    untouched,
    "Convoy 2 is waiting for you.",
    "Convoy 3 is waiting for you. {titled}",
    "Convoy 4 has been judged. {titled}",
    untouched,
  ]

  for i, words in said {
    tab.visit("/?convoy={i + 1}")
    expect (tab.value("Convoy number"), hint(tab)) == ("{i + 1}", words)
    tab.click("Return to convoy 2")
    tab.reload()
    expect tab.value("Convoy number") == "{i + 1}"
  }

  for i, words in said {
    tab.type("Convoy number", "{i + 1}")
    expect hint(tab) == words
  }
}

test "coming back from play offers a number that's neither waiting nor titled, while there is one" {
  set_time_limit(120s)
  tab = open_page()
  waiting = [SavedVoyage { number: 7, orders: [:follow(:skerry_lead)] }].list()
  others = List.filled_by(9999, i => Number(i + 1)).filter(number => number != 7)
  store_record(tab, waiting, others.filter(number => number != 4321))
  tab.visit("/?convoy=11")
  for number in [11, 7, 12] {
    choose_convoy(tab, number)
    tab.click("The Board of Hindsight")
    expect tab.value("Convoy number") == "4321"
  }

  store_record(tab, waiting, others)
  choose_convoy(tab, 7)
  tab.click("The Board of Hindsight")
  expect tab.is_enabled("Take command")
}

test "a waiting voyage is in sight as the page opens on a laptop" {
  tab = open_page()
  store_record(tab, [SavedVoyage { number: 7, orders: [:follow(:skerry_lead)] }], [])
  tab.visit("/?convoy=7")
  button = tab.bounding_box("Return to convoy 7")
  expect button.y + button.height <= 800.0
}

test "a convoy needs a number from 1 to 9999" {
  tab = open_page()
  for wrong in ["", "0", "10000", "ice"] {
    tab.type("Convoy number", wrong)
    expect tab.is_disabled("Take command") and tab.is_visible("Choose a number from 1 to 9999.")
  }

  tab.type("Convoy number", "9999")
  tab.click("Take command")
  expect tab.is_visible("Convoy 9999") and heading(tab) == "Out of Kettle Harbour"
}

test "a link offers its convoy until it has been taken, and a bad one is ignored" {
  tab = open_page("/?convoy=11")
  expect tab.value("Convoy number") == "11"
  tab.click("Take command")
  tab.click("The Board of Hindsight")
  expect tab.value("Convoy number") != "11"
  tab.visit("/?convoy=-4")
  expect not tab.is_disabled("Take command")
}

test "a link offers its convoy while that's waiting, and says so" {
  tab = take_command(7)
  give(tab, ["Take Skerry Lead"])
  tab.visit("/?convoy=7")
  expect tab.value("Convoy number") == "7" and tab.has_text(css("form"), "Convoy 7 is waiting")
}
