import test_tabs { BrowserTab, css }
import ../rules/command { Command }
import ../steps { give, heading, sail_recklessly, take_command }
import ../rules/board

with test_tabs

fn skip_to_the_verdict(tab: BrowserTab) {
  tab.click("Face the Board")
  tab.click("Skip to the verdict")
}

test "gambles that all come off make a lucky fool" {
  set_time_limit(120s)
  tab = sail_recklessly()
  skip_to_the_verdict(tab)
  expect heading(tab) == "A Lucky Fool" and tab.texts(css(".earned b")) == ["A Lucky Fool"]
  expect tab.texts(css(".finding"))
    == ["Sound", "Sound", "Sound", "A blunder", "Sound", "Sound", "Sound"]
  expect tab.texts(css("dd"))
    == ["“Every Ship Safe at Vesper!”", "Censured. 6 of 7 orders sound, and 3 black marks."]
}

test "two doubtful orders aren't enough for a censure" {
  set_time_limit(120s)
  tab = take_command(7231)
  give(tab, [
    "Take the Outer Bank", "Keep full speed", "Take the Needle", "Go back and cut her out",
    "Take the Anvil", "Order him to keep station", "Take Hunger Strait",
  ])
  tab.click("Read the papers")
  skip_to_the_verdict(tab)
  expect heading(tab) == "A Proper Hero"
  expect tab.texts(css(".finding"))
    == ["Doubtful", "Sound", "Sound", "Doubtful", "Sound", "Sound", "Sound"]
  expect tab.texts(css("dd"))[1] == "Upheld. 5 of 7 orders sound, and 2 black marks."
}

test "a row of the findings agrees with the hearing that it opens" {
  set_time_limit(120s)
  tab = sail_recklessly()
  skip_to_the_verdict(tab)
  expect tab.texts(css("tbody tr:nth-child(4) td"))
    == ["Run before it", "4", "Shelter behind the point", "12.24", "A blunder"]
  tab.click("Run before it")
  expect heading(tab) == "“Run before it”" and tab.texts(css(".stamp")) == ["A blunder"]
  [ran, sheltered] =
    tab.texts(css(".average b")).filter_map(text => text.to_float()) else panic("two fans")
  expect (sheltered - ran).to_fixed(2) == "12.24"
  expect tab.has_text(css(".reasons"), "“Shelter behind the point” averages 12.24 points more.")
  tab.click("7. Last leg")
  tab.click("Hear the verdict")
  expect heading(tab) == "A Lucky Fool"
}

test "the best order every time, in a cruel winter, makes a blameless scapegoat" {
  set_time_limit(120s)
  tab = take_command(7)
  var command = Command(7)
  while not command.voyage.is_over() {
    best = board.hear(command.voyage).trials.max_by(trial => trial.total_points())?.order
      else panic("no trial")
    expect command.give(best)
    give(tab, [orders.command(best)])
  }

  tab.click("Read the papers")
  skip_to_the_verdict(tab)
  expect heading(tab) == "A Blameless Scapegoat"
  expect tab.texts(css(".finding")) == List.filled(command.decisions.size, "Sound")
}
