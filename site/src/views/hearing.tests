import test_tabs { BrowserTab, css, wait }
import ../rules/command { Command }
import ../support/steps { give, heading, hearings_on, take_command }
import ../support/voyages { longest_voyage, orders_of, reckless_voyage, ruinous_voyage, sail }

with test_tabs

// In convoy 7, this reaches the last leg on day 12 with the Marten and the Dagmar sunk, the St Olaf
// holed, and 11 dead. The aeroplane then finds close pack in both passages.
fn voyage_with_nothing_hidden() -> Command {
  sail(7, [
    "Take the Outer Bank", "Let him go home", "Take the Needle", "Hold your course",
    "Take the Anvil", "Run before it", "Wait for the aeroplane", "Take Lantern Road",
  ])
}

test "when nothing is hidden any more, all hundred winters end alike" {
  set_time_limit(120s)
  tab = hearings_on(voyage_with_nothing_hidden())
  tab.click("8. Last leg again")
  wait(3s)
  expect heading(tab) == "“Take Lantern Road”" and tab.is_visible("On day 13, you ordered")
  expect tab.texts(css(".evidence li")) == [
    "Ice in Hunger Strait: close pack",
    "Ice in Lantern Road: close pack",
    "Last day for Vesper: 15",
  ]
  expect tab.texts(css(".trial dd")) == ["0", "0", "0", "100", "0", "0", "0", "100"]

  // Hunger Strait sinks the St Olaf by day 16: 60 - 30 - 55 - 16 - 50.
  // Lantern Road keeps her afloat until day 18: 75 - 20 - 55 - 18 - 50.
  expect tab.texts(css(".average b")) == ["−91.00", "−68.00"]
  expect tab.texts(css(".given h2, .given .tag")) == ["Take Lantern Road", "Your order", "Best"]
  expect tab.texts(css(".stamp")) == ["Sound"]
}

test "a hearing shows only what was known at the time" {
  set_time_limit(120s)
  tab = hearings_on(voyage_with_nothing_hidden())
  expect tab.texts(css(".evidence li")) == [
    "Ice in Skerry Lead: floes to ridges",
    "Ice on the Outer Bank: no report",
    "Last day for Vesper: 15",
  ]
}

// The first hearing's figures, its working without the marks on the real levels, and the logs of
// its first few winters under each option.
fn first_hearing(number: Int, real_levels: List<Text>) -> List<Text> {
  tab = take_command(number)
  give(tab, ["Take the Outer Bank"])
  while not tab.is_visible("Read the papers") { give(tab, [tab.texts(css(".cards button"))[0]]) }

  tab.click("Read the papers")
  tab.click("Face the Board")
  var shown = tab.texts(css(".reasons, .stamp, .trial h2, .trial .tag, .trial dd, .average"))
  shown.append(tab.texts(css(".working")).map(text => text.replace(" real", "")))
  expect tab.texts(css(".doubt td:has(.real)")) == real_levels
  for winter in 1..=5 {
    tab.type("Winter", "{winter}")
    for option in 1..=3 {
      tab.click(css(".trial:nth-child({option}) .ending"))
      shown.append(tab.texts(css(".exhibit li")))
    }
  }

  tab.click("Skip to the verdict")
  tab.close()
  shown
}

test "two convoys that open alike show the same first hearing" {
  set_time_limit(120s)
  shown = first_hearing(7231, ["close pack real", "floes real"])
  expect shown == first_hearing(9953, ["floes real", "close pack real"])
  for incident in ["Voss", "was caught", "sealer"] {
    expect shown.any(text => text.contains(incident))
  }
}

const open_tab = "[role=tab][aria-selected=true]"

// The name of the hearing that's marked as open, if all of it is in sight in the row.
fn open_in_row(tab: BrowserTab) -> Text? {
  (row, open) = (tab.bounding_box(css("[role=tablist]")), tab.bounding_box(css(open_tab)))
  if open.x < row.x - 1.0 or open.x + open.width > row.x + row.width + 1.0 { return none }
  tab.texts(css(open_tab)).first()
}

test "on a phone, taps on one spot go through every hearing, and the open one is in sight" {
  set_time_limit(120s)
  given = orders_of(ruinous_voyage())
  tab = hearings_on(ruinous_voyage(), width: each(390, 320))
  button = tab.bounding_box("Next hearing")
  var headings = List<Text>(), in_row = List<Text?>()
  for _ in 0..8 {
    in_row.push(open_in_row(tab))
    tab.finger_down(css("#top"), button.x + button.width / 2.0, button.y + button.height / 2.0)
    tab.finger_up()
    headings.push(heading(tab))
  }

  expect headings == given[1..].map(order => "“{order}”") + ["A Plain Fool"]
  expect in_row == [
    "1. Skerries", "2. Skerries again", "3. Voss", "4. Widow", "5. Sealer", "6. Gannets", "7. Gale",
    "8. Last leg",
  ]
  tab.click("Run before it")
  expect open_in_row(tab) == "7. Gale"
}

test "at any width, the button that goes on has one place and size in all of a voyage's hearings" {
  set_time_limit(240s)
  tab = hearings_on(longest_voyage())
  for width in [320, 390, 600, 760, 960, 1099, 1100, 1280] {
    tab.resize(width, 800)
    tab.click("1. Skerries")
    place = tab.bounding_box("Next hearing")
    for _ in 1..11 {
      tab.click("Next hearing")
      expect (width, tab.bounding_box(css(".onward .primary"))) == (width, place)
      expect not tab.overflows_horizontally(css(".hearing > header"))
    }

    expect tab.is_visible("Hear the verdict")
  }
}

test "the open hearing is in sight in its row, however it came to be open" {
  set_time_limit(240s)
  tab = hearings_on(longest_voyage())
  names = tab.texts(css("[role=tab]"))
  tab.click(names[10])
  tab.resize(320, 800)
  expect open_in_row(tab) == names[10]
  for (key, turn) in [("left", 9), ("home", 0), ("left", 10), ("right", 0), ("end", 10)] {
    tab.press(key)
    expect open_in_row(tab) == names[turn]
  }

  tab.click("Hear the verdict")
  for turn in reverse 0..11 {
    tab.click(css("tbody tr:nth-child({turn + 1}) button"))
    expect open_in_row(tab) == names[turn]
    tab.click(if turn == 10 { "Hear the verdict" } else { "Skip to the verdict" })
  }
}

test "the row follows the hearings without moving a page that has been scrolled past it" {
  set_time_limit(240s)
  tab = hearings_on(longest_voyage())
  tab.resize(390, 800)
  tab.scroll_by(css("h1"), 0.0, 95.0)
  wait(1s)
  place = tab.bounding_box("Next hearing")
  expect tab.bounding_box(css("[role=tablist]")).y < 0.0 and place.y > 0.0
  for _ in 1..11 {
    tab.click("Next hearing")
    expect open_in_row(tab) is not none and tab.bounding_box(css(".onward .primary")) == place
  }
}

test "the real winter is only a remark" {
  set_time_limit(120s)

  // The pressure was slack, and was reported as slack to steady, which holes her 26 times in 63.
  tab = hearings_on(reckless_voyage())
  tab.click("2. Beset")
  expect tab.texts(css(".hindsight")) == [
    "The real winter, which the Board disregards. The Dagmar was caught. The pack let go of her, and she had caught us up by dark. That order went better in 0 of the hundred, and worse in 41.",
  ]
}
