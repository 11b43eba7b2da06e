import test_tabs { BrowserTab, css, wait }
import ../draw/geography
import ../support/pictures { chart_color, chart_colors, click_rib, point_at_rib, scale_of, tap_rib }
import ../support/steps { hearings_on, is_in_sight }
import ../support/voyages { anvil_voyage, reckless_voyage }

with test_tabs

fn title(tab: BrowserTab) -> Text { tab.texts(css(".exhibit h2")).join("") }

test "pointing at a rib shows its winter under every fan, and a click keeps it" {
  set_time_limit(120s)
  tab = hearings_on(reckless_voyage())
  tab.click("3. Widow")
  point_at_rib(tab, css(".given canvas"), 0)
  expect tab.has_text(css(".given .ending"), "all through")
  point_at_rib(tab, css(".given canvas"), 99)
  expect tab.has_text(css(".given .ending"), "lives lost")
    and tab.has_text(css(".exhibit ol"), "lives lost.")
  number = tab.value("Winter")
  expect title(tab) == "Winter {number} of 100" and number != "1"
  expect tab.texts(css(".ending")).all(text => text.starts_with("Winter {number}: "))

  tab.hover(css("h1"))
  expect title(tab) == "Winter 1 of 100"
  click_rib(tab, css(".given canvas"), 99)
  tab.hover(css("h1"))
  expect title(tab) == "Winter {number} of 100"
}

test "the slider and the buttons reach any voyage without a pointer" {
  set_time_limit(120s)
  tab = hearings_on(reckless_voyage())
  tab.click("3. Widow")
  tab.type("Winter", "100")
  expect title(tab) == "Winter 100 of 100"
  expect tab.texts(css(".exhibit .words"))[0].contains("the Needle")
  tab.click(css(".trial:nth-child(2) .ending"))
  expect tab.texts(css(".exhibit .words"))[0].contains("Widow’s Sound")
}

test "a hearing with fewer options can follow a pick from the third fan" {
  set_time_limit(120s)
  tab = hearings_on(reckless_voyage())
  tab.click("3. Widow")
  tab.click(css(".trial:nth-child(3) .ending"))
  tab.click("Next hearing")
  expect tab.texts(css(".exhibit .words"))[0].starts_with("Ran before")
}

test "the chart fills its column, and draws the voyage that's picked" {
  set_time_limit(120s)
  tab = hearings_on(reckless_voyage())
  tab.click("3. Widow")
  expect tab.bounding_box(css(".exhibit .scene")).width > 600.0
  point = geography.Passage.widows_sound.point(0.3)
  expect chart_color(tab, css(".exhibit .scene"), point).a < 128
  tab.click(css(".trial:nth-child(2) .ending"))
  expect chart_color(tab, css(".exhibit .scene"), point).a == 255
}

test "the chart has the ice that the winter's log tells of" {
  set_time_limit(120s)
  tab = hearings_on(reckless_voyage())
  tab.click("3. Widow")
  places =
    List.filled_by(10, i => geography.Passage.needle.point(0.25 + 0.05 * F64(i)).shifted(0.0, 6.0))
  var seen = Set<Text>()
  for winter in 1..=20 {
    tab.type("Winter", "{winter}")
    met = tab.texts(css(".exhibit .words"))[0].cut(' ').0
    if met != "Open" and met != "Ridges" { continue }
    icy = chart_colors(tab, css(".exhibit .ice"), places).count(color => color.a == 255)
    expect if met == "Open" { icy <= 1 } else { icy >= 7 }
    seen.add(met)
  }

  expect seen.size == 2
}

// Whether the log's last line is inside its list and its sheet, with nothing to scroll.
fn is_log_whole(tab: BrowserTab) -> Bool {
  last = tab.bounding_box(css(".exhibit li:last-child"))
  tab.bounding_boxes(css(".exhibit .logbook, .exhibit ol"))
    .all(box => box.y + box.height >= last.y + last.height)
}

test "the first winter's log shows down to its berth" {
  set_time_limit(120s)
  tab = hearings_on(anvil_voyage())
  expect tab.texts(css(".average b")) == ["59.49", "54.00", "55.69"]
  expect tab.texts(css(".exhibit .words")).last() == "Berthed at Vesper with 5 ships."
  expect is_log_whole(tab)
  tab.resize(390, 800)
  expect is_log_whole(tab)
}

test "any winter's log shows whole, at any width" {
  set_time_limit(120s)
  tab = hearings_on(anvil_voyage())

  // After the aeroplane, a log has one line more.
  tab.click(css(".trial:nth-child(3) .ending"))
  for width in [320, 390, 959, 960, 1280, 1920] {
    tab.resize(width, 800)
    for winter in 1..=100 by 9 {
      tab.type("Winter", "{winter}")
      expect (width, winter, is_log_whole(tab)) == (width, winter, true)
    }
  }
}

test "the page keeps its height as the pointer crosses a fan, whatever each log's length" {
  set_time_limit(120s)
  tab = hearings_on(anvil_voyage())
  height = tab.bounding_box(css("main")).height
  for slot in 0..100 by 7 {
    point_at_rib(tab, css(".given canvas"), slot)
    expect tab.bounding_box(css("main")).height == height
  }
}

// The height of the chart's smallest type, on the screen.
fn smallest_type(tab: BrowserTab) -> F64 {
  geography.Passage.anvil.remark("").size * scale_of(tab, css(".exhibit .scene"), geography.width)
}

// Picks a rib, and goes to its chart and back by buttons that need no scrolling to.
fn visit_a_winter(tab: BrowserTab, option: Int) {
  canvas = css(".trial:nth-child({option}) canvas")
  tap_rib(tab, canvas, 50)
  number = tab.value("Winter")
  expect number != "1" and is_in_sight(tab, "See winter {number}’s chart and log")
  tab.tap("See winter {number}’s chart and log")
  expect is_in_sight(tab, css(".exhibit .scene")) and is_in_sight(tab, css(".exhibit h2"))
  expect title(tab) == "Winter {number} of 100" and smallest_type(tab) >= 12.0
  expect is_in_sight(tab, "Back to the fan")
  tab.hover(css(".testimony small"))
  expect is_in_sight(tab, "Back to the fan")
  tab.tap("Back to the fan")
  expect is_in_sight(tab, canvas)
}

test "on a phone, one tap shows a picked winter's chart, and one more returns to its fan" {
  set_time_limit(120s)
  visit_a_winter(hearings_on(anvil_voyage(), width: 390), 1)
}

test "wherever the chart has the page's width to itself, it's a tap from each fan, and readable" {
  set_time_limit(120s)
  tab = hearings_on(anvil_voyage())
  for width in [320, 390, 700, 959] {
    tab.resize(width, 800)
    for option in 1..=3 { visit_a_winter(tab, option) }
    expect not tab.overflows_horizontally(css("main"))
  }
}

test "a finger slides a phone's chart along to Vesper" {
  set_time_limit(120s)
  tab = hearings_on(anvil_voyage(), width: 390)
  tab.tap("See winter 1’s chart and log")
  for _ in 0..3 {
    tab.finger_down(css(".exhibit"), 340.0, 200.0)
    tab.finger_move(css(".exhibit"), 20.0, 200.0)
    tab.finger_up()
  }

  wait(1s)
  chart = tab.bounding_box(css(".exhibit .scene"))
  expect chart.x < 0.0 and chart.x + chart.width <= 390.0
}
