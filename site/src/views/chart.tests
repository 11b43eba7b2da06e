import test_tabs { BrowserTab, TestColor, css, wait }
import ../draw/point { Point }
import ../support/pictures { chart_color, chart_colors }
import ../support/steps { give, papers_on, take_command }
import ../support/voyages { anvil_voyage }

with test_tabs

// How many of 20 places along the passage have solid ice. The outline of sketched ice is opaque
// too, so this goes by the color.
fn solid_ice(tab: BrowserTab, passage: Passage) -> Int {
  places = List.filled_by(20, i => passage.point(0.2 + 0.03 * F64(i)))
  solid = TestColor { r: 207, g: 227, b: 239, a: 255 }
  chart_colors(tab, css(".ice"), places).count(color => color == solid)
}

test "the chart hides the real ice until it has been seen" {
  tab = take_command(7)
  wait(1s)
  expect Passage.all.all(passage => solid_ice(tab, passage) == 0)
  give(tab, ["Take Skerry Lead"])
  expect solid_ice(tab, :skerry_lead) >= 8 and solid_ice(tab, :outer_bank) == 0
}

test "the track follows the passage that was taken, and the icebreaker is at its end" {
  tab = take_command(7)
  give(tab, ["Take the Outer Bank"])
  wait(1s)
  expect chart_color(tab, css(".scene"), Passage.outer_bank.point(0.1)).a == 255
  expect chart_color(tab, css(".scene"), Passage.skerry_lead.point(0.4)).a < 128
  hull = chart_color(tab, css(".scene"), geography.waypoints[1])
  expect (hull.r, hull.g, hull.b) == (217, 80, 60)
}

test "the convoy is seen under way, before its news arrives" {
  tab = take_command(7, is_animated: true)
  tab.click("Take the Outer Bank")
  wait(1250ms)
  expect chart_color(tab, css(".scene"), Passage.outer_bank.point(0.2)).a == 255
  expect chart_color(tab, css(".scene"), Passage.outer_bank.point(0.95)).a < 255
  expect solid_ice(tab, :outer_bank) == 0 and tab.is_visible("Day 0")
}

test "the Dagmar's wreck is named clear of the Anvil and its ice" {
  set_time_limit(120s)
  tab = papers_on(anvil_voyage())
  caption = geography.Passage.anvil.caption

  // Only snow, which is faint, may fall where those two lines are.
  var places = List<Point>()
  for dy in -9..=27 by 3 {
    for dx in -40..=40 by 5 { places.push(caption.shifted(F64(dx), F64(dy))) }
  }

  expect chart_colors(tab, css(".scene"), places).all(color => color.a < 128)
}
