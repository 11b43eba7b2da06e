import test_tabs { css, wait }
import ../support/steps { take_command }

with test_tabs

test "an order takes the page back to its top only while it has one column" {
  width = each(959, 960)
  tab = take_command(11)
  tab.resize(width, 500)
  tab.hover(css(".cards"))
  tab.hover("Take the Outer Bank")
  scrolled = tab.bounding_box(css("#top")).y
  expect scrolled < 0.0
  tab.click("Take the Outer Bank")
  wait(1s)
  expect tab.bounding_box(css("#top")).y == if width == 959 { 0.0 } else { scrolled }
}
