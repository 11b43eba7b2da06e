import test_tabs { css }
import ../support/steps { take_command }

with test_tabs

test "the regulations give the scale that the Board uses" {
  tab = take_command(7)
  tab.click("How you’re judged")
  expect tab.texts(css(".regulations dd")) == ["+20", "+15", "−10", "−5", "−1", "−50"]
  expect tab.has_text(css(".margins"), "within 3 points of the best average is sound. Within 8")
  tab.click("Understood")
  expect tab.count(css(".regulations")) == 0
}

test "the regulations explain the account, and own up to what its luck includes" {
  tab = take_command(7)
  tab.resize(390, 800)
  tab.click("How you’re judged")
  for words in [
    "judgment takes off its points behind",
    "the chance of which hundred winters were drawn",
    "any difference between the officer’s orders and the best",
  ] {
    expect tab.has_text(css(".accounting"), words)
  }

  expect not tab.overflows_horizontally(css("dialog"))
  tab.click("Understood")
  expect tab.count(css(".regulations")) == 0
}
