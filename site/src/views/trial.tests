// The fans, with their counts and averages.
import test_tabs { css, wait }
import ../draw/colors
import ../support/pictures { click_rib, hex_code, rim_colors }
import ../support/steps { hearings_on, papers_on }
import ../support/voyages { reckless_voyage }

with test_tabs

test "every hearing shows a fan for each option, whose counts add up to a hundred" {
  set_time_limit(120s)
  tab = hearings_on(reckless_voyage())
  for hearing, options in [3, 3, 3, 2, 3, 3, 3] {
    if hearing > 0 { tab.click("Next hearing") }
    counts = tab.texts(css(".trial dd")).filter_map(text => text.to_int())
    expect counts.chunks(4).map(four => four.sum()) == List.filled(options, 100)
    expect tab.count(css(".given")) == 1 and tab.count(css(".best")) == 1
  }
}

test "the rim of a fan has one piece for each voyage, in the color of its outcome" {
  set_time_limit(120s)
  tab = papers_on(reckless_voyage())
  tab.set_reduced_motion(false)
  tab.click("Face the Board")
  tab.click("3. Widow")
  wait(3s)
  counts = tab.texts(css(".given dd")).filter_map(text => text.to_int())
  rim = rim_colors(tab, css(".given canvas")).map(hex_code)
  expect Outcome.all.map(outcome => rim.count(color => color == colors.of(outcome))) == counts
  expect counts.count(count => count > 0) >= 3
}

test "a rib that's picked while the fan is still opening gives its own winter" {
  set_time_limit(120s)
  tab = papers_on(reckless_voyage())
  tab.set_reduced_motion(false)
  tab.click("Face the Board")

  // The voyages have all but ended, and still lie in the order of their winters.
  wait(1500ms)
  expect hex_code(rim_colors(tab, css(".given canvas"))[99]) == colors.of(:ships_short)
  click_rib(tab, css(".given canvas"), 99)
  expect tab.texts(css(".given .ending")) == ["Winter 100: ships short, day 16, 54 points"]
}

// The points at the end of a line such as "Winter 3: all through, day 14, 106 points".
fn points_in(ending: Str) -> Int {
  words = ending.replace("−", "-").words().list()
  words[words.size - 2].to_int() else panic("an ending gives its points")
}

test "the averages, the wins and the best order agree with the hundred winters, read one by one" {
  set_time_limit(120s)
  tab = hearings_on(reckless_voyage())
  tab.click("4. Gale")
  var ran = 0, sheltered = 0, wins = 0, losses = 0
  for winter in 1..=100 {
    tab.type("Winter", "{winter}")
    [running, sheltering] =
      tab.texts(css(".ending")).map(points_in) else panic("there are two fans")
    ran += running
    sheltered += sheltering
    if sheltering > running { wins += 1 }
    if sheltering < running { losses += 1 }
  }

  expect tab.texts(css(".average b"))
    == [ran, sheltered].map(total => (F64(total) / 100.0).to_fixed(2))
  expect wins != losses
  expect tab.has_text(
    css(".reasons"),
    "It beats your order in {wins} winters, and loses in {losses}",
  )
  expect sheltered > ran
  expect tab.texts(css(".trial h2, .trial .tag"))
    == ["Run before it", "Your order", "Shelter behind the point", "Best"]
}
