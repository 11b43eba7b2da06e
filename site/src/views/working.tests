import test_tabs { BrowserTab, css }
import ../draw/fan
import ../rules/board
import ../rules/command { Command }
import ../rules/winter { Fact }
import ../support/pictures { click_rib, rim_colors }
import ../support/steps { hearings_on, is_in_sight }
import ../support/voyages { anvil_voyage, reckless_voyage }

with test_tabs

// The rival, the lead, and the six figures of this stage and of later.
fn comparison(tab: BrowserTab) -> List<Text> {
  parts = [".rivals label:has(:checked)", ".lead b", ".this_stage b", ".later b"]
  parts.map(part => tab.texts(css(part)).join(" "))
}

const against_skerry_lead: List<Text> = [
  "Take Skerry Lead",
  "−5.49",
  "0.00 +1.50 0.00 0.00 −1.58 0.00",
  "+2.70 −1.55 −0.20 −0.35 −0.01 −6.00",
]

fn sentence(tab: BrowserTab) -> Text { tab.texts(css(".deciding")).join("") }

test "a hearing says where the points went, against any rival" {
  set_time_limit(120s)
  tab = hearings_on(anvil_voyage())
  expect tab.texts(css(".rivals label")) == ["Take Skerry Lead", "Wait for the aeroplane"]
  expect tab.texts(css(".head"))
    == ["Ships sunk", "Ships holed", "Ships gone home", "Lives", "Days", "Frozen out"]
  expect tab.has_text(
    css(".working"),
    "30 sunk, 5 holed or 20 gone home, a life 5, a day 1, and being frozen out 50.",
  )
  expect comparison(tab) == against_skerry_lead
  expect sentence(tab)
    == "“Take Skerry Lead” comes out ahead. Its biggest saving is on being frozen out, later: 6.00."

  tab.click("Wait for the aeroplane")
  expect comparison(tab) == [
    "Wait for the aeroplane",
    "−1.69",
    "0.00 0.00 0.00 0.00 −0.43 0.00",
    "+0.90 −0.15 −0.20 +0.25 −0.06 −2.00",
  ]

  tab.click("2. Fog")
  expect comparison(tab) == [
    "Go dead slow",
    "+5.86",
    "0.00 0.00 0.00 0.00 +1.00 0.00",
    "+0.60 +0.05 0.00 +0.75 −0.04 +3.50",
  ]
  expect sentence(tab)
    == "Your order comes out ahead. Its biggest saving is on being frozen out, later: 3.50."

  tab.click("1. Skerries")
  expect comparison(tab) == against_skerry_lead
}

test "the twelve bars share a scale, and each runs from zero in its figure's direction" {
  set_time_limit(120s)
  tab = hearings_on(anvil_voyage())
  tab.click("4. Beset")
  gains = [1230, -270, -205, 230, 0, -100, 0, 30, -176, -37, 0, -1400]
  for width in [1280, 390] {
    tab.resize(width, 800)
    for i, gain in gains {
      figure = ".heads > :nth-child({i + 1} of .figure)"
      track = tab.bounding_box(css(figure))
      expect tab.count(css("{figure} .bar")) == if gain == 0 { 0 } else { 1 }
      if gain == 0 { continue }
      bar = tab.bounding_box(css("{figure} .bar"))
      (zero, length) = (track.x + track.width / 2.0, F64(gain) / 1400.0 * track.width / 2.0)
      expect (bar.x - min(zero, zero + length)).abs() < 1.0
      expect (bar.width - length.abs()).abs() < 1.0
      expect not bar.overlaps(tab.bounding_box(css("{figure} b")))
    }
  }
}

fn rows(tab: BrowserTab) -> List<Text> {
  tab.texts(css(".doubt :is(th, td)")).chunks(5).map(row => row.join(" | "))
}

test "each item in doubt lists its levels, with the real one marked" {
  set_time_limit(120s)
  tab = hearings_on(anvil_voyage())
  expect rows(tab) == [
    "Ice in Skerry Lead | Winters | Wins | Losses | Share",
    "open water | 15 | 1 | 14 | −2.43",
    "brash | 23 | 3 | 17 | −2.82",
    "floes | 32 | 5 | 24 | −1.44",
    "close pack real | 30 | 17 | 6 | +1.20",
    "Ice on the Outer Bank | Winters | Wins | Losses | Share",
    "floes real | 50 | 12 | 27 | −1.74",
    "close pack | 50 | 14 | 34 | −3.75",
  ]
  expect not tab.has_text(css(".doubts"), "Nothing was in doubt")
  tab.click("Wait for the aeroplane")
  expect rows(tab)[4] == "close pack real | 30 | 27 | 2 | +2.56"
  tab.click("2. Fog")
  expect rows(tab).is_empty() and tab.has_text(css(".doubts"), "Nothing was in doubt")
}

test "a level of the freeze-up gives its last day" {
  set_time_limit(120s)
  tab = hearings_on(reckless_voyage())
  tab.click("4. Gale")
  expect rows(tab) == [
    "The wind | Winters | Wins | Losses | Share",
    "a gale real | 41 | 41 | 0 | +0.82",
    "a storm | 35 | 0 | 34 | −1.54",
    "a hurricane | 24 | 0 | 24 | −11.52",
    "Freeze-up at Vesper | Winters | Wins | Losses | Share",
    "very late, last day 23 real | 47 | 17 | 29 | −6.23",
    "late, last day 21 | 53 | 24 | 29 | −6.01",
  ]
}

const close_pack = "Ice in Skerry Lead: close pack"

// The winters whose piece of the rim is at full strength, in each fan of 7231's first hearing.
fn undimmed(tab: BrowserTab) -> List<List<Int>> {
  var fans = List<List<Int>>()
  for i, trial in board.hear(Command(7231).voyage).trials {
    rim = rim_colors(tab, css("#trial-{i} canvas"))
    var winters = List<Int>()
    for slot, winter in fan.ranking(trial) {
      strength = rim[slot].a
      expect strength == 255 or 0 < strength < 64
      if strength == 255 { winters.push(winter) }
    }

    fans.push(winters.sorted())
  }

  fans
}

fn winters_where(fact: Fact, level: Int) -> List<Int> {
  winters = board.hear(Command(7231).voyage).winters
  List.filled_by(100, i => i).filter(i => winters[i].level(fact) == level)
}

fn on_the_chart(tab: BrowserTab) -> List<Text> {
  tab.texts(css(".trial:has(.ending[aria-pressed=true]) h2, .exhibit h2"))
}

test "a level dims the other winters in every fan, until another hearing is opened" {
  set_time_limit(120s)
  tab = hearings_on(anvil_voyage())
  averages = tab.texts(css(".average"))
  tab.click(css("#trial-2 .ending"))
  tab.click(close_pack)
  lit = winters_where(:skerry_lead, 3)
  expect lit.size == 30 and undimmed(tab) == List.filled(3, lit)
  expect on_the_chart(tab) == ["Take the Outer Bank", "Winter 8 of 100"]
  expect tab.texts(css(".given dd")) == ["12", "34", "19", "35"]
  expect tab.texts(css(".average")) == averages and comparison(tab) == against_skerry_lead

  tab.click("Wait for the aeroplane")
  expect undimmed(tab) == List.filled(3, lit)
    and tab.attribute(close_pack, "aria-pressed") == "true"

  tab.click("2. Fog")
  tab.click("1. Skerries")
  expect undimmed(tab).map(winters => winters.size) == [100, 100, 100]
  expect comparison(tab) == against_skerry_lead
}

test "the keyboard picks a level, replaces it with another and clears it" {
  set_time_limit(120s)
  tab = hearings_on(anvil_voyage())
  tab.press_in(close_pack, "enter")
  expect tab.value("Winter") == "8"

  // This is the same level of another fact.
  other = "Ice on the Outer Bank: close pack"
  tab.press_in(other, "space")
  lit = winters_where(:outer_bank, 3)
  expect undimmed(tab) == List.filled(3, lit) and tab.value("Winter") == "{lit[0] + 1}"
  expect tab.count(css(".doubt [aria-pressed=true]")) == 1 and tab.is_focused(other)

  tab.press("enter")
  expect undimmed(tab).map(winters => winters.size) == [100, 100, 100]
  expect tab.count(css(".doubt [aria-pressed=true]")) == 0
}

test "a dimmed winter can still be picked, and the level stays" {
  set_time_limit(120s)
  tab = hearings_on(anvil_voyage())
  tab.click(close_pack)
  expect not winters_where(:skerry_lead, 3).has(4)
  slot = fan.ranking(board.hear(Command(7231).voyage).trials[0]).find(4) else panic("it has a rib")
  click_rib(tab, css("#trial-0 canvas"), slot)
  tab.hover(css("h1"))
  expect on_the_chart(tab) == ["Take Skerry Lead", "Winter 5 of 100"]
  expect tab.attribute(close_pack, "aria-pressed") == "true"
}

test "the fans come first, and a button leads from them to the working, and from a level to them" {
  set_time_limit(120s)
  tab = hearings_on(anvil_voyage())
  for width in [1280, 390] {
    tab.resize(width, 800)
    tab.hover(css("h1"))
    expect is_in_sight(tab, css("#trial-0 canvas")) and not is_in_sight(tab, css(".lead"))
    tab.click("See the Board’s working")
    expect is_in_sight(tab, css(".lead")) and is_in_sight(tab, css(".heads"))

    // The log above it changes length, but the level stays under the pointer.
    tab.hover(css(".doubt:last-child"))
    tab.hover(close_pack)
    before = tab.bounding_box(close_pack).y
    tab.click(close_pack)
    expect (tab.bounding_box(close_pack).y - before).abs() < 2.0
    expect is_in_sight(tab, "See its 30 winters in the fans")
    tab.click("See its 30 winters in the fans")
    expect is_in_sight(tab, css(".given canvas"))
    expect tab.has_text(css(".signpost"), "{close_pack}. The other winters are dimmed.")
    tab.click("Back to the levels")
    expect is_in_sight(tab, close_pack)
    tab.click(close_pack)
  }
}

test "no hearing's working is cut off on a phone, or makes it scroll sideways" {
  set_time_limit(120s)
  tab = hearings_on(reckless_voyage(), width: 390)
  for hearing in 0..7 {
    if hearing > 0 { tab.click("Next hearing") }
    expect not tab.overflows_horizontally(css("html"))
    panel = tab.bounding_box(css(".working"))
    expect panel.x >= 0.0 and panel.x + panel.width <= 390.0
    for box in tab.bounding_boxes(css(".working :is(b, label, table, button, .real)")) {
      expect box.x >= panel.x and box.x + box.width <= panel.x + panel.width
    }
  }
}
