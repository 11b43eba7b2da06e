import test_tabs { BrowserTab, css, wait }
import ../support/steps { give, take_command }

with test_tabs

test "a card shows what's ruled out, and the odds and cost of the rest" {
  tab = take_command(7)
  give(tab, ["Take Skerry Lead"])

  // Convoy 7's Marten is leaking or worse, which leaves 0.26, 0.22 and 0.15 out of 0.63.
  expect tab.texts(css("article:first-child li")) == [
    "dry ruled out",
    "weeping ruled out",
    "leaking 41% Marten holed no delay",
    "flooding 35% Marten sunk no delay",
    "opening up 24% Marten sunk, 5 dead 1 day",
  ]
}

// The levels of the card in this place, each with its cost.
fn card(tab: BrowserTab, place: Int) -> List<Text> {
  words = tab.texts(css("article:nth-child({place}) :is(.level, .cost)"))
  words.chunks(2).map(row => row.join(": "))
}

test "a last leg's card says when it's certain to be frozen out, and no earlier card does" {
  set_time_limit(120s)
  tab = take_command(150)
  for order in [
    "Take the Outer Bank", "Hold your course", "Take the Needle", "Run before it",
    "Take Gannet Reach", "Order him to keep station",
  ] {
    expect not tab.has_text(css(".cards"), "frozen out")
    give(tab, [order])
  }

  expect tab.is_visible("Day 12") and tab.is_visible("Last day for Vesper: 15")
  expect card(tab, 1) == [
    "open water: 2 days",
    "brash: 2 days",
    "floes: 3 days",
    "close pack: ruled out",
    "ridges: ruled out",
  ]
  expect card(tab, 2) == [
    "open water: ruled out",
    "brash: frozen out 4 days",
    "floes: frozen out 4 days",
    "close pack: frozen out 5 days",
    "ridges: ruled out",
  ]
  expect not tab.has_text(css(".scout"), "frozen out")

  give(tab, ["Wait for the aeroplane"])
  expect tab.is_visible("Day 13")
  expect tab.texts(css("article li:not(.ruled-out)"))
    == ["floes 100% frozen out 3 days", "brash 100% frozen out 4 days"]
}

fn reach_the_last_leg_with_a_holed_ship() -> BrowserTab {
  tab = take_command(4657)
  give(tab, [
    "Take the Outer Bank", "Anchor until it lifts", "Take Widow’s Sound",
    "Let her work herself free", "Take the Anvil", "Stop and shore her up",
  ])
  tab
}

test "a card that may be frozen out says so beside its other harms, though it would be in time" {
  set_time_limit(120s)

  // The real last day is 19.
  tab = reach_the_last_leg_with_a_holed_ship()
  expect tab.is_visible("Day 14") and tab.is_visible("Last day for Vesper: 17 to 19")
  expect card(tab, 1) == [
    "open water: ruled out",
    "brash: 2 days",
    "floes: 3 days",
    "close pack: St Olaf sunk 3 days",
    "ridges: St Olaf sunk, 3 dead, may be frozen out 4 days",
  ]
  expect card(tab, 2) == [
    "open water: ruled out",
    "brash: may be frozen out 4 days",
    "floes: may be frozen out 4 days",
    "close pack: may be frozen out 5 days",
    "ridges: St Olaf sunk, frozen out 6 days",
  ]
  expect tab.texts(css("article:nth-child(2) li:last-child em")) == ["St Olaf sunk, frozen out"]
}

test "a card only says that it may be frozen out, though it would be too late" {
  set_time_limit(120s)

  // The real last day is 21.
  tab = take_command(6472)
  give(tab, [
    "Take the Outer Bank", "Stop and shore her up", "Take Widow’s Sound",
    "Shelter behind the point", "Take Gannet Reach", "Send a sledge party",
  ])
  expect tab.is_visible("Day 19") and tab.is_visible("Last day for Vesper: 21 to 23")
  expect card(tab, 1)[1..4] == [
    "brash: 2 days",
    "floes: may be frozen out 3 days",
    "close pack: Dagmar holed, may be frozen out 3 days",
  ]
  expect card(tab, 2)[4] == "ridges: Dagmar holed, frozen out 6 days"
}

test "a card's longest harms fit in their rows at any width, each on one line" {
  set_time_limit(120s)
  tab = reach_the_last_leg_with_a_holed_ship()
  for width in [320, 390, 600, 960, 1280] {
    tab.resize(width, 800)
    expect not tab.overflows_horizontally(css("html"))
    for place in 1..=2 {
      for level in 2..=5 {
        row = "article:nth-child({place}) li:nth-child({level})"
        outer = tab.bounding_box(css(row))
        expect outer.x >= 0.0 and outer.x + outer.width <= F64(width)
        expect not tab.overflows_horizontally(css(row))
        [name, percent, cost] =
          tab.bounding_boxes(css("{row} > span")) else panic("a row has three parts")
        expect not name.overlaps(percent) and not percent.overlaps(cost)
        expect cost.y >= outer.y and cost.y + cost.height <= outer.y + outer.height
        expect tab.bounding_boxes(css("{row} .cost span")).all(phrase => phrase.height < 20.0)
      }
    }
  }
}

test "an order takes the page back to its top only while it has one column" {
  width = each(959, 960)
  tab = take_command(11)
  tab.resize(width, 500)
  tab.hover(css(".cards"))
  tab.hover("Take the Outer Bank")
  scrolled = tab.bounding_box(css("#top")).y
  expect scrolled < 0.0
  tab.click("Take the Outer Bank")
  wait(1s)
  expect tab.bounding_box(css("#top")).y == if width == 959 { 0.0 } else { scrolled }
}
