// Convoy 7 has a hard winter: close pack on both first passages, floes in the Needle, ridges in the
// Anvil, a leaking Marten, a sinking sealer, a storm, and a harbor that shuts after day 15.
import test_tabs { BrowserTab, css, wait }
import ../support/steps { give, take_command }

with test_tabs

test "a card shows what's ruled out, and the odds and cost of the rest" {
  tab = take_command(7)
  give(tab, ["Take Skerry Lead"])

  // The hull is leaking or worse, which leaves 0.26, 0.22 and 0.15 out of 0.63.
  expect tab.texts(css("article:first-child li")) == [
    "dry ruled out",
    "weeping ruled out",
    "leaking 41% Marten holed no delay",
    "flooding 35% Marten sunk no delay",
    "opening up 24% Marten sunk, 5 dead 1 day",
  ]
}

test "the calendar, the ships and the log follow the voyage" {
  tab = take_command(7)
  give(tab, ["Take Skerry Lead", "Let him go home", "Take the Needle"])
  expect tab.is_visible("Day 6") and tab.is_visible("Last day for Vesper: 15")
  expect tab.is_visible("2 legs to go. The pilot allows 3 or 4 days for a leg.")
  expect tab.count(css(".days .gone")) == 6 and tab.count(css(".days .shut")) == 9
  expect tab.texts(css(".ships small"))
    == ["sunk", "coal", "medicine", "lamp oil", "potatoes", "holed"]
  expect tab.texts(css(".logbook .loss .words")) == [
    "Close pack in Skerry Lead, and no room to turn. The Dagmar is holed, and pumping.",
    "Voss turned for home, and met ridges with nobody to break them. The Marten sank with flour aboard. 4 lives lost.",
  ]
}

test "a vague freeze-up is shown as a range of days" {
  tab = take_command(11)
  expect tab.is_visible("Last day for Vesper: 21 to 23")
  expect tab.count(css(".days .doubt")) == 2 and tab.count(css(".days .shut")) == 1
}

test "an order can't be given twice, or followed by another while it's under way" {
  tab = take_command(7)
  tab.double_click("Wait for the aeroplane")
  expect tab.is_disabled("Take Skerry Lead") and tab.is_visible("Day 0")
  wait(5s)
  expect tab.texts(css(".calendar strong")) == ["Day 1"]
  expect tab.texts(css("article button")) == ["Take Skerry Lead", "Take the Outer Bank"]
  expect tab.texts(css("article li:not(.ruled-out)"))
    == ["close pack 100% Dagmar holed 4 days", "close pack 100% 5 days"]
}

test "a new command that's taken while an order is under way starts clean" {
  tab = take_command(7)
  tab.click("Take Skerry Lead")
  tab.click("The Board of Hindsight")
  tab.click("Take command")
  expect not tab.is_disabled("Take Skerry Lead")
  wait(5s)
  expect tab.texts(css(".calendar strong")) == ["Day 0"]
}

// The levels of the card in this place, each with its cost.
fn card(tab: BrowserTab, place: Int) -> List<Text> {
  words = tab.texts(css("article:nth-child({place}) :is(.level, .cost)"))
  words.chunks(2).map(row => row.join(": "))
}

test "a last leg's card says when it's certain to be frozen out, and no earlier card does" {
  set_time_limit(120s)
  tab = take_command(150)
  for order in [
    "Take the Outer Bank", "Hold your course", "Take the Needle", "Run before it",
    "Take Gannet Reach", "Order him to keep station",
  ] {
    expect not tab.has_text(css(".cards"), "frozen out")
    give(tab, [order])
  }

  expect tab.is_visible("Day 12") and tab.is_visible("Last day for Vesper: 15")
  expect card(tab, 1) == [
    "open water: 2 days",
    "brash: 2 days",
    "floes: 3 days",
    "close pack: ruled out",
    "ridges: ruled out",
  ]
  expect card(tab, 2) == [
    "open water: ruled out",
    "brash: frozen out 4 days",
    "floes: frozen out 4 days",
    "close pack: frozen out 5 days",
    "ridges: ruled out",
  ]
  expect not tab.has_text(css(".scout"), "frozen out")

  give(tab, ["Wait for the aeroplane"])
  expect tab.is_visible("Day 13")
  expect tab.texts(css("article li:not(.ruled-out)"))
    == ["floes 100% frozen out 3 days", "brash 100% frozen out 4 days"]
}

fn reach_the_last_leg_with_a_holed_ship() -> BrowserTab {
  tab = take_command(4657)
  give(tab, [
    "Take the Outer Bank", "Anchor until it lifts", "Take Widow’s Sound",
    "Let her work herself free", "Take the Anvil", "Stop and shore her up",
  ])
  tab
}

test "a card that may be frozen out says so beside its other harms, though it would be in time" {
  set_time_limit(120s)

  // The real last day is 19.
  tab = reach_the_last_leg_with_a_holed_ship()
  expect tab.is_visible("Day 14") and tab.is_visible("Last day for Vesper: 17 to 19")
  expect card(tab, 1) == [
    "open water: ruled out",
    "brash: 2 days",
    "floes: 3 days",
    "close pack: St Olaf sunk 3 days",
    "ridges: St Olaf sunk, 3 dead, may be frozen out 4 days",
  ]
  expect card(tab, 2) == [
    "open water: ruled out",
    "brash: may be frozen out 4 days",
    "floes: may be frozen out 4 days",
    "close pack: may be frozen out 5 days",
    "ridges: St Olaf sunk, frozen out 6 days",
  ]
  expect tab.texts(css("article:nth-child(2) li:last-child em")) == ["St Olaf sunk, frozen out"]
}

test "a card only says that it may be frozen out, though it would be too late" {
  set_time_limit(120s)

  // The real last day is 21.
  tab = take_command(6472)
  give(tab, [
    "Take the Outer Bank", "Stop and shore her up", "Take Widow’s Sound",
    "Shelter behind the point", "Take Gannet Reach", "Send a sledge party",
  ])
  expect tab.is_visible("Day 19") and tab.is_visible("Last day for Vesper: 21 to 23")
  expect card(tab, 1)[1..4] == [
    "brash: 2 days",
    "floes: may be frozen out 3 days",
    "close pack: Dagmar holed, may be frozen out 3 days",
  ]
  expect card(tab, 2)[4] == "ridges: Dagmar holed, frozen out 6 days"
}

test "a card's longest harms fit in their rows at any width, each on one line" {
  set_time_limit(120s)
  tab = reach_the_last_leg_with_a_holed_ship()
  for width in [320, 390, 600, 960, 1280] {
    tab.resize(width, 800)
    expect not tab.overflows_horizontally(css("html"))
    for place in 1..=2 {
      for level in 2..=5 {
        row = "article:nth-child({place}) li:nth-child({level})"
        outer = tab.bounding_box(css(row))
        expect outer.x >= 0.0 and outer.x + outer.width <= F64(width)
        expect not tab.overflows_horizontally(css(row))
        [name, percent, cost] =
          tab.bounding_boxes(css("{row} > span")) else panic("a row has three parts")
        expect not name.overlaps(percent) and not percent.overlaps(cost)
        expect cost.y >= outer.y and cost.y + cost.height <= outer.y + outer.height
        expect tab.bounding_boxes(css("{row} .cost span")).all(phrase => phrase.height < 20.0)
      }
    }
  }
}
