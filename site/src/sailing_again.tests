// Sailing again from the order on trial.
import test_tabs { BrowserTab, TestColor, css }
import ./draw/geography
import ./rules/command { Command }
import ./support/pictures { chart_colors }
import ./support/steps {
  bridge_after, copy_challenge, give, heading, hear_the_verdict, hearings_on, offers, open_page,
  place, sail_as, take_command, titles, verdict_on,
}
import ./support/voyages {
  anvil_voyage, longest_voyage, orders_of, reckless_voyage, ruinous_voyage, sheltered_voyage,
}
import ./words/orders

with test_tabs

const button = "Sail again from here"

// Goes from the verdict's findings to the bridge.
fn sail_again_from(tab: BrowserTab, order: Str) {
  tab.click(order)
  tab.click(button)
}

fn account(tab: BrowserTab) -> List<Text> { tab.texts(css(".account dd")) }

fn log_lines(tab: BrowserTab) -> List<Text> { tab.texts(css(".logbook .words")) }

fn odds(tab: BrowserTab) -> Text {
  tab.texts(css("article li:not(.ruled-out) :is(.level, .percent)")).join(" ")
}

test "a lucky fool goes back to shelter, and then back again from that practice" {
  set_time_limit(240s)
  tab = verdict_on(reckless_voyage())
  expect heading(tab) == "A Lucky Fool"
  tab.click("Run before it")
  tab.click("The wind: a hurricane")
  tab.click(button)
  expect place(tab) == "The glass is falling, Day 4" and tab.count(css(".ships .sound")) == 6
  expect tab.is_visible("Last day for Vesper: 21 to 23")
  gale = "a gale 41% a storm 35% a hurricane 24%"
  expect odds(tab) == "{gale} {gale}"
  expect log_lines(tab).last() == "The wind: a gale to a hurricane."
  expect not tab.has_text(css("main"), "Anvil")

  give(tab, orders_of(sheltered_voyage())[3..])
  expect tab.has_text(css("main"), "Anvil")
  hear_the_verdict(tab)
  stands = "This was practice. Your title on convoy 11 stands: A Lucky Fool."
  expect tab.texts(css(".finding")) == List.filled(7, "Sound")
  expect heading(tab) == "A Proper Hero" and tab.texts(css(".practice")) == [stands]
  expect account(tab) == ["90.64", "−5.43", "+24.79", "110"]
  expect copy_challenge(tab).starts_with("The Board of Hindsight calls me a lucky fool.")

  sail_again_from(tab, "Take Hunger Strait")
  expect tab.texts(css(".calendar strong")) == ["Day 8"]
  expect log_lines(tab).any(line => line.contains("Sheltered, and listened to it go over."))
  give(tab, ["Take Lantern Road"])
  hear_the_verdict(tab)
  expect account(tab) == ["90.64", "−5.78", "+23.14", "108"]
  expect tab.texts(css(".practice")) == [stands]
  expect titles(tab) == ["A Lucky Fool on 1 convoy so far"]
}

test "a voyage that's sailed again is saved at once, and waits through a reload" {
  set_time_limit(120s)
  tab = verdict_on(anvil_voyage())
  expect heading(tab) == "A Proper Hero"
  tab.click("Go back and cut her out")
  expect tab.has_text(css(".deciding"), "on being frozen out, later: 14.00.")
  expect tab.texts(css(".later b")).last() == "−14.00"
  tab.click(button)
  tab.reload()
  expect tab.texts(css("main section button")) == ["Return to convoy 7231"]
  tab.click("Return to convoy 7231")
  expect place(tab) == "A ship is caught, Day 7"
  expect tab.texts(css(".ships .holed b")) == ["Dagmar"]

  give(tab, [
    "Let her work herself free",
    "Take the Anvil",
    "Order him to keep station",
    "Take Hunger Strait",
  ])
  hear_the_verdict(tab)
  expect heading(tab) == "A Blameless Scapegoat"
  expect tab.has_text(css(".summing-up"), "6 of 7 orders sound")
  expect tab.has_text(css(".practice"), "Your title on convoy 7231 stands: A Proper Hero.")
  expect account(tab) == ["59.49", "−5.49", "−7.00", "47"]
}

test "what the aeroplane had found before the order is still known" {
  set_time_limit(120s)
  tab = verdict_on(ruinous_voyage())
  expect heading(tab) == "A Plain Fool"
  sail_again_from(tab, "Take Skerry Lead")
  expect tab.texts(css(".calendar strong")) == ["Day 1"]
  expect odds(tab) == "close pack 100% close pack 100%"
  expect tab.texts(css("article button")) == ["Take Skerry Lead", "Take the Outer Bank"]
}

test "from the first hearing, by keyboard on a phone, nothing waits until an order is given" {
  set_time_limit(120s)
  tab = verdict_on(ruinous_voyage(), width: 390)
  tab.click("Wait for the aeroplane")
  expect tab.texts(css("main .primary")) == ["Next hearing"]
  box = tab.bounding_box(button)
  expect box.x >= 0.0 and box.x + box.width <= 390.0 and not tab.overflows_horizontally(css("html"))
  tab.press_in("Skip to the verdict", "tab")
  expect tab.is_focused(button)

  // A second press mustn't give an order.
  for _ in 0..2 { tab.press("enter") }
  expect place(tab) == "Out of Kettle Harbour, Day 0"
  expect not tab.overflows_horizontally(css("html")) and tab.is_enabled("Wait for the aeroplane")
  expect log_lines(tab).has("Ice in Skerry Lead: floes to ridges.")
  expect tab.count(css("article:nth-child(2) .percent")) == 5

  other = open_page()
  expect offers(other) == [7] and not other.is_visible("Still to be judged")
  give(tab, ["Take the Outer Bank"])
  expect offers(other) == [7] and other.is_visible("Still to be judged")
}

test "a voyage can't be sailed again until its verdict has been heard, even in practice" {
  set_time_limit(120s)
  tab = bridge_after(reckless_voyage())
  for _ in 0..2 {
    for step in ["Read the papers", "Face the Board", "7. Last leg"] { tab.click(step) }
    expect tab.is_disabled(button) and tab.texts(css(".again small")) == ["Hear the verdict first."]
    tab.click("Hear the verdict")
    expect titles(tab) == ["A Lucky Fool on 1 convoy so far"]
    tab.click("Take Hunger Strait")
    expect not tab.is_visible("Hear the verdict first.")
    tab.click(button)
    give(tab, ["Take Hunger Strait"])
  }
}

const warning = "This voyage’s hearings won’t be kept."

fn note(tab: BrowserTab) -> Text { tab.texts(css(".again small")).join("") }

test "the button says what it gives up, once it can be pressed" {
  set_time_limit(120s)
  tab = hearings_on(reckless_voyage())
  expect tab.is_disabled(button) and note(tab) == "Hear the verdict first."
  tab.click("Skip to the verdict")
  tab.click("Let her work herself free")
  expect tab.is_enabled(button) and note(tab) == warning
  for width in [320, 390, 1100, 1280] {
    tab.resize(width, 800)
    (box, words) = (tab.bounding_box(button), tab.bounding_box(css(".again small")))
    expect not box.overlaps(words) and words.x + words.width <= F64(width)
    expect words.x < box.x + box.width + 16.0 and words.y < box.y + box.height + 16.0
  }

  tab.click(button)
  expect place(tab) == "A ship is caught, Day 2"
  give(tab, orders_of(reckless_voyage())[1..])
  hear_the_verdict(tab)
  expect tab.has_text(css(".practice"), "Your title on convoy 11 stands: A Lucky Fool.")
}

// All that the bridge says, and the colors along every passage of its chart.
fn bridge(tab: BrowserTab) -> (List<Text>, List<TestColor>) {
  places = geography.Passage.all.flat_map(passage => {
    List.filled_by(5, i => passage.point(0.3 + 0.1 * F64(i)).shifted(0.0, 6.0))
  })

  (tab.texts(css("main")), chart_colors(tab, css(".ice"), places))
}

// The papers, every hearing, the account and the findings.
fn judgments(tab: BrowserTab) -> List<Text> {
  tab.click("Read the papers")
  var shown = tab.texts(css("main"))
  tab.click("Face the Board")
  while tab.is_visible("Next hearing") {
    shown.append(tab.texts(css("main")))
    tab.click("Next hearing")
  }

  shown.append(tab.texts(css("main")))
  tab.click("Hear the verdict")
  shown + tab.texts(css("h1, .summing-up dl, .account, .findings"))
}

test "the longest voyage comes back to the bridge that it had, and is judged as it was" {
  set_time_limit(240s)
  given = orders_of(longest_voyage())
  tab = take_command(longest_voyage().number)
  var bridges = List<(List<Text>, List<TestColor>)>()
  for order in given {
    bridges.push(bridge(tab))
    give(tab, [order])
  }

  expect given.size == 11 and bridges[0].1 != bridges[10].1
  from_harbor = judgments(tab)
  for turn in [10, 5, 0] {
    tab.click(css("tbody tr:nth-child({turn + 1}) button"))
    tab.click(css(".rivals label:last-of-type"))
    tab.type("Winter", "57")
    tab.click(button)
    expect bridge(tab) == bridges[turn]
    give(tab, given[turn..])
    expect judgments(tab) == from_harbor
  }
}

const in_the_way = "Finish the voyage that’s waiting on this convoy first."

test "another tab's waiting voyage is never replaced, but can be joined where it stands" {
  set_time_limit(120s)
  (reader, other) = (verdict_on(reckless_voyage()), open_page())
  reader.click("Take the Needle")
  other.click("Return to convoy 11")
  hear_the_verdict(other)
  sail_again_from(other, "Run before it")
  expect heading(reader) == "“Take the Needle”"
  expect reader.is_disabled(button) and reader.is_visible(in_the_way)

  reader.click("4. Gale")
  reader.click(button)
  give(reader, ["Shelter behind the point"])
  expect place(reader) == place(other) and other.is_visible("Day 6")
}

test "a voyage that a tab hasn't heard of isn't replaced either" {
  set_time_limit(120s)
  tab = verdict_on(reckless_voyage())
  tab.click("Run before it")
  save = `{"latest":{"number":11,"orders":["scout"],"is_practice":true,"is_heard":false},"earlier":[],"honors":[{"number":11,"title":"lucky_fool"}]}`
  tab.store(:local, "career", save, is_heard: false)
  tab.click(button)
  expect heading(tab) == "“Run before it”" and tab.is_visible(in_the_way)
  expect tab.stored(:local, "career") == save
}

test "a voyage can be sailed again when nothing can be saved" {
  set_time_limit(120s)
  tab = open_page()
  tab.set_storage_full(true)
  sail_as(tab, reckless_voyage())
  hear_the_verdict(tab)
  sail_again_from(tab, "Take Hunger Strait")
  give(tab, ["Take Lantern Road"])
  hear_the_verdict(tab)
  expect tab.has_text(css(".practice"), "Your title on convoy 11 stands: A Lucky Fool.")
}
