// Steps that the page tests share.
import test_tabs { BrowserTab, css, open_blank_tab, wait }

// Most tests turn the animations off, which makes them several times quicker.
pub fn open_page(address: Str = "/", is_animated: Bool = false) -> BrowserTab {
  tab = open_blank_tab()
  tab.set_reduced_motion(not is_animated)
  tab.set_frame_rate(4)
  tab.visit(address)
  tab
}

pub fn take_command(number: Int, is_animated: Bool = false) -> BrowserTab {
  tab = open_page(is_animated: is_animated)
  choose_convoy(tab, number)
  tab
}

pub fn choose_convoy(tab: BrowserTab, number: Int) {
  tab.type("Convoy number", "{number}")
  tab.click("Take command")
}

pub fn give(tab: BrowserTab, orders: [Str]) {
  for order in orders {
    tab.click(order)
    wait(2s)
  }
}

pub fn heading(tab: BrowserTab) -> Text { tab.texts(css("h1")).join(" ") }

// Convoy 11 has a kind winter, which forgives every gamble.
pub const reckless_orders: List<Str> = [
  "Take Skerry Lead", "Let her work herself free", "Take the Needle", "Run before it",
  "Take the Anvil", "Order him to keep station", "Take Hunger Strait",
]

pub fn sail_recklessly() -> BrowserTab {
  tab = take_command(11)
  give(tab, reckless_orders)
  tab.click("Read the papers")
  tab
}

// This loses the Dagmar there.
pub fn sail_into_the_anvil() -> BrowserTab {
  tab = take_command(7231)
  give(tab, [
    "Take the Outer Bank", "Keep full speed", "Take the Needle", "Go back and cut her out",
    "Take the Anvil", "Order him to keep station", "Take Hunger Strait",
  ])
  tab.click("Read the papers")
  tab
}

// Goes from the end of a voyage to its verdict.
pub fn hear_the_verdict(tab: BrowserTab) {
  for step in ["Read the papers", "Face the Board", "Skip to the verdict"] { tab.click(step) }
}

pub fn copy_challenge(tab: BrowserTab) -> Text {
  tab.click("Copy a challenge")
  wait(1s)
  tab.copied() else panic("nothing was copied")
}

// The heading and the day on the bridge.
pub fn place(tab: BrowserTab) -> Text { tab.texts(css("h1, .calendar strong")).join(", ") }

// The convoys that the first screen offers to return to, in its order.
pub fn offers(tab: BrowserTab) -> List<Int> {
  tab.texts(css("main button")).filter_map(text => text.strip_prefix("Return to convoy ")?.to_int())
}

// The titles that the verdict's screen has on record.
pub fn titles(tab: BrowserTab) -> List<Text> {
  tab.texts(css(".quarter")).filter(text => text.contains("so far"))
}
