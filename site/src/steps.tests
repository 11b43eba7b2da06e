// Steps that the page tests share.
import test_tabs { BrowserTab, css, open_blank_tab, wait }

// Most tests turn the animations off, which makes them several times quicker.
pub fn open_page(address: Str = "/", is_animated: Bool = false) -> BrowserTab {
  tab = open_blank_tab()
  tab.set_reduced_motion(not is_animated)
  tab.set_frame_rate(4)
  tab.visit(address)
  tab
}

pub fn take_command(number: Int, is_animated: Bool = false) -> BrowserTab {
  tab = open_page(is_animated: is_animated)
  tab.type("Convoy number", "{number}")
  tab.click("Take command")
  tab
}

pub fn give(tab: BrowserTab, orders: [Str]) {
  for order in orders {
    tab.click(order)
    wait(2s)
  }
}

pub fn heading(tab: BrowserTab) -> Text { tab.texts(css("h1")).join(" ") }

// Convoy 11 has a kind winter, which forgives every gamble.
pub fn sail_recklessly() -> BrowserTab {
  tab = take_command(11)
  give(tab, [
    "Take Skerry Lead", "Let her work herself free", "Take the Needle", "Run before it",
    "Take the Anvil", "Order him to keep station", "Take Hunger Strait",
  ])
  tab.click("Read the papers")
  tab
}
