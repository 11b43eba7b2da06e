// Steps that the page tests share.
import test_tabs { BrowserTab, css, open_blank_tab, wait }
import ../rules/command { Command }
import ./voyages { orders_of }

// Most tests turn the animations off, which makes them several times quicker.
pub fn open_page(address: Str = "/", is_animated: Bool = false) -> BrowserTab {
  tab = open_blank_tab()
  tab.set_reduced_motion(not is_animated)
  tab.set_frame_rate(4)
  tab.visit(address)
  tab
}

pub fn take_command(number: Int, is_animated: Bool = false) -> BrowserTab {
  tab = open_page(is_animated: is_animated)
  choose_convoy(tab, number)
  tab
}

pub fn choose_convoy(tab: BrowserTab, number: Int) {
  tab.type("Convoy number", "{number}")
  tab.click("Take command")
}

pub fn give(tab: BrowserTab, orders: [Str]) {
  for order in orders {
    tab.click(order)
    wait(2s)
  }
}

// Takes command from the first screen, and gives all of this command's orders.
pub fn sail_as(tab: BrowserTab, command: Command) {
  choose_convoy(tab, command.number)
  give(tab, orders_of(command))
}

// Goes from the end of a voyage to its verdict.
pub fn hear_the_verdict(tab: BrowserTab) {
  for step in ["Read the papers", "Face the Board", "Skip to the verdict"] { tab.click(step) }
}

// These four sail a voyage in a new tab, and each goes one screen further than the last.
pub fn bridge_after(command: Command, width: Int? = none) -> BrowserTab {
  tab = open_page()
  if width is some(pixels) { tab.resize(pixels, 800) }
  sail_as(tab, command)
  tab
}

pub fn papers_on(command: Command, width: Int? = none) -> BrowserTab {
  tab = bridge_after(command, width: width)
  tab.click("Read the papers")
  tab
}

pub fn hearings_on(command: Command, width: Int? = none) -> BrowserTab {
  tab = papers_on(command, width: width)
  tab.click("Face the Board")
  tab
}

pub fn verdict_on(command: Command, width: Int? = none) -> BrowserTab {
  tab = hearings_on(command, width: width)
  tab.click("Skip to the verdict")
  tab
}

pub fn heading(tab: BrowserTab) -> Text { tab.texts(css("h1")).join(" ") }

pub fn copy_challenge(tab: BrowserTab) -> Text {
  tab.click("Copy a challenge")
  wait(1s)
  tab.copied() else panic("nothing was copied")
}

// The heading and the day on the bridge.
pub fn place(tab: BrowserTab) -> Text { tab.texts(css("h1, .calendar strong")).join(", ") }

// The convoys that the first screen offers to return to, in its order.
pub fn offers(tab: BrowserTab) -> List<Int> {
  tab.texts(css("main button")).filter_map(text => text.strip_prefix("Return to convoy ")?.to_int())
}

// The titles that the verdict's screen has on record.
pub fn titles(tab: BrowserTab) -> List<Text> {
  tab.texts(css(".quarter")).filter(text => text.contains("so far"))
}

// Whether all of its height is in a window that's 800 high.
pub fn is_in_sight(tab: BrowserTab, target: Str) -> Bool {
  box = tab.bounding_box(target)
  box.y >= 0.0 and box.y + box.height <= 800.0
}
