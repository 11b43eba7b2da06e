// The state of the game that's being played.
import ./rules/command { Command, Number }
import ./rules/voyage { Order }

pub type Screen = briefing | bridge | newspaper | inquiry | judgment

// An order takes effect at once, but the bridge only hears the result after this long.
pub const passage_time = 1800ms

pub var screen = Screen.briefing
pub var command = Command(1)
pub var under_way: Order? = none

// The voyage as the bridge shows it.
pub live voyage = match @command.decisions.last() {
  some(decision) if @under_way is not none => decision.voyage
  else => @command.voyage
}

pub fn start(number: Number) {
  @command = Command(number)
  show(:bridge)
}

pub fn show(next: Screen) {
  give.stop()
  @under_way = none
  @screen = next
  Window.scroll_to("top")
}

pub action give(order: Order) {
  skip if running

  if not @command.give(order) { return }
  @under_way = order
  await sleep(passage_time)
  @under_way = none
}
