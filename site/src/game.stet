// The state of the game that's being played.
import storage
import ./rules/career { Career, Honor }
import ./rules/command { Command, Number }
import ./rules/verdict { Title }
import ./rules/voyage { Order }

pub type Screen = briefing | bridge | newspaper | inquiry | judgment

// An order takes effect at once, but the bridge only hears the result after this long.
pub const passage_time = 1800ms

live saved = storage.slot("career", Career {})
pub live record = @saved.value

pub var screen = Screen.briefing

// Until a command has been taken, `command` is only a stand-in.
pub var has_command = @saved.value.latest is not none
pub var command = @saved.value.latest?.replay() else Command(1)
pub var under_way: Order? = none

// The voyage as the bridge shows it.
pub live voyage = match @command.decisions.last() {
  some(decision) if @under_way is not none => decision.voyage
  else => @command.voyage
}

pub fn start(number: Number) {
  @command = Command(number)
  @has_command = true
  save()
  show(:bridge)
}

pub fn show(next: Screen) {
  give.stop()
  @under_way = none
  @screen = next
  Window.scroll_to("top")
}

pub action give(order: Order) {
  skip if running

  if not @command.give(order) { return }
  save()
  @under_way = order
  await sleep(passage_time)
  @under_way = none
}

fn save() {
  latest = career.logged(@command)
  @saved.change(it => it.latest = latest)
}

pub fn award(title: Title) {
  honor = Honor { number: @command.number, title }
  @saved.change(it => it.award(honor))
}
