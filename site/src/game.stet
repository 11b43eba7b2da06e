// The state of the game that's being played.
import storage
import ./rules/career { Career }
import ./rules/command { Command, Number }
import ./rules/session { Screen, Session }
import ./rules/voyage { Order }

// An order takes effect at once, but the bridge only hears the result after this long.
pub const passage_time = 1800ms

live saved = storage.slot("career", Career {})
pub live record = @saved.value

// Until a command has been taken, `command` is only a stand-in.
pub var has_command = @saved.value.latest is not none
pub var session = Session(@saved.value.latest?.replay() else Command(1))
pub var under_way: Order? = none

pub live command = @session.command
pub live screen = @session.screen

// The voyage as the bridge shows it.
pub live voyage = match @command.decisions.last() {
  some(decision) if @under_way is not none => decision.voyage
  else => @command.voyage
}

pub fn start(number: Number) {
  @session = Session(Command(number))
  @has_command = true
  save()
  show(:bridge)
}

pub fn show(next: Screen) {
  give.stop()
  @under_way = none
  @session.show(next)
  Window.scroll_to("top")
}

pub action give(order: Order) {
  skip if running

  if not @session.give(order) { return }
  save()
  @under_way = order
  await sleep(passage_time)
  @under_way = none
}

fn save() {
  latest = career.logged(@session.command)
  @saved.change(it => it.latest = latest)
}

pub fn award() {
  honor = @session.honor() else return
  @saved.change(it => it.award(honor))
}
