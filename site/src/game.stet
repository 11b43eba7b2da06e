// The state of the game that's being played.
import storage
import tab
import ./rules/career { Career }
import ./rules/command { Command, Number }
import ./rules/session { Screen, Session }
import ./rules/voyage { Order }

// An order takes effect at once, but the bridge only hears the result after this long.
pub const passage_time = 1800ms

live saved = storage.slot("career", Career(), on.outside_change: catch_up())
pub live record = @saved.value

// Until a command has been taken, `command` is only a stand-in.
pub var has_command = @saved.value.latest is not none
pub var session = Session(@saved.value.latest?.replay() else Command(1))
pub var under_way: Order? = none

pub live command = @session.command
pub live screen = @session.screen

// The voyage as the bridge shows it.
pub live voyage = match @command.decisions.last() {
  some(decision) if @under_way is not none => decision.voyage
  else => @command.voyage
}

// What a new command would drop before its verdict: this tab's voyage, and one that another tab has
// saved since.
pub fn voyages_at_stake() -> List<Command> {
  var held = [@command].list()
  if @record.latest?.replay() is some(latest) and latest != @command { held.push(latest) }
  held.filter(one => @record.awaits(one))
}

// A tab follows the orders that another gives to its voyage, or its next would be saved over them.
// One that has no voyage takes up the other's.
fn catch_up() {
  latest = @record.latest else return
  if not @has_command {
    @session = Session(latest.replay())
    @has_command = true
  }

  for order in latest.orders_since(career.logged(@session.command)) {
    if not @session.give(order) { break }
    end_passage()
  }
}

// A tab that was frozen, or waiting behind the Back button, heard of no saves meanwhile.
task read_missed_saves {
  run while tab.visible

  @saved.read_again()
}

pub fn start(number: Number) {
  @session = Session(Command(number))
  @has_command = true
  save()
  show(:bridge)
}

pub fn show(next: Screen) {
  end_passage()
  @session.show(next)
  Window.scroll_to("top")
}

pub action give(order: Order) {
  skip if running

  if not @session.give(order) { return }
  save()
  @under_way = order
  await sleep(passage_time)
  @under_way = none
}

fn end_passage() {
  give.stop()
  @under_way = none
}

fn save() {
  latest = career.logged(@session.command)
  @saved.change(it => it.latest = latest)
}

pub fn award() {
  honor = @session.honor() else return
  @saved.change(it => it.award(honor))
}
