// The state of the game that's being played.
import json
import storage
import tab
import ./rules/record { Record }
import ./rules/command { Command, Number }
import ./rules/save
import ./rules/session { Screen, Session }
import ./rules/voyage { Order }

// An order takes effect at once, but the bridge only hears the result after this long.
pub const passage_time = 1800ms

// Browsers already hold the record under the name "career".
live saved = storage.slot("career", Record(), from_text: save.read, on.outside_change: catch_up())
pub live record = @saved.value

// Whether the save has been found damaged at any time on this visit.
pub var has_lost_some = false

// Until a command has been taken on this visit, `session` is only a stand-in.
pub var has_command = false
pub var session = Session(Command(1))
pub var under_way: Order? = none

pub live command = @session.command
pub live screen = @session.screen

// The voyage as the bridge shows it.
pub live voyage = match @command.decisions.last() {
  some(decision) if @under_way is not none => decision.voyage
  else => @command.voyage
}

// A tab follows the saved voyage on its convoy. But one that has arrived is left to read the papers
// and the hearings, while another sails that convoy again.
fn catch_up() {
  look_for_damage()
  number = @session.command.number
  if @session.command.voyage.is_over() and @record.voyage_on(number)?.is_practice == true { return }
  follow_record(number)
}

fn follow_record(number: Number) {
  if @record.voyage_on(number) is some(kept) and @session.follow(kept) { end_passage() }
}

// The slot only keeps an old text that it can read nothing of, so this keeps any that's damaged.
fn look_for_damage() {
  text = Storage.get(:local, "career") else return
  if text == json.encode(@record) or not save.is_damaged(text) { return }
  @has_lost_some = true
  _ = Storage.set(:local, "career.unread", text)
}

task inspect_the_save { look_for_damage() }

// A tab that was frozen, or waiting behind the Back button, heard of no saves meanwhile.
task read_missed_saves {
  run while tab.visible

  @saved.read_again()
}

pub fn start(number: Number) {
  @saved.change(it => it.begin(number))
  resume(number)
}

// Goes back to the bridge as it stood before one of this voyage's orders.
pub fn sail_again(turn: Int) {
  held = @session.to_save()
  if @saved.change(it => it.sail_again(held, turn)) { resume(held.number) }
}

pub fn resume(number: Number) {
  @saved.read_again()
  if @record.voyage_on(number) is none { return }
  follow_record(number)
  @has_command = true
  show(:bridge)
}

pub fn show(next: Screen) {
  end_passage()
  @session.show(next)
  Window.scroll_to("top")
}

pub fn give(order: Order) {
  held = @session.to_save()
  if @under_way is not none or not @session.give(order) { return }
  @saved.change(it => it.add_order(held, order))

  // If another tab has given an order that this one hadn't heard of, that one stands.
  follow_record(held.number)
  if @session.to_save().orders == held.orders + [order] { make_passage(order) }
}

action make_passage(order: Order) {
  skip if running

  @under_way = order
  await sleep(passage_time)
  @under_way = none
}

fn end_passage() {
  make_passage.stop()
  @under_way = none
}

pub fn hear_verdict() {
  title = @session.honor()?.title else return
  held = @session.to_save()
  @saved.change(it => it.hear(held, title))
}
