// What's kept between visits: the latest voyage, and the titles that have been earned.
import json { Json }
import ./command { Command, Number }
import ./verdict { Title }
import ./voyage { Order }

// A number and its orders are enough to sail a voyage again.
pub data Logged { number: Number, orders: List<Order> }
pub Logged is Json

pub fn logged(command: Command) -> Logged {
  claim result.number == command.number and result.orders == command.voyage.orders()

  Logged { number: command.number, orders: command.decisions.map(decision => decision.order) }
}

// Saved orders may have been edited, so this stops at the first that can't be given.
pub fn Logged.replay(self) -> Command {
  claim result.number == @number and @orders.starts_with(result.voyage.orders())
  claim if @orders.get(result.decisions.size) is some(refused) {
    not result.voyage.options().has(refused)
  }

  var command = Command(@number)
  for i, order in @orders {
    invariant command.number == @number and command.voyage.orders() == @orders[..i]

    if not command.give(order) { break }
  }

  command
}

// The orders that take the earlier voyage on to this one. There are none if it isn't on the way.
pub fn Logged.orders_since(self, earlier: Logged) -> List<Order> {
  if @number != earlier.number or not @orders.starts_with(earlier.orders) { return [] }
  @orders[earlier.orders.size..].list()
}

// A saved voyage comes back as the same command, whether it was finished or not.
pub proof fn a_save_comes_back(saved: Command) {
  claim if logged(saved).replay() returns restored { restored == saved }
}

pub data Honor { number: Number, title: Title }
pub Honor is Json

pub type Career { pub latest: Logged? = none, pub readonly honors: List<Honor> = [] }
  // A title that's on record stays there.
  claim every method { @honors.starts_with(old @honors) }

pub Career is Json

pub fn Career.new() -> Career { Career {} }

pub proof fn a_career_reads_back(career: Career) {
  claim json.try_decode<Career>(json.encode(career)) == career
}

// Only the first verdict on a convoy counts, since its commander has hindsight after that.
pub fn Career.award(edit self, honor: Honor) {
  spec is_first = every earlier in old @honors { earlier.number != honor.number }
  claim @honors == if is_first { old @honors + [honor] } else { old @honors }
  claim @latest == old @latest

  if not @honors.any(earlier => earlier.number == honor.number) { @honors.push(honor) }
}

// A voyage is worth keeping from its first order until it's over and its convoy has a title.
pub fn Career.awaits(self, command: Command) -> Bool {
  is_titled = @honors.any(honor => honor.number == command.number)
  not command.decisions.is_empty() and not (command.voyage.is_over() and is_titled)
}

pub fn Career.times_called(self, title: Title) -> Int {
  @honors.count(honor => honor.title == title)
}
