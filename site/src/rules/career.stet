// What's kept between visits: the latest voyage, and the titles that have been earned.
import json { Json }
import ./command { Command, Number }
import ./verdict { Title }
import ./voyage { Order }

// A number and its orders are enough to sail a voyage again.
pub data Logged { number: Number, orders: List<Order> }
pub Logged is Json

pub fn logged(command: Command) -> Logged {
  Logged { number: command.number, orders: command.decisions.map(decision => decision.order) }
}

// Saved orders may have been edited, so this stops at the first that can't be given.
pub fn Logged.replay(self) -> Command {
  var command = Command(@number)
  for order in @orders {
    if not command.give(order) { break }
  }

  command
}

pub data Honor { number: Number, title: Title }
pub Honor is Json

pub data Career { latest: Logged? = none, honors: List<Honor> = [] }
pub Career is Json

// Only the first verdict on a convoy counts, since its commander has hindsight after that.
pub fn Career.award(edit self, honor: Honor) {
  if not @honors.any(earlier => earlier.number == honor.number) { @honors.push(honor) }
}

pub fn Career.times_called(self, title: Title) -> Int {
  @honors.count(honor => honor.title == title)
}
