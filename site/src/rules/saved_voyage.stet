// A voyage in the form that's saved, and how it's sailed back from that.
import json { Json }
import ./command { Command, Number }
import ./voyage { Order }

// A number and its orders are enough to sail a voyage again.
pub data SavedVoyage {
  number: Number,
  orders: List<Order>,
  // Whether it was begun on a convoy that had a title, or by sailing again.
  is_practice: Bool = false,
  // Whether its verdict has been heard.
  is_heard: Bool = false,
}

pub SavedVoyage is Json

pub fn SavedVoyage.is_waiting(self) -> Bool { not @orders.is_empty() and not @is_heard }

// Whether it's the same voyage at the same point, heard or not.
pub fn SavedVoyage.matches(self, other: SavedVoyage) -> Bool {
  claim result == (SavedVoyage { ..self, is_heard: other.is_heard } == other)

  @number == other.number and @orders == other.orders and @is_practice == other.is_practice
}

// The practice voyage that stands just before one of this voyage's orders.
pub fn SavedVoyage.before(self, turn: Int) -> SavedVoyage {
  require 0 <= turn < @orders.size
  claim result.number == @number and result.orders == @orders[..turn]
  claim result.is_practice and not result.is_heard

  SavedVoyage { number: @number, orders: @orders[..turn].list(), is_practice: true }
}

pub fn of(command: Command, is_practice: Bool) -> SavedVoyage {
  claim result.number == command.number and result.orders == command.voyage.orders()
  claim result.is_practice == is_practice and not result.is_heard

  SavedVoyage {
    number: command.number,
    orders: command.decisions.map(decision => decision.order),
    is_practice,
  }
}

// Saved orders may have been edited, so this stops at the first that can't be given.
pub fn SavedVoyage.replay(self) -> Command {
  claim result.number == @number and @orders.starts_with(result.voyage.orders())
  claim if @orders.get(result.decisions.size) is some(refused) {
    not result.voyage.options().has(refused)
  }

  var command = Command(@number)
  for i, order in @orders {
    invariant command.number == @number and command.voyage.orders() == @orders[..i]

    if not command.give(order) { break }
  }

  command
}

// A saved voyage comes back as the same command, whether it was finished or not.
pub proof fn a_save_comes_back(saved: Command, is_practice: Bool) {
  claim if of(saved, is_practice).replay() returns restored { restored == saved }
}

// Sailing again comes back to the voyage just as it stood before that order, with the same orders
// before it. A Voyage is all that the bridge is drawn from, so nothing that came later is there.
pub proof fn comes_back_before(sailed: Command, held: SavedVoyage, turn: Int) {
  require held.number == sailed.number and held.orders == sailed.voyage.orders()
  require 0 <= turn < sailed.decisions.size
  claim if held.before(turn).replay() returns again {
    again.voyage == sailed.decisions[turn].voyage and again.decisions == sailed.decisions[..turn]
  }
}
