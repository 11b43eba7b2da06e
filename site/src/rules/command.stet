// One game: the real plan and winter, and the voyage through them.
import random
import ./board
import ./history
import ./odds
import ./plan { Plan }
import ./reports { Dossier }
import ./voyage { Order, Voyage }
import ./winter { Winter }

// A number picks the plan and the real winter, so that two people can sail the same one.
pub type Number = Int where 1 <= it <= 9999, "Choose a number from 1 to 9999."

// The plan and the winter are private, so no other file can let them into a hearing.
pub type Command {
  pub readonly number: Number,
  plan: Plan,
  winter: Winter,
  pub readonly voyage: Voyage,
  // The voyage as it stood when each order was given.
  pub readonly decisions: List<Decision>,
}
  // The number alone fixes the plan and the winter.
  claim @plan == plan_of(@number) and @winter == winter_of(@number)

  // No report is ever false, and the stages so far are the plan's.
  claim @voyage.fits(@plan, @winter)

  // The voyage is what its orders made it, and each decision is the voyage as it stood after the
  // orders before.
  claim history.sailed(Voyage(@plan, @winter), @voyage.orders(), @plan, @winter) == @voyage
  claim @decisions.map(decision => decision.order) == @voyage.orders()
  claim every i, decision in @decisions {
    history.sailed(Voyage(@plan, @winter), @voyage.orders()[..i], @plan, @winter) == decision.voyage
  }

  // Each order was open when it was given.
  claim every decision in @decisions { decision.voyage.options().has(decision.order) }

pub data Decision { voyage: Voyage, order: Order }

pub fn Command.new(number: Number) -> Command {
  claim result.number == number and result.decisions.is_empty()

  (drawn, winter) = (plan_of(number), winter_of(number))
  Command { number, plan: drawn, winter, voyage: Voyage(drawn, winter), decisions: [] }
}

fn plan_of(number: Number) -> Plan {
  var rng = random.stream(number, 0)
  plan.draw(edit rng)
}

fn winter_of(number: Number) -> Winter {
  var rng = random.stream(number, 1)
  odds.imagine(Dossier(), 1, edit rng)[0]
}

// Returns false, and does nothing, if that order isn't open now.
pub fn Command.give(edit self, order: Order) -> Bool {
  claim result == (old @voyage).options().has(order)
  claim @number == old @number
  claim if result {
    @decisions == old @decisions + [Decision { voyage: old @voyage, order }]
  } else {
    identical(self, old self)
  }

  if not @voyage.options().has(order) { return false }
  @decisions.push(Decision { voyage: @voyage, order })
  @voyage.obey(order, @plan, @winter)
  true
}

// The real winter stays hidden until the voyage is over.
pub fn Command.hindsight(self) -> Winter? {
  claim (result is none) == not @voyage.is_over()
  claim if result is some(winter) { winter == @winter }

  if @voyage.is_over() { @winter } else { none }
}

// A number and its orders are the whole of a command, so they're all that a save has to keep.
pub proof fn number_and_orders_are_all(one: Command, other: Command) {
  require one.number == other.number and one.voyage.orders() == other.voyage.orders()
  claim one == other
}

// Your orders would have written the same voyage so far in each of a hearing's hundred winters, on
// any plan that begins as the real one did.
pub proof fn reads_the_same_in_each_winter(command: Command, turn: Int, other_plan: Plan) {
  require 0 <= turn < command.decisions.size

  spec lived = command.decisions[turn].voyage
  spec orders = command.voyage.orders()[..turn]

  require other_plan.stops[..lived.stages.size] == command.plan.stops[..lived.stages.size]

  claim if board.hear(lived) returns hearing {
    every winter in hearing.winters {
      if history.sailed(Voyage(other_plan, winter), orders, other_plan, winter) is some(imagined) {
        imagined == lived
      }
    }
  }

  prove every winter: Winter {
    if lived.dossier.fits(winter) {
      if history.sailed(Voyage(other_plan, winter), orders, other_plan, winter) is some(imagined) {
        imagined == lived
      }
    }
  } by {
    history.reads_the_same(orders, command.plan, command.winter, other_plan, winter, lived)
  }
}

// Whether two commanders gave the same orders before this turn, and had the same stage and the same
// reports in front of them at every turn up to it.
pub spec fn are_told_the_same(one: Command, other: Command, turn: Int) -> Bool {
  0 <= turn < min(one.decisions.size, other.decisions.size) and every i in 0..=turn {
    (ours, theirs) = (one.decisions[i], other.decisions[i])
    ours.voyage.stage() == theirs.voyage.stage()
      and ours.voyage.dossier == theirs.voyage.dossier
      and (i == turn or ours.order == theirs.order)
  }
}

// Then their voyages stand alike, whatever their real winters and plans are.
pub proof fn stand_alike(one: Command, other: Command, turn: Int) {
  require are_told_the_same(one, other, turn)
  claim one.decisions[turn].voyage == other.decisions[turn].voyage

  if turn == 0 {
    voyage.opens_with_no_secrets(one.plan, one.winter, other.plan, other.winter)
  } else {
    stand_alike(one, other, turn - 1)
    last = one.decisions[turn - 1]
    voyage.gains_no_secrets(last.voyage, last.order, one.plan, one.winter, other.plan, other.winter)
  }
}
