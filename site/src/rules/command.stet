// One game: the real winter, and the voyage through it.
import random
import ./odds
import ./plan
import ./reports { Dossier }
import ./voyage { Order, Voyage }
import ./winter { Winter }

// A number picks the plan and the real winter, so that two people can sail the same one.
pub type Number = Int where 1 <= it <= 9999, "Choose a number from 1 to 9999."

// The winter is private, so no other file can let it into a hearing.
pub type Command {
  pub readonly number: Number,
  winter: Winter,
  pub readonly voyage: Voyage,
  // The voyage as it stood when each order was given.
  pub readonly decisions: List<Decision>,
}
  // No report is ever false.
  claim @voyage.dossier.fits(@winter)

pub data Decision { voyage: Voyage, order: Order }

pub fn Command.new(number: Number) -> Command {
  var plan_rng = random.stream(number, 0), winter_rng = random.stream(number, 1)
  winter = odds.imagine(Dossier(), 1, edit winter_rng)[0]
  Command { number, winter, voyage: Voyage(plan.draw(edit plan_rng), winter), decisions: [] }
}

// Returns false, and does nothing, if that order isn't open now.
pub fn Command.give(edit self, order: Order) -> Bool {
  claim result == (old @voyage).options().has(order)
  claim if result {
    @decisions == old @decisions + [Decision { voyage: old @voyage, order }]
  } else {
    identical(self, old self)
  }

  if not @voyage.options().has(order) { return false }
  @decisions.push(Decision { voyage: @voyage, order })
  @voyage.obey(order, @winter)
  true
}

// The real winter stays hidden until the voyage is over.
pub fn Command.hindsight(self) -> Winter? {
  claim (result is none) == not @voyage.is_over()

  if @voyage.is_over() { @winter } else { none }
}
