// The state of the inquiry.
import ./game
import ./rules/verdict { Ruling }

// There's a ruling for each decision that has been heard so far, in the same order.
pub var rulings: List<Ruling> = []
pub var current = 0

// The winter that's picked out in every fan.
pub var chosen: Int? = none

pub fn convene() {
  @rulings = game.command.decisions.map(verdict.rule_on)
  open(0)
}

pub fn open(decision: Int) {
  @current = decision
  @chosen = none
  game.show(:inquiry)
}

pub fn choose(winter: Int) { @chosen = winter }
