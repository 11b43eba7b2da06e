// The state of the inquiry.
import ./game
import ./rules/doubts
import ./rules/winter { Fact, Level }
import ./rules/working

// One of a hearing's voyages, by the positions of its trial and its winter.
pub data Exhibit { trial: Int, winter: Int }

// A level that has been picked, with the positions of its winters. The fans dim all the others.
pub data Spotlight { fact: Fact, level: Level, winters: List<Int> }

// There's a ruling for each decision, in the same order.
pub live rulings = game.session.rulings

// The turn whose hearing is open. An order's turn is its position in its voyage.
pub var open_turn = 0

// The position of the trial that the given order is compared with.
pub var rival = 0
pub var spotlight: Spotlight? = none

var picked = Exhibit { trial: 0, winter: 0 }
var pointed_at: Exhibit? = none

// The voyage that's on the chart. Its winter is marked in every fan.
pub live exhibit = @pointed_at else @picked

pub live findings = game.session.findings()
pub live title = game.session.title()

pub fn convene() { reopen(0) }

pub fn reopen(turn: Int) {
  game.show(:inquiry)
  open(turn)
}

pub fn open(turn: Int) {
  @open_turn = turn
  @rival = working.first_rival(@rulings[turn])
  @spotlight = none
  pick(Exhibit { trial: @rulings[turn].given, winter: 0 })
}

pub fn conclude() {
  game.show(:judgment)
  game.hear_verdict()
}

pub fn pick(choice: Exhibit) {
  @picked = choice
  @pointed_at = none
}

pub fn point_at(choice: Exhibit?) { @pointed_at = choice }

pub fn compare_with(trial: Int) { @rival = trial }

pub fn is_lit(fact: Fact, level: Level) -> Bool {
  @spotlight is some(lit) and lit.fact == fact and lit.level == level
}

pub fn toggle_level(fact: Fact, level: Level) {
  if is_lit(fact, level) {
    @spotlight = none
    return
  }

  winters = doubts.winters_with(@rulings[@open_turn].hearing, fact, level)
  first = winters.first() else return
  @spotlight = Spotlight { fact, level, winters }
  pick(Exhibit { trial: @rulings[@open_turn].given, winter: first })
}
