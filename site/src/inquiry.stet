// The state of the inquiry.
import ./game
import ./rules/verdict { Ruling }

// One of a hearing's voyages, by the positions of its trial and its winter.
pub data Exhibit { trial: Int, winter: Int }

// There's a ruling for each decision, in the same order.
pub var rulings: List<Ruling> = []
pub var current = 0

var picked = Exhibit { trial: 0, winter: 0 }
var pointed_at: Exhibit? = none

// The voyage that's on the chart. Its winter is marked in every fan.
pub live exhibit = @pointed_at else @picked

pub live findings = @rulings.map(ruling => ruling.finding)
pub live title = verdict.title(verdict.is_cheered(game.voyage.convoy), verdict.is_upheld(@findings))

pub fn convene() {
  @rulings = game.command.decisions.map(verdict.rule_on)
  reopen(0)
}

pub fn reopen(decision: Int) {
  open(decision)
  game.show(:inquiry)
}

pub fn open(decision: Int) {
  @current = decision
  pick(Exhibit { trial: @rulings[decision].given, winter: 0 })
}

pub fn conclude() {
  game.award(@title)
  game.show(:judgment)
}

pub fn pick(choice: Exhibit) {
  @picked = choice
  @pointed_at = none
}

pub fn point_at(choice: Exhibit?) { @pointed_at = choice }
