// The two judgments. The board judges each choice from its hearing alone, and the newspapers judge
// the result alone.
import ./board { Hearing, Trial }
import ./command { Decision }
import ./convoy { Convoy, Ship }
import ./voyage { Order, Voyage }

pub table Finding | label: Str  | black_marks: Int {
  sound           | "Sound"     | 0
  doubtful        | "Doubtful"  | 1
  blunder         | "A blunder" | 3
}

// How far an order's average may fall short of the best option's, in points.
pub const sound_margin = 3
pub const doubtful_margin = 8

pub const marks_for_censure = 3

// The shortfall is in hundredths of a point.
pub data Ruling { hearing: Hearing, given: Int, best: Int, shortfall: Int, finding: Finding }

pub fn Ruling.given_trial(self) -> read Trial { @hearing.trials[@given] }

pub fn Ruling.best_trial(self) -> read Trial { @hearing.trials[@best] }

pub fn rule_on(decision: Decision) -> Ruling {
  // The order that was given has no say in which winters are heard.
  claim result.hearing == board.hear(decision.voyage)

  judge(board.hear(decision.voyage), decision.order)
}

fn judge(take hearing: Hearing, order: Order) -> Ruling {
  claim identical(result.hearing, hearing)
  claim result.given_trial().order == order
  claim every trial in hearing.trials { trial.total_points() <= result.best_trial().total_points() }
  claim result.shortfall == result.best_trial().total_points() - result.given_trial().total_points()

  // An order is sound unless some other option averaged over three points more, and a blunder only
  // if one averaged over eight more.
  claim (result.finding == :sound) == every trial in hearing.trials {
    trial.total_points() - result.given_trial().total_points() <= 300
  }

  claim (result.finding == :blunder) == (result.shortfall > 800)

  given = hearing.trials.find_where(trial => trial.order == order) else panic("it wasn't an option")
  var best = given
  for i, trial in hearing.trials {
    if trial.total_points() > hearing.trials[best].total_points() { best = i }
  }

  shortfall = hearing.trials[best].total_points() - hearing.trials[given].total_points()
  Ruling { hearing, given, best, shortfall, finding: finding_for(shortfall) }
}

fn finding_for(shortfall: Int) -> Finding {
  if shortfall <= sound_margin * board.winter_count { return :sound }
  if shortfall <= doubtful_margin * board.winter_count { :doubtful } else { :blunder }
}

// In how many of the hundred winters an order's own result was better or worse than the real one.
// It's only a remark, and no finding depends on it.
pub data Luck { better: Int, worse: Int }

pub fn Ruling.luck(self, real: Voyage, decision: Int) -> Luck {
  earned = real.log[decision].after.points()
  imagined = @given_trial().voyages.map(voyage => voyage.log[decision].after.points())
  Luck {
    better: imagined.count(points => points > earned),
    worse: imagined.count(points => points < earned),
  }
}

pub fn black_marks(findings: [Finding]) -> Int { findings.sum(finding => finding.black_marks) }

pub fn is_upheld(findings: [Finding]) -> Bool {
  // Nobody is censured whose every order was sound, and no blunder is let off.
  claim if findings.all(finding => finding == :sound) { result }
  claim if findings.has(:blunder) { not result }

  black_marks(findings) < marks_for_censure
}

// The papers cheer if Vesper was reached in time, with nobody lost and at most one ship short.
pub fn is_cheered(convoy: Convoy) -> Bool {
  not convoy.is_frozen_out and convoy.lives_lost == 0 and convoy.sailing().size >= Ship.all.size - 1
}

pub table Title | label: Str {
  hero          | "A Proper Hero"
  lucky_fool    | "A Lucky Fool"
  scapegoat     | "A Blameless Scapegoat"
  plain_fool    | "A Plain Fool"
}

pub table title(was_cheered: Bool, was_upheld: Bool) -> Title {
  true  | true  => :hero
  true  | false => :lucky_fool
  false | true  => :scapegoat
  false | false => :plain_fool
}
