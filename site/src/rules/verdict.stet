// The two judgments. The board judges each choice from its hearing alone, and the newspapers judge
// the result alone.
import ./board { Hearing, Trial }
import ./command { Decision }
import ./convoy { Convoy, Ship }
import ./voyage { Order, Voyage }

pub table Finding | label: Str  | black_marks: Int {
  sound           | "Sound"     | 0
  doubtful        | "Doubtful"  | 1
  blunder         | "A blunder" | 3
}

// How far an order's average may fall short of the best option's, in points.
pub const sound_margin = 3
pub const doubtful_margin = 8

pub const marks_for_censure = 3

// `given` and `best` are positions among the hearing's trials. The shortfall is in hundredths of a
// point.
pub type Ruling {
  pub readonly hearing: Hearing,
  pub readonly given: Int,
  pub readonly best: Int,
  pub readonly shortfall: Int,
  pub readonly finding: Finding,
}
  claim 0 <= @given < @hearing.trials.size and 0 <= @best < @hearing.trials.size

  // No option earned more than the best, and the shortfall is what the given order is behind that.
  claim every trial in @hearing.trials {
    trial.total_score() <= @hearing.trials[@best].total_score()
  }
  claim @shortfall == @hearing.trials[@best].total_score() - @hearing.trials[@given].total_score()

  // A tie goes to the order that was given.
  claim (@best == @given) == (@shortfall == 0)

  // An order is sound unless some other option averaged over three points more, and a blunder just
  // when one averaged over eight more.
  claim (@finding == :sound) == every trial in @hearing.trials {
    trial.total_score() - @hearing.trials[@given].total_score() <= 300
  }
  claim (@finding == :blunder) == any trial in @hearing.trials {
    trial.total_score() - @hearing.trials[@given].total_score() > 800
  }

// Nobody is faulted for an order that did as well as any other in every one of the winters.
pub proof fn an_unbeaten_order_is_sound(ruling: Ruling) {
  spec given = ruling.hearing.trials[ruling.given]

  require every trial in ruling.hearing.trials {
    every winter in 0..100 { trial.score_in(winter) <= given.score_in(winter) }
  }

  claim ruling.finding == :sound and ruling.shortfall == 0
}

pub fn Ruling.given_trial(self) -> read Trial { @hearing.trials[@given] }

pub fn Ruling.best_trial(self) -> read Trial { @hearing.trials[@best] }

pub fn rule_on(decision: Decision) -> Ruling {
  // The order that was given has no say in which winters are heard.
  claim result.hearing == board.hear(decision.voyage)

  // It's that order which is judged.
  claim result.given_trial().order == decision.order

  judge(board.hear(decision.voyage), decision.order)
}

fn judge(take hearing: Hearing, order: Order) -> Ruling {
  claim identical(result.hearing, hearing)
  claim result.given_trial().order == order

  given = hearing.trials.find_where(trial => trial.order == order) else panic("it wasn't an option")
  var best = given
  for i, trial in hearing.trials {
    invariant best == given
      or hearing.trials[best].total_score() > hearing.trials[given].total_score()

    if trial.total_points() > hearing.trials[best].total_points() { best = i }
  }

  shortfall = hearing.trials[best].total_points() - hearing.trials[given].total_points()
  Ruling { hearing, given, best, shortfall, finding: finding_for(shortfall) }
}

fn finding_for(shortfall: Int) -> Finding {
  if shortfall <= sound_margin * board.winter_count { return :sound }
  if shortfall <= doubtful_margin * board.winter_count { :doubtful } else { :blunder }
}

// In how many of the hundred winters an order's own result was better or worse than the real one.
// It's only a remark, and no finding depends on it.
pub data Tally { better: Int, worse: Int }

pub fn Ruling.tally_against(self, real: Voyage, turn: Int) -> Tally {
  spec really = real.log[turn].after.score()
  claim result.better
    == @given_trial().voyages.count(voyage => voyage.log[turn].after.score() > really)
  claim result.worse
    == @given_trial().voyages.count(voyage => voyage.log[turn].after.score() < really)

  earned = real.log[turn].after.points()
  imagined = @given_trial().voyages.map(voyage => voyage.log[turn].after.points())
  Tally {
    better: imagined.count(points => points > earned),
    worse: imagined.count(points => points < earned),
  }
}

pub fn black_marks(findings: [Finding]) -> Int {
  claim result
    == findings.count(finding => finding == :doubtful)
      + 3 * findings.count(finding => finding == :blunder)

  findings.sum(finding => finding.black_marks)
}

pub fn is_upheld(findings: [Finding]) -> Bool {
  // No blunder is let off, and short of one, censure begins at the third doubtful order.
  claim result
    == (not findings.has(:blunder) and findings.count(finding => finding == :doubtful) <= 2)

  black_marks(findings) < marks_for_censure
}

// The papers cheer if Vesper was reached in time, with nobody lost and at most one ship short.
pub fn is_cheered(convoy: Convoy) -> Bool {
  spec missing = convoy.states.count(state => state is :sunk | :gone_home)
  claim result == (not convoy.is_frozen_out and convoy.lives_lost == 0 and missing <= 1)

  not convoy.is_frozen_out and convoy.lives_lost == 0 and convoy.sailing().size >= Ship.all.size - 1
}

pub table Title | label: Str {
  hero          | "A Proper Hero"
  lucky_fool    | "A Lucky Fool"
  scapegoat     | "A Blameless Scapegoat"
  plain_fool    | "A Plain Fool"
}

pub table title(was_cheered: Bool, was_upheld: Bool) -> Title {
  true  | true  => :hero
  true  | false => :lucky_fool
  false | true  => :scapegoat
  false | false => :plain_fool
}

// Only the Board can call you a fool, and only the papers can call you lucky or a hero.
claim every was_cheered: Bool {
  every was_upheld: Bool {
    earned = title(was_cheered, was_upheld)
    (earned is :lucky_fool | :plain_fool) == not was_upheld
      and (earned is :hero | :lucky_fool) == was_cheered
  }
}
