// The Board's working in one hearing, which compares the order that was given with a rival. Like
// the hearing, it's never given the real winter.
import ./doubts { Doubt }
import ./heads { Figure }
import ./verdict { Ruling }
import ./voyage { Voyage }

// `rival` is a position among the hearing's trials. The lead is in hundredths of a point.
pub type Working {
  pub readonly rival: Int,
  pub readonly lead: Int,
  pub readonly figures: List<Figure>,
  pub readonly doubts: List<Doubt>,
}
  claim @figures.size == 12 and @figures.sum(figure => figure.gain) == @lead
  claim every doubt in @doubts {
    doubt.shares.sum(share => share.gain) == @lead
      and doubt.shares.sum(share => share.winters) == 100
  }

pub fn of(heard: Voyage, ruling: Ruling, rival: Int) -> Working {
  spec trials = ruling.hearing.trials
  proved require doubts.is_hearing_of(ruling.hearing, heard)
  require 0 <= rival < ruling.hearing.trials.size
  claim result.rival == rival
  claim result.lead == trials[ruling.given].total_score() - trials[rival].total_score()
  claim result.figures == heads.figures(trials[ruling.given], trials[rival], heard.stop)
  claim result.doubts == doubts.of(heard, ruling.hearing, trials[ruling.given], trials[rival])

  (mine, other) = (ruling.given_trial(), ruling.hearing.trials[rival])
  Working {
    rival,
    lead: mine.total_points() - other.total_points(),
    figures: heads.figures(mine, other, heard.stop),
    doubts: doubts.of(heard, ruling.hearing, mine, other),
  }
}

// The other option with the highest average, and the first of them on a tie.
pub fn first_rival(ruling: Ruling) -> Int {
  spec trials = ruling.hearing.trials
  require ruling.hearing.trials.size >= 2
  claim 0 <= result < trials.size and result != ruling.given
  claim every i, trial in trials {
    margin = trials[result].total_score() - trial.total_score()
    i == ruling.given or margin > 0 or (margin == 0 and result <= i)
  }

  // So the working that a hearing opens with never disagrees with its finding.
  claim ruling.shortfall
    == max(trials[result].total_score() - trials[ruling.given].total_score(), 0)

  var rival = if ruling.given == 0 { 1 } else { 0 }
  for i, trial in ruling.hearing.trials {
    if i != ruling.given and trial.total_points() > ruling.hearing.trials[rival].total_points() {
      rival = i
    }
  }

  rival
}
