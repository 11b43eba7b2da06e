// The inquiry. A hearing is given the voyage as it stood, which has the reports and not the real
// winter, and tries every option that was open on one set of a hundred winters.
import random
import ./convoy { Outcome }
import ./odds
import ./officer
import ./reports { Dossier }
import ./voyage { Order, Voyage }
import ./winter { Winter }

pub const winter_count = 100

// How one order fares. `voyages[i]` is sailed in the hearing's winter number i.
pub type Trial { pub readonly order: Order, pub readonly voyages: List<Voyage> }
  claim @voyages.size == winter_count

pub data Hearing { winters: List<Winter>, trials: List<Trial> }

pub fn hear(voyage: Voyage) -> Hearing {
  // There are a hundred winters, and each agrees with every report that had come in.
  claim result.winters.size == 100
  claim every winter in result.winters {
    every report in voyage.dossier.reports { report.is_true_of(winter) }
  }

  // Every option is tried, and each on those same winters, once in each.
  claim result.trials.map(trial => trial.order) == voyage.options()
  claim every trial in result.trials {
    every i in 0..100 {
      trial.voyages[i] == rerun(voyage, trial.order, result.winters[i])
    }
  }

  var rng = random.new(seed_of(voyage.dossier))
  winters = odds.imagine(voyage.dossier, winter_count, edit rng)
  trials = voyage.options().map(order => {
    Trial { order, voyages: winters.map(winter => rerun(voyage, order, winter)) }
  })

  Hearing { winters, trials }
}

// The board's dice are seeded by the reports, so the same reports always get the same hearing.
fn seed_of(dossier: Dossier) -> u64 {
  var seed: u64 = 0
  for report in dossier.reports {
    for part in [Int(report.fact), report.band.low, report.band.high] {
      seed = seed *% 31 +% u64(part)
    }
  }

  seed
}

// Gives the order, and leaves the rest of the voyage to the board's officer.
fn rerun(take voyage: Voyage, order: Order, winter: Winter) -> Voyage {
  proved require voyage.dossier.fits(winter)
  claim result.is_over() and result.dossier.fits(winter)
  claim result.log.get(old voyage.log.size)?.order == order

  voyage.obey(order, winter)
  while not voyage.is_over() { voyage.obey(:follow(officer.choose(voyage)), winter) }

  voyage
}

// How many of the voyages ended in each way, in the order of `Outcome.all`.
pub fn Trial.counts(self) -> List<Int> {
  claim result.size == Outcome.all.size and result.sum() == 100
  claim every outcome: Outcome {
    result[Int(outcome)] == @voyages.count(voyage => voyage.convoy.outcome() == outcome)
  }

  var counts = List.filled(Outcome.all.size, 0)
  for voyage in @voyages { counts[Int(voyage.convoy.outcome())] += 1 }
  counts
}

// Each winter counts once. Since there are a hundred, this is also the average in hundredths.
pub fn Trial.total_points(self) -> Int { @voyages.sum(voyage => voyage.convoy.points()) }

// The number of winters in which this order earns more points than the other does.
pub fn Trial.wins_over(self, other: Trial) -> Int {
  var wins = 0
  for i, voyage in @voyages {
    if voyage.convoy.points() > other.voyages[i].convoy.points() { wins += 1 }
  }

  wins
}
