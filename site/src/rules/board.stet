// The inquiry. A hearing is given the voyage as it stood, which has neither the real winter nor
// what was still to come, and tries every option that was open on one set of a hundred winters.
import random
import ./convoy { Outcome }
import ./history { sailed }
import ./odds
import ./officer
import ./plan { Plan }
import ./reports { Dossier }
import ./voyage { Order, Voyage }
import ./winter { Winter }

pub const winter_count = 100

// How one order fares. `voyages[i]` is sailed in the hearing's winter number i.
pub type Trial { pub readonly order: Order, pub readonly voyages: List<Voyage> }
  claim @voyages.size == winter_count

// `plans[i]` has the incidents and the reports that are still to come in winter number i.
pub data Hearing { winters: List<Winter>, plans: List<Plan>, trials: List<Trial> }

pub fn hear(voyage: Voyage) -> Hearing {
  // There are a hundred winters, and each agrees with every report that had come in.
  claim result.winters.size == 100
  claim every winter in result.winters {
    every report in voyage.dossier.reports { report.is_true_of(winter) }
  }

  // In each, the stages so far are those that were met.
  claim result.plans.size == 100
  claim every plan in result.plans { plan.begins_with(voyage.stages) }

  // Every option is tried, and each on those same winters, once in each.
  claim result.trials.map(trial => trial.order) == voyage.options()
  claim every trial in result.trials {
    every i in 0..100 {
      trial.voyages[i] == rerun(voyage, trial.order, result.plans[i], result.winters[i])
    }
  }

  var rng = random.new(seed_of(voyage.dossier))
  winters = odds.imagine(voyage.dossier, winter_count, edit rng)
  plans = plan.imagine(voyage.stages, winter_count, edit rng)
  trials = voyage.options().map(order => {
    voyages = List.filled_by(winter_count, i => rerun(voyage, order, plans[i], winters[i]))
    Trial { order, voyages }
  })

  Hearing { winters, plans, trials }
}

// The board's dice are seeded by the vague reports. Seeding them any other way would change the
// findings on saved voyages.
fn seed_of(dossier: Dossier) -> u64 {
  var seed: u64 = 0
  for report in dossier.reports {
    if report.band.is_exact() { continue }
    for part in [Int(report.fact), report.band.low, report.band.high] {
      seed = seed *% 31 +% u64(part)
    }
  }

  seed
}

// Gives the order, and leaves the rest of the voyage to the board's officer.
fn rerun(take voyage: Voyage, order: Order, plan: Plan, winter: Winter) -> Voyage {
  proved require voyage.fits(plan, winter)
  claim result.is_over() and result.dossier.fits(winter)
  claim result.log.get(old voyage.log.size)?.order == order

  // Whatever the order, it meets the plan's incidents, in the plan's order.
  claim result.stages == plan.stops.map(stop => stop.stage)

  // It's sailed in that plan and winter, and each later order is the officer's.
  claim is_officers_work(old voyage, result, plan, winter)
  claim terminates

  spec heard = voyage
  voyage.obey(order, plan, winter)
  while not voyage.is_over() {
    invariant is_officers_work(heard, voyage, plan, winter)

    voyage.obey(:follow(officer.choose(voyage)), plan, winter)
  }

  voyage
}

// Whether `rerun` is `heard` sailed on, with every order but the first chosen by the officer from
// the voyage as it then stood.
spec fn is_officers_work(heard: Voyage, rerun: Voyage, plan: Plan, winter: Winter) -> Bool {
  require heard.fits(plan, winter)

  if rerun.log.size <= heard.log.size { return false }
  orders = rerun.orders()[heard.log.size..]
  sailed(heard, orders, plan, winter) == rerun and every i in 1..orders.size {
    sailed(heard, orders[..i], plan, winter) is some(stood)
      and orders[i] == :follow(officer.choose(stood))
  }
}

// No order in a rerun foresees anything. Two reruns that have written the same log, and have come
// to the same stage, are given the same order there, whatever their winters and plans have in
// store.
pub proof fn no_rerun_has_foresight(
  heard: Voyage,
  order: Order,
  plan: Plan,
  winter: Winter,
  other_plan: Plan,
  other_winter: Winter,
  turn: Size,
) {
  require heard.fits(plan, winter) and heard.fits(other_plan, other_winter)
  require turn > heard.log.size
  claim if rerun(heard, order, plan, winter) returns one {
    if rerun(heard, order, other_plan, other_winter) returns other {
      if turn < one.log.size and turn < other.log.size and one.log[..turn] == other.log[..turn] {
        if every stop in 0..=one.log[turn].stop { one.stages.get(stop) == other.stages.get(stop) } {
          one.log[turn].order == other.log[turn].order
        }
      }
    }
  }

  // The log and the stages are all that there is to a voyage, so the officer had the same before
  // her.
  if rerun(heard, order, plan, winter) returns one
      and rerun(heard, order, other_plan, other_winter) returns other {
    if turn >= min(one.log.size, other.log.size) or one.log[..turn] != other.log[..turn] { return }
    count = turn - heard.log.size
    ours = one.orders()[heard.log.size..]
    theirs = other.orders()[heard.log.size..]
    history.log_is_kept(heard, ours, count, plan, winter)
    history.log_is_kept(heard, theirs, count, other_plan, other_winter)
    stood = sailed(heard, ours[..count], plan, winter) else return
    other_stood = sailed(heard, theirs[..count], other_plan, other_winter) else return
    prove stood.log == other_stood.log
    prove stood.stop == other_stood.stop and stood.convoy == other_stood.convoy
    if every stop in 0..=stood.stop { one.stages.get(stop) == other.stages.get(stop) } {
      prove stood.stages == other_stood.stages
      prove stood == other_stood
    }
  }
}

// How many of the voyages ended in each way, in the order of `Outcome.all`.
pub fn Trial.counts(self) -> List<Int> {
  claim result.size == Outcome.all.size and result.sum() == 100
  claim every outcome: Outcome {
    result[Int(outcome)] == @voyages.count(voyage => voyage.convoy.outcome() == outcome)
  }

  var counts = List.filled(Outcome.all.size, 0)
  for voyage in @voyages { counts[Int(voyage.convoy.outcome())] += 1 }
  counts
}

// Each winter counts once. Since there are a hundred, this is also the average in hundredths.
pub fn Trial.total_points(self) -> Int {
  claim result == @total_score()

  @voyages.sum(voyage => voyage.convoy.points())
}

pub spec fn Trial.score_in(self, winter: Int) -> Int {
  require 0 <= winter < 100

  @voyages[winter].convoy.score()
}

pub spec fn Trial.total_score(self) -> Int { range_list(0, 100).sum(winter => @score_in(winter)) }

// No winter weighs more than another: a point that's gained in any one of them is a point in the
// total.
pub proof fn each_winter_counts_once(one: Trial, other: Trial, winter: Int) {
  require 0 <= winter < 100
  require every i in 0..100 { i == winter or one.score_in(i) == other.score_in(i) }
  claim one.total_score() - other.total_score() == one.score_in(winter) - other.score_in(winter)

  sum_differs_at(range_list(0, 100), winter, i => one.score_in(i), i => other.score_in(i))
}

// The number of winters in which this order earns more points than the other does.
pub fn Trial.wins_over(self, other: Trial) -> Int {
  claim result == range_list(0, 100).count(winter => @score_in(winter) > other.score_in(winter))

  var wins = 0
  for i, voyage in @voyages {
    if voyage.convoy.points() > other.voyages[i].convoy.points() { wins += 1 }
  }

  wins
}

// No winter is counted as a win for both orders.
pub proof fn no_winter_is_won_twice(one: Trial, other: Trial) {
  claim if one.wins_over(other) returns wins {
    if other.wins_over(one) returns losses { wins + losses <= 100 }
  }
}
