// What the commander can foresee of a course: the chance and the cost of each level.
import ./convoy { Cost }
import ./courses { Course }
import ./odds
import ./plan { Plan }
import ./reports
import ./voyage { Voyage }
import ./winter { Level, Winter, last_open_day }

pub type Warning = may_be_frozen_out | frozen_out

pub data Prospect {
  key level: Level,
  is_possible: Bool,
  percent: Int,
  cost: Cost,
  warning: Warning?,
}

pub fn of(voyage: Voyage, course: Course) -> List<Prospect> {
  // A possible level of the last leg has a warning just when some last day that the reports allow
  // would be missed, and says "frozen out" just when all of them would. No other level has one.
  claim result.size == 5 and every level, prospect in result {
    arrival = voyage.convoy.day + prospect.cost.days
    allowed = voyage.dossier.band(:freeze_up)
    if course.stage == :approaches and voyage.dossier.band(course.hinges_on).has(level) {
      may_miss = any frost: Level { allowed.has(frost) and arrival > last_open_day(frost) }
      may_make = any frost: Level { allowed.has(frost) and arrival <= last_open_day(frost) }
      match prospect.warning {
        none => not may_miss
        some(:may_be_frozen_out) => may_miss and may_make
        some(:frozen_out) => not may_make
      }
    } else {
      prospect.warning is none
    }
  }

  band = voyage.dossier.band(course.hinges_on)
  chances = odds.chances(voyage.dossier, course.hinges_on)
  List.filled_by(chances.size, level => Prospect {
    level,
    is_possible: band.has(level),
    // Rounding the running total makes the percentages add up to a hundred.
    percent: percent(chances[..level + 1].sum()) - percent(chances[..level].sum()),
    cost: convoy.cost(voyage.convoy, course.result(voyage.convoy, level)),
    warning: if band.has(level) { warning_of(voyage, course, level) } else { none },
  })
}

// Only the last leg has a known day of arrival. Of the freeze-up, this knows just the reports.
fn warning_of(voyage: Voyage, course: Course, level: Level) -> Warning? {
  if course.stage != :approaches { return none }
  arrival = course.result(voyage.convoy, level).day
  last_days = reports.last_days(voyage.dossier.band(:freeze_up))
  if arrival > last_days.latest { return :frozen_out }
  if arrival > last_days.earliest { :may_be_frozen_out } else { none }
}

fn percent(chance: F64) -> Int { (chance * 100.0).round().to_int_clamped(0, 100) }

// In any winter that fits the reports, nobody is frozen out by a course that gave no warning at the
// level that it met, and nobody who was told "frozen out" gets in.
pub proof fn warnings_come_true(stood: Voyage, course: Course, plan: Plan, winter: Winter) {
  require stood.fits(plan, winter) and stood.stage() == course.stage
  claim if of(stood, course) returns foreseen {
    if voyage.after(stood, :follow(course), plan, winter) returns sailed {
      warning = foreseen[winter.level(course.hinges_on)].warning
      if sailed.is_over() and sailed.convoy.is_frozen_out {
        warning is not none
      } else {
        warning != :frozen_out
      }
    }
  }
}
