// A voyage as its commander knows it. It never holds the winter or the plan, only the reports and
// the stages so far, so code that's given just a Voyage can't use hindsight.
import json { Json }
import ./convoy { Convoy, Cost, Effect }
import ./courses { Course, Stage }
import ./plan { Plan, facts_at, stop_count }
import ./reports { Dossier, Report, Survey }
import ./winter { Fact, Level, Winter, last_open_day }

// To scout is to wait a day while the aeroplane looks at both passages.
pub type Order = follow(Course) | scout
pub Order is Json

// What one order led to.
pub data Entry {
  order: Order,
  stop: Int,
  // The level of the fact that its course hinged on. It's none for the aeroplane.
  level_met: Level?,
  before: Convoy,
  after: Convoy,
  // The reports that came in before the next order. What a course met is among them.
  news: List<Report>,
}

pub fn Entry.cost(self) -> Cost { convoy.cost(@before, @after) }

pub type Voyage {
  // The stages that have been reached, with the one at hand.
  pub readonly stages: List<Stage>,
  pub readonly dossier: Dossier,
  // How many of its reports came in before the first order.
  pub readonly opening_count: Int,
  pub readonly stop: Int where 0 <= it <= stop_count,
  pub readonly convoy: Convoy,
  pub readonly log: List<Entry>,
}
  claim @stages.size == min(@stop + 1, stop_count)

pub fn Voyage.new(plan: Plan, winter: Winter) -> Voyage {
  claim result.fits(plan, winter)
  claim result.stop == 0 and result.log.is_empty() and result.convoy == Convoy {}
  claim result.opening_reports() == result.dossier.reports

  var dossier = Dossier()
  dossier.consult(plan.stops[0].surveys, winter)
  opening_count = dossier.reports.size
  Voyage {
    stages: [plan.stops[0].stage],
    dossier,
    opening_count,
    stop: 0,
    convoy: Convoy {},
    log: [],
  }
}

// Whether this plan and this winter agree with all that the voyage has met and been told.
pub spec fn Voyage.fits(self, plan: Plan, winter: Winter) -> Bool {
  plan.begins_with(@stages) and @dossier.fits(winter)
}

// This is none once the voyage is over.
pub fn Voyage.stage(self) -> Stage? { @stages.get(@stop) }

pub fn Voyage.is_over(self) -> Bool { @stop == stop_count }

pub spec fn Voyage.orders(self) -> [Order] { @log.map(entry => entry.order) }

pub fn Voyage.opening_reports(self) -> [Report] { @dossier.reports[..@opening_count] }

// The facts that the choice at hand hinges on.
pub fn Voyage.facts_at_hand(self) -> List<Fact> { facts_at(@stage() else return []) }

// The facts that a hearing lists under "What you knew".
pub fn Voyage.evidence(self) -> List<Fact> { @facts_at_hand() + [:freeze_up] }

// The orders that can be given now. The aeroplane only flies if there's something to find out.
pub fn Voyage.options(self) -> List<Order> {
  // Every course of the stage at hand is open, no other is, and none is listed twice.
  claim every course: Course {
    result.has(:follow(course)) == (@stages.get(@stop) == course.stage)
  }

  claim every i in 0..result.size {
    every j in 0..i { result[i] != result[j] }
  }

  // The aeroplane is offered on a leg, for as long as either passage is in doubt.
  claim result.has(:scout) == any course: Course {
    @stages.get(@stop) == course.stage
      and course.stage.is_leg
      and not @dossier.band(course.hinges_on).is_exact()
  }

  // A commander is never left without a choice before the end.
  claim if @stop < 7 { result.size >= 2 } else { result.is_empty() }

  stage = @stage() else return []
  var options = stage.courses().map(course => Order.follow(course))
  if stage.is_leg and @facts_at_hand().any(fact => not @dossier.band(fact).is_exact()) {
    options.push(:scout)
  }

  options
}

// The winter is only read to answer surveys. All that happens follows from their reports.
// The plan is only read for the next stop.
pub fn Voyage.obey(edit self, order: Order, plan: Plan, winter: Winter) {
  proved require @fits(plan, winter)
  require not @is_over()
  claim @fits(plan, winter)

  // No report is forgotten, and the log gains this order and nothing else.
  claim every i, report in old @dossier.reports { @dossier.reports.get(i) == report }
  claim @log.map(entry => entry.order) == (old @log).map(entry => entry.order) + [order]

  // Its entry in the log tells just what changed.
  claim @log
    == old @log + [
      Entry {
        order,
        stop: old @stop,
        level_met: match order {
          :follow(course) => some(winter.levels[Int(course.hinges_on)])
          :scout => none
        },
        before: old @convoy,
        after: @convoy,
        news: @dossier.reports[old @dossier.reports.size..],
      },
    ]

  // A course meets the level that this winter really has, and the aeroplane only costs a day.
  claim match order {
    :follow(course) => @stop == old @stop + 1
      and Convoy { ..@convoy, is_frozen_out: old @convoy.is_frozen_out }
        == course.result(old @convoy, winter.levels[Int(course.hinges_on)])
    :scout => @stop == old @stop
      and @convoy == Convoy { ..old @convoy, day: @convoy.day }
      and @convoy.day == old @convoy.day + 1
  }

  // The aeroplane leaves neither passage in doubt.
  claim if order == :scout {
    every course: Course {
      @stages.get(@stop) != course.stage or @dossier.band(course.hinges_on).is_exact()
    }
  }

  // The convoy is frozen out just when it arrives after this winter's last open day.
  claim @convoy.is_frozen_out
    == if @stop == 7 {
      @convoy.day > last_open_day(winter.levels[Int(Fact.freeze_up)])
    } else {
      old @convoy.is_frozen_out
    }

  known = @dossier.reports.size
  @dossier.consult(@surveys_after(order, plan), winter)
  @carry_out(order, plan, @dossier.reports[known..].list())
}

fn Voyage.surveys_after(self, order: Order, plan: Plan) -> List<Survey> {
  match order {
    :scout => @facts_at_hand().map(fact => Survey { fact })
    :follow(course) => {
      ahead = plan.stops.get(@stop + 1)?.surveys else [Survey { fact: :freeze_up }]
      [Survey { fact: course.hinges_on }] + ahead
    }
  }
}

fn Voyage.carry_out(edit self, order: Order, plan: Plan, take news: List<Report>) {
  (stop, before) = (@stop, @convoy)
  var level_met: Level? = none
  match order {
    :scout => @convoy.suffer(Effect { days: 1 }, none)
    :follow(course) => {
      level = @dossier.band(course.hinges_on).low
      @convoy = course.result(@convoy, level)
      level_met = level
      @stop += 1
      if plan.stops.get(@stop) is some(next) { @stages.push(next.stage) }
    }
  }

  if @is_over() {
    @convoy.is_frozen_out = @convoy.day > last_open_day(@dossier.band(:freeze_up).low)
  }

  @log.push(Entry { order, stop, level_met, before, after: @convoy, news })
}

pub fn after(take voyage: Voyage, order: Order, plan: Plan, winter: Winter) -> Voyage {
  proved require voyage.fits(plan, winter)

  voyage.obey(order, plan, winter)
  voyage
}

// You couldn't have told them apart: if another winter agrees with the reports that you have after
// an order, and another plan with the stop that you're then at, that order would have gone just the
// same in them.
pub proof fn nothing_tells_them_apart(
  voyage: Voyage,
  order: Order,
  plan: Plan,
  real: Winter,
  other_plan: Plan,
  other: Winter,
) {
  require voyage.fits(plan, real) and voyage.fits(other_plan, other) and not voyage.is_over()
  require order == :scout
    or other_plan.stops.get(voyage.stop + 1) == plan.stops.get(voyage.stop + 1)
  claim if after(voyage, order, plan, real) returns lived {
    if after(voyage, order, other_plan, other) returns imagined {
      if lived.dossier.fits(other) { imagined == lived }
    }
  }

  surveys = voyage.surveys_after(order, plan)

  // The winter only answers surveys, and the other winter would have given the same answers.
  prove every survey in surveys {
    if survey.answer(real).is_true_of(other) { survey.answer(other) == survey.answer(real) }
  } by {
    // A report tells no more than it says.
    reports.report_hides_the_rest(survey, real, other)
  }
}

// Nor could you have told them apart before the first order.
pub proof fn opens_the_same(plan: Plan, real: Winter, other_plan: Plan, other: Winter) {
  require other_plan.stops[0] == plan.stops[0]
  claim if Voyage(plan, real) returns lived {
    if Voyage(other_plan, other) returns imagined {
      if lived.dossier.fits(other) { imagined == lived }
    }
  }
}

// A voyage starts with nothing but what its commander is told: two that open at the same stage with
// the same reports are equal, whatever lies ahead of each. So no code can tell them apart.
pub proof fn opens_with_no_secrets(plan: Plan, real: Winter, other_plan: Plan, other: Winter) {
  claim if Voyage(plan, real) returns lived {
    if Voyage(other_plan, other) returns imagined {
      if imagined.stage() == lived.stage() and imagined.dossier == lived.dossier {
        imagined == lived
      }
    }
  }
}

// It gains no secret later: if an order leads to the same stage and the same reports under another
// plan and winter, the two voyages are still equal.
pub proof fn gains_no_secrets(
  voyage: Voyage,
  order: Order,
  plan: Plan,
  real: Winter,
  other_plan: Plan,
  other: Winter,
) {
  require voyage.fits(plan, real) and voyage.fits(other_plan, other) and not voyage.is_over()
  claim if after(voyage, order, plan, real) returns lived {
    if after(voyage, order, other_plan, other) returns imagined {
      if imagined.stage() == lived.stage() and imagined.dossier == lived.dossier {
        imagined == lived
      }
    }
  }
}
