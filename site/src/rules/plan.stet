// The plan of a voyage: which stages it has, and how good the reports will be at each. It's drawn
// without looking at the winter, and is hidden as the winter is.
import random { Rng }
import ./courses { Stage }
import ./reports { Band, Survey }
import ./winter { Fact }

// The surveys are answered when the convoy gets there.
pub data Stop { stage: Stage, surveys: List<Survey> }

// Four legs, with an incident between each and the next.
pub const stop_count = 7

pub type Plan { pub readonly stops: List<Stop> }
  claim @stops.size == stop_count and is_route(@stops.map(stop => stop.stage))

pub fn Plan.new(take stops: List<Stop>) -> Plan {
  proved require is_route(stops.map(stop => stop.stage))

  Plan { stops }
}

// The four legs in order, with Voss once, one rescue and one spell of bad weather between them.
pub spec fn is_route(stages: [Stage]) -> Bool {
  [:skerries, first, :widow, second, :gannets, third, :approaches] = stages else return false
  incidents = [first, second, third]
  incidents.has(:captain)
    and (incidents.has(:beset) or incidents.has(:distress))
    and (incidents.has(:gale) or incidents.has(:fog))
}

pub spec fn Plan.begins_with(self, stages: [Stage]) -> Bool {
  @stops.map(stop => stop.stage).starts_with(stages)
}

// The legs that are left, counting this stop if it's one.
pub fn legs_from(stop: Int) -> Int { (stop_count - stop).ceil_div(2) }

// Vesper reports on its freeze-up before these legs.
const telegram_stages: List<Stage> = [:skerries, :gannets]

const middle_bands = [
  Band { low: 0, high: 1 },
  Band { low: 0, high: 2 },
  Band { low: 0, high: 3 },
  Band { low: 1, high: 3 },
  Band { low: 1, high: 4 },
  Band { low: 2, high: 3 },
]

// The share of ice reports that never arrive.
const silence = 0.15

pub fn draw(edit rng: Rng) -> Plan {
  var incidents: List<Stage> = [
    :captain,
    if rng.chance(0.5) { :beset } else { :distress },
    if rng.chance(0.5) { :gale } else { :fog },
  ]
  rng.shuffle(edit incidents)
  draw_along(route_with(incidents[0], incidents[1], incidents[2]), 0, edit rng)
}

// Draws plans for a voyage that has reached these stages, at the odds that `draw` has from there.
// It isn't told the real plan, so it can't favor it.
pub fn imagine(reached: [Stage], count: Size, edit rng: Rng) -> List<Plan> {
  claim result.size == count
  claim every plan in result { plan.begins_with(reached) }

  // The routes take turns, which keeps closer to the odds than plain draws would. The first
  // shuffle picks those that get a turn more.
  var open = all_routes().filter(route => route.starts_with(reached))
  rng.shuffle(edit open)
  var routes = List.filled_by(count, i => open[i % open.size])
  rng.shuffle(edit routes)

  var plans = List<Plan>()
  for route in routes { plans.push(draw_along(route, reached.size, edit rng)) }
  plans
}

// Every route that `draw` can give. They're equally likely.
fn all_routes() -> List<List<Stage>> {
  claim every route in result { is_route(route) }

  var routes = List<List<Stage>>()
  for rescue in [Stage.beset, :distress] {
    for weather in [Stage.gale, :fog] {
      routes.extend([
        route_with(:captain, rescue, weather),
        route_with(:captain, weather, rescue),
        route_with(rescue, :captain, weather),
        route_with(rescue, weather, :captain),
        route_with(weather, :captain, rescue),
        route_with(weather, rescue, :captain),
      ])
    }
  }

  routes
}

fn route_with(first: Stage, second: Stage, third: Stage) -> List<Stage> {
  [:skerries, first, :widow, second, :gannets, third, :approaches]
}

// The stops that have been reached get no surveys, since their reports are in already.
fn draw_along(route: [Stage], stops_reached: Int, edit rng: Rng) -> Plan {
  proved require is_route(route)
  claim result.stops.map(stop => stop.stage) == route

  var stops = List<Stop>()
  for i, stage in route {
    surveys = if i < stops_reached { [] } else { draw_surveys(stage, edit rng) }
    stops.push(Stop { stage, surveys })
  }

  Plan(stops)
}

// The facts that a stage's courses hinge on.
pub fn facts_at(stage: Stage) -> List<Fact> {
  Fact.all.filter(fact => stage.courses().any(course => course.hinges_on == fact))
}

fn draw_surveys(stage: Stage, edit rng: Rng) -> List<Survey> {
  var surveys = List<Survey>()
  if telegram_stages.has(stage) { surveys.push(rough_survey(:freeze_up, edit rng)) }
  for fact in facts_at(stage) {
    if stage.is_leg and rng.chance(silence) { continue }
    surveys.push(rough_survey(fact, edit rng))
  }

  surveys
}

fn rough_survey(fact: Fact, edit rng: Rng) -> Survey {
  Survey { fact, sight: :rough(middle_bands[rng.below(middle_bands.size)]) }
}
