// The plan of a voyage: which stages it has, and how good the reports will be at each. It's drawn
// without looking at the winter.
import random { Rng }
import ./courses { Stage }
import ./reports { Band, Survey }
import ./winter { Fact }

// The surveys are answered when the convoy gets there.
pub data Stop { stage: Stage, surveys: List<Survey> }

// Four legs, with an incident between each and the next.
pub const stop_count = 7

pub data Plan { stops: List<Stop> } where stops.size == stop_count

// Vesper reports on its freeze-up before these legs.
const telegram_stages: List<Stage> = [:skerries, :gannets]

const middle_bands = [
  Band { low: 0, high: 1 },
  Band { low: 0, high: 2 },
  Band { low: 0, high: 3 },
  Band { low: 1, high: 3 },
  Band { low: 1, high: 4 },
  Band { low: 2, high: 3 },
]

// The share of ice reports that never arrive.
const silence = 0.15

pub fn draw(edit rng: Rng) -> Plan {
  var incidents: List<Stage> = [
    :captain,
    if rng.chance(0.5) { :beset } else { :distress },
    if rng.chance(0.5) { :gale } else { :fog },
  ]
  rng.shuffle(edit incidents)
  stages: List<Stage> = [
    :skerries,
    incidents[0],
    :widow,
    incidents[1],
    :gannets,
    incidents[2],
    :approaches,
  ]

  var stops = List<Stop>()
  for stage in stages {
    stops.push(Stop { stage, surveys: draw_surveys(stage, edit rng) })
  }

  Plan { stops }
}

// The facts that a stage's courses hinge on.
pub fn facts_at(stage: Stage) -> List<Fact> {
  Fact.all.filter(fact => stage.courses().any(course => course.hinges_on == fact))
}

fn draw_surveys(stage: Stage, edit rng: Rng) -> List<Survey> {
  var surveys = List<Survey>()
  if telegram_stages.has(stage) { surveys.push(rough_survey(:freeze_up, edit rng)) }
  for fact in facts_at(stage) {
    if stage.is_leg and rng.chance(silence) { continue }
    surveys.push(rough_survey(fact, edit rng))
  }

  surveys
}

fn rough_survey(fact: Fact, edit rng: Rng) -> Survey {
  Survey { fact, sight: :rough(middle_bands[rng.below(middle_bands.size)]) }
}
