import ./command { Command, Number }
import ./courses { Course, Stage }
import ./plan { Plan, Stop }
import ./voyage { Voyage }
import ./winter { Fact, Level, Winter }

// A winter in which every fact has one level, but for the exceptions.
pub fn winter_of(level: Level, exceptions: [(Fact, Level)] = []) -> Winter {
  var levels = List.filled(Fact.all.size, level)
  for (fact, other) in exceptions { levels[Int(fact)] = other }
  Winter { levels }
}

// A plan that has no reports at all.
pub fn blind_plan() -> Plan {
  stages: List<Stage> = [:skerries, :captain, :widow, :beset, :gannets, :gale, :approaches]
  Plan(stages.map(stage => Stop { stage, surveys: [] }))
}

pub fn sail_blind(winter: Winter, courses: [Course]) -> Voyage {
  var voyage = Voyage(blind_plan(), winter)
  for course in courses { voyage.obey(:follow(course), blind_plan(), winter) }
  voyage
}

// Follows these courses in a real convoy.
pub fn sail(number: Number, courses: [Course]) -> Voyage {
  var command = Command(number)
  for course in courses { expect command.give(:follow(course)) }
  command.voyage
}

// Plays a whole game, with `picks` choosing among the options at each turn.
pub fn play(number: Number, picks: [u8]) -> Command {
  var command = Command(number)
  while not command.voyage.is_over() {
    options = command.voyage.options()
    pick = picks.get(command.decisions.size) else 0
    expect command.give(options[Int(pick) % options.size])
  }

  command
}
