import ./command { Command, Number }
import ./courses { Course, Stage }
import ./plan { Plan, Stop }
import ./voyage { Order, Voyage }
import ./winter { Fact, Level, Winter }

// A winter in which every fact has one level, but for the exceptions.
pub fn winter_of(level: Level, exceptions: [(Fact, Level)] = []) -> Winter {
  var levels = List.filled(Fact.all.size, level)
  for (fact, other) in exceptions { levels[Int(fact)] = other }
  Winter { levels }
}

// A plan that has no reports at all.
pub fn blind_plan() -> Plan {
  stages: List<Stage> = [:skerries, :captain, :widow, :beset, :gannets, :gale, :approaches]
  Plan(stages.map(stage => Stop { stage, surveys: [] }))
}

pub fn sail_blind(winter: Winter, courses: [Course]) -> Voyage {
  var voyage = Voyage(blind_plan(), winter)
  for course in courses { voyage.obey(:follow(course), blind_plan(), winter) }
  voyage
}

// Follows these courses in a real convoy.
pub fn sail(number: Number, courses: [Course]) -> Voyage {
  var command = Command(number)
  for course in courses { expect command.give(:follow(course)) }
  command.voyage
}

// Plays a whole game, with `picks` choosing among the options at each turn.
pub fn play(number: Number, picks: [u8]) -> Command {
  var command = Command(number)
  while not command.voyage.is_over() {
    options = command.voyage.options()
    pick = picks.get(command.decisions.size) else 0
    expect command.give(options[Int(pick) % options.size])
  }

  command
}

pub fn command_after(number: Number, orders: [Order]) -> Command {
  var command = Command(number)
  for order in orders { expect command.give(order) }
  command
}

pub fn anvil_voyage() -> Command {
  courses: List<Course> = [
    :outer_bank, :full_ahead, :needle, :cut_out, :anvil, :keep_station, :hunger_strait,
  ]
  command_after(7231, courses.map(course => Order.follow(course)))
}

pub fn reckless_voyage(in_the_gale: Course = :run_before) -> Command {
  courses: List<Course> = [
    :skerry_lead,
    :work_free,
    :needle,
    in_the_gale,
    :anvil,
    :keep_station,
    :hunger_strait,
  ]
  command_after(11, courses.map(course => Order.follow(course)))
}

// This begins with the aeroplane, and ends on −70 points.
pub fn ruinous_voyage() -> Command {
  courses: List<Course> = [
    :skerry_lead, :let_go, :widows_sound, :sail_on, :gannet_reach, :run_before, :hunger_strait,
  ]
  command_after(7, [Order.scout].list() + courses.map(course => Order.follow(course)))
}
