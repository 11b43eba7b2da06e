// Voyages that the tests share. test/support/voyages.py has the two that the scripts sail.
import ../rules/command { Command, Number }
import ../rules/courses { Course, Stage }
import ../rules/plan { Plan, Stop }
import ../rules/voyage { Voyage }
import ../rules/winter { Fact, Level, Winter }
import ../words/orders

// Gives these orders to a real convoy. Each is in the words on its card.
pub fn sail(number: Number, given: [Str]) -> Command {
  var command = Command(number)
  for card in given {
    order = command.voyage.options().first_where(option => orders.words(option) == card)
    expect command.give(order else panic("no card has those words"))
  }

  command
}

pub fn orders_of(command: Command) -> List<Str> {
  command.decisions.map(decision => orders.words(decision.order))
}

// Plays a whole game, with `picks` choosing among the options at each turn.
pub fn play(number: Number, picks: [u8]) -> Command {
  var command = Command(number)
  while not command.voyage.is_over() {
    options = command.voyage.options()
    pick = picks.get(command.decisions.size) else 0
    expect command.give(options[Int(pick) % options.size])
  }

  command
}

// Convoy 11 has a kind winter, which forgives every gamble. This makes a lucky fool, whose one
// blunder is in the gale.
pub fn reckless_voyage(in_the_gale: Str = "Run before it") -> Command {
  sail(11, [
    "Take Skerry Lead", "Let her work herself free", "Take the Needle", in_the_gale,
    "Take the Anvil", "Order him to keep station", "Take Hunger Strait",
  ])
}

// The same without the blunder, which makes a proper hero.
pub fn sheltered_voyage() -> Command { reckless_voyage(in_the_gale: "Shelter behind the point") }

// This loses the Dagmar in the Anvil and has two doubtful orders, but makes a proper hero.
pub fn anvil_voyage() -> Command {
  sail(7231, [
    "Take the Outer Bank", "Keep full speed", "Take the Needle", "Go back and cut her out",
    "Take the Anvil", "Order him to keep station", "Take Hunger Strait",
  ])
}

// This begins with the aeroplane, and makes a plain fool with −70 points.
pub fn ruinous_voyage() -> Command {
  sail(7, [
    "Wait for the aeroplane", "Take Skerry Lead", "Let him go home", "Take Widow’s Sound",
    "Hold your course", "Take Gannet Reach", "Run before it", "Take Hunger Strait",
  ])
}

// The aeroplane flies on every leg, so this has eleven orders, which is the most that there can be.
pub fn longest_voyage() -> Command {
  sail(407, [
    "Wait for the aeroplane", "Take Skerry Lead", "Take off her crew", "Wait for the aeroplane",
    "Take the Needle", "Run before it", "Wait for the aeroplane", "Take the Anvil",
    "Let him go home", "Wait for the aeroplane", "Take Hunger Strait",
  ])
}

// A winter in which every fact has one level, but for the exceptions.
pub fn winter_of(level: Level, exceptions: [(Fact, Level)] = []) -> Winter {
  var levels = List.filled(Fact.all.size, level)
  for (fact, other) in exceptions { levels[Int(fact)] = other }
  Winter { levels }
}

// A plan that has no reports at all.
pub fn blind_plan() -> Plan {
  stages: List<Stage> = [:skerries, :captain, :widow, :beset, :gannets, :gale, :approaches]
  Plan(stages.map(stage => Stop { stage, surveys: [] }))
}

// Follows these courses on that plan, in a made-up winter.
pub fn sail_blind(winter: Winter, courses: [Course]) -> Voyage {
  var voyage = Voyage(blind_plan(), winter)
  for course in courses { voyage.obey(:follow(course), blind_plan(), winter) }
  voyage
}
