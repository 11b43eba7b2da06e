// The ship's log, written from a voyage's entries.
import ../rules/convoy { Convoy, Cost }
import ../rules/courses { Course, Stage }
import ../rules/reports { Band, LastDays, Report, any_level }
import ../rules/voyage { Entry, Voyage }
import ../rules/winter { Fact, Level }

pub type Kind = event | loss | report

pub data Line { day: Int, kind: Kind, text: Text }

// The log as it's being written, with all that its lines have told of the freeze-up.
data Draft { lines: List<Line>, freeze_up: Band = any_level }

// Oldest first. The Board goes by every report, so each has to be told.
pub fn lines(voyage: Voyage) -> List<Line> {
  departure = Line {
    day: 0,
    kind: :event,
    text: "Icebreaker Fortitude, for Vesper with six ships.",
  }

  var draft = Draft { lines: [departure] }
  for report in voyage.opening_reports() { draft.tell(report, 0) }
  for entry in voyage.log {
    draft.lines.push(line_of(entry))
    for report in entry.news {
      if not is_named_by(entry, report.fact) { draft.tell(report, entry.after.day) }
    }
  }

  if voyage.is_over() { draft.lines.push(arrival(voyage.convoy)) }
  draft.lines
}

// A leg's entry names the ice that it met, but an incident's may be the same at several levels.
fn is_named_by(entry: Entry, fact: Fact) -> Bool {
  entry.order is :follow(course) and course.stage.is_leg and course.hinges_on == fact
}

// A report keeps its own words, but its last day also goes by the reports before it.
fn Draft.tell(edit self, report: Report, day: Int) {
  var text = "{report.fact.subject}: {report.fact.describe(report.band.low, report.band.high)}."
  if report.fact == :freeze_up {
    @freeze_up = @freeze_up.narrowed_by(report.band)
    text += " Last day to enter: {last_day_words(@freeze_up)}."
  }

  @lines.push(Line { day, kind: :report, text })
}

// The rest of a finished voyage from this turn on, without its reports.
pub fn retelling(voyage: Voyage, turn: Int) -> List<Line> {
  voyage.log[turn..].map(line_of) + [arrival(voyage.convoy)]
}

fn line_of(entry: Entry) -> Line {
  Line { day: entry.after.day, kind: kind_of(entry), text: entry_words(entry) }
}

// All that's known of a fact, in a few words.
pub fn known(fact: Fact, band: Band) -> Text {
  if fact == :freeze_up { return "Last day for Vesper: {last_day_words(band)}" }
  "{fact.subject}: {if band == any_level { "no report" } else { fact.describe(band.low, band.high) }}"
}

fn last_day_words(freeze_up: Band) -> Text {
  LastDays { earliest, latest } = reports.last_days(freeze_up)
  if earliest == latest { "{latest}" } else { "{earliest} to {latest}" }
}

pub fn kind_of(entry: Entry) -> Kind {
  if entry.cost().casualty is none and entry.cost().lives == 0 { :event } else { :loss }
}

pub fn arrival(convoy: Convoy) -> Line {
  ships = convoy.sailing().size.with_noun("ship", "ships")
  if convoy.is_frozen_out {
    text = "Too late. Frozen in with {ships}, within sight of the town."
    return Line { day: convoy.day, kind: :loss, text }
  }

  Line { day: convoy.day, kind: :event, text: "Berthed at Vesper with {ships}." }
}

pub fn entry_words(entry: Entry) -> Text {
  :follow(course) =
    entry.order else return "Lay stopped for a day while the aeroplane flew both passages."
  level = entry.level_met else panic("a course meets a level")
  "{preface(course, entry.before)}{scene(course, level)}{toll(entry.cost())}"
}

// The scenes of a ship that's caught only call her "she", so this names her.
fn preface(course: Course, convoy: Convoy) -> Text {
  if course.stage != :beset { return "" }
  ship = course.stage.victim(convoy) else return ""
  "The {ship.title} was caught. "
}

fn toll(cost: Cost) -> Text {
  dead = if cost.lives == 0 { "" } else { " {cost.lives.with_noun("life", "lives")} lost." }
  hit = cost.casualty else return dead
  match hit.state {
    :holed => " The {hit.ship.title} is holed, and pumping."
    :gone_home => " Vesper won’t get her {hit.ship.cargo}."
    _ if cost.lives == 0 =>
      " The {hit.ship.title} sank with {hit.ship.cargo} aboard. All hands saved."
    else => " The {hit.ship.title} sank with {hit.ship.cargo} aboard.{dead}"
  }
}

table scene(course: Course, level: Level) -> Str {
  :skerry_lead   | 0     => "Open water in Skerry Lead. The children on the rocks waved."
  :skerry_lead   | 1     => "Brash in Skerry Lead, hissing along the plates."
  :skerry_lead   | 2     => "Floes in Skerry Lead. Shouldered them aside one at a time."
  :skerry_lead   | 3     => "Close pack in Skerry Lead, and no room to turn."
  :skerry_lead   | _     => "Ridges from rock to rock in Skerry Lead. Backed and rammed for days."
  :outer_bank    | 0     => "Open water on the Outer Bank, and a long swell."
  :outer_bank    | 1     => "Brash on the Outer Bank, like porridge to the horizon."
  :outer_bank    | 2     => "Floes on the Outer Bank, with seals asleep on them."
  :outer_bank    | 3     => "Close pack on the Outer Bank. Went a long way round it."
  :outer_bank    | _     => "Ridges aground on the Outer Bank, higher than the boats."
  :needle        | 0     => "Open water in the Needle. Through it between breakfast and supper."
  :needle        | 1     => "Only brash in the Needle. The cliffs gave back our whistle."
  :needle        | 2     => "Floes jostling in the Needle. Went through on the slack tide."
  :needle        | 3     => "Close pack in the Needle, closing again behind us."
  :needle        | _     => "Ridges in the Needle, and the tide drove them onto us."
  :widows_sound  | 0     => "Open water in Widow’s Sound, under the northern lights."
  :widows_sound  | 1     => "Brash in Widow’s Sound. The cook made a cake."
  :widows_sound  | 2     => "Floes in Widow’s Sound. A bear kept pace with us for a mile."
  :widows_sound  | 3     => "Close pack in Widow’s Sound. Led the ships through two at a time."
  :widows_sound  | _     => "Ridges across Widow’s Sound. Used the dynamite."
  :anvil         | 0     => "Open water in the Anvil. Nobody aboard had seen it so."
  :anvil         | 1     => "Brash in the Anvil, and nothing to strike us with."
  :anvil         | 2     => "Floes in the Anvil, coming down fast on the current."
  :anvil         | 3     => "Close pack in the Anvil, grinding on the cape."
  :anvil         | _     => "Ridges in the Anvil. We learned where the hammer is."
  :gannet_reach  | 0     => "Open water in Gannet Reach. Made nine knots."
  :gannet_reach  | 1     => "Brash in Gannet Reach, and not a gannet left."
  :gannet_reach  | 2     => "Floes in Gannet Reach. Steered every point of the compass."
  :gannet_reach  | 3     => "Close pack in Gannet Reach. A man could have walked faster."
  :gannet_reach  | _     => "Ridges in Gannet Reach. A week, and the same headland in sight."
  :hunger_strait | 0     => "Open water in Hunger Strait, black and smoking."
  :hunger_strait | 1     => "Brash in Hunger Strait. We could smell the town’s chimneys."
  :hunger_strait | 2     => "Floes in Hunger Strait. Went through by searchlight."
  :hunger_strait | 3     => "Close pack in Hunger Strait, with the wind behind it."
  :hunger_strait | _     => "Ridges in Hunger Strait, moving in the night."
  :lantern_road  | 0     => "Open water in Lantern Road, from one light to the next."
  :lantern_road  | 1     => "Brash in Lantern Road. The keeper dipped his flag."
  :lantern_road  | 2     => "Floes in Lantern Road, with room to pass between them."
  :lantern_road  | 3     => "Close pack in Lantern Road. Burned the best of the coal."
  :lantern_road  | _     => "Ridges in Lantern Road had carried away the buoys."
  :keep_station  | 0..=1 => "Voss kept station, and the Marten’s pumps kept up. He isn’t speaking to us."
  :keep_station  | 2     => "Voss kept station. The leak was real."
  :keep_station  | 3     => "Voss kept station until the water reached his fires."
  :keep_station  | _     => "Voss kept station. At four in the morning her bow opened."
  :shore_up      | 0     => "Our carpenter found the Marten dry, and said so to Voss."
  :shore_up      | 1..=2 => "Our carpenter found the Marten’s leak, and stopped it with cement."
  :shore_up      | 3     => "The Marten was flooding. Our carpenter did what he could."
  :shore_up      | _     => "The Marten was opening up, and past any carpenter."
  :let_go        | 0..=3 => "Voss turned the Marten for home, and got there."
  :let_go        | _     => "Voss turned for home, and met ridges with nobody to break them."
  :cut_out       | 0..=2 => "Went back, circled her twice, and she came free."
  :cut_out       | 3     => "Went back and cut her out, with the pressure rising."
  :cut_out       | _     => "Went back, but the pack was crushing her faster than we could cut."
  :work_free     | 0..=1 => "The pack let go of her, and she had caught us up by dark."
  :work_free     | 2     => "The pack held steady, and she tore herself out of it."
  :work_free     | 3     => "The pressure rose. Her crew walked to us over the ice."
  :work_free     | _     => "The pack crushed her in minutes, with nobody near."
  :abandon       | 0..=1 => "Took off her crew and opened her seacocks. An hour later the pack let go."
  :abandon       | _     => "Took off her crew, and left her to the pack."
  :divert        | 0..=3 => "Turned the convoy, and took every man off the sealer."
  :divert        | _     => "Reached the sealer through ridges, and took every man off."
  :sledge        | 0..=2 => "The sledge party came back with all the sealers, and their dog."
  :sledge        | 3     => "The sledges were slow in the close pack, and came late."
  :sledge        | _     => "The sledges broke on the ridges. Few came back with them."
  :sail_on       | 0..=1 => "Held our course. The sealer wired that she was free."
  :sail_on       | 2..=3 => "Held our course. The sealers left her, and tried to walk ashore."
  :sail_on       | _     => "Held our course. The sealer’s wireless stopped at midnight."
  :run_before    | 0..=1 => "Ran before it, and it came to very little."
  :run_before    | 2     => "Ran before a full gale, chipping ice from the rigging."
  :run_before    | 3     => "Ran before a storm, which set the ice on us."
  :run_before    | _     => "Ran before a hurricane. Lost sight of every ship."
  :shelter       | 0..=1 => "Sheltered from what turned out to be very little."
  :shelter       | 2..=3 => "Sheltered, and listened to it go over."
  :shelter       | _     => "Sheltered from a hurricane. Nothing could have lived outside."
  :full_ahead    | 0..=2 => "Kept full speed, and ran out of the fog by noon."
  :full_ahead    | 3     => "Kept full speed in thick fog. The lookout saw the floe too late."
  :full_ahead    | _     => "Kept full speed, blind. Two ships met."
  :dead_slow     | 0..=3 => "Crept through the fog with every bell ringing."
  :dead_slow     | _     => "Crept on blind, and found a floe by touch."
  :anchor        | 0..=1 => "Anchored in what was hardly a mist."
  :anchor        | _     => "Anchored for two days of fog. The mate won everyone’s pay."
}
