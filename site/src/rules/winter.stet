// A winter is everything that the commander can't see: the ice in each passage, the weather, the
// state of a hull. Each such fact has one of five levels, from 0, the kindest, to 4, the worst.

pub const worst_level = 4

pub type Level = Int where 0 <= it <= worst_level

pub table Scale | words: [Str; 5] {
  ice           | ["open water", "brash", "floes", "close pack", "ridges"]
  frost         | ["very late", "late", "on time", "early", "very early"]
  leak          | ["dry", "weeping", "leaking", "flooding", "opening up"]
  pressure      | ["slack", "easing", "steady", "rising", "crushing"]
  wind          | ["a breeze", "a blow", "a gale", "a storm", "a hurricane"]
  fog           | ["haze", "mist", "patchy", "thick", "blind"]
}

// A fact that follows the season tends to be worse in a hard winter, so a report on one of them
// says a little about all the others.
pub table Fact  | subject: Str                   | scale: Scale | follows_season: Bool {
  skerry_lead   | "Ice in Skerry Lead"           | :ice         | true
  outer_bank    | "Ice on the Outer Bank"        | :ice         | true
  needle        | "Ice in the Needle"            | :ice         | true
  widows_sound  | "Ice in Widow’s Sound"         | :ice         | true
  anvil         | "Ice in the Anvil"             | :ice         | true
  gannet_reach  | "Ice in Gannet Reach"          | :ice         | true
  hunger_strait | "Ice in Hunger Strait"         | :ice         | true
  lantern_road  | "Ice in Lantern Road"          | :ice         | true
  ice_astern    | "Ice on the way home"          | :ice         | true
  ice_to_sealer | "Ice on the way to the sealer" | :ice         | true
  freeze_up     | "Freeze-up at Vesper"          | :frost       | true
  martens_hull  | "The Marten’s hull"            | :leak        | false
  sealers_hull  | "The sealer’s hull"            | :leak        | false
  pressure      | "Pressure in the pack"         | :pressure    | false
  wind          | "The wind"                     | :wind        | false
  fog           | "The fog"                      | :fog         | false
}

pub fn Fact.word(self, level: Level) -> Str { @scale.words[level] }

pub fn Fact.describe(self, low: Level, high: Level) -> Text {
  if low == high { "{@word(low)}" } else { "{@word(low)} to {@word(high)}" }
}

// The last day on which a ship can enter Vesper, at each level of the freeze-up.
pub fn last_open_day(level: Level) -> Int { 23 - 2 * level }

// There's one level for each fact, in the order of `Fact.all`.
pub data Winter { levels: List<Level> } where levels.size == Fact.all.size

pub fn Winter.level(self, fact: Fact) -> Level { @levels[Int(fact)] }
