// The stages of a voyage, the courses that are open at each, and what each course costs.
import ./convoy { Convoy, Effect, Ship }
import ./winter { Fact, Level }

// A leg is a choice of two passages. Every other stage is an incident between two legs.
pub table Stage | is_leg: Bool {
  skerries      | true
  widow         | true
  gannets       | true
  approaches    | true
  captain       | false
  beset         | false
  distress      | false
  gale          | false
  fog           | false
}

// What comes of a course depends on the level of just one fact.
pub table Course | stage: Stage | hinges_on: Fact {
  skerry_lead    | :skerries    | :skerry_lead
  outer_bank     | :skerries    | :outer_bank
  needle         | :widow       | :needle
  widows_sound   | :widow       | :widows_sound
  anvil          | :gannets     | :anvil
  gannet_reach   | :gannets     | :gannet_reach
  hunger_strait  | :approaches  | :hunger_strait
  lantern_road   | :approaches  | :lantern_road
  keep_station   | :captain     | :martens_hull
  shore_up       | :captain     | :martens_hull
  let_go         | :captain     | :ice_astern
  cut_out        | :beset       | :pressure
  work_free      | :beset       | :pressure
  abandon        | :beset       | :pressure
  divert         | :distress    | :ice_to_sealer
  sledge         | :distress    | :ice_to_sealer
  sail_on        | :distress    | :sealers_hull
  run_before     | :gale        | :wind
  shelter        | :gale        | :wind
  full_ahead     | :fog         | :fog
  dead_slow      | :fog         | :fog
  anchor         | :fog         | :fog
}

pub const sealers_crew = 7

// The effect of each course at each level, from the kindest to the worst.
table effects(course: Course) -> [Effect; 5] {
  :skerry_lead   => [safe(2), safe(2), safe(3), nip(4), nip(6)]
  :outer_bank    => [safe(3), safe(4), safe(4), safe(5), nip(5)]
  :needle        => [safe(1), safe(1), safe(2), nip(3), sink(3, lives: 2)]
  :widows_sound  => [safe(3), safe(3), safe(4), safe(5), nip(6)]
  :anvil         => [safe(2), safe(2), nip(2), nip(3), sink(4)]
  :gannet_reach  => [safe(3), safe(4), safe(5), safe(6), safe(7)]
  :hunger_strait => [safe(2), safe(2), safe(3), nip(3), sink(4, lives: 3)]
  :lantern_road  => [safe(4), safe(4), safe(4), safe(5), nip(6)]
  :keep_station  => [safe(0), safe(0), nip(0), sink(0), sink(1, lives: 5)]
  :shore_up      => [safe(1), safe(2), safe(2), nip(3), sink(2)]
  :let_go        => [home(), home(), home(), home(), sink(0, lives: 4)]
  :cut_out       => [safe(1), safe(2), safe(2), nip(3), sink(3)]
  :work_free     => [safe(0), safe(0), nip(0), sink(0), sink(0, lives: 5)]
  :abandon       => [sink(0), sink(0), sink(0), sink(0), sink(0)]
  :divert        => [safe(2), safe(2), safe(3), safe(3), nip(4)]
  :sledge        => [safe(1), safe(1), safe(2), toll(2, lives: 2), toll(3, lives: 5)]
  :sail_on       => [safe(0), safe(0), toll(0, lives: 1), toll(0, lives: 4), toll(0, lives: sealers_crew)]
  :run_before    => [safe(0), safe(0), safe(0), nip(1), sink(1, lives: 4)]
  :shelter       => [safe(1), safe(1), safe(2), safe(2), safe(3)]
  :full_ahead    => [safe(0), safe(0), safe(0), nip(0), sink(1, lives: 3)]
  :dead_slow     => [safe(1), safe(1), safe(1), safe(1), nip(2)]
  :anchor        => [safe(1), safe(1), safe(2), safe(2), safe(2)]
}

fn safe(days: u8) -> Effect { Effect { days } }
fn nip(days: u8) -> Effect { Effect { days, blow: :nip } }
fn sink(days: u8, lives: u8 = 0) -> Effect { Effect { days, blow: :sink, lives } }
fn toll(days: u8, lives: u8) -> Effect { Effect { days, lives } }
fn home() -> Effect { Effect { blow: :send_home } }

pub fn Stage.courses(self) -> List<Course> { Course.all.filter(course => course.stage == self) }

// The ship that's in danger at this stage.
pub fn Stage.victim(self, convoy: Convoy) -> Ship? {
  if self == :captain { some(:marten) } else { convoy.weakest() }
}

// The convoy after this course, if the fact that it hinges on turns out to have this level.
pub fn Course.result(self, take convoy: Convoy, level: Level) -> Convoy {
  convoy.suffer(effects(self)[level], @stage.victim(convoy))
  convoy
}
