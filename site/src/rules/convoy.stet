// The ships, what can happen to them, and what the board makes of it.

// The ships in the order that they sail. The ice takes them from the rear.
pub table Ship | title: Str  | cargo: Str {
  marten       | "Marten"    | "flour"
  ingrid       | "Ingrid"    | "coal"
  patience     | "Patience"  | "medicine"
  kittiwake    | "Kittiwake" | "lamp oil"
  st_olaf      | "St Olaf"   | "potatoes"
  dagmar       | "Dagmar"    | "the mail"
}

pub type State = sound | holed | sunk | gone_home

pub fn State.is_sailing(self) -> Bool { self is :sound | :holed }

// A nip holes a sound ship, and sinks one that's holed already.
pub type Blow = nip | sink | send_home

pub data Effect { days: u8 = 0, blow: Blow? = none, lives: u8 = 0 }

// There's one state for each ship, in the order of `Ship.all`.
pub data Convoy {
  states: [State; 6] = [:sound; 6],
  day: Int = 0,
  lives_lost: Int = 0,
  is_frozen_out: Bool = false,
}

pub fn Convoy.state(self, ship: Ship) -> State { @states[Int(ship)] }

pub fn Convoy.count(self, state: State) -> Int { @states.count(other => other == state) }

pub fn Convoy.sailing(self) -> List<Ship> { Ship.all.filter(ship => @state(ship).is_sailing()) }

// The ship that trouble finds first: one that's holed, or else the last in the line.
pub fn Convoy.weakest(self) -> Ship? {
  sailing = @sailing()
  holed = sailing.last_where(ship => @state(ship) == :holed) else return sailing.last()
  holed
}

pub fn Convoy.suffer(edit self, effect: Effect, victim: Ship?) {
  claim @day == old @day + effect.days

  // A ship that has sunk or gone home never comes back.
  claim every i in 0..@states.size {
    if not (old @states[i]).is_sailing() { @states[i] == old @states[i] }
  }

  // A blow falls on its victim alone. It holes a sound ship only if it's a nip, and a second hole
  // sinks her.
  claim every ship: Ship {
    (was, now) = (old @states[Int(ship)], @states[Int(ship)])
    if victim != ship or was is :sunk | :gone_home {
      now == was
    } else {
      now == match effect.blow {
        none => was
        some(:send_home) => :gone_home
        some(:nip) if was == :sound => :holed
        some(_) => :sunk
      }
    }
  }

  // Every death is counted, unless it was to come of a blow that found no ship.
  spec is_spared = effect.blow is not none
    and not (victim is some(ship) and old @states[Int(ship)] is :sound | :holed)
  claim @lives_lost == old @lives_lost + if is_spared { 0 } else { effect.lives }

  // No harm ever earns a point, and every day costs one.
  claim @score() <= (old self).score() - effect.days

  @day += effect.days
  if effect.blow is some(blow) {
    // With no ship left to strike, there's no crew to drown either.
    ship = victim else return
    if not @state(ship).is_sailing() { return }
    @states[Int(ship)] = struck(@state(ship), blow)
  }

  @lives_lost += effect.lives
}

table struck(state: State, blow: Blow) -> State {
  :sound | :nip       => :holed
  _      | :send_home => :gone_home
  _      | _          => :sunk
}

pub data Casualty { ship: Ship, state: State }

// What one order cost. An order never strikes more than one ship.
pub data Cost { days: Int, casualty: Casualty?, lives: Int }

pub fn cost(before: Convoy, after: Convoy) -> Cost {
  struck_ship = Ship.all.first_where(ship => before.state(ship) != after.state(ship))
  Cost {
    days: after.day - before.day,
    casualty: struck_ship.map(ship => Casualty { ship, state: after.state(ship) }),
    lives: after.lives_lost - before.lives_lost,
  }
}

// The board's scale, which is published before the convoy sails.
pub table Item | label: Str                        | points: Int {
  sound_ship   | "Each ship brought through sound" | 20
  holed_ship   | "Each ship brought through holed" | 15
  sunk_ship    | "Each ship sunk"                  | -10
  life         | "Each life lost"                  | -5
  day          | "Each day at sea"                 | -1
  frozen_out   | "Being frozen out of Vesper"      | -50
}

pub fn Convoy.amount(self, item: Item) -> Int {
  match item {
    :sound_ship => @count(:sound)
    :holed_ship => @count(:holed)
    :sunk_ship => @count(:sunk)
    :life => @lives_lost
    :day => @day
    :frozen_out => if @is_frozen_out { 1 } else { 0 }
  }
}

pub fn Convoy.points(self) -> Int {
  claim result == @score()

  Item.all.sum(item => item.points * @amount(item))
}

// The scale as the regulations give it. It's written out again so that a slip in Item is caught.
pub spec fn Convoy.score(self) -> Int {
  ships =
    20 * @states.count(state => state == :sound) + 15 * @states.count(state => state == :holed)
  losses = 10 * @states.count(state => state == :sunk) + 5 * @lives_lost
  ships - losses - @day - if @is_frozen_out { 50 } else { 0 }
}

// From best to worst. A voyage counts under the worst that's true of it.
pub table Outcome | label: Str {
  all_through     | "All through"
  ships_short     | "Ships short"
  frozen_out      | "Frozen out"
  lives_lost      | "Lives lost"
}

pub fn Convoy.outcome(self) -> Outcome {
  // No death is ever counted under a milder heading.
  claim (result == :lives_lost) == (@lives_lost > 0)
  claim if result == :all_through {
    not @is_frozen_out and every state in @states { state is :sound | :holed }
  }

  // Nor is any voyage counted under a worse heading than it earned.
  claim (result == :frozen_out) == (@is_frozen_out and @lives_lost <= 0)
  claim if result == :ships_short {
    any state in @states { state is :sunk | :gone_home }
  }

  if @lives_lost > 0 { return :lives_lost }
  if @is_frozen_out { return :frozen_out }
  if @states.all(state => state.is_sailing()) { :all_through } else { :ships_short }
}
