// The record is what's kept between visits: the last voyage on each convoy, and the titles that
// have been earned. Its fields' names are in the save.
import json { Json }
import ./command { Number }
import ./saved_voyage { SavedVoyage }
import ./verdict { Title }
import ./voyage { Order }

// A title that's on record, with its convoy.
pub data Honor { number: Number, title: Title }
pub Honor is Json

// A voyage stays after its verdict, so that a tab that fell behind can't carry it on another way.
pub type Record {
  pub readonly latest: SavedVoyage? = none,
  // Those on the other convoys, most recent first.
  pub readonly earlier: List<SavedVoyage> = [],
  pub readonly honors: List<Honor> = [],
}
  // A title that's on record stays there.
  claim every method { @honors.starts_with(old @honors) }

  // No order of a waiting voyage is lost or taken back, and it never stops or starts being
  // practice.
  claim every method {
    every number: Number {
      if (old self).voyage_on(number) is some(was) and was.is_waiting() {
        @voyage_on(number) is some(now)
          and now.orders.starts_with(was.orders)
          and now.is_practice == was.is_practice
      }
    }
  }

  // Only a verdict ends the wait, or brings a title.
  claim every method except [hear] {
    @honors == old @honors and every number: Number {
      if (old self).is_waiting(number) { @is_waiting(number) }
    }
  }

pub Record is Json

// Play starts from an empty record. The parts are only given when one is read from a save.
pub fn Record.new(
  take latest: SavedVoyage? = none,
  take earlier: List<SavedVoyage> = [],
  take honors: List<Honor> = [],
) -> Record {
  Record { latest, earlier, honors }
}

pub fn Record.voyages(self) -> List<SavedVoyage> {
  if @latest is some(latest) { [latest] + @earlier } else { @earlier }
}

pub fn Record.voyage_on(self, number: Number) -> SavedVoyage? {
  if @latest?.number == number { return @latest }
  @earlier.first_where(voyage => voyage.number == number)
}

pub fn Record.title_on(self, number: Number) -> Title? {
  @honors.first_where(honor => honor.number == number)?.title
}

pub fn Record.is_waiting(self, number: Number) -> Bool { @voyage_on(number)?.is_waiting() == true }

// The one that was most recently begun or given an order comes first.
pub fn Record.waiting(self) -> List<Number> {
  @voyages().filter(voyage => voyage.is_waiting()).map(voyage => voyage.number)
}

// The convoys that are neither waiting nor titled.
pub fn Record.fresh_numbers(self) -> List<Number> {
  claim every number: Number {
    result.has(number) == (not @waiting().has(number) and @title_on(number) is none)
  }

  taken = Set.of(@waiting() + @honors.map(honor => honor.number))
  numbers = List.filled_by(9999, i => Number(i + 1))
  prove every number: Number { numbers[number - 1] == number }
  numbers.filter(number => not taken.has(number))
}

// Starts a voyage afresh, unless one is waiting.
pub fn Record.begin(edit self, number: Number) {
  claim if (old self).is_waiting(number) {
    identical(self, old self)
  } else {
    @latest is some(fresh)
      and fresh.number == number
      and fresh.orders.is_empty()
      and fresh.is_practice == @honors.any(honor => honor.number == number)
  }

  if @is_waiting(number) { return }
  fresh = SavedVoyage { number, orders: [], is_practice: @title_on(number) is not none }
  put(edit @latest, edit @earlier, fresh)
}

// What's in the way of sailing again: the voyage itself until its verdict, or another tab's.
pub type Obstacle = unheard_verdict | other_voyage

// A waiting voyage is never replaced, so it's in the way unless it stands at that very point.
pub fn Record.obstacle(self, held: SavedVoyage, turn: Int) -> Obstacle? {
  saved = try @voyage_on(held.number)
  if not saved.is_waiting() or saved == held.before(turn) { return none }
  if saved == held { :unheard_verdict } else { :other_voyage }
}

// Starts practice from just before one of `held`'s orders. Returns false, and does nothing, if
// another voyage is waiting on that convoy, as `held` itself is until its verdict.
pub fn Record.sail_again(edit self, held: SavedVoyage, turn: Int) -> Bool {
  require 0 <= turn < held.orders.size
  claim result == match (old self).voyage_on(held.number) {
    some(was) if was.is_waiting() => was.is_practice and was.orders == held.orders[..turn]
    else => true
  }

  claim if result {
    @voyage_on(held.number) == held.before(turn) and @is_waiting(held.number) == (turn > 0)
  } else {
    identical(self, old self)
  }

  claim every other: Number {
    other == held.number or @voyage_on(other) == (old self).voyage_on(other)
  }

  if @obstacle(held, turn) is not none { return false }
  put(edit @latest, edit @earlier, held.before(turn))
  true
}

// `held` is the voyage as a tab has it. Where the record disagrees, the record stands.
pub fn Record.add_order(edit self, held: SavedVoyage, order: Order) {
  spec is_open = (old self).voyage_on(held.number)
      .map(saved => saved.matches(held) and not saved.is_heard)
    else true
  claim if is_open {
    @is_waiting(held.number) and @voyage_on(held.number)?.orders == held.orders + [order]
  } else {
    identical(self, old self)
  }

  if @voyage_on(held.number) is some(saved) and (saved.is_heard or not saved.matches(held)) {
    return
  }

  put(edit @latest, edit @earlier, SavedVoyage {
    ..held,
    orders: held.orders + [order],
    is_heard: false,
  })
}

// Ends a voyage's wait. Only a first sailing earns a title, since its commander has hindsight after
// that.
pub fn Record.hear(edit self, held: SavedVoyage, title: Title) {
  spec is_saved = (old self).voyage_on(held.number).map(saved => saved.matches(held)) else true
  spec is_first = not held.is_practice
    and every honor in old @honors { honor.number != held.number }
  claim @honors
    == if is_saved and is_first {
      old @honors + [Honor { number: held.number, title }]
    } else {
      old @honors
    }

  claim if is_saved { not @is_waiting(held.number) } else { identical(self, old self) }
  claim every other: Number {
    other == held.number or @voyage_on(other) == (old self).voyage_on(other)
  }

  saved = @voyage_on(held.number) else held
  if not saved.matches(held) { return }
  if not saved.is_heard {
    put(edit @latest, edit @earlier, SavedVoyage { ..held, is_heard: true })
  }

  if not held.is_practice and @title_on(held.number) is none {
    @honors.push(Honor { number: held.number, title })
  }
}

// Makes this the latest voyage, in place of any other on its convoy.
fn put(edit latest: SavedVoyage?, edit earlier: List<SavedVoyage>, take voyage: SavedVoyage) {
  if latest.take() is some(previous) { earlier.insert(0, previous) }
  earlier.retain(other => other.number != voyage.number)
  latest = voyage
}

pub fn Record.times_called(self, title: Title) -> Int {
  @honors.count(honor => honor.title == title)
}
