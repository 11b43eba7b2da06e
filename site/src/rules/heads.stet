// Where the points went: one order's lead over another, divided under six heads and two periods.
import ./board { Trial }
import ./convoy { Convoy }
import ./voyage { Voyage }

// The price is what one of each costs, against a convoy that's sound.
pub table Head | label: Str        | price: Int {
  sunk         | "Ships sunk"      | 30
  holed        | "Ships holed"     | 5
  gone_home    | "Ships gone home" | 20
  lives        | "Lives"           | 5
  days         | "Days"            | 1
  frozen_out   | "Frozen out"      | 50
}

pub table Period | label: Str {
  this_stage     | "This stage"
  later          | "Later"
}

// What a convoy has lost under one head.
fn Head.charge(self, convoy: Convoy) -> Int {
  claim result == match self {
    :sunk => 30 * convoy.states.count(state => state == :sunk)
    :holed => 5 * convoy.states.count(state => state == :holed)
    :gone_home => 20 * convoy.states.count(state => state == :gone_home)
    :lives => 5 * convoy.lives_lost
    :days => convoy.day
    :frozen_out => if convoy.is_frozen_out { 50 } else { 0 }
  }

  @price * match self {
    :sunk => convoy.count(:sunk)
    :holed => convoy.count(:holed)
    :gone_home => convoy.count(:gone_home)
    :lives => convoy.amount(:life)
    :days => convoy.amount(:day)
    :frozen_out => convoy.amount(:frozen_out)
  }
}

// The convoy as it stood when this stop was over. The aeroplane doesn't end a leg, so after it,
// that's once the passage has been taken.
fn convoy_after(voyage: Voyage, stop: Int) -> Convoy {
  claim any entry in voyage.log {
    entry.stop == stop and entry.order is :follow(_) and entry.after == result
  }

  last = voyage.log.find_where(entry => entry.stop == stop and entry.order != :scout)
  voyage.log[last else panic("a rerun passes every stop")].after
}

// One part of a lead, in hundredths of a point.
pub data Figure { head: Head, period: Period, gain: Int }

// The twelve figures of a hearing on this stop.
pub fn figures(mine: Trial, rival: Trial, stop: Int) -> List<Figure> {
  claim result.sum(figure => figure.gain) == mine.total_score() - rival.total_score()

  // Each head has a figure for this stage, and then one for the change from there to the end.
  claim result.size == 12
  claim every head: Head {
    (now, later) = (result[2 * Int(head)], result[2 * Int(head) + 1])
    now.head == head
      and now.period == :this_stage
      and later.head == head
      and later.period == :later
      and now.gain == charged_after(rival, head, stop) - charged_after(mine, head, stop)
      and now.gain + later.gain == charged_in_all(rival, head) - charged_in_all(mine, head)
  }

  Head.all.flat_map(head => {
    now = charged_after(rival, head, stop) - charged_after(mine, head, stop)
    in_all = charged_in_all(rival, head) - charged_in_all(mine, head)
    [
      Figure { head, period: :this_stage, gain: now },
      Figure { head, period: :later, gain: in_all - now },
    ].list()
  })
}

fn charged_after(trial: Trial, head: Head, stop: Int) -> Int {
  claim result == trial.voyages.sum(voyage => head.charge(convoy_after(voyage, stop)))

  trial.voyages.sum(voyage => head.charge(convoy_after(voyage, stop)))
}

fn charged_in_all(trial: Trial, head: Head) -> Int {
  claim result == trial.voyages.sum(voyage => head.charge(voyage.convoy))

  trial.voyages.sum(voyage => head.charge(voyage.convoy))
}

// The position of the figure that most favours the better order. A tie goes to the earlier one.
pub fn deciding(parts: [Figure]) -> Int? {
  spec lead = parts.sum(figure => figure.gain)
  claim (result is none) == (lead == 0)
  claim if result is some(at) {
    0 <= at < parts.size and every i, other in parts {
      margin = if lead > 0 { parts[at].gain - other.gain } else { other.gain - parts[at].gain }
      margin > 0 or (margin == 0 and at <= i)
    }
  }

  // It never names a figure that favours the worse order, or neither.
  claim if result is some(at) {
    if lead > 0 { parts[at].gain > 0 } else { parts[at].gain < 0 }
  }

  total = parts.sum(figure => figure.gain)
  if total == 0 { return none }
  gains = parts.map(figure => if total > 0 { figure.gain } else { -figure.gain })
  gains.find(try gains.max())
}
