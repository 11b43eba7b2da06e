// Where the points went: one order's lead over another, divided under six heads and two periods.
import ./board { Trial }
import ./convoy { Convoy }
import ./voyage { Voyage }

// The price is what one of each costs, against a convoy that's sound.
pub table Head | label: Str        | price: Int {
  sunk         | "Ships sunk"      | 30
  holed        | "Ships holed"     | 5
  gone_home    | "Ships gone home" | 20
  lives        | "Lives"           | 5
  days         | "Days"            | 1
  frozen_out   | "Frozen out"      | 50
}

pub table Period | label: Str {
  this_stage     | "This stage"
  later          | "Later"
}

// What a convoy has lost under one head.
fn Head.charge(self, convoy: Convoy) -> Int {
  claim result == @toll(convoy)

  @price * match self {
    :sunk => convoy.count(:sunk)
    :holed => convoy.count(:holed)
    :gone_home => convoy.count(:gone_home)
    :lives => convoy.amount(:life)
    :days => convoy.amount(:day)
    :frozen_out => convoy.amount(:frozen_out)
  }
}

// The prices are written out again so that a slip in Head is caught.
spec fn Head.toll(self, convoy: Convoy) -> Int {
  match self {
    :sunk => 30 * convoy.states.count(state => state == :sunk)
    :holed => 5 * convoy.states.count(state => state == :holed)
    :gone_home => 20 * convoy.states.count(state => state == :gone_home)
    :lives => 5 * convoy.lives_lost
    :days => convoy.day
    :frozen_out => if convoy.is_frozen_out { 50 } else { 0 }
  }
}

// The six heads account for all that a convoy falls short of a sound one's 120 points.
proof fn heads_cover_a_convoy(convoy: Convoy) {
  claim Head.all.sum(head => head.toll(convoy)) == 120 - convoy.score()
}

// What the first `count` voyages of a trial have lost under one head.
spec fn toll_of(trial: Trial, head: Head, count: Int) -> Int {
  require 0 <= count <= 100

  trial.voyages[..count].sum(voyage => head.toll(voyage.convoy))
}

proof fn heads_cover_a_trial(trial: Trial, count: Int) {
  require 0 <= count <= 100
  claim Head.all.sum(head => toll_of(trial, head, count))
    == 120 * count - range_list(0, count).sum(winter => trial.score_in(winter))

  if count > 0 {
    heads_cover_a_trial(trial, count - 1)
    heads_cover_a_convoy(trial.voyages[count - 1].convoy)
  }
}

// The convoy as it stood when this stop was over. The aeroplane doesn't end a leg, so after it,
// that's once the passage has been taken.
fn convoy_after(voyage: Voyage, stop: Int) -> Convoy {
  claim any entry in voyage.log {
    entry.stop == stop and entry.order is :follow(_) and entry.after == result
  }

  last = voyage.log.find_where(entry => entry.stop == stop and entry.order != :scout)
  voyage.log[last else panic("a rerun passes every stop")].after
}

// One part of a lead, in hundredths of a point.
pub data Figure { head: Head, period: Period, gain: Int }

// The twelve figures of a hearing on this stop.
pub fn figures(mine: Trial, rival: Trial, stop: Int) -> List<Figure> {
  claim result.sum(figure => figure.gain) == mine.total_score() - rival.total_score()

  // Each head has a figure for this stage, and then one for the change from there to the end.
  claim result.size == 12
  claim every head: Head {
    (now, later) = (result[2 * Int(head)], result[2 * Int(head) + 1])
    now.head == head
      and now.period == :this_stage
      and later.head == head
      and later.period == :later
      and now.gain == charged_after(rival, head, stop) - charged_after(mine, head, stop)
      and now.gain + later.gain == charged_in_all(rival, head) - charged_in_all(mine, head)
  }

  found = Head.all.flat_map(head => {
    now = charged_after(rival, head, stop) - charged_after(mine, head, stop)
    in_all = charged_in_all(rival, head) - charged_in_all(mine, head)
    [
      Figure { head, period: :this_stage, gain: now },
      Figure { head, period: :later, gain: in_all - now },
    ].list()
  })

  proof pairs_add_up(found, mine, rival, 6)
  proof heads_cover_a_trial(mine, 100)
  proof heads_cover_a_trial(rival, 100)
  found
}

// The figures of the first few heads add up to what the two orders differ by under those heads.
proof fn pairs_add_up(parts: [Figure], mine: Trial, rival: Trial, count: Int) {
  require parts.size == 12 and 0 <= count <= 6
  require every head: Head {
    parts[2 * Int(head)].gain + parts[2 * Int(head) + 1].gain
      == toll_of(rival, head, 100) - toll_of(mine, head, 100)
  }

  claim parts[..2 * count].sum(figure => figure.gain)
    == Head.all[..count].sum(head => toll_of(rival, head, 100))
      - Head.all[..count].sum(head => toll_of(mine, head, 100))

  if count > 0 { pairs_add_up(parts, mine, rival, count - 1) }
}

fn charged_after(trial: Trial, head: Head, stop: Int) -> Int {
  claim result == trial.voyages.sum(voyage => head.toll(convoy_after(voyage, stop)))

  trial.voyages.sum(voyage => head.charge(convoy_after(voyage, stop)))
}

fn charged_in_all(trial: Trial, head: Head) -> Int {
  claim result == toll_of(trial, head, 100)

  trial.voyages.sum(voyage => head.charge(voyage.convoy))
}

// The position of the figure that most favours the better order. A tie goes to the earlier one.
pub fn deciding(parts: [Figure]) -> Int? {
  spec lead = parts.sum(figure => figure.gain)
  claim (result is none) == (lead == 0)
  claim if result is some(at) {
    0 <= at < parts.size and every i, other in parts {
      margin = if lead > 0 { parts[at].gain - other.gain } else { other.gain - parts[at].gain }
      margin > 0 or (margin == 0 and at <= i)
    }
  }

  // It never names a figure that favours the worse order, or neither.
  claim if result is some(at) {
    if lead > 0 { parts[at].gain > 0 } else { parts[at].gain < 0 }
  }

  total = parts.sum(figure => figure.gain)
  if total == 0 { return none }
  gains = parts.map(figure => if total > 0 { figure.gain } else { -figure.gain })
  gains.find(try gains.max())
}
