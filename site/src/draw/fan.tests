import ../support/voyages { sail_blind, winter_of }

fn first_trial() -> Trial { board.hear(sail_blind(winter_of(1), [])).trials[0] }

test "a point on a rib of an open fan finds that rib" {
  trial = first_trial()
  for slot, winter in ranking(trial) {
    expect winter_at(trial, opening_seconds, pivot.step(angle_of(F64(slot)), 120.0)) == winter
  }

  for outside in [at(5.0, 5.0), pivot.shifted(50.0, 10.0)] {
    expect winter_at(trial, opening_seconds, outside) is none
  }
}

test "in every frame of a fan's opening, a point on a rib picks a winter whose rib is there" {
  trial = first_trial()
  for frame in 0..=150 {
    seconds = F64(frame) / 60.0
    drawn = ribs(trial, seconds)
    for rib in drawn {
      picked = winter_at(trial, seconds, pivot.step(rib.angle, rim_radius))

      // Two ribs may lie on each other as they cross.
      expect drawn.any(it => it.winter == picked and (it.angle - rib.angle).abs() < 0.000001)
    }
  }
}

test "each winter has one rib, which reaches the ring of its last day" {
  heard = sail_blind(winter_of(1), [:skerry_lead])
  hearing = board.hear(heard)
  span = span_of(hearing, heard)
  for trial in hearing.trials {
    expect ranking(trial).sorted() == List.filled_by(100, i => i)
    for voyage in trial.voyages {
      tip = track_of(voyage, span, -1.0, F64(span.last_day)).last() else panic("a rib has points")
      share = F64(voyage.convoy.day - 2) / F64(span.last_day - 2)
      expect share <= 1.0 and (pivot.distance(tip) - (30.0 + 150.0 * share)).abs() < 0.001
    }
  }
}
