import ../rules/helpers { sail_blind, winter_of }

test "a point on a rib finds that rib" {
  for slot in 0..winter_count {
    expect slot_at(pivot.step(angle_of(F64(slot)), 120.0)) == slot
  }

  expect slot_at(at(5.0, 5.0)) is none and slot_at(pivot.shifted(50.0, 10.0)) is none
}

test "each winter has one rib, which reaches the ring of its last day" {
  heard = sail_blind(winter_of(1), [:skerry_lead])
  hearing = board.hear(heard)
  span = span_of(hearing, heard)
  for trial in hearing.trials {
    expect ranking(trial).sorted() == List.filled_by(100, i => i)
    for voyage in trial.voyages {
      tip = track_of(voyage, span, -1.0, F64(span.last_day)).last() else panic("a rib has points")
      share = F64(voyage.convoy.day - 2) / F64(span.last_day - 2)
      expect share <= 1.0 and (pivot.distance(tip) - (30.0 + 150.0 * share)).abs() < 0.001
    }
  }
}
