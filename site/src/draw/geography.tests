import ../rules/courses { Stage }

test "the chart has a passage for each course of each leg" {
  for leg, stage in Stage.all.filter(stage => stage.is_leg) {
    expect stage.courses().map(course => passage_of(course)?.leg) == [some(leg), some(leg)]
  }
}

test "a route runs through the waypoints, and round the side that was chosen" {
  route = [Passage.outer_bank, Passage.widows_sound]
  for legs in 0..=2 {
    expect position(route, F64(legs)).distance(waypoints[legs]) < 0.001
  }

  expect position(route, 0.5).y < 200.0 and position(route, 1.5).y > 400.0
}
