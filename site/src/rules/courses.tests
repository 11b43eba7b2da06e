test "a worse level never earns more points" {
  for course in Course.all {
    points = List.filled_by(5, level => course.result(Convoy {}, level).points())
    expect points == points.sorted().reversed()
  }
}

test "every stage offers a choice" {
  for stage in Stage.all { expect stage.courses().size >= 2 }
}

test "the captain's trouble falls on the Marten, and any other on the last ship" {
  expect Course.keep_station.result(Convoy {}, 3).state(:marten) == :sunk
  expect Course.let_go.result(Convoy {}, 0).state(:marten) == :gone_home
  expect Course.work_free.result(Convoy {}, 3).state(:dagmar) == :sunk
}
