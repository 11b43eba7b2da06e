test "a worse level never earns more points" {
  for course in Course.all {
    points = List.filled_by(5, level => course.result(Convoy {}, level).points())
    expect points == points.sorted().reversed()
  }
}

test "every stage offers a choice" {
  for stage in Stage.all { expect stage.courses().size >= 2 }
}

test "the captain's trouble falls on the Marten, and any other on the last ship" {
  expect Course.keep_station.result(Convoy {}, 3).state(:marten) == :sunk
  expect Course.let_go.result(Convoy {}, 0).state(:marten) == :gone_home
  expect Course.work_free.result(Convoy {}, 3).state(:dagmar) == :sunk
}

// A save is sailed again from its orders, so a change to this sum changes how somebody's voyage
// ended.
test "every course hinges on the fact, and has the costs, that it always has" {
  var checksum: u64 = 0
  for course in Course.all {
    var parts = [Int(course.stage), Int(course.hinges_on)].list()
    for level in 0..=4 {
      convoy = course.result(Convoy {}, level)
      parts.extend([convoy.day, convoy.lives_lost])
      parts.append(convoy.states.map(state => Int(state)))
    }

    for part in parts { checksum = checksum *% 31 +% u64(part) }
  }

  expect checksum == 13833866570994045714
}
