import ../support/voyages { play }

test "an order from another stage is refused" {
  var command = Command(1)
  expect not command.give(:follow(:needle))
  expect command.decisions.is_empty() and command.hindsight() is none
}

test "every voyage meets the captain while his ship is afloat, and has a rescue" (
  number: Number,
  picks: [u8; 11],
) {
  command = play(number, picks)
  meeting = command.decisions.first_where(decision => decision.voyage.stage() == :captain)
  expect meeting?.voyage.convoy.state(:marten).is_sailing() == true
  expect command.voyage.stages.any(stage => stage is :beset | :distress)
}

test "what's met on a course is the real winter" (number: Number, picks: [u8; 11]) {
  command = play(number, picks)
  for entry in command.voyage.log {
    :follow(course) = entry.order else continue
    met = course.result(entry.before, command.winter.level(course.hinges_on))
    expect (met.states, met.day, met.lives_lost)
      == (entry.after.states, entry.after.day, entry.after.lives_lost)
  }
}

// Saves and links hold only a number, so a change to this sum changes somebody's voyage.
test "every number deals the winter, incidents and reports that it always has" {
  var checksum: u64 = 0
  for number in 1..=9999 {
    command = Command(number)
    var parts = command.winter.levels.map(level => Int(level))
    for stop in command.plan.stops {
      parts.push(Int(stop.stage))
      for survey in stop.surveys {
        report = survey.answer(command.winter)
        parts.extend([Int(report.fact), report.band.low, report.band.high])
      }
    }

    for part in parts { checksum = checksum *% 31 +% u64(part) }
  }

  expect checksum == 3237065190075596261
}
