import ./rules/board
import ./rules/command { Command }
import ./rules/prospects
import ./rules/voyage { Voyage }
import ./words/findings
import ./words/log
import ./words/orders
import ./draw/geography { Passage }

// What the bridge shows: the log, and the odds on each card.
fn reading(voyage: Voyage) -> List<Text> {
  var seen = log.lines(voyage).map(line => "{line.day} {line.text}")
  for order in voyage.options() {
    seen.push(orders.command(order))
    :follow(course) = order else continue
    seen.append(prospects.of(voyage, course).map(prospect => "{prospect.percent}%"))
  }

  seen
}

// What a hearing shows: the ice on each winter's chart, and each voyage's log and points.
fn hearing_shown(voyage: Voyage) -> List<Text> {
  hearing = board.hear(voyage)
  var shown = List<Text>()
  for winter in hearing.winters {
    shown.append(Passage.all.map(passage => "{winter.level(passage.course.hinges_on)}"))
  }

  for trial in hearing.trials {
    for rerun in trial.voyages {
      shown.append(log.retelling(rerun, voyage.log.size).map(line => "{line.day} {line.text}"))
      shown.push(findings.ending(rerun.convoy))
    }
  }

  shown
}

// Gives every run of orders to these convoys, for as long as any two of them have read the same.
// Returns how many pairs it had to hear: those that read the same without being equal.
fn compare_hearings(take commands: List<Command>) -> Int {
  var by_reading = Map<List<Text>, List<Command>>()
  for command in take commands {
    by_reading.get_or_insert(reading(command.voyage), []).push(command)
  }

  var heard = 0
  for _, alike in by_reading {
    first = alike[0].voyage
    if alike.size == 1 or first.is_over() { continue }
    for other in alike {
      if other.voyage == first { continue }
      expect hearing_shown(other.voyage) == hearing_shown(first)
      heard += 1
    }

    for order in first.options() {
      var next = copy alike
      for edit command in next { expect command.give(order) }
      heard += compare_hearings(next)
    }
  }

  heard
}

test "any two of the game's voyages that have read the same get the same hearing" {
  set_time_limit(120s)
  expect compare_hearings(List.filled_by(9999, i => Command(i + 1))) > 0
}
