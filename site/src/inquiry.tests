import ./rules/command { Command }
import ./rules/voyage { Voyage }
import ./words/log
import ./words/orders

// The log and the orders on offer. The cards' odds are left out, since they're worked out from the
// reports on file, and would give away one that the log didn't tell.
fn reading(voyage: Voyage) -> List<Text> {
  var seen = log.lines(voyage).map(line => "{line.day} {line.text}")
  for order in voyage.options() { seen.push(orders.words(order)) }
  seen
}

// Gives every run of orders to these convoys, for as long as any two of them have read the same.
// A hearing is only given the voyage, so equal voyages get the same one. Returns how many pairs it
// compared.
fn compare_voyages(take commands: List<Command>) -> Int {
  var by_reading = Map<List<Text>, List<Command>>()
  for command in take commands {
    by_reading.get_or_insert(reading(command.voyage), []).push(command)
  }

  var compared = 0
  for _, alike in by_reading {
    first = alike[0].voyage
    if alike.size == 1 or first.is_over() { continue }
    for other in alike { expect other.voyage == first }
    compared += alike.size - 1
    for order in first.options() {
      var next = copy alike
      for edit command in next { expect command.give(order) }
      compared += compare_voyages(next)
    }
  }

  compared
}

test "any two of the game's voyages that have read the same get the same hearing" {
  set_time_limit(120s)
  expect compare_voyages(List.filled_by(9999, i => Command(i + 1))) > 0
}
