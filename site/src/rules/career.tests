import ../support/saves { record_voyage }
import ../support/voyages { play }
import ./save

test "a second verdict on one convoy doesn't count" {
  var career = Career {}
  for (number, title) in [(7, Title.plain_fool), (7, :hero), (8, :plain_fool)] {
    held = record_voyage(edit career, number, [])
    career.hear(held, title)
  }

  expect Title.all.map(title => career.times_called(title)) == [0, 0, 0, 2]
  expect career.waiting().is_empty()
}

test "an order or a verdict from a tab that disagrees with the record changes nothing" {
  var career = Career {}
  held = record_voyage(edit career, 7, [])
  before = copy career
  for count in 0..held.orders.size {
    career.add_order(SavedVoyage { ..held, orders: held.orders[..count].list() }, :scout)
  }

  career.hear(saved_voyage.of(play(7, [1]), false), :hero)
  expect career == before
}

test "the first sailing's verdict, heard again, leaves a practice voyage waiting" {
  var career = Career {}
  first = record_voyage(edit career, 7, [])
  career.hear(first, :scapegoat)
  practice = record_voyage(edit career, 7, [])
  career.hear(first, :scapegoat)
  expect practice.is_practice and career.waiting() == [7]
}

test "sailing again comes back to the voyage as it stood, and the save keeps it" (
  number: Number,
  picks: [u8; 11],
) {
  var judged = Career {}
  held = record_voyage(edit judged, number, picks)
  judged.hear(held, :hero)
  for turn, decision in play(number, picks).decisions {
    var career = copy judged
    expect career.sail_again(held, turn)
    again = career.latest else panic("it has begun")
    expect again.is_practice and again.replay().voyage == decision.voyage
    expect career.is_waiting(number) == (turn > 0) and career.honors == judged.honors
    expect save.read(json.encode(career)) == career
  }
}

test "sailing again takes the place of no waiting voyage" {
  var career = Career {}
  held = record_voyage(edit career, 7, [])
  unheard = copy career
  for turn in 0..held.orders.size { expect not career.sail_again(held, turn) }
  expect career == unheard and career.obstacle(held, 3) == :unheard_verdict

  // The first hearing's practice has no orders, so it's in nobody's way.
  career.hear(held, :scapegoat)
  expect career.sail_again(held, 0) and career.sail_again(held, 3)
  practising = copy career
  for turn in 0..held.orders.size { expect career.sail_again(held, turn) == (turn == 3) }
  expect career == practising and career.obstacle(held, 2) == :other_voyage
}

test "sailing again earns no title, even if the first was lost" {
  held = saved_voyage.of(play(7, []), false)
  var career = Career { latest: SavedVoyage { ..held, is_heard: true } }
  expect career.sail_again(held, 6)
  career.add_order(held.before(6), held.orders[6])
  career.hear(career.latest else panic("it has begun"), :hero)
  expect career.honors.is_empty() and career.waiting().is_empty()
}
