import ../support/saves { record_voyage }
import ../support/voyages { play }
import ./save

test "a second verdict on one convoy doesn't count" {
  var record = Record {}
  for (number, title) in [(7, Title.plain_fool), (7, :hero), (8, :plain_fool)] {
    held = record_voyage(edit record, number, [])
    record.hear(held, title)
  }

  expect Title.all.map(title => record.times_called(title)) == [0, 0, 0, 2]
  expect record.waiting().is_empty()
}

test "an order or a verdict from a tab that disagrees with the record changes nothing" {
  var record = Record {}
  held = record_voyage(edit record, 7, [])
  before = copy record
  for count in 0..held.orders.size {
    record.add_order(SavedVoyage { ..held, orders: held.orders[..count].list() }, :scout)
  }

  record.hear(saved_voyage.of(play(7, [1]), false), :hero)
  expect record == before
}

test "the first sailing's verdict, heard again, leaves a practice voyage waiting" {
  var record = Record {}
  first = record_voyage(edit record, 7, [])
  record.hear(first, :scapegoat)
  practice = record_voyage(edit record, 7, [])
  record.hear(first, :scapegoat)
  expect practice.is_practice and record.waiting() == [7]
}

test "sailing again comes back to the voyage as it stood, and the save keeps it" (
  number: Number,
  picks: [u8; 11],
) {
  var judged = Record {}
  held = record_voyage(edit judged, number, picks)
  judged.hear(held, :hero)
  for turn, decision in play(number, picks).decisions {
    var record = copy judged
    expect record.sail_again(held, turn)
    again = record.latest else panic("it has begun")
    expect again.is_practice and again.replay().voyage == decision.voyage
    expect record.is_waiting(number) == (turn > 0) and record.honors == judged.honors
    expect save.read(json.encode(record)) == record
  }
}

test "sailing again takes the place of no waiting voyage" {
  var record = Record {}
  held = record_voyage(edit record, 7, [])
  unheard = copy record
  for turn in 0..held.orders.size { expect not record.sail_again(held, turn) }
  expect record == unheard and record.obstacle(held, 3) == :unheard_verdict

  // The first hearing's practice has no orders, so it's in nobody's way.
  record.hear(held, :scapegoat)
  expect record.sail_again(held, 0) and record.sail_again(held, 3)
  practising = copy record
  for turn in 0..held.orders.size { expect record.sail_again(held, turn) == (turn == 3) }
  expect record == practising and record.obstacle(held, 2) == :other_voyage
}

test "sailing again earns no title, even if the first was lost" {
  held = saved_voyage.of(play(7, []), false)
  var record = Record { latest: SavedVoyage { ..held, is_heard: true } }
  expect record.sail_again(held, 6)
  record.add_order(held.before(6), held.orders[6])
  record.hear(record.latest else panic("it has begun"), :hero)
  expect record.honors.is_empty() and record.waiting().is_empty()
}
