import ../support/voyages { play }

// Sails a whole voyage on the record, and returns it as its tab then holds it.
fn record_voyage(edit career: Career, number: Number, picks: [u8]) -> SavedVoyage {
  career.begin(number)
  for decision in play(number, picks).decisions {
    career.add_order(career.latest else panic("it has begun"), decision.order)
  }

  career.latest else panic("it has begun")
}

test "a second verdict on one convoy doesn't count" {
  var career = Career {}
  for (number, title) in [(7, Title.plain_fool), (7, :hero), (8, :plain_fool)] {
    held = record_voyage(edit career, number, [])
    career.hear(held, title)
  }

  expect Title.all.map(title => career.times_called(title)) == [0, 0, 0, 2]
  expect career.waiting().is_empty()
}

test "an order or a verdict from a tab that disagrees with the record changes nothing" {
  var career = Career {}
  held = record_voyage(edit career, 7, [])
  before = copy career
  for count in 0..held.orders.size {
    career.add_order(SavedVoyage { ..held, orders: held.orders[..count].list() }, :scout)
  }

  career.hear(saved_voyage.of(play(7, [1]), false), :hero)
  expect career == before
}

test "the first sailing's verdict, heard again, leaves a practice voyage waiting" {
  var career = Career {}
  first = record_voyage(edit career, 7, [])
  career.hear(first, :scapegoat)
  practice = record_voyage(edit career, 7, [])
  career.hear(first, :scapegoat)
  expect practice.is_practice and career.waiting() == [7]
}

test "sailing again comes back to the voyage as it stood, and the save keeps it" (
  number: Number,
  picks: [u8; 11],
) {
  var judged = Career {}
  held = record_voyage(edit judged, number, picks)
  judged.hear(held, :hero)
  for turn, decision in play(number, picks).decisions {
    var career = copy judged
    expect career.sail_again(held, turn)
    again = career.latest else panic("it has begun")
    expect again.is_practice and again.replay().voyage == decision.voyage
    expect career.is_waiting(number) == (turn > 0) and career.honors == judged.honors
    expect Career.read(json.encode(career)) == career
  }
}

test "sailing again takes the place of no waiting voyage" {
  var career = Career {}
  held = record_voyage(edit career, 7, [])
  unheard = copy career
  for turn in 0..held.orders.size { expect not career.sail_again(held, turn) }
  expect career == unheard

  // The first hearing's practice has no orders, so it's in nobody's way.
  career.hear(held, :scapegoat)
  expect career.sail_again(held, 0) and career.sail_again(held, 3)
  practising = copy career
  for turn in 0..held.orders.size { expect career.sail_again(held, turn) == (turn == 3) }
  expect career == practising
}

test "sailing again earns no title, even if the first was lost" {
  held = saved_voyage.of(play(7, []), false)
  var career = Career { latest: SavedVoyage { ..held, is_heard: true } }
  expect career.sail_again(held, 6)
  career.add_order(held.before(6), held.orders[6])
  career.hear(career.latest else panic("it has begun"), :hero)
  expect career.honors.is_empty() and career.waiting().is_empty()
}

test "a career is read as browsers already hold it" {
  text = `{"latest":{"number":7,"orders":["scout",{"follow":"skerry_lead"}]},"honors":[{"number":11,"title":"lucky_fool"}]}`
  expect Career.read(text) == Career {
    latest: SavedVoyage { number: 7, orders: [:scout, :follow(:skerry_lead)] },
    honors: [Honor { number: 11, title: :lucky_fool }],
  }
}

test "a career is written and read in the form that this page saves" {
  text = `{"latest":{"number":7,"orders":["scout"],"is_practice":true,"is_heard":false},"earlier":[{"number":8,"orders":[{"follow":"skerry_lead"}],"is_practice":false,"is_heard":false}],"honors":[{"number":7,"title":"hero"}]}`
  career = Career.read(text) else panic("it can be read")
  expect career.waiting() == [7, 8] and json.encode(career) == text
}

// One voyage of each kind and two titles. No slip of one digit turns a number into another's.
fn long_career() -> Career {
  var career = Career {}
  for (number, title) in [(1111, Title.lucky_fool), (2222, :hero)] {
    held = record_voyage(edit career, number, [])
    career.hear(held, title)
  }

  _ = record_voyage(edit career, 3333, [2, 1])
  for number in [2222, 4444] {
    career.begin(number)
    career.add_order(career.latest else panic("it has begun"), :follow(:outer_bank))
  }

  career
}

// The JSON of each voyage and each title.
fn parts_of(career: Career) -> List<Text> {
  career.voyages().map(voyage => json.encode(voyage))
    + career.honors.map(honor => json.encode(honor))
}

test "a slip anywhere in the save costs at most the title or the voyage that it's in" {
  set_time_limit(120s)
  career = long_career()
  (save, parts) = (json.encode(career), parts_of(career))
  for at in 0..save.size {
    for slip in ["", "x", "9", `"`, ",", ":", `{`, `}`, "[", "]", "é"] {
      damaged = "{save[..at]}{slip}{save[at + 1..]}"
      kept = parts_of(Career.read(damaged) else Career {})
      untouched = parts.filter(part => damaged.contains(part))
      expect kept.filter(part => untouched.has(part)) == untouched
      expect kept.size == parts.size or is_damaged(damaged)
    }
  }
}

test "a save that's cut short keeps all that came before the cut" {
  career = long_career()
  (save, parts) = (json.encode(career), parts_of(career))
  for size in 0..=save.size {
    kept = parts_of(Career.read(save[..size]) else Career {})
    expect kept == parts.filter(part => save[..size].contains(part))
    expect is_damaged(save[..size]) == (size < save.size)
  }
}

test "whatever the page does to a career, it reads back undamaged" (
  steps: List<(Bool, [u8; 11], u8)>,
) {
  var career = Career {}
  for (is_seven, picks, count) in steps {
    number: Number = if is_seven { 7 } else { 11 }
    career.begin(number)
    for pick in picks[..Int(count) % 12] {
      held = career.voyage_on(number) else panic("it has begun")
      options = held.replay().voyage.options()
      if options.is_empty() {
        career.hear(held, :hero)
      } else {
        career.add_order(held, options[Int(pick) % options.size])
      }
    }

    save = json.encode(career)
    expect Career.read(save) == career and not is_damaged(save)
  }
}

test "an order that wasn't open, or a second entry for one convoy, counts as damage" {
  kept = Career {
    latest: SavedVoyage { number: 7, orders: [:scout] },
    honors: [Honor { number: 8, title: :hero }],
  }

  for save in [
    `{"latest":{"number":7,"orders":["scout","scout"]},"honors":[{"number":8,"title":"hero"}]}`,
    `{"latest":{"number":7,"orders":["scout"]},"earlier":[{"number":7,"orders":[]}],"honors":[{"number":8,"title":"hero"}]}`,
    `{"latest":{"number":7,"orders":["scout"]},"honors":[{"number":8,"title":"hero"},{"number":8,"title":"scapegoat"}]}`,
  ] {
    expect is_damaged(save) and Career.read(save) == kept
  }
}
