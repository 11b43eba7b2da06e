import ../support/saves { record_voyage }
import ./verdict { Title }

test "a record is read as browsers already hold it" {
  text = `{"latest":{"number":7,"orders":["scout",{"follow":"skerry_lead"}]},"honors":[{"number":11,"title":"lucky_fool"}]}`
  expect read(text)
    == Record(latest: SavedVoyage { number: 7, orders: [:scout, :follow(:skerry_lead)] }, honors: [
      Honor { number: 11, title: :lucky_fool },
    ])
}

test "a record is written and read in the form that this page saves" {
  text = `{"latest":{"number":7,"orders":["scout"],"is_practice":true,"is_heard":false},"earlier":[{"number":8,"orders":[{"follow":"skerry_lead"}],"is_practice":false,"is_heard":false}],"honors":[{"number":7,"title":"hero"}]}`
  record = read(text) else panic("it can be read")
  expect record.waiting() == [7, 8] and json.encode(record) == text
}

// One voyage of each kind and two titles. No slip of one digit turns a number into another's.
fn long_record() -> Record {
  var record = Record()
  for (number, title) in [(1111, Title.lucky_fool), (2222, :hero)] {
    held = record_voyage(edit record, number, [])
    record.hear(held, title)
  }

  _ = record_voyage(edit record, 3333, [2, 1])
  for number in [2222, 4444] {
    record.begin(number)
    record.add_order(record.latest else panic("it has begun"), :follow(:outer_bank))
  }

  record
}

// The JSON of each voyage and each title.
fn parts_of(record: Record) -> List<Text> {
  record.voyages().map(voyage => json.encode(voyage))
    + record.honors.map(honor => json.encode(honor))
}

test "a slip anywhere in the save costs at most the title or the voyage that it's in" {
  set_time_limit(120s)
  record = long_record()
  (save, parts) = (json.encode(record), parts_of(record))
  for at in 0..save.size {
    for slip in ["", "x", "9", `"`, ",", ":", `{`, `}`, "[", "]", "é"] {
      damaged = "{save[..at]}{slip}{save[at + 1..]}"
      kept = parts_of(read(damaged) else Record())
      untouched = parts.filter(part => damaged.contains(part))
      expect kept.filter(part => untouched.has(part)) == untouched
      expect kept.size == parts.size or is_damaged(damaged)
    }
  }
}

test "a save that's cut short keeps all that came before the cut" {
  record = long_record()
  (save, parts) = (json.encode(record), parts_of(record))
  for size in 0..=save.size {
    kept = parts_of(read(save[..size]) else Record())
    expect kept == parts.filter(part => save[..size].contains(part))
    expect is_damaged(save[..size]) == (size < save.size)
  }
}

test "whatever the page does to a record, it reads back undamaged" (
  steps: List<(Bool, [u8; 11], u8)>,
) {
  var record = Record()
  for (is_seven, picks, count) in steps {
    number: Number = if is_seven { 7 } else { 11 }
    record.begin(number)
    for pick in picks[..Int(count) % 12] {
      held = record.voyage_on(number) else panic("it has begun")
      options = held.replay().voyage.options()
      if options.is_empty() {
        record.hear(held, :hero)
      } else {
        record.add_order(held, options[Int(pick) % options.size])
      }
    }

    save = json.encode(record)
    expect read(save) == record and not is_damaged(save)
  }
}

test "an order that wasn't open, or a second entry for one convoy, counts as damage" {
  kept = Record(latest: SavedVoyage { number: 7, orders: [:scout] }, honors: [
    Honor { number: 8, title: :hero },
  ])

  for save in [
    `{"latest":{"number":7,"orders":["scout","scout"]},"honors":[{"number":8,"title":"hero"}]}`,
    `{"latest":{"number":7,"orders":["scout"]},"earlier":[{"number":7,"orders":[]}],"honors":[{"number":8,"title":"hero"}]}`,
    `{"latest":{"number":7,"orders":["scout"]},"honors":[{"number":8,"title":"hero"},{"number":8,"title":"scapegoat"}]}`,
  ] {
    expect is_damaged(save) and read(save) == kept
  }
}
