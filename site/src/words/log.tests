import random
import ../rules/board
import ../rules/command { Command, Number }
import ../rules/plan
import ../rules/reports { Report }
import ../rules/winter { Winter }
import ../support/voyages { blind_plan, play, sail, sail_blind, winter_of }
import ./orders

test "the log tells each course, its losses and the arrival" {
  winter = winter_of(0, [(:needle, 4), (:freeze_up, 4)])
  voyage = sail_blind(winter, [
    :outer_bank, :let_go, :needle, :cut_out, :gannet_reach, :shelter, :lantern_road,
  ])
  written = lines(voyage)
  expect written.map(line => line.day) == [0, 3, 3, 3, 6, 7, 7, 10, 11, 11, 15, 15, 15]
  expect written[2].text
    == "Voss turned the Marten for home, and got there. Vesper won’t get her flour."
  expect written[4].text.ends_with("The Dagmar sank with the mail aboard. 2 lives lost.")
  expect written[4].kind == :loss and written[5].kind == :event
  expect written.filter(line => line.kind == :report).map(line => line.text) == [
    "Ice on the way home: open water.",
    "Pressure in the pack: slack.",
    "The wind: a breeze.",
    "Freeze-up at Vesper: very early. Last day to enter: 15.",
  ]
  expect written[12].text == "Berthed at Vesper with 4 ships."
}

test "the aeroplane's reports are logged" {
  winter = winter_of(0, [(:outer_bank, 3)])
  var voyage = sail_blind(winter, [])
  voyage.obey(:scout, blind_plan(), winter)
  expect lines(voyage)[2..].map(line => line.text)
    == ["Ice in Skerry Lead: open water.", "Ice on the Outer Bank: close pack."]
}

test "the Board doesn't know more of the ice on Voss's way home than the log tells" {
  [clear, packed] = [0, 3].map(level => {
    sail_blind(winter_of(0, [(:ice_astern, level)]), [:skerry_lead, :let_go])
  }) else panic("there are two winters")

  expect lines(clear) != lines(packed) or totals(clear) == totals(packed)
}

fn totals(voyage: Voyage) -> List<Int> {
  board.hear(voyage).trials.map(trial => trial.total_points())
}

// The Board, its officer and the cards are only given a Voyage, so this covers them all.
test "a voyage holds nothing of its winter that the log doesn't tell" (
  seed: u16,
  levels: [Level; 16],
  picks: [u8; 11],
) {
  var rng = random.new(seed)
  (drawn, real) = (plan.draw(edit rng), Winter { levels: levels.list() })
  for fact in Fact.all {
    for level in 0..=4 {
      var other = copy real
      other.levels[Int(fact)] = level
      var lived = Voyage(drawn, real), imagined = Voyage(drawn, other)
      for pick in picks {
        if lived.is_over() or imagined != lived { break }
        options = lived.options()
        order = options[Int(pick) % options.size]
        lived.obey(order, drawn, real)
        imagined.obey(order, drawn, other)
      }

      expect (lines(imagined) == lines(lived)) == (imagined == lived)
    }
  }
}

test "a leg's entry names the ice that it met" {
  for course in Course.all.filter(course => course.stage.is_leg) {
    for level in 0..=4 {
      expect scene(course, level).lower_ascii().contains(course.hinges_on.word(level))
    }
  }
}

fn freeze_up_lines(command: Command) -> List<Text> {
  told = lines(command.voyage).filter(line => line.text.starts_with("Freeze-up"))
  told.map(line => "{line.day}: {line.text}")
}

test "a report on the freeze-up keeps its words, but gives no last day that was ruled out before" {
  kind = sail(11, [
    "Take Skerry Lead",
    "Let her work herself free",
    "Take the Needle",
    "Shelter behind the point",
  ])
  expect freeze_up_lines(kind) == [
    "0: Freeze-up at Vesper: very late to late. Last day to enter: 21 to 23.",
    "6: Freeze-up at Vesper: very late to early. Last day to enter: 21 to 23.",
  ]
  hard = sail(150, ["Take the Outer Bank", "Hold your course", "Take the Needle", "Run before it"])
  expect freeze_up_lines(hard).last()
    == "9: Freeze-up at Vesper: late to very early. Last day to enter: 15."
}

test "a later report on the freeze-up leaves an earlier line as it was" {
  command = sail(4657, [
    "Take the Outer Bank",
    "Anchor until it lifts",
    "Take Widow’s Sound",
    "Let her work herself free",
    "Take the Anvil",
    "Stop and shore her up",
  ])
  expect freeze_up_lines(command) == [
    "0: Freeze-up at Vesper: on time to very early. Last day to enter: 15 to 19.",
    "8: Freeze-up at Vesper: on time to early. Last day to enter: 17 to 19.",
  ]
}

// The first and the last of the last days that none of these reports rules out.
fn days_allowed(frosts: [Report]) -> Text {
  var days = List<Int>()
  for level, day in [23, 21, 19, 17, 15] {
    if frosts.all(report => report.band.low <= level <= report.band.high) { days.insert(0, day) }
  }

  if days.size == 1 { "{days[0]}" } else { "{days[0]} to {days[days.size - 1]}" }
}

test "each last day in the log is what the reports up to it allow, and no line is ever rewritten" (
  number: Number,
  picks: [u8; 11],
) {
  command = play(number, picks)
  whole = lines(command.voyage)
  frosts = command.voyage.dossier.reports.filter(report => report.fact == :freeze_up)
  told = whole.filter(line => line.text.contains("Last day")).map(line => line.text)
  expect told == List.filled_by(3, i => {
    words = Fact.freeze_up.describe(frosts[i].band.low, frosts[i].band.high)
    "Freeze-up at Vesper: {words}. Last day to enter: {days_allowed(frosts[..i + 1])}."
  })

  for decision in command.decisions {
    so_far = lines(decision.voyage)
    expect whole.starts_with(so_far)

    // The newest agrees with the calendar.
    newest =
      so_far.last_where(line => line.text.contains("Last day"))?.text else panic("day 0 has one")
    calendar = known(:freeze_up, decision.voyage.dossier.band(:freeze_up))
    expect newest.ends_with("{calendar.replace("for Vesper", "to enter")}.")
  }
}

// The log and the orders on offer. The cards' odds are left out, since they're worked out from the
// reports on file, and would give away one that the log didn't tell.
fn reading(voyage: Voyage) -> List<Text> {
  var seen = lines(voyage).map(line => "{line.day} {line.text}")
  for order in voyage.options() { seen.push(orders.words(order)) }
  seen
}

// Gives every run of orders to these convoys, for as long as any two of them have read the same.
// A hearing is only given the voyage, so equal voyages get the same one. Returns how many pairs it
// compared.
fn compare_voyages(take commands: List<Command>) -> Int {
  var by_reading = Map<List<Text>, List<Command>>()
  for command in take commands {
    by_reading.get_or_insert(reading(command.voyage), []).push(command)
  }

  var compared = 0
  for _, alike in by_reading {
    first = alike[0].voyage
    if alike.size == 1 or first.is_over() { continue }
    for other in alike { expect other.voyage == first }
    compared += alike.size - 1
    for order in first.options() {
      var next = copy alike
      for edit command in next { expect command.give(order) }
      compared += compare_voyages(next)
    }
  }

  compared
}

test "any two of the game's voyages that have read the same get the same hearing" {
  set_time_limit(120s)
  expect compare_voyages(List.filled_by(9999, i => Command(i + 1))) > 0
}
