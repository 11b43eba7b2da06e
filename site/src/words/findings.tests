import ../rules/command { Command, Number }
import ../support/voyages { anvil_voyage, play, reckless_voyage, sail }

expect [9767, 305, 0, -7, -9100].map(average) == ["97.67", "3.05", "0.00", "−0.07", "−91.00"]
expect [586, 1, 0, -1, -1400].map(difference) == ["+5.86", "+0.01", "0.00", "−0.01", "−14.00"]

// The Board's words on one order, in a voyage that always takes the first option.
fn remarks(number: Number, turn: Int) -> (Text, Text) {
  sailed = play(number, [])
  ruling = verdict.rule_on(sailed.decisions[turn])
  (reasons(ruling), hindsight(ruling, sailed.voyage, turn))
}

test "the reasons fit the finding, and own up when the best order loses more often" {
  expect remarks(11, 4).0 == "No other order does better over the hundred winters."
  expect remarks(7, 1).0
    == "“Stop and shore her up” averages 0.41 points more, which is too little to quarrel over."
  expect remarks(7, 3).0
    == "“Send a sledge party” averages 5.94 points more. It beats your order in 65 winters, and loses in 32."
  expect remarks(7, 2).0
    .ends_with("It beats your order in 43 winters, and loses in 53, but by less.")
}

test "the remark on the real winter tells good luck, bad luck and none" {
  expect remarks(7, 5).1.ends_with("That order went better in 0 of the hundred, and worse in 41.")
  expect remarks(7, 4).1.ends_with("That order went better in 65 of the hundred, and worse in 0.")
  expect remarks(11, 4).1.ends_with("It would have cost the same in all hundred.")
}

test "an ending counts one point in the singular" {
  sunk = Convoy { states: [:sound, :sound, :sound, :sunk, :sunk, :sunk], lives_lost: 2 }
  expect [18, 19, 20, 21, 22].map(day => ending(Convoy { ..sunk, day })) == [
    "lives lost, day 18, 2 points",
    "lives lost, day 19, 1 point",
    "lives lost, day 20, 0 points",
    "lives lost, day 21, −1 point",
    "lives lost, day 22, −2 points",
  ]
}

fn deciding_in(command: Command, turn: Int) -> Text {
  ruling = verdict.rule_on(command.decisions[turn])
  rival = working.first_rival(ruling)
  shown = working.of(command.decisions[turn].voyage, ruling, rival)
  deciding(shown, ruling.hearing.trials[rival].order)
}

test "a sentence names the figure that most favours the better order" {
  expect deciding_in(anvil_voyage(), 3)
    == "“Let her work herself free” comes out ahead. Its biggest saving is on being frozen out, later: 14.00."
  expect deciding_in(anvil_voyage(), 6)
    == "Your order comes out ahead. Its biggest saving is on being frozen out, at this stage: 29.00."
  expect deciding_in(reckless_voyage(), 3)
    == "“Shelter behind the point” comes out ahead. Its biggest saving is on ships sunk, at this stage: 7.20."
}

test "with no lead, the two orders come out level" {
  slowed = sail(7231, ["Take the Outer Bank", "Go dead slow"]).decisions[1]
  expect deciding(working.of(slowed.voyage, verdict.rule_on(slowed), 2), :follow(:anchor))
    == "Your order and “Anchor until it lifts” come out level."
}
