import ../support/voyages { sail_blind, winter_of }
import ./winter { Winter }

fn finding_on(order: Order, winter: Winter) -> Finding {
  voyage = sail_blind(winter, [:skerry_lead, :shore_up, :needle])
  rule_on(Decision { voyage, order }).finding
}

test "an order gets the same finding whether the real winter rewards it or not" {
  slack = winter_of(1, [(:pressure, 0)])
  crushing = winter_of(1, [(:pressure, 4)])
  expect finding_on(:follow(:abandon), slack) == :blunder
  expect finding_on(:follow(:abandon), crushing) == :blunder
  expect finding_on(:follow(:cut_out), slack) == :sound
  expect finding_on(:follow(:cut_out), crushing) == :sound
}

expect [0, 300, 301, 800, 801].map(finding_for) == [:sound, :sound, :doubtful, :doubtful, :blunder]

expect is_upheld([:doubtful, :sound, :doubtful])
expect not is_upheld([:doubtful, :doubtful, :doubtful])

expect is_cheered(Convoy { states: [:gone_home, :sound, :sound, :sound, :sound, :holed] })
expect not is_cheered(Convoy { states: [:gone_home, :sound, :sound, :sound, :sound, :sunk] })
expect not is_cheered(Convoy { lives_lost: 1 }) and not is_cheered(Convoy { is_frozen_out: true })
