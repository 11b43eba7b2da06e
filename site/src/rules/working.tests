import ./command { Command, Number }
import ./convoy { Convoy }
import ./heads { Period }
import ./helpers { anvil_voyage, play, reckless_voyage, ruinous_voyage }
import ./voyage { Order }

// The working that a hearing opens with, and its rival's order.
fn opening(command: Command, turn: Int) -> (Order, Working) {
  ruling = verdict.rule_on(command.decisions[turn])
  rival = first_rival(ruling)
  (ruling.hearing.trials[rival].order, of(command.decisions[turn].voyage, ruling, rival))
}

// Sunk, holed, gone home, lives, days and frozen out.
fn gains(working: Working, period: Period) -> List<Int> {
  working.figures.filter(figure => figure.period == period).map(figure => figure.gain)
}

test "the Outer Bank loses by being frozen out, days later" {
  (rival, working) = opening(anvil_voyage(), 0)
  expect rival == :follow(:skerry_lead) and working.lead == -549
  expect gains(working, :this_stage) == [0, 150, 0, 0, -158, 0]
  expect gains(working, :later) == [270, -155, -20, -35, -1, -600]
}

test "of two rivals with one average, the first on the page is taken" {
  (rival, working) = opening(anvil_voyage(), 1)
  expect rival == :follow(:dead_slow) and working.lead == 586
  expect gains(working, :this_stage) == [0, 0, 0, 0, 100, 0]
  expect gains(working, :later) == [60, 5, 0, 75, -4, 350]
}

test "the last leg has no later, even for the aeroplane" {
  (rival, working) = opening(anvil_voyage(), 6)
  expect rival == :scout and working.lead == 1863
  expect gains(working, :this_stage) == [-810, 5, 0, -405, 173, 2900]
  expect gains(working, :later) == [0, 0, 0, 0, 0, 0]
}

test "a holed ship that sinks stops counting as holed" {
  (rival, working) = opening(anvil_voyage(), 3)
  expect rival == :follow(:work_free) and working.lead == -698
  expect gains(working, :this_stage) == [1230, -205, 0, 0, -176, 0]
  expect gains(working, :later) == [-270, 230, -100, 30, -37, -1400]
}

test "running before the gale loses there and then" {
  (_, working) = opening(reckless_voyage(), 3)
  expect working.lead == -1224
  expect gains(working, :this_stage) == [-720, -175, 0, -480, 165, 0]
  expect gains(working, :later) == [0, 10, 0, 0, -24, 0]
}

test "the aeroplane's stage includes the passage after it" {
  (rival, working) = opening(ruinous_voyage(), 0)
  expect rival == :follow(:outer_bank) and working.lead == -332
  expect gains(working, :this_stage) == [0, 60, 0, 0, -44, 0]
  expect gains(working, :later) == [240, -10, -40, -15, -23, -500]
}

// The six costs of a convoy, from the ticket's words.
fn costs(convoy: Convoy) -> List<Int> {
  [
    30 * convoy.count(:sunk),
    5 * convoy.count(:holed),
    20 * convoy.count(:gone_home),
    5 * convoy.lives_lost,
    convoy.day,
    if convoy.is_frozen_out { 50 } else { 0 },
  ]
}

// One rerun's twelve costs, with its stage found by counting entries.
fn rerun_costs(rerun: Voyage, turn: Int) -> List<Int> {
  then = costs(rerun.log[if rerun.log[turn].order == :scout { turn + 1 } else { turn }].after)
  then + List.filled_by(6, head => costs(rerun.convoy)[head] - then[head])
}

test "any hearing's figures are those of a plain count" (number: Number, picks: List<u8>, at: u8) {
  command = play(number, picks)
  turn = Int(at) % command.decisions.size
  ruling = verdict.rule_on(command.decisions[turn])
  for rival, trial in ruling.hearing.trials {
    var expected = List.filled(12, 0)
    for winter in 0..100 {
      for i, cost in rerun_costs(trial.voyages[winter], turn) { expected[i] += cost }
      for i, cost in rerun_costs(ruling.given_trial().voyages[winter], turn) { expected[i] -= cost }
    }

    working = of(command.decisions[turn].voyage, ruling, rival)
    expect gains(working, :this_stage) + gains(working, :later) == expected
    expect working.lead == expected.sum()
  }
}
