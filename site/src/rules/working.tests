import ../support/voyages { anvil_voyage, play, reckless_voyage, ruinous_voyage, sail }
import ./board
import ./command { Command, Number }
import ./convoy { Convoy }
import ./heads { Period }
import ./voyage { Order }
import ./winter { Fact }

// The working that a hearing opens with, and its rival's order.
fn opening(command: Command, turn: Int) -> (Order, Working) {
  ruling = verdict.rule_on(command.decisions[turn])
  rival = first_rival(ruling)
  (ruling.hearing.trials[rival].order, of(command.decisions[turn].voyage, ruling, rival))
}

// Sunk, holed, gone home, lives, days and frozen out.
fn gains(working: Working, period: Period) -> List<Int> {
  working.figures.filter(figure => figure.period == period).map(figure => figure.gain)
}

test "the Outer Bank loses by being frozen out, days later" {
  (rival, working) = opening(anvil_voyage(), 0)
  expect rival == :follow(:skerry_lead) and working.lead == -549
  expect gains(working, :this_stage) == [0, 150, 0, 0, -158, 0]
  expect gains(working, :later) == [270, -155, -20, -35, -1, -600]
}

test "of two rivals with one average, the first on the page is taken" {
  (rival, working) = opening(anvil_voyage(), 1)
  expect rival == :follow(:dead_slow) and working.lead == 586
  expect gains(working, :this_stage) == [0, 0, 0, 0, 100, 0]
  expect gains(working, :later) == [60, 5, 0, 75, -4, 350]
}

test "the last leg has no later, even for the aeroplane" {
  (rival, working) = opening(anvil_voyage(), 6)
  expect rival == :scout and working.lead == 1863
  expect gains(working, :this_stage) == [-810, 5, 0, -405, 173, 2900]
  expect gains(working, :later) == [0, 0, 0, 0, 0, 0]
}

test "a holed ship that sinks stops counting as holed" {
  (rival, working) = opening(anvil_voyage(), 3)
  expect rival == :follow(:work_free) and working.lead == -698
  expect gains(working, :this_stage) == [1230, -205, 0, 0, -176, 0]
  expect gains(working, :later) == [-270, 230, -100, 30, -37, -1400]
}

test "running before the gale loses there and then" {
  (_, working) = opening(reckless_voyage(), 3)
  expect working.lead == -1224
  expect gains(working, :this_stage) == [-720, -175, 0, -480, 165, 0]
  expect gains(working, :later) == [0, 10, 0, 0, -24, 0]
}

test "the aeroplane's stage includes the passage after it" {
  (rival, working) = opening(ruinous_voyage(), 0)
  expect rival == :follow(:outer_bank) and working.lead == -332
  expect gains(working, :this_stage) == [0, 60, 0, 0, -44, 0]
  expect gains(working, :later) == [240, -10, -40, -15, -23, -500]
}

// Each level in doubt, with its winters, wins, losses and share.
fn levels(working: Working) -> List<Text> {
  working.doubts.flat_map(doubt => doubt.shares.map(share => {
    "{doubt.fact.name} {share.level}: {share.winters} {share.wins} {share.losses} {share.gain}"
  }))
}

test "each fact in doubt divides the lead among its levels, and one that was known is left out" {
  expect levels(opening(anvil_voyage(), 0).1) == [
    "skerry_lead 0: 15 1 14 -243",
    "skerry_lead 1: 23 3 17 -282",
    "skerry_lead 2: 32 5 24 -144",
    "skerry_lead 3: 30 17 6 120",
    "outer_bank 2: 50 12 27 -174",
    "outer_bank 3: 50 14 34 -375",
  ]
  expect levels(opening(reckless_voyage(), 3).1) == [
    "wind 2: 41 41 0 82",
    "wind 3: 35 0 34 -154",
    "wind 4: 24 0 24 -1152",
    "freeze_up 0: 47 17 29 -623",
    "freeze_up 1: 53 24 29 -601",
  ]
}

test "nothing is in doubt once the reports are exact" {
  expect opening(anvil_voyage(), 1).1.doubts.is_empty()
  expect opening(ruinous_voyage(), 1).1.doubts.is_empty()
}

// No level is under 6% likely, so the Board's own winters hardly ever miss one.
test "a level that the reports allowed is listed even if no winter has it" {
  decision = anvil_voyage().decisions[0]
  var hearing = board.hear(decision.voyage)
  for edit drawn in hearing.winters { drawn.levels[Int(Fact.outer_bank)] = 3 }
  found = doubts.of(decision.voyage, hearing, hearing.trials[1], hearing.trials[0])
  expect found[1].shares.map(share => (share.level, share.winters, share.gain))
    == [(2, 0, 0), (3, 100, -549)]
}

test "two convoys that open alike get the same working" {
  expect opening(sail(9953, ["Take the Outer Bank"]), 0) == opening(anvil_voyage(), 0)
}

test "any hearing's levels are those of a plain count" (number: Number, picks: List<u8>, at: u8) {
  decisions = play(number, picks).decisions
  decision = decisions[Int(at) % decisions.size]
  ruling = verdict.rule_on(decision)
  for rival, trial in ruling.hearing.trials {
    var expected = List<Text>()
    for fact in decision.voyage.facts_at_hand() + [Fact.freeze_up] {
      band = decision.voyage.dossier.band(fact)
      if band.low == band.high { continue }
      for level in band.low..=band.high {
        var winters = 0, wins = 0, losses = 0, share = 0
        for i, drawn in ruling.hearing.winters {
          if drawn.level(fact) != level { continue }
          gain = costs(trial.voyages[i].convoy).sum()
            - costs(ruling.given_trial().voyages[i].convoy).sum()
          winters += 1
          share += gain
          if gain > 0 { wins += 1 }
          if gain < 0 { losses += 1 }
        }

        expected.push("{fact.name} {level}: {winters} {wins} {losses} {share}")
      }
    }

    expect levels(of(decision.voyage, ruling, rival)) == expected
  }
}

// The six costs of a convoy, at the prices that README.md gives. They're written out again
// so that a slip in Head is caught.
fn costs(convoy: Convoy) -> List<Int> {
  [
    30 * convoy.count(:sunk),
    5 * convoy.count(:holed),
    20 * convoy.count(:gone_home),
    5 * convoy.lives_lost,
    convoy.day,
    if convoy.is_frozen_out { 50 } else { 0 },
  ]
}

// One rerun's twelve costs, with its stage found by counting entries.
fn rerun_costs(rerun: Voyage, turn: Int) -> List<Int> {
  then = costs(rerun.log[if rerun.log[turn].order == :scout { turn + 1 } else { turn }].after)
  then + List.filled_by(6, head => costs(rerun.convoy)[head] - then[head])
}

test "any hearing's figures are those of a plain count" (number: Number, picks: List<u8>, at: u8) {
  command = play(number, picks)
  turn = Int(at) % command.decisions.size
  ruling = verdict.rule_on(command.decisions[turn])
  for rival, trial in ruling.hearing.trials {
    var expected = List.filled(12, 0)
    for winter in 0..100 {
      for i, cost in rerun_costs(trial.voyages[winter], turn) { expected[i] += cost }
      for i, cost in rerun_costs(ruling.given_trial().voyages[winter], turn) { expected[i] -= cost }
    }

    working = of(command.decisions[turn].voyage, ruling, rival)
    expect gains(working, :this_stage) + gains(working, :later) == expected
    expect working.lead == expected.sum()
  }
}
