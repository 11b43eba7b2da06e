import ./command { Number }
import ./helpers { play, sail_blind, winter_of }

type Turn = Int where 0 <= it < 7

test "your orders would have written the same log in each of the hundred winters" (
  number: Number,
  picks: [u8; 11],
  turn: Turn,
) {
  decisions = play(number, picks).decisions
  lived = decisions[turn].voyage
  for winter in hear(lived).winters {
    var replay = Voyage(lived.plan, winter)
    for decision in decisions[..turn] { replay.obey(decision.order, winter) }
    expect replay == lived
  }
}

test "two real winters that sent the same reports get the same hearing" {
  kind = sail_blind(winter_of(0, [(:skerry_lead, 2)]), [:skerry_lead])
  cruel = sail_blind(winter_of(4, [(:skerry_lead, 2)]), [:skerry_lead])
  expect hear(kind) == hear(cruel)
}

test "the counts follow the odds of what the order hinges on" {
  // With no report on her hull, the Marten opens up and drowns five in 15 winters of a hundred.
  hearing = hear(sail_blind(winter_of(0), [:skerry_lead]))
  [kept, _, released] = hearing.trials else panic("the captain's stage has three courses")
  expect 14 <= kept.voyages.count(voyage => voyage.log[1].after.lives_lost == 5) <= 16
  expect released.order == :follow(:let_go) and released.counts()[Int(Outcome.all_through)] == 0
}
