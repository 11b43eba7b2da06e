import ./command { Number }
import ./helpers { play, sail_blind, winter_of }

type Turn = Int where 0 <= it < 7

test "your orders would have written the same log in each of the hundred winters" (
  number: Number,
  picks: [u8; 11],
  turn: Turn,
) {
  decisions = play(number, picks).decisions
  lived = decisions[turn].voyage
  for winter in hear(lived).winters {
    var replay = Voyage(lived.plan, winter)
    for decision in decisions[..turn] { replay.obey(decision.order, winter) }
    expect replay == lived
  }
}

test "two real winters that sent the same reports get the same hearing" {
  kind = sail_blind(winter_of(0, [(:skerry_lead, 2)]), [:skerry_lead])
  cruel = sail_blind(winter_of(4, [(:skerry_lead, 2)]), [:skerry_lead])
  expect hear(kind) == hear(cruel)
}

test "the counts follow the odds of what the order hinges on" {
  // With no report on her hull, the Marten opens up and drowns five in 15 winters of a hundred.
  hearing = hear(sail_blind(winter_of(0), [:skerry_lead]))
  [kept, _, released] = hearing.trials else panic("the captain's stage has three courses")
  expect 14 <= kept.voyages.count(voyage => voyage.log[1].after.lives_lost == 5) <= 16
  expect released.order == :follow(:let_go) and released.counts()[Int(Outcome.all_through)] == 0
}

test "an order's average and its wins count each winter once" {
  // After the aeroplane, the last leg takes 2 days by the strait and 4 by the road, in any winter.
  // It's day 7, so neither can be late.
  winter = winter_of(0)
  var voyage =
    sail_blind(winter, [:skerry_lead, :keep_station, :needle, :work_free, :anvil, :shelter])
  voyage.obey(:scout, winter)
  [strait, road] = hear(voyage).trials else panic("the aeroplane has flown")
  expect strait.total_points() == 100 * (120 - 9) and road.total_points() == 100 * (120 - 11)
  expect strait.wins_over(road) == 100 and road.wins_over(strait) == 0 and road.wins_over(road) == 0
}
