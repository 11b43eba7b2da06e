import ../support/voyages { blind_plan, play, sail, sail_blind, winter_of }
import ./command { Number }
import ./courses { Stage }

type Turn = Int where 0 <= it < 7

test "your orders would have written the same log in each of the hundred winters" (
  number: Number,
  picks: [u8; 11],
  turn: Turn,
) {
  decisions = play(number, picks).decisions
  lived = decisions[turn].voyage

  // A hearing's plans have no surveys for the past, so those come from the convoy's own plan.
  var rng = random.stream(number, 0)
  past = plan.draw(edit rng).stops[..lived.stages.size].list()
  hearing = hear(lived)
  for i, winter in hearing.winters {
    whole = Plan(past + hearing.plans[i].stops[past.size..])
    var replay = Voyage(whole, winter)
    for decision in decisions[..turn] { replay.obey(decision.order, whole, winter) }
    expect replay == lived
  }
}

test "two real winters that sent the same reports get the same hearing" {
  kind = sail_blind(winter_of(0, [(:skerry_lead, 2)]), [:skerry_lead])
  cruel = sail_blind(winter_of(4, [(:skerry_lead, 2)]), [:skerry_lead])
  expect hear(kind) == hear(cruel)
}

test "the counts follow the odds of what the order hinges on" {
  // With no report on her hull, the Marten opens up and drowns five in 15 winters of a hundred.
  hearing = hear(sail_blind(winter_of(0), [:skerry_lead]))
  [kept, _, released] = hearing.trials else panic("the captain's stage has three courses")
  expect 14 <= kept.voyages.count(voyage => voyage.log[1].after.lives_lost == 5) <= 16
  expect released.order == :follow(:let_go) and released.counts()[Int(Outcome.all_through)] == 0
}

test "an order's average and its wins count each winter once" {
  // After the aeroplane, the last leg takes 2 days by the strait and 4 by the road, in any winter.
  // It's day 7, so neither can be late.
  winter = winter_of(0)
  var voyage =
    sail_blind(winter, [:skerry_lead, :keep_station, :needle, :work_free, :anvil, :shelter])
  voyage.obey(:scout, blind_plan(), winter)
  [strait, road] = hear(voyage).trials else panic("the aeroplane has flown")
  expect strait.total_points() == 100 * (120 - 9) and road.total_points() == 100 * (120 - 11)
  expect strait.wins_over(road) == 100 and road.wins_over(strait) == 0 and road.wins_over(road) == 0
}

// These convoys meet the gale first.
fn after_the_gale(number: Number) -> Voyage {
  sail(number, ["Take the Outer Bank", "Run before it"]).voyage
}

test "convoys that have read the same get the same hearing, whatever they met later" {
  expect hear(sail(7231, []).voyage) == hear(sail(9953, []).voyage)
  expect hear(sail(927, []).voyage) == hear(sail(2053, []).voyage)
  expect hear(after_the_gale(7396)) == hear(after_the_gale(9634))
}

// The incidents that each winter's log tells of, which have to be the same under every option.
fn incidents_by_winter(hearing: Hearing) -> List<List<Stage>> {
  by_trial = hearing.trials.map(trial => trial.voyages.map(incidents_of))
  expect by_trial.all(incidents => incidents == by_trial[0])
  by_trial[0]
}

fn incidents_of(voyage: Voyage) -> List<Stage> {
  voyage.log.filter_map(entry => match entry.order {
    :follow(course) if not course.stage.is_leg => some(course.stage)
    else => none
  })
}

test "the reports that are still to come vary, in which arrive and in how vague they are" {
  trial = hear(after_the_gale(7396)).trials[0]

  // The fourth order ends at the Gannets, where Vesper always reports and each passage may.
  news = trial.voyages.map(voyage => voyage.log[3].news[1..].list())
  expect Set.of(news.map(reports => reports.map(report => report.fact))).size >= 3
  expect Set.of(news.map(reports => reports[0].band)).size > 3
}

test "on day 0, any incident may come first" {
  firsts = incidents_by_winter(hear(sail(7231, []).voyage)).map(incidents => incidents[0])
  expect Stage.all.filter(stage => firsts.has(stage)) == [:captain, :beset, :distress, :gale, :fog]
}

test "after a gale, Voss and one rescue are still to come, in either order" {
  met = Set.of(incidents_by_winter(hear(after_the_gale(7396))))
  expect met.size == 4
  for rescue in [Stage.beset, :distress] {
    expect met.has([:gale, :captain, rescue]) and met.has([:gale, rescue, :captain])
  }
}

test "when only the weather is to come, it's a gale about half the time, and otherwise fog" {
  command = sail(42, [
    "Take Skerry Lead",
    "Order him to keep station",
    "Take the Needle",
    "Go back and cut her out",
  ])
  met = incidents_by_winter(hear(command.voyage))
  gales = met.count(incidents => incidents == [:captain, :beset, :gale])
  fogs = met.count(incidents => incidents == [:captain, :beset, :fog])
  expect 35 <= gales <= 65 and gales + fogs == 100
}

test "a level that bears on nothing ahead has no say in a hearing" {
  // She came free in two days in both, with the pressure easing in one and steady in the other.
  given = ["Take Skerry Lead", "Go back and cut her out"]
  (one, other) = (sail(5716, given).voyage, sail(7479, given).voyage)
  expect one.log[1].level_met != other.log[1].level_met
  expect hear(one).trials.map(trial => trial.total_points())
    == hear(other).trials.map(trial => trial.total_points())
}
