fn stages_of(plan: Plan) -> List<Stage> { plan.stops.map(stop => stop.stage) }

// The share of the plans that have each route, each survey at each stop ahead, and each number of
// surveys there.
fn shares(plans: [Plan], stops_reached: Int) -> Map<Text, F64> {
  var found = Map<Text, F64>()
  for plan in plans {
    var features = [stages_of(plan).map(stage => stage.name).join(" ")].list()
    for i in stops_reached..stop_count {
      surveys = plan.stops[i].surveys
      features.push("{i}: {surveys.size} surveys")
      for survey in surveys {
        :rough(band) = survey.sight else panic("a plan's surveys are rough")
        features.push("{i}: {survey.fact.name} {band.low} to {band.high}")
      }
    }

    for feature in features { found.get_or_insert(feature, 0.0) += 1.0 / F64(plans.size) }
  }

  found
}

test "imagined plans match the real ones that are left when any that don't fit are thrown away" {
  set_time_limit(120s)
  var rng = random.new(1)
  route = route_with(:fog, :captain, :distress)
  for stops_reached in 1..=stop_count {
    reached = route[..stops_reached]
    var kept = List<Plan>()
    while kept.size < 4000 {
      plan = draw(edit rng)
      if stages_of(plan).starts_with(reached) { kept.push(plan) }
    }

    real = shares(kept, stops_reached)
    imagined = shares(imagine(reached, 4000, edit rng), stops_reached)
    expect imagined.keys().sorted() == real.keys().sorted()
    for feature, share in real { expect (imagined[feature] - share).abs() < 0.03 }
  }
}

test "a hundred plans keep close to the odds" (seed: u16) {
  var rng = random.new(seed)
  routes = imagine([:skerries], 100, edit rng).map(stages_of)
  expect Set.of(routes).size == 24
  for route in routes { expect 4 <= routes.count(other => other == route) <= 5 }
}

expect List.filled_by(stop_count + 1, legs_from) == [4, 3, 3, 2, 2, 1, 1, 0]
