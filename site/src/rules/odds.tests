import ../support/voyages { winter_of }
import ./reports { Survey }

fn dossier_of(winter: Winter, facts: [Fact], middle: Band) -> Dossier {
  var dossier = Dossier()
  dossier.consult(facts.map(fact => Survey { fact, sight: :rough(middle) }), winter)
  dossier
}

fn bad_ice_twice() -> Dossier {
  dossier_of(winter_of(4), [:needle, :anvil], Band { low: 3, high: 4 })
}

fn share(winters: [Winter], fact: Fact, level: Level) -> F64 {
  F64(winters.count(winter => winter.level(fact) == level)) / F64(winters.size)
}

test "bad ice in two passages makes ridges likelier in a third, but not a hurricane" {
  // The seasons weigh 0.19², 0.37² and 0.59², and give ridges 0.06, 0.15 and 0.30 of the time.
  ridges = (0.0361 * 0.06 + 0.1369 * 0.15 + 0.3481 * 0.30) / 0.5211
  expect (chances(bad_ice_twice(), :gannet_reach)[4] - ridges).abs() < 1e-9
  expect (chances(bad_ice_twice(), :wind)[4] - 0.15).abs() < 1e-9
  expect chances(bad_ice_twice(), :needle)[..3] == [0.0, 0.0, 0.0]
}

test "imagined winters match those that are left when any that don't fit are thrown away" {
  var rng = random.new(1)
  dossier = bad_ice_twice()
  kept = imagine(Dossier(), 30_000, edit rng).filter(winter => dossier.fits(winter))
  imagined = imagine(dossier, 5000, edit rng)
  for fact in Fact.all {
    for level in 0..=worst_level {
      expect (share(imagined, fact, level) - share(kept, fact, level)).abs() < 0.025
      expect (share(imagined, fact, level) - chances(dossier, fact)[level]).abs() < 0.015
    }
  }
}

test "a hundred winters keep close to the odds" (seed: u16) {
  var rng = random.new(seed)
  winters = imagine(Dossier(), 100, edit rng)
  expect 14 <= winters.count(winter => winter.level(:wind) == 4) <= 16
}

test "two facts go together only as far as the season ties them" {
  // A fact that follows the season is at level 3 or 4 with these chances. Any other always has
  // 0.37.
  by_season = [0.19, 0.37, 0.59]
  var rng = random.new(1)
  winters = imagine(Dossier(), 20_000, edit rng)
  for i, one in Fact.all {
    for other in Fact.all[..i] {
      chance = by_season.sum(tied => {
        (if one.follows_season { tied } else { 0.37 })
          * (if other.follows_season { tied } else { 0.37 }) / 3.0
      })

      both = winters.count(winter => winter.level(one) >= 3 and winter.level(other) >= 3)
      expect (F64(both) / 20_000.0 - chance).abs() < 0.01
    }
  }
}
