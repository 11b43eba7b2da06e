import ../support/voyages { winter_of }

fn rough(low: Level, high: Level) -> Survey {
  Survey { fact: :needle, sight: :rough(Band { low, high }) }
}

test "a rough survey tells below, within or above" {
  expect rough(2, 3).answer(winter_of(1)).band == Band { low: 0, high: 1 }
  expect rough(2, 3).answer(winter_of(2)).band == Band { low: 2, high: 3 }
  expect rough(2, 3).answer(winter_of(4)).band == Band { low: 4, high: 4 }
}

test "two reports on one fact narrow it, and leave the others open" {
  var dossier = Dossier()
  dossier.consult([rough(0, 2), rough(1, 4)], winter_of(2))
  expect dossier.band(:needle) == Band { low: 1, high: 2 }
  expect dossier.band(:anvil) == any_level
  expect dossier.fits(winter_of(1))
  expect not dossier.fits(winter_of(0)) and not dossier.fits(winter_of(3))
}
