import ../support/voyages { play }

test "a saved voyage comes back the same" (number: Number, picks: [u8; 11]) {
  command = play(number, picks)
  expect json.decode<SavedVoyage>(json.encode(of(command, false))).replay() == command
}

test "a replay stops at an order that couldn't have been given" {
  edited = SavedVoyage { number: 7, orders: [:scout, :scout, :follow(:skerry_lead)] }
  expect of(edited.replay(), false).orders == [:scout]
}
