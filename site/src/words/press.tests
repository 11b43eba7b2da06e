fn short_of(ships: Int) -> Convoy {
  var convoy = Convoy {}
  for i in 0..ships { convoy.states[i] = :sunk }
  convoy
}

test "the headline tells the worst of it" {
  expect [0, 1, 2].map(ships => headline(short_of(ships)))
    == ["Every Ship Safe at Vesper!", "Vesper Is Saved!", "Where Are the Other Ships?"]
  expect headline(Convoy { is_frozen_out: true }) == "Frozen In, a Mile from Port"
  expect headline(Convoy { is_frozen_out: true, lives_lost: 3 }) == "3 Dead in the Ice"
}

expect standfirst(short_of(1)).contains("statue")
  and standfirst(short_of(2)).contains("Windows broken")
