fn nipped(times: Int) -> Convoy {
  var convoy = Convoy {}
  for _ in 0..times {
    convoy.suffer(Effect { days: 2, blow: :nip }, convoy.weakest())
  }

  convoy
}

test "the first nip holes the last ship, the second sinks her, and the third holes the next" {
  expect nipped(1).states == [:sound, :sound, :sound, :sound, :sound, :holed]
  expect nipped(2).states == [:sound, :sound, :sound, :sound, :sound, :sunk]
  expect nipped(3).states == [:sound, :sound, :sound, :sound, :holed, :sunk]
}

test "a holed ship is the weakest, wherever she sails" {
  expect Convoy { states: [:holed, :sound, :sound, :sound, :sound, :sound] }.weakest() == :marten
}

test "a blow costs no lives once there's no ship to strike" {
  var convoy = nipped(12)
  convoy.suffer(Effect { days: 1, blow: :sink, lives: 4 }, convoy.weakest())
  expect convoy.lives_lost == 0 and convoy.day == 25
}

test "the scale adds up" {
  convoy = Convoy {
    states: [:gone_home, :sound, :sound, :sound, :holed, :sunk],
    day: 19,
    lives_lost: 2,
    is_frozen_out: true,
  }

  expect convoy.points() == 60 + 15 - 10 - 10 - 19 - 50
}

expect nipped(1).outcome() == :all_through
expect nipped(2).outcome() == :ships_short
expect Convoy { ..nipped(2), is_frozen_out: true }.outcome() == :frozen_out
expect Convoy { is_frozen_out: true, lives_lost: 1 }.outcome() == :lives_lost
