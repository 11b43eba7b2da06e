import ../support/voyages { reckless_voyage }

test "nobody judges a voyage that's still at sea" {
  var session = Session(Command(7))
  session.show(:bridge)
  expect session.give(:follow(:skerry_lead))
  for screen in [Screen.newspaper, :inquiry, :judgment] { session.show(screen) }
  expect session.screen == :bridge and session.rulings.is_empty() and session.honor() is none
}

test "the Board sits when it's needed, and the title is earned at the verdict" {
  var session = Session(reckless_voyage())
  session.show(:newspaper)
  expect session.rulings.is_empty()
  session.show(:inquiry)
  expect session.findings() == [:sound, :sound, :sound, :blunder, :sound, :sound, :sound]
  expect session.honor() is none and not session.give(:scout)
  session.show(:judgment)
  expect session.honor() == Honor { number: 11, title: :lucky_fool }
}
