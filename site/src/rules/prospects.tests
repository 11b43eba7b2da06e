import ../support/voyages { play }
import ./command { Number }

test "what a course costs was among its prospects, which add up to a hundred" (
  number: Number,
  picks: [u8; 11],
) {
  command = play(number, picks)
  for i, entry in command.voyage.log {
    :follow(course) = entry.order else continue
    foreseen = of(command.decisions[i].voyage, course)
    met = foreseen[entry.level_met else panic("a course meets a level")]
    expect met.is_possible and met.percent > 0 and met.cost == entry.cost()
    expect foreseen.filter(prospect => prospect.is_possible).sum(prospect => prospect.percent)
      == 100
  }
}
