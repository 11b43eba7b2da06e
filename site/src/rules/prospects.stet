// What the commander can foresee of a course: the chance and the cost of each level.
import ./convoy { Cost }
import ./courses { Course }
import ./odds
import ./voyage { Voyage }
import ./winter { Level }

pub data Prospect { key level: Level, is_possible: Bool, percent: Int, cost: Cost }

pub fn of(voyage: Voyage, course: Course) -> List<Prospect> {
  band = voyage.dossier.band(course.hinges_on)
  chances = odds.chances(voyage.dossier, course.hinges_on)
  List.filled_by(chances.size, level => Prospect {
    level,
    is_possible: band.has(level),
    // Rounding the running total makes the percentages add up to a hundred.
    percent: percent(chances[..level + 1].sum()) - percent(chances[..level].sum()),
    cost: convoy.cost(voyage.convoy, course.result(voyage.convoy, level)),
  })
}

fn percent(chance: F64) -> Int { (chance * 100.0).round().to_int_clamped(0, 100) }
