// What it turned on: one order's lead over another, divided among the levels of each fact in doubt.
import fields
import ./board { Hearing, Trial, winter_count }
import ./reports { Band }
import ./voyage { Voyage }
import ./winter { Fact, Level }

// How an order fares against its rival in the winters that have one level. The gain is in
// hundredths of a point.
pub data Share { level: Level, winters: Int, wins: Int, losses: Int, gain: Int }
pub Share is fields.Fields

pub data Doubt { fact: Fact, shares: List<Share> }

// Whether the hearing has a hundred winters, which all agree with this voyage's reports.
pub spec fn is_hearing_of(hearing: Hearing, heard: Voyage) -> Bool {
  hearing.winters.size == 100 and every winter in hearing.winters { heard.dossier.fits(winter) }
}

pub fn of(heard: Voyage, hearing: Hearing, mine: Trial, rival: Trial) -> List<Doubt> {
  proved require is_hearing_of(hearing, heard)

  // It has the evidence that was still in doubt, each with the levels that the reports allowed.
  claim result.map(doubt => doubt.fact)
    == heard.evidence().filter(fact => not heard.dossier.band(fact).is_exact())
  claim every doubt in result {
    doubt.shares == shares(hearing, mine, rival, doubt.fact, heard.dossier.band(doubt.fact))
  }

  // No winter and no point is left out, or counted twice.
  claim every doubt in result {
    doubt.shares.sum(share => share.winters) == 100
      and doubt.shares.sum(share => share.gain) == mine.total_score() - rival.total_score()
  }

  facts = heard.evidence().filter(fact => not heard.dossier.band(fact).is_exact())
  facts.map(fact => {
    Doubt { fact, shares: shares(hearing, mine, rival, fact, heard.dossier.band(fact)) }
  })
}

// There's one for each level of the band, mildest first, even if no winter has it.
fn shares(hearing: Hearing, mine: Trial, rival: Trial, fact: Fact, band: Band) -> List<Share> {
  proved require hearing.winters.size == 100
  proved require every winter in hearing.winters { band.has(winter.levels[Int(fact)]) }
  claim result.sum(share => share.winters) == 100
  claim result.sum(share => share.gain) == mine.total_score() - rival.total_score()
  claim result.size == band.high - band.low + 1
  claim every i, share in result { share == share_of(hearing, mine, rival, fact, band.low + i) }

  var found = List<Share>()
  for level in band.low..=band.high {
    invariant found.sum(share => share.winters) == winters_below(hearing, fact, level, 100)
    invariant found.sum(share => share.gain) == gain_below(hearing, mine, rival, fact, level, 100)

    proof one_level_more(hearing, mine, rival, fact, level, 100)
    found.push(share_of(hearing, mine, rival, fact, level))
  }

  found
}

// These two cover those of the first `count` winters in which the fact is milder than `level`.
spec fn winters_below(hearing: Hearing, fact: Fact, level: Int, count: Int) -> Int {
  require 0 <= count <= 100 and hearing.winters.size == 100

  range_list(0, count).count(i => hearing.winters[i].levels[Int(fact)] < level)
}

spec fn gain_below(
  hearing: Hearing,
  mine: Trial,
  rival: Trial,
  fact: Fact,
  level: Int,
  count: Int,
) -> Int {
  require 0 <= count <= 100 and hearing.winters.size == 100

  range_list(0, count).sum(i => if hearing.winters[i].levels[Int(fact)] < level {
    mine.score_in(i) - rival.score_in(i)
  } else {
    0
  })
}

proof fn one_level_more(
  hearing: Hearing,
  mine: Trial,
  rival: Trial,
  fact: Fact,
  level: Int,
  count: Int,
) {
  require 0 <= count <= 100 and hearing.winters.size == 100

  spec among = range_list(0, count).filter(i => hearing.winters[i].levels[Int(fact)] == level)
  claim winters_below(hearing, fact, level + 1, count)
    == winters_below(hearing, fact, level, count) + among.size
  claim gain_below(hearing, mine, rival, fact, level + 1, count)
    == gain_below(hearing, mine, rival, fact, level, count)
      + among.sum(i => mine.score_in(i) - rival.score_in(i))

  if count > 0 { one_level_more(hearing, mine, rival, fact, level, count - 1) }
}

fn share_of(hearing: Hearing, mine: Trial, rival: Trial, fact: Fact, level: Level) -> Share {
  proved require hearing.winters.size == 100

  spec among = range_list(0, 100).filter(i => hearing.winters[i].levels[Int(fact)] == level)
  claim result.level == level and result.winters == among.size
  claim result.wins == among.count(i => mine.score_in(i) > rival.score_in(i))
  claim result.losses == among.count(i => mine.score_in(i) < rival.score_in(i))
  claim result.gain == among.sum(i => mine.score_in(i) - rival.score_in(i))

  gains = winters_with(hearing, fact, level)
    .map(i => mine.voyages[i].convoy.points() - rival.voyages[i].convoy.points())
  Share {
    level,
    winters: gains.size,
    wins: gains.count(gain => gain > 0),
    losses: gains.count(gain => gain < 0),
    gain: gains.sum(),
  }
}

// The positions of the hearing's winters in which this fact has this level, in order.
pub fn winters_with(hearing: Hearing, fact: Fact, level: Level) -> List<Int> {
  claim result == range_list(0, 100).filter(i => hearing.winters[i].levels[Int(fact)] == level)

  List.filled_by(winter_count, i => i).filter(i => hearing.winters[i].level(fact) == level)
}
