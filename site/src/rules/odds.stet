// How likely each winter is, given the reports, and how to draw winters at those odds.
import random { Rng }
import ./reports { Band, Dossier }
import ./winter { Fact, Level, Winter, worst_level }

// The chance of each level, for a fact that follows the season. The seasons are equally likely.
table Season | chances: [F64; 5] {
  mild       | [0.30, 0.29, 0.22, 0.13, 0.06]
  ordinary   | [0.15, 0.22, 0.26, 0.22, 0.15]
  hard       | [0.06, 0.13, 0.22, 0.29, 0.30]
}

// A level's chance in this season before any report, or zero if the band rules it out.
fn weight(season: Season, fact: Fact, band: Band, level: Level) -> F64 {
  if not band.has(level) { return 0.0 }
  if fact.follows_season { season.chances[level] } else { Season.ordinary.chances[level] }
}

fn band_weight(season: Season, fact: Fact, band: Band) -> F64 {
  var total = 0.0
  for level in band.low..=band.high { total += weight(season, fact, band, level) }
  total
}

// The chance of each season, by Bayes' rule.
fn season_chances(dossier: Dossier) -> List<F64> {
  var weights = List.filled(Season.all.size, 1.0)
  for fact in Fact.all {
    band = dossier.band(fact)
    for i, season in Season.all { weights[i] *= band_weight(season, fact, band) }
  }

  total = weights.sum()
  weights.map(part => part / total)
}

// The chance of each level of a fact, given all the reports.
pub fn chances(dossier: Dossier, fact: Fact) -> List<F64> {
  band = dossier.band(fact)
  var by_level = List.filled(worst_level + 1, 0.0)
  for i, chance in season_chances(dossier) {
    season = Season.all[i]
    share = chance / band_weight(season, fact, band)
    for level in band.low..=band.high {
      by_level[level] += share * weight(season, fact, band, level)
    }
  }

  by_level
}

// Draws winters that fit the reports. It isn't told the real winter, so it can't favor it.
pub fn imagine(dossier: Dossier, count: Size, edit rng: Rng) -> List<Winter> {
  claim result.size == count
  claim every winter in result { dossier.fits(winter) }

  seasons = season_chances(dossier)
  season_tickets = tickets(count, edit rng)
  var level_tickets = List<List<F64>>()
  for _ in Fact.all { level_tickets.push(tickets(count, edit rng)) }

  List.filled_by(count, i => {
    season = pick_season(seasons, season_tickets[i])
    pick_winter(dossier, season, level_tickets.map(column => column[i]))
  })
}

// Numbers from 0 to 1 in a random order, one from each of `count` equal slices. Spreading them
// evenly keeps a hundred winters closer to the true odds than a hundred plain draws would be.
fn tickets(count: Size, edit rng: Rng) -> List<F64> {
  var drawn = List<F64>()
  for slice in 0..count { drawn.push((F64(slice) + rng.float()) / F64(count)) }
  rng.shuffle(edit drawn)
  drawn
}

fn pick_season(season_odds: [F64], ticket: F64) -> Season {
  if ticket < season_odds[0] { return :mild }
  if ticket < season_odds[0] + season_odds[1] { :ordinary } else { :hard }
}

fn pick_winter(dossier: Dossier, season: Season, ticket_by_fact: [F64]) -> Winter {
  claim dossier.fits(result)

  levels =
    Fact.all.map(fact => pick_level(season, fact, dossier.band(fact), ticket_by_fact[Int(fact)]))
  Winter { levels }
}

fn pick_level(season: Season, fact: Fact, band: Band, ticket: F64) -> Level {
  claim band.has(result)

  var left = ticket * band_weight(season, fact, band)
  for level in band.low..band.high {
    left -= weight(season, fact, band, level)
    if left < 0.0 { return level }
  }

  band.high
}
