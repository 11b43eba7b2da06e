// Reports are all that the commander ever learns about the winter. They may be vague, but they're
// never false.
import ./winter { Fact, Level, Winter, last_open_day, worst_level }

pub data Band { low: Level, high: Level } where low <= high

pub const any_level = Band { low: 0, high: worst_level }

pub fn Band.has(self, level: Int) -> Bool { @low <= level <= @high }

pub fn Band.is_exact(self) -> Bool { @low == @high }

// The levels that both bands allow.
pub fn Band.narrowed_by(self, other: Band) -> Band {
  require @low <= other.high and other.low <= @high
  claim every level: Level { result.has(level) == (@has(level) and other.has(level)) }

  Band { low: max(@low, other.low), high: min(@high, other.high) }
}

// The range in which the last day for Vesper lies.
pub data LastDays { earliest: Int, latest: Int }

// A higher level of the freeze-up shuts the harbor earlier.
pub fn last_days(freeze_up: Band) -> LastDays {
  claim every level: Level {
    freeze_up.has(level) == (result.earliest <= last_open_day(level) <= result.latest)
  }

  LastDays { earliest: last_open_day(freeze_up.high), latest: last_open_day(freeze_up.low) }
}

pub data Report { fact: Fact, band: Band }

pub fn Report.is_true_of(self, winter: Winter) -> Bool {
  claim result == (@band.low <= winter.levels[Int(@fact)] <= @band.high)

  @band.has(winter.level(@fact))
}

// A rough look only tells whether the level is below its band, in it or above it.
pub type Sight = exact | rough(Band)

// A survey is a question that's put to the winter. It's chosen without seeing the winter, so the
// vagueness of its answer gives nothing away.
pub data Survey { fact: Fact, sight: Sight = :exact }

pub fn Survey.answer(self, winter: Winter) -> Report {
  claim result.fact == @fact and result.is_true_of(winter)
  claim if @sight is :exact { result.band.is_exact() }

  level = winter.level(@fact)
  band = match @sight {
    :exact => Band { low: level, high: level }
    :rough(middle) if level < middle.low => Band { low: 0, high: middle.low - 1 }
    :rough(middle) if level > middle.high => Band { low: middle.high + 1, high: worst_level }
    :rough(middle) => middle
  }

  Report { fact: @fact, band }
}

// A report tells no more than it says: every winter that agrees with it would have sent it.
pub proof fn report_hides_the_rest(survey: Survey, real: Winter, other: Winter) {
  claim if survey.answer(real).is_true_of(other) { survey.answer(other) == survey.answer(real) }
}

// All the reports that have come in so far, oldest first.
pub type Dossier { pub readonly reports: List<Report> }
  // No two reports contradict each other, so there's always a winter that fits them all.
  claim every a in @reports {
    every b in @reports { a.fact != b.fact or a.band.low <= b.band.high }
  }

pub fn Dossier.new() -> Dossier {
  claim result.reports.is_empty()

  Dossier { reports: [] }
}

pub fn Dossier.fits(self, winter: Winter) -> Bool {
  claim result == every report in @reports { report.is_true_of(winter) }

  @reports.all(report => report.is_true_of(winter))
}

pub fn Dossier.consult(edit self, surveys: [Survey], winter: Winter) {
  proved require @fits(winter)
  claim @fits(winter)
  claim @reports == old @reports + surveys.map(survey => survey.answer(winter))

  @reports.append(surveys.map(survey => survey.answer(winter)))
}

// The levels of a fact that no report has ruled out.
pub fn Dossier.band(self, fact: Fact) -> Band {
  claim every level: Level {
    result.has(level) == every report in @reports { report.fact != fact or report.band.has(level) }
  }

  var low: Level = 0, high: Level = worst_level
  for report in @reports {
    if report.fact == fact {
      low = max(low, report.band.low)
      high = min(high, report.band.high)
    }
  }

  Band { low, high }
}
