// What the board says.
import ../rules/board { Trial }
import ../rules/convoy { Convoy }
import ../rules/heads { Head, Period }
import ../rules/verdict { Finding, Ruling, Title }
import ../rules/voyage { Order, Voyage }
import ../rules/winter { Fact, Level, last_open_day }
import ../rules/working { Working }
import ./log
import ./orders

// A total over the hundred winters, written as their average. Two decimals make it exact.
pub fn average(total: Int) -> Text {
  "{sign(total)}{total.abs() / 100}.{(total.abs() % 100).zero_pad(2)}"
}

// The same for a difference, which has a sign unless it's zero.
pub fn difference(total: Int) -> Text { "{if total > 0 { "+" } else { "" }}{average(total)}" }

pub fn reasons(ruling: Ruling) -> Text {
  if ruling.shortfall == 0 {
    return "No other order does better over the hundred winters."
  }

  (given, best) = (ruling.given_trial(), ruling.best_trial())
  gap = "“{orders.words(best.order)}” averages {average(ruling.shortfall)} points more"
  if ruling.finding == :sound { return "{gap}, which is too little to quarrel over." }
  (wins, losses) = (best.wins_over(given), given.wins_over(best))
  contest = "It beats your order in {winters(wins)}, and loses in {losses}"
  if wins > losses { "{gap}. {contest}." } else { "{gap}. {contest}, but by less." }
}

pub fn deciding(working: Working, rival: Order) -> Text {
  name = "“{orders.words(rival)}”"
  at = heads.deciding(working.figures) else return "Your order and {name} come out level."
  figure = working.figures[at]
  better = if working.lead > 0 { "Your order" } else { name }
  cause = "{head_words(figure.head)}, {period_words(figure.period)}"
  "{better} comes out ahead. Its biggest saving is on {cause}: {average(figure.gain.abs())}."
}

table head_words(head: Head) -> Str {
  :sunk       => "ships sunk"
  :holed      => "ships holed"
  :gone_home  => "ships gone home"
  :lives      => "lives lost"
  :days       => "days at sea"
  :frozen_out => "being frozen out"
}

table period_words(period: Period) -> Str {
  :this_stage => "at this stage"
  :later      => "later"
}

pub fn level_name(fact: Fact, level: Level) -> Text {
  word = fact.word(level)
  if fact == :freeze_up { "{word}, last day {last_open_day(level)}" } else { word }
}

pub fn hindsight(ruling: Ruling, real: Voyage, turn: Int) -> Text {
  tally = ruling.tally_against(real, turn)
  remark = if tally.better + tally.worse == 0 {
    "It would have cost the same in all hundred."
  } else {
    "That order went better in {tally.better} of the hundred, and worse in {tally.worse}."
  }

  "{log.entry_words(real.log[turn])} {remark}"
}

pub fn ending(convoy: Convoy) -> Text {
  earned = "{sign(convoy.points())}{convoy.points().abs().with_noun("point", "points")}"
  "{convoy.outcome().label.lower_ascii()}, day {convoy.day}, {earned}"
}

pub fn points(number: Int) -> Text { "{sign(number)}{number.abs()}" }

fn sign(number: Int) -> Str {
  if number < 0 { "−" } else { "" }
}

fn winters(count: Int) -> Text { count.with_noun("winter", "winters") }

pub fn summary(findings: [Finding]) -> Text {
  verdict_word = if verdict.is_upheld(findings) { "Upheld" } else { "Censured" }
  sound = findings.count(finding => finding == :sound)
  marks = verdict.black_marks(findings).with_noun("black mark", "black marks")
  "{verdict_word}. {sound} of {findings.size} orders sound, and {marks}."
}

pub table epitaph(title: Title) -> Str {
  :hero       => "You chose well, and the winter let it show. That happens less often than the statues suggest."
  :lucky_fool => "The town will name a street after you. The Board has seen the other hundred winters, and would rather not sail with you."
  :scapegoat  => "You chose well, and it went wrong anyway. The Board’s report will say so, and nobody will read it."
  :plain_fool => "The papers blame you, and for once they’re right, though they couldn’t tell you why."
}
