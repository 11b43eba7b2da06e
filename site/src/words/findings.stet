// What the board says.
import ../rules/board { Trial }
import ../rules/verdict { Ruling }
import ./orders

// A total over the hundred winters, written as their average. Two decimals make it exact.
pub fn average(total: Int) -> Text {
  sign = if total < 0 { "−" } else { "" }
  "{sign}{total.abs() / 100}.{(total.abs() % 100).zero_pad(2)}"
}

pub fn reasons(ruling: Ruling) -> Text {
  if ruling.shortfall == 0 {
    return "No other order does better over the hundred winters."
  }

  (given, best) = (ruling.given_trial(), ruling.best_trial())
  gap = "“{orders.command(best.order)}” averages {average(ruling.shortfall)} points more"
  if ruling.finding == :sound { return "{gap}, which is too little to quarrel over." }
  "{gap}. It does better than your order in {winters(best.wins_over(given))}, and worse in {given.wins_over(best)}."
}

fn winters(count: Int) -> Text { count.with_noun("winter", "winters") }
