// The colors that say how things went, on the fans and on the chart alike.
import ../rules/convoy { Outcome }

// These match the outcomes' colors in style.css.
pub const green = "#6fdcb4"
pub const amber = "#f0c860"
const blue = "#8fa9f5"
pub const red = "#ff7d6e"

// The same red as three numbers, for a stroke that fades.
pub const red_rgb = [1, 3, 5].map(at => "{channel(red[at..at + 2])}").join(" ")

fn channel(digits: Str) -> Int { digits.parse_digits(16) else panic("a color is in hex") }

pub table of(outcome: Outcome) -> Str {
  :all_through => green
  :ships_short => amber
  :frozen_out  => blue
  :lives_lost  => red
}
