// How things move over time.

// Goes from 0 to 1, starting and stopping gently.
pub fn ease(share: F64) -> F64 {
  t = share.clamp(0.0, 1.0)
  t * t * (3.0 - 2.0 * t)
}

// Goes from 0 to 1, and starts again at each whole number.
pub fn fraction(number: F64) -> F64 { number - number.floor() }
