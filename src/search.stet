// This is more than the 53 bits that a float has.
const halvings = 64

// Finds where `is_enough` turns from false to true between `low` and `high`, by bisection. The
// answer errs on the high side.
pub fn least_sufficient<E>(low: F64, high: F64, is_enough: fn(F64) -> Bool fails E) -> F64 {
  var below = low, above = high
  for _ in 0..halvings {
    middle = below + (above - below) / 2.0
    if is_enough(middle) { above = middle } else { below = middle }
  }

  above
}

expect least_sufficient(0, 2, x => x * x >= 2.0).is_near(1.4142135623730951, 1e-15)
expect least_sufficient(0, 2, _ => false) == 2.0
