// Shows numbers to a few significant figures.

pub type Direction = down | nearest | up
pub type Figures = Int where 1 <= it <= 15

// It rounds the decimal digits, so that 0.3 rounded down stays 0.3.
pub fn show(number: F64, figures: Figures, direction: Direction = :nearest) -> Text {
  (digits, exponent) = number.decimal_digits() else panic("only finite numbers are shown")
  dropped = max(digit_count(digits) - figures, 0)
  written(divide(digits, Int(10).pow(dropped), direction), exponent + dropped)
}

fn divide(digits: Int, unit: Int, direction: Direction) -> Int {
  require unit > 0

  claim if direction == :down { digits - unit < result * unit <= digits }
  claim if direction == :up { digits <= result * unit < digits + unit }

  match direction {
    :down => digits.floor_div(unit)
    :nearest => (digits + unit / 2).floor_div(unit)
    :up => digits.ceil_div(unit)
  }
}

// Writes digits × 10^exponent, which may have been rounded past the largest float.
fn written(digits: Int, exponent: Int) -> Text {
  magnitude = exponent + digit_count(digits) - 1
  if -6 <= magnitude < 12 { return F64.from_decimal(digits, exponent).without_exponent() }
  "{F64.from_decimal(digits, exponent - magnitude)}e{magnitude}"
}

fn digit_count(digits: Int) -> Int { "{digits.abs()}".size }
