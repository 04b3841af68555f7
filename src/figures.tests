expect show(1234.5, 3) == "1230"
expect show(1234.5, 3, :up) == "1240"
expect show(0.0012399, 3, :down) == "0.00123"
expect show(999.6, 3) == "1000"
expect show(0.3, 3, :down) == "0.3"
expect show(0, 3, :up) == "0"
expect show(-12.34, 3, :down) == "-12.4"
expect show(-12.34, 3, :up) == "-12.3"
expect show(1.2345e-9, 3) == "1.23e-9"
expect show(F64.max_value(), 3, :up) == "1.8e308"

test "a rounded interval holds the exact one" (digits: Int, exponent: i8, figures: Figures) {
  number = F64.from_decimal(digits, exponent)
  low = show(number, figures, :down).to_float() else panic("it reads back")
  near = show(number, figures).to_float() else panic("it reads back")
  high = show(number, figures, :up).to_float() else panic("it reads back")
  expect low <= number <= high
  expect near == low or near == high
  expect high - low <= 1.5 * number.abs() * F64(10).powi(1 - figures)
}
