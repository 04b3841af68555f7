test "matches the printed tables" {
  rows: List<(Confidence, Int, F64)> = [
    (50.0, 1, 1.0),
    (95.0, 1, 12.7062),
    (95.0, 2, 4.3027),
    (95.0, 3, 3.1824),
    (95.0, 4, 2.7764),
    (95.0, 5, 2.5706),
    (95.0, 30, 2.0423),
    (95.0, 120, 1.9799),
    (90.0, 10, 1.8125),
    (99.0, 1, 63.6567),
    (99.0, 7, 3.4995),
    (99.9, 20, 3.8495),
  ]
  for (confidence, freedom, expected) in rows {
    expect critical_value(confidence, freedom).is_near(expected, 0.0001)
  }
}

test "approaches the normal distribution" {
  expect critical_value(95, each(100_000, 100_001)).is_near(1.95996, 0.0001)
}

test "less evidence or more confidence takes a wider interval" {
  for freedom in 1..60 {
    expect critical_value(95, freedom) > critical_value(95, freedom + 1)
    expect critical_value(96, freedom) > critical_value(95, freedom)
  }
}
