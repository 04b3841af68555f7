import ./helpers { chamber_of }

test "a value that halves every ten days" {
  decay = measure([chamber_of("A", 80, [(20, 25), (0, 100), (10, 50), (30, 12.5)])])
  expect decay.rates[0].per_day.is_near(0.06931471805599453, 1e-15)
  expect 0.0 < decay.rates[0].relative_error < 1e-8
  expect decay.scatter.freedom == 2
}

// A's logarithms are 0, -1.3 and -2, which miss their line by 0.1, -0.2 and 0.1. So the variance of
// a sample is 0.06, and each slope's is 0.06 / 2.
test "the chambers share one estimate of scatter" {
  decay = measure([
    chamber_of("A", 80, [(0, 1), (1, F64(-1.3).exp()), (2, F64(-2).exp())]),
    chamber_of("B", 90, [(0, 1), (2, F64(-8).exp())]),
  ])
  expect decay.scatter.freedom == 1
  expect decay.rates[0].relative_error.is_near(F64(0.03).sqrt(), 1e-12)
  expect decay.rates[1].relative_error.is_near(F64(0.03).sqrt() / 4.0, 1e-12)
}

test "equal readings are separate samples, once any chamber shows scatter" {
  tied = chamber_of("A", 80, [(0, 100), (0, 100), (5, 90), (5, 90)])
  expect measure([tied]).scatter.freedom == 0
  expect measure([tied, chamber_of("B", 90, [(0, 100), (0, 101), (5, 70)])]).scatter.freedom == 3
}

test "a chamber needs two times" {
  expect measure([chamber_of("A", 80, [(5, 100)])], each(Law.all)) fails :single_time("A")
  expect measure(
    [chamber_of("A", 80, [(5, 100), (5, 90), (5, 80)])],
    each(Law.all),
  ) fails :single_time("A")
}

test "a chamber that gains is refused" {
  expect measure([chamber_of("A", 80, [(0, 90), (5, 100)])], each(Law.all)) fails :no_decay("A")
}

test "rounding never gives a steady chamber a rate" (tenths: u16, later: List<u8>) {
  value = F64(tenths) / 10.0 + 0.1
  var readings: List<(F64, F64)> = [(0, value), (0.7, value)]
  for days in later { readings.push((F64(days) / 10.0, value)) }
  expect measure([chamber_of("A", 80, readings)], each(Law.all)) fails :no_decay("A")
}

test "times that overflow are refused" {
  expect measure([chamber_of("A", 80, [(0, 100), (1e300, 90)])], each(Law.all)) fails :out_of_range
}

// The reciprocals are 1, 1 and 2, with weights 1, 1 and 1/4. So the days' weighted spread is 1, the
// line is 8/9 + days / 3, and its misfits of 1/9, -2/9 and 4/9 make a scatter of 1/3.
test "an Ekenstam line that was worked out by hand, in any unit" {
  unit = each(1e-300, 1.0, 1200.0, 1e308)
  rate = measure([chamber_of("A", 80, [(0, unit), (1, unit), (2, unit / 2.0)])], :ekenstam).rates[0]
  expect (rate.per_day * unit).is_near(1.0 / 3.0, 1e-12)
  expect rate.relative_error.is_near(1, 1e-12)
}

test "decay has to be more than a billionth, under either law and in any unit" {
  law = each(Law.all)
  start = each(1e-250, 1.0, 1200.0, 1e250)
  expect measure(
    [chamber_of("A", 80, [(0, start), (7, start * (1.0 - 0.99e-9))])],
    law,
  ) fails :no_decay("A")
  expect measure([chamber_of("A", 80, [(0, start), (7, start * (1.0 - 1.01e-9))])], law) succeeds
}

test "an Ekenstam rate that no float can hold is refused" {
  (start, days) = each((1e-320, 1.0), (1e308, 1e12))
  chambers = [chamber_of("A", 80, [(0, start), (days, start / 2.0)])]
  expect measure(chambers, :ekenstam) fails :out_of_range
  expect measure(chambers, :first_order) succeeds
}

// The values over their fitted ones are 8/9, 11/9 and 7/9.
test "both laws' scores for the line that was worked out by hand" {
  chambers = [chamber_of("A", 80, [(0, 1), (1, 1), (2, 0.5)])]
  by_first_order = F64(2).ln().powi(2) / 6.0
  by_ekenstam = math.sum_of([8.0 / 11.0, 11.0 / 7.0, 7.0 / 8.0], ratio => ratio.ln().powi(2)) / 3.0
  expect measure(chambers, :first_order).scores.chosen.is_near(by_first_order, 1e-12)
  expect measure(chambers, :first_order).scores.other.is_near(by_ekenstam, 1e-12)
  expect measure(chambers, :ekenstam).scores.chosen.is_near(by_ekenstam, 1e-12)
  expect measure(chambers, :ekenstam).scores.other.is_near(by_first_order, 1e-12)
}

test "rounding can't favor a law, where both fit exactly" {
  chambers = [chamber_of("A", 80, [(0, 1), (1, 1.0 - 1e-6), (2, 1.0 - 2e-6), (3, 1.0 - 3e-6)])]
  scores = measure(chambers, each(Law.all)).scores
  expect scores.chosen == scores.other and scores.chosen.is_near(2e-18, 1e-30)
}

// In turn, Ekenstam's line goes below zero, and its sums overflow.
test "a law that can't fit has an infinite score, and refuses nothing unless it's chosen" {
  readings: List<(F64, F64)> =
    each([(0, 50), (1, 100), (10, 0.01)], [(0, 1e300), (1, 1), (2, 1e-300)])
  chambers = [chamber_of("A", 80, readings)]
  expect measure(chambers, :first_order).scores.other == F64.infinity()
  expect measure(chambers, :ekenstam) fails _
}

test "a law that finds no decay still has its score" {
  chambers = [chamber_of("A", 80, [(0, 10), (1, 100), (2, 60), (3, 40)])]
  expect measure(chambers, :first_order) fails :no_decay("A")
  expect measure(chambers, :ekenstam).scores.other.is_finite()
}

test "the chosen law's score can be infinite too, without a refusal" {
  chambers = [chamber_of("A", 80, [(0, 0.01), (9, 100), (10, 50)])]
  expect measure(chambers, :ekenstam).scores.chosen == F64.infinity()
}
