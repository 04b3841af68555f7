import ./helpers { chamber_of }
import ./refusal { Refusal }

table Heat   | celsius: F64 {
  coldest    | -273.1499999999999
  room       | 20.0
  warm       | 80.0
  next_float | 80.00000000000001
  close      | 80.001
  hot        | 90.0
  hottest    | 1e308
}

table Scale | factor: F64 {
  least     | 1e-320
  tiny      | 1e-150
  one       | 1.0
  two       | 2.0
  huge      | 1e150
  most      | 1e306
}

// Checks that the chambers give either a refusal, or a report with only real numbers in it.
fn expect_no_nonsense(chambers: [measurements.Chamber], question: Question) {
  text = answer(arrhenius.fit(chambers), question) catch Refusal(_) { return }
  expect not text.lower_ascii().contains("nan") and not text.lower_ascii().contains("inf")
}

fn scaled_chamber(heat: Heat, time: Scale, value: Scale, wobble: u8) -> measurements.Chamber {
  readings: List<(F64, F64)> = [
    (0, 100.0 * value.factor),
    (time.factor, (1.0 + F64(wobble) / 2.0) * value.factor),
    (2.0 * time.factor, value.factor),
  ]
  chamber_of(heat.name, heat.celsius, readings)
}

test "two extreme chambers never give a NaN or an infinity" {
  for first in Heat.all {
    for second in Heat.all {
      for time in Scale.all {
        chambers = [scaled_chamber(first, :one, :one, 18), scaled_chamber(second, time, time, 20)]
        for shelf in Heat.all {
          expect_no_nonsense(chambers, Question { shelf: shelf.celsius, loss: 50, confidence: 95 })
        }
      }
    }
  }
}

test "nor do several, whatever is asked" (
  drawn: [(Heat, Scale, Scale, u8); 3],
  question: Question,
) {
  chambers = drawn.map(((heat, time, value, wobble)) => scaled_chamber(heat, time, value, wobble))
  expect_no_nonsense(chambers, question)
}
