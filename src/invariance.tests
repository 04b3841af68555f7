// How a study is written down mustn't change its answer. These tests go from a file's text to the
// prediction and its warnings.
import random
import ./arrhenius
import ./decay { Law }
import ./helpers { varied_question, varied_study }
import ./measurements { Chamber }
import ./prediction { Interval, Prediction, Question }
import ./refusal { Refusal }
import ./warnings

data Row { chamber: Text, celsius: F64, days: F64, value: F64 }

// The warnings are sorted, since those that name chambers come in the file's order.
type Outcome = refused(Refusal) | answered(Prediction, warnings: List<Text>)

fn rows_of(chambers: [Chamber]) -> List<Row> {
  chambers.flat_map(chamber => chamber.samples.map(sample => Row {
    chamber: chamber.name,
    celsius: chamber.celsius,
    days: sample.days,
    value: sample.value,
  }))
}

fn outcome_of(rows: [Row], law: Law, asked: Question) -> Outcome {
  var text = "chamber,celsius,days,value\n"
  for row in rows {
    text.add("{row.chamber},{row.celsius},{row.days},{row.value}\n")
  }

  fit = arrhenius.fit(measurements.read(text), law) catch Refusal(reason) {
    return :refused(reason)
  }

  predicted = prediction.predict(fit, asked) catch Refusal(reason) { return :refused(reason) }
  messages = warnings.find(fit, predicted, asked.shelf).map(warning => warning.message())
  :answered(predicted, messages.sorted())
}

fn expect_near(found: Interval, expected: Interval, shift: F64 = 0.0) {
  tolerance = 1e-7 * (1.0 + expected.high - expected.low)
  expect found.low.is_near(expected.low + shift, tolerance)
  expect found.estimate.is_near(expected.estimate + shift, tolerance)
  expect found.high.is_near(expected.high + shift, tolerance)
}

fn logarithm(interval: Interval) -> Interval {
  Interval { low: interval.low.ln(), estimate: interval.estimate.ln(), high: interval.high.ln() }
}

// Sums round differently in another order, so the numbers needn't match to the last bit.
fn expect_same(found: Outcome, expected: Outcome, rate_factor: F64) {
  match (found, expected) {
    (:answered(predicted, messages), :answered(original, original_messages)) => {
      expect_near(logarithm(predicted.years), logarithm(original.years))
      expect_near(predicted.energy, original.energy)
      expect_near(predicted.log_factor, original.log_factor, shift: rate_factor.ln())
      expect messages == original_messages
    }

    // If several chambers show no decay, the first in the file is named.
    (:refused(:no_decay(_)), :refused(:no_decay(_))) => {}
    else => { expect found == expected }
  }
}

// A file's rows, what's asked of them, and what their unit multiplies each rate by.
data Run { rows: List<Row>, asked: Question, rate_factor: F64 = 1.0 }

// Draws studies until five have had a life, and checks that `rewrite` changes no outcome. It
// returns none to have another study drawn.
fn expect_unchanged(
  seed: u64,
  law: Law,
  rewrite: fn([Chamber], Question, edit random.Rng) -> Run?,
) {
  var rng = random.new(seed), answered = 0
  while answered < 5 {
    chambers = varied_study(edit rng)
    asked = varied_question(edit rng)
    rewritten = rewrite(chambers, asked, edit rng) else continue
    original = outcome_of(rows_of(chambers), law, asked)
    expect_same(outcome_of(rewritten.rows, law, rewritten.asked), original, rewritten.rate_factor)
    if original is :answered(_, _) { answered += 1 }
  }
}

test "the order of the rows leaves the answer alone" (seed: u64, law: Law) {
  expect_unchanged(seed, law, (chambers, asked, edit rng) => {
    var rows = rows_of(chambers)
    rng.shuffle(edit rows)
    Run { rows, asked }
  })
}

test "the order of the chambers leaves the answer alone" (seed: u64, law: Law) {
  expect_unchanged(seed, law, (chambers, asked, edit rng) => {
    var shuffled = copy chambers
    rng.shuffle(edit shuffled)
    Run { rows: rows_of(shuffled), asked }
  })
}

const units = [1e-250, 1e-6, 0.2248, 9.80665, 1e9, 1e250]

test "the value's unit leaves the answer alone" (seed: u64, law: Law) {
  expect_unchanged(seed, law, (chambers, asked, edit rng) => {
    unit = units[rng.below(units.size)]
    var converted = asked
    if asked.start is some(start) { converted.start = start * unit }
    if asked.end is :until(value) { converted.end = :until(value * unit) }
    rows = rows_of(chambers).map(row => Row { ..row, value: row.value * unit })
    Run { rows, asked: converted, rate_factor: if law == :ekenstam { 1.0 / unit } else { 1.0 } }
  })
}

// Each chamber has its own starting value, so neither of these can reach its first-order rate.
// They would change the paper's start, so the question can't be one that needs it.
test "so does a unit for each chamber, or a later start for its clock" (seed: u64) {
  expect_unchanged(seed, :first_order, (chambers, asked, edit rng) => {
    if asked.end is :until(_) { return none }
    rows = chambers.flat_map(chamber => {
      unit = units[rng.below(units.size)]
      delay = F64(rng.below(100))
      rows_of([chamber]).map(row => Row { ..row, days: row.days + delay, value: row.value * unit })
    })

    Run { rows, asked }
  })
}
