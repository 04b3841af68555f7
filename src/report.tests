import random
import ./decay { Law }
import ./helpers {
  chamber_of, loss_question, noisy_chamber, small_study, varied_law, varied_question, varied_study,
}
import ./refusal { Refusal }
import ./measurements

table Heat   | celsius: F64 {
  coldest    | -273.1499999999999
  room       | 20.0
  warm       | 80.0
  next_float | 80.00000000000001
  close      | 80.001
  hot        | 90.0
  hottest    | 1e308
}

table Scale | factor: F64 {
  least     | 1e-320
  tiny      | 1e-150
  one       | 1.0
  two       | 2.0
  huge      | 1e150
  most      | 1e306
}

// Checks that the chambers give either a refusal, or a report with only real numbers in it.
fn expect_no_nonsense(chambers: [measurements.Chamber], question: Question) {
  for law in Law.all {
    text = answer(arrhenius.fit(chambers, law), question) catch Refusal(_) { continue }
    expect not text.lower_ascii().contains("nan") and not text.lower_ascii().contains("inf")
  }
}

fn scaled_chamber(heat: Heat, time: Scale, value: Scale, wobble: u8) -> measurements.Chamber {
  readings: List<(F64, F64)> = [
    (0, 100.0 * value.factor),
    (time.factor, (1.0 + F64(wobble) / 2.0) * value.factor),
    (2.0 * time.factor, value.factor),
  ]
  chamber_of(heat.name, heat.celsius, readings)
}

test "two extreme chambers never give a NaN or an infinity" {
  for first in Heat.all {
    for second in Heat.all {
      for time in Scale.all {
        chambers = [scaled_chamber(first, :one, :one, 18), scaled_chamber(second, time, time, 20)]
        for shelf in Heat.all { expect_no_nonsense(chambers, loss_question(shelf.celsius)) }
      }
    }
  }
}

test "nor do several, whatever is asked" (
  drawn: [(Heat, Scale, Scale, u8); 3],
  question: Question,
) {
  chambers = drawn.map(((heat, time, value, wobble)) => scaled_chamber(heat, time, value, wobble))
  expect_no_nonsense(chambers, question)
}

test "a life is followed by a warning just when no chamber can show its scatter" (seed: u64) {
  var rng = random.new(seed)
  for most_samples in [2, 3] {
    chambers = small_study(most_samples, edit rng)
    question = loss_question(F64(rng.below(120)))
    text = answer(arrhenius.fit(chambers), question) catch Refusal(_) { continue }
    if chambers.all(chamber => chamber.samples.size == 2) {
      expect text.lines()[2].starts_with("Warning: with two measurements in each chamber")
    } else {
      expect not text.contains("two measurements")
    }
  }
}

// The text between `before` and the next `after`, as a number.
fn number_between(text: Str, before: Str, after: Str) -> F64 {
  (_, some(rest)) = text.cut_text(before) else panic("\"{before}\" isn't in \"{text}\"")
  rest.cut_text(after).0.to_float() else panic("no number follows \"{before}\" in \"{text}\"")
}

// What one step in the last of `figures` significant figures is worth.
fn last_place(number: F64, figures: Int) -> F64 {
  F64(10).pow(number.abs().log10().floor() + 1.0 - F64(figures)) * (1.0 + 1e-9)
}

// Checks the line that begins with `label`. Its interval holds the exact one, and isn't wider than
// rounding needs.
fn expect_reads_back(text: Str, label: Str, exact: Interval, figures: Int, confidence: F64) {
  line = text.lines().first_where(line => line.starts_with(label)) else panic("no \"{label}\" line")
  low = number_between(line, "interval: ", " to ")
  high = number_between(line, " to ", ")")
  expect exact.low - last_place(exact.low, figures) < low <= exact.low
  expect exact.high <= high < exact.high + last_place(exact.high, figures)

  estimate = number_between(line, label, " ")
  expect estimate.is_near(exact.estimate, last_place(exact.estimate, figures) / 2.0)
  expect low <= estimate <= high
  expect number_between(line, "(", "%") == confidence
}

fn expect_table_reads_back(text: Str, fit: Fit) {
  lines = text.lines()
  for index, line in lines.last_items(fit.rates.size) {
    rate = fit.rates[index]
    [name, celsius, samples, per_day, error] =
      line.words().list() else panic("a row has five cells")
    expect name == rate.chamber and celsius.to_float() == rate.celsius
    expect samples.to_int() == rate.sample_count
    expect per_day.to_float() is some(shown)
      and shown.is_near(rate.per_day, last_place(rate.per_day, 3) / 2.0)

    if fit.sample_freedom == 0 {
      expect error == "unknown"
    } else {
      expect error.strip_suffix("%")?.to_float() is some(percent)
        and percent.is_near(100.0 * rate.relative_error, 0.050001)
    }
  }
}

test "a report reads back, with the exact intervals inside the printed ones" (seed: u64) {
  var rng = random.new(seed), answered = 0
  while answered < 5 {
    fit = arrhenius.fit(varied_study(edit rng), varied_law(edit rng)) catch Refusal(_) { continue }
    asked = varied_question(edit rng)
    exact = prediction.predict(fit, asked) catch Refusal(_) { continue }
    answered += 1

    text = answer(fit, asked)
    expect number_between(text, "Shelf life at ", " °C") == asked.shelf
    match asked.end {
      :loss(loss) => { expect number_between(text, "until ", "% is lost") == loss }
      :until(value) => {
        expect number_between(text, "until the value falls to ", ":") == value
      }
    }

    expect_reads_back(text, "  ", exact.years, 3, asked.confidence)
    match exact.start {
      :not_needed => { expect not text.contains("Starting value") }
      :given(value) => {
        expect number_between(text, "Starting value: ", " (given)") == value
      }
      :estimated(start) => expect_reads_back(text, "Starting value: ", start, 4, asked.confidence)
    }

    expect_reads_back(text, "Activation energy: ", exact.energy, 4, asked.confidence)
    expect_reads_back(text, "ln A: ", exact.log_factor, 4, asked.confidence)
    expect number_between(text, "intercept: ", "\n").is_near(fit.line.correlation(), 5.0001e-6)
    expect_table_reads_back(text, fit)
  }
}

test "a chamber's name can't forge a line of the report" {
  forged = chamber_of("x\nWarning: \u{1b}[8m", 50, [(0, 100), (1, 101), (2, 98), (3, 99.5)])
  var rng = random.new(1)
  chambers = [70.0, 80.0, 90.0].map(oven => noisy_chamber(oven, 5, 60, edit rng)) + [forged]
  text = answer(arrhenius.fit(chambers), loss_question(20))
  expect text.lines().count(line => line.starts_with("Warning: ")) == 1
  expect text.count("x\u{fffd}Warning: \u{fffd}[8m") == 2
}
