// A plain model of the whole method, as README.md and NOTES.md give it. It uses the textbook's sums
// and covariance matrix, and shares only Student's t with the program. Keep it apart from the code.
import random
import ./arrhenius
import ./decay { Law }
import ./helpers { loss_question, small_study, sped_up, varied_question, varied_study }
import ./lifespan { End }
import ./measurements { Chamber, Sample }
import ./prediction { Interval, Question }
import ./refusal { Refusal }
import ./report
import ./student

data Reading { x: F64, y: F64, variance: F64 }

// The line y = a + b x.
data Textbook { a: F64, b: F64, var_a: F64, var_b: F64, cov: F64, misfit: F64 }

fn solve(readings: [Reading], added_variance: F64 = 0.0) -> Textbook {
  var w = 0.0, wx = 0.0, wy = 0.0, wxx = 0.0, wxy = 0.0
  for reading in readings {
    weight = 1.0 / (reading.variance + added_variance)
    w += weight
    wx += weight * reading.x
    wy += weight * reading.y
    wxx += weight * reading.x * reading.x
    wxy += weight * reading.x * reading.y
  }

  determinant = w * wxx - wx * wx
  a = (wxx * wy - wx * wxy) / determinant
  b = (w * wxy - wx * wy) / determinant
  var misfit = 0.0
  for reading in readings {
    misfit += (reading.y - a - b * reading.x).powi(2) / (reading.variance + added_variance)
  }

  Textbook {
    a,
    b,
    var_a: wxx / determinant,
    var_b: w / determinant,
    cov: -wx / determinant,
    misfit,
  }
}

// The raw sums would lose most of their digits on 1 / kelvin, so x counts from 75 °C.
const origin = 1.0 / 348.15

fn x_of(celsius: F64) -> F64 { 1.0 / (celsius + 273.15) - origin }

fn Textbook.variance_at(self, x: F64) -> F64 { @var_a + 2.0 * x * @cov + x * x * @var_b }

fn count_different<T: Equal + Copy>(items: [T]) -> Int {
  var different = List<T>()
  for item in items { different.push_unique(item) }
  different.size
}

fn sample_freedom(chambers: [Chamber]) -> Int {
  if chambers.all(chamber => count_different(chamber.samples) < 3) { return 0 }
  chambers.sum(chamber => chamber.samples.size) - 2 * chambers.size
}

fn reading_of(sample: Sample, law: Law) -> Reading {
  match law {
    :first_order => Reading { x: sample.days, y: sample.value.ln(), variance: 1 }
    :ekenstam => Reading { x: sample.days, y: 1.0 / sample.value, variance: sample.value.powi(-2) }
  }
}

fn decay_lines(chambers: [Chamber], law: Law) -> List<Textbook> {
  chambers.map(chamber => solve(chamber.samples.map(sample => reading_of(sample, law))))
}

fn pooled_variance(chambers: [Chamber], law: Law) -> F64 {
  var squares = 0.0
  for line in decay_lines(chambers, law) { squares += line.misfit }
  freedom = sample_freedom(chambers)
  if freedom == 0 { 1e-18 } else { max(squares / F64(freedom), 1e-18) }
}

// Each chamber's ln(rate), with its variance from the pooled scatter.
fn log_rates(chambers: [Chamber], law: Law) -> List<Reading> {
  lines = decay_lines(chambers, law)
  pooled = pooled_variance(chambers, law)
  List.filled_by(chambers.size, index => {
    rate = if law == :ekenstam { lines[index].b } else { -lines[index].b }
    variance = pooled * lines[index].var_b / (rate * rate)
    Reading { x: x_of(chambers[index].celsius), y: rate.ln(), variance }
  })
}

fn arrhenius_line(chambers: [Chamber], law: Law) -> Textbook {
  measured = log_rates(chambers, law)
  first = solve(measured)
  readings = measured.map(reading => {
    times_too_high = reading.y.exp() / (first.a + first.b * reading.x).exp()
    error = reading.variance.sqrt()
    raised = error * max(times_too_high, 1.0)
    Reading { ..reading, variance: (if error > 0.25 { raised } else { min(raised, 0.5) }).powi(2) }
  })

  freedom = F64(chambers.size - 2)
  if freedom == 0.0 { return solve(readings, 0.0025) }

  // Paule and Mandel's variance, found one decimal digit at a time, but no less than 0.0025.
  var added = 0.0025
  for power in reverse -20..6 {
    step = F64(10).powi(power)
    for _ in 0..9 {
      if solve(readings, added + step).misfit > freedom { added += step }
    }
  }

  solve(readings, added)
}

fn expect_interval(found: Interval, estimate: F64, variance: F64, t: F64) {
  margin = t * variance.sqrt()
  expect found.estimate.is_near(estimate, 1e-5 * margin)
  expect found.low.is_near(estimate - margin, 1e-5 * margin)
  expect found.high.is_near(estimate + margin, 1e-5 * margin)
}

fn largest_t(chambers: [Chamber], law: Law, line: Textbook, confidence: F64) -> F64 {
  var candidates = List<F64>()
  if sample_freedom(chambers) > 0 {
    candidates.push(student.critical_value(confidence, sample_freedom(chambers)))
  }

  freedom = chambers.size - 2
  if freedom > 0 {
    candidates.push(
      student.critical_value(confidence, freedom) * (line.misfit / F64(freedom)).sqrt()
    )
  }

  measured = log_rates(chambers, law)
  have_all_aged = measured.all(reading => reading.variance.sqrt() <= 0.25)
  if sample_freedom(chambers) > 0 and chambers.size >= 3 and have_all_aged {
    plain = solve(measured.map(reading => Reading { ..reading, variance: 1 }))
    slope_error = (plain.misfit / F64(freedom) * plain.var_b).sqrt()
    candidates.push(slope_error / line.var_b.sqrt() * student.critical_value(confidence, freedom))
  }

  candidates.max() else panic("a study with nothing to spare is refused")
}

// The rate times the days, from the start to the end.
fn decay_to(law: Law, end: End, start: F64) -> F64 {
  last = match end {
    :loss(loss) => start * (1.0 - loss / 100.0)
    :until(value) => value
  }

  if law == :ekenstam { 1.0 / last - 1.0 / start } else { (start / last).ln() }
}

// Returns none if the start can't be estimated. Where none is needed, any will do.
fn modeled_start(chambers: [Chamber], law: Law, asked: Question) -> Interval? {
  if law == :first_order and asked.end is :loss(_) {
    return Interval { low: 1, estimate: 1, high: 1 }
  }

  if asked.start is some(given) { return Interval { low: given, estimate: given, high: given } }

  var n = 0.0, sum = 0.0, squares = 0.0
  for chamber in chambers {
    for sample in chamber.samples {
      if sample.days > 0.0 { continue }
      n += 1.0
      sum += sample.value.ln()
      squares += sample.value.ln().powi(2)
    }
  }

  if n == 0.0 or sample_freedom(chambers) == 0 { return none }
  var variance = pooled_variance(chambers, law)
  if n > 1.0 {
    variance = max(variance, (squares - sum * sum / n) / (n - 1.0))
  }

  t = student.critical_value(asked.confidence, sample_freedom(chambers))
  estimate = (sum / n).exp()
  factor = (t * (variance / n).sqrt()).exp()
  Interval { low: estimate / factor, estimate, high: estimate * factor }
}

fn start_refusal(chambers: [Chamber], law: Law, asked: Question) -> Refusal? {
  start = modeled_start(chambers, law, asked) else return :unknown_start
  if asked.end is :until(value) and value >= start.low { :already_there } else { none }
}

fn expect_same_ratios(found: Interval, expected: Interval, tolerance: F64) {
  expect (found.low / expected.low).is_near(1, tolerance)
  expect (found.estimate / expected.estimate).is_near(1, tolerance)
  expect (found.high / expected.high).is_near(1, tolerance)
}

fn expect_as_modeled(chambers: [Chamber], law: Law, asked: Question) {
  fit = arrhenius.fit(chambers, law)
  predicted = prediction.predict(fit, asked)

  start = modeled_start(chambers, law, asked) else panic("a life that lacks its start is refused")
  if predicted.start is :estimated(found) { expect_same_ratios(found, start, 1e-7) }

  line = arrhenius_line(chambers, law)
  t = largest_t(chambers, law, line, asked.confidence)
  x = x_of(asked.shelf)
  per_year = (line.a + line.b * x).exp() * 365.25
  margin = t * line.variance_at(x).sqrt()
  extremes = [start.low, start.high].map(value => decay_to(law, asked.end, value)).sorted()
  years = Interval {
    low: extremes[0] / (per_year * margin.exp()),
    estimate: decay_to(law, asked.end, start.estimate) / per_year,
    high: extremes[1] / (per_year / margin.exp()),
  }

  expect_same_ratios(predicted.years, years, 1e-5 * margin)

  gas = 8.314462618 / 1000.0
  expect_interval(predicted.energy, -line.b * gas, line.var_b * gas * gas, t)
  expect_interval(predicted.log_factor, line.a - line.b * origin, line.variance_at(-origin), t)

  covariance = line.cov - origin * line.var_b
  correlation = covariance / (line.variance_at(-origin) * line.var_b).sqrt()
  expect fit.line.correlation().is_near(correlation, 1e-8)
}

test "all three intervals are the ones that the textbook gives" (seed: u64, law: Law) {
  var rng = random.new(seed), answered = 0
  while answered < 5 {
    expect_as_modeled(varied_study(edit rng), law, varied_question(edit rng)) catch Refusal(_) {
      continue
    }

    answered += 1
  }
}

// A refusal for no good reason would pass the test above.
test "a fit is refused just when the model finds no decay, or no energy" (seed: u64, law: Law) {
  var rng = random.new(seed)
  for _ in 0..5 {
    chambers = varied_study(edit rng)
    if chambers.all(chamber => chamber.celsius == chambers[0].celsius) {
      expect arrhenius.fit(chambers, law) fails :single_temperature
    } else if log_rates(chambers, law).any(reading => reading.y.is_nan()) {
      expect arrhenius.fit(chambers, law) fails :no_decay(_)
    } else if chambers.size == 2 and sample_freedom(chambers) == 0 {
      expect arrhenius.fit(chambers, law) fails :nothing_to_spare
    } else if arrhenius_line(chambers, law).b >= 0.0 {
      expect arrhenius.fit(chambers, law) fails :energy_not_positive
    } else {
      expect arrhenius.fit(chambers, law) succeeds
    }
  }
}

// How many temperatures have a chamber whose rate is more than t standard errors.
fn count_clear_temperatures(chambers: [Chamber], law: Law, confidence: F64) -> Int {
  t = student.critical_value(confidence, sample_freedom(chambers))
  clear = log_rates(chambers, law).filter(reading => reading.variance.sqrt() < 1.0 / t)
  count_different(clear.map(reading => reading.x))
}

test "where scatter shows, a life takes clear decay at two temperatures, and no more" (seed: u64) {
  var rng = random.new(seed)
  for confidence in [50.0, 80.0, 95.0, 99.0, 99.9] {
    chambers = small_study(5, edit rng)
    if chambers.all(chamber => chamber.samples.size == 2) { continue }
    asked = loss_question(20, 50, confidence)
    for law in Law.all {
      fit = arrhenius.fit(chambers, law) catch Refusal(_) { continue }
      if count_clear_temperatures(chambers, law, confidence) < 2 {
        expect report.answer(fit, asked) fails :unclear_decay
      } else {
        text = report.answer(fit, asked) catch :unbounded_life { continue }
        expect text.starts_with("Shelf life")
      }
    }
  }
}

// Half the chambers have their clocks start late, so that a study may have any number of day-0
// readings.
test "the start is refused just when the model lacks one, or finds it too low" (
  seed: u64,
  law: Law,
) {
  var rng = random.new(seed)
  for _ in 0..20 {
    var chambers = varied_study(edit rng)
    for edit chamber in chambers {
      if rng.below(2) == 0 { continue }
      for edit sample in chamber.samples { sample.days += 0.001 }
    }

    asked = varied_question(edit rng)
    fit = arrhenius.fit(chambers, law) catch Refusal(_) { continue }
    _ = prediction.predict(fit, asked) catch Refusal(reason) {
      if reason == :unclear_decay { continue }
      expect reason == (start_refusal(chambers, law, asked) else :unbounded_life)
      continue
    }

    expect start_refusal(chambers, law, asked) is none
    expect_as_modeled(chambers, law, asked)
  }
}

// The names of the chambers whose rate, less t standard errors, is above the line's.
fn above_the_line(chambers: [Chamber], law: Law, confidence: F64) -> List<Text> {
  var names = List<Text>()
  if sample_freedom(chambers) == 0 { return names }
  t = student.critical_value(confidence, sample_freedom(chambers))
  line = arrhenius_line(chambers, law)
  for index, reading in log_rates(chambers, law) {
    least_rate = reading.y.exp() * (1.0 - t * reading.variance.sqrt())
    if least_rate > (line.a + line.b * reading.x).exp() { names.push(chambers[index].name) }
  }

  names
}

fn score(chambers: [Chamber], law: Law) -> F64 {
  var squares = 0.0
  for index, line in decay_lines(chambers, law) {
    var logs = List<F64>(), sum = 0.0
    for sample in chambers[index].samples {
      height = line.a + line.b * sample.days
      fitted = if law == :ekenstam { 1.0 / height } else { height.exp() }
      if fitted <= 0.0 { return F64.infinity() }
      logs.push((sample.value / fitted).ln())
      sum += (sample.value / fitted).ln()
    }

    for log in logs { squares += (log - sum / F64(logs.size)).powi(2) }
  }

  max(squares, F64(sample_freedom(chambers)) * 1e-18)
}

// How each warning begins, in order.
fn modeled_warnings(chambers: [Chamber], law: Law, asked: Question) -> List<Text> {
  var starts = List<Text>()
  freedom = sample_freedom(chambers)
  if freedom > 0 {
    t = student.critical_value(asked.confidence, freedom)
    for (other, name) in [(Law.first_order, "first-order"), (Law.ekenstam, "ekenstam")] {
      if score(chambers, law) > score(chambers, other) * (1.0 + t.powi(2) / F64(freedom)) {
        starts.push(
          "the other decay law fits clearly better, so the life may be far off: try --decay {name}."
        )
      }
    }
  }

  time_counts = chambers.map(chamber => count_different(chamber.samples.map(sample => sample.days)))
  if freedom > 0 and time_counts.all(count => count < 3) { starts.push("with two times") }
  if freedom == 0 { starts.push("with two measurements") }
  if chambers.size == 2 { starts.push("two chambers") }

  too_fast = above_the_line(chambers, law, asked.confidence)
  for index, reading in log_rates(chambers, law) {
    if reading.variance.sqrt() <= 0.25 { continue }
    name = chambers[index].name
    starts.push("chamber {name} has aged little")
    if too_fast.has(name) { starts.push("chamber {name} has aged faster") }
  }

  for chamber in chambers {
    samples = chamber.samples
    has_lone_one = samples.any(sample => samples.count(other => other == sample) == 1)
    if sample_freedom(chambers) > 0 and not has_lone_one {
      starts.push("every measurement of chamber {chamber.name} is repeated")
    }
  }

  line = arrhenius_line(chambers, law)
  if -line.b <= largest_t(chambers, law, line, asked.confidence) * line.var_b.sqrt() {
    starts.push("the activation energy's")
  }

  if chambers.all(chamber => asked.shelf > chamber.celsius) { starts.push("the shelf is hotter") }
  if chambers.any(chamber => chamber.celsius > 150.0) { starts.push("a chamber is hotter") }

  if asked.start is some(start) and (law == :ekenstam or asked.end is :until(_)) {
    ratios = chambers.flat_map(chamber => chamber.samples.map(sample => start / sample.value))
    if ratios.all(ratio => ratio > 2.0) or ratios.all(ratio => ratio < 0.5) {
      starts.push("the start is far")
    }
  }

  starts
}

// Draws studies, and compares each with the model after `rewrite`. It goes on until `count` of
// their reports have had the text `until`.
fn expect_modeled_reports(
  seed: u64,
  law: Law,
  count: Int = 5,
  until: Str = "Shelf life",
  rewrite: fn(edit List<Chamber>, edit random.Rng),
) {
  var rng = random.new(seed), seen = 0
  while seen < count {
    var chambers = varied_study(edit rng)
    rewrite(edit chambers, edit rng)
    asked = varied_question(edit rng)
    text = report.answer(arrhenius.fit(chambers, law), asked) catch Refusal(_) { continue }

    found = text.lines().filter(line => line.starts_with("Warning: "))
    expected = modeled_warnings(chambers, law, asked)
    expect found.size == expected.size
    for index, start in expected { expect found[index].starts_with("Warning: {start}") }

    expect_as_modeled(chambers, law, asked)
    if text.contains(until) { seen += 1 }
  }
}

// Some chambers are up to 20 times off the line, to either side.
test "a report has the model's warnings, in order, wherever its chambers lie" (
  seed: u64,
  law: Law,
) {
  expect_modeled_reports(
    seed,
    law,
    count: 2,
    until: "has aged faster",
    (edit chambers, edit rng) => {
      for edit chamber in chambers {
        if rng.below(3) == 0 { chamber = sped_up(chamber, (6.0 * rng.float() - 3.0).exp()) }
      }
    },
  )
}

// Pastes the samples in once or twice more, and shuffles them. Day 0 may be copied as -0. One copy
// in ten is left out, or matches only in its days, or only in its value.
fn with_copies(chamber: Chamber, edit rng: random.Rng) -> Chamber {
  var samples = copy chamber.samples
  for _ in 0..1 + rng.below(2) {
    for sample in chamber.samples {
      match rng.below(30) {
        0 => {}
        1 => samples.push(Sample { ..sample, value: sample.value * 1.001 })
        2 => samples.push(Sample { ..sample, days: sample.days + 0.001 })
        3..=15 if sample.days == 0.0 => samples.push(Sample { ..sample, days: -0.0 })
        else => samples.push(sample)
      }
    }
  }

  rng.shuffle(edit samples)
  Chamber { ..chamber, samples }
}

test "a report has the model's warnings and intervals, whichever rows are copied" (
  seed: u64,
  law: Law,
) {
  expect_modeled_reports(seed, law, count: 3, until: "is repeated", (edit chambers, edit rng) => {
    for edit chamber in chambers {
      if rng.below(2) == 0 { chamber = with_copies(chamber, edit rng) }
    }
  })
}

// Keeps the first two samples, and adds up to three that are measured at the same times. Day 0 may
// be written as -0.
fn at_two_times(chamber: Chamber, edit rng: random.Rng) -> Chamber {
  var samples = copy chamber.samples[..2]
  for _ in 0..rng.below(4) {
    sample = chamber.samples[rng.below(2)]
    days = if sample.days == 0.0 and rng.below(2) == 0 { -0.0 } else { F64(sample.days) }
    samples.push(Sample { days, value: sample.value * (0.01 * rng.normal()).exp() })
  }

  rng.shuffle(edit samples)
  Chamber { ..chamber, samples }
}

test "a report is the model's, whichever chambers have only two times" (seed: u64, law: Law) {
  expect_modeled_reports(seed, law, (edit chambers, edit rng) => {
    for edit chamber in chambers {
      if rng.below(4) > 0 { chamber = at_two_times(chamber, edit rng) }
    }
  })
}

test "a report is the model's, if its temperatures are in °F or kelvin" (seed: u64, law: Law) {
  expect_modeled_reports(seed, law, (edit chambers, edit rng) => {
    (degree, freezing) = [(1.8, 32.0), (1.0, 273.15)][rng.below(2)]
    for edit chamber in chambers { chamber.celsius = chamber.celsius * degree + freezing }
  })
}

// The readings are up to 20 times too large or too small for any start that's given.
test "a report is the model's, if its readings aren't in the start's unit" (seed: u64, law: Law) {
  expect_modeled_reports(seed, law, (edit chambers, edit rng) => {
    unit = (6.0 * rng.float() - 3.0).exp()
    for edit chamber in chambers {
      for edit sample in chamber.samples { sample.value *= unit }
    }
  })
}
