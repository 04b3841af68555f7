import math
import random
import ./decay { Law }
import ./helpers {
  chamber_of, exact_chamber, loss_question, noisy_chamber, scattered_chamber, share_left, sped_up,
  true_rate, varied_question, varied_study,
}
import ./measurements { Chamber }

type Energy = Int where 1 <= it <= 200
type Shelf = Int where -40 <= it <= 120
type Percent = Int where 1 <= it <= 99

test "exact data gives the time that the loss takes" (energy: Energy, shelf: Shelf, loss: Percent) {
  chambers = [60.0, 75.0, 90.0].map(oven => exact_chamber(oven, true_rate(F64(energy), oven)))
  prediction = predict(arrhenius.fit(chambers), loss_question(F64(shelf), F64(loss)))

  days = prediction.years.estimate * 365.25
  percent_left = 100.0 * (-true_rate(F64(energy), F64(shelf)) * days).exp()
  expect percent_left.is_near(F64(100 - loss), 1e-6)
  expect prediction.energy.estimate.is_near(F64(energy), 1e-6)
  expect prediction.log_factor.estimate.is_near(true_rate(F64(energy), 1e15).ln(), 1e-6)
}

test "exact data gives the true energy and life by either law, to either end and in any unit" (
  law: Law,
  energy: Energy,
  shelf: Shelf,
  loss: Percent,
) {
  left = 1.0 - F64(loss) / 100.0
  for start in [1e-305, 1e-160, 0.03, 1200.0, 1e160, 1e308] {
    chambers = [60.0, 75.0, 90.0].map(oven => {
      rate = true_rate(F64(energy), oven)
      readings = [0.0, 0.3, 2.0].map(decayed => (decayed / rate, start * share_left(law, decayed)))
      chamber_of("at {oven}", oven, readings)
    })

    fit = arrhenius.fit(chambers, law)
    for end in [End.loss(F64(loss)), End.until(start * left)] {
      asked = Question { shelf: F64(shelf), end, confidence: 95 }
      for found in [predict(fit, asked), predict(fit, Question { ..asked, start })] {
        decayed = true_rate(F64(energy), F64(shelf)) * found.years.estimate * 365.25
        expect share_left(law, decayed).is_near(left, 1e-8)
        expect found.energy.estimate.is_near(F64(energy), 1e-6)
      }
    }
  }
}

fn log_margin(chambers: [Chamber], shelf: F64) -> F64 {
  years = predict(arrhenius.fit(chambers), loss_question(shelf)).years
  (years.high / years.low).ln() / 2.0
}

// A line through two points is a weighted sum of them, so its variance needs no slope or intercept.
// Leaving out their correlation, or either one's variance, would miss this by far.
test "with two chambers, the margin is that of their two rates" (shelf: Shelf) {
  x = 1.0 / (F64(shelf) + 273.15)
  share = (x - 1.0 / 343.15) / (1.0 / 363.15 - 1.0 / 343.15)
  rate_variance = 0.0006 / 0.5 + 0.0025
  variance = rate_variance * (share * share + (1.0 - share) * (1.0 - share))

  chambers = [scattered_chamber(70, 0.01), scattered_chamber(90, 0.06)]
  expect log_margin(chambers, F64(shelf)).is_near(4.302653 * variance.sqrt(), 1e-5)
}

// Two chambers at 80 °C differ by 0.2 in logarithm, so their mean has a standard error of 0.1.
test "chambers that disagree are judged on their own few degrees of freedom" {
  chambers = [
    exact_chamber(80, 0.01 * F64(0.1).exp()),
    exact_chamber(80, 0.01 * F64(-0.1).exp()),
    exact_chamber(90, 0.03),
  ]
  expect log_margin(chambers, 80).is_near(12.7062 * 0.1, 1e-4)
}

test "chambers that line up by luck keep their samples' doubt, and the ovens'" {
  chambers = [80.0, 80.0, 90.0].map(oven => scattered_chamber(oven, true_rate(100, oven)))
  expect log_margin(chambers, 90).is_near(3.182446 * F64(0.0006 / 0.5 + 0.0025).sqrt(), 1e-6)
}

test "the colder the shelf, the wider the interval" (wobbles: [i8; 4]) {
  var chambers = List<Chamber>()
  for index, oven in [60.0, 70.0, 80.0, 90.0] {
    chambers.push(scattered_chamber(oven, true_rate(100, oven + F64(wobbles[index]) / 50.0)))
  }

  for shelf in -40..60 by 10 {
    expect log_margin(chambers, F64(shelf)) > log_margin(chambers, F64(shelf + 10))
  }
}

// The standard errors of a line through log rates whose only doubt is that chambers differ by 5%.
data OvenDoubt { count: F64, mean_x: F64, spread: F64 }

fn oven_doubt(chambers: [Chamber]) -> OvenDoubt {
  xs = chambers.map(chamber => 1.0 / (chamber.celsius + 273.15))
  count = F64(xs.size)
  mean_x = math.sum_of(xs, x => x) / count
  OvenDoubt { count, mean_x, spread: math.sum_of(xs, x => (x - mean_x).powi(2)) }
}

fn OvenDoubt.of_slope(self) -> F64 { 0.05 / @spread.sqrt() }

fn OvenDoubt.of_height_at(self, x: F64) -> F64 {
  0.05 * (1.0 / @count + (x - @mean_x).powi(2) / @spread).sqrt()
}

// This is about the harm, and needs only the ovens' temperatures. Half the studies have their
// samples replaced by exact ones, which line up as well as any luck could.
test "where scatter shows, no interval is narrower than ovens that differ by 5% call for" (
  seed: u64,
  law: Law,
) {
  var rng = random.new(seed), answered = 0
  while answered < 10 {
    var chambers = varied_study(edit rng)
    if rng.below(2) == 0 {
      chambers =
        chambers.map(drawn => { exact_chamber(drawn.celsius, true_rate(100, drawn.celsius)) })
    }

    freedom = chambers.sum(chamber => chamber.samples.size - 2)
    if freedom == 0 { continue }
    asked = varied_question(edit rng)
    fit = arrhenius.fit(chambers, law) catch Refusal(_) { continue }
    found = predict(fit, asked) catch Refusal(_) { continue }
    answered += 1

    doubt = oven_doubt(chambers)
    widths = 2.0 * student.critical_value(asked.confidence, freedom) * (1.0 - 1e-9)
    expect (found.years.high / found.years.low).ln()
      >= widths * doubt.of_height_at(1.0 / (asked.shelf + 273.15))
    expect found.energy.high - found.energy.low >= widths * doubt.of_slope() * 0.008314462618
    expect found.log_factor.high - found.log_factor.low >= widths * doubt.of_height_at(0)
  }
}

test "a life that no float can hold is refused" {
  chambers = [scattered_chamber(70, 0.01), scattered_chamber(90, 0.06)]
  expect predict(arrhenius.fit(chambers), loss_question(-273)) fails :unbounded_life

  too_close = [scattered_chamber(80, 0.01), scattered_chamber(80.000001, 0.011)]
  expect predict(arrhenius.fit(too_close), loss_question(20)) fails :unbounded_life
}

// By Ekenstam's law, even an infinite start would reach the end in a finite time.
test "so is a start whose interval no float can hold" {
  chambers = [exact_chamber(70, 0.01, start: 1.7e308), exact_chamber(90, 0.06, start: 1e308)]
  asked = Question { shelf: 20, end: :until(1e307), confidence: 95 }
  expect predict(arrhenius.fit(chambers, each(Law.all)), asked) fails :unbounded_life
}

// Simulated studies of a paper whose truth is known. `scatter` is that of a sample's logarithm, and
// `chamber_scatter` is that of a chamber's log rate. Each chamber runs for its `days`, or if there
// are none, until it has lost 45%.
table Study        | ovens: [F64]                   | samples: Int | days: [F64]              | scatter: F64 | chamber_scatter: F64 {
  two_chambers     | [70.0, 90.0]                   | 6            | []                       | 0.03         | 0.0
  few_samples      | [70.0, 90.0]                   | 3            | []                       | 0.03         | 0.0
  differing_two    | [70.0, 90.0]                   | 30           | []                       | 0.03         | 0.05
  three_chambers   | [70.0, 80.0, 90.0]             | 6            | []                       | 0.03         | 0.0
  differing_three  | [70.0, 80.0, 90.0]             | 12           | []                       | 0.01         | 0.1
  differing_five   | [50.0, 60.0, 70.0, 80.0, 90.0] | 6            | []                       | 0.03         | 0.1
  before_and_after | [60.0, 70.0, 80.0, 90.0]       | 2            | []                       | 0.03         | 0.05
  same_duration    | [60.0, 70.0, 80.0, 90.0]       | 8            | [40.0; 4]                | 0.02         | 0.05
  one_barely_aged  | [50.0, 70.0, 80.0, 90.0]       | 6            | [30.0; 4]                | 0.03         | 0.0
  unequal_errors   | [60.0, 70.0, 80.0, 90.0]       | 8            | [90.0; 4]                | 0.01         | 0.05
  precise_three    | [50.0, 80.0, 90.0]             | 8            | [90.0; 3]                | 0.005        | 0.05
  unevenly_aged_10 | [60.0, 70.0, 80.0, 90.0]       | 5            | [360.0, 20.0, 8.0, 20.0] | 0.01         | 0.1
  unevenly_aged_14 | [60.0, 70.0, 80.0, 90.0]       | 5            | [360.0, 20.0, 8.0, 20.0] | 0.01         | 0.14
  unevenly_aged_20 | [60.0, 70.0, 80.0, 90.0]       | 5            | [360.0, 20.0, 8.0, 20.0] | 0.01         | 0.2
}

fn simulated_chambers(study: Study, law: Law, edit rng: random.Rng) -> List<Chamber> {
  decayed = if law == :ekenstam { F64(0.6).expm1() } else { 0.6 }
  List.filled_by(study.ovens.size, oven => {
    celsius = study.ovens[oven]
    last_day = study.days.get(oven) else (decayed / true_rate(100, celsius))
    speed = (study.chamber_scatter * rng.normal()).exp()
    noisy_chamber(celsius, study.samples, last_day, edit rng, law, study.scatter, speed)
  })
}

// The years until only the share `left` of a simulated paper's value is left.
fn true_life(law: Law, shelf: F64, left: F64) -> F64 {
  decayed = if law == :ekenstam { 1.0 / left - 1.0 } else { -left.ln() }
  decayed / true_rate(100, shelf) / 365.25
}

fn share_holding(intervals: [Interval], truth: F64) -> F64 {
  F64(intervals.count(interval => interval.low <= truth <= interval.high)) / F64(intervals.size)
}

// Three times what chance would move the share of intervals that hold, over this many studies.
fn allowance_for_chance(level: F64, studies: Int) -> F64 {
  3.0 * (level * (1.0 - level) / F64(studies)).sqrt()
}

// Controls that only wobble are taken for decay in 2.5% of studies, which no rule can help.
test "one oven with room controls seldom gets a life, since it would be wrong" {
  set_time_limit(120s)
  var rng = random.new(1), predicted = 0
  for _ in 0..2000 {
    chambers = [23.0, 90.0].map(oven => noisy_chamber(oven, 5, 60, edit rng))
    _ = predict(arrhenius.fit(chambers), loss_question(20)) catch Refusal(_) { continue }
    predicted += 1
  }

  expect predicted <= 80
}

// A chamber that has barely aged often seems to gain, and then the study is refused. That earns no
// wider allowance here.
test "a 95% interval holds the true life in 95% of studies or more, but not in all" {
  set_time_limit(120s)
  study = each(Study.all)
  law = each(Law.all)
  end = each(End.loss(50), End.until(50))
  start: Value? = if study == :before_and_after { 100.0 } else { none }
  true_years = true_life(law, 20, 0.5)

  var rng = random.new(1), predicted = 0, held = 0
  for _ in 0..2000 {
    chambers = simulated_chambers(study, law, edit rng)
    fit = arrhenius.fit(chambers, law) catch :no_decay(_) { continue }
    years = predict(fit, Question { shelf: 20, start, end, confidence: 95 }).years
    predicted += 1
    if years.low <= true_years <= years.high { held += 1 }
  }

  expect predicted >= if study == :one_barely_aged { 1000 } else { 1980 }
  expect F64(held) / F64(predicted) >= 0.95 - allowance_for_chance(0.95, 2000)

  // An estimated start adds its whole margin to the rate's, and then every interval may hold.
  if law == :first_order and end is :loss(_) { expect held < predicted }
}

// Each chamber's run is brief or long, for an error of about 15% or 2.5%. A study with a chamber
// that has barely aged is warned, and may miss more often.
test "however unevenly its chambers have aged, an unwarned 95% interval holds as often as it says" {
  set_time_limit(120s)
  runs = [60.0, 70.0, 80.0, 90.0].map(oven => (oven, each(0.25, 1.5) / true_rate(100, oven)))
  chamber_scatter = each(0.1, 0.14, 0.2)

  var rng = random.new(4), lives = List<Interval>()
  while lives.size < 2000 {
    chambers = runs.map(((oven, days)) => {
      factor = (chamber_scatter * rng.normal()).exp()
      sped_up(noisy_chamber(oven, 5, days, edit rng), factor)
    })

    fit = arrhenius.fit(chambers)
    if fit.rates.any(rate => rate.relative_error > 0.25) { continue }
    lives.push(predict(fit, loss_question(20)).years)
  }

  least = 0.95 - allowance_for_chance(0.95, lives.size)
  expect share_holding(lives, true_life(:first_order, 20, 0.5)) >= least
}

const shelves = [-18.0, 20.0, 75.0, 110.0]

// The share of the answered studies in which each interval held its truth.
data Coverage { answered: Int, lives: List<F64>, energy: F64, log_factor: F64 }

fn Coverage.shares(self) -> List<F64> { @lives + [@energy, @log_factor] }

// `lives` has a share for each of the shelves. The start is given.
fn coverage_of(study: Study, law: Law, confidence: Confidence) -> Coverage {
  questions = shelves.map(shelf => Question { shelf, start: 100.0, end: :loss(10), confidence })
  var rng = random.new(2), answers = List<List<Prediction>>()
  for _ in 0..2000 {
    chambers = simulated_chambers(study, law, edit rng)
    fit = arrhenius.fit(chambers, law) catch :no_decay(_) { continue }
    answers.push(questions.map(asked => predict(fit, asked)) catch :unclear_decay { continue })
  }

  Coverage {
    answered: answers.size,
    lives: List.filled_by(shelves.size, index => {
      true_years = true_life(law, shelves[index], 0.9)
      share_holding(answers.map(answer => answer[index].years), true_years)
    }),
    energy: share_holding(answers.map(answer => answer[0].energy), 100),
    log_factor: share_holding(
      answers.map(answer => answer[0].log_factor),
      (true_rate(100, 1e15) / if law == :ekenstam { 100.0 } else { 1.0 }).ln(),
    ),
  }
}

// Where one kind of scatter is all that shows, and any 5% that's assumed is true, the interval
// should be no wider than it needs to be, either.
test "each interval holds its truth as often as it says, at any level and for any shelf" {
  set_time_limit(120s)
  study = each(Study.all)
  law = each(Law.all)
  confidence = each(50.0, 80.0, 95.0, 99.0)

  coverage = coverage_of(study, law, confidence)
  expect coverage.answered >= match study {
    :one_barely_aged => 1000
    :few_samples if confidence == 99.0 => 1600  // Its t is 9.9, so decay is often unclear.
    else => 1980
  }

  level = confidence / 100.0
  allowed = allowance_for_chance(level, coverage.answered)
  for share in coverage.shares() {
    expect share >= level - allowed
    if study is :differing_two | :before_and_after { expect share <= level + allowed }
  }
}

// The shelf is among the ovens and the end is near the start, so the start's doubt matters most.
test "an estimated start, and a short life from it, hold as often as they say" {
  set_time_limit(120s)
  study = each(Study.all.filter(kind => kind.samples > 2))
  law = each(Law.all)
  confidence = each(80.0, 95.0)
  left = 1.0 - 8.0 * study.scatter
  asked = Question { shelf: 80, end: :until(100.0 * left), confidence }

  var rng = random.new(3), answers = List<Prediction>()
  while answers.size < 2000 {
    chambers = simulated_chambers(study, law, edit rng)
    answers.push(predict(arrhenius.fit(chambers, law), asked) catch Refusal(_) { continue })
  }

  level = confidence / 100.0
  least = level - allowance_for_chance(level, answers.size)
  expect share_holding(answers.map(answer => answer.start.interval()), 100) >= least
  expect share_holding(answers.map(answer => answer.years), true_life(law, 80, left)) >= least
}
