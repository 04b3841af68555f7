// Doubts that a conservator should hear, though they don't stop a prediction.
import ./arrhenius { Fit }
import ./decay { Law, Rate }
import ./measurements { Celsius }
import ./prediction { Prediction }
import ./readings
import ./regression { Line }

// Paper is seldom aged above this, so a higher number is likely to be in °F or kelvin.
const max_likely_celsius = 150.0

pub type Warning =
  | scatter_unseen
  | better_law(Law)
  | two_times
  | two_chambers
  | barely_aged(chamber: Text)
  | faster_than_line(chamber: Text)
  | all_repeated(chamber: Text)
  | energy_may_be_zero
  | hot_shelf
  | hot_chamber
  | far_start

pub fn Warning.message(self) -> Text {
  match self {
    :scatter_unseen => "with two measurements in each chamber, scatter can pass for decay, "
      + "so the intervals are approximate"
    :better_law(law) => "the other decay law fits clearly better, so the life may be far off: "
      + "try --decay {law.name.replace("_", "-")}"
    :two_times =>
      "with two times in each chamber, the decay law can't be checked, so the life may be far off"
    :two_chambers =>
      "two chambers always fit a line, so the intervals assume that chambers differ by only 5%"
    :barely_aged(chamber) =>
      "chamber {chamber} has aged little beyond the scatter, so the intervals are approximate"
    :faster_than_line(chamber) =>
      "chamber {chamber} has aged faster than the line allows, so the life may be far too long"
    :all_repeated(chamber) =>
      "every measurement of chamber {chamber} is repeated, so the intervals may be too narrow"
    :energy_may_be_zero =>
      "the activation energy's interval reaches zero, so heat may have no effect"
    :hot_shelf => "the shelf is hotter than every chamber: check that --shelf is in °C"
    :hot_chamber => "a chamber is hotter than 150 °C: check that the file's temperatures are in °C"
    :far_start => "the start is far from every reading: check that --start is in the file's unit"
  }
}

// The samples show their scatter, the rate's error is over 25%, and the rate less t standard errors
// is above the line's rate at its temperature.
spec fn contradicts_line(rate: Rate, fit: Fit, sample_t: F64?) -> Bool {
  line_rate = fit.line.height_at(1.0 / (rate.celsius + 273.15)).exp()
  sample_t is some(t)
    and rate.relative_error > 0.25
    and rate.per_day - t * (rate.per_day * rate.relative_error) > line_rate
}

// The samples show their scatter, and the chosen law's score exceeds the other's times 1 + t² / f.
spec fn is_outscored(fit: Fit, sample_t: F64?) -> Bool {
  sample_t is some(t)
    and fit.scores.chosen > fit.scores.other * (1.0 + t * t / F64(fit.sample_freedom))
}

// A given start was used, and it's above twice the highest value, or below half the lowest.
spec fn has_far_start(fit: Fit, predicted: Prediction) -> Bool {
  :given(start) = predicted.start else return false
  start > 2.0 * fit.readings.highest_value or 2.0 * start < fit.readings.lowest_value
}

pub fn find(fit: Fit, predicted: Prediction, shelf: Celsius) -> List<Warning> {
  proved require (predicted.sample_t is not none) == (fit.sample_freedom > 0)

  // If the samples can't show their scatter, that's said first. If they can, it isn't said.
  claim if fit.sample_freedom == 0 {
    result.size > 0 and result[0] == :scatter_unseen
  } else {
    not result.has(:scatter_unseen)
  }

  // A law is suggested just when it fits clearly better, and then that's said first. It's never the
  // one that was chosen.
  claim every law: Law {
    result.has(:better_law(law)) == (law != fit.law and is_outscored(fit, predicted.sample_t))
  }

  claim if is_outscored(fit, predicted.sample_t) { result.size > 0 and result[0] is :better_law(_) }

  // If they show their scatter, but no chamber has a third time, that's said next. Otherwise it
  // isn't.
  spec next = if is_outscored(fit, predicted.sample_t) { 1 } else { 0 }
  claim if fit.sample_freedom > 0 and not fit.readings.has_third_time {
    result.size > next and result[next] == :two_times
  } else {
    not result.has(:two_times)
  }

  // Each of the others is given just when NOTES.md says. The limits are written out, so that a slip
  // in a constant would show.
  claim result.has(:two_chambers) == (fit.rates.size == 2)
  claim every name: Text {
    result.has(:barely_aged(name))
      == any rate in fit.rates { rate.chamber == name and rate.relative_error > 0.25 }
  }

  claim every name: Text {
    result.has(:faster_than_line(name)) == any rate in fit.rates {
      rate.chamber == name and contradicts_line(rate, fit, predicted.sample_t)
    }
  }

  claim every name: Text {
    result.has(:all_repeated(name))
      == (fit.sample_freedom > 0 and fit.readings.repeated_chambers.has(name))
  }

  claim result.has(:energy_may_be_zero) == not (predicted.energy.low > 0.0)
  claim result.has(:hot_shelf) == every rate in fit.rates { shelf > rate.celsius }
  claim result.has(:hot_chamber) == any rate in fit.rates { rate.celsius > 150.0 }
  claim result.has(:far_start) == has_far_start(fit, predicted)

  // Those two come last, in that order.
  spec before_start = result.size - if result.has(:far_start) { 1 } else { 0 }
  claim if result.has(:far_start) { result[before_start] == :far_start }
  claim if result.has(:hot_chamber) {
    before_start > 0 and result[before_start - 1] == :hot_chamber
  }

  var warnings = List<Warning>()
  if not fit.shows_scatter() { warnings.push(:scatter_unseen) }
  if other_law_fits_better(fit, predicted.sample_t) { warnings.push(:better_law(fit.law.other())) }
  if fit.shows_scatter() and not fit.readings.has_third_time { warnings.push(:two_times) }

  if fit.chamber_freedom == 0 { warnings.push(:two_chambers) }
  warnings.append(about_aging(fit, predicted.sample_t))
  warnings.append(about_repeats(fit))
  if predicted.energy.low <= 0.0 { warnings.push(:energy_may_be_zero) }
  if fit.rates.all(rate => rate.celsius < shelf) { warnings.push(:hot_shelf) }
  if fit.rates.any(rate => rate.celsius > max_likely_celsius) { warnings.push(:hot_chamber) }
  if predicted.start is :given(start) and is_far_from_readings(start, fit.readings) {
    warnings.push(:far_start)
  }

  warnings
}

fn other_law_fits_better(fit: Fit, sample_t: F64?) -> Bool {
  t = sample_t else return false
  fit.scores.chosen > fit.scores.other * (1.0 + t * t / F64(fit.sample_freedom))
}

// Doubling is exact, where halving a tiny value could round.
fn is_far_from_readings(start: F64, summary: readings.Summary) -> Bool {
  start > 2.0 * summary.highest_value or 2.0 * start < summary.lowest_value
}

fn about_aging(fit: Fit, sample_t: F64?) -> List<Warning> {
  claim every warning in result { warning is :barely_aged(_) | :faster_than_line(_) }
  claim every name: Text {
    result.has(:barely_aged(name))
      == any rate in fit.rates { rate.chamber == name and rate.relative_error > 0.25 }
  }

  claim every name: Text {
    result.has(:faster_than_line(name)) == any rate in fit.rates {
      rate.chamber == name and contradicts_line(rate, fit, sample_t)
    }
  }

  var warnings = List<Warning>()
  for rate in fit.rates {
    if not rate.has_barely_aged() { continue }
    warnings.push(:barely_aged(rate.chamber))
    if is_clearly_above(rate, fit.line, sample_t) { warnings.push(:faster_than_line(rate.chamber)) }
  }

  warnings
}

fn is_clearly_above(rate: Rate, line: Line, sample_t: F64?) -> Bool {
  t = sample_t else return false
  standard_error = rate.per_day * rate.relative_error
  line_rate = line.height_at(arrhenius.reciprocal_kelvin(rate.celsius)).exp()
  rate.per_day - t * standard_error > line_rate
}

// Where nothing shows the scatter, the copies haven't been counted toward it.
fn about_repeats(fit: Fit) -> List<Warning> {
  claim every warning in result { warning is :all_repeated(_) }
  claim every name: Text {
    result.has(:all_repeated(name))
      == (fit.sample_freedom > 0 and fit.readings.repeated_chambers.has(name))
  }

  if not fit.shows_scatter() { return [] }
  fit.readings.repeated_chambers.map(chamber => Warning.all_repeated(chamber))
}
