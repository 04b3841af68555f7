// Turns a fit into intervals: for a shelf life, and for the law's own two constants.
part factors, margins

import ./arrhenius { Fit }
import ./lifespan { End }
import ./measurements { Celsius, Value }
import ./refusal { Refusal }
import ./regression { Line }
import ./student { Confidence }

pub data Question { shelf: Celsius, start: Value? = none, end: End, confidence: Confidence }
pub data Interval { low: F64, estimate: F64, high: F64 }

// The paper's value today.
pub type Start = not_needed | given(Value) | estimated(Interval)

fn Start.interval(self) -> Interval {
  claim if self is :given(value) {
    result == Interval { low: value, estimate: value, high: value }
  }

  claim if self is :estimated(interval) { identical(result, interval) }

  match self {
    :not_needed => around(100, 0)  // Every start has the same life, so call it 100%.
    :given(value) => around(value, 0)
    :estimated(interval) => interval
  }
}

pub type Prediction {
  pub readonly years: Interval,
  pub readonly start: Start,
  pub readonly energy: Interval,      // in kJ/mol
  pub readonly log_factor: Interval,  // ln(A), where A is per day
  pub readonly sample_t: F64?,        // the t that judged clear decay, if the samples show scatter
}
  claim is_sound(@years)
    and is_sound(@start.interval())
    and is_sound(@energy)
    and is_sound(@log_factor)
  claim @years.low > 0.0

fn is_sound(interval: Interval) -> Bool {
  interval.low.is_finite()
    and interval.high.is_finite()
    and interval.low <= interval.estimate <= interval.high
}

// True if the samples show their scatter, and no two chambers at different temperatures both have a
// rate of more than t standard errors.
pub spec fn may_be_scatter(fit: Fit, confidence: Confidence) -> Bool {
  if fit.sample_freedom <= 0 { return false }
  t = student.critical_value(confidence, fit.sample_freedom)
  every one in fit.rates {
    every other in fit.rates {
      if t * one.relative_error < 1.0 and t * other.relative_error < 1.0 {
        one.celsius == other.celsius
      }
    }
  }
}

// The logarithm of the years from `start` to the question's end, at the line's rate for the shelf.
spec fn log_life(fit: Fit, question: Question, start: F64) -> F64 {
  at_unit_rate = match (fit.law, question.end) {
    (:ekenstam, :loss(loss)) => (loss / (100.0 - loss) / 365.25).ln() - start.ln()
    (:ekenstam, :until(value)) => ((start - value) / start / 365.25).ln() - value.ln()
    (:first_order, :loss(loss)) => (-(-loss / 100.0).log1p() / 365.25).ln()
    (:first_order, :until(value)) => {
      excess = (start - value) / value
      log_ratio = if excess.is_finite() { excess.log1p() } else { start.ln() - value.ln() }
      (log_ratio / 365.25).ln()
    }
  }

  at_unit_rate - fit.line.height_at(1.0 / (question.shelf + 273.15))
}

// How far the life's interval reaches to each side of that logarithm.
spec fn log_life_margin(fit: Fit, shelf: Celsius, confidence: Confidence) -> F64 {
  largest_factor(fit, confidence) * fit.line.variance_at(1.0 / (shelf + 273.15)).sqrt()
}

spec fn reaches(interval: Interval, estimate: F64, margin: F64) -> Bool {
  interval.estimate == estimate
    and interval.low == estimate - margin
    and interval.high == estimate + margin
}

spec fn needs_start(fit: Fit, question: Question) -> Bool {
  not (fit.law == :first_order and question.end is :loss(_))
}

spec fn lacks_start(fit: Fit, question: Question) -> Bool {
  needs_start(fit, question)
    and question.start is none
    and (fit.log_start is none or fit.sample_freedom == 0)
}

// True if the life ends at a value that isn't below the given start, or the estimated one's low
// end.
spec fn may_have_ended(fit: Fit, question: Question) -> Bool {
  match (question.end, question.start, fit.log_start) {
    (:until(value), some(given), _) => not (value < given)
    (:until(value), none, some(log)) =>
      not (value < (log.mean - factor_by_samples(fit, question.confidence) * log.error).exp())
    else => false
  }
}

spec fn is_start_for(start: Start, fit: Fit, question: Question) -> Bool {
  t = factor_by_samples(fit, question.confidence)
  match start {
    :not_needed => not needs_start(fit, question)
    :given(value) => needs_start(fit, question) and question.start == value
    :estimated(interval) => needs_start(fit, question)
      and question.start is none
      and fit.log_start is some(log)
      and interval.estimate == log.mean.exp()
      and interval.low == (log.mean - t * log.error).exp()
      and interval.high == (log.mean + t * log.error).exp()
  }
}

pub fn predict(fit: Fit, question: Question) -> Prediction {
  claim (fails Refusal.unclear_decay) == may_be_scatter(fit, question.confidence)
  claim if succeeds {
    match result.sample_t {
      some(t) =>
        fit.sample_freedom > 0 and identical(t, factor_by_samples(fit, question.confidence))
      none => fit.sample_freedom == 0
    }
  }

  // Once decay is clear, the start's two refusals are given just when they apply, in this order.
  claim if not may_be_scatter(fit, question.confidence) {
    (fails Refusal.unknown_start) == lacks_start(fit, question)
      and (fails Refusal.already_there)
        == (not lacks_start(fit, question) and may_have_ended(fit, question))
  }

  claim if succeeds { is_start_for(result.start, fit, question) }

  // No paper is promised years until a value that it may be at today.
  claim if succeeds and question.end is :until(value) { value < result.start.interval().low }

  // The life is the one for this shelf, start and end. Its interval comes from the line's variance
  // at the shelf, by the largest factor, and from whichever ends of the start's widen it.
  claim if succeeds {
    from_low = log_life(fit, question, result.start.interval().low)
    center = log_life(fit, question, result.start.interval().estimate)
    from_high = log_life(fit, question, result.start.interval().high)
    margin = log_life_margin(fit, question.shelf, question.confidence)
    result.years.estimate == center.exp()
      and result.years.low == (min(from_low, from_high) - margin).exp()
      and result.years.high == (max(from_low, from_high) + margin).exp()
  }

  // The energy comes from the slope and ln A from the intercept, by the same factor.
  claim if succeeds {
    factor = largest_factor(fit, question.confidence)
    energy_error = 0.008314462618 * fit.line.slope_variance.sqrt()
    reaches(result.energy, -fit.line.slope * 0.008314462618, factor * energy_error)
      and reaches(result.log_factor, fit.line.height_at(0), factor * fit.line.variance_at(0).sqrt())
  }

  sample_t = judge_decay(fit, question.confidence)
  start = usable_start(fit, question, sample_t)

  factor = coverage_factor(fit, question.confidence, sample_t)
  years = life_interval(fit, question, start.interval(), factor)
  energy = energy_interval(fit.line, factor)
  log_factor = intercept_interval(fit.line, factor)

  are_sound = [years, start.interval(), energy, log_factor].all(interval => is_sound(interval))
  if not (years.low > 0.0 and are_sound) { fail Refusal.unbounded_life }

  Prediction { years, start, energy, log_factor, sample_t }
}

// Returns the t by which decay is clear, or none if no scatter shows to judge it by.
fn judge_decay(fit: Fit, confidence: Confidence) -> F64? {
  sample_t = try fit.sample_t(confidence)

  // A chamber's decay is clear if its rate is more than t times its standard error.
  clear = fit.rates.filter(rate => sample_t * rate.relative_error < 1.0)
  if clear.all(rate => rate.celsius == clear[0].celsius) { fail Refusal.unclear_decay }
  sample_t
}

// Refuses a start that can't be estimated, or that may already be at the question's end.
fn usable_start(fit: Fit, question: Question, sample_t: F64?) -> Start {
  start = start_of(fit, question, sample_t)
  if question.end is :until(value) and not (value < start.interval().low) {
    fail Refusal.already_there
  }

  start
}

fn start_of(fit: Fit, question: Question, sample_t: F64?) -> Start {
  if not lifespan.depends_on_start(fit.law, question.end) { return :not_needed }
  if question.start is some(value) { return :given(value) }

  (some(log_start), some(t)) = (fit.log_start, sample_t) else fail Refusal.unknown_start
  :estimated(around(log_start.mean, t * log_start.error).exp())
}

// Each end takes whichever end of the start's interval moves it farther out.
fn life_interval(fit: Fit, question: Question, start: Interval, factor: F64) -> Interval {
  x = arrhenius.reciprocal_kelvin(question.shelf)
  log_rate = fit.line.height_at(x)
  margin = factor * fit.line.variance_at(x).sqrt()
  from_low = lifespan.log_years(fit.law, start.low, question.end) - log_rate
  from_high = lifespan.log_years(fit.law, start.high, question.end) - log_rate
  Interval {
    low: min(from_low, from_high) - margin,
    estimate: lifespan.log_years(fit.law, start.estimate, question.end) - log_rate,
    high: max(from_low, from_high) + margin,
  }.exp()
}

fn energy_interval(line: Line, factor: F64) -> Interval {
  error = arrhenius.gas_constant * line.slope_variance.sqrt()
  around(arrhenius.energy_of(line), factor * error)
}

fn intercept_interval(line: Line, factor: F64) -> Interval {
  around(line.height_at(0), factor * line.variance_at(0).sqrt())
}

fn around(estimate: F64, margin: F64) -> Interval {
  Interval { low: estimate - margin, estimate, high: estimate + margin }
}

fn Interval.exp(self) -> Interval {
  Interval { low: @low.exp(), estimate: @estimate.exp(), high: @high.exp() }
}
