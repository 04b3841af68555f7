// Fits the Arrhenius law, ln(rate) = ln(A) - energy / (R × kelvin), to the chambers' rates.
import ./day_zero { LogStart }
import ./decay { Law, Rate, Scores }
import ./measurements { Celsius, Chamber }
import ./readings
import ./refusal { Refusal }
import ./regression { Line, Point }
import ./search
import ./student { Confidence }

pub const gas_constant = 0.008314462618  // in kJ/(mol K)

// Only `fit` makes one, so whatever takes a Fit has had the refusals applied.
pub type Fit {
  pub readonly law: Law,
  pub readonly line: Line,                // ln(rate per day) against 1 / kelvin
  pub readonly equal_weights_line: Line,  // the same, as if each chamber had the least variance
  pub readonly rates: List<Rate>,
  pub readonly sample_freedom: Int,   // degrees of freedom for the scatter within the chambers
  pub readonly chamber_freedom: Int,  // and for the chambers' scatter around the line
  pub readonly log_start: LogStart?,  // from the day-0 readings, if there are any
  pub readonly scores: Scores,
  pub readonly readings: readings.Summary,
}
  claim @line.slope < 0.0 and energy_of(@line) > 0.0
  claim @rates.size >= 2 and @chamber_freedom == @rates.size - 2
  claim @sample_freedom >= 0 and @sample_freedom + @chamber_freedom > 0

// False if every chamber has only two readings, or copies of two. Then the rates' standard errors
// are only those of rounding.
pub fn Fit.shows_scatter(self) -> Bool { @sample_freedom > 0 }

// Student's t for the samples' scatter, or none if they don't show it. It's slow for many samples,
// so a Prediction keeps it.
pub fn Fit.sample_t(self, confidence: Confidence) -> F64? {
  if @shows_scatter() { student.critical_value(confidence, @sample_freedom) } else { none }
}

pub fn reciprocal_kelvin(celsius: Celsius) -> F64 { 1.0 / (celsius + 273.15) }

// The activation energy, in kJ/mol.
pub fn energy_of(line: Line) -> F64 { -line.slope * gas_constant }

spec fn is_single_temperature(chambers: [Chamber]) -> Bool {
  chambers.size > 0 and every chamber in chambers { chamber.celsius == chambers[0].celsius }
}

pub fn fit(chambers: [Chamber], law: Law = :first_order) -> Fit {
  claim if succeeds { result.law == law }
  claim if succeeds {
    any chamber in chambers { chamber.celsius != chambers[0].celsius }
  }

  claim (fails Refusal.single_temperature) == is_single_temperature(chambers)

  // The samples show their scatter just when some chamber has three different readings.
  claim if succeeds {
    (result.sample_freedom > 0) == any chamber in chambers { readings.can_show_scatter(chamber) }
  }

  // No chamber is dropped, and every sample is counted.
  claim if succeeds { decay.are_rates_of(result.rates, chambers) }
  claim if succeeds and result.sample_freedom > 0 {
    result.sample_freedom == chambers.sum(chamber => chamber.samples.size - 2)
  }

  claim if succeeds {
    (result.log_start is not none) == day_zero.has_unaged_sample(chambers)
  }

  claim if succeeds { readings.is_summary_of(result.readings, chambers) }

  first = chambers.first() else fail Refusal.no_measurements
  if chambers.all(chamber => chamber.celsius == first.celsius) { fail Refusal.single_temperature }

  measured = decay.measure(chambers, law)
  chamber_freedom = chambers.size - 2
  if measured.scatter.freedom == 0 and chamber_freedom == 0 { fail Refusal.nothing_to_spare }

  points = points_of(measured.rates)
  line = line_through(points, max(chamber_variance(points), least_chamber_variance))
  if not (decay.is_falling(line) and energy_of(line) > 0.0) { fail Refusal.energy_not_positive }

  // No chamber has less variance than this in `line`. With more, this line's variances could
  // overflow where that one's don't, and a good fit would be refused.
  equal_weights_line = line_with_equal_weights(points, variance: least_chamber_variance)
  Fit {
    law,
    line,
    equal_weights_line,
    rates: measured.rates,
    sample_freedom: measured.scatter.freedom,
    chamber_freedom,
    log_start: day_zero.estimate_start(chambers, measured.scatter.deviation),
    scores: measured.scores,
    readings: readings.summarize(chambers),
  }
}

// A chamber that has clearly aged is weighed as if its error were at most this, however far it is
// above the line. Luck can't explain its rate, so it has to count as disagreement.
const max_error_if_aged = 0.5

// In a chamber that has barely aged, scatter can make the rate many times too high, and so make its
// relative error look small. So where a first line puts the rate lower than was measured, the error
// is taken relative to that lower rate.
fn points_of(rates: [Rate]) -> List<Point> {
  first_line = line_through(rates.map(rate => point_of(rate)))
  rates.map(rate => {
    point = point_of(rate)
    log_excess = max(point.y - first_line.height_at(point.x), 0.0)
    least_weight = if rate.has_barely_aged() { 0.0 } else { max_error_if_aged.powi(-2) }
    Point { ..point, weight: max(point.weight * (-2.0 * log_excess).exp(), least_weight) }
  })
}

fn point_of(rate: Rate) -> Point {
  Point {
    x: reciprocal_kelvin(rate.celsius),
    y: rate.per_day.ln(),
    weight: rate.relative_error.powi(-2),
  }
}

// Half a degree moves an oven's rate by about 5%, however precise its samples are. So chambers are
// taken to differ by at least that much, even if there are only two, or they line up by luck.
const least_chamber_variance = 0.05 * 0.05

// Chambers differ in ways that their own samples can't show, such as humidity. This is Paule and
// Mandel's estimate of the variance that adds: the least that brings the misfit down to what chance
// would give.
fn chamber_variance(points: [Point]) -> F64 {
  claim if fails { fails Refusal.out_of_range }

  expected_misfit = F64(points.size - 2)
  if points.size == 2 or line_through(points).misfit <= expected_misfit { return 0 }

  // This much would explain the misfit even if the samples had no scatter.
  most = line_with_equal_weights(points, variance: 1).misfit / expected_misfit
  search.least_sufficient(0, most, tried => line_through(points, tried).misfit <= expected_misfit)
}

// Takes every point to have this variance. Any variance gives the same line, and only scales its
// misfit down and its own variances up. At 1, the misfit is the plain sum of squares.
fn line_with_equal_weights(points: [Point], variance: F64) -> Line {
  line_through(points.map(point => Point { ..point, weight: 1.0 / variance }))
}

fn line_through(points: [Point], added_variance: F64 = 0.0) -> Line {
  reweighted = points.map(point => {
    Point { ..point, weight: point.weight / (1.0 + point.weight * added_variance) }
  })

  regression.fit_line(reweighted) else fail Refusal.out_of_range
}
