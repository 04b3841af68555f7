// Proofs that the life's interval never looks surer than it should. `predict` claims that it
// reaches `log_life_margin` to each side, and these are about that margin.
part of prediction

// The prover needs bounds, and these are far beyond what real measurements give.
spec fn is_within_bounds(fit: Fit, confidence: Confidence) -> Bool {
  0.0 <= fit.line.center_x <= 10.0
    and 1e-30 <= fit.line.center_variance <= 1e20
    and 0.0 <= fit.line.slope_variance <= 1e20
    and 0.0 <= factor_by_samples(fit, confidence) <= 1e20
    and 0.0 <= factor_by_chambers(fit, confidence) <= 1e20
    and 0.0 <= factor_by_equal_weights(fit, confidence) <= 1e20
}

// The interval is as wide as each of the three factors calls for.
pub proof fn no_doubt_is_hidden(fit: Fit, shelf: Celsius, confidence: Confidence) {
  require is_within_bounds(fit, confidence), -273.0 <= shelf <= 1e6

  spec x = 1.0 / (shelf + 273.15)
  spec error = fit.line.variance_at(x).sqrt()
  claim log_life_margin(fit, shelf, confidence) >= factor_by_samples(fit, confidence) * error
  claim log_life_margin(fit, shelf, confidence) >= factor_by_chambers(fit, confidence) * error
  claim log_life_margin(fit, shelf, confidence) >= factor_by_equal_weights(fit, confidence) * error

  factors_in_order(
    factor_by_samples(fit, confidence),
    largest_factor(fit, confidence),
    fit.line.variance_at(x),
  )
  factors_in_order(
    factor_by_chambers(fit, confidence),
    largest_factor(fit, confidence),
    fit.line.variance_at(x),
  )
  factors_in_order(
    factor_by_equal_weights(fit, confidence),
    largest_factor(fit, confidence),
    fit.line.variance_at(x),
  )
}

// A shelf that's farther from the center of the data, whether colder or hotter, never gets a
// smaller margin. The slack is for the square root, which the prover only knows to within its
// rounding.
pub proof fn farther_shelf_is_never_surer(
  fit: Fit,
  near: Celsius,
  far: Celsius,
  confidence: Confidence,
) {
  spec near_x = 1.0 / (near + 273.15)

  require is_within_bounds(fit, confidence), -273.0 <= near <= 1e6, -273.0 <= far <= 1e6
  require if far <= near { near_x >= fit.line.center_x } else { near_x <= fit.line.center_x }

  claim log_life_margin(fit, near, confidence)
    <= log_life_margin(fit, far, confidence) * (1.0 + 1e-14) + 1e-30

  far_x = 1.0 / (far + 273.15)
  if far <= near { reciprocals_in_order(far, near) } else { reciprocals_in_order(near, far) }
  regression.farther_is_never_surer(fit.line, near_x, far_x)
  margins_in_order(
    largest_factor(fit, confidence),
    fit.line.variance_at(near_x),
    fit.line.variance_at(far_x),
  )
}

proof fn reciprocals_in_order(cold: F64, hot: F64) {
  require -273.0 <= cold <= hot <= 1e6

  claim 0.0 <= 1.0 / (hot + 273.15) <= 1.0 / (cold + 273.15) <= 10.0
}

proof fn factors_in_order(less: F64, more: F64, variance: F64) {
  require 0.0 <= less <= more <= 1e20, 1e-30 <= variance <= 1e30

  claim less * variance.sqrt() <= more * variance.sqrt()
}

proof fn margins_in_order(factor: F64, less: F64, more: F64) {
  require 0.0 <= factor <= 1e20, 1e-30 <= less <= more <= 1e30

  claim factor * less.sqrt() <= factor * more.sqrt() * (1.0 + 1e-14) + 1e-30

  prove less.sqrt() <= more.sqrt() * (1.0 + 2e-15)
}
