// The three factors, each of which says how many of the line's standard errors go on each side of
// an estimate. One that doesn't apply is 0.
part of prediction

// The standard errors on each side of an estimate that the samples' scatter calls for.
spec fn factor_by_samples(fit: Fit, confidence: Confidence) -> F64 {
  if fit.sample_freedom < 1 { return 0.0 }
  student.critical_value(confidence, fit.sample_freedom)
}

// And those that the chambers' scatter around the line calls for.
spec fn factor_by_chambers(fit: Fit, confidence: Confidence) -> F64 {
  if fit.chamber_freedom < 1 { return 0.0 }
  student.critical_value(confidence, fit.chamber_freedom)
    * (fit.line.misfit / F64(fit.chamber_freedom)).sqrt()
}

// And those that it calls for with equal weights: t times that slope's ordinary standard error,
// over the final line's.
spec fn factor_by_equal_weights(fit: Fit, confidence: Confidence) -> F64 {
  if fit.sample_freedom < 1 or fit.chamber_freedom < 1 { return 0.0 }
  if any rate in fit.rates { rate.relative_error > 0.25 } { return 0.0 }
  student.critical_value(confidence, fit.chamber_freedom)
    * (fit.equal_weights_line.misfit / F64(fit.chamber_freedom)).sqrt()
    * (fit.equal_weights_line.slope_variance / fit.line.slope_variance).sqrt()
}

spec fn largest_factor(fit: Fit, confidence: Confidence) -> F64 {
  max(
    max(factor_by_samples(fit, confidence), factor_by_chambers(fit, confidence)),
    factor_by_equal_weights(fit, confidence),
  )
}

// The samples' scatter gives one factor, and the chambers' scatter around the line gives another
// (Hartung and Knapp's). A few well-aged chambers can carry the line, and hide how far the others
// are from it, so a line with equal weights gives a third. Taking the largest means that no kind of
// doubt is hidden.
fn coverage_factor(fit: Fit, confidence: Confidence, sample_t: F64?) -> F64 {
  by_samples = sample_t else 0.0
  var by_chambers = 0.0, by_equal_weights = 0.0
  if fit.chamber_freedom > 0 {
    chamber_t = student.critical_value(confidence, fit.chamber_freedom)
    by_chambers = chamber_t * (fit.line.misfit / F64(fit.chamber_freedom)).sqrt()
    if fit.shows_scatter() and not fit.rates.any(rate => rate.has_barely_aged()) {
      by_equal_weights = equal_weights_factor(fit, chamber_t)
    }
  }

  max(max(by_samples, by_chambers), by_equal_weights)
}

// This is t times the ordinary standard error of the slope with equal weights, over the final
// slope's. The weight that the chambers share multiplies that line's misfit and divides its slope's
// variance, so it cancels here, though neither number means anything alone.
fn equal_weights_factor(fit: Fit, chamber_t: F64) -> F64 {
  line = fit.equal_weights_line
  chamber_t * (line.misfit / F64(fit.chamber_freedom)).sqrt()
    * (line.slope_variance / fit.line.slope_variance).sqrt()
}
