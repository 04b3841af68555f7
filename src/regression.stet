// Weighted least squares for a straight line.
import math

// A point's weight is the reciprocal of its y's variance.
pub data Point { x: F64, y: F64, weight: F64 = 1.0 }

// The line is anchored at the weighted center of its points, and not at x = 0. The errors of its
// height there and of its slope are uncorrelated, so no variance is a difference of large numbers.
pub data Line {
  center_x: F64,
  center_y: F64,
  slope: F64,
  center_variance: F64,
  slope_variance: F64,
  span: F64,    // from the least x to the greatest
  misfit: F64,  // the weighted sum of the squared residuals
}

// Returns none if the points don't have two different x's, or are too extreme for floats.
pub fn fit_line(points: [Point]) -> Line? {
  span = (try points.max_by(point => point.x)).x - (try points.min_by(point => point.x)).x
  if span == 0.0 { return none }

  weight = math.sum_of(points, point => point.weight)
  center_x = math.sum_of(points, point => point.weight * point.x) / weight
  center_y = math.sum_of(points, point => point.weight * point.y) / weight
  centered = points.map(point => Point { ..point, x: point.x - center_x, y: point.y - center_y })

  spread = math.sum_of(centered, point => point.weight * point.x * point.x)
  slope = math.sum_of(centered, point => point.weight * point.x * point.y) / spread
  misfit = math.sum_of(centered, point => point.weight * (point.y - slope * point.x).powi(2))
  center_variance = 1.0 / weight
  slope_variance = 1.0 / spread

  parts = [weight, spread, slope, misfit, center_variance, slope_variance]
  if not parts.all(part => part.is_finite()) { return none }
  Line { center_x, center_y, slope, center_variance, slope_variance, span, misfit }
}

// The misfit of a level line, with equal weights.
pub fn squares_about_mean(numbers: [F64]) -> F64 {
  mean = math.sum(numbers) / F64(numbers.size)
  math.sum_of(numbers, number => (number - mean).powi(2))
}

pub fn Line.height_at(self, x: F64) -> F64 { @center_y + @slope * (x - @center_x) }

// The variance of `height_at(x)`. In terms of the intercept a and the slope b, this is exactly
// var(a) + 2 x cov(a, b) + x² var(b), since cov(a, b) is -center_x var(b).
pub fn Line.variance_at(self, x: F64) -> F64 {
  distance = x - @center_x
  @center_variance + distance * distance * @slope_variance
}

// Going farther from the points' center, to either side, never makes the line look surer, even
// after rounding. The prover needs upper bounds, and these are far above what real measurements
// give.
pub proof fn farther_is_never_surer(line: Line, near: F64, far: F64) {
  require 0.0 <= line.center_x <= near <= far <= 1e20 or 0.0 <= far <= near <= line.center_x <= 1e20
  require 0.0 <= line.center_variance <= 1e20, 0.0 <= line.slope_variance <= 1e20

  claim line.variance_at(near) <= line.variance_at(far)

  // These bounds let a caller's proof go on to take square roots.
  claim line.center_variance <= line.variance_at(near)
  claim if line.center_x <= 10.0 and far <= 10.0 { line.variance_at(far) <= 1e30 }
}

// The correlation between the errors of the slope and of the intercept at x = 0.
pub fn Line.correlation(self) -> F64 { -@center_x * (@slope_variance / @variance_at(0.0)).sqrt() }

// That correlation, and the two variances, are the ones in `variance_at`: it's the textbook's
// var(a) + 2 x cov(a, b) + x² var(b), to within rounding. The bounds on x reach down to -273 °C.
pub proof fn variance_carries_the_correlation(line: Line, x: F64) {
  require 1e-6 <= line.center_x <= 10.0, 1e-6 <= x <= 10.0
  require 1e-24 <= line.center_variance <= 1e20, 1e-24 <= line.slope_variance <= 1e20

  spec intercept_variance = line.variance_at(0)
  spec covariance = -line.center_x * line.slope_variance
  spec uncorrelated = intercept_variance + x * x * line.slope_variance
  claim (line.variance_at(x) - (uncorrelated + 2.0 * x * covariance)).abs() <= 1e-13 * uncorrelated

  spec errors = intercept_variance.sqrt() * line.slope_variance.sqrt()
  claim (line.correlation() * errors - covariance).abs() <= 1e-13 * -covariance

  roots_cancel(intercept_variance, line.slope_variance)
  ratio = (line.slope_variance / intercept_variance).sqrt()
  scaling_keeps_near(-line.center_x, ratio, errors, line.slope_variance)
}

proof fn roots_cancel(a: F64, b: F64) {
  require 1e-24 <= a <= 1e23, 1e-24 <= b <= 1e20

  spec ratio = (b / a).sqrt()
  spec product = a.sqrt() * b.sqrt()
  claim 1e-24 <= ratio <= 1e23 and 1e-25 <= product <= 1e22
  claim (ratio * product - b).abs() <= 2e-14 * b

  prove 1e-24 <= ratio <= 1e23 and 1e-25 <= product <= 1e22
  prove (ratio * ratio * a - b).abs() <= 2e-15 * b
  prove (product * product - a * b).abs() <= 2e-15 * (a * b)
  prove ((ratio * product) * (ratio * product) - b * b).abs() <= 1e-14 * (b * b)
}

proof fn scaling_keeps_near(scale: F64, a: F64, b: F64, product: F64) {
  require -10.0 <= scale <= -1e-6, 1e-24 <= a <= 1e23, 1e-25 <= b <= 1e22, 1e-24 <= product <= 1e20
  require (a * b - product).abs() <= 2e-14 * product

  claim (scale * a * b - scale * product).abs() <= 1e-13 * -(scale * product)
}
