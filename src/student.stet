// Student's t distribution, which turns a standard error into an interval.
import math { pi }
import ./search

// In percent. Starting at 50 catches 0.95 typed for 95, which would give a very narrow interval.
pub type Confidence = F64 where 50.0 <= it < 100.0, "has to be a percentage, from 50 to below 100"

// How many standard errors an interval needs on each side, if the error was estimated with this
// many degrees of freedom.
pub fn critical_value(confidence: Confidence, freedom: Int) -> F64 {
  require freedom >= 1

  angle = search.least_sufficient(0, pi / 2.0, tried => {
    central_probability(tried, freedom) >= confidence / 100.0
  })

  F64(freedom).sqrt() * angle.tan()
}

// The probability that |t| is below sqrt(freedom) tan(angle), by the finite series 26.7.3 and
// 26.7.4 of Abramowitz and Stegun.
fn central_probability(angle: F64, freedom: Int) -> F64 {
  cosine = angle.cos()
  is_odd = freedom % 2 == 1

  var sum = 0.0, term = if is_odd { cosine } else { 1.0 }
  for power in (freedom % 2)..(freedom - 1) by 2 {
    if sum + term == sum { break }  // The terms shrink, so no later one could count either.
    sum += term
    term *= cosine * cosine * F64(power + 1) / F64(power + 2)
  }

  if is_odd { (angle + angle.sin() * sum) * 2.0 / pi } else { angle.sin() * sum }
}
