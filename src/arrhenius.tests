import ./helpers { chamber_of, exact_chamber, true_rate }

type Energy = Int where 1 <= it <= 200
type Oven = Int where 40 <= it <= 120

fn ovens_for(energy: Int, more: [Oven]) -> List<Chamber> {
  var chambers = List<Chamber>()
  for index, oven in more.map(each_oven => F64(each_oven)) + [65.0, 85.0] {
    chambers.push(exact_chamber(oven, true_rate(F64(energy), oven), start: 90.0 + F64(index)))
  }

  chambers
}

test "exact data gives back its activation energy" (energy: Energy, more: List<Oven>) {
  expect energy_of(fit(ovens_for(energy, more)).line).is_near(F64(energy), 1e-6)
}

test "a negative activation energy is refused" (energy: Energy, more: List<Oven>) {
  expect fit(ovens_for(-energy, more)) fails :energy_not_positive
}

test "rounding never makes a zero activation energy positive" (more: List<Oven>) {
  expect fit(ovens_for(0, more)) fails :energy_not_positive
}

test "one temperature is refused, however many chambers had it" {
  chambers = List.filled_by(each(1, 2, 3, 50), index => exact_chamber(80, 0.01 + F64(index)))
  expect fit(chambers) fails :single_temperature
  expect fit([]) fails :no_measurements
}

test "chambers may share a temperature if another differs" {
  chambers = [80.0, 80.0, 90.0].map(oven => exact_chamber(oven, true_rate(100, oven)))
  expect energy_of(fit(chambers).line).is_near(100, 1e-6)
}

test "before-and-after readings take three chambers" {
  chambers = [70.0, 80.0, 90.0].map(oven => chamber_of("A", oven, [(0, 100), (10, 150.0 - oven)]))
  expect fit(chambers[..2]) fails :nothing_to_spare
  expect fit(chambers).chamber_freedom == 1
}

// The two chambers at 80 °C are 0.1 to either side of the line, which is a variance of 0.02 on one
// degree of freedom.
test "chambers that disagree add variance, however exact their samples are" {
  line = fit([
    exact_chamber(80, 0.01 * F64(0.1).exp()),
    exact_chamber(80, 0.01 * F64(-0.1).exp()),
    exact_chamber(90, true_rate(100, 90)),
  ]).line
  expect energy_of(line).is_near(100, 1e-6)
  expect line.variance_at(reciprocal_kelvin(90)).is_near(0.02, 1e-9)
  expect line.variance_at(reciprocal_kelvin(80)).is_near(0.01, 1e-9)
}

test "a chamber that has barely aged has little say" {
  noisy = chamber_of("cool", 50, [(0, 100), (1, 101), (2, 98), (3, 99.5)])
  chambers = [70.0, 80.0, 90.0].map(oven => exact_chamber(oven, true_rate(100, oven)))
  expect energy_of(fit(chambers + [noisy]).line).is_near(100, 2)
}

test "the variance that equal weights share cancels out of the slope's ordinary error" {
  points = [Point { x: 1, y: 1 }, Point { x: 2, y: 3 }, Point { x: 3, y: 2 }]
  line = line_with_equal_weights(points, variance: each(1.0, least_chamber_variance))
  expect line.slope.is_near(0.5, 1e-15)
  expect (line.misfit * line.slope_variance).is_near(0.75, 1e-15)
}

// At these temperatures, a slope's variance overflows if the points have a variance of 1. So giving
// both lines with equal weights the same variance would change one of these outcomes.
test "at the limit of floats, chambers are fitted unless their disagreement has to be measured" {
  agreeing = [exact_chamber(1e154, 0.01), exact_chamber(2e154, 0.02)]
  expect fit(agreeing) succeeds
  expect fit(agreeing + [exact_chamber(2e154, 0.0201)]) fails :out_of_range
}
