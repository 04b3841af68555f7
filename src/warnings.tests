import ./helpers { chamber_of, exact_chamber, true_rate }
import ./measurements { Chamber }

fn warnings_for(chambers: [Chamber], shelf: F64 = 20.0) -> List<Warning> {
  fit = arrhenius.fit(chambers)
  find(fit, prediction.predict(fit, shelf, 50, 95), shelf)
}

fn good_chambers() -> List<Chamber> {
  [70.0, 80.0, 90.0].map(oven => exact_chamber(oven, true_rate(100, oven)))
}

expect warnings_for(good_chambers(), shelf: each(20.0, 90.0)) == []
expect warnings_for(good_chambers(), shelf: 293.15) == [:hot_shelf]
expect warnings_for(good_chambers()[..2]) == [:two_chambers]

test "a chamber that has barely aged is named" {
  cool = chamber_of("cool", 50, [(0, 100), (1, 101), (2, 98), (3, 99.5)])
  expect warnings_for(good_chambers() + [cool]) == [:barely_aged("cool")]
}

test "an energy that may be zero" {
  chambers = [exact_chamber(70, 0.01), exact_chamber(80, 0.013), exact_chamber(90, 0.012)]
  expect warnings_for(chambers) == [:energy_may_be_zero]
}
