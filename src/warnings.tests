import random
import ./helpers { chamber_of, exact_chamber, loss_question, scattered_chamber, sped_up, true_rate }
import ./measurements { Chamber }

fn warnings_for(chambers: [Chamber], shelf: F64 = 20.0) -> List<Warning> {
  fit = arrhenius.fit(chambers)
  find(fit, prediction.predict(fit, loss_question(shelf)), shelf)
}

fn good_chambers() -> List<Chamber> {
  [70.0, 80.0, 90.0].map(oven => exact_chamber(oven, true_rate(100, oven)))
}

expect warnings_for(good_chambers(), shelf: each(20.0, 90.0)) == []
expect warnings_for(good_chambers(), shelf: 293.15) == [:hot_shelf]
expect warnings_for(good_chambers()[..2]) == [:two_chambers]

expect Warning.energy_may_be_zero.message()
  == "the activation energy's interval reaches zero, so heat may have no effect"

test "a chamber that has barely aged is named" {
  cool = chamber_of("cool", 50, [(0, 100), (1, 101), (2, 98), (3, 99.5)])
  expect warnings_for(good_chambers() + [cool]) == [:barely_aged("cool")]
}

test "an energy that may be zero" {
  chambers = [exact_chamber(70, 0.01), exact_chamber(80, 0.013), exact_chamber(90, 0.012)]
  expect warnings_for(chambers) == [:energy_may_be_zero]
}

// A sample's variance is 0.0006, so the standard error of each chamber's drop is sqrt(0.0012).
fn chamber_with_error(name: Str, celsius: F64, relative_error: F64) -> Chamber {
  drop = F64(0.0012).sqrt() / relative_error
  Chamber { ..scattered_chamber(celsius, true_rate(100, celsius), drop), name }
}

test "a standard error just over 25% gets a warning, and one just under doesn't" {
  aged = [80.0, 90.0].map(oven => scattered_chamber(oven, true_rate(100, oven)))
  expect warnings_for(aged + [chamber_with_error("cool", 60, 0.2499999)]) == []
  expect warnings_for(aged + [chamber_with_error("cool", 60, 0.2500001)]) == [:barely_aged("cool")]
}

test "every chamber that has barely aged is named, however hot it is" {
  chambers = [
    chamber_with_error("hottest", 95, 0.3),
    chamber_with_error("hot", 90, 0.02),
    chamber_with_error("warm", 70, 0.02),
    chamber_with_error("coolest", 50, 3),
  ]
  expect warnings_for(chambers) == [:barely_aged("hottest"), :barely_aged("coolest")]
}

test "a shelf is hot only above the hottest chamber, wherever that's listed" {
  ovens = each([90.0, 70.0, 80.0], [70.0, 90.0, 80.0], [70.0, 80.0, 90.0])
  chambers = ovens.map(oven => exact_chamber(oven, true_rate(100, oven)))
  expect warnings_for(chambers, shelf: each(-18.0, 75.0, 85.0, 90.0)) == []
  expect warnings_for(chambers, shelf: 90.00000000000001) == [:hot_shelf]
}

test "it's two chambers that get a warning, and not two temperatures" {
  chambers = [70.0, 90.0, 90.0].map(oven => exact_chamber(oven, true_rate(100, oven)))
  expect warnings_for(chambers) == []
  expect warnings_for(chambers[..2]) == [:two_chambers]
}

// The two chambers at 80 °C differ by 0.2 in logarithm. So the rise from there to 90 °C has a
// variance of 0.01 + 0.02, on one degree of freedom, and its 95% margin is 2.2008.
test "the energy may be zero just when the rise in rate is inside its margin" {
  (rise, expected): (F64, List<Warning>) = each((2.2007, [:energy_may_be_zero]), (2.2009, []))
  chambers = [
    exact_chamber(80, 0.01 * F64(0.1).exp()),
    exact_chamber(80, 0.01 * F64(-0.1).exp()),
    exact_chamber(90, 0.01 * rise.exp()),
  ]
  expect warnings_for(chambers) == expected
}

// Its error is over 25% only because its decay is near the least that counts.
test "no chamber is said to contradict the line if nothing shows the scatter" {
  aged = [70.0, 80.0, 90.0].map(oven => {
    chamber_of("aged", oven, [(0, 1), (1, (-true_rate(100, oven)).exp())])
  })

  room = chamber_of("room", 23, [(0, 1), (1e-6, 1.0 - 3e-9)])
  expect warnings_for(aged + [room]) == [:scatter_unseen, :barely_aged("room")]
}

// Replicates this far apart pull Ekenstam's weighted line away from their geometric means. They
// also put each error over 25%.
test "two times are named after a law that fits better, and before the rest" {
  chambers = [70.0, 90.0].map(oven => {
    days = 1.0 / true_rate(100, oven)
    chamber_of("at {oven}", oven, [(0, 100), (0, 101), (days, 2), (days, 5)])
  })

  fit = arrhenius.fit(chambers, :ekenstam)
  expect find(fit, prediction.predict(fit, loss_question(20, confidence: 50)), 20) == [
    :better_law(:first_order),
    :two_times,
    :two_chambers,
    :barely_aged("at 70"),
    :barely_aged("at 90"),
  ]
}

// Three to five chambers with errors from 1% to 30%, one of which is up to 400 times off the line.
fn study_with_a_stray(edit rng: random.Rng) -> List<Chamber> {
  var ovens: List<F64> = [23, 40, 50, 60, 70, 80, 90]
  rng.shuffle(edit ovens)
  var chambers = List<Chamber>()
  for oven in ovens[..3 + rng.below(3)] {
    chambers.push(chamber_with_error("at {oven}", oven, 0.01 + 0.29 * rng.float()))
  }

  chambers[0] = sped_up(chambers[0], (12.0 * rng.float() - 6.0).exp())
  chambers
}

// This is about the harm, and knows nothing of the method's weights. The factor of 3 leaves room
// for a chamber's own error, of up to 25%, and for its honest differences from the others.
test "the life at a chamber's temperature is never far from what it showed, unless it's named" (
  seed: u64,
) {
  var rng = random.new(seed)
  for _ in 0..20 {
    fit = arrhenius.fit(study_with_a_stray(edit rng)) catch :energy_not_positive { continue }
    for rate in fit.rates {
      predicted = prediction.predict(fit, loss_question(rate.celsius)) catch :unclear_decay {
        continue
      }

      if find(fit, predicted, rate.celsius).has(:barely_aged(rate.chamber)) { continue }
      shown_years = F64(2).ln() / rate.per_day / 365.25
      expect predicted.years.low / 3.0 < shown_years < predicted.years.high * 3.0
    }
  }
}
