import random
import ./decay { Law }
import ./measurements { Chamber, Sample }
import ./prediction { Question }

// Each reading is (days, value).
pub fn chamber_of(name: Str, celsius: F64, readings: [(F64, F64)]) -> Chamber {
  Chamber { name, celsius, samples: readings.map(((days, value)) => Sample { days, value }) }
}

// The rate per day of a paper with this activation energy, in kJ/mol, and a rate of 0.01 at 80 °C.
pub fn true_rate(energy: F64, celsius: F64) -> F64 {
  0.01 * (energy * 1000.0 / 8.314462618 * (1.0 / 353.15 - 1.0 / (celsius + 273.15))).exp()
}

// The share of the start that's left when the days times the initial relative rate is `decayed`.
pub fn share_left(law: Law, decayed: F64) -> F64 {
  match law {
    :first_order => (-decayed).exp()
    :ekenstam => 1.0 / (1.0 + decayed)
  }
}

pub fn varied_law(edit rng: random.Rng) -> Law { Law.all[rng.below(2)] }

// Four samples with no scatter, over the time that it takes to lose 45%.
pub fn exact_chamber(celsius: F64, rate: F64, start: F64 = 100.0) -> Chamber {
  readings = [0.0, 0.2, 0.4, 0.6].map(decayed => (decayed / rate, start * (-decayed).exp()))
  chamber_of("at {celsius}", celsius, readings)
}

// Three samples whose logarithms miss their line by 0.01, -0.02 and 0.01, while it falls by `drop`.
pub fn scattered_chamber(celsius: F64, rate: F64, drop: F64 = 1.0) -> Chamber {
  steps: List<(F64, F64)> = [(0, 0.01), (0.5, -0.02), (1, 0.01)]
  readings = steps.map(((share, error)) => (share * drop / rate, (error - share * drop).exp()))
  chamber_of("at {celsius}", celsius, readings)
}

// Evenly spaced samples of a paper whose activation energy is 100 kJ/mol. `scatter` is that of a
// sample's logarithm, and the chamber ages `speed` times as fast as its temperature calls for.
pub fn noisy_chamber(
  celsius: F64,
  samples: Size,
  last_day: F64,
  edit rng: random.Rng,
  law: Law = :first_order,
  scatter: F64 = 0.03,
  speed: F64 = 1.0,
) -> Chamber {
  rate = true_rate(100, celsius) * speed
  readings = List.filled_by(samples, index => {
    days = last_day * F64(index) / F64(samples - 1)
    (days, 100.0 * share_left(law, rate * days) * (scatter * rng.normal()).exp())
  })

  chamber_of("at {celsius}", celsius, readings)
}

// Two to five chambers, which may share a temperature, and have aged anywhere from barely to well.
pub fn small_study(most_samples: Size, edit rng: random.Rng) -> List<Chamber> {
  List.filled_by(2 + rng.below(4), _ => {
    celsius = [23.0, 60.0, 80.0, 90.0][rng.below(4)]
    noisy_chamber(celsius, 2 + rng.below(most_samples - 1), F64(1 + rng.below(90)), edit rng)
  })
}

// Two to six chambers, which may share a temperature, with two to six samples each at uneven times.
// The paper, the samples' scatter and the chambers' all vary, and one chamber in five barely ages.
// The paper follows either law. Most of these studies get a life.
pub fn varied_study(edit rng: random.Rng) -> List<Chamber> {
  law = varied_law(edit rng)
  energy = 20.0 + 130.0 * rng.float()
  scatter = [0.001, 0.01, 0.04][rng.below(3)]
  chamber_scatter = [0.0, 0.05, 0.4][rng.below(3)]
  most_samples = 2 + rng.below(5)

  List.filled_by(2 + rng.below(5), index => {
    celsius = 50.0 + 7.5 * F64(rng.below(8))
    rate = true_rate(energy, celsius) * (chamber_scatter * rng.normal()).exp()
    last_day = (if rng.below(5) == 0 { 4.0 * scatter } else { 0.3 + rng.float() }) / rate
    start = 20.0 + 100.0 * rng.float()
    readings = List.filled_by(2 + rng.below(most_samples - 1), sample => {
      days = last_day * if sample < 2 { F64(sample) } else { rng.float() }
      (days, start * share_left(law, rate * days) * (scatter * rng.normal()).exp())
    })

    chamber_of("oven{index}", celsius, readings)
  })
}

pub fn loss_question(shelf: F64, loss: F64 = 50.0, confidence: F64 = 95.0) -> Question {
  Question { shelf, end: :loss(loss), confidence }
}

// From a freezer to above every oven, for any loss or until a value, with or without a start, and
// at levels from 50% to 99.9%.
pub fn varied_question(edit rng: random.Rng) -> Question {
  amount = F64(1 + rng.below(999)) / 10.0
  Question {
    shelf: F64(rng.below(1500) - 400) / 10.0,
    start: if rng.below(3) == 0 { 20.0 + 100.0 * rng.float() } else { none },
    end: if rng.below(2) == 0 { :loss(amount) } else { :until(amount / 2.0) },
    confidence: F64(500 + rng.below(500)) / 10.0,
  }
}

// The same chamber, with its clock scaled so that its rate is `factor` times as high.
pub fn sped_up(chamber: Chamber, factor: F64) -> Chamber {
  readings = chamber.samples.map(sample => (sample.days / factor, F64(sample.value)))
  chamber_of(chamber.name, chamber.celsius, readings)
}
