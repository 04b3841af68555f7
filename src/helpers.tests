import random
import ./measurements { Chamber, Sample }

// Each reading is (days, value).
pub fn chamber_of(name: Str, celsius: F64, readings: [(F64, F64)]) -> Chamber {
  Chamber { name, celsius, samples: readings.map(((days, value)) => Sample { days, value }) }
}

// The rate per day of a paper with this activation energy, in kJ/mol, and a rate of 0.01 at 80 °C.
pub fn true_rate(energy: F64, celsius: F64) -> F64 {
  0.01 * (energy * 1000.0 / 8.314462618 * (1.0 / 353.15 - 1.0 / (celsius + 273.15))).exp()
}

// Four samples with no scatter, over the time that it takes to lose 45%.
pub fn exact_chamber(celsius: F64, rate: F64, start: F64 = 100.0) -> Chamber {
  readings = [0.0, 0.2, 0.4, 0.6].map(decayed => (decayed / rate, start * (-decayed).exp()))
  chamber_of("at {celsius}", celsius, readings)
}

// Evenly spaced samples with 3% scatter, of a paper whose activation energy is 100 kJ/mol.
pub fn noisy_chamber(celsius: F64, samples: Size, last_day: F64, edit rng: random.Rng) -> Chamber {
  readings = List.filled_by(samples, index => {
    days = last_day * F64(index) / F64(samples - 1)
    (days, 100.0 * (0.03 * rng.normal() - true_rate(100, celsius) * days).exp())
  })

  chamber_of("at {celsius}", celsius, readings)
}
