import ./measurements { Chamber, Sample }

// Each reading is (days, value).
pub fn chamber_of(name: Str, celsius: F64, readings: [(F64, F64)]) -> Chamber {
  Chamber { name, celsius, samples: readings.map(((days, value)) => Sample { days, value }) }
}
