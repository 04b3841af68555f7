// Estimates the paper's starting value from the samples that weren't aged.
import math
import ./measurements { Chamber }
import ./regression { squares_about_mean }

// The logarithm of the paper's starting value, with its standard error.
pub data LogStart { mean: F64, error: F64 }

pub spec fn has_unaged_sample(chambers: [Chamber]) -> Bool {
  any chamber in chambers {
    any sample in chamber.samples { sample.days == 0.0 }
  }
}

// A few day-0 readings can agree by luck, so their scatter is taken as at least the pooled one.
pub fn estimate_start(chambers: [Chamber], pooled_scatter: F64) -> LogStart? {
  claim (result is not none) == has_unaged_sample(chambers)

  unaged = chambers.flat_map(chamber => chamber.samples.filter(sample => sample.days == 0.0))
  if unaged.is_empty() { return none }

  logs = unaged.map(sample => sample.value.ln())
  count = F64(logs.size)
  own_scatter = if logs.size > 1 { (squares_about_mean(logs) / (count - 1.0)).sqrt() } else { 0.0 }
  LogStart { mean: math.sum(logs) / count, error: max(own_scatter, pooled_scatter) / count.sqrt() }
}
