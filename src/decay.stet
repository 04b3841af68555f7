// Finds each chamber's rate of decay, and what the samples say of the paper's starting value.
part laws

import math
import ./measurements { Celsius, Chamber }
import ./readings
import ./refusal { Refusal }
import ./regression { Line }

// The least change in a logarithm that counts as real: one part in a billion. That's far above the
// rounding of floats, and far below what any instrument can see.
pub const resolution = 1e-9

pub data Rate {
  chamber: Text,
  celsius: Celsius,
  sample_count: Size,
  per_day: F64,
  relative_error: F64,  // the standard error over the rate, which is also that of its logarithm
}

// Beyond this, the error of a rate's logarithm is no longer close to normal.
const max_relative_error = 0.25

pub fn Rate.has_barely_aged(self) -> Bool { @relative_error > max_relative_error }

// The logarithm of the paper's starting value, with its standard error.
pub data LogStart { mean: F64, error: F64 }

// How badly each law fits the samples. One that can't fit them at all has an infinite score.
pub data Scores { chosen: F64, other: F64 }

// `freedom` is the number of samples beyond the two that each chamber's line needs. It's 0 if
// nothing shows the samples' scatter, and then each `relative_error` is only that of rounding.
pub data Decay { rates: List<Rate>, freedom: Int, log_start: LogStart?, scores: Scores }

// True if there's one rate for each chamber, in order.
pub spec fn are_rates_of(rates: [Rate], chambers: [Chamber]) -> Bool {
  rates.size == chambers.size and every index, rate in rates { is_rate_of(rate, chambers[index]) }
}

// True if the rate has the chamber's name, its temperature and the count of its samples.
pub spec fn is_rate_of(rate: Rate, chamber: Chamber) -> Bool {
  rate.chamber == chamber.name
    and rate.celsius == chamber.celsius
    and rate.sample_count == chamber.samples.size
}

pub spec fn has_unaged_sample(chambers: [Chamber]) -> Bool {
  any chamber in chambers {
    any sample in chamber.samples { sample.days == 0.0 }
  }
}

// Each chamber has its own starting value. They share one estimate of the samples' scatter, so that
// a chamber whose few samples line up by luck doesn't outweigh the others.
pub fn measure(chambers: [Chamber], law: Law = :first_order) -> Decay {
  claim if succeeds {
    result.freedom >= 0
      and (result.freedom > 0) == any chamber in chambers { readings.can_show_scatter(chamber) }
  }

  claim if succeeds { are_rates_of(result.rates, chambers) }
  claim if succeeds and result.freedom > 0 {
    result.freedom == chambers.sum(chamber => chamber.samples.size - 2)
  }

  claim if succeeds {
    (result.log_start is not none) == has_unaged_sample(chambers)
  }

  // The chosen law alone gives the rates, and decides whether there are any.
  claim succeeds == every chamber in chambers {
    falling_trend(chamber, law) returns trend and trend.per_day() succeeds
  }

  claim if succeeds {
    every index, chamber in chambers {
      result.rates[index].per_day == falling_trend(chamber, law).per_day()
    }
  }

  claim never (fails Refusal.single_temperature)

  trends = chambers.map(chamber => falling_trend(chamber, law))
  shows_scatter = chambers.any(chamber => readings.has_third_reading(chamber))
  freedom = if shows_scatter { chambers.sum(chamber => chamber.samples.size - 2) } else { 0 }
  misfit = math.sum_of(trends, trend => trend.misfit)

  // Perfect data would otherwise have infinite weight.
  scatter = if freedom > 0 { max((misfit / F64(freedom)).sqrt(), resolution) } else { resolution }

  var rates = List<Rate>()
  for index, chamber in chambers { rates.push(rate_of(chamber, trends[index], scatter)) }

  least_score = F64(freedom) * resolution * resolution
  scores = Scores {
    chosen: max(math.sum_of(trends, trend => trend.score), least_score),
    other: max(score_of(law.other(), chambers), least_score),
  }

  Decay { rates, freedom, log_start: estimate_start(chambers, scatter), scores }
}

fn rate_of(chamber: Chamber, trend: Trend, scatter: F64) -> Rate {
  claim if succeeds { is_rate_of(result, chamber) }

  Rate {
    chamber: chamber.name,
    celsius: chamber.celsius,
    sample_count: chamber.samples.size,
    per_day: trend.per_day(),
    relative_error: scatter * trend.rate_error / trend.rate,
  }
}

// This can't fail, since the law that wasn't chosen mustn't cause a refusal.
fn score_of(law: Law, chambers: [Chamber]) -> F64 {
  math.sum_of(chambers, chamber => law.trend(chamber.samples)?.score else F64.infinity())
}

fn squares_about_mean(numbers: [F64]) -> F64 {
  mean = math.sum(numbers) / F64(numbers.size)
  math.sum_of(numbers, number => (number - mean).powi(2))
}

// A few day-0 readings can agree by luck, so their scatter is taken as at least the pooled one.
fn estimate_start(chambers: [Chamber], pooled_scatter: F64) -> LogStart? {
  claim (result is not none) == has_unaged_sample(chambers)

  unaged = chambers.flat_map(chamber => chamber.samples.filter(sample => sample.days == 0.0))
  if unaged.is_empty() { return none }

  logs = unaged.map(sample => sample.value.ln())
  count = F64(logs.size)
  own_scatter = if logs.size > 1 { (squares_about_mean(logs) / (count - 1.0)).sqrt() } else { 0.0 }
  LogStart { mean: math.sum(logs) / count, error: max(own_scatter, pooled_scatter) / count.sqrt() }
}

// True if the line drops by more than rounding could explain. The slope of flat data can come out
// a hair to either side of zero, so its sign alone isn't enough.
pub fn is_falling(line: Line) -> Bool { line.slope < 0.0 and -line.slope * line.span > resolution }

fn falling_trend(chamber: Chamber, law: Law) -> Trend {
  claim if succeeds { chamber.samples.size >= 2 }

  samples = chamber.samples
  if samples.all(sample => sample.days == samples[0].days) {
    fail Refusal.single_time(chamber.name)
  }

  trend = law.trend(samples) else fail Refusal.out_of_range
  if not trend.shows_decay { fail Refusal.no_decay(chamber.name) }
  trend
}
