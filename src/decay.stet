// Finds each chamber's rate of decay, with its standard error.
part laws, scores

import math
import ./measurements { Celsius, Chamber }
import ./readings
import ./refusal { Refusal }
import ./regression { Line }

// The least change in a logarithm that counts as real: one part in a billion. That's far above the
// rounding of floats, and far below what any instrument can see.
pub const resolution = 1e-9

pub data Rate {
  chamber: Text,
  celsius: Celsius,
  sample_count: Size,
  per_day: F64,
  relative_error: F64,  // the standard error over the rate, which is also that of its logarithm
}

// A chamber whose relative error is above this has barely aged. The error of its rate's logarithm
// is then no longer close to normal.
const barely_aged_error = 0.25

pub fn Rate.has_barely_aged(self) -> Bool { @relative_error > barely_aged_error }

// The samples' scatter around their chambers' lines, as a share of their values. `freedom` is the
// number of samples beyond the two that each line needs. It's 0 if nothing shows the scatter, and
// then `deviation` is only that of rounding.
pub data Scatter { deviation: F64, freedom: Int }

pub data Decay { rates: List<Rate>, scatter: Scatter, scores: Scores }

// True if there's one rate for each chamber, in order.
pub spec fn are_rates_of(rates: [Rate], chambers: [Chamber]) -> Bool {
  rates.size == chambers.size and every index, rate in rates { is_rate_of(rate, chambers[index]) }
}

// True if the rate has the chamber's name, its temperature and the count of its samples.
pub spec fn is_rate_of(rate: Rate, chamber: Chamber) -> Bool {
  rate.chamber == chamber.name
    and rate.celsius == chamber.celsius
    and rate.sample_count == chamber.samples.size
}

// Each chamber has its own line, and so its own starting value.
pub fn measure(chambers: [Chamber], law: Law = :first_order) -> Decay {
  claim if succeeds {
    result.scatter.freedom >= 0
      and (result.scatter.freedom > 0)
        == any chamber in chambers { readings.can_show_scatter(chamber) }
  }

  claim if succeeds { are_rates_of(result.rates, chambers) }
  claim if succeeds and result.scatter.freedom > 0 {
    result.scatter.freedom == chambers.sum(chamber => chamber.samples.size - 2)
  }

  // The chosen law alone gives the rates, and decides whether there are any.
  claim succeeds == every chamber in chambers {
    falling_trend(chamber, law) returns trend and trend.per_day() succeeds
  }

  claim if succeeds {
    every index, chamber in chambers {
      result.rates[index].per_day == falling_trend(chamber, law).per_day()
    }
  }

  claim never (fails Refusal.single_temperature)

  trends = chambers.map(chamber => falling_trend(chamber, law))
  scatter = pooled_scatter(chambers, trends)
  var rates = List<Rate>()
  for index, chamber in chambers { rates.push(rate_of(chamber, trends[index], scatter)) }

  Decay { rates, scatter, scores: scores_of(chambers, law, trends, scatter.freedom) }
}

// The chambers share one estimate, so that one whose few samples line up by luck doesn't outweigh
// the others. It's never 0, since perfect data would then have infinite weight.
fn pooled_scatter(chambers: [Chamber], trends: [Trend]) -> Scatter {
  if not chambers.any(chamber => readings.has_third_reading(chamber)) {
    return Scatter { deviation: resolution, freedom: 0 }
  }

  freedom = chambers.sum(chamber => chamber.samples.size - 2)
  misfit = math.sum_of(trends, trend => trend.misfit)
  Scatter { deviation: max((misfit / F64(freedom)).sqrt(), resolution), freedom }
}

fn rate_of(chamber: Chamber, trend: Trend, scatter: Scatter) -> Rate {
  claim if succeeds { is_rate_of(result, chamber) }

  Rate {
    chamber: chamber.name,
    celsius: chamber.celsius,
    sample_count: chamber.samples.size,
    per_day: trend.per_day(),
    relative_error: scatter.deviation * trend.rate_error / trend.rate,
  }
}

// True if the line drops by more than rounding could explain. The slope of flat data can come out
// a hair to either side of zero, so its sign alone isn't enough.
pub fn is_falling(line: Line) -> Bool { line.slope < 0.0 and -line.slope * line.span > resolution }

fn falling_trend(chamber: Chamber, law: Law) -> Trend {
  claim if succeeds { chamber.samples.size >= 2 }

  samples = chamber.samples
  if samples.all(sample => sample.days == samples[0].days) {
    fail Refusal.single_time(chamber.name)
  }

  trend = law.trend(samples) else fail Refusal.out_of_range
  if not trend.shows_decay { fail Refusal.no_decay(chamber.name) }
  trend
}
