// The decay laws, and how each is fitted to one chamber's samples.
part of decay

import ./measurements { Sample }
import ./regression { Point }

pub type Law =
  | first_order  // value = start × exp(-rate × days)
  | ekenstam     // 1 / value = 1 / start + rate × days

pub table Law.other(self) -> Law {
  :first_order => :ekenstam
  :ekenstam    => :first_order
}

// One law's fit to one chamber. A sample's misfit is relative to its value, so it has no unit.
data Trend {
  unit: F64 = 1.0,  // what the values were divided by
  rate: F64,
  rate_error: F64,  // the rate's standard error, if the samples' scatter is 1
  misfit: F64,
  score: F64,  // the misfit in logarithms, which is fair to both laws
  shows_decay: Bool,
}

// Returns none if the samples are all from one time, or are too extreme for floats.
fn Law.trend(self, samples: [Sample]) -> Trend? {
  match self {
    :first_order => first_order_trend(samples)
    :ekenstam => ekenstam_trend(samples)
  }
}

fn first_order_trend(samples: [Sample]) -> Trend? {
  points = samples.map(sample => Point { x: sample.days, y: sample.value.ln() })
  line = try regression.fit_line(points)
  Trend {
    rate: -line.slope,
    rate_error: line.slope_variance.sqrt(),
    misfit: line.misfit,
    score: line.misfit,
    shows_decay: is_falling(line),
  }
}

// Values are taken as shares of the largest, since in some units their squares would overflow.
fn ekenstam_trend(samples: [Sample]) -> Trend? {
  unit = (try samples.max_by(sample => sample.value)).value
  points = samples.map(sample => {
    Point { x: sample.days, y: unit / sample.value, weight: (sample.value / unit).powi(2) }
  })

  line = try regression.fit_line(points)
  Trend {
    unit,
    rate: line.slope,
    rate_error: line.slope_variance.sqrt(),
    misfit: line.misfit,
    score: ekenstam_score(points, line),
    shows_decay: line.slope * line.span > resolution * line.center_y,
  }
}

fn ekenstam_score(reciprocals: [Point], line: Line) -> F64 {
  log_ratios = reciprocals.map(point => (line.height_at(point.x) / point.y).ln())
  if log_ratios.all(log => log.is_finite()) {
    regression.squares_about_mean(log_ratios)
  } else {
    F64.infinity()
  }
}

fn Trend.per_day(self) -> F64 {
  per_day = @rate / @unit

  // A float that's close to zero has too few digits left.
  if not per_day.is_finite() or per_day * resolution == 0.0 { fail Refusal.out_of_range }
  per_day
}
