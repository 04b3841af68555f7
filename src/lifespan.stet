// Where a paper's life starts and ends, and how long it takes from one to the other.
import ./decay { Law }
import ./measurements { Value }

const days_per_year = 365.25

// In percent of the starting value.
pub type Loss = F64 where 0.0 < it < 100.0, "has to be a percentage, above 0 and below 100"

pub type End = loss(Loss) | until(Value)

// In first-order decay, a loss takes as long from one start as from any other.
pub fn depends_on_start(law: Law, end: End) -> Bool { law == :ekenstam or end is :until(_) }

// The logarithm of the years from `start` to `end`, at a rate of 1 per day. Ekenstam's are
// sums of logarithms, since in some units the years themselves would overflow.
pub fn log_years(law: Law, start: F64, end: End) -> F64 {
  match (law, end) {
    (:first_order, :loss(loss)) => (-(-loss / 100.0).log1p() / days_per_year).ln()
    (:first_order, :until(value)) => (log_ratio(start, value) / days_per_year).ln()
    (:ekenstam, :loss(loss)) => (loss / (100.0 - loss) / days_per_year).ln() - start.ln()
    (:ekenstam, :until(value)) => ((start - value) / start / days_per_year).ln() - value.ln()
  }
}

// This is ln(more / less), even if the two are almost equal, or their ratio would overflow.
fn log_ratio(more: F64, less: F64) -> F64 {
  excess = (more - less) / less
  if excess.is_finite() { excess.log1p() } else { more.ln() - less.ln() }
}

expect log_ratio(8, 2).is_near(F64(4).ln(), 1e-15)
expect log_ratio(1e300, 1e-300).is_near(600.0 * F64(10).ln(), 1e-12)
expect log_ratio(1.5 + F64.epsilon(), 1.5).is_near(F64.epsilon() / 1.5, 1e-30)
