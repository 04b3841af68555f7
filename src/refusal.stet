// The reasons why well-formed measurements may still give no prediction.

pub type Refusal =
  | no_measurements
  | single_temperature
  | single_time(chamber: Text)
  | no_decay(chamber: Text)
  | nothing_to_spare
  | energy_not_positive
  | unclear_decay
  | unknown_start
  | already_there
  | unbounded_life
  | out_of_range

pub fn Refusal.message(self) -> Text {
  match self {
    :no_measurements => "there are no measurements"
    :single_temperature =>
      "all the data is from a single temperature, and an activation energy takes two or more"
    :single_time(chamber) => "chamber {chamber} needs measurements at two or more times"
    :no_decay(chamber) =>
      "chamber {chamber} shows no decay, so it has no rate: age it longer, or leave it out"
    :nothing_to_spare =>
      "two chambers with two measurements each can't show their own uncertainty: add one more"
    :energy_not_positive =>
      "the fitted activation energy is zero or negative, so heat doesn't speed this aging"
    :unclear_decay => "decay is clear of the scatter at fewer than two temperatures: "
      + "age the samples longer, or add a chamber"
    :unknown_start => "the starting value can't be estimated: give --start"
    :already_there => "the paper may already be at the --until value"
    :unbounded_life =>
      "the shelf life's interval is beyond the range of numbers: the data can't reach that far"
    :out_of_range => "the numbers are too large or too small to work with"
  }
}
