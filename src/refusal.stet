// The reasons why well-formed measurements may still give no prediction.

pub type Refusal = single_time(chamber: Text) | no_decay(chamber: Text) | out_of_range

pub fn Refusal.message(self) -> Text {
  match self {
    :single_time(chamber) => "chamber {chamber} needs measurements at two or more times"
    :no_decay(chamber) =>
      "chamber {chamber} shows no decay, so it has no rate: age it longer, or leave it out"
    :out_of_range => "the numbers are too large or too small to work with"
  }
}
