// What can be told from a study's readings just by comparing them, with no law or fit.
import ./measurements { Chamber, Sample, Value }

// What the warnings need to know of them.
pub data Summary {
  has_third_time: Bool,           // some chamber has three or more different times
  repeated_chambers: List<Text>,  // those in which every sample has an equal, in order
  lowest_value: Value,
  highest_value: Value,
}

pub spec fn is_summary_of(summary: Summary, chambers: [Chamber]) -> Bool {
  summary.has_third_time == (any chamber in chambers { can_show_law(chamber) })
    and names_the_repeated(summary.repeated_chambers, chambers)
    and are_extremes(summary.lowest_value, summary.highest_value, chambers)
}

spec fn names_the_repeated(names: [Text], chambers: [Chamber]) -> Bool {
  every name: Text {
    names.has(name)
      == any chamber in chambers { chamber.name == name and has_each_sample_twice(chamber) }
  }
}

spec fn are_extremes(lowest: F64, highest: F64, chambers: [Chamber]) -> Bool {
  has_value(chambers, lowest) and has_value(chambers, highest) and every chamber in chambers {
    every sample in chamber.samples { lowest <= sample.value <= highest }
  }
}

spec fn has_value(chambers: [Chamber], value: F64) -> Bool {
  any chamber in chambers {
    any sample in chamber.samples { sample.value == value }
  }
}

spec fn has_each_sample_twice(chamber: Chamber) -> Bool {
  every index, sample in chamber.samples {
    any other_index, other in chamber.samples { other_index != index and other == sample }
  }
}

// Two readings always fit a line, and so do any copies of them. It takes a third to show scatter.
pub spec fn can_show_scatter(chamber: Chamber) -> Bool {
  any first in chamber.samples {
    any second in chamber.samples {
      any third in chamber.samples { first != second and first != third and second != third }
    }
  }
}

// Both laws fit any two times. It takes a third to tell them apart.
spec fn can_show_law(chamber: Chamber) -> Bool {
  any first in chamber.samples {
    any second in chamber.samples {
      any third in chamber.samples {
        first.days != second.days and first.days != third.days and second.days != third.days
      }
    }
  }
}

pub fn summarize(chambers: [Chamber]) -> Summary {
  claim is_summary_of(result, chambers)

  (lowest_value, highest_value) = extremes(chambers)
  Summary {
    has_third_time: chambers.any(chamber => has_third_time(chamber)),
    repeated_chambers: chambers.filter_map(chamber => name_if_repeated(chamber)),
    lowest_value,
    highest_value,
  }
}

fn extremes(chambers: [Chamber]) -> (Value, Value) {
  claim are_extremes(result.0, result.1, chambers)

  first = chambers.first()?.samples.first() else panic("a study that was fitted has samples")
  var lowest = first.value, highest = first.value
  for chamber in chambers {
    for sample in chamber.samples {
      if sample.value < lowest { lowest = sample.value }
      if sample.value > highest { highest = sample.value }
    }
  }

  (lowest, highest)
}

pub fn has_third_reading(chamber: Chamber) -> Bool {
  claim result == can_show_scatter(chamber)

  has_three_different(chamber.samples, sample => sample)
}

fn has_third_time(chamber: Chamber) -> Bool {
  claim result == can_show_law(chamber)

  has_three_different(chamber.samples, sample => sample.days)
}

fn has_three_different<K: Equal>(samples: [Sample], key: fn(Sample) -> K) -> Bool {
  first = samples.first() else return false
  second = samples.first_where(sample => key(sample) != key(first)) else return false
  samples.any(sample => key(sample) != key(first) and key(sample) != key(second))
}

fn name_if_repeated(chamber: Chamber) -> Text? {
  if is_all_repeated(chamber) { chamber.name } else { none }
}

fn is_all_repeated(chamber: Chamber) -> Bool {
  claim result == has_each_sample_twice(chamber)

  // The lowest reading seldom has an equal, and then there's no need to sort.
  samples = chamber.samples
  lowest = samples.find_min_by(sample => sample.value) else return true
  if not samples[..lowest].has(samples[lowest]) and not samples[lowest + 1..].has(samples[lowest]) {
    return false
  }

  sorted = samples.sorted_by(sample => (sample.days, sample.value))
  for index, sample in sorted {
    if sorted.get(index - 1) != sample and sorted.get(index + 1) != sample { return false }
  }

  true
}
