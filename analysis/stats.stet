// Statistics that a few wild values can't drag around.

// Turns the median distance from the middle into a standard deviation, for normal noise.
pub const deviations_per_median_distance = 1.4826

// At least half of the values are at or below the middle, and at least half are at or above it.
pub spec fn is_median(values: [F64], middle: F64) -> Bool {
  2 * values.count(value => value <= middle) >= values.size
    and 2 * values.count(value => value >= middle) >= values.size
}

// What `median` returns, for the claims of code whose values could be NaN as far as a proof knows.
pub spec fn middle_of(values: [F64]) -> F64 {
  opaque
  if not (0 < values.size <= Size.max_items()) { return 0.0 }
  ordered = values.sorted()
  halfway(ordered[(values.size - 1) / 2], ordered[values.size / 2])
}

pub spec fn are_same(values: [F64]) -> Bool {
  every value in values { identical(value, values[0]) }
}

// Returns the middle value, or the point halfway between the two middle ones.
pub fn median(values: [F64]) -> F64 {
  require values.size > 0
  claim if values.all(value => not value.is_nan()) { is_median(values, result) }
  claim identical(result, middle_of(values))

  ordered = values.sorted()
  halfway(ordered[(ordered.size - 1) / 2], ordered[ordered.size / 2])
}

fn halfway(low: F64, high: F64) -> F64 {
  claim if low <= high { low <= result <= high }

  // Each is halved first, since their sum could overflow. Halving rounds the very smallest floats,
  // which could otherwise take the answer outside the pair.
  middle = low / 2.0 + high / 2.0
  if low <= middle <= high { middle } else { low }
}

// Estimates the standard deviation of the values around their median.
pub fn spread(values: [F64]) -> F64 {
  require values.size > 0

  middle = median(values)
  deviations_per_median_distance * median(values.map(value => (value - middle).abs()))
}
