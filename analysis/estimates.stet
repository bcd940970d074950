// Levels and changes that were measured in noise.
import ./stats

// A change counts as real from this many standard errors.
pub const clear_errors = 3.0

// A median of normal noise is this much less certain than a mean: the square root of pi / 2.
const median_error_ratio = 1.2533

// A quantity in logarithms, and its standard error.
pub data Estimate { value: F64, error: F64 }

// Returns the estimate of a change that's given as a fraction of the earlier time.
pub fn Estimate.of_size(size: F64, error: F64) -> Estimate {
  Estimate { value: size.log1p(), error }
}

// Returns a change as a fraction of the earlier time, which is how it's reported.
pub fn Estimate.size(self) -> F64 { @value.expm1() }

pub fn Estimate.plus(self, other: Estimate) -> Estimate {
  Estimate { value: @value + other.value, error: @error.hypot(other.error) }
}

pub fn Estimate.minus(self, other: Estimate) -> Estimate {
  Estimate { value: @value - other.value, error: @error.hypot(other.error) }
}

// Whether the quantity is too far from 0 to be noise.
pub fn Estimate.is_clear(self) -> Bool { @value != 0.0 and @value.abs() >= clear_errors * @error }

// Estimates the level of some builds from their logarithms.
pub fn estimate_level(logs: [F64], noise: F64) -> Estimate {
  require logs.size > 0

  Estimate { value: stats.median(logs), error: median_error(noise, logs.size) }
}

// Returns the standard error of the median of `count` builds.
pub fn median_error(noise: F64, count: Size) -> F64 {
  median_error_ratio * noise / F64(count).sqrt()
}
