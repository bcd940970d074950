// Estimates how much a benchmark wobbles from one build to the next.
//
// It goes by the differences between neighboring builds. A lasting shift spoils only one of those,
// so the noise can be measured before the shifts are known.
import ./stats

// Even identical timings get this much noise, so that it's always safe to divide by.
pub const least_noise = 1e-9

// A difference of more than this many standard deviations is a shift or an outlier, and not noise.
pub const wild_deviations = 3.5

// No build's squared error counts for more than this, so an outlier favors no level over another.
const worst_misfit = 16.0

// Returns how badly a value fits a level that it's `error` away from.
pub fn misfit(error: F64, noise: F64) -> F64 { min((error / noise).powi(2), worst_misfit) }

// Estimates the standard deviation of values around their level, where the level may shift.
pub fn noise_of(values: [F64]) -> F64 { noise_among(values, values) }

// Does the same, where `nearby` has those values and perhaps some from around them.
pub fn noise_among(values: [F64], nearby: [F64]) -> F64 {
  if values.size < 2 { return least_noise }

  gaps = gaps_in(values)
  wobbling = max(wobble(gaps), least_noise)

  // Flickers come to less than a tick, and no gap is less than that. This saves sorting for it.
  if gaps.any(gap => 0.0 < gap <= wobbling) { return wobbling }
  max(wobbling, flicker(values, nearby))
}

fn gaps_in(values: [F64]) -> List<F64> {
  List.filled_by(values.size - 1, i => (values[i + 1] - values[i]).abs())
}

// The median says which gaps are ordinary. Their mean square then gives a much steadier estimate
// than the median alone would.
fn wobble(gaps: [F64]) -> F64 {
  limit = wild_deviations * stats.deviations_per_median_distance * stats.median(gaps)
  ordinary = gaps.filter(gap => gap <= limit)

  // Each gap holds the noise of two builds.
  (ordinary.sum(gap => gap * gap) / F64(2 * ordinary.size)).sqrt()
}

// A coarse timer gives the same reading for most builds, and so no wobble, but flickers by a tick
// now and then. This is the noise of those flickers. The first is let off as an outlier.
fn flicker(values: [F64], nearby: [F64]) -> F64 {
  // No two readings are less than a tick apart. Without the next level's, an outlier could be the
  // only other reading, and pass for a tick.
  tick = gaps_in(nearby.sorted()).filter(gap => gap > 0.0).min() else return 0.0
  var flickers = 0, first: Size? = none
  for i in 1..values.size - 1 {
    if (values[i] - values[i - 1]) * (values[i] - values[i + 1]) > 0.0 {
      // An outlier that's next but one to a step makes the build in between look like a flicker.
      flickers += Int(first is some(outlier) and (i > outlier + 1 or values[i] != values[i - 2]))
      first = first else i
    }
  }

  tick * (F64(flickers) / F64(values.size)).sqrt()
}
