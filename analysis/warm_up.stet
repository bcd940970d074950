// Reduces one build's repeated measurements to a single time, leaving out the warm-up.
import ./stats

// How to find the warm-up. `automatic` discards the slow measurements that a build starts with, up
// to half of them all. `first(n)` discards exactly n, so `first(0)` keeps everything.
pub type WarmUp = automatic | first(Size)

// A measurement is still cold if it's this many standard deviations slower than the settled ones.
const cold_deviations = 3.0

// What one benchmark took in one build. `time` is the median of all but the first `discarded`
// measurements.
pub data WarmTime { time: F64, discarded: Size }

// Returns none if there are no measurements, or if `first(n)` would discard them all.
pub fn without_warm_up(measurements: [F64], warm_up: WarmUp) -> WarmTime? {
  claim (result is none)
    == (measurements.size == 0 or warm_up is :first(n) and n >= measurements.size)
  claim if result is some(warm) {
    warm.discarded < measurements.size
      and identical(warm.time, stats.median(measurements[warm.discarded..]))
      and match warm_up {
        :automatic => 2 * warm.discarded <= measurements.size
        :first(n) => warm.discarded == n
      }
  }

  if measurements.is_empty() { return none }
  discarded = match warm_up {
    :automatic => count_cold(measurements)
    :first(n) => n
  }

  if discarded >= measurements.size { return none }
  WarmTime { time: stats.median(measurements[discarded..]), discarded }
}

// The second half of the measurements shows what the benchmark takes once it has settled.
fn count_cold(measurements: [F64]) -> Size {
  require measurements.size > 0

  half = measurements.size / 2
  settled = measurements[half..]
  slowest_warm = stats.median(settled) + cold_deviations * stats.spread(settled)
  measurements[..half].find_where(time => time <= slowest_warm) else half
}
