// Reduces one build's repeated measurements to a single level, leaving out the warm-up.
import ./stats

// How to find the warm-up. `automatic` discards the slow measurements that a build starts with, up
// to half of them all. `first(n)` discards exactly n, so `first(0)` keeps everything.
pub type WarmUp = automatic | first(Size)

// A measurement is still cold if it's this many standard deviations slower than the settled ones.
const cold_deviations = 3.0

// What one benchmark took in one build. `time` is the median of all but the first `discarded`
// measurements.
pub data Level { time: F64, discarded: Size }

// Returns none if there are no measurements, or if `first(n)` would discard them all.
pub fn level_of(measurements: [F64], warm_up: WarmUp) -> Level? {
  claim (result is none)
    == (measurements.size == 0 or warm_up is :first(n) and n >= measurements.size)
  claim if result is some(level) {
    level.discarded < measurements.size
      and identical(level.time, stats.median(measurements[level.discarded..]))
      and match warm_up {
        :automatic => 2 * level.discarded <= measurements.size
        :first(n) => level.discarded == n
      }
  }

  if measurements.is_empty() { return none }
  discarded = match warm_up {
    :automatic => count_cold(measurements)
    :first(n) => n
  }

  if discarded >= measurements.size { return none }
  Level { time: stats.median(measurements[discarded..]), discarded }
}

// The second half of the measurements shows what the benchmark takes once it has settled.
fn count_cold(measurements: [F64]) -> Size {
  require measurements.size > 0
  claim 2 * result <= measurements.size

  half = measurements.size / 2
  settled = measurements[half..]
  slowest_warm = stats.median(settled) + cold_deviations * stats.spread(settled)
  measurements[..half].find_where(time => time <= slowest_warm) else half
}
