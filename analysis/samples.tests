// Made-up histories for the tests.
import random
import ./series { Series, Time }

// Returns each level for its number of builds.
pub fn steps(pieces: [(Size, F64)]) -> List<F64> {
  pieces.flat_map(((builds, level)) => List.filled(builds, level))
}

// Whether each build of a slope adds the same amount, or multiplies by the same factor.
pub type Shape = straight | compound

// Returns times that go from one level to another, and then stay there. They first move in build
// `start`, and take `over` builds to get there, or else all the rest.
pub fn slope(
  builds: Size,
  from: F64,
  to: F64,
  start: Size = 0,
  over: Size? = none,
  shape: Shape = :straight,
) -> List<F64> {
  length: Int = over else builds - start
  List.filled_by(builds, build => {
    done = F64(Int(build + 1 - start).clamp(0, length))
    match shape {
      :straight => from + (to - from) * done / F64(length)
      :compound => from * (to / from).pow(done / F64(length))
    }
  })
}

// Adds noise whose standard deviation is that fraction of each time.
pub fn noisy(times: [F64], noise: F64, seed: Int) -> List<F64> {
  var rng = random.new(seed)
  times.map(time => time * (noise * rng.normal()).exp())
}

// Counts the seeds, from 0 to just below `trials`, that pass.
pub fn count_seeds<E>(trials: Size, passes: fn(Size) -> Bool fails E) -> Size fails E {
  var count = 0
  for seed in 0..trials { count += Int(passes(seed)) }
  count
}

// A time of 0 stands for a build that wasn't measured.
pub fn series_of(times: [F64]) -> Series { Series(times.map(time => Time.of(time))) }
