// Made-up histories for the tests.
import random
import ./series { Series, Time }

// Returns each level for its number of builds.
pub fn steps(pieces: [(Size, F64)]) -> List<F64> {
  pieces.flat_map(((builds, level)) => List.filled(builds, level))
}

// Returns times that go evenly from one level toward another.
pub fn ramp(builds: Size, from: F64, to: F64) -> List<F64> {
  List.filled_by(builds, i => from + (to - from) * F64(i) / F64(builds))
}

// Returns times that go in equal steps from the level before them, and reach the other in the last.
pub fn ramp_to(builds: Size, from: F64, to: F64) -> List<F64> {
  List.filled_by(builds, i => from + (to - from) * F64(i + 1) / F64(builds))
}

// Returns factors that go by equal ratios from 1 in build `start` to that factor `over` builds
// later.
pub fn slide(builds: Size, start: Int, over: Int, factor: F64) -> List<F64> {
  List.filled_by(builds, build => factor.pow(F64(Int(build - start).clamp(0, over)) / F64(over)))
}

// Adds noise whose standard deviation is that fraction of each time.
pub fn noisy(times: [F64], noise: F64, seed: Int) -> List<F64> {
  var rng = random.new(seed)
  times.map(time => time * (noise * rng.normal()).exp())
}

// A time of 0 stands for a build that wasn't measured.
pub fn series_of(times: [F64]) -> Series { Series(times.map(time => Time.of(time))) }
