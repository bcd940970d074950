// Runs large histories through the package, and checks what it finds. Each takes a few seconds at
// most, so a step that had become quadratic would show up as a script that seems to hang.
import benchshift { Benchmark, Report }
import random

// Makes a benchmark with 1% noise around the level that each build should have.
fn made_up(name: Str, builds: Size, repeats: Size, seed: Int, level: fn(Size) -> F64) -> Benchmark {
  var rng = random.new(seed)
  measurements = List.filled_by(builds, build => {
    List.filled_by(repeats, _ => level(build) * (1.0 + 0.01 * rng.normal()))
  })

  Benchmark { name, measurements, is_control: name.starts_with("control") }
}

fn timed(title: Str, benchmarks: [Benchmark]) -> Report {
  (report, time) = run(benchmarks)
  Console.print("{title}: {time}")
  report
}

fn run(benchmarks: [Benchmark]) -> (Report, Duration) {
  builds = List.filled_by(benchmarks[0].measurements.size, build => "b{build}")
  start = Clock.monotonic()
  report = benchshift.analyze(builds, benchmarks)
  (report, Clock.monotonic() - start)
}

// Gives the benchmarks each of the controls in turn as their yardstick.
fn with_yardsticks(benchmarks: [Benchmark]) -> List<Benchmark> {
  controls = benchmarks.filter(other => other.is_control).map(control => control.name)
  List.filled_by(benchmarks.size, i => {
    if benchmarks[i].is_control { return benchmarks[i] }
    Benchmark { ..benchmarks[i], yardstick: controls[i % controls.size] }
  })
}

// Checks that yardsticks at most double the time. It has a few tries, as the machine may be busy.
fn timed_with_yardsticks(title: Str, benchmarks: [Benchmark]) -> Report {
  named = with_yardsticks(benchmarks)
  for _ in 0..5 {
    (_, without) = run(benchmarks)
    (report, time) = run(named)
    Console.print("{title}: {time} with yardsticks, and {without} without")
    if time <= without * 2 { return report }
  }

  panic("the yardsticks more than doubled the time")
}

// The machine slows down at build 1000, and each benchmark's own code does at a build before that.
fn check_suite() {
  benchmarks = List.filled_by(205, i => {
    is_control = i >= 200
    made_up("{if is_control { "control" } else { "benchmark" }} {i}", 2000, 10, i, build => {
      code = if not is_control and build >= 100 + i { 1.2 } else { 1.0 }
      code * (if build >= 1000 { 1.1 } else { 1.0 })
    })
  })

  report = timed("205 benchmarks of 2,000 builds", benchmarks)
  if report.regressions().map(shift => shift.began) != List.filled_by(200, i => 100 + i) {
    panic("the regressions aren't the planted ones")
  }

  if report.groups.last()?.shifts.size != 205 { panic("the machine's shift isn't one group") }

  relative = timed_with_yardsticks("The same", benchmarks)
  if relative.regressions().map(shift => shift.began) != List.filled_by(200, i => 100 + i) {
    panic("the regressions against the yardsticks aren't the planted ones")
  }
}

// Only the yardsticks find these regressions, so only they have to compare them with the controls.
// That's mostly sorting, which is far slower when a script isn't optimized. So to compare these two
// times, use `stet build`.
fn check_runners() {
  var rng = random.new(8)
  runners = List.filled_by(2000, _ => [1.0, 1.15, 1.35][rng.below(3)])
  benchmarks = List.filled_by(205, i => {
    made_up("{if i >= 200 { "control" } else { "benchmark" }} {i}", 2000, 10, i, build => {
      runners[build] * (if i < 200 and build >= 1980 { 1.1 } else { 1.0 })
    })
  })

  _ = timed("205 benchmarks on three runners", benchmarks)
  report = timed("The same, with yardsticks", with_yardsticks(benchmarks))
  if report.regressions().map(shift => shift.began) != List.filled(200, 1980) {
    panic("the runners hid a regression")
  }
}

// Each benchmark has a yardstick of its own, so dividing every control by each would be quadratic.
fn check_many_yardsticks() {
  benchmarks = List.filled_by(200, i => {
    made_up("{if i >= 100 { "control" } else { "benchmark" }} {i}", 2000, 1, i, build => {
      if i == 0 and build >= 1000 { 1.2 } else { 1.0 }
    })
  })

  report = timed_with_yardsticks("100 benchmarks and 100 controls", benchmarks)
  if report.regressions().map(shift => shift.began) != [1000] { panic("not the planted one") }
}

fn check_long_histories() {
  steps = made_up("steps", 100_000, 1, 1, build => 100.0 + 20.0 * F64(build / 50 % 2))
  report = timed("100,000 builds with steps", [steps])
  if report.groups.size != 1999 { panic("missed a step") }
  if report.regressions().map(shift => shift.began) != [99_950] { panic("missed a fix") }

  var rng = random.new(2)
  either = made_up("either", 100_000, 1, 3, _ => if rng.chance(0.3) { 120.0 } else { 100.0 })
  if timed("100,000 builds with two speeds", [either]).groups.size != 0 { panic("false alarm") }
}

// The code gets 2% slower every 10,000 builds, and the machine flips between two speeds all along.
fn check_restless_machine() {
  parse = made_up("parse", 100_000, 1, 4, build => {
    (100.0 + 2.0 * F64(build / 10_000)) * flipping(build)
  })

  spin = made_up("control", 100_000, 1, 5, flipping)
  report = timed("100,000 builds on a restless machine", [parse, spin])
  if not report.regressions().any(shift => shift.is_gradual and shift.size > 0.15) {
    panic("missed the decline")
  }
}

fn flipping(build: Size) -> F64 { 1.0 + 0.2 * F64(build / 50 % 2) }

// The same, but the machine takes five builds to move, and only by 4%.
fn check_small_moves() {
  parse = made_up("parse", 100_000, 1, 6, build => {
    (100.0 + 2.0 * F64(build / 10_000)) * sliding(build)
  })

  spin = made_up("control", 100_000, 1, 7, sliding)
  report = timed("100,000 builds with small moves", [parse, spin])
  if report.regressions().is_empty() { panic("missed the decline") }
}

fn sliding(build: Size) -> F64 {
  share = min(F64(build % 100) / 5.0, 1.0)
  1.0 + 0.04 * (if build / 100 % 2 == 0 { share } else { 1.0 - share })
}

// The machine makes up for each regression, so every later stretch has to be passed over.
fn check_hidden_regressions() {
  parse = made_up("parse", 100_000, 1, 8, build => (1.1).powi((build + 50) / 100 - build / 100))
  spin = made_up("control", 100_000, 1, 9, build => (1.1).powi(-(build / 100)))
  report = timed("100,000 builds on a machine that keeps getting faster", [parse, spin])
  if report.regressions().size != 1000 { panic("the machine fixed a regression") }
}

// Each regression is reverted after the machine has got slower, so every control has to be
// followed.
fn check_reverts() {
  benchmarks = List.filled_by(205, i => {
    made_up("{if i >= 200 { "control" } else { "benchmark" }} {i}", 2000, 1, i, build => {
      (if i < 200 and 100 + i <= build < 1500 { 1.2 } else { 1.0 })
        * (if build >= 1000 { 1.3 } else { 1.0 })
    })
  })

  report = timed("205 benchmarks with reverts", benchmarks)
  if not report.regressions().is_empty() { panic("the machine held up a fix") }
}

// The control flips by itself all through a regression and its revert.
fn check_lone_control() {
  parse = made_up("parse", 100_000, 1, 10, build => if 1025 <= build < 90_025 { 1.2 } else { 1.0 })
  report = timed("100,000 builds beside a restless control", [
    parse,
    made_up("control", 100_000, 1, 11, flipping),
  ])
  if report.histories[0].shifts[0].fixed_at != 90_025 { panic("the control moved the fix") }
}

// The control creeps by itself all through a regression and its revert.
fn check_creeping_control() {
  parse = made_up("parse", 100_000, 1, 14, build => if 1025 <= build < 90_025 { 1.2 } else { 1.0 })
  spin = made_up("control", 100_000, 1, 15, build => 1.0 - F64(build) / 200_000.0)
  report = timed("100,000 builds beside a creeping control", [parse, spin])
  if report.histories[0].shifts[0].fixed_at != 90_025 { panic("the control moved the fix") }
}

// The regression is only just above the minimum size, so some stretches are bound to seem back.
fn check_no_way_back() {
  parse = made_up("parse", 100_000, 1, 16, build => {
    (if build >= 1025 { 1.055 } else { 1.0 }) * flipping(build)
  })

  spin = made_up("control", 100_000, 1, 17, flipping)
  report = timed("100,000 builds with no way back", [parse, spin])
  if report.regressions().first()?.began != 1025 { panic("the noise fixed a regression") }
}

// The machine takes ten builds over each move, and the control is only run in every other build.
fn check_sparse_control() {
  parse = made_up("parse", 100_000, 1, 12, gliding)
  var spin = made_up("control", 100_000, 1, 13, gliding)
  for build in 1..100_000 by 2 { spin.measurements[build] = [] }

  shifts = timed("100,000 builds with a sparse control", [parse, spin]).histories[0].shifts
  if shifts.count(shift => shift.is_regression()) > 25 {
    panic("over 5% of the slides up are regressions")
  }
}

fn gliding(build: Size) -> F64 {
  share = min(F64(build % 100) / 10.0, 1.0)
  1.0 + 0.25 * (if build / 100 % 2 == 0 { share } else { 1.0 - share })
}

fn main() {
  check_suite()
  check_runners()
  check_many_yardsticks()
  check_long_histories()
  check_restless_machine()
  check_small_moves()
  check_hidden_regressions()
  check_reverts()
  check_lone_control()
  check_creeping_control()
  check_no_way_back()
  check_sparse_control()
}
