// Telling slower code from a slower machine.
import benchshift { Benchmark, Cause, Options, Shift }
import ../analysis/samples { noisy, slope, steps }
import ./helpers { benchmark, beside, control, ever_regressed, report_on }

// Returns 100 builds with a little noise, which change by that factor at that build.
fn step(at: Size, factor: F64, seed: Int) -> List<F64> {
  noisy(steps([(at, 100.0), (100 - at, 100.0 * factor)]), 0.005, seed)
}

fn only_shift(times: [F64], controls: [List<F64>]) -> Shift {
  var benchmarks: List<Benchmark> = [benchmark("parse", times)]
  for i, own in controls { benchmarks.push(control("control {i}", own)) }
  [shift] = report_on(benchmarks).histories[0].shifts else panic("not one shift")
  shift
}

fn cause(times: [F64], controls: [List<F64>]) -> Cause { only_shift(times, controls).cause }

test "a shift that the control matches is the environment's" {
  factor = each(1.2, 0.8)
  shift = only_shift(step(50, factor, 1), [step(50, factor, 2)])
  expect shift.cause == :environment and not shift.is_regression()
  expect shift.controls[0].control == "control 0"
  expect shift.controls[0].size is some(size) and size.is_near(factor - 1.0, 0.005)
}

test "a shift while the control stays put is the code's" {
  expect cause(step(50, each(1.2, 0.8), 1), [step(50, 1.0, 2)]) == :code
}

test "a regression on top of a slower machine is mixed" {
  shift = only_shift(step(50, 1.4, 1), [step(50, 1.2, 2)])
  expect shift.cause == :mixed and shift.is_regression()
}

test "a control that moved at another time excuses nothing" {
  expect cause(step(50, 1.2, 1), [step(each(10, 40, 47, 53, 60, 90), 1.2, 2)]) == :code
}

test "a control that matched still counts if it later went back" {
  back = noisy(steps([(50, 100.0), (8, 120.0), (42, 100.0)]), 0.005, 2)
  expect cause(step(50, 1.2, 1), [back]) == :environment
}

test "one outlier in a control changes no cause" {
  (factor, expected) = each((1.0, Cause.code), (1.2, Cause.environment))
  var times = step(50, factor, 2)
  times[each(46..54)] = each(10.0, 100.0, 120.0, 1000.0)
  expect cause(step(50, 1.2, 1), [times]) == expected
}

test "two slow builds in a control don't excuse a regression" {
  var times = step(50, 1.0, 2)
  times[50..52].fill(130.0)
  expect cause(step(50, 1.2, 1), [times]) == :code
}

test "nor do four, if a level has to last for five" {
  var times = step(50, 1.0, 2)
  times[50..54].fill(130.0)
  benchmarks: List<Benchmark> = [benchmark("parse", step(50, 1.2, 1)), control("spin", times)]
  report = report_on(benchmarks, Options { min_builds: 5 })
  expect report.regressions().map(shift => shift.cause) == [Cause.code]
}

test "one flaky control is outvoted" {
  (moved, still) = (step(50, 1.2, 2), step(50, 1.0, 3))
  expect cause(step(50, 1.2, 1), [moved, still]) == :mixed
  expect cause(step(50, 1.2, 1), [moved, still, step(50, 1.2, 4)]) == :environment
}

test "without a control that can tell, the cause is unknown" {
  expect cause(step(50, 1.1, 1), []) == :unknown
  expect cause(step(50, 1.1, 1), [noisy(steps([(100, 100.0)]), 0.5, 2)]) == :unknown

  retired = steps([(50, 100.0), (2, 110.0), (48, 0.0)])
  shift = only_shift(step(50, 1.1, 1), [retired])
  expect shift.cause == :unknown and shift.controls[0].size is none and shift.is_regression()
}

test "a control that's only run now and then still tells" {
  var times = step(50, 1.2, 2)
  for build in 0..100 {
    if build % 7 != 0 { times[build] = 0.0 }
  }

  expect cause(step(50, 1.2, 1), [times]) == :environment
}

test "a slow decline is the environment's only if the control declines too" {
  decline = slope(200, 100.0, 115.0, start: 1, over: 200)
  times = noisy(decline, 0.005, 1)
  expect cause(times, [noisy(decline, each(0.001, 0.01), 2)]) == :environment
  expect cause(times, [noisy(steps([(200, 100.0)]), 0.005, 2)]) == :code
}

test "regressions leave out speedups, the environment and the controls" {
  report = report_on([
    benchmark("slower", steps([(10, 100.0), (10, 150.0), (10, 180.0)])),
    benchmark("faster", steps([(10, 100.0), (10, 50.0), (10, 60.0)])),
    control("spin", steps([(20, 100.0), (10, 120.0)])),
  ])

  expect report.histories[2].shifts.map(shift => shift.cause) == [Cause.environment]
  expect report.regressions().map(shift => "{shift.benchmark} {shift.began}") == ["slower 10"]
}

test "a benchmark that's only run now and then isn't blamed for the machine" {
  at = each(41..=50)
  machine = steps([(at, 1.0), (100 - at, 1.2)])
  nightly = List.filled_by(100, build => if build % 10 == 0 { machine[build] } else { 0.0 })
  expect cause(nightly, [machine]) == :environment
}

test "what the machine did while a benchmark wasn't run excuses nothing" {
  times = steps([(20, 100.0), (10, 0.0), (20, 120.0)])
  expect cause(times, [steps([(24, 1.0), (6, 0.8), (20, 1.0)])]) == :code
}

test "a machine whose moves are too big to divide out is no regression" {
  times = steps([(5, 1e300), (5, 1e-300), (5, 1e300)])
  expect ever_regressed(beside(times, times)).is_empty()
}

test "a control that moved in one of the builds to suspect matches" {
  machine = steps([(100, 1.0), (100, 1.08)])
  shift = only_shift(noisy(machine, 0.05, 130), [machine])
  expect shift.earliest <= 100 and 110 <= shift.began
  expect shift.cause == :environment
}

test "a control's far shift is no help, but takes nothing from a move that it did share" {
  times = noisy(steps([(50, 100.0), (50, 108.0)]), 0.03, 1)
  alone = noisy(steps([(60, 100.0), (40, 108.0)]), 0.03, 3)
  expect only_shift(times, [alone]).controls[0].verdict == :partly_matched

  shared = noisy(steps([(50, 100.0), (20, 108.0), (30, 130.0)]), 0.03, 2)
  expect cause(times, [shared]) == :environment
}

test "a far shift that made no difference to a control's change makes none to its verdict" {
  times = steps([(3, 100.0), (6, 120.0), (3, 180.0)])
  report = beside(times, steps([(6, 100.0), (3, 140.0), (3, 200.0)]))
  expect report.histories[0].shifts[1].cause == :environment
}
