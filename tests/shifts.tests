// Finding shifts in one benchmark.
import benchshift { MinSize, Options, Shift, Time }
import ../analysis/samples { noisy, slope, steps }
import ./helpers { benchmark, beside, report_on }
import ./generated { Length, Level, staircase }

fn shifts_in(times: [F64], options: Options = Options {}) -> List<Shift> {
  report_on([benchmark("parse", times)], options).histories[0].shifts
}

test "a shift has its start and its size" {
  [slower, faster] = shifts_in(steps([(10, 100.0), (10, 125.0), (10, 100.0)])) else panic("not two")
  expect slower.benchmark == "parse" and not slower.is_gradual
  expect (slower.earliest, slower.began, slower.latest) == (10, 10, 10)
  expect (slower.before.median, slower.after.median, slower.size) == (100.0, 125.0, 0.25)
  expect (faster.began, faster.size) == (20, -0.2)
}

test "a shift below the minimum size divides the history, but isn't flagged" {
  times = steps([(10, 100.0), (10, 103.0)])
  expect report_on([benchmark("parse", times)]).histories[0].stretches.size == 2
  expect shifts_in(times).is_empty()
  expect shifts_in(times, Options { min_size: 0.03 }).map(shift => shift.size) == [0.03]
}

// Returns where each shift began and ended, in a history that has ten builds at each level.
fn spans(levels: [F64]) -> List<(Size, Size)> {
  shifts_in(steps(levels.map(level => (10, level)))).map(shift => (shift.began, shift.latest))
}

test "a sudden shift is flagged from the minimum size up, in either direction" {
  expect spans([100.0, each(105.0, 95.0, 300.0)]) == [(10, 10)]
  expect spans([100.0, each(104.99, 95.01)]).is_empty()
}

test "a sudden shift stands apart from the small steps around it" {
  expect spans([100.0, 102.0, 120.0, 122.0]) == [(20, 20)]
  expect spans([100.0, 103.0, 106.0, 130.0, 133.0]) == [(10, 20), (30, 30)]
}

test "one outlying build is never a shift, wherever it is and however wild" {
  var times = noisy(steps([(each(3, 6, 7, 20), 100.0)]), each(0.0, 0.01), 1)
  times[each(0..20) % times.size] = each(1e-300, 90.0, 110.0, 1e300)
  expect shifts_in(times, Options { min_size: 0.0 }).is_empty()
}

test "an outlier doesn't turn a difference that's within the noise into a shift" {
  var times = [104.8, 108.5, each(0.0, 104.0, 130.0, 1026.0, 1e300), 103.3, 101.1, 100.9]
  if each(false, true) { times.reverse() }
  expect shifts_in(times).is_empty()

  // The same goes for a build that's far too fast.
  expect shifts_in(times.map(time => if time == 0.0 { 0.0 } else { 1.0 / time })).is_empty()
}

test "a clear shift is reported even if its few builds are far from one another" {
  later = each([120.0, 120.0, 1000.0], [120.0, 140.0, 200.0])
  expect shifts_in(steps([(10, 100.0)]) + later).map(shift => shift.began) == [10]
}

test "an outlier doesn't hide a shift, or change its size" {
  var times = steps([(10, 100.0), (10, 110.0)])
  times[each(0..20)] = each(1.0, 1000.0)
  expect shifts_in(times).map(shift => shift.size) == [0.1]
}

test "a slow decline is one gradual shift" {
  times = slope(250, 100.0, 115.0, start: 51, over: 150)
  [shift] = shifts_in(noisy(times, each(0.0, 0.005), 1)) else panic("not one shift")
  expect shift.is_gradual and shift.size.is_near(0.15, 0.01)
  expect 50 <= shift.began <= 70 and 180 <= shift.latest <= 210
}

test "a shift is found whatever unit the timings are in" {
  unit = each(1e-300, 1e-9, 1e9, 1e300)
  times = noisy(steps([(30, 100.0 * unit), (30, 120.0 * unit)]), 0.01, 1)
  expect shifts_in(times).map(shift => shift.began) == [30]
}

type Height = Int where 0 <= it <= 8
type Few = Int where 1 <= it <= 8

test "a shift's start is within its range" (pieces: List<(Length, Level)>, seed: u8) {
  times = [100.0] + steps(pieces.map(((builds, level)) => {
    (builds, if level == 0 { 0.0 } else { 100.0 + 2.0 * F64(level) })
  }))

  for shift in shifts_in(noisy(times, 0.005, seed)) {
    expect shift.before.start < shift.earliest <= shift.began <= shift.latest < shift.after.end
  }
}

test "benchmarks that moved in the same build are grouped, whichever way they went" {
  report = report_on([
    benchmark("late", noisy(steps([(40, 100.0), (20, 120.0)]), 0.01, 1)),
    benchmark("slower", noisy(steps([(20, 100.0), (40, 120.0)]), 0.01, 2)),
    benchmark("steady", noisy(steps([(60, 100.0)]), 0.01, 3)),
    benchmark("faster", noisy(steps([(20, 100.0), (40, 70.0)]), 0.01, 4)),
  ])

  [first, second] = report.groups else panic("not two groups")
  expect first.earliest == 20 and first.shifts.map(shift => shift.benchmark) == ["slower", "faster"]
  expect second.earliest == 40 and second.shifts.map(shift => shift.benchmark) == ["late"]
}

test "two outliers don't hide a shift in exact timings" {
  var times = steps([(40, 100.0), (40, 110.0)])
  (times[10], times[20]) = (300.0, 300.0)
  expect shifts_in(times).map(shift => (shift.began, shift.size)) == [(40, 0.1)]
}

type Slot = Int where 0 <= it <= 15
type Percent = Int where 6 <= it <= 60

test "outliers that are apart don't hide a shift, however many and however wild" (
  outliers: List<(Slot, Time)>,
  percent: Percent,
  place: Few,
) {
  later = 100.0 + F64(percent)
  var times = steps([(80, 100.0), (80, later)])
  for (slot, time) in outliers { times[10 * slot + place + 1] = time }

  [shift] = shifts_in(times) else panic("not one shift")
  expect shift.earliest <= 80 <= shift.latest
  expect (shift.before.median, shift.after.median) == (100.0, later)
}

test "old noise doesn't hide a shift once the benchmark has calmed down" {
  calm = noisy(steps([(80, 100.0), (5, 108.0)]), 0.002, 2)
  times = noisy(steps([(200, 200.0)]), 0.08, 1) + calm
  expect shifts_in(times).map(shift => shift.began) == [200, 280]
}

test "a long, clear shift is found if a level has to last for many builds" {
  times = noisy(steps([(100, 100.0), (100, 110.0)]), 0.05, 1)
  expect shifts_in(times, Options { min_builds: 30 }).size == 1
}

type Least = Size where 3 <= it <= 20
type Extra = Size where it <= 25
type Wild = Int where -60 <= it <= 60

test "a new level that holds is found after any level of min_builds, whichever build is an outlier" (
  min_builds: Least,
  extra: (Extra, Extra),
  at: u8,
  outlier: Wild,
  percent: Percent,
  is_speedup: Bool,
) {
  later = if is_speedup { 100.0 - F64(percent) } else { 100.0 + F64(percent) }
  builds = min_builds + extra.0

  // In under eight builds, a step and an outlier are half of the changes, which makes them noise.
  var times = steps([(builds, 100.0), (max(min_builds, 5) + extra.1, later)])
  times[at % builds] = if outlier % 5 == 0 { later } else { 100.0 * (1.1).powi(outlier) }

  // If a build at either end is at the new level, the rest are a spell that's a build too short.
  if extra.0 == 0 and [times[0], times[builds - 1]].any(end => end.is_near(later, 1e-6)) { return }

  [shift] = shifts_in(times, Options { min_builds }) else panic("not one shift")
  expect shift.earliest <= builds <= shift.latest + 1
  expect (shift.before.median, shift.after.median) == (100.0, later)
}

test "with exact timings, the shifts are just the builds that differ from the one before" (
  pieces: List<(Length, Level)>,
) {
  times = staircase(pieces)
  var expected = List<(Size, F64)>()
  for build in 1..times.size {
    (before, after) = (times[build - 1], times[build])
    if after != before { expected.push((build, (after - before) / before)) }
  }

  shifts = report_on([benchmark("parse", times)]).histories[0].shifts
  expect shifts.map(shift => (shift.began, shift.size)) == expected
}

test "any timings at all get a sound report" (
  pieces: List<(Length, Time?, Time?)>,
  min_size: MinSize,
) {
  var own: List<F64> = [1.0], theirs: List<F64> = [1.0]
  for (builds, time, control_time) in pieces {
    own.grow_by(builds, time else 0.0)
    theirs.grow_by(builds, control_time else 0.0)
  }

  report = beside(own, theirs, options: Options { min_size })
  expect not "{report}".contains("NaN")
  expect report.groups.sum(group => group.shifts.size)
    == report.histories.sum(history => history.shifts.size)

  for history in report.histories {
    for build in 0..own.size {
      expect history.stretches.count(stretch => stretch.start <= build < stretch.end) == 1
    }

    expect history.shifts.all(shift => shift.size.abs() >= min_size)
  }
}
