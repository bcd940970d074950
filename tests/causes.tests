// Telling slower code from a slower machine.
import benchshift { Benchmark, Cause, Options, Reading, Shift, Time, Verdict }
import ../analysis/samples { noisy, slope, steps }
import ./helpers {
  at_factors, benchmark, beside, control, ever_regressed, on_machine, one_in, report_on, scaled,
}
import ./generated { Event, Length, Level, Quick, Swing, play, staircase }

// Returns 100 builds with a little noise, which change by that factor at that build.
fn step(at: Size, factor: F64, seed: Int) -> List<F64> {
  noisy(steps([(at, 100.0), (100 - at, 100.0 * factor)]), 0.005, seed)
}

fn only_shift(times: [F64], controls: [List<F64>]) -> Shift {
  var benchmarks: List<Benchmark> = [benchmark("parse", times)]
  for i, own in controls { benchmarks.push(control("control {i}", own)) }
  [shift] = report_on(benchmarks).histories[0].shifts else panic("not one shift")
  shift
}

fn cause(times: [F64], controls: [List<F64>]) -> Cause { only_shift(times, controls).cause }

test "a shift that the control matches is the environment's" {
  factor = each(1.2, 0.8)
  shift = only_shift(step(50, factor, 1), [step(50, factor, 2)])
  expect shift.cause == :environment and not shift.is_regression()
  expect shift.controls[0].control == "control 0"
  expect shift.controls[0].size is some(size) and size.is_near(factor - 1.0, 0.005)
}

test "a shift while the control stays put is the code's" {
  expect cause(step(50, each(1.2, 0.8), 1), [step(50, 1.0, 2)]) == :code
}

test "a regression on top of a slower machine is mixed" {
  shift = only_shift(step(50, 1.4, 1), [step(50, 1.2, 2)])
  expect shift.cause == :mixed and shift.is_regression()
}

test "a control that moved at another time excuses nothing" {
  expect cause(step(50, 1.2, 1), [step(each(10, 40, 47, 53, 60, 90), 1.2, 2)]) == :code
}

test "a control that matched still counts if it later went back" {
  back = noisy(steps([(50, 100.0), (8, 120.0), (42, 100.0)]), 0.005, 2)
  expect cause(step(50, 1.2, 1), [back]) == :environment
}

test "one outlier in a control changes no cause" {
  (factor, expected) = each((1.0, Cause.code), (1.2, Cause.environment))
  var times = step(50, factor, 2)
  times[each(46..54)] = each(10.0, 100.0, 120.0, 1000.0)
  expect cause(step(50, 1.2, 1), [times]) == expected
}

test "two slow builds in a control don't excuse a regression" {
  var times = step(50, 1.0, 2)
  times[50..52].fill(130.0)
  expect cause(step(50, 1.2, 1), [times]) == :code
}

test "four slow builds in a control don't excuse a regression, if a level has to last for five" {
  var times = step(50, 1.0, 2)
  times[50..54].fill(130.0)
  benchmarks: List<Benchmark> = [benchmark("parse", step(50, 1.2, 1)), control("spin", times)]
  report = report_on(benchmarks, Options { min_builds: 5 })
  expect report.regressions().map(shift => shift.cause) == [Cause.code]
}

test "one flaky control is outvoted" {
  (moved, still) = (step(50, 1.2, 2), step(50, 1.0, 3))
  expect cause(step(50, 1.2, 1), [moved, still]) == :mixed
  expect cause(step(50, 1.2, 1), [moved, still, step(50, 1.2, 4)]) == :environment
}

test "without a control that can tell, the cause is unknown" {
  expect cause(step(50, 1.1, 1), []) == :unknown
  expect cause(step(50, 1.1, 1), [noisy(steps([(100, 100.0)]), 0.5, 2)]) == :unknown

  retired = steps([(50, 100.0), (2, 110.0), (48, 0.0)])
  shift = only_shift(step(50, 1.1, 1), [retired])
  expect shift.cause == :unknown and shift.controls[0].size is none and shift.is_regression()
}

test "a control that's only run now and then still tells" {
  var times = step(50, 1.2, 2)
  for build in 0..100 {
    if build % 7 != 0 { times[build] = 0.0 }
  }

  expect cause(step(50, 1.2, 1), [times]) == :environment
}

test "a slow decline is the environment's only if the control declines too" {
  decline = slope(200, 100.0, 115.0, start: 1, over: 200)
  times = noisy(decline, 0.005, 1)
  expect cause(times, [noisy(decline, each(0.001, 0.01), 2)]) == :environment
  expect cause(times, [noisy(steps([(200, 100.0)]), 0.005, 2)]) == :code
}

test "regressions leave out speedups, the environment and the controls" {
  report = report_on([
    benchmark("slower", steps([(10, 100.0), (10, 150.0), (10, 180.0)])),
    benchmark("faster", steps([(10, 100.0), (10, 50.0), (10, 60.0)])),
    control("spin", steps([(20, 100.0), (10, 120.0)])),
  ])

  expect report.histories[2].shifts.map(shift => shift.cause) == [Cause.environment]
  expect report.regressions().map(shift => "{shift.benchmark} {shift.began}") == ["slower 10"]
}

test "a benchmark that's only run now and then isn't blamed for the machine" {
  at = each(41..=50)
  machine = steps([(at, 1.0), (100 - at, 1.2)])
  nightly = List.filled_by(100, build => if build % 10 == 0 { machine[build] } else { 0.0 })
  expect cause(nightly, [machine]) == :environment
}

test "what the machine did while a benchmark wasn't run excuses nothing" {
  times = steps([(20, 100.0), (10, 0.0), (20, 120.0)])
  expect cause(times, [steps([(24, 1.0), (6, 0.8), (20, 1.0)])]) == :code
}

test "a machine whose moves are too big to divide out is no regression" {
  times = steps([(5, 1e300), (5, 1e-300), (5, 1e300)])
  expect ever_regressed(beside(times, times)).is_empty()
}

test "a control that moved in one of the builds to suspect matches" {
  machine = steps([(100, 1.0), (100, 1.08)])
  shift = only_shift(noisy(machine, 0.05, 130), [machine])
  expect shift.earliest <= 100 and 110 <= shift.began
  expect shift.cause == :environment
}

test "a control's far shift is no help, but takes nothing from a move that it did share" {
  times = noisy(steps([(50, 100.0), (50, 108.0)]), 0.03, 1)
  alone = noisy(steps([(60, 100.0), (40, 108.0)]), 0.03, 3)
  expect only_shift(times, [alone]).controls[0].verdict == :partly_matched

  shared = noisy(steps([(50, 100.0), (20, 108.0), (30, 130.0)]), 0.03, 2)
  expect cause(times, [shared]) == :environment
}

test "a far shift that made no difference to a control's change makes none to its verdict" {
  times = steps([(3, 100.0), (6, 120.0), (3, 180.0)])
  report = beside(times, steps([(6, 100.0), (3, 140.0), (3, 200.0)]))
  expect report.histories[0].shifts[1].cause == :environment
}

// ---- Machines that take several builds to move, where some timings are missing or wild ----

test "a control that's run in every other build can tell that a slide is the machine's" {
  machine = slope(120, 1.0, 1.25, start: 60, over: 10)
  shifts = at_factors(machine, one_in(2, machine)).histories[0].shifts
  expect not shifts.is_empty() and shifts.all(shift => shift.cause == :environment)
}

test "a control that's run in every other build can tell that a slide is the code's" {
  regressions = at_factors(
    slope(120, 1.0, 1.25, start: 60, over: 10),
    one_in(2, steps([(120, 1.0)])),
  ).regressions()
  expect not regressions.is_empty() and regressions.all(shift => shift.cause == :code)
}

type Interval = Size where 1 <= it <= 10

// A control misses builds at regular gaps, or else wherever `is_run` says so. Either way, it's run
// in three builds on each side of the move.
test "a control that misses any builds still tells whose a move of up to a dozen builds is" (
  over: Quick,
  percent: Swing,
  gap: Interval,
  is_run: [Bool; 32],
  is_machines: Bool,
) {
  times = slope(90, 1.0, 1.0 + F64(percent) / 100.0, start: 40, over: over)
  machine = if is_machines { times } else { times.map(_ => 1.0) }
  spin = if gap > 1 {
    one_in(gap, machine, over)
  } else {
    List.filled_by(90, build => {
      if build < 3 or build >= 87 or is_run.get(build - 30) == true { machine[build] } else { 0.0 }
    })
  }

  for shift in at_factors(times, spin).histories[0].shifts {
    expect shift.cause == if is_machines { :environment } else { :code }
  }
}

test "a control abstains if it has fewer than three builds on one side of a slide" {
  machine = slope(120, 1.0, 1.25, start: 60, over: 10)
  (start, end) = each((59, 120), (0, 72))
  spin =
    one_in(2, List.filled_by(120, build => if start <= build < end { machine[build] } else { 0.0 }))
  regressions = at_factors(machine, spin).regressions()
  expect regressions.size == 3 and regressions.all(shift => shift.cause == :unknown)
}

test "a shift that runs across a step of the same move is read across all of it" {
  machine = slope(90, 1.0, 1.15, start: 40, over: 10)
  spin = machine[..3] + steps([(84, 0.0)]) + machine[87..]
  shifts = at_factors(machine, spin).histories[0].shifts
  expect shifts.map(shift => (shift.is_gradual, shift.cause.name))
    == [(true, "environment"), (false, "environment")]
  expect shifts.all(shift => shift.controls[0].size is some(size) and size.is_near(0.15, 1e-9))
}

test "a slide that the machine undoes at once is no regression, however seldom the control is run" {
  machine = slope(100, 1.0, each(0.75, 1.25), start: 60, over: 10) + steps([(60, 1.0)])
  expect ever_regressed(at_factors(machine, one_in(each(2..=10), machine))).is_empty()
}

test "a control that slides at another time excuses nothing" {
  spin = one_in(2, slope(140, 1.0, 1.25, start: each(30, 90), over: 10))
  regressions = at_factors(slope(140, 1.0, 1.25, start: 60, over: 10), spin).regressions()
  expect regressions.size == 3 and regressions.all(shift => shift.cause == :code)
}

test "one outlier just before a slide of the machine makes no regression of it" {
  machine = slope(60, 1.0, 1.25, start: 25, over: 6)
  parse = machine[..24] + [1.25] + machine[25..]
  expect at_factors(parse, machine).histories[0].shifts.map(shift => shift.cause.name)
    == ["environment"]
}

// The harm takes a narrow input, which drawing at random seldom finds. So this tries every build.
test "no single outlier makes a regression of a slide, in the benchmark or in the control" {
  set_time_limit(120s)
  (over, factor) = (each(1..=12), each(0.6, 0.9, 1.08, 1.25, 1.6))
  machine = slope(70, 1.0, factor, start: 30, over: over)
  for at in 26..34 + over {
    for time in [factor, 1.0, 0.5, 0.9, 1.1, 2.0] {
      odd = machine[..at] + [time] + machine[at + 1..]
      for report in [at_factors(odd, machine), at_factors(machine, odd)] {
        expect report.histories[0].shifts.all(shift => shift.cause == :environment)
      }
    }
  }
}

test "a step of the code's is still a regression beside a slide that the control makes more of" {
  (at, gap) = (each(34, 36, 49, 52), each(1, 2))
  machine = slope(90, 1.0, 1.2, start: 40, over: 6)
  parse = scaled(steps([(at, 1.0), (90 - at, 1.1)]), machine)
  spin = one_in(gap, machine.map(factor => factor.pow(if gap == 1 { 2.0 } else { 1.0 })))
  expect at_factors(parse, spin).regressions().any(shift => shift.earliest <= at <= shift.latest)
}

test "noise that makes a step look like a slide doesn't let a control's far step excuse it" {
  parse = one_in(3, steps([(129, 100.0), (111, 112.0)]))
  spin = steps([(120, 160.0), (120, 200.0)])
  report = beside(noisy(parse, 0.04, 39), spin)
  expect report.histories[0].shifts.map(shift => shift.is_regression()) == [true]
}

// ---- On generated histories ----

test "a control that does just what the benchmark does leaves no regression" (
  pieces: List<(Length, Level)>,
  seed: u8,
) {
  times = noisy(staircase(pieces), 0.02, seed)
  report = beside(times, times.map(time => time / 7.0))
  expect report.histories[0].shifts.all(shift => shift.cause == :environment)
  expect ever_regressed(report).is_empty()
}

test "a control that never moves excuses nothing" (pieces: List<(Length, Level)>, seed: u8) {
  times = noisy(staircase(pieces), 0.02, seed)
  report = beside(times, steps([(times.size, 5.0)]))
  expect report.histories[0].shifts.all(shift => shift.cause == :code)
}

type Gap = Size where it <= 6

fn sudden_blame(shifts: [Shift]) -> List<(F64, Cause, List<Reading>)> {
  sudden = shifts.filter(shift => not shift.is_gradual)
  sudden.map(shift => (shift.size, shift.cause, shift.controls))
}

test "builds in which a benchmark wasn't run have no say in why it shifted" (
  pieces: List<(Length, Level, Level, Gap, Level)>,
) {
  own = staircase(pieces.map(((builds, level, _, _, _)) => (builds, level)))
  theirs = staircase(pieces.map(((builds, _, level, _, _)) => (builds, level)))

  // A gap comes before each of a piece's builds, and there the control is at any level.
  var sparse = staircase([]), busy = staircase([]), at = 3
  for (builds, _, _, gap, level) in pieces {
    for _ in 0..builds {
      sparse += steps([(gap, 0.0), (1, own[at])])
      busy += steps([(gap, 100.0 + 20.0 * F64(level)), (1, theirs[at])])
      at += 1
    }
  }

  shifts = beside(sparse, busy).histories[0].shifts
  idle = List.filled_by(busy.size, build => if sparse[build] == 0.0 { 0.0 } else { busy[build] })
  expect shifts == beside(sparse, idle).histories[0].shifts

  // Taking the gaps out shortens the pauses too, which can join two gradual shifts.
  expect sudden_blame(shifts) == sudden_blame(beside(own, theirs).histories[0].shifts)
}

// The verdict that NOTES.md asks for if there's no noise, with both changes in percent.
fn exact_verdict(shift: F64, control: F64) -> Verdict {
  direction = if shift > 0.0 { 1.0 } else { -1.0 }
  left_over = direction * 100.0 * ((100.0 + shift) / (100.0 + control) - 1.0)
  if control / shift >= 0.5 {
    if left_over < 5.0 { :matched } else { :partly_matched }
  } else if direction * control >= 5.0 {
    :partly_matched
  } else {
    :unmatched
  }
}

// The fractions keep the changes off the exact borders between verdicts, where rounding decides.
test "with exact timings, each control's reading is its own step, judged as NOTES.md says" {
  set_time_limit(120s)
  own = each(5.3, 8.3, 12.3, 30.3, 59.3, -5.3, -8.3, -12.3, -30.3, -59.3)
  theirs = List.filled_by(141, i => F64(i - 70) + 0.07)
  controls = List.filled_by(theirs.size, i => {
    control("spin {i}", steps([(8, 100.0), (8, 100.0 + theirs[i])]))
  })

  report = report_on(controls + [benchmark("parse", steps([(8, 100.0), (8, 100.0 + own)]))])
  [shift] = report.histories[theirs.size].shifts else panic("not one shift")
  for i, reading in shift.controls {
    expect reading.size is some(size) and size.is_near(theirs[i] / 100.0, 1e-9)
    expect reading.verdict == exact_verdict(own, theirs[i])
  }
}

type Pace = Int where 1 <= it <= 30

test "the machine's moves alone are no regression, however long each takes" (
  moves: List<(Length, Pace, Swing)>,
) {
  var factors = steps([(3, 1.0)])
  for (builds, over, percent) in moves {
    speed = factors[factors.size - 1]
    factors += slope(over + builds, 1.0, 1.0 + F64(percent) / 100.0, over: over, shape: :compound)
      .map(factor => speed * factor)
  }

  expect ever_regressed(on_machine(factors.map(_ => 100.0), factors)).is_empty()
}

test "a control's jumps that the benchmark doesn't make excuse none of the code's shifts" (
  events: List<(Length, Event)>,
  is_improving: Bool,
) {
  (costs, factors) = play(events, is_improving)
  report = beside(costs, factors)
  expect report.histories[0].shifts.all(shift => shift.cause != :environment)
}

// The benchmark's change is the machine's to the power of this many hundredths. The controls match
// every one of these.
type Sensitivity = Int where 60 <= it <= 107

test "the machine's shifts alone are no regression, however much the benchmark feels them" (
  pieces: List<(Length, Level)>,
  sensitivity: Sensitivity,
) {
  (_, factors) = play(pieces.map(((builds, level)) => (builds, Event.machine(level))), false)
  times = factors.map(factor => factor.pow(F64(sensitivity) / 100.0))
  report = beside(times, factors)
  expect report.histories[0].shifts.all(
    shift => shift.cause == :environment and not shift.is_gradual
  )
}

type Faint = Int where 5 <= it < 60

test "the machine's shifts are no regression if they're felt so little that they only add up slowly" (
  pieces: List<(Length, Level)>,
  sensitivity: Faint,
) {
  (_, factors) = play(pieces.map(((builds, level)) => (builds, Event.machine(level))), false)
  times = factors.map(factor => factor.pow(F64(sensitivity) / 100.0))
  expect ever_regressed(beside(times, factors)).is_empty()
}

test "whatever the timings, a control that has the same ones leaves no regression" (
  pieces: List<(Length, Time)>,
) {
  times = steps([(3, 1.0)] + pieces.map(((builds, time)) => (Size(builds), F64(time))))
  expect ever_regressed(beside(times, times)).is_empty()
}

type Spacing = Size where 1 <= it <= 3
type MinBuilds = Size where 3 <= it <= 6

test "a control only matches a sudden shift if it has one of its own nearby" (
  pieces: List<(Length, Level)>,
  level: Level,
  spacing: Spacing,
  min_builds: MinBuilds,
  seed: u8,
) {
  // The benchmark is noisy, is only run in some builds, and steps once.
  lead = 40 * spacing
  var theirs = List.filled(lead, 160.0)
  for (builds, speed) in pieces {
    theirs.grow_by(builds + min_builds, 100.0 + 20.0 * F64(speed))
  }

  theirs.grow_by(lead, 100.0 + 20.0 * F64(level))
  own = List.filled_by(theirs.size, build => {
    cost = if build < lead + Int(seed) % 30 { 100.0 } else if level > 3 { 112.0 } else { 89.0 }
    if build % spacing == 0 { cost } else { 0.0 }
  })

  report = beside(noisy(own, 0.04, seed), theirs, options: Options { min_builds })

  for shift in report.histories[0].shifts {
    if shift.is_gradual or shift.controls[0].verdict != :matched { continue }
    expect report.histories[1].shifts.any(other => {
      (from, to) = (min(shift.latest, other.latest), max(shift.earliest, other.earliest))
      to <= from or own[from..to].count(time => time > 0.0) < min_builds
    })
  }
}
