// Machines that take several builds to move, where some timings are missing or wild.
import ../analysis/samples { noisy, slope, steps }
import ./helpers { at_factors, beside, ever_regressed, one_in, scaled }

test "a control that's run in every other build can tell that a slide is the machine's" {
  machine = slope(120, 1.0, 1.25, start: 60, over: 10)
  shifts = at_factors(machine, one_in(2, machine)).histories[0].shifts
  expect not shifts.is_empty() and shifts.all(shift => shift.cause == :environment)
}

test "or that it's the code's" {
  regressions = at_factors(
    slope(120, 1.0, 1.25, start: 60, over: 10),
    one_in(2, steps([(120, 1.0)])),
  ).regressions()
  expect not regressions.is_empty() and regressions.all(shift => shift.cause == :code)
}

type Over = Size where 1 <= it <= 12
type Percent = Int where -40 <= it <= 60
type Gap = Size where 1 <= it <= 10

// A control misses builds at regular gaps, or else wherever `is_run` says so. Either way, it's run
// in three builds on each side of the move.
test "a control that misses any builds still tells whose a move of up to a dozen builds is" (
  over: Over,
  percent: Percent,
  gap: Gap,
  is_run: [Bool; 32],
  is_machines: Bool,
) {
  times = slope(90, 1.0, 1.0 + F64(percent) / 100.0, start: 40, over: over)
  machine = if is_machines { times } else { times.map(_ => 1.0) }
  spin = if gap > 1 {
    one_in(gap, machine, over)
  } else {
    List.filled_by(90, build => {
      if build < 3 or build >= 87 or is_run.get(build - 30) == true { machine[build] } else { 0.0 }
    })
  }

  for shift in at_factors(times, spin).histories[0].shifts {
    expect shift.cause == if is_machines { :environment } else { :code }
  }
}

test "with fewer than three builds on one side of the move, it abstains" {
  machine = slope(120, 1.0, 1.25, start: 60, over: 10)
  (start, end) = each((59, 120), (0, 72))
  spin =
    one_in(2, List.filled_by(120, build => if start <= build < end { machine[build] } else { 0.0 }))
  regressions = at_factors(machine, spin).regressions()
  expect regressions.size == 3 and regressions.all(shift => shift.cause == :unknown)
}

test "a shift that runs across a step of the same move is read across all of it" {
  machine = slope(90, 1.0, 1.15, start: 40, over: 10)
  spin = machine[..3] + steps([(84, 0.0)]) + machine[87..]
  shifts = at_factors(machine, spin).histories[0].shifts
  expect shifts.map(shift => (shift.is_gradual, shift.cause.name))
    == [(true, "environment"), (false, "environment")]
  expect shifts.all(shift => shift.controls[0].size is some(size) and size.is_near(0.15, 1e-9))
}

test "a slide is left out of a decline, however seldom the control is run" {
  costs = steps([(50, 1.0), (50, 1.02), (100, 1.04), (50, 1.06), (50, 1.08)])
  machine = slope(300, 1.0, each(0.75, 1.25), start: 146, over: 10)
  [shift] = at_factors(scaled(costs, machine), one_in(each(2, 3, 7), machine)).regressions()
    else panic("not one regression")
  expect shift.size.is_near(0.08, 1e-9) and shift.cause == :code
}

test "and it's no regression if the machine then comes back at once" {
  machine = slope(100, 1.0, each(0.75, 1.25), start: 60, over: 10) + steps([(60, 1.0)])
  expect ever_regressed(at_factors(machine, one_in(each(2..=10), machine))).is_empty()
}

test "a control that slides at another time excuses nothing" {
  spin = one_in(2, slope(140, 1.0, 1.25, start: each(30, 90), over: 10))
  regressions = at_factors(slope(140, 1.0, 1.25, start: 60, over: 10), spin).regressions()
  expect regressions.size == 3 and regressions.all(shift => shift.cause == :code)
}

test "one outlier just before a slide of the machine makes no regression of it" {
  machine = slope(60, 1.0, 1.25, start: 25, over: 6)
  parse = machine[..24] + [1.25] + machine[25..]
  expect at_factors(parse, machine).histories[0].shifts.map(shift => shift.cause.name)
    == ["environment"]
}

// The harm takes a narrow input, which drawing at random seldom finds. So this tries every build.
test "nor does one of any size in any build of any slide, in the benchmark or in the control" {
  set_time_limit(120s)
  (over, factor) = (each(1..=12), each(0.6, 0.9, 1.08, 1.25, 1.6))
  machine = slope(70, 1.0, factor, start: 30, over: over)
  for at in 26..34 + over {
    for time in [factor, 1.0, 0.5, 0.9, 1.1, 2.0] {
      odd = machine[..at] + [time] + machine[at + 1..]
      for report in [at_factors(odd, machine), at_factors(machine, odd)] {
        expect report.histories[0].shifts.all(shift => shift.cause == :environment)
      }
    }
  }
}

test "a step of the code's is still a regression beside a slide that the control makes more of" {
  (at, gap) = (each(34, 36, 49, 52), each(1, 2))
  machine = slope(90, 1.0, 1.2, start: 40, over: 6)
  parse = scaled(steps([(at, 1.0), (90 - at, 1.1)]), machine)
  spin = one_in(gap, machine.map(factor => factor.pow(if gap == 1 { 2.0 } else { 1.0 })))
  expect at_factors(parse, spin).regressions().any(shift => shift.earliest <= at <= shift.latest)
}

test "nor does noise that makes a step look like a slide let a control's far step excuse it" {
  parse = one_in(3, steps([(129, 100.0), (111, 112.0)]))
  spin = steps([(120, 160.0), (120, 200.0)])
  report = beside(noisy(parse, 0.04, 39), spin)
  expect report.histories[0].shifts.map(shift => shift.is_regression()) == [true]
}
