// The rules in NOTES.md, on generated histories.
import benchshift { Benchmark, Cause, MinSize, Options, Reading, Shift, Time, Verdict }
import ../analysis/samples { noisy, slope, steps }
import ./helpers { benchmark, beside, control, ever_regressed, on_machine, report_on, scaled }

type Length = Size where 3 <= it <= 12
type Level = Int where 0 <= it <= 6

// Each level is at least 10% from every other.
fn staircase(pieces: [(Length, Level)]) -> List<F64> {
  steps([(3, 100.0)] + pieces.map(((builds, level)) => (Size(builds), 100.0 + 20.0 * F64(level))))
}

test "with exact timings, the shifts are just the builds that differ from the one before" (
  pieces: List<(Length, Level)>,
) {
  times = staircase(pieces)
  var expected = List<(Size, F64)>()
  for build in 1..times.size {
    (before, after) = (times[build - 1], times[build])
    if after != before { expected.push((build, (after - before) / before)) }
  }

  shifts = report_on([benchmark("parse", times)]).histories[0].shifts
  expect shifts.map(shift => (shift.began, shift.size)) == expected
}

test "a control that does just what the benchmark does leaves no regression" (
  pieces: List<(Length, Level)>,
  seed: u8,
) {
  times = noisy(staircase(pieces), 0.02, seed)
  report = beside(times, times.map(time => time / 7.0))
  expect report.histories[0].shifts.all(shift => shift.cause == :environment)
  expect ever_regressed(report).is_empty()
}

test "a control that never moves excuses nothing" (pieces: List<(Length, Level)>, seed: u8) {
  times = noisy(staircase(pieces), 0.02, seed)
  report = beside(times, steps([(times.size, 5.0)]))
  expect report.histories[0].shifts.all(shift => shift.cause == :code)
}

type Gap = Size where it <= 6

fn sudden_blame(shifts: [Shift]) -> List<(F64, Cause, List<Reading>)> {
  sudden = shifts.filter(shift => not shift.is_gradual)
  sudden.map(shift => (shift.size, shift.cause, shift.controls))
}

test "builds in which a benchmark wasn't run have no say in why it shifted" (
  pieces: List<(Length, Level, Level, Gap, Level)>,
) {
  own = staircase(pieces.map(((builds, level, _, _, _)) => (builds, level)))
  theirs = staircase(pieces.map(((builds, _, level, _, _)) => (builds, level)))

  // A gap comes before each of a piece's builds, and there the control is at any level.
  var sparse = staircase([]), busy = staircase([]), at = 3
  for (builds, _, _, gap, level) in pieces {
    for _ in 0..builds {
      sparse += steps([(gap, 0.0), (1, own[at])])
      busy += steps([(gap, 100.0 + 20.0 * F64(level)), (1, theirs[at])])
      at += 1
    }
  }

  shifts = beside(sparse, busy).histories[0].shifts
  idle = List.filled_by(busy.size, build => if sparse[build] == 0.0 { 0.0 } else { busy[build] })
  expect shifts == beside(sparse, idle).histories[0].shifts

  // Taking the gaps out shortens the pauses too, which can join two gradual shifts.
  expect sudden_blame(shifts) == sudden_blame(beside(own, theirs).histories[0].shifts)
}

// The verdict that NOTES.md asks for if there's no noise, with both changes in percent.
fn exact_verdict(shift: F64, control: F64) -> Verdict {
  direction = if shift > 0.0 { 1.0 } else { -1.0 }
  left_over = direction * 100.0 * ((100.0 + shift) / (100.0 + control) - 1.0)
  if control / shift >= 0.5 {
    if left_over < 5.0 { :matched } else { :partly_matched }
  } else if direction * control >= 5.0 {
    :partly_matched
  } else {
    :unmatched
  }
}

// The fractions keep the changes off the exact borders between verdicts, where rounding decides.
test "with exact timings, each control's reading is its own step, judged as NOTES.md says" {
  set_time_limit(120s)
  own = each(5.3, 8.3, 12.3, 30.3, 59.3, -5.3, -8.3, -12.3, -30.3, -59.3)
  theirs = List.filled_by(141, i => F64(i - 70) + 0.07)
  controls = List.filled_by(theirs.size, i => {
    control("spin {i}", steps([(8, 100.0), (8, 100.0 + theirs[i])]))
  })

  report = report_on(controls + [benchmark("parse", steps([(8, 100.0), (8, 100.0 + own)]))])
  [shift] = report.histories[theirs.size].shifts else panic("not one shift")
  for i, reading in shift.controls {
    expect reading.size is some(size) and size.is_near(theirs[i] / 100.0, 1e-9)
    expect reading.verdict == exact_verdict(own, theirs[i])
  }
}

// The code gets that many small steps slower, or the machine goes to a level.
type Event = code(Nudge) | machine(Level)
type Nudge = Int where -1 <= it <= 2

// Returns the code's cost and the machine's factor in each build. A small step is 2%, or -2% if the
// code is improving, and each of the machine's levels is at least 9% from every other.
fn play(events: [(Length, Event)], is_improving: Bool) -> (List<F64>, List<F64>) {
  var costs = steps([(3, 100.0)]), factors = steps([(3, 1.0)]), nudges = 0, factor = 1.0
  for (builds, event) in events {
    match event {
      :code(nudge) => nudges += if is_improving { -nudge } else { nudge }
      :machine(level) => factor = (1.1).pow(F64(level - 3))
    }

    costs.grow_by(builds, 100.0 * (1.02).pow(F64(nudges)))
    factors.grow_by(builds, factor)
  }

  (costs, factors)
}

fn outline(shifts: [Shift]) -> List<Text> {
  shifts.map(shift => {
    "{shift.began}-{shift.latest} {shift.size.to_fixed(6)} {shift.is_gradual} {shift.cause.name}"
  })
}

test "the code's shifts and the machine's are each reported just as they'd be alone" (
  events: List<(Length, Event)>,
  is_improving: Bool,
) {
  (costs, factors) = play(events, is_improving)
  code_alone = on_machine(costs, factors.map(_ => 1.0)).histories[0].shifts
  machine_alone = on_machine(costs.map(_ => 100.0), factors).histories[0].shifts
  expect machine_alone.all(shift => shift.cause == :environment)
  expect outline(on_machine(costs, factors).histories[0].shifts)
    == outline((code_alone + machine_alone).sorted_by(shift => shift.began))
}

// The machine gets this many percent slower or faster, which is never a shift by itself.
type Slip = Int where -4 <= it <= 4

// Each event comes with a small move of the machine's, which is the same number of builds later.
fn play_with_slips(events: [(Length, Event, Slip)], is_improving: Bool) -> (List<F64>, List<F64>) {
  (costs, factors) = play(
    events
      .map(((builds, event, _)) => (builds, event))
      .flat_map(pair => [pair, (pair.0, Event.code(0))]),
    is_improving,
  )
  var slips = steps([(3, 1.0)])
  for (builds, _, slip) in events {
    speed = slips[slips.size - 1]
    slips += steps([(builds, speed), (builds, speed * (1.0 + F64(slip) / 100.0))])
  }

  (costs, scaled(factors, slips))
}

test "they are too if the machine also makes moves that are below the minimum size" (
  events: List<(Length, Event, Slip)>,
  is_improving: Bool,
) {
  (costs, factors) = play_with_slips(events, is_improving)
  code_alone = on_machine(costs, factors.map(_ => 1.0)).histories[0].shifts
  machine_alone = on_machine(costs.map(_ => 100.0), factors).histories[0].shifts
  expect machine_alone.all(shift => shift.cause == :environment)

  report = on_machine(costs, factors)
  expect outline(report.histories[1].shifts) == outline(machine_alone)
  expect outline(report.histories[0].shifts)
    == outline((code_alone + machine_alone).sorted_by(shift => shift.began))
}

type Quick = Int where 1 <= it <= 12
type Swing = Int where -40 <= it <= 60

test "a move of any size that's over within a dozen builds changes none of the code's shifts" (
  events: List<(Nudge, Quick, Swing)>,
  is_improving: Bool,
) {
  // In each round the code takes a small step, and then the machine moves by that many percent.
  var costs = steps([(12, 100.0)]), factors = steps([(12, 1.0)]), nudges = 0
  for (nudge, over, percent) in events {
    builds = 24 + over
    nudges += if is_improving { -nudge } else { nudge }
    costs.grow_by(builds, 100.0 * (1.02).powi(nudges))
    speed = factors[factors.size - 1]
    factors += slope(
      builds,
      1.0,
      1.0 + F64(percent) / 100.0,
      start: 13,
      over: over,
      shape: :compound,
    ).map(factor => speed * factor)
  }

  shifts = on_machine(costs, factors).histories[0].shifts
  expect outline(shifts.filter(shift => shift.cause != :environment))
    == outline(on_machine(costs, factors.map(_ => 1.0)).histories[0].shifts)
}

type Pace = Int where 1 <= it <= 30

test "the machine's moves alone are no regression, however long each takes" (
  moves: List<(Length, Pace, Swing)>,
) {
  var factors = steps([(3, 1.0)])
  for (builds, over, percent) in moves {
    speed = factors[factors.size - 1]
    factors += slope(over + builds, 1.0, 1.0 + F64(percent) / 100.0, over: over, shape: :compound)
      .map(factor => speed * factor)
  }

  expect ever_regressed(on_machine(factors.map(_ => 100.0), factors)).is_empty()
}

test "a control's jumps that the benchmark doesn't make excuse none of the code's shifts" (
  events: List<(Length, Event)>,
  is_improving: Bool,
) {
  (costs, factors) = play(events, is_improving)
  report = beside(costs, factors)
  expect report.histories[0].shifts.all(shift => shift.cause != :environment)
}

test "a gradual shift is just the code's small steps inside it, or else just the machine's" (
  events: List<(Length, Event, Bool)>,
  is_improving: Bool,
) {
  // Each small step is either the code's or the machine's.
  (small_steps, jumps) = play(events.map(((builds, event, _)) => (builds, event)), is_improving)
  (creep, _) = play(
    events.map(((builds, event, is_machine)) => {
      (builds, if is_machine { event } else { Event.code(0) })
    }),
    is_improving,
  )

  report = beside(scaled(small_steps, jumps), scaled(creep, jumps))

  for shift in report.histories[0].shifts.filter(shift => shift.is_gradual) {
    (from, to) = (shift.before.start, shift.after.start)
    machines = creep[to] / creep[from]
    is_machines = shift.cause == :environment
    own = if is_machines { machines } else { small_steps[to] / small_steps[from] / machines }
    expect shift.size.is_near(own - 1.0, 1e-9)
    size = shift.controls[0].size else panic("not measured")
    expect size.is_near(if is_machines { machines - 1.0 } else { 0.0 }, 1e-9)
  }
}

// The machine is this many times 1.7% slower, so its moves fall on both sides of the minimum size.
type Speed = Int where 0 <= it <= 8
type Moves = Size where 2 <= it <= 30

test "a machine that goes round the same speeds has no gradual shift beyond one lap's small moves" (
  others: List<Speed>,
  builds: Length,
  moves: Moves,
) {
  lap = [1.0] + others.first_items(3).map(speed => (1.017).powi(speed))
  var up = 0.0, down = 0.0
  for i, speed in lap {
    size = lap[(i + 1) % lap.size] / speed - 1.0
    if 0.0 < size < 0.05 { up += size.log1p() }
    if -0.05 < size < 0.0 { down += size.log1p() }
  }

  machine = List.filled_by(moves * builds, build => lap[build / builds % lap.size])
  for history in on_machine(machine.map(_ => 100.0), machine).histories {
    expect history.shifts.all(shift => {
      not shift.is_gradual or down - 1e-9 <= shift.size.log1p() <= up + 1e-9
    })
  }
}

type Percent = Int where 6 <= it <= 80

test "a step of the code's at either end of a spell is a regression, among its builds to suspect" (
  builds: Length,
  level: Level,
  percent: Percent,
  is_at_start: Bool,
) {
  (factor, cost) = ((1.2).pow(F64(level - 3)), 1.0 + F64(percent) / 100.0)
  at = if is_at_start { 20 } else { 20 + builds }

  // If the two cancel, the benchmark doesn't shift there. NOTES.md has that rule.
  jump = if is_at_start { cost * factor } else { cost / factor }
  if 0.949 < jump < 1.051 { return }

  costs = steps([(at, 1.0), (60 - at, cost)])
  report = on_machine(costs, steps([(20, 1.0), (builds, factor), (40 - builds, 1.0)]))
  expect report.regressions().any(shift => shift.earliest <= at <= shift.latest)
}

// The benchmark's change is the machine's to the power of this many hundredths. The controls match
// every one of these.
type Sensitivity = Int where 60 <= it <= 107

test "the machine's shifts alone are no regression, however much the benchmark feels them" (
  pieces: List<(Length, Level)>,
  sensitivity: Sensitivity,
) {
  (_, factors) = play(pieces.map(((builds, level)) => (builds, Event.machine(level))), false)
  times = factors.map(factor => factor.pow(F64(sensitivity) / 100.0))
  report = beside(times, factors)
  expect report.histories[0].shifts.all(
    shift => shift.cause == :environment and not shift.is_gradual
  )
}

type Faint = Int where 5 <= it < 60

test "nor are they if the benchmark feels them so little that they only add up slowly" (
  pieces: List<(Length, Level)>,
  sensitivity: Faint,
) {
  (_, factors) = play(pieces.map(((builds, level)) => (builds, Event.machine(level))), false)
  times = factors.map(factor => factor.pow(F64(sensitivity) / 100.0))
  expect ever_regressed(beside(times, factors)).is_empty()
}

test "any timings at all get a sound report" (
  pieces: List<(Length, Time?, Time?)>,
  min_size: MinSize,
) {
  var own: List<F64> = [1.0], theirs: List<F64> = [1.0]
  for (builds, time, control_time) in pieces {
    own.grow_by(builds, time else 0.0)
    theirs.grow_by(builds, control_time else 0.0)
  }

  report = beside(own, theirs, options: Options { min_size })
  expect not "{report}".contains("NaN")
  expect report.groups.sum(group => group.shifts.size)
    == report.histories.sum(history => history.shifts.size)

  for history in report.histories {
    for build in 0..own.size {
      expect history.stretches.count(stretch => stretch.start <= build < stretch.end) == 1
    }

    expect history.shifts.all(shift => shift.size.abs() >= min_size)
  }
}

test "whatever the timings, a control that has the same ones leaves no regression" (
  pieces: List<(Length, Time)>,
) {
  times = steps([(3, 1.0)] + pieces.map(((builds, time)) => (Size(builds), F64(time))))
  expect ever_regressed(beside(times, times)).is_empty()
}

test "any measurements at all get a time that's among them" (first: Time, rest: List<Time>) {
  timings = [F64(first)] + rest.map(time => F64(time))
  history = report_on([Benchmark { name: "parse", measurements: [timings] }]).histories[0]
  time = history.times[0] else panic("no time")
  warm = timings[history.discarded[0]..]
  expect warm.any(timing => timing <= time) and warm.any(timing => timing >= time)
}

type Spacing = Size where 1 <= it <= 3
type MinBuilds = Size where 3 <= it <= 6

test "a control only matches a sudden shift if it has one of its own nearby" (
  pieces: List<(Length, Level)>,
  level: Level,
  spacing: Spacing,
  min_builds: MinBuilds,
  seed: u8,
) {
  // The benchmark is noisy, is only run in some builds, and steps once.
  lead = 40 * spacing
  var theirs = List.filled(lead, 160.0)
  for (builds, speed) in pieces {
    theirs.grow_by(builds + min_builds, 100.0 + 20.0 * F64(speed))
  }

  theirs.grow_by(lead, 100.0 + 20.0 * F64(level))
  own = List.filled_by(theirs.size, build => {
    cost = if build < lead + Int(seed) % 30 { 100.0 } else if level > 3 { 112.0 } else { 89.0 }
    if build % spacing == 0 { cost } else { 0.0 }
  })

  report = beside(noisy(own, 0.04, seed), theirs, options: Options { min_builds })

  for shift in report.histories[0].shifts {
    if shift.is_gradual or shift.controls[0].verdict != :matched { continue }
    expect report.histories[1].shifts.any(other => {
      (from, to) = (min(shift.latest, other.latest), max(shift.earliest, other.earliest))
      to <= from or own[from..to].count(time => time > 0.0) < min_builds
    })
  }
}

type Start = Int where 20 <= it <= 260

test "an exact rise is found in full, whatever move of a dozen builds the machine makes in it" (
  start: Start,
  over: Quick,
  percent: Swing,
) {
  set_time_limit(120s)
  machine =
    slope(300, 1.0, 1.0 + F64(percent) / 100.0, start: start + 1, over: over, shape: :compound)
  found = on_machine(slope(300, 100.0, 112.0, start: 1, over: 300), machine).regressions()

  // A small move against the rise takes it over the same levels again, and now and then those make
  // one stretch. Then the move has no step to leave out, which is a limit in README.md.
  hidden = if -3 <= percent < 0 { F64(-percent) / 100.0 } else { 0.0 }
  expect found.any(shift => shift.is_gradual and 0.105 - hidden <= shift.size <= 0.135)
}
