// The rules in NOTES.md about fixes, on generated histories.
import benchshift { Benchmark, History, Options, Report, Shift, Stretch }
import ../analysis/samples { noisy, slope, steps }
import ./helpers { benchmark, beside, control, fixed_at, on_machine, one_in, report_on, scaled }

type Length = Size where 3 <= it <= 12
type Level = Int where 0 <= it <= 8
type Percent = Int where 0 <= it <= 12

// Finds the fix from the plain medians, without a thought for the machine.
fn plain_fix(shift: Shift, history: History, min_size: F64) -> Size? {
  if shift.size <= 0.0 or shift.cause == :environment { return none }
  old_time = shift.before.median
  for stretch in history.stretches {
    if stretch.start < shift.after.end { continue }
    higher_by = (stretch.median - old_time) / old_time
    if higher_by <= 0.0 or higher_by < min_size { return stretch.start }
  }

  none
}

test "on a steady machine, a regression is fixed by the first later stretch that's back" (
  pieces: List<(Length, Level, Bool)>,
  percent: Percent,
  seed: u8,
) {
  // A level is 2.3% above the one before, and there may be a gap ahead of it.
  costs = [100.0] + pieces.flat_map(((builds, level, has_gap)) => {
    steps([(if has_gap { 2 } else { 0 }, 0.0), (builds, 100.0 * (1.023).powi(level))])
  })

  min_size = F64(percent) / 100.0
  var benchmarks: List<Benchmark> = [
    benchmark("exact", costs),
    benchmark("noisy", noisy(costs, 0.01, seed)),
  ]
  if seed % 2 == 0 {
    benchmarks.push(control("spin", one_in(1 + seed % 5, costs.map(_ => 50.0))))
  }

  report = report_on(benchmarks, Options { min_size })
  for history in report.histories {
    for shift in history.shifts {
      expect shift.fixed_at == plain_fix(shift, history, min_size)
      expect shift.size == (shift.after.median - shift.before.median) / shift.before.median
    }
  }
}

test "each slowdown that isn't the environment's is listed or fixed, and no other shift is either" (
  pieces: List<(Length, Level, Level)>,
  seed: u8,
) {
  costs = [1.0] + steps(pieces.map(((builds, level, _)) => (Size(builds), (1.03).powi(level))))
  factors = [1.0] + steps(pieces.map(((builds, _, level)) => (Size(builds), (1.07).powi(level))))
  report = on_machine(costs, factors, 0.005, seed)
  for history in report.histories {
    for shift in history.shifts {
      ways = report.regressions().count(other => other == shift) + Int(shift.fixed_at is not none)
      expect ways == Int(shift.size > 0.0 and shift.cause != :environment)
      build = shift.fixed_at else continue
      expect build >= shift.after.end and history.stretches.any(stretch => stretch.start == build)
    }
  }
}

type Quick = Int where 1 <= it <= 12
type Swing = Int where -40 <= it <= 40

// In each round the code goes to a level, and then the machine moves by that many percent. Returns
// the code's cost and the machine's factor in each build.
fn play(rounds: [(Level, Quick, Swing)]) -> (List<F64>, List<F64>) {
  var costs = steps([(12, 100.0)]), factors = steps([(12, 1.0)])
  for (level, over, percent) in rounds {
    costs.grow_by(24 + over, 100.0 * (1.08).powi(level - 3))
    speed = factors[factors.size - 1]
    factors += slope(
      24 + over,
      1.0,
      1.0 + F64(percent) / 100.0,
      start: 13,
      over: over,
      shape: :compound,
    ).map(factor => speed * factor)
  }

  (costs, factors)
}

// On a slope, a border can be a build away from the code's step.
fn cost_in(stretch: Stretch, costs: [F64]) -> F64 { costs[(stretch.start + stretch.end) / 2] }

// Checks that each regression is fixed by the first later stretch in which the code is back.
fn expect_fixes_by_cost(report: Report, costs: [F64]) {
  history = report.histories[0]
  for shift in history.shifts.filter(shift => shift.is_regression()) {
    fix = history.stretches.first_where(stretch => {
      stretch.start >= shift.after.end and cost_in(stretch, costs) <= cost_in(shift.before, costs)
    })

    expect shift.fixed_at == fix?.start
  }
}

test "whatever quick moves the machine makes, a regression is fixed just when the code is back" (
  rounds: List<(Level, Quick, Swing)>,
) {
  (costs, factors) = play(rounds)
  expect_fixes_by_cost(on_machine(costs, factors), costs)
}

test "code that ends up slower than it began always leaves the list with something in it" (
  rounds: List<(Level, Quick, Swing)>,
) {
  (costs, factors) = play(rounds)
  if costs[costs.size - 1] > costs[0] {
    expect not on_machine(costs, factors).regressions().is_empty()
  }
}

type Pace = Int where 1 <= it <= 60

// How much of a control's move the benchmark feels.
table Felt | power: F64 {
  all      | 1.0
  half     | 0.5
  nothing  | 0.0
}

// In each round the code goes to a level, and then the control moves by that many percent. Returns
// the code's cost, the benchmark's factor and the control's in each build.
fn play_felt(rounds: [(Level, Pace, Swing, Felt)]) -> (List<F64>, List<F64>, List<F64>) {
  var costs = steps([(12, 100.0)]), own = steps([(12, 1.0)]), theirs = steps([(12, 1.0)])
  for at, (level, over, percent, felt) in rounds.first_items(12) {
    costs.grow_by(24 + over, 100.0 * (1.08).powi(level - 3))

    // If a control came back to just where it was, that would be the end of a spell. So no two
    // moves quite cancel.
    factor = 1.0 + F64(percent) / (100.0 + F64(at + 2).sqrt() / 100.0)
    move = slope(24 + over, 1.0, factor, start: 13, over: over, shape: :compound)
    (speed, their_speed) = (own[own.size - 1], theirs[theirs.size - 1])
    own += move.map(part => speed * part.pow(felt.power))
    theirs += move.map(part => their_speed * part)
  }

  (costs, own, theirs)
}

test "so it is however slowly a control moves, and however little of that the benchmark feels" (
  rounds: List<(Level, Pace, Swing, Felt)>,
) {
  (costs, own, theirs) = play_felt(rounds)
  report = beside(scaled(costs, own), theirs)
  expect_fixes_by_cost(report, costs)
}

// The machine changes by this many hundredths of a percent in every build.
type Creep = Int where -50 <= it <= 50

test "and if the machine, or else the control alone, goes on creeping as the code changes" (
  levels: List<Level>,
  creep: Creep,
  is_felt: Bool,
) {
  costs = steps([(30, 100.0)] + levels.map(level => (Size(30), 100.0 * (1.08).powi(level - 3))))
  factors = List.filled_by(costs.size, build => (1.0 + F64(creep) / 1e4).powi(build))
  times = if is_felt { scaled(costs, factors) } else { costs }
  expect_fixes_by_cost(beside(times, factors), costs)
}

type Hold = Size where 5 <= it <= 30
type Rise = Int where 0 <= it <= 7
type Speed = Int where -4 <= it <= 4

// The code's steps are small, and can come in the very build where the machine changes speed.
test "code that never gets faster is never fixed, whatever the machine does" (
  rounds: List<(Hold, Rise, Speed)>,
  felt: Felt,
) {
  var costs = steps([(20, 100.0)]), factors = steps([(20, 1.0)])
  for (builds, rise, speed) in rounds {
    costs.grow_by(builds, costs[costs.size - 1] + F64(rise))
    factors.grow_by(builds, (1.11).powi(speed))
  }

  parse = benchmark("parse", scaled(costs, factors.map(factor => factor.pow(felt.power))))
  expect fixed_at(report_on([parse, control("spin", factors)])).all(fix => fix is none)
}

type Brief = Size where 3 <= it <= 15

// In each round the code gets slower and the machine changes speed, each at once or by a slide.
test "nor is it if the code and the machine slide over the same builds" (
  rounds: List<(Brief, Rise, Bool, Speed, Quick)>,
) {
  var costs = steps([(20, 100.0)]), factors = steps([(20, 1.0)])
  for (builds, rise, is_gradual, speed, over) in rounds {
    (cost, factor) = (costs[costs.size - 1] + F64(rise), (1.11).powi(speed))
    if is_gradual { costs += slope(builds, costs[costs.size - 1], cost) }
    costs.grow_to(factors.size + builds, cost)
    factors += slope(min(over, builds), factors[factors.size - 1], factor)
    factors.grow_to(costs.size, factor)
  }

  expect fixed_at(on_machine(costs, factors)).all(fix => fix is none)
}
