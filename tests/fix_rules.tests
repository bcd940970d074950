// The rules in NOTES.md about fixes, on generated histories.
import benchshift { Benchmark, History, Options, Shift }
import ../analysis/samples { noisy, slide, steps }
import ./helpers { benchmark, control, on_machine, report_on }

type Length = Size where 3 <= it <= 12
type Level = Int where 0 <= it <= 8
type Percent = Int where 0 <= it <= 12

// Finds the fix from the plain medians, without a thought for the machine.
fn plain_fix(shift: Shift, history: History, min_size: F64) -> Size? {
  if shift.size <= 0.0 or shift.cause == :environment { return none }
  old_time = shift.before.median
  for stretch in history.stretches {
    if stretch.start < shift.after.end { continue }
    higher_by = (stretch.median - old_time) / old_time
    if higher_by <= 0.0 or higher_by < min_size { return stretch.start }
  }

  none
}

test "on a steady machine, a regression is fixed by the first later stretch that's back" (
  pieces: List<(Length, Level, Bool)>,
  percent: Percent,
  seed: u8,
) {
  // A level is 2.3% above the one before, and there may be a gap ahead of it.
  costs = [100.0] + pieces.flat_map(((builds, level, has_gap)) => {
    steps([(if has_gap { 2 } else { 0 }, 0.0), (builds, 100.0 * (1.023).powi(level))])
  })

  min_size = F64(percent) / 100.0
  var benchmarks: List<Benchmark> = [
    benchmark("exact", costs),
    benchmark("noisy", noisy(costs, 0.01, seed)),
  ]
  if seed % 2 == 0 { benchmarks.push(control("spin", costs.map(_ => 50.0))) }

  report = report_on(benchmarks, Options { min_size })
  for history in report.histories {
    for shift in history.shifts { expect shift.fixed_at == plain_fix(shift, history, min_size) }
  }
}

test "each slowdown that isn't the environment's is listed or fixed, and no other shift is either" (
  pieces: List<(Length, Level, Level)>,
  seed: u8,
) {
  costs = [1.0] + steps(pieces.map(((builds, level, _)) => (Size(builds), (1.03).powi(level))))
  factors = [1.0] + steps(pieces.map(((builds, _, level)) => (Size(builds), (1.07).powi(level))))
  report = on_machine(costs, factors, 0.005, seed)
  for history in report.histories {
    for shift in history.shifts {
      ways = report.regressions().count(other => other == shift) + Int(shift.fixed_at is not none)
      expect ways == Int(shift.size > 0.0 and shift.cause != :environment)
      build = shift.fixed_at else continue
      expect build >= shift.after.end and history.stretches.any(stretch => stretch.start == build)
    }
  }
}

type Quick = Int where 1 <= it <= 12
type Swing = Int where -40 <= it <= 40

// In each round the code goes to a level, and then the machine moves by that many percent. Returns
// the code's cost and the machine's factor in each build.
fn play(rounds: [(Level, Quick, Swing)]) -> (List<F64>, List<F64>) {
  var costs = steps([(12, 100.0)]), factors = steps([(12, 1.0)])
  for (level, over, percent) in rounds {
    costs.grow_by(24 + over, 100.0 * (1.08).powi(level - 3))
    speed = factors[factors.size - 1]
    factors += slide(24 + over, 12, over, 1.0 + F64(percent) / 100.0).map(factor => speed * factor)
  }

  (costs, factors)
}

test "whatever quick moves the machine makes, a regression is fixed just when time and code are back" (
  rounds: List<(Level, Quick, Swing)>,
) {
  (costs, factors) = play(rounds)
  history = on_machine(costs, factors).histories[0]
  for shift in history.shifts.filter(shift => shift.is_regression()) {
    fix = history.stretches.first_where(stretch => {
      stretch.start >= shift.after.end
        and (stretch.median - shift.before.median) / shift.before.median < 0.05
        and costs[stretch.start] <= costs[shift.before.start]
    })

    expect shift.fixed_at == fix?.start
  }
}

test "code that ends up slower than it began always leaves the list with something in it" (
  rounds: List<(Level, Quick, Swing)>,
) {
  (costs, factors) = play(rounds)
  if costs[costs.size - 1] > costs[0] {
    expect not on_machine(costs, factors).regressions().is_empty()
  }
}
