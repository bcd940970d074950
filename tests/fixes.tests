// When a regression is fixed. rates.tests says how often noise gets that wrong.
import benchshift { Benchmark, History, Options, Report, Shift, Stretch }
import ../analysis/samples { noisy, slope, steps }
import ./helpers {
  benchmark, beside, control, fixed_at, held, on_machine, on_steady_machine, one_in, report_on,
  rotating, scaled, with_yardstick,
}

// Says where each of the first benchmark's shifts began, and where it was fixed.
fn fixes(report: Report) -> List<Text> {
  report.histories[0].shifts.map(shift => {
    if shift.fixed_at is some(build) { "{shift.began} fixed {build}" } else { "{shift.began}" }
  })
}

fn listed(report: Report) -> List<Text> {
  report.regressions()
    .map(shift => "{shift.benchmark} {shift.began} {(100.0 * shift.size).to_fixed(1)}")
}

// ---- On a steady machine ----

test "a regression that's reverted is fixed there, and the speedup isn't" {
  report = on_steady_machine(held([100.0, 120.0, 100.0]))
  expect fixes(report) == ["20 fixed 40", "40"]
  expect listed(report).is_empty()
  expect report.groups.flat_map(group => group.shifts) == report.histories[0].shifts
  expect "{report}" == """
    At b20:
      parse +20.0% since b20, due to the code (spin 0.0%), fixed at b40
    At b40:
      parse -16.7% since b40, due to the code (spin 0.0%)
    """
}

test "a regression is fixed if it ends up faster, or slower by less than the minimum size" {
  report = on_steady_machine(held([100.0, 120.0, each(104.0, 80.0)]))
  expect fixes(report) == ["20 fixed 40", "40"]
  expect listed(report).is_empty()
}

test "a regression isn't fixed if what's left reaches the minimum size" {
  report = on_steady_machine(held([100.0, 120.0, each(105.0, 106.0)]))
  expect fixes(report) == ["20", "40"]
  expect listed(report) == ["parse 20 20.0"]
}

test "with a minimum size of 0, a regression is fixed by coming back exactly" {
  report = on_steady_machine(held([100.0, 120.0, 100.0]), Options { min_size: 0.0 })
  expect fixes(report) == ["20 fixed 40", "40"]
  expect listed(report).is_empty()
  expect fixes(on_steady_machine(held([100.0, 120.0, 100.001]), Options { min_size: 0.0 }))
    == ["20", "40"]
}

test "a fixed regression stays fixed, and a later slowdown is a new one" {
  report = on_steady_machine(held([100.0, 120.0, 100.0, 130.0]))
  expect fixes(report) == ["20 fixed 40", "40", "60"]
  expect listed(report) == ["parse 60 30.0"]
}

test "each regression has its own level to come back to" {
  report = on_steady_machine(held([100.0, 120.0, 150.0, 120.0]))
  expect fixes(report) == ["20", "40 fixed 60", "60"]
  expect listed(report) == ["parse 20 20.0"]

  later = on_steady_machine(held([100.0, 120.0, 150.0, 120.0, 100.0]))
  expect fixes(later) == ["20 fixed 80", "40 fixed 60", "60", "80"]
  expect listed(later).is_empty()
}

test "one stretch can fix several regressions" {
  report = on_steady_machine(held([100.0, 120.0, 150.0, 100.0]))
  expect fixes(report) == ["20 fixed 60", "40 fixed 60", "60"]
  expect listed(report).is_empty()
}

test "the way back from a regression needn't be a flagged shift" {
  report = on_steady_machine(held([100.0, 106.0, 103.0]))
  expect listed(report).is_empty()
  expect "{report}" == """
    At b20:
      parse +6.0% since b20, due to the code (spin 0.0%), fixed at b40
    """
}

test "a gradual shift is only fixed after its last step" {
  report = on_steady_machine(held([100.0, 102.0, 104.0, 106.0, 108.0, 100.0]))
  shift = report.histories[0].shifts[0]
  expect shift.is_gradual and shift.size == 0.08
  expect fixes(report) == ["20 fixed 100", "100"]
  expect listed(report).is_empty()
}

test "a fix needs no control, and is at a build that was measured" {
  report = report_on([benchmark("parse", steps([(20, 100.0), (20, 120.0), (3, 0.0), (17, 100.0)]))])
  expect listed(report).is_empty()
  expect "{report}" == """
    At b20:
      parse +20.0% since b20, with no control that can tell why, fixed at b43
    Somewhere from b40 to b43:
      parse -16.7% since b43, with no control that can tell why
    """
}

test "with a yardstick, a regression is fixed when the relative times come back" {
  runners = List.filled_by(60, build => [1.0, 1.15, 1.35][build % 3])
  report = with_yardstick(held([100.0, 120.0, 100.0]), runners)
  expect listed(report).is_empty()
  expect "{report}".lines()[1]
    == "  parse +20.0% against spin since b20, due to the code (spin itself 0.0%), fixed at b40"
}

test "the regressions that aren't fixed keep their order in the list" {
  report = report_on([
    benchmark("render", held([100.0, 100.0, 120.0, 100.0, 110.0])),
    benchmark("parse", held([100.0, 120.0, 150.0, 120.0, 180.0])),
  ])

  expect listed(report) == ["render 80 10.0", "parse 20 20.0", "parse 80 50.0"]
}

test "one fast build fixes nothing" {
  var times = held([100.0, 120.0, 120.0])
  times[each(23..60)] = each(100.0, 1.0)
  expect fixes(report_on([benchmark("parse", times)])) == ["20"]
}

// ---- On a machine that moves ----

test "a slow spell of the machine's is never marked, in a benchmark or in a control" {
  times = held([100.0, 120.0, 100.0])
  for history in beside(times, times).histories {
    expect history.shifts.map(shift => shift.fixed_at) == [none, none]
  }
}

test "a machine that gets faster partway through a decline doesn't fix it" {
  costs = held([100.0, 102.0, 104.0, 104.0, 106.0, 108.0, 108.0])
  expect fixed_at(on_machine(costs, held([1.0, 1.0, 1.0, 0.75, 0.75, 0.75, 0.77]))) == [none]
}

test "a machine that gets faster after a regression doesn't fix it, whichever way it does so" {
  machine = each(
    steps([(60, 1.0), (120, 0.8)]),
    steps([(60, 1.0), (120, 0.96)]),
    steps([(60, 1.0), (5, 0.8), (115, 1.0)]),
    steps([(30, 1.25), (150, 1.0)]),
    slope(180, 1.0, 0.75, start: 61, over: 12, shape: :compound),
    slope(180, 1.0, 0.8, start: 61, over: 120),
  )

  expect fixed_at(on_machine(steps([(20, 100.0), (160, 108.0)]), machine)) == [none]
}

test "on a faster machine, a regression is fixed once the code is back too" {
  (cost, min_size) = each((100.0, 0.05), (104.0, 0.05), (100.0, 0.0))
  machine = steps([(40, 1.0), (40, F64(each(50..80)) / 100.0)])
  parse = benchmark("parse", scaled(held([100.0, 120.0, 120.0, cost]), machine))
  expect fixed_at(report_on([parse, control("spin", machine)], Options { min_size })) == [60]
}

test "a revert on a faster machine is a fix, however much the benchmark felt the machine" {
  felt = steps([(40, 1.0), (40, each(0.77, 0.8, 0.9, 1.0))])
  parse = benchmark("parse", scaled(held([100.0, 108.0, 108.0, 100.0]), felt))
  expect fixed_at(report_on([parse, control("spin", held([1.0, 1.0, 0.8, 0.8]))])) == [60]
}

test "a revert just as the machine gets faster is a fix" {
  expect fixed_at(on_machine(held([100.0, 120.0, 100.0]), held([1.0, 1.0, 0.8]))) == [40]
}

test "a regression that came with a slow spell can be fixed after it" {
  speed = each(1.0, 0.8)
  report = on_machine(held([100.0, 110.0, 110.0, 100.0]), held([1.0, 1.2, speed, speed]))
  expect report.histories[0].shifts.map(shift => shift.cause.name)
    == ["mixed", "environment", "code"]
  expect fixed_at(report) == [60]
}

test "a revert on a slower machine is a fix, with a yardstick or without" {
  (costs, machine) = (held([100.0, 120.0, 120.0, 100.0, 100.0]), held([1.0, 1.0, 1.5, 1.5, 1.0]))
  expect fixed_at(on_machine(costs, machine)) == [60]
  expect fixed_at(with_yardstick(costs, machine)) == [60]
}

test "on a machine that stays slower, a regression is fixed just if the code is back" {
  machine = held([1.0, 1.0, 1.3, 1.3])
  report = on_machine(held([100.0, 120.0, 120.0, 100.0]), machine)
  expect fixed_at(report) == [60] and listed(report).is_empty()
  expect listed(on_machine(held([100.0, 120.0, 120.0, 106.0]), machine)) == ["parse 20 20.0"]
}

// The code has that cost from build 30 on, and the machine goes through those factors from 60.
fn slower_from_30(cost: F64, factors: [F64]) -> Report {
  on_machine(steps([(30, 100.0), (30 + factors.size, cost)]), steps([(60, 1.0)]) + factors)
}

test "a machine that creeps faster fixes nothing, whether or not that's reported" {
  spell = steps([(30, 1.25)]) + slope(60, 1.25, 1.0) + steps([(30, 1.0), (30, 0.8)])
  dip = slope(100, 1.0, 0.75) + slope(10, 0.75, 0.96) + steps([(40, 0.96)])
  faint = slope(140, 1.0, 0.96, over: 100)
  teeth = List.filled(5, slope(20, 1.0, 0.96)).join([]) + steps([(30, 1.0), (30, 0.8)])
  (cost, factors) = each((120.0, spell), (120.0, dip), (108.0, faint), (120.0, teeth))
  report = slower_from_30(cost, factors)
  expect fixed_at(report) == [none]
  expect report.regressions().map(shift => shift.began) == [30]
}

test "a faster machine doesn't finish a revert that only went partway" {
  machine = held([1.0, 1.0, 0.85])
  expect listed(on_machine(held([100.0, 150.0, 120.0]), machine)) == ["parse 20 50.0"]
  expect fixed_at(on_machine(held([100.0, 150.0, 100.0]), machine)) == [40]
}

test "a regression that a fast spell hid fixes no earlier one when it's reverted" {
  report = on_machine(held([100.0, 120.0, 150.0, 150.0, 120.0]), held([1.0, 1.0, 0.8, 1.0, 1.0]))
  expect listed(report) == ["parse 20 20.0"]
}

test "a revert just as the machine gets slower waits for the machine to come back" {
  expect fixed_at(on_machine(held([100.0, 120.0, 100.0]), held([1.0, 1.0, each(1.1, 1.3)])))
    == [none]

  spell = held([1.0, 1.0, each(1.1, 1.2, 1.3), 1.0])
  expect fixed_at(on_machine(held([100.0, 120.0, 104.0, 104.0]), spell)) == [60]

  slow_end = held([1.0, 1.0, 1.3]) + slope(20, 1.3, 1.0) + held([1.0])
  expect listed(on_machine(held([100.0, 120.0, 100.0, 100.0, 100.0]), slow_end)).is_empty()
}

test "what a faster machine hid of a regression has to be reverted too" {
  machine = held([1.0, 0.8, 0.8])
  expect fixed_at(on_machine(held([100.0, 150.0, 120.0]), machine)) == [none]
  expect fixed_at(on_machine(held([100.0, 150.0, 100.0]), machine)) == [40]
}

// ---- The way back ----

test "a decline isn't fixed by a benchmark that only falls with the control" {
  costs = held([100.0, 102.0, 104.0, 106.0, 106.0])
  machine = held([1.0, 1.0, 1.0, 0.8, 0.65])
  [shift] = on_machine(costs, machine).regressions() else panic("it isn't listed")
  expect shift.began == 20 and shift.size.is_near(0.06, 1e-9)
  expect fixed_at(on_machine(costs + held([100.0]), machine + held([0.65]))) == [100]
}

test "a decline isn't fixed by a machine that gets faster between its steps" {
  report = on_machine(
    steps([(10, 100.0), (10, 102.0), (20, 104.0), (10, 106.0), (10, 108.0)]),
    steps([(38, 1.0), (11, 0.8), (11, 0.65)]),
  )

  expect report.regressions().map(shift => shift.began) == [10]
}

test "the way back can be less than the minimum size, on a machine that has moved" {
  report = on_machine(held([100.0, 106.0, 106.0, 103.0]), held([1.0, 1.0, 1.3, 1.3]))
  expect fixed_at(report) == [60]
}

test "a way back can come in small steps, between the machine's" {
  costs = steps([(22, 100.0)] + List.filled_by(8, i => (Size(15), 110.5 - F64(i))))
  expect fixed_at(on_machine(costs, rotating(costs.size))) == [112]
}

// The step bends the line that's fitted to the slide, so that it seems to start with a jump down.
test "a step of the code's partway down a slide of the machine is no way back" {
  report = on_machine(
    steps([(20, 100.0), (6, 106.0), (28, 110.0)]),
    steps([(23, 1.0), (1, 0.985), (2, 0.97), (1, 0.935), (2, 0.9), (25, 1.4)]),
  )

  expect fixed_at(report).all(fix => fix is none)
  expect report.regressions().first()?.began == 20
}

// The code's step is hidden in the first fast spell, and only shows once that's over.
test "a second spell like the first doesn't take back what the first one showed" {
  machine = held([1.0, 0.9, 1.0, 0.9, 1.1])
  parse = scaled(held([100.0, 105.2, 105.2, 105.2, 105.2]), machine.map(factor => factor.sqrt()))
  expect fixed_at(beside(parse, machine)) == [none]
}

// ---- Beside a control that moves by itself ----

test "a control that moves further than the benchmark neither makes a fix nor holds one up" {
  expect fixed_at(beside(held([100.0, 120.0, 126.0]), held([50.0, 50.0, 65.0]))) == [none]
  expect fixed_at(beside(held([100.0, 120.0, 108.0, 90.0]), held([50.0, 50.0, 35.0, 35.0]))) == [60]
}

test "a control that jumps or creeps by itself neither makes a fix nor holds one up" {
  (at, over, factor) = (each(4, 24, 44), each(1, 6, 12), each(0.7, 0.96, 1.04, 1.3))
  (last, fix) = each((104.0, some(40)), (106.0, none))
  report = report_on([
    benchmark("parse", held([100.0, 120.0, last])),
    control(
      "spin",
      each(
        slope(60, 1.0, factor, start: at + 1, over: over, shape: :compound),
        slope(60, 1.0, factor, start: 1, over: 60),
      ),
    ),
  ])

  expect fixed_at(report) == [fix]
}

test "a control that rose alone makes no fix as a faster machine takes it through its old level" {
  creep = slope(120, 1.0, 0.6, start: 80)
  report = beside(
    scaled(steps([(20, 100.0), (100, 110.0)]), creep),
    scaled(steps([(50, 1.0), (70, 1.3)]), creep),
  )

  expect fixed_at(report) == [none]
}

test "a control that rose alone makes no fix when a faster machine takes it to just its old level" {
  expect fixed_at(beside(held([100.0, 120.0, 120.0, 96.0]), held([50.0, 50.0, 62.5, 50.0])))
    == [none]
}

test "a control that falls in the very build of a regression leaves it listed" {
  report = beside(held([100.0, 120.0, 100.0]), held([50.0, 40.0, 40.0]))

  expect report.regressions().map(shift => shift.began) == [20]
}

// ---- Which controls have a say ----

test "it takes most of the controls to show a fix, of those that can tell" {
  machine = held([1.0, 1.0, 1.3, 1.3])
  parse = benchmark("parse", scaled(held([100.0, 120.0, 120.0, 100.0]), machine))
  (spin, sleep) = (control("spin", machine), control("sleep", machine))
  deaf = control("deaf", machine.map(_ => 1.0))
  expect fixed_at(report_on([parse, spin, sleep, deaf])).first() == some(60)
  expect fixed_at(report_on([parse, spin, deaf])).first() == some(none)

  wild = control("wild", noisy(machine, 0.5, 1))
  retired = control("retired", held([1.0, 1.0, 0.0, 0.0]))
  expect fixed_at(report_on([parse, spin, wild, retired])) == [60]
}

test "a control that's outvoted can't deny that the machine is faster" {
  machine = held([1.0, 1.0, 0.8])
  report = report_on([
    benchmark("parse", held([100.0, 120.0, 96.0])),
    control("spin", machine),
    control("sleep", machine),
    control("deaf", machine.map(_ => 1.0)),
  ])

  expect fixed_at(report) == [none]
}

test "with no control that can tell, the medians decide whether a regression is fixed" {
  spin = each(noisy(held([1.0, 1.0, 1.0]), 0.5, 1), held([1.0, 0.0, 0.0]), held([0.0, 0.0, 1.0]))
  (last, fix) = each((104.0, some(40)), (105.0, none))
  report = beside(held([100.0, 120.0, last]), spin)
  expect fixed_at(report) == [fix]
}

test "a control that wasn't there before the regression still shows a faster machine" {
  report = beside(held([100.0, 120.0, 96.0]), held([0.0, 50.0, 40.0]))

  expect fixed_at(report) == [none]
}

test "a control that's only run now and then still shows a machine that slides faster" {
  (gap, over) = (each(2, 3, 5), each(10, 100))
  machine = slope(100 + over, 1.0, 0.75, start: 60, over: over)
  report = beside(scaled(steps([(30, 100.0), (70 + over, 120.0)]), machine), one_in(gap, machine))

  expect fixed_at(report) == [none]
}

// ---- On generated histories ----

type Length = Size where 3 <= it <= 12
type Level = Int where 0 <= it <= 8
type Percent = Int where 0 <= it <= 12

// Finds the fix from the plain medians, without a thought for the machine.
fn plain_fix(shift: Shift, history: History, min_size: F64) -> Size? {
  if shift.size <= 0.0 or shift.cause == :environment { return none }
  old_time = shift.before.median
  for stretch in history.stretches {
    if stretch.start < shift.after.end { continue }
    higher_by = (stretch.median - old_time) / old_time
    if higher_by <= 0.0 or higher_by < min_size { return stretch.start }
  }

  none
}

test "on a steady machine, a regression is fixed by the first later stretch that's back" (
  pieces: List<(Length, Level, Bool)>,
  percent: Percent,
  seed: u8,
) {
  // A level is 2.3% above the one before, and there may be a gap ahead of it.
  costs = [100.0] + pieces.flat_map(((builds, level, has_gap)) => {
    steps([(if has_gap { 2 } else { 0 }, 0.0), (builds, 100.0 * (1.023).powi(level))])
  })

  min_size = F64(percent) / 100.0
  var benchmarks: List<Benchmark> = [
    benchmark("exact", costs),
    benchmark("noisy", noisy(costs, 0.01, seed)),
  ]
  if seed % 2 == 0 {
    benchmarks.push(control("spin", one_in(1 + seed % 5, costs.map(_ => 50.0))))
  }

  report = report_on(benchmarks, Options { min_size })
  for history in report.histories {
    for shift in history.shifts {
      expect shift.fixed_at == plain_fix(shift, history, min_size)
      expect shift.size == (shift.after.median - shift.before.median) / shift.before.median
    }
  }
}

test "each slowdown that isn't the environment's is listed or fixed, and no other shift is either" (
  pieces: List<(Length, Level, Level)>,
  seed: u8,
) {
  costs = [1.0] + steps(pieces.map(((builds, level, _)) => (Size(builds), (1.03).powi(level))))
  factors = [1.0] + steps(pieces.map(((builds, _, level)) => (Size(builds), (1.07).powi(level))))
  report = on_machine(costs, factors, 0.005, seed)
  for history in report.histories {
    for shift in history.shifts {
      ways = report.regressions().count(other => other == shift) + Int(shift.fixed_at is not none)
      expect ways == Int(shift.size > 0.0 and shift.cause != :environment)
      build = shift.fixed_at else continue
      expect build >= shift.after.end and history.stretches.any(stretch => stretch.start == build)
    }
  }
}

type Quick = Int where 1 <= it <= 12
type Swing = Int where -40 <= it <= 40

// In each round the code goes to a level, and then the machine moves by that many percent. Returns
// the code's cost and the machine's factor in each build.
fn play(rounds: [(Level, Quick, Swing)]) -> (List<F64>, List<F64>) {
  var costs = steps([(12, 100.0)]), factors = steps([(12, 1.0)])
  for (level, over, percent) in rounds {
    costs.grow_by(24 + over, 100.0 * (1.08).powi(level - 3))
    speed = factors[factors.size - 1]
    factors += slope(
      24 + over,
      1.0,
      1.0 + F64(percent) / 100.0,
      start: 13,
      over: over,
      shape: :compound,
    ).map(factor => speed * factor)
  }

  (costs, factors)
}

// On a slope, a border can be a build away from the code's step.
fn cost_in(stretch: Stretch, costs: [F64]) -> F64 { costs[(stretch.start + stretch.end) / 2] }

// Checks that each regression is fixed by the first later stretch in which the code is back.
fn expect_fixes_by_cost(report: Report, costs: [F64]) {
  history = report.histories[0]
  for shift in history.shifts.filter(shift => shift.is_regression()) {
    fix = history.stretches.first_where(stretch => {
      stretch.start >= shift.after.end and cost_in(stretch, costs) <= cost_in(shift.before, costs)
    })

    expect shift.fixed_at == fix?.start
  }
}

test "whatever quick moves the machine makes, a regression is fixed just when the code is back" (
  rounds: List<(Level, Quick, Swing)>,
) {
  (costs, factors) = play(rounds)
  expect_fixes_by_cost(on_machine(costs, factors), costs)
}

test "code that ends up slower than it began always leaves the list with something in it" (
  rounds: List<(Level, Quick, Swing)>,
) {
  (costs, factors) = play(rounds)
  if costs[costs.size - 1] > costs[0] {
    expect not on_machine(costs, factors).regressions().is_empty()
  }
}

type Pace = Int where 1 <= it <= 60

// How much of a control's move the benchmark feels.
table Felt | power: F64 {
  all      | 1.0
  half     | 0.5
  nothing  | 0.0
}

// In each round the code goes to a level, and then the control moves by that many percent. Returns
// the code's cost, the benchmark's factor and the control's in each build.
fn play_felt(rounds: [(Level, Pace, Swing, Felt)]) -> (List<F64>, List<F64>, List<F64>) {
  var costs = steps([(12, 100.0)]), own = steps([(12, 1.0)]), theirs = steps([(12, 1.0)])
  for at, (level, over, percent, felt) in rounds.first_items(12) {
    costs.grow_by(24 + over, 100.0 * (1.08).powi(level - 3))

    // If a control came back to just where it was, that would be the end of a spell. So no two
    // moves quite cancel.
    factor = 1.0 + F64(percent) / (100.0 + F64(at + 2).sqrt() / 100.0)
    move = slope(24 + over, 1.0, factor, start: 13, over: over, shape: :compound)
    (speed, their_speed) = (own[own.size - 1], theirs[theirs.size - 1])
    own += move.map(part => speed * part.pow(felt.power))
    theirs += move.map(part => their_speed * part)
  }

  (costs, own, theirs)
}

test "a fix is just where the code is back, however slowly a control moves or little that's felt" (
  rounds: List<(Level, Pace, Swing, Felt)>,
) {
  (costs, own, theirs) = play_felt(rounds)
  report = beside(scaled(costs, own), theirs)
  expect_fixes_by_cost(report, costs)
}

// The machine changes by this many hundredths of a percent in every build.
type Creep = Int where -50 <= it <= 50

test "a fix is just where the code is back, while the machine or the control alone keeps creeping" (
  levels: List<Level>,
  creep: Creep,
  is_felt: Bool,
) {
  costs = steps([(30, 100.0)] + levels.map(level => (Size(30), 100.0 * (1.08).powi(level - 3))))
  factors = List.filled_by(costs.size, build => (1.0 + F64(creep) / 1e4).powi(build))
  times = if is_felt { scaled(costs, factors) } else { costs }
  expect_fixes_by_cost(beside(times, factors), costs)
}

type Hold = Size where 5 <= it <= 30
type Rise = Int where 0 <= it <= 7
type Speed = Int where -4 <= it <= 4

// The code's steps are small, and can come in the very build where the machine changes speed.
test "code that never gets faster is never fixed, whatever the machine does" (
  rounds: List<(Hold, Rise, Speed)>,
  felt: Felt,
) {
  var costs = steps([(20, 100.0)]), factors = steps([(20, 1.0)])
  for (builds, rise, speed) in rounds {
    costs.grow_by(builds, costs[costs.size - 1] + F64(rise))
    factors.grow_by(builds, (1.11).powi(speed))
  }

  parse = benchmark("parse", scaled(costs, factors.map(factor => factor.pow(felt.power))))
  expect fixed_at(report_on([parse, control("spin", factors)])).all(fix => fix is none)
}

type Brief = Size where 3 <= it <= 15

// In each round the code gets slower and the machine changes speed, each at once or by a slide.
test "code that never gets faster is never fixed, if it and the machine slide over the same builds" (
  rounds: List<(Brief, Rise, Bool, Speed, Quick)>,
) {
  var costs = steps([(20, 100.0)]), factors = steps([(20, 1.0)])
  for (builds, rise, is_gradual, speed, over) in rounds {
    (cost, factor) = (costs[costs.size - 1] + F64(rise), (1.11).powi(speed))
    if is_gradual { costs += slope(builds, costs[costs.size - 1], cost) }
    costs.grow_to(factors.size + builds, cost)
    factors += slope(min(over, builds), factors[factors.size - 1], factor)
    factors.grow_to(costs.size, factor)
  }

  expect fixed_at(on_machine(costs, factors)).all(fix => fix is none)
}
