// Regressions that have been fixed.
import benchshift { Options, Report }
import ../analysis/samples { noisy, slope, steps }
import ./helpers {
  benchmark, beside, control, fixed_at, held, on_machine, on_steady_machine, one_in, report_on,
  scaled, with_yardstick,
}

// Says where each of the first benchmark's shifts began, and where it was fixed.
fn fixes(report: Report) -> List<Text> {
  report.histories[0].shifts.map(shift => {
    if shift.fixed_at is some(build) { "{shift.began} fixed {build}" } else { "{shift.began}" }
  })
}

fn listed(report: Report) -> List<Text> {
  report.regressions()
    .map(shift => "{shift.benchmark} {shift.began} {(100.0 * shift.size).to_fixed(1)}")
}

test "a regression that's reverted is fixed there, and the speedup isn't" {
  report = on_steady_machine(held([100.0, 120.0, 100.0]))
  expect fixes(report) == ["20 fixed 40", "40"]
  expect listed(report).is_empty()
  expect report.groups.flat_map(group => group.shifts) == report.histories[0].shifts
  expect "{report}" == """
    At b20:
      parse +20.0% since b20, due to the code (spin 0.0%), fixed at b40
    At b40:
      parse -16.7% since b40, due to the code (spin 0.0%)
    """
}

test "it's fixed if it ends up faster, or slower by less than the minimum size" {
  report = on_steady_machine(held([100.0, 120.0, each(104.0, 80.0)]))
  expect fixes(report) == ["20 fixed 40", "40"]
  expect listed(report).is_empty()
}

test "it isn't if what's left reaches the minimum size" {
  report = on_steady_machine(held([100.0, 120.0, each(105.0, 106.0)]))
  expect fixes(report) == ["20", "40"]
  expect listed(report) == ["parse 20 20.0"]
}

test "with a minimum size of 0, it's fixed by coming back exactly" {
  report = on_steady_machine(held([100.0, 120.0, 100.0]), Options { min_size: 0.0 })
  expect fixes(report) == ["20 fixed 40", "40"]
  expect listed(report).is_empty()
  expect fixes(on_steady_machine(held([100.0, 120.0, 100.001]), Options { min_size: 0.0 }))
    == ["20", "40"]
}

test "it stays fixed, and a later slowdown is a new regression" {
  report = on_steady_machine(held([100.0, 120.0, 100.0, 130.0]))
  expect fixes(report) == ["20 fixed 40", "40", "60"]
  expect listed(report) == ["parse 60 30.0"]
}

test "each regression has its own level to come back to" {
  report = on_steady_machine(held([100.0, 120.0, 150.0, 120.0]))
  expect fixes(report) == ["20", "40 fixed 60", "60"]
  expect listed(report) == ["parse 20 20.0"]

  later = on_steady_machine(held([100.0, 120.0, 150.0, 120.0, 100.0]))
  expect fixes(later) == ["20 fixed 80", "40 fixed 60", "60", "80"]
  expect listed(later).is_empty()
}

test "one stretch can fix several" {
  report = on_steady_machine(held([100.0, 120.0, 150.0, 100.0]))
  expect fixes(report) == ["20 fixed 60", "40 fixed 60", "60"]
  expect listed(report).is_empty()
}

test "the way back needn't be flagged" {
  report = on_steady_machine(held([100.0, 106.0, 103.0]))
  expect listed(report).is_empty()
  expect "{report}" == """
    At b20:
      parse +6.0% since b20, due to the code (spin 0.0%), fixed at b40
    """
}

test "a gradual shift is only fixed after its last step" {
  report = on_steady_machine(held([100.0, 102.0, 104.0, 106.0, 108.0, 100.0]))
  shift = report.histories[0].shifts[0]
  expect shift.is_gradual and shift.size == 0.08
  expect fixes(report) == ["20 fixed 100", "100"]
  expect listed(report).is_empty()
}

test "a fix needs no control, and is at a build that was measured" {
  report = report_on([benchmark("parse", steps([(20, 100.0), (20, 120.0), (3, 0.0), (17, 100.0)]))])
  expect listed(report).is_empty()
  expect "{report}" == """
    At b20:
      parse +20.0% since b20, with no control that can tell why, fixed at b43
    Somewhere from b40 to b43:
      parse -16.7% since b43, with no control that can tell why
    """
}

test "with a yardstick, it's the relative times that come back" {
  runners = List.filled_by(60, build => [1.0, 1.15, 1.35][build % 3])
  report = with_yardstick(held([100.0, 120.0, 100.0]), runners)
  expect listed(report).is_empty()
  expect "{report}".lines()[1]
    == "  parse +20.0% against spin since b20, due to the code (spin itself 0.0%), fixed at b40"
}

test "the rest of the list keeps its order" {
  report = report_on([
    benchmark("render", held([100.0, 100.0, 120.0, 100.0, 110.0])),
    benchmark("parse", held([100.0, 120.0, 150.0, 120.0, 180.0])),
  ])

  expect listed(report) == ["render 80 10.0", "parse 20 20.0", "parse 80 50.0"]
}

test "one fast build fixes nothing" {
  var times = held([100.0, 120.0, 120.0])
  times[each(23..60)] = each(100.0, 1.0)
  expect fixes(report_on([benchmark("parse", times)])) == ["20"]
}

test "a slow spell of the machine's is never marked, in a benchmark or in a control" {
  times = held([100.0, 120.0, 100.0])
  for history in beside(times, times).histories {
    expect history.shifts.map(shift => shift.fixed_at) == [none, none]
  }
}

test "a machine that gets faster partway through a decline doesn't fix it" {
  costs = held([100.0, 102.0, 104.0, 104.0, 106.0, 108.0, 108.0])
  expect fixed_at(on_machine(costs, held([1.0, 1.0, 1.0, 0.75, 0.75, 0.75, 0.77]))) == [none]
}

test "nor does one that gets faster afterward, in any way that's put down to it" {
  machine = each(
    steps([(60, 1.0), (120, 0.8)]),
    steps([(60, 1.0), (120, 0.96)]),
    steps([(60, 1.0), (5, 0.8), (115, 1.0)]),
    steps([(30, 1.25), (150, 1.0)]),
    slope(180, 1.0, 0.75, start: 61, over: 12, shape: :compound),
    slope(180, 1.0, 0.8, start: 61, over: 120),
  )

  expect fixed_at(on_machine(steps([(20, 100.0), (160, 108.0)]), machine)) == [none]
}

test "on a faster machine, it's fixed once the code is back too" {
  (cost, min_size) = each((100.0, 0.05), (104.0, 0.05), (100.0, 0.0))
  machine = steps([(40, 1.0), (40, F64(each(50..80)) / 100.0)])
  parse = benchmark("parse", scaled(held([100.0, 120.0, 120.0, cost]), machine))
  expect fixed_at(report_on([parse, control("spin", machine)], Options { min_size })) == [60]
}

test "that's so however much the benchmark felt the machine" {
  felt = steps([(40, 1.0), (40, each(0.77, 0.8, 0.9, 1.0))])
  parse = benchmark("parse", scaled(held([100.0, 108.0, 108.0, 100.0]), felt))
  expect fixed_at(report_on([parse, control("spin", held([1.0, 1.0, 0.8, 0.8]))])) == [60]
}

test "a revert just as the machine gets faster is a fix" {
  expect fixed_at(on_machine(held([100.0, 120.0, 100.0]), held([1.0, 1.0, 0.8]))) == [40]
}

test "a regression that came with a slow spell can be fixed after it" {
  speed = each(1.0, 0.8)
  report = on_machine(held([100.0, 110.0, 110.0, 100.0]), held([1.0, 1.2, speed, speed]))
  expect report.histories[0].shifts.map(shift => shift.cause.name)
    == ["mixed", "environment", "code"]
  expect fixed_at(report) == [60]
}

test "a control that wasn't there before the regression still shows a faster machine" {
  report = beside(held([100.0, 120.0, 96.0]), held([0.0, 50.0, 40.0]))

  expect fixed_at(report) == [none]
}

test "a control that's outvoted can't deny that the machine is faster" {
  machine = held([1.0, 1.0, 0.8])
  report = report_on([
    benchmark("parse", held([100.0, 120.0, 96.0])),
    control("spin", machine),
    control("sleep", machine),
    control("deaf", machine.map(_ => 1.0)),
  ])

  expect fixed_at(report) == [none]
}

test "a revert on a slower machine is a fix, with a yardstick or without" {
  (costs, machine) = (held([100.0, 120.0, 120.0, 100.0, 100.0]), held([1.0, 1.0, 1.5, 1.5, 1.0]))
  expect fixed_at(on_machine(costs, machine)) == [60]
  expect fixed_at(with_yardstick(costs, machine)) == [60]
}

test "that's so if the machine stays slower, as long as the code is back" {
  machine = held([1.0, 1.0, 1.3, 1.3])
  report = on_machine(held([100.0, 120.0, 120.0, 100.0]), machine)
  expect fixed_at(report) == [60] and listed(report).is_empty()
  expect listed(on_machine(held([100.0, 120.0, 120.0, 106.0]), machine)) == ["parse 20 20.0"]
}

test "a control that moves further than the benchmark neither makes a fix nor holds one up" {
  expect fixed_at(beside(held([100.0, 120.0, 126.0]), held([50.0, 50.0, 65.0]))) == [none]
  expect fixed_at(beside(held([100.0, 120.0, 108.0, 90.0]), held([50.0, 50.0, 35.0, 35.0]))) == [60]
}

// The code has that cost from build 30 on, and the machine goes through those factors from 60.
fn slower_from_30(cost: F64, factors: [F64]) -> Report {
  on_machine(steps([(30, 100.0), (30 + factors.size, cost)]), steps([(60, 1.0)]) + factors)
}

test "a machine that creeps faster fixes nothing, whether or not that's reported" {
  spell = steps([(30, 1.25)]) + slope(60, 1.25, 1.0) + steps([(30, 1.0), (30, 0.8)])
  dip = slope(100, 1.0, 0.75) + slope(10, 0.75, 0.96) + steps([(40, 0.96)])
  faint = slope(140, 1.0, 0.96, over: 100)
  teeth = List.filled(5, slope(20, 1.0, 0.96)).join([]) + steps([(30, 1.0), (30, 0.8)])
  (cost, factors) = each((120.0, spell), (120.0, dip), (108.0, faint), (120.0, teeth))
  report = slower_from_30(cost, factors)
  expect fixed_at(report) == [none]
  expect report.regressions().map(shift => shift.began) == [30]
}

test "a faster machine doesn't finish a revert that only went partway" {
  machine = held([1.0, 1.0, 0.85])
  expect listed(on_machine(held([100.0, 150.0, 120.0]), machine)) == ["parse 20 50.0"]
  expect fixed_at(on_machine(held([100.0, 150.0, 100.0]), machine)) == [40]
}

test "a control that jumps or creeps by itself neither makes a fix nor holds one up" {
  (at, over, factor) = (each(4, 24, 44), each(1, 6, 12), each(0.7, 0.96, 1.04, 1.3))
  (last, fix) = each((104.0, some(40)), (106.0, none))
  report = report_on([
    benchmark("parse", held([100.0, 120.0, last])),
    control(
      "spin",
      each(
        slope(60, 1.0, factor, start: at + 1, over: over, shape: :compound),
        slope(60, 1.0, factor, start: 1, over: 60),
      ),
    ),
  ])

  expect fixed_at(report) == [fix]
}

test "nor does one that a faster machine takes back through its old level" {
  creep = slope(120, 1.0, 0.6, start: 80)
  report = beside(
    scaled(steps([(20, 100.0), (100, 110.0)]), creep),
    scaled(steps([(50, 1.0), (70, 1.3)]), creep),
  )

  expect fixed_at(report) == [none]
}

test "nor does one that a faster machine takes back to just its old level" {
  expect fixed_at(beside(held([100.0, 120.0, 120.0, 96.0]), held([50.0, 50.0, 62.5, 50.0])))
    == [none]
}

test "a regression that a fast spell hid fixes no earlier one when it's reverted" {
  report = on_machine(held([100.0, 120.0, 150.0, 150.0, 120.0]), held([1.0, 1.0, 0.8, 1.0, 1.0]))
  expect listed(report) == ["parse 20 20.0"]
}

test "a revert just as the machine gets slower waits for the machine to come back" {
  expect fixed_at(on_machine(held([100.0, 120.0, 100.0]), held([1.0, 1.0, each(1.1, 1.3)])))
    == [none]

  spell = held([1.0, 1.0, each(1.1, 1.2, 1.3), 1.0])
  expect fixed_at(on_machine(held([100.0, 120.0, 104.0, 104.0]), spell)) == [60]

  slow_end = held([1.0, 1.0, 1.3]) + slope(20, 1.3, 1.0) + held([1.0])
  expect listed(on_machine(held([100.0, 120.0, 100.0, 100.0, 100.0]), slow_end)).is_empty()
}

test "what a faster machine hid of a regression has to be reverted too" {
  machine = held([1.0, 0.8, 0.8])
  expect fixed_at(on_machine(held([100.0, 150.0, 120.0]), machine)) == [none]
  expect fixed_at(on_machine(held([100.0, 150.0, 100.0]), machine)) == [40]
}

test "it takes most of the controls to show a fix, of those that can tell" {
  machine = held([1.0, 1.0, 1.3, 1.3])
  parse = benchmark("parse", scaled(held([100.0, 120.0, 120.0, 100.0]), machine))
  (spin, sleep) = (control("spin", machine), control("sleep", machine))
  deaf = control("deaf", machine.map(_ => 1.0))
  expect fixed_at(report_on([parse, spin, sleep, deaf])).first() == some(60)
  expect fixed_at(report_on([parse, spin, deaf])).first() == some(none)

  wild = control("wild", noisy(machine, 0.5, 1))
  retired = control("retired", held([1.0, 1.0, 0.0, 0.0]))
  expect fixed_at(report_on([parse, spin, wild, retired])) == [60]
}

test "with no control that can tell, the medians decide" {
  spin = each(noisy(held([1.0, 1.0, 1.0]), 0.5, 1), held([1.0, 0.0, 0.0]), held([0.0, 0.0, 1.0]))
  (last, fix) = each((104.0, some(40)), (105.0, none))
  report = beside(held([100.0, 120.0, last]), spin)
  expect fixed_at(report) == [fix]
}

test "a control that's only run now and then still shows a machine that slides faster" {
  (gap, over) = (each(2, 3, 5), each(10, 100))
  machine = slope(100 + over, 1.0, 0.75, start: 60, over: over)
  report = beside(scaled(steps([(30, 100.0), (70 + over, 120.0)]), machine), one_in(gap, machine))

  expect fixed_at(report) == [none]
}
