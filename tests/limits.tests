// Answers that a user wouldn't want, and that the documents give as limits. If a change mends one,
// take it out of the documents too.
import benchshift { Benchmark, Cause }
import ../analysis/samples { slope, steps }
import ./helpers {
  against, benchmark, beside, control, fixed_at, has_shift, held, is_listed, on_machine,
  on_steady_machine, report_on,
}

test "a control that rises alone and falls back with the benchmark makes a fix" {
  report = beside(held([100.0, 120.0, 120.0, 100.0]), held([50.0, 50.0, 60.0, 50.0]))

  expect report.histories[0].shifts[0].began == 20 and fixed_at(report) == [60]
}

test "a yardstick that gets slower by itself makes a fix" {
  report = report_on([
    against("spin", "parse", held([100.0, 120.0, 120.0])),
    control("spin", held([50.0, 50.0, 60.0])),
  ])

  expect report.histories[0].shifts[0].began == 20 and fixed_at(report) == [40]
}

test "what's left after a fix is forgotten" {
  report = on_steady_machine(held([100.0, 120.0, 104.0, 108.0]))
  expect report.histories[0].shifts[0].began == 20 and fixed_at(report) == [40]
  expect report.regressions().is_empty()
}

test "more builds can take a fix back" {
  levels: List<F64> = [100.0, 102.0, 104.0, 106.0, 108.0, 104.0]
  [fixed] = on_steady_machine(held(levels)).histories[0].shifts else panic("not one shift")
  expect fixed.is_gradual and (fixed.began, fixed.size) == (20, 0.08) and fixed.fixed_at == 100

  [listed] =
    on_steady_machine(held(levels + [108.0, 112.0])).regressions() else panic("not one regression")
  expect (listed.began, listed.size) == (20, 0.12) and listed.fixed_at is none
}

test "code that gets slower by just as much as a slow spell ends is excused for good" {
  report = beside(held([100.0, 125.0, 125.0]), held([50.0, 62.5, 50.0]))

  expect report.histories[0].shifts is [shift] and shift.began == 20 and shift.cause == :environment
  expect report.regressions().is_empty()
}

test "three slow builds of a control excuse a regression for good" {
  report = beside(steps([(40, 100.0), (200, 120.0)]), steps([(40, 50.0), (3, 60.0), (197, 50.0)]))

  expect report.histories[0].shifts is [shift] and shift.began == 40 and shift.cause == :environment
  expect report.regressions().is_empty()
}

test "a slowdown that's never the same for three builds isn't found" {
  times = steps([(200, 100.0)]) + List.filled_by(200, build => [120.0, 200.0][build % 2])
  expect "{on_steady_machine(times)}" == "No lasting shifts."
}

test "a benchmark that's no longer run keeps its regression" {
  expect on_steady_machine(held([100.0, 120.0, 0.0])).regressions() is [shift] and shift.began == 20
}

test "taking fewer timings can be a regression, since warm-up takes at most half" {
  (many, few) = (steps([(2, 200.0), (8, 100.0)]), steps([(2, 200.0), (1, 100.0)]))
  parse = Benchmark { name: "parse", measurements: List.filled(20, many) + List.filled(20, few) }
  [shift] = report_on([parse, control("spin", held([50.0, 50.0]))]).regressions()
    else panic("not one regression")
  expect (shift.began, shift.size, shift.cause) == (20, 1.0, Cause.code)
}

test "a group's heading can be narrower than a shift's own builds to suspect" {
  report = report_on([
    benchmark("parse", held([100.0, 0.0, 120.0])),
    benchmark("render", steps([(22, 100.0), (38, 120.0)])),
    control("spin", steps([(60, 50.0)])),
  ])

  expect "{report}" == """
    At b22:
      parse +20.0% since b40, due to the code (spin 0.0%)
      render +20.0% since b22, due to the code (spin 0.0%)
    """

  expect report.histories[0].shifts is [shift] and (shift.earliest, shift.latest) == (20, 40)
}

test "a yardstick that's no longer run hides a regression, and only left_out shows that" {
  report = beside(held([100.0, 100.0, 200.0]), held([50.0, 50.0, 0.0]), yardstick: "spin")
  expect not has_shift(report) and report.histories[0].left_out == 20
}

test "a long creep that comes back quickly is reported by its way back alone" {
  machine = slope(160, 1.0, 0.75, start: 60) + slope(50, 0.75, 0.96, over: 10)
  [shift] =
    on_machine(steps([(210, 100.0)]), machine).histories[0].shifts else panic("not one shift")
  expect shift.began >= 160 and shift.size > 0.25 and shift.cause == :environment
}

test "a shift of exactly the minimum size can be lost to rounding" {
  expect is_listed(on_steady_machine(held([20.0, 21.0])))
  expect not has_shift(on_steady_machine(held([6.0, 6.3])))
}
