// Slow declines on a machine that shifts partway through them.
import benchshift { Report }
import ../analysis/samples { ramp, steps }
import ./helpers { benchmark, control, on_machine, report_on }

const stairs: List<F64> = steps([(10, 100.0), (10, 102.0), (20, 104.0), (10, 106.0), (10, 108.0)])

// Returns the factors of a machine that shifts halfway through 60 builds.
fn from_30(factor: F64) -> List<F64> { steps([(30, 1.0), (30, factor)]) }

fn regressions(report: Report) -> List<Text> {
  report.regressions().map(shift => {
    pace = if shift.is_gradual { "gradual" } else { "sudden" }
    "{shift.benchmark} {pace} {shift.began} {(100.0 * shift.size).to_fixed(1)} {shift.cause.name}"
  })
}

test "small steps add up across a machine that gets slower or faster" {
  (factor, size) = each((1.25, "+25.0%"), (0.75, "-25.0%"))
  report = on_machine(stairs, from_30(factor))
  expect regressions(report) == ["parse gradual 10 8.0 code"]
  expect "{report}" == """
    Gradually, from b10 to b50:
      parse +8.0% since b10, due to the code (spin 0.0%)
    At b30:
      parse {size} since b30, due to the environment (spin {size})
      spin {size} since b30, due to the environment
    """
}

test "small steps add up across a slow spell" {
  report = on_machine(stairs, steps([(28, 1.0), (5, 1.25), (27, 1.0)]))
  expect regressions(report) == ["parse gradual 10 8.0 code"]
  expect report.histories[0].shifts.map(shift => shift.began) == [10, 28, 33]
  expect "{report}" == """
    Gradually, from b10 to b50:
      parse +8.0% since b10, due to the code (spin 0.0%)
    At b28:
      parse +25.0% since b28, due to the environment (spin +25.0%)
      spin +25.0% since b28, due to the environment
    At b33:
      parse -20.0% since b33, due to the environment (spin -20.0%)
      spin -20.0% since b33, due to the environment
    """
}

test "the minimum size applies to what's left without the machine's move" {
  report = on_machine(steps([(15, 100.0), (30, 102.0), (15, 104.0)]), from_30(1.25))
  expect regressions(report).is_empty()
  expect "{report}" == """
    At b30:
      parse +25.0% since b30, due to the environment (spin +25.0%)
      spin +25.0% since b30, due to the environment
    """
}

test "a machine that creeps and jumps is no regression" {
  jump = from_30(1.25)
  report = on_machine(steps([(60, 100.0)]), List.filled_by(60, i => stairs[i] / 100.0 * jump[i]))
  expect regressions(report).is_empty()
  expect "{report}" == """
    Gradually, from b10 to b50:
      parse +8.0% since b10, due to the environment (spin +8.0%)
      spin +8.0% since b10, due to the environment
    At b30:
      parse +25.0% since b30, due to the environment (spin +25.0%)
      spin +25.0% since b30, due to the environment
    """
}

test "a slope is found across a move that's only flagged with the slope's help" {
  report = on_machine(ramp(39, 100.0, 112.0) + [112.0], steps([(20, 1.0), (20, 1.04)]))
  [shift] = report.regressions() else panic("not one regression")
  expect shift.is_gradual and shift.cause == :code and 0.09 <= shift.size <= 0.12
}

test "a total of exactly the minimum size is flagged" {
  report = on_machine(steps([(15, 100.0), (30, 102.5), (15, 105.0)]), from_30(1.25))
  expect report.regressions().map(shift => shift.size) == [0.05]
}

// Analyzes 60 builds in which the benchmark and the control needn't jump as far as each other.
fn jumping(costs: [F64], own: [F64], controls: [F64]) -> Report {
  report_on([
    benchmark("parse", List.filled_by(60, build => costs[build] * own[build])),
    control("spin", controls),
  ])
}

test "a sudden shift that isn't the environment's still ends a gradual one" {
  (spin, cause) = each((from_30(1.0), "code"), (from_30(1.1), "mixed"), (from_30(0.0), "unknown"))
  expect regressions(jumping(stairs, from_30(1.25), spin)) == ["parse sudden 30 25.0 {cause}"]
}

test "a control that jumps further than the benchmark takes nothing from a decline" {
  (own, spin) = each((1.25, 1.3), (1.25, 2.0), (0.75, 0.5))
  report = jumping(stairs, from_30(own), from_30(spin))
  expect regressions(report) == ["parse gradual 10 8.0 code"]
}
