// A regression is only fixed if the code has got faster since.
import ../analysis/samples { steps }
import ./helpers { beside, fixed_at, held, on_machine, rotating, scaled }

test "a decline isn't fixed by a benchmark that only falls with the control" {
  costs = held([100.0, 102.0, 104.0, 106.0, 106.0])
  machine = held([1.0, 1.0, 1.0, 0.8, 0.65])
  [shift] = on_machine(costs, machine).regressions() else panic("it isn't listed")
  expect shift.began == 20 and shift.size.is_near(0.06, 1e-9)
  expect fixed_at(on_machine(costs + held([100.0]), machine + held([0.65]))) == [100]
}

test "nor if the machine's moves come between its steps" {
  report = on_machine(
    steps([(10, 100.0), (10, 102.0), (20, 104.0), (10, 106.0), (10, 108.0)]),
    steps([(38, 1.0), (11, 0.8), (11, 0.65)]),
  )

  expect report.regressions().map(shift => shift.began) == [10]
}

test "the way back can be less than the minimum size, on a machine that has moved" {
  report = on_machine(held([100.0, 106.0, 106.0, 103.0]), held([1.0, 1.0, 1.3, 1.3]))
  expect fixed_at(report) == [60]
}

test "it can come in small steps, between the machine's" {
  costs = steps([(22, 100.0)] + List.filled_by(8, i => (Size(15), 110.5 - F64(i))))
  expect fixed_at(on_machine(costs, rotating(costs.size))) == [112]
}

test "a control that falls in the very build of a regression leaves it listed" {
  report = beside(held([100.0, 120.0, 100.0]), held([50.0, 40.0, 40.0]))

  expect report.regressions().map(shift => shift.began) == [20]
}

// The step bends the line that's fitted to the slide, so that it seems to start with a jump down.
test "a step of the code's partway down a slide of the machine is no way back" {
  report = on_machine(
    steps([(20, 100.0), (6, 106.0), (28, 110.0)]),
    steps([(23, 1.0), (1, 0.985), (2, 0.97), (1, 0.935), (2, 0.9), (25, 1.4)]),
  )

  expect fixed_at(report).all(fix => fix is none)
  expect report.regressions().first()?.began == 20
}

// The code's step is hidden in the first fast spell, and only shows once that's over.
test "a second spell like the first doesn't take back what the first one showed" {
  machine = held([1.0, 0.9, 1.0, 0.9, 1.1])
  parse = scaled(held([100.0, 105.2, 105.2, 105.2, 105.2]), machine.map(factor => factor.sqrt()))
  expect fixed_at(beside(parse, machine)) == [none]
}
