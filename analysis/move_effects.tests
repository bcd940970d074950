fn moved(own: F64, controls: F64, error: F64 = 0.002) -> Measured {
  Measured { own: Estimate { value: own, error }, controls }
}

// Whether the second of two moves takes the machine back to where it was before the first.
fn is_return(own: F64, controls: F64) -> Bool {
  moved(own, controls).undoes([moved(0.2, 0.2)], 0.05) is not none
}

test "a move undoes another if the benchmark is back, and the controls nearly are" {
  expect is_return(-0.2, each(-0.2, -0.24, -0.16))
  expect not is_return(-0.2, each(-0.26, -0.14))
}

test "a move undoes another if the controls are back, wherever the benchmark is" {
  expect is_return(each(-0.11, -0.29, -0.09, -0.31), -0.2)
}

test "a move doesn't undo another if neither the benchmark nor the controls are quite back" {
  expect not is_return(-0.18, -0.18)
}

// Whether the move hides a step of the code's. It comes after a step of that size, which is the
// code's, and before one of 1% with that cause.
fn hides(measured: Measured, beside: F64, next: Cause = :unknown) -> Bool {
  stretches = [0.0, beside, 0.3, 0.31].map(log => {
    Stretch { start: 0, end: 10, measured: 10, median: log.exp(), noise: 0.001 }
  })

  measured.hides_step(2, stretches, 0.05, step => some(if step == 1 { Cause.code } else { next }))
}

test "what the controls leave over is the code's, beside a step that's at least half as big" {
  expect hides(moved(0.23, 0.2), each(0.016, 0.03, 0.045))
  expect not hides(moved(0.23, 0.2), each(0.014, -0.03))
}

test "what the controls leave over isn't the code's if it's noise, or big, or beside a creep" {
  expect not hides(moved(0.23, 0.2, error: 0.011), 0.03)
  expect not hides(moved(0.26, 0.2), 0.04)
  expect not hides(moved(0.23, 0.2), 0.03, next: :environment)
}
