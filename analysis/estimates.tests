test "errors add up as squares" {
  difference = Estimate { value: 5.0, error: 3.0 }.minus(Estimate { value: 1.0, error: 4.0 })
  expect difference == Estimate { value: 4.0, error: 5.0 }
}

test "a change is clear from three standard errors, and no change never is" {
  expect Estimate { value: each(0.75, -0.75), error: 0.25 }.is_clear()
  expect not Estimate { value: 0.74, error: 0.25 }.is_clear()
  expect not Estimate { value: 0.0, error: 0.0 }.is_clear()
}
