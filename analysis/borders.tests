import ./estimates { Estimate }
import ./pieces { unmoved }

// The benchmark and the control changed by those logarithms, give or take 0.01.
fn both(own: F64, control: F64) -> Both {
  Both { own, control: Estimate { value: control, error: 0.01 }, error: 0.01 }
}

test "beside a control's own creep, a jump that nothing else points to takes four errors" {
  (step, kept_together) = (both(0.2, 0.0), both(0.0, 0.0))
  expect beside_creep(step, both(0.2, 0.045)) == :jumped_apart
  expect beside_creep(step, both(0.2, 0.035)) == :code_stepped
  expect beside_creep(step, both(0.035, 0.0)) == :code_stepped
  expect beside_creep(kept_together, both(0.035, 0.0)) == :only_crept
  expect beside_creep(kept_together, both(0.035, 0.02)) == :jumped_together
}

test "a parting has no allowance for noise if the control went further on a slope, or crept up" {
  expect parting(both(0.1, 0.2), both(0.0, 0.0)) == :felt_less
  expect parting(both(0.1, 0.2), both(-0.05, -0.05)) == :may_make_fix
  expect parting(both(0.3, 0.1), both(0.0, 0.025)) == :may_make_fix
  expect parting(both(each(0.3, -0.3), 0.1), both(0.0, 0.0)) == :code_stepped
}

test "a control that falls as the benchmark rises is taken to have hidden part of a regression" {
  expect share_of_parting(both(0.2, -0.1), unmoved, 0.05) == Share { felt: -0.1 }
}
