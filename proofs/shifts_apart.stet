// Shifts that are apart still are once the sudden and the gradual ones are merged.
part of shift_terms

pub spec fn each_apart(shifts: [Shift]) -> Bool {
  every j in 0..shifts.size {
    every i in 0..j { is_apart(shifts[i], shifts[j]) }
  }
}

spec fn steps_apart(sudden: [Shift?]) -> Bool {
  every j in 0..sudden.size {
    every i in 0..j {
      sudden[i] is not some(a) or sudden[j] is not some(b) or is_apart(a, b)
    }
  }
}

pub spec fn are_all_apart(sudden: [Shift?], gradual: [Shift]) -> Bool {
  steps_apart(sudden)
    and each_apart(gradual)
    and every step in sudden { step is not some(a) or gradual.all(b => is_apart(a, b)) }
}

pub proof fn apart_in_any_order(sudden: [Shift?], gradual: [Shift], ordered: [Shift]) {
  spec steps = sudden.filter_map(step => step)

  require is_permutation(steps + gradual, ordered)

  claim if are_all_apart(sudden, gradual) { each_apart(ordered) }

  // The sudden ones are apart, then so is the joined list, and sorting keeps every pair.
  if are_all_apart(sudden, gradual) {
    apart_without_gaps(sudden)
    prove every a in steps { gradual.all(b => is_apart(a, b)) }
    prove each_apart(steps + gradual)
    permutation_all_pairs(steps + gradual, ordered, (a, b) => is_apart(a, b))
  }
}

proof fn apart_without_gaps(sudden: [Shift?]) {
  require steps_apart(sudden)
  claim each_apart(sudden.filter_map(step => step))

  // This is an induction on the last step.
  if sudden.size > 0 {
    spec earlier = sudden[..sudden.size - 1]
    apart_without_gaps(earlier)
    if sudden[sudden.size - 1] is some(last) {
      prove identical(sudden.filter_map(step => step), earlier.filter_map(step => step) + [last])
      prove every a in earlier.filter_map(step => step) { is_apart(a, last) }
    } else {
      prove identical(sudden.filter_map(step => step), earlier.filter_map(step => step))
    }
  }
}
