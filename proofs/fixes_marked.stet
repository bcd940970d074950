// What's known of the shifts still holds once their fixes are marked.
part of shift_terms

pub spec fn are_described(
  shifts: [Shift],
  subject: Subject,
  stretches: [Stretch],
  controls: [Subject],
  min_size: F64,
) -> Bool {
  opaque
  seen = evidence(subject, stretches, controls)
  every shift in shifts {
    is_between(shift, stretches, min_size)
      and is_sized(shift, crosses_move(shift, shifts, seen))
      and is_attributed(shift, subject.is_control, controls.size)
      and is_of(shift, subject)
      and (subject.is_control or is_compared(shift, controls, crosses_move(shift, shifts, seen)))
  }
}

proof fn keeps_machines_steps(
  marked: [Shift],
  shifts: [Shift],
  subject: Subject,
  stretches: [Stretch],
  controls: [Subject],
) {
  spec seen = evidence(subject, stretches, controls)

  require differ_by_fixes(marked, shifts)

  claim every stretch in stretches {
    marked.any(shift => is_sudden_move(shift, stretch))
      == shifts.any(shift => is_sudden_move(shift, stretch))
  }

  claim every step in 0..stretches.size {
    is_machines(step, marked, seen) == is_machines(step, shifts, seen)
  }
}

pub proof fn keeps_descriptions(
  marked: [Shift],
  shifts: [Shift],
  subject: Subject,
  stretches: [Stretch],
  controls: [Subject],
  min_size: F64,
) {
  require differ_by_fixes(marked, shifts),
    are_described(shifts, subject, stretches, controls, min_size)

  claim are_described(marked, subject, stretches, controls, min_size)

  keeps_machines_steps(marked, shifts, subject, stretches, controls)
}

pub proof fn keeps_steps(marked: [Shift], shifts: [Shift], stretches: [Stretch], min_size: F64) {
  require differ_by_fixes(marked, shifts)
  require are_apart(shifts), has_every_step(shifts, stretches, min_size)
  claim are_apart(marked) and has_every_step(marked, stretches, min_size)
}

pub proof fn keeps_moves(
  marked: [Shift],
  shifts: [Shift],
  subject: Subject,
  stretches: [Stretch],
  controls: [Subject],
  min_size: F64,
) {
  spec seen = evidence(subject, stretches, controls)

  require differ_by_fixes(marked, shifts), leave_out_moves(shifts, seen, min_size)

  claim leave_out_moves(marked, seen, min_size)
}
