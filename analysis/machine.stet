// Finds the machine's own gradual shifts. They're made of its moves that the other gradual shifts
// leave out, and that aren't sudden shifts already.
part of search

// What a step does to a gradual shift of the machine's.
type Role = adds | left_out | ends

// `found` has the other gradual shifts. `whole` leaves out no moves.
fn machine_shifts(
  big_steps: [Shift?],
  moves: [Move?],
  effects: [MoveEffect?],
  found: [Shift],
  subject: Subject,
  whole: Course,
  controls: [Subject],
  options: Options,
) -> List<Shift> {
  spec steady = whole.stretches

  proved require cover(steady, subject.series.times.size)
    and have_builds(controls, subject.series.times.size)
  proved require big_steps.size == steady.size and effects.size == steady.size
  proved require every step, big in big_steps {
    big is not some(shift)
      or (step > 0
        and is_step(shift, steady[step - 1], steady[step])
        and is_sound(shift, subject, steady, controls, options)
        and is_plain(shift, subject, controls)
        and (effects[step] is none or shift.cause is :environment))
  }

  claim every shift in result {
    is_machines_sum(shift, subject, steady, controls, options)
      and takes_in_move(shift, effects, steady)
  }

  claim every shift in result {
    every i in 1..steady.size {
      if big_steps[i] is some(other) and not other.is_gradual and other.cause is not :environment {
        effects[i] is none
          and (steady[i].start < shift.before.end or shift.after.start < steady[i].start)
      }
    }
  }

  claim every i in 1..steady.size {
    if big_steps[i] is some(step) and step.is_gradual and effects[i] is not none {
      result.any(shift => takes_in(shift, steady[i - 1], steady[i]))
    }
  }

  stretches = whole.stretches
  is_move =
    List.filled_by(stretches.size, to => effects[to] is not none and not is_sudden(big_steps[to]))
  if not is_move.has(true) { return [] }

  var roles = List.filled_by(stretches.size, to => {
    if is_move[to] { return Role.adds }
    if effects[to] is not none or to == 0 { return Role.left_out }
    if is_sudden(big_steps[to]) { return Role.ends }

    // In noise, some of the machine's steps can't be told from a creep. They still add up with the
    // rest, unless they're in a shift already or are known to be the code's.
    is_spare = not found.any(shift => shift.began <= stretches[to].start <= shift.after.start)
    if is_spare and step_shift(subject, whole, to, controls, options).cause is not :code {
      Role.adds
    } else {
      Role.left_out
    }
  })

  cancel_undone(edit roles, effects, big_steps, stretches, options.min_size)
  sums = add_up(roles, is_move, moves, subject, stretches, controls, options)
  proof cover_is_ordered(stretches)

  // A step that's big enough is reported even if the controls don't follow the sum that it's in.
  rest = List.filled_by(stretches.size, to => {
    shift = try big_steps[to]
    is_taken = sums.any(sum => sum.began <= shift.began <= sum.after.start)
    if is_move[to] and not is_taken { some(shift) } else { none }
  })

  prove every to, step in rest {
    step is not some(shift)
      or (to > 0
        and is_move[to]
        and is_step(shift, stretches[to - 1], stretches[to])
        and is_machines_sum(shift, subject, stretches, controls, options))
  }

  sums + rest.filter_map(step => step)
}

// Returns each run of steps that adds up to the minimum size, has one of the moves in it, and that
// the controls followed.
fn add_up(
  roles: [Role],
  is_move: [Bool],
  moves: [Move?],
  subject: Subject,
  stretches: [Stretch],
  controls: [Subject],
  options: Options,
) -> List<Shift> {
  proved require cover(stretches, subject.series.times.size)
    and have_builds(controls, subject.series.times.size)
  proved require roles.size == stretches.size and is_move.size == stretches.size
  claim every shift in result {
    is_machines_sum(shift, subject, stretches, controls, options)
      and keeps_to(shift, roles, is_move, stretches)
  }

  others = List.filled_by(stretches.size, to => {
    if to == 0 or roles[to] is not :left_out { return none }
    some(MoveEffect.by(Estimate { ..log_change(stretches[to - 1], stretches[to]), error: 0.0 }))
  })

  course = Course(stretches, others, moves)
  spans = gradual_spans(
    course,
    options.min_size,
    threshold(subject.series),
    to => roles[to] is :ends,
  ).filter(span => is_move[span.from + 1..=span.to].has(true))
  shifts = spans.map(span => shift_of(:machines_sum, subject, course, span, controls, options))
  proof cover_is_ordered(stretches)
  prove every shift in shifts { is_between(shift, stretches, options.min_size) }
  prove every shift in shifts { is_attributed(shift, subject.is_control, controls.size) }
  prove every shift in shifts { subject.is_control or is_compared(shift, controls, true) }
  prove every shift in shifts { shift.is_gradual and is_of(shift, subject) }
  prove are_whole_steps(others, stretches)
  prove every shift in shifts { leaves_out(shift, others, stretches) }
  prove every shift in shifts { adds_steps(shift, stretches) }
  prove every span in spans {
    any i in span.from + 1..=span.to { is_move[i] }
  }

  prove every span in spans {
    every i in span.from + 1..=span.to { roles[i] is not :ends }
  }

  prove every shift in shifts { keeps_to(shift, roles, is_move, stretches) }
  shifts.filter(shift => shift.cause is :environment)
}

spec fn is_machines_sum(
  shift: Shift,
  subject: Subject,
  stretches: [Stretch],
  controls: [Subject],
  options: Options,
) -> Bool {
  is_sound(shift, subject, stretches, controls, options)
    and shift.is_gradual
    and shift.cause is :environment
    and adds_steps(shift, stretches)
}

// The shift takes in one of the moves, and no step that ends it.
spec fn keeps_to(shift: Shift, roles: [Role], is_move: [Bool], stretches: [Stretch]) -> Bool {
  roles.size == stretches.size
    and is_move.size == stretches.size
    and (any i in 1..stretches.size {
      is_move[i] and takes_in(shift, stretches[i - 1], stretches[i])
    })
    and every i in 1..stretches.size {
      roles[i] is not :ends
        or stretches[i].start < shift.before.end
        or shift.after.start < stretches[i].start
    }
}

spec fn is_step(shift: Shift, before: Stretch, after: Stretch) -> Bool {
  identical(shift.before, before) and identical(shift.after, after)
}

spec fn is_sound(
  shift: Shift,
  subject: Subject,
  stretches: [Stretch],
  controls: [Subject],
  options: Options,
) -> Bool {
  is_between(shift, stretches, options.min_size)
    and is_attributed(shift, subject.is_control, controls.size)
    and is_of(shift, subject)
    and (subject.is_control or is_compared(shift, controls, true))
}

// Returns those of the gradual shifts that the machine's moves didn't undo.
fn without_undone(
  shifts: [Shift],
  big_steps: [Shift?],
  effects: [MoveEffect?],
  stretches: [Stretch],
  min_size: MinSize,
) -> List<Shift> {
  proved require big_steps.size == stretches.size and effects.size == stretches.size
  proved require each_apart(shifts)
  claim each_apart(result)
  claim every shift in result { shifts.any(other => identical(other, shift)) }
  claim every shift in shifts {
    result.any(other => identical(other, shift))
      or has_no_big_step(shift, big_steps, effects, stretches)
  }

  var kept = List<Shift>()
  for at, shift in shifts {
    invariant every earlier in kept {
      any i in 0..at { identical(shifts[i], earlier) }
    }

    if not is_undone(shift, big_steps, effects, stretches, min_size) { kept.push(shift) }
  }

  kept
}

// Any big step in the shift is in a move.
spec fn has_no_big_step(
  shift: Shift,
  big_steps: [Shift?],
  effects: [MoveEffect?],
  stretches: [Stretch],
) -> Bool {
  every i in 1..min(stretches.size, min(big_steps.size, effects.size)) {
    not (shift.began <= stretches[i].start <= shift.after.start)
      or effects[i] is not none
      or big_steps[i] is none
  }
}

// Whether it's a creep of the machine's that comes to little, once the moves that it left out are
// put back. A step that's big enough by itself has to be reported, though.
fn is_undone(
  shift: Shift,
  big_steps: [Shift?],
  effects: [MoveEffect?],
  stretches: [Stretch],
  min_size: MinSize,
) -> Bool {
  proved require big_steps.size == stretches.size and effects.size == stretches.size
  claim if result { has_no_big_step(shift, big_steps, effects, stretches) }

  if shift.cause is not :environment { return false }
  var net = 0.0, has_move = false
  for i in 1..stretches.size {
    is_inside = shift.began <= stretches[i].start <= shift.after.start
    if not is_inside { continue }
    if effects[i] is none and big_steps[i] is not none { return false }
    if is_sudden(big_steps[i]) { continue }
    net += log_change(stretches[i - 1], stretches[i]).value
    has_move = has_move or effects[i] is not none
  }

  has_move and is_small(net, min_size)
}

// Moves that undo each other add up to nothing. Small ones do that by themselves, but not where a
// sudden shift is among them, since that's left out.
fn cancel_undone(
  edit roles: [Role],
  effects: [MoveEffect?],
  big_steps: [Shift?],
  stretches: [Stretch],
  min_size: MinSize,
) {
  proved require roles.size == big_steps.size
  claim every step, role in old roles {
    role is not :ends or not is_sudden(big_steps[step]) or roles[step] is :ends
  }

  for to in 0..effects.size {
    steps = undone_by(effects, to)
    small = steps.filter(step => not is_sudden(big_steps[step]))
    logs = small.map(step => log_change(stretches[step - 1], stretches[step]).value)
    (up, down) = (logs.sum(log => max(log, 0.0)), logs.sum(log => min(log, 0.0)))
    if small.size == steps.size or (up + down).abs() <= least_noise { continue }

    if is_small(up, min_size) and is_small(down, min_size) {
      for step in small { roles[step] = :left_out }
      continue
    }

    // These may be a shift by themselves. It stops at the sudden ones that go the other way, and
    // that includes the next, which may be starting the same round again.
    next = big_steps[to + 1..].find_where(is_sudden).map(i => to + 1 + i) else to
    for step in steps + [next] {
      if big_steps[step] is some(shift)
          and not shift.is_gradual
          and shift.size * (up + down) < 0.0 {
        roles[step] = :ends
      }
    }
  }
}

// If the machine is back at an earlier speed after this step, returns the steps that cancel,
// without any that had cancelled already.
fn undone_by(effects: [MoveEffect?], to: Size) -> List<Size> {
  some(:back_to(from)) = effects[to] else return []
  var steps: List<Size> = [to], step = to - 1
  while step > from {
    if effects[step] is some(:back_to(inner)) {
      step = inner
    } else {
      if effects[step] is not none { steps.push(step) }
      step -= 1
    }
  }

  steps
}
