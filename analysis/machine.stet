// Finds the machine's own gradual shifts. They're made of its moves that the other gradual shifts
// leave out, and that aren't sudden shifts already.
part of shifts

// What a step does to a gradual shift of the machine's.
type Role = adds | left_out | ends

// `found` has the other gradual shifts. `whole` leaves out no jumps.
fn machine_shifts(
  big_steps: [Shift?],
  transitions: [Transition?],
  jumps: [Jump?],
  found: [Shift],
  subject: Subject,
  whole: Course,
  controls: [Subject],
  options: Options,
) -> List<Shift> {
  stretches = whole.stretches
  is_move = List.filled_by(
    stretches.size,
    to => transitions[to] is not none and not is_sudden(big_steps[to]),
  )
  if not is_move.has(true) { return [] }

  var roles = List.filled_by(stretches.size, to => {
    if is_move[to] { return Role.adds }
    if transitions[to] is not none or to == 0 { return Role.left_out }
    if is_sudden(big_steps[to]) { return Role.ends }

    // In noise, some of the machine's steps can't be told from a creep. They still add up with the
    // rest, unless they're in a shift already.
    is_spare = not found.any(shift => shift.began <= stretches[to].start <= shift.after.start)
    if is_spare and step_shift(subject, whole, to, controls, options).cause is :environment {
      Role.adds
    } else {
      Role.left_out
    }
  })

  cancel_undone(edit roles, jumps, big_steps, stretches, options.min_size)
  others = List.filled_by(stretches.size, to => {
    if to == 0 or roles[to] is not :left_out { return none }
    some(Jump.by(Estimate { ..log_change(stretches[to - 1], stretches[to]), error: 0.0 }))
  })

  course = Course(stretches, others, transitions)
  sums = find_drifts(course, options.min_size, threshold(subject.series), to => roles[to] is :ends)
    .filter(move => is_move[move.from + 1..=move.to].has(true))
    .map(move => let_off(shift_of(subject, course, move, controls, options)))
    .filter(shift => shift.cause is :environment)

  // A step that's big enough is reported even if the controls don't follow the sum that it's in.
  sums
    + List
      .filled_by(stretches.size, to => {
        shift = try big_steps[to]
        is_taken = sums.any(sum => sum.began <= shift.began <= sum.after.start)
        if is_move[to] and not is_taken { some(shift) } else { none }
      })
      .filter_map(step => step)
}

// Moves that undo each other add up to nothing. Small ones do that by themselves, but not where a
// sudden shift is among them, since that's left out.
fn cancel_undone(
  edit roles: [Role],
  jumps: [Jump?],
  big_steps: [Shift?],
  stretches: [Stretch],
  min_size: MinSize,
) {
  for to in 0..jumps.size {
    steps = undone_by(jumps, to)
    small = steps.filter(step => not is_sudden(big_steps[step]))
    logs = small.map(step => log_change(stretches[step - 1], stretches[step]).value)
    (up, down) = (logs.sum(log => max(log, 0.0)), logs.sum(log => min(log, 0.0)))
    if small.size == steps.size or (up + down).abs() <= least_noise { continue }

    if is_small(up, min_size) and is_small(down, min_size) {
      for step in small { roles[step] = :left_out }
      continue
    }

    // These may be a shift by themselves. It stops at the sudden ones that go the other way, and
    // that includes the next, which may be starting the same round again.
    next = big_steps[to + 1..].find_where(is_sudden).map(i => to + 1 + i) else to
    for step in steps + [next] {
      if big_steps[step] is some(shift)
          and not shift.is_gradual
          and shift.size * (up + down) < 0.0 {
        roles[step] = :ends
      }
    }
  }
}

// If the machine is back at an earlier speed after this step, returns the steps that cancel,
// without any that had cancelled already.
fn undone_by(jumps: [Jump?], to: Size) -> List<Size> {
  some(:back_to(from)) = jumps[to] else return []
  var steps: List<Size> = [to], step = to - 1
  while step > from {
    if jumps[step] is some(:back_to(inner)) {
      step = inner
    } else {
      if jumps[step] is not none { steps.push(step) }
      step -= 1
    }
  }

  steps
}

// The controls matched each of the moves, so what they leave over is the machine's as well, and so
// is the noise. They only have to have followed the sum.
fn let_off(shift: Shift) -> Shift {
  if shift.cause is :environment { return shift }
  readings = shift.controls.map(reading => {
    has_followed = reading.size is some(size) and is_halfway(size, shift.size)
    if has_followed { Reading { ..reading, verdict: :matched } } else { reading }
  })

  Shift { ..shift, cause: cause_from(readings), controls: readings }
}
