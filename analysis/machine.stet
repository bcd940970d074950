// Finds the machine's own gradual shifts. They're made of its moves that the other gradual shifts
// leave out, and that aren't sudden shifts already.
part of shifts

// What a step does to a gradual shift of the machine's.
type Role = adds | left_out | ends

// `found` has the other gradual shifts. `whole` leaves out no jumps.
fn machine_shifts(
  big_steps: [Shift?],
  transitions: [Transition?],
  found: [Shift],
  subject: Subject,
  whole: Course,
  controls: [Subject],
  options: Options,
) -> List<Shift> {
  stretches = whole.stretches
  is_move = List.filled_by(
    stretches.size,
    to => transitions[to] is not none and not is_sudden(big_steps[to]),
  )
  if not is_move.has(true) { return [] }

  roles = List.filled_by(stretches.size, to => {
    if is_move[to] { return Role.adds }
    if transitions[to] is not none or to == 0 { return Role.left_out }
    if is_sudden(big_steps[to]) { return Role.ends }

    // In noise, some of the machine's steps can't be told from a creep. They still add up with the
    // rest, unless they're in a shift already.
    is_spare = not found.any(shift => shift.began <= stretches[to].start <= shift.after.start)
    if is_spare and step_shift(subject, whole, to, controls, options).cause is :environment {
      Role.adds
    } else {
      Role.left_out
    }
  })

  course = Course(stretches, List.filled_by(stretches.size, to => {
    if to == 0 or roles[to] is not :left_out { return none }
    some(Jump.by(Estimate { ..log_change(stretches[to - 1], stretches[to]), error: 0.0 }))
  }))

  sums = find_drifts(course, options.min_size, threshold(subject.series), to => roles[to] is :ends)
    .filter(move => is_move[move.from + 1..=move.to].has(true))
    .map(move => let_off(shift_of(subject, course, move, controls, options)))
    .filter(shift => shift.cause is :environment)

  // A step that's big enough is reported even if the controls don't follow the sum that it's in.
  sums
    + List
      .filled_by(stretches.size, to => {
        shift = try big_steps[to]
        is_taken = sums.any(sum => sum.began <= shift.began <= sum.after.start)
        if is_move[to] and not is_taken { some(shift) } else { none }
      })
      .filter_map(step => step)
}

// The controls matched each of the moves, so what they leave over is the machine's as well, and so
// is the noise. They only have to have followed the sum.
fn let_off(shift: Shift) -> Shift {
  if shift.cause is :environment { return shift }
  readings = shift.controls.map(reading => {
    has_followed = reading.size is some(size) and is_halfway(size, shift.size)
    if has_followed { Reading { ..reading, verdict: :matched } } else { reading }
  })

  Shift { ..shift, cause: cause_from(readings), controls: readings }
}
