// Describes the shifts in one benchmark.
part machine, proofs/apart, proofs/marks, proofs/steady

import ./blame { Cause, Reading, cause_from, follows, is_halfway, most_match }
import ./controls {
  is_change_in, is_reading_of, is_size_in, is_within, never_changes, read_controls,
}
import ./course { Course, size_without }
import ./far_shifts { discount_far_shifts }
import ./fixes { differ_by_fixes, is_plain_fix, is_sound_fix, mark_fixes }
import ./jumps { Jump, are_jumps_in, is_small, measure_jumps }
import ./lone_steps { discount_lone_steps }
import ./moves { Move, find_drifts }
import ./noise { least_noise }
import ./onset { Suspects }
import ./options { MinSize, Options }
import ./series { Estimate, Subject, Time, never_moves }
import ./stretches { Stretch, change, cover, cover_is_ordered, log_change, threshold }
import ./transitions {
  Transition, find_transitions, follow_nothing, have_builds, is_followed, times_of,
}
import ./whole_moves { read_again }
import ./yardsticks { YardstickChange, is_yardstick_change, yardstick_change }

// A lasting change in one benchmark's time.
pub data Shift {
  benchmark: Text,
  // The first build that was seen to have left the old level.
  began: Size,
  // The change came in builds earliest..=latest, allowing for noise and for builds that weren't
  // measured. If the shift is gradual, they span all of its steps.
  earliest: Size,
  latest: Size,
  // Whether it came as a slope, or in several steps that were each below the minimum size.
  is_gradual: Bool,
  before: Stretch,
  after: Stretch,
  // The change in the median, as a fraction: 0.1 is 10% slower, and -0.1 is 10% less time. A
  // gradual shift leaves out the machine's quick moves, here and in its controls' changes. If it's
  // made of those moves, it leaves out the other steps between them.
  size: F64,
  cause: Cause,
  // How each control moved at the same time. This is empty if the benchmark is itself a control.
  controls: List<Reading>,
  // If the benchmark has a yardstick, all of the above is about times that were divided by it, so
  // it's among the controls as one that didn't move. This is what it did itself.
  yardstick: YardstickChange? = none,
  // If it's a regression that has been fixed, the first build in which the benchmark was back.
  fixed_at: Size? = none,
}

// The shift goes from one of these stretches to a later one, within the builds to suspect. Its
// size is at least `min_size`.
pub spec fn is_between(shift: Shift, stretches: [Stretch], min_size: F64) -> Bool {
  stretches.size > 1
    and stretches.any(stretch => identical(stretch, shift.before))
    and stretches.any(stretch => identical(stretch, shift.after))
    and shift.began == shift.before.end
    and shift.earliest <= shift.began <= shift.after.start <= shift.latest
    and shift.size.abs() >= min_size
}

// The shift has the subject's name, and the change in its yardstick if it has one.
pub spec fn is_of(shift: Shift, subject: Subject) -> Bool {
  shift.benchmark == subject.name
    and is_yardstick_change(shift.yardstick, subject, shift.before, shift.after)
}

// A shift's size is the change between its stretches' medians, unless it takes in a move of the
// machine's.
pub spec fn is_sized(shift: Shift, has_jumps: Bool) -> Bool {
  identical(shift.size, (shift.after.median - shift.before.median) / shift.before.median)
    or has_jumps
}

// What a benchmark's shifts were found from. `controls` has each control's times.
pub spec data Evidence {
  is_control: Bool,
  times: [Time?],
  stretches: [Stretch],
  controls: [[Time?]],
}

// The shift is gradual, and takes in a step that's the machine's.
pub spec fn crosses_jump(shift: Shift, shifts: [Shift], seen: Evidence) -> Bool {
  shift.is_gradual and any step in 1..seen.stretches.size {
    takes_in(shift, seen.stretches[step - 1], seen.stretches[step])
      and is_machines(step, shifts, seen)
  }
}

// The step is one of the shifts that's sudden and the environment's, or else a control followed it.
spec fn is_machines(step: Int, shifts: [Shift], seen: Evidence) -> Bool {
  0 <= step < seen.stretches.size
    and (seen.is_control
      or is_followed(step, seen.times, seen.stretches, seen.controls)
      or shifts.any(shift => is_sudden_jump(shift, seen.stretches[step])))
}

spec fn is_sudden_jump(shift: Shift, into: Stretch) -> Bool {
  not shift.is_gradual and shift.cause is :environment and shift.began == into.start
}

// There's a jump at each of the shifts that's sudden and the environment's, and only at steps that
// are the machine's. Each gradual shift's size is the change in its medians with those jumps left
// out, unless it's the environment's and adds up some of its steps.
pub spec fn leave_out_jumps(shifts: [Shift], seen: Evidence, min_size: F64) -> Bool {
  opaque
  any jumps: List<Jump?> {
    are_jumps_in(jumps, seen.times, seen.stretches, min_size)
      and are_at_moves(jumps, shifts, seen)
      and shifts.all(shift => {
        not shift.is_gradual
          or leaves_out(shift, jumps, seen.stretches)
          or (shift.cause is :environment and adds_steps(shift, seen.stretches))
      })
  }
}

spec fn are_at_moves(jumps: [Jump?], shifts: [Shift], seen: Evidence) -> Bool {
  jumps.size == seen.stretches.size and every step, jump in jumps {
    if jump is none {
      not shifts.any(shift => is_sudden_jump(shift, seen.stretches[step]))
    } else {
      is_machines(step, shifts, seen)
    }
  }
}

// The shift's size is the change in its medians, less the whole of any steps that it leaves out.
spec fn adds_steps(shift: Shift, stretches: [Stretch]) -> Bool {
  opaque
  identical(shift.size, change(shift.before, shift.after)) or any jumps: List<Jump?> {
    are_whole_steps(jumps, stretches) and leaves_out(shift, jumps, stretches)
  }
}

spec fn are_whole_steps(jumps: [Jump?], stretches: [Stretch]) -> Bool {
  jumps.size == stretches.size and every step, jump in jumps {
    jump is none
      or (step > 0
        and jump is some(:by(moved))
        and identical(moved.value, stretches[step].median.ln() - stretches[step - 1].median.ln()))
  }
}

spec fn leaves_out(shift: Shift, jumps: [Jump?], stretches: [Stretch]) -> Bool {
  any to in 0..stretches.size {
    identical(shift.after, stretches[to]) and any from in 0..to {
      identical(shift.before, stretches[from])
        and identical(shift.size, size_without(jumps, stretches, from, to))
    }
  }
}

// The shifts are oldest first, and a sudden one is a single step. No step is in two of them, except
// where a gradual one runs across one that's the environment's.
pub spec fn are_apart(shifts: [Shift]) -> Bool {
  shifts.all(shift => shift.is_gradual or shift.before.end == shift.after.start)
    and every j in 0..shifts.size {
      every i in 0..j {
        shifts[i].began <= shifts[j].began and is_apart(shifts[i], shifts[j])
      }
    }
}

spec fn is_apart(a: Shift, b: Shift) -> Bool {
  a.after.start < b.before.end or b.after.start < a.before.end or can_cross(a, b) or can_cross(b, a)
}

spec fn can_cross(shift: Shift, other: Shift) -> Bool {
  shift.is_gradual and other.cause is :environment
}

// Wherever a stretch's median differs from the one before by at least `min_size`, a shift
// takes in that step.
pub spec fn has_every_step(shifts: [Shift], stretches: [Stretch], min_size: F64) -> Bool {
  every i in 1..stretches.size {
    (before, after) = (stretches[i - 1], stretches[i])
    if ((after.median - before.median) / before.median).abs() >= min_size {
      shifts.any(shift => takes_in(shift, before, after))
    }
  }
}

// The step from one stretch to another is within the shift.
spec fn takes_in(shift: Shift, before: Stretch, after: Stretch) -> Bool {
  shift.before.end <= before.end and after.start <= shift.after.start
}

// If no control ever moves, a regression is fixed by the first stretch whose median is back.
pub spec fn miss_no_fix(shifts: [Shift], seen: Evidence, min_size: F64) -> Bool {
  opaque
  if seen.controls.all(times => never_moves(times)) {
    every shift in shifts {
      is_plain_fix(shift.fixed_at, shift, seen.stretches, min_size)
    }
  }
}

// A control's own shift is the environment's. Any other is compared with every control, and is the
// environment's just when most of those that can tell match it. To match, a control has to have
// moved the same way by at least half as much.
pub spec fn is_attributed(shift: Shift, is_control: Bool, control_count: Int) -> Bool {
  if is_control { return shift.cause is :environment }
  shift.controls.size == control_count
    and (shift.cause is :environment) == most_match(shift.controls)
    and every reading in shift.controls {
      if reading.verdict is :matched { reading.size is some(size) and follows(size, shift.size) }
    }
}

// The shift has a reading of each control in turn, from its own stretches.
pub spec fn is_compared(shift: Shift, controls: [Subject], has_jumps: Bool) -> Bool {
  shift.controls.size == controls.size and every k, control in controls {
    shift.controls[k].control == control.name
      and if is_within(control.series.times, shift.before, shift.after) {
        is_reading_of(shift.controls[k], control.series.times, shift.before, shift.after, has_jumps)
      }
  }
}

pub spec fn evidence(subject: Subject, stretches: [Stretch], controls: [Subject]) -> Evidence {
  Evidence {
    is_control: subject.is_control,
    times: subject.series.times,
    stretches,
    controls: times_of(controls),
  }
}

// Returns the shifts between a benchmark's stretches, oldest first. `control_shifts` has each
// control's own.
pub fn find_shifts(
  subject: Subject,
  stretches: [Stretch],
  controls: [Subject],
  control_shifts: [List<Shift>],
  options: Options,
) -> List<Shift> {
  spec seen = evidence(subject, stretches, controls)

  proved require cover(stretches, subject.series.times.size)
    and have_builds(controls, subject.series.times.size)
  claim every shift in result { is_between(shift, stretches, options.min_size) }
  claim every shift in result { is_sized(shift, crosses_jump(shift, result, seen)) }
  claim every shift in result { is_attributed(shift, subject.is_control, controls.size) }
  claim every shift in result {
    is_of(shift, subject)
      and (subject.is_control or is_compared(shift, controls, crosses_jump(shift, result, seen)))
  }

  claim has_every_step(result, stretches, options.min_size)
  claim are_apart(result)
  claim leave_out_jumps(result, seen, options.min_size)
  claim every shift in result {
    is_sound_fix(shift.fixed_at, shift, stretches, options.min_size)
  }

  claim miss_no_fix(result, seen, options.min_size)

  // The sudden shifts come first, since their causes say what the gradual ones leave out.
  whole = Course(stretches, stretches.map(_ => none))
  sudden = List.filled_by(stretches.size, to => {
    sudden_shift(subject, whole, to, controls, control_shifts, options)
  })

  big_steps = List.filled_by(stretches.size, to => {
    sudden[to] else big_step(subject, whole, to, controls, options)
  })

  transitions = find_transitions(subject, stretches, big_steps, controls, options, to => {
    step_shift(subject, whole, to, controls, options).cause
  })

  jumps = measure_jumps(subject.series, stretches, transitions, options, to => {
    if sudden[to] is not none or transitions[to] is not none { return none }
    some(step_shift(subject, whole, to, controls, options).cause)
  })

  drifts = gradual_shifts(sudden, jumps, transitions, subject, stretches, controls, options)
  others = without_undone(drifts, big_steps, jumps, stretches, options.min_size)
  gradual = others
    + machine_shifts(big_steps, transitions, jumps, others, subject, whole, controls, options)
  proof cover_is_ordered(stretches)
  prove every i in 1..stretches.size {
    if sudden[i] is none and change(stretches[i - 1], stretches[i]).abs() >= options.min_size {
      gradual.any(shift => takes_in(shift, stretches[i - 1], stretches[i]))
    }
  } by {
    cases jumps[i] is none
  }

  prove are_all_apart(sudden, gradual)
  shifts = oldest_first(sudden, gradual)
  prove every step, found in sudden {
    found is not some(shift) or (not shift.is_gradual and shift.began == stretches[step].start)
  }

  prove every step, jump in jumps { jump is none or is_machines(step, shifts, seen) }
  prove are_at_moves(jumps, shifts, seen)
  prove every shift in gradual {
    is_plain(shift, subject, controls) or crosses_jump(shift, shifts, seen)
  }

  prove are_described(shifts, subject, stretches, controls, options.min_size)
  prove leave_out_jumps(shifts, seen, options.min_size)
  marked = mark_fixes(shifts, subject.series, stretches, controls, options.min_size)
  proof keeps_descriptions(marked, shifts, subject, stretches, controls, options.min_size)
  proof keeps_steps(marked, shifts, stretches, options.min_size)
  proof keeps_jumps(marked, shifts, subject, stretches, controls, options.min_size)
  marked
}

fn oldest_first(sudden: [Shift?], gradual: [Shift]) -> List<Shift> {
  claim every shift in result {
    gradual.any(other => identical(other, shift))
      or sudden.any(step => step is some(other) and identical(other, shift))
  }

  claim every shift in gradual { result.any(other => identical(other, shift)) }
  claim every step in sudden {
    step is not some(shift) or result.any(other => identical(other, shift))
  }

  claim every j in 0..result.size {
    every i in 0..j { result[i].began <= result[j].began }
  }

  claim if are_all_apart(sudden, gradual) { each_apart(result) }

  ordered = (sudden.filter_map(step => step) + gradual).sorted_by(shift => shift.began)
  proof apart_in_any_order(sudden, gradual, ordered)
  ordered
}

// `sudden`, `jumps` and `transitions` each have an item for the step into each stretch.
fn gradual_shifts(
  sudden: [Shift?],
  jumps: [Jump?],
  transitions: [Transition?],
  subject: Subject,
  stretches: [Stretch],
  controls: [Subject],
  options: Options,
) -> List<Shift> {
  proved require cover(stretches, subject.series.times.size)
    and have_builds(controls, subject.series.times.size)
  proved require jumps.size == stretches.size and spare_others(jumps, sudden)
  claim every shift in result {
    is_between(shift, stretches, options.min_size)
      and is_attributed(shift, subject.is_control, controls.size)
      and shift.is_gradual
      and leaves_out(shift, jumps, stretches)
  }

  claim every shift in result {
    is_of(shift, subject) and (subject.is_control or is_compared(shift, controls, true))
  }

  claim every shift in result {
    is_plain(shift, subject, controls) or takes_in_jump(shift, jumps, stretches)
  }

  claim every i in 1..stretches.size {
    if sudden[i] is none
        and jumps[i] is none
        and change(stretches[i - 1], stretches[i]).abs() >= options.min_size {
      result.any(shift => takes_in(shift, stretches[i - 1], stretches[i]))
    }
  }

  claim every j in 0..result.size {
    every i in 0..j { result[i].after.start < result[j].before.end }
  }

  claim every shift in result {
    every i in 1..stretches.size {
      if sudden[i] is some(other) and other.cause is not :environment {
        stretches[i].start < shift.before.end or shift.after.start < stretches[i].start
      }
    }
  }

  course = Course(stretches, jumps, transitions)
  moves = find_drifts(course, options.min_size, threshold(subject.series), to => {
    sudden[to] is not none
  })

  shifts = moves.map(move => shift_of(subject, course, move, controls, options))
  proof cover_is_ordered(stretches)

  shifts
}

// There's no jump at a sudden shift that isn't the environment's.
spec fn spare_others(jumps: [Jump?], sudden: [Shift?]) -> Bool {
  jumps.size == sudden.size and every step, jump in jumps {
    jump is none or sudden[step] is not some(shift) or shift.cause is :environment
  }
}

spec fn takes_in_jump(shift: Shift, jumps: [Jump?], stretches: [Stretch]) -> Bool {
  any i in 1..min(stretches.size, jumps.size) {
    jumps[i] is not none and takes_in(shift, stretches[i - 1], stretches[i])
  }
}

// Returns the step into stretch `to` as a gradual shift, if it's big enough.
fn big_step(
  subject: Subject,
  course: Course,
  to: Size,
  controls: [Subject],
  options: Options,
) -> Shift? {
  proved require fits(course, controls)
  claim if to > 0 and not course.is_jump(to) and course.size(to - 1, to).abs() >= options.min_size {
    result is not none
  }

  claim if result is some(shift) {
    to > 0
      and describes_move(shift, course, Move { from: to - 1, to, is_gradual: true })
      and shift.size.abs() >= options.min_size
      and is_of(shift, subject)
      and (course.is_jump(to) or is_plain(shift, subject, controls))
      and is_attributed(shift, subject.is_control, controls.size)
  }

  if to == 0 or not Move { from: to - 1, to, is_gradual: true }.is_big(course, options.min_size) {
    return none
  }

  step_shift(subject, course, to, controls, options)
}

fn step_shift(
  subject: Subject,
  course: Course,
  to: Size,
  controls: [Subject],
  options: Options,
) -> Shift {
  proved require fits(course, controls)

  shift_of(subject, course, Move { from: to - 1, to, is_gradual: true }, controls, options)
}

fn is_sudden(step: Shift?) -> Bool { step is some(shift) and not shift.is_gradual }

// Returns the step into stretch `to` as a shift, if it's big enough and came all at once.
fn sudden_shift(
  subject: Subject,
  course: Course,
  to: Size,
  controls: [Subject],
  control_shifts: [List<Shift>],
  options: Options,
) -> Shift? {
  proved require fits(course, controls)
  claim if result is some(shift) {
    to > 0
      and describes_move(shift, course, Move { from: to - 1, to, is_gradual: false })
      and shift.size.abs() >= options.min_size
      and is_of(shift, subject)
      and (course.is_jump(to) or is_plain(shift, subject, controls))
      and is_attributed(shift, subject.is_control, controls.size)
  }

  if to == 0 { return none }
  step = Move { from: to - 1, to, is_gradual: false }
  if not step.is_big(course, options.min_size) { return none }
  if not onset.is_sudden(subject.series, course.stretches[to - 1], course.stretches[to]) {
    return none
  }

  shift = shift_of(subject, course, step, controls, options)
  if subject.is_control { return shift }
  readings = List.filled_by(controls.size, k => {
    discount_far_shifts(
      shift.controls[k],
      controls[k].series,
      control_shifts[k],
      subject.series,
      shift,
      options,
    )
  })

  Shift { ..shift, cause: cause_from(readings), controls: readings }
}

// The stretches cover each control's builds.
spec fn fits(course: Course, controls: [Subject]) -> Bool {
  controls.all(control => cover(course.stretches, control.series.times.size))
}

// Nothing is left out of the shift, or of its controls' changes.
spec fn is_plain(shift: Shift, subject: Subject, controls: [Subject]) -> Bool {
  identical(shift.size, change(shift.before, shift.after))
    and (subject.is_control or is_compared(shift, controls, false))
}

spec fn describes_move(shift: Shift, course: Course, move: Move) -> Bool {
  identical(shift.before, course.stretches[move.from])
    and identical(shift.after, course.stretches[move.to])
    and shift.began == shift.before.end
    and shift.earliest <= course.stretches[move.from + 1].start
    and shift.after.start <= shift.latest
    and shift.is_gradual == move.is_gradual
    and identical(shift.size, course.size(move.from, move.to))
}

fn shift_of(
  subject: Subject,
  course: Course,
  move: Move,
  controls: [Subject],
  options: Options,
) -> Shift {
  proved require fits(course, controls)
  claim describes_move(result, course, move) and is_of(result, subject)
  claim subject.is_control or is_compared(result, controls, true)
  claim if move.from < move.to and not course.has_jump(move.from, move.to) {
    is_plain(result, subject, controls)
  }

  claim is_attributed(result, subject.is_control, controls.size)

  (before, after) = (course.stretches[move.from], course.stretches[move.to])
  moved = course.change(move.from, move.to)
  jumps = course.left_out(move.from, move.to)

  // A jump at either end may have been under way in some of these stretches' builds.
  (early, late) = (course.until_move(move.from), course.since_move(move.to))
  moving = max(
    subject.series.measured_in(early.end, before.end),
    subject.series.measured_in(after.start, late.start),
  )

  readings: List<Reading> = if subject.is_control {
    []
  } else {
    seen = read_controls(controls, subject.series, before, after, jumps, moved, options, moving)
    List.filled_by(controls.size, k => {
      again = read_again(
        seen[k],
        controls[k],
        subject.series,
        course.stretches,
        move.from,
        move.to,
        moved,
        jumps.any(jump => jump.is_reversed),
        options,
      )
      if again is some(reading) {
        reading
      } else if move.is_gradual {
        discount_lone_steps(
          seen[k],
          controls[k].series,
          subject.series,
          before,
          after,
          moved,
          options,
          (first, last) => course.has_jump_in(first, last),
        )
      } else {
        seen[k]
      }
    })
  }

  Shift {
    benchmark: subject.name,
    began: before.end,
    earliest: onset.earliest(subject.series, before, course.stretches[move.from + 1]),
    latest: onset.latest(subject.series, course.stretches[move.to - 1], after),
    is_gradual: move.is_gradual,
    before,
    after,
    size: moved.size,
    cause: if subject.is_control { :environment } else { cause_from(readings) },
    controls: readings,
    yardstick: yardstick_change(subject, before, after),
  }
}

internal fn Shift.suspects(self) -> Suspects { Suspects { earliest: @earliest, latest: @latest } }

// Whether it's a slowdown that the environment doesn't explain, even one that has been fixed.
pub fn Shift.is_regression(self) -> Bool { @size > 0.0 and @cause is not :environment }
