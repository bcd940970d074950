// Finds the shifts between one benchmark's stretches.
part machine

import ./blame { Reading, cause_from }
import ./course { Course }
import ./estimates { Estimate }
import ./fixes { is_sound_fix, mark_fixes }
import ./move_effects { MoveEffect, is_small, measure_effects }
import ./moves { Move, find_moves, have_builds }
import ./noise { least_noise }
import ./onset { Suspects }
import ./options { MinSize, Options }
import ./series { Subject }
import ./shifts { Shift }
import ./spans { Span, gradual_spans }
import ./stretches { Stretch, change, cover, log_change, threshold }
import ./verdicts { Kind, fits, readings_of }
import ./yardsticks { yardstick_change }
import ../proofs/ranges { cover_is_ordered }
import ../proofs/shift_terms {
  adds_steps, apart_in_any_order, are_all_apart, are_apart, are_at_moves, are_described,
  are_whole_steps, crosses_move, each_apart, evidence, has_every_step, is_attributed, is_between,
  is_compared, is_machines, is_of, is_sized, keeps_descriptions, keeps_moves, keeps_steps,
  leave_out_moves, leaves_out, miss_no_fix, takes_in,
}

// Returns the shifts between a benchmark's stretches, oldest first. `control_shifts` has each
// control's own.
pub fn find_shifts(
  subject: Subject,
  stretches: [Stretch],
  controls: [Subject],
  control_shifts: [List<Shift>],
  options: Options,
) -> List<Shift> {
  spec seen = evidence(subject, stretches, controls)

  proved require cover(stretches, subject.series.times.size)
    and have_builds(controls, subject.series.times.size)
  claim every shift in result { is_between(shift, stretches, options.min_size) }
  claim every shift in result { is_sized(shift, crosses_move(shift, result, seen)) }
  claim every shift in result { is_attributed(shift, subject.is_control, controls.size) }
  claim every shift in result {
    is_of(shift, subject)
      and (subject.is_control or is_compared(shift, controls, crosses_move(shift, result, seen)))
  }

  claim has_every_step(result, stretches, options.min_size)
  claim are_apart(result)
  claim leave_out_moves(result, seen, options.min_size)
  claim every shift in result {
    is_sound_fix(shift.fixed_at, shift, stretches, options.min_size)
  }

  claim miss_no_fix(result, seen, options.min_size)

  // The sudden shifts come first, since their causes say what the gradual ones leave out.
  whole = Course(stretches, stretches.map(_ => none))
  sudden = List.filled_by(stretches.size, to => {
    sudden_shift(subject, whole, to, controls, control_shifts, options)
  })

  big_steps = List.filled_by(stretches.size, to => {
    sudden[to] else big_step(subject, whole, to, controls, options)
  })

  moves = find_moves(subject, stretches, big_steps, controls, options, to => {
    step_shift(subject, whole, to, controls, options).cause
  })

  effects = measure_effects(subject.series, stretches, moves, options, to => {
    if sudden[to] is not none or moves[to] is not none { return none }
    some(step_shift(subject, whole, to, controls, options).cause)
  })

  candidates = gradual_shifts(sudden, effects, moves, subject, stretches, controls, options)
  others = without_undone(candidates, big_steps, effects, stretches, options.min_size)
  gradual =
    others + machine_shifts(big_steps, moves, effects, others, subject, whole, controls, options)
  proof cover_is_ordered(stretches)
  prove every i in 1..stretches.size {
    if sudden[i] is none and change(stretches[i - 1], stretches[i]).abs() >= options.min_size {
      gradual.any(shift => takes_in(shift, stretches[i - 1], stretches[i]))
    }
  } by {
    cases effects[i] is none
  }

  prove are_all_apart(sudden, gradual)
  shifts = oldest_first(sudden, gradual)
  prove every step, found in sudden {
    found is not some(shift) or (not shift.is_gradual and shift.began == stretches[step].start)
  }

  prove every step, effect in effects { effect is none or is_machines(step, shifts, seen) }
  prove are_at_moves(effects, shifts, seen)
  prove every shift in gradual {
    is_plain(shift, subject, controls) or crosses_move(shift, shifts, seen)
  }

  prove are_described(shifts, subject, stretches, controls, options.min_size)
  prove leave_out_moves(shifts, seen, options.min_size)
  marked = mark_fixes(shifts, subject.series, stretches, controls, options.min_size)
  proof keeps_descriptions(marked, shifts, subject, stretches, controls, options.min_size)
  proof keeps_steps(marked, shifts, stretches, options.min_size)
  proof keeps_moves(marked, shifts, subject, stretches, controls, options.min_size)
  marked
}

fn oldest_first(sudden: [Shift?], gradual: [Shift]) -> List<Shift> {
  claim every shift in result {
    gradual.any(other => identical(other, shift))
      or sudden.any(step => step is some(other) and identical(other, shift))
  }

  claim every shift in gradual { result.any(other => identical(other, shift)) }
  claim every step in sudden {
    step is not some(shift) or result.any(other => identical(other, shift))
  }

  claim every j in 0..result.size {
    every i in 0..j { result[i].began <= result[j].began }
  }

  claim if are_all_apart(sudden, gradual) { each_apart(result) }

  ordered = (sudden.filter_map(step => step) + gradual).sorted_by(shift => shift.began)
  proof apart_in_any_order(sudden, gradual, ordered)
  ordered
}

// `sudden`, `effects` and `moves` each have an item for the step into each stretch.
fn gradual_shifts(
  sudden: [Shift?],
  effects: [MoveEffect?],
  moves: [Move?],
  subject: Subject,
  stretches: [Stretch],
  controls: [Subject],
  options: Options,
) -> List<Shift> {
  proved require cover(stretches, subject.series.times.size)
    and have_builds(controls, subject.series.times.size)
  proved require effects.size == stretches.size and spare_others(effects, sudden)
  claim every shift in result {
    is_between(shift, stretches, options.min_size)
      and is_attributed(shift, subject.is_control, controls.size)
      and shift.is_gradual
      and leaves_out(shift, effects, stretches)
  }

  claim every shift in result {
    is_of(shift, subject) and (subject.is_control or is_compared(shift, controls, true))
  }

  claim every shift in result {
    is_plain(shift, subject, controls) or takes_in_move(shift, effects, stretches)
  }

  claim every i in 1..stretches.size {
    if sudden[i] is none
        and effects[i] is none
        and change(stretches[i - 1], stretches[i]).abs() >= options.min_size {
      result.any(shift => takes_in(shift, stretches[i - 1], stretches[i]))
    }
  }

  claim every j in 0..result.size {
    every i in 0..j { result[i].after.start < result[j].before.end }
  }

  claim every shift in result {
    every i in 1..stretches.size {
      if sudden[i] is some(other) and other.cause is not :environment {
        stretches[i].start < shift.before.end or shift.after.start < stretches[i].start
      }
    }
  }

  course = Course(stretches, effects, moves)
  spans = gradual_spans(course, options.min_size, threshold(subject.series), to => {
    sudden[to] is not none
  })

  shifts = spans.map(span => shift_of(:gradual, subject, course, span, controls, options))
  proof cover_is_ordered(stretches)

  shifts
}

// There's no move at a sudden shift that isn't the environment's.
spec fn spare_others(effects: [MoveEffect?], sudden: [Shift?]) -> Bool {
  effects.size == sudden.size and every step, effect in effects {
    effect is none or sudden[step] is not some(shift) or shift.cause is :environment
  }
}

spec fn takes_in_move(shift: Shift, effects: [MoveEffect?], stretches: [Stretch]) -> Bool {
  any i in 1..min(stretches.size, effects.size) {
    effects[i] is not none and takes_in(shift, stretches[i - 1], stretches[i])
  }
}

// Returns the step into stretch `to` as a gradual shift, if it's big enough.
fn big_step(
  subject: Subject,
  course: Course,
  to: Size,
  controls: [Subject],
  options: Options,
) -> Shift? {
  proved require fits(course, controls)
  claim if to > 0
      and not course.is_in_move(to)
      and course.size(to - 1, to).abs() >= options.min_size {
    result is not none
  }

  claim if result is some(shift) {
    to > 0
      and shift.is_gradual
      and describes_span(shift, course, Span { from: to - 1, to })
      and shift.size.abs() >= options.min_size
      and is_of(shift, subject)
      and (course.is_in_move(to) or is_plain(shift, subject, controls))
      and is_attributed(shift, subject.is_control, controls.size)
  }

  if to == 0 or not Span { from: to - 1, to }.is_big(course, options.min_size) { return none }

  step_shift(subject, course, to, controls, options)
}

fn step_shift(
  subject: Subject,
  course: Course,
  to: Size,
  controls: [Subject],
  options: Options,
) -> Shift {
  proved require fits(course, controls)

  shift_of(:gradual, subject, course, Span { from: to - 1, to }, controls, options)
}

fn is_sudden(step: Shift?) -> Bool { step is some(shift) and not shift.is_gradual }

// Returns the step into stretch `to` as a shift, if it's big enough and came all at once.
fn sudden_shift(
  subject: Subject,
  course: Course,
  to: Size,
  controls: [Subject],
  control_shifts: [List<Shift>],
  options: Options,
) -> Shift? {
  proved require fits(course, controls)
  claim if result is some(shift) {
    to > 0
      and not shift.is_gradual
      and describes_span(shift, course, Span { from: to - 1, to })
      and shift.size.abs() >= options.min_size
      and is_of(shift, subject)
      and (course.is_in_move(to) or is_plain(shift, subject, controls))
      and is_attributed(shift, subject.is_control, controls.size)
  }

  if to == 0 { return none }
  step = Span { from: to - 1, to }
  if not step.is_big(course, options.min_size) { return none }
  if not onset.is_sudden(subject.series, course.stretches[to - 1], course.stretches[to]) {
    return none
  }

  shift_of(:sudden(control_shifts), subject, course, step, controls, options)
}

// Nothing is left out of the shift, or of its controls' changes.
spec fn is_plain(shift: Shift, subject: Subject, controls: [Subject]) -> Bool {
  identical(shift.size, change(shift.before, shift.after))
    and (subject.is_control or is_compared(shift, controls, false))
}

spec fn describes_span(shift: Shift, course: Course, span: Span) -> Bool {
  identical(shift.before, course.stretches[span.from])
    and identical(shift.after, course.stretches[span.to])
    and shift.began == shift.before.end
    and shift.earliest <= course.stretches[span.from + 1].start
    and shift.after.start <= shift.latest
    and identical(shift.size, course.size(span.from, span.to))
}

fn shift_of(
  kind: Kind,
  subject: Subject,
  course: Course,
  span: Span,
  controls: [Subject],
  options: Options,
) -> Shift {
  proved require fits(course, controls)
  claim describes_span(result, course, span) and is_of(result, subject)
  claim result.is_gradual == (kind is not :sudden(_))
  claim subject.is_control or is_compared(result, controls, true)
  claim if span.from < span.to and not course.has_move(span.from, span.to) {
    is_plain(result, subject, controls)
  }

  claim is_attributed(result, subject.is_control, controls.size)

  (before, after) = (course.stretches[span.from], course.stretches[span.to])
  suspects = Suspects {
    earliest: onset.earliest(subject.series, before, course.stretches[span.from + 1]),
    latest: onset.latest(subject.series, course.stretches[span.to - 1], after),
  }

  readings: List<Reading> = if subject.is_control {
    []
  } else {
    readings_of(kind, subject.series, course, span, suspects, controls, options)
  }

  Shift {
    benchmark: subject.name,
    began: before.end,
    earliest: suspects.earliest,
    latest: suspects.latest,
    is_gradual: kind is not :sudden(_),
    before,
    after,
    size: course.size(span.from, span.to),
    cause: if subject.is_control { :environment } else { cause_from(readings) },
    controls: readings,
    yardstick: yardstick_change(subject, before, after),
  }
}
