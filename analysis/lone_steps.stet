// Keeps a control from excusing a gradual shift with steps that it made by itself. Such a shift
// spans many builds, so a control can jump partway for some reason that the benchmark never felt.
import ./blame { Reading }
import ./controls { Comparison, Sides, border_change, control_change, least_view, sides }
import ./course { Course }
import ./estimates { Estimate, clear_errors }
import ./onset
import ./options { Options }
import ./series { Series }
import ./stretches { Stretch, divide, threshold }

// Returns the control's reading, which is only a partial match if it falls short of the shift
// without its lone steps.
pub fn discount_lone_steps(
  reading: Reading,
  control: Series,
  shift: Comparison,
  course: Course,
) -> Reading {
  claim identical(result, Reading { ..reading, verdict: result.verdict })
  claim result.verdict == reading.verdict
    or (reading.verdict is :matched and result.verdict is :partly_matched)

  if reading.verdict is not :matched { return reading }
  Comparison { series, before, after, options, .. } = shift
  size = reading.size else panic("a control that matches has a size")
  (logs, steps_error) = without_lone_steps(
    Series(control.times[before.start..after.end]),
    Series(series.times[before.start..after.end]),
    options,
    (first, last) => course.has_move_in(before.start + first, before.start + last),
  )

  own = sides(series, before, after).views(options.min_builds)
  theirs = sides(control, before, after)
  felt = Sides {
    ..theirs,
    before: logs.first_items(theirs.before.size),
    after: logs.last_items(theirs.after.size),
  }

  whole = control_change(own, theirs)
  lone = whole.value - control_change(own, felt).value
  rest = Estimate.of_size(size, whole.error).minus(Estimate { value: lone, error: steps_error })
  falls_short = shift.verdict_on(rest) is :partly_matched | :unmatched
  if lone * shift.size > 0.0 and falls_short {
    Reading { ..reading, verdict: :partly_matched }
  } else {
    reading
  }
}

// Returns the logarithms of the control's times less its lone steps, and the error in those steps.
// `has_move_in(first, last)` says whether a move is left out in those builds.
fn without_lone_steps(
  control: Series,
  series: Series,
  options: Options,
  has_move_in: fn(Int, Int) -> Bool,
) -> (List<F64>, F64) {
  steady = divide(control, options.min_builds)
  var logs = List<F64>(), lone = Estimate { value: 0.0, error: 0.0 }
  for i, stretch in steady {
    if i > 0
        and unfelt_part(control, series, steady[i - 1], stretch, options, has_move_in)
          is some(part) {
      lone = lone.plus(part)
    }

    for log in control.logs_in(stretch.start, stretch.end) { logs.push(log - lone.value) }
  }

  (logs, lone.error)
}

// Returns how much of a control's sudden step is clearly beyond what the benchmark did there, if
// any. A benchmark may feel the machine only faintly, so the rest of the step still counts.
fn unfelt_part(
  control: Series,
  series: Series,
  before: Stretch,
  after: Stretch,
  options: Options,
  has_move_in: fn(Int, Int) -> Bool,
) -> Estimate? {
  if not onset.is_sudden(control, before, after) { return none }

  // The builds that the step may have come in could be on either side of it.
  earlier = Stretch { ..before, end: onset.earliest(control, before, after) }
  later = Stretch { ..after, start: onset.latest(control, before, after) }

  // However little of a move the benchmark felt, the control's whole step is left out already.
  near = options.min_builds - 1
  if has_move_in(earlier.end - near, later.start + near) { return none }

  step = try border_change(control, earlier, later, options.min_builds)
  direction = if step.value > 0.0 { 1.0 } else { -1.0 }

  // The wider view has less noise, and the narrower has less of the benchmark's other steps.
  wide = try border_change(series, earlier, later, options.min_builds)
  narrow = sides(series, earlier, later).change(least_view(options.min_builds))
  own = if most_moved(narrow, direction) < most_moved(wide, direction) { narrow } else { wide }

  // A change beyond the minimum size is one of the machine's moves, which are left out already.
  if direction * own.value.expm1() > options.min_size { return none }

  // Noise makes steps of a slope, so this has to be as clear as a border is.
  lead = step.minus(own)
  if direction * lead.value < threshold(control) * lead.error { return none }
  Estimate { ..step, value: step.value - direction * most_moved(own, direction) }
}

// Returns the most that the change can have been in that direction, allowing for its error.
fn most_moved(change: Estimate, direction: F64) -> F64 {
  max(direction * change.value + clear_errors * change.error, 0.0)
}
