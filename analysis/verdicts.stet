// Reaches each control's verdict on a shift. Every check that has a say is called from here:
// 1. controls.stet measures the control's change, and blame.stet judges that against the shift.
// 2. If it didn't match, whole_moves.stet may read it again, across all of a quick move.
// 3. If it matched at first, that's taken back where it needs moves that the control made alone.
//    far_shifts.stet looks for those beside a sudden shift, and lone_steps.stet in a gradual one.
// 4. If the shift is made of the machine's moves, the control only has to have gone halfway.
import ./blame { Reading, cause_from, follows, is_halfway, most_match }
import ./controls { Comparison, is_read, read_controls }
import ./course { Course }
import ./far_shifts { discount_far_shifts }
import ./lone_steps { discount_lone_steps }
import ./onset { Suspects }
import ./options { Options }
import ./series { Series, Subject }
import ./shifts { Shift }
import ./spans { Span }
import ./stretches { Stretch, cover }
import ./whole_moves { is_across, match_on_slope, read_if_missed }

pub type Kind =
  // One step that came all at once. This has each control's own shifts.
  | sudden([List<Shift>])
  | gradual
  // A gradual shift that's made of moves which the controls have matched one by one.
  | machines_sum

// Returns a reading of each control, for the shift that `series` made across that span.
pub fn readings_of(
  kind: Kind,
  series: Series,
  course: Course,
  span: Span,
  suspects: Suspects,
  controls: [Subject],
  options: Options,
) -> List<Reading> {
  proved require fits(course, controls)
  claim result.size == controls.size and every k, reading in result {
    is_read(
      reading,
      controls[k],
      course.stretches[span.from],
      course.stretches[span.to],
      not (span.from < span.to and not course.has_move(span.from, span.to)),
      course.size(span.from, span.to),
    )
  }

  (before, after) = (course.stretches[span.from], course.stretches[span.to])
  (size, error) = (course.size(span.from, span.to), course.change(span.from, span.to).error)
  shift = Comparison { series, before, after, size, error, options }
  left_out = course.left_out(span.from, span.to)
  ends_spell = left_out.any(move => move.is_reversed)

  first = read_controls(controls, shift, left_out, builds_in_moves(series, course, span))
  readings = List.filled_by(controls.size, k => {
    read_whole_move(first[k], controls[k], shift, course.stretches, span, ends_spell)
      else match kind {
        :sudden(own) => discount_far_shifts(first[k], controls[k].series, own[k], shift, suspects)
        :gradual | :machines_sum => discount_lone_steps(first[k], controls[k].series, shift, course)
      }
  })

  if kind is :machines_sum { let_off(readings, shift.size) } else { readings }
}

// The stretches cover each control's builds.
pub spec fn fits(course: Course, controls: [Subject]) -> Bool {
  controls.all(control => cover(course.stretches, control.series.times.size))
}

// A move just outside the span may have been under way in its end stretches. This counts those
// builds, on the side that has more.
fn builds_in_moves(series: Series, course: Course, span: Span) -> Size {
  max(
    series.measured_in(course.until_move(span.from).end, course.stretches[span.from].end),
    series.measured_in(course.stretches[span.to].start, course.since_move(span.to).start),
  )
}

// Returns a better reading than the first, if there is one. A shift that `ends_spell` may have come
// at the spell's start, which a slope at its end doesn't show.
fn read_whole_move(
  first: Reading,
  control: Subject,
  shift: Comparison,
  stretches: [Stretch],
  span: Span,
  ends_spell: Bool,
) -> Reading? {
  proved require is_across(shift, span, stretches, control)

  if first.size is none { return read_if_missed(control, shift, stretches, span) }
  if first.verdict is :matched or ends_spell { return none }
  match_on_slope(control, shift, stretches, span)
}

// The controls matched each of the moves, so what they leave over is the machine's as well, and so
// is the noise. They only have to have followed the sum, which has that size.
fn let_off(readings: [Reading], sum: F64) -> List<Reading> {
  claim if most_match(readings) { identical(result, readings) }
  claim result.size == readings.size and every k, reading in result {
    identical(reading, Reading { ..readings[k], verdict: reading.verdict })
      and (reading.verdict == readings[k].verdict
        or (reading.size is some(size) and follows(size, sum)))
  }

  if cause_from(readings) is :environment { return readings }
  readings.map(reading => {
    has_followed = reading.size is some(size) and is_halfway(size, sum)
    if has_followed { Reading { ..reading, verdict: :matched } } else { reading }
  })
}
