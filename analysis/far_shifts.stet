// Keeps a control from excusing a sudden shift with one that it made at another time. In noise, a
// control's change is read from many builds, which can reach past such a shift.
import ./blame { Reading, judge }
import ./controls { Comparison, Sides, control_change, least_builds, sides }
import ./onset { Suspects }
import ./series { Series }
import ./shifts { Shift }
import ./stretches { Stretch }

// Returns a control's reading of a sudden shift, which has those builds to suspect. It's no longer
// a match if it needs the builds that were moved by any of the control's own sudden shifts that are
// far from that one.
pub fn discount_far_shifts(
  reading: Reading,
  control: Series,
  control_shifts: [Shift],
  shift: Comparison,
  suspects: Suspects,
) -> Reading {
  claim identical(result, Reading { ..reading, verdict: result.verdict })
  claim result.verdict == reading.verdict
    or (reading.verdict is :matched and result.verdict is :partly_matched | :unclear)

  if reading.verdict is not :matched { return reading }
  Comparison { series, before, after, options, .. } = shift
  first = control_shifts.partition_point(other => other.began <= before.start)
  end = control_shifts.partition_point(other => other.began < after.end)
  far = control_shifts[first..end].filter(other => {
    not other.is_gradual and other.suspects().is_far_from(suspects, series, options.min_builds)
  })

  if not far.any(other => other.size * shift.size > 0.0) { return reading }

  // The benchmark may have felt those too, without being cut there. Then they're in its size, so
  // it's measured again from the same builds.
  own_logs = [before, after].map(side => unmoved_logs(series, side, shift, far))
  logs = [before, after].map(side => unmoved_logs(control, side, shift, far))
  own = Sides { ..sides(series, before, after), before: own_logs[0], after: own_logs[1] }
  theirs = Sides { ..sides(control, before, after), before: logs[0], after: logs[1] }
  if not (own.can_tell() and theirs.can_tell()) { return Reading { ..reading, verdict: :unclear } }

  views = own.views(least_builds(shift, options.min_builds))
  moved = control_change(views, theirs)

  size = reading.size else panic("a control that matches has a size")
  was_helped = (size - moved.size()) * shift.size > 0.0
  if not was_helped { return reading }

  rest = own.change(max(own.before.size, own.after.size))
  match judge(rest.size(), rest.error, moved, options.min_size) {
    :matched => reading
    :partly_matched | :unmatched => Reading { ..reading, verdict: :partly_matched }
    :unclear => Reading { ..reading, verdict: :unclear }
  }
}

// Returns the logarithms in one of the shift's stretches, without the builds where the far shifts
// would help the control to match. Those beyond a spell that it came back from are kept.
fn unmoved_logs(series: Series, side: Stretch, shift: Comparison, far: [Shift]) -> List<F64> {
  var logs = List<F64>()
  for at in series.position(side.start)..series.position(side.end) {
    build = series.builds[at]
    help = far.sum(other => {
      is_past = if other.began > shift.before.end {
        other.earliest <= build
      } else {
        build < other.latest
      }

      if is_past { other.size.log1p() } else { 0.0 }
    })

    if help * shift.size <= 0.0 or help.expm1().abs() < shift.options.min_size / 2.0 {
      logs.push(series.logs[at])
    }
  }

  logs
}
