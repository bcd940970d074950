// Lets a control that missed some builds tell for a quick move. The benchmark is cut into short
// stretches on the way, and the control may have too few builds in those to tell for any one step.
import ./blame { Change, Reading, follows, is_halfway, judge }
import ./controls { Sides, as_change, control_change, least_builds, min_control_builds, sides }
import ./options { Options }
import ./rest { find_move }
import ./series { Series, Subject }
import ./shifts { Shift }
import ./stretches { Stretch }
import ./transitions { is_one_way, max_builds }

// Returns the nearest stretches, from those two outward, in which the control has enough builds.
// The benchmark has to go one way between them, within `max_builds`.
pub fn whole_move(
  control: Series,
  series: Series,
  stretches: [Stretch],
  from: Size,
  to: Size,
) -> (Size, Size)? {
  var first = from, last = to
  while not is_seen(control, stretches[first]) {
    if first == 0 or is_too_long(series, stretches[first - 1], stretches[last]) { return none }
    first -= 1
  }

  while not is_seen(control, stretches[last]) {
    if last + 1 == stretches.size or is_too_long(series, stretches[first], stretches[last + 1]) {
      return none
    }

    last += 1
  }

  if is_too_long(series, stretches[first], stretches[last])
      or not is_one_way(stretches[first..=last]) {
    return none
  }

  (start, end) = try find_move(series, stretches[first], stretches[last], 0.0)
  if series.measured_in(start.latest, end.earliest) >= max_builds { return none }
  (first, last)
}

// Whether the control has enough builds in the shift's own stretches.
pub fn has_seen(control: Series, shift: Shift) -> Bool {
  is_seen(control, shift.before) and is_seen(control, shift.after)
}

fn is_seen(control: Series, stretch: Stretch) -> Bool {
  control.measured_in(stretch.start, stretch.end) >= min_control_builds
}

// A stretch is part of a move if half of its builds are.
fn is_too_long(series: Series, before: Stretch, after: Stretch) -> Bool {
  series.measured_in(before.end, after.start) > 2 * max_builds
}

// Returns a control's reading of a shift that's part of the move between those stretches. It's the
// control's change across the whole move, judged against the benchmark's in the same builds.
pub fn read_whole_move(
  control: Subject,
  series: Series,
  before: Stretch,
  after: Stretch,
  shift: Change,
  options: Options,
) -> Reading {
  logs = [before, after].map(side => series.logs_beside(control.series, side.start, side.end))
  own = Sides { ..sides(series, before, after), before: logs[0], after: logs[1] }

  views = own.views(options.min_builds)
  moved = as_change(control_change(views, sides(control.series, before, after)))
  verdict = judge(as_change(views.changes[views.changes.size - 1]), moved, options.min_size)
  is_short = verdict is :matched and not is_halfway(moved.size, shift.size)
  Reading {
    control: control.name,
    size: moved.size,
    verdict: if is_short { :partly_matched } else { verdict },
  }
}
