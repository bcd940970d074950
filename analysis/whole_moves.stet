// Takes a second look at a control, where a shift is part of a move that took several builds.
//
// The benchmark is cut into short stretches on the way, and a control that misses some builds may
// have too few in those. And on a slope, one outlier moves a median by a whole build's rise, so a
// control that kept pace can seem to have fallen short.
import ./blame { Reading, follows, is_halfway, judge }
import ./controls {
  Comparison, Sides, control_change, is_read, is_size_in, is_within, least_view, min_control_builds,
  sides,
}
import ./moves { is_one_way, max_builds }
import ./onset { Suspects }
import ./rest { find_move }
import ./series { Series, Subject }
import ./spans { Span }
import ./stats
import ./stretches { Stretch, cover }
import ../proofs/ranges { cover_is_ordered }

// A control's reading across one quick move.
data Look {
  reading: Reading,
  // Whether the control moved at another time, in which case it excuses nothing.
  is_far: Bool,
  // Whether both it and the benchmark took more than two builds to move.
  is_slope: Bool,
}

// Reads a control that missed the shift's own stretches, across the shortest quick move that takes
// them in and that it did see. `span` has their positions.
pub fn read_if_missed(
  control: Subject,
  shift: Comparison,
  stretches: [Stretch],
  span: Span,
) -> Reading? {
  proved require is_across(shift, span, stretches, control)
  claim if result is some(second) {
    is_read(second, control, shift.before, shift.after, false, shift.size)
  }

  proof cover_is_ordered(stretches)
  for (first, last) in runs_around(shift.series, stretches, span.from, span.to) {
    look = look_across(control, shift, stretches[first], stretches[last]) else continue
    if look.is_far and look.reading.verdict is :matched {
      return Reading { ..look.reading, verdict: :partly_matched }
    }

    return look.reading
  }

  none
}

// Gives a control that didn't match the shift another chance, if the shift is part of a slope.
// Returns a reading only if the control matches all of that.
pub fn match_on_slope(
  control: Subject,
  shift: Comparison,
  stretches: [Stretch],
  span: Span,
) -> Reading? {
  proved require is_across(shift, span, stretches, control)
  claim if result is some(second) {
    is_read(second, control, shift.before, shift.after, false, shift.size)
  }

  proof cover_is_ordered(stretches)
  if not keeps_pace(control.series, shift) { return none }
  for (first, last) in runs_around(shift.series, stretches, span.from, span.to) {
    look = look_across(control, shift, stretches[first], stretches[last]) else continue
    if look.reading.verdict is :matched and look.is_slope and not look.is_far {
      return look.reading
    }
  }

  none
}

// The shift is between the span's two stretches, and those cover the control's builds.
pub spec fn is_across(
  shift: Comparison,
  span: Span,
  stretches: [Stretch],
  control: Subject,
) -> Bool {
  cover(stretches, control.series.times.size)
    and max(span.from, span.to) < stretches.size
    and identical(shift.before, stretches[span.from])
    and identical(shift.after, stretches[span.to])
}

// Returns none unless the benchmark made a quick move between those stretches, and the control was
// run enough in both.
fn look_across(control: Subject, shift: Comparison, before: Stretch, after: Stretch) -> Look? {
  if not (is_seen(control.series, before) and is_seen(control.series, after)) { return none }
  own = try timing(shift.series, before, after)
  if builds_in(own, shift.series) >= max_builds { return none }

  theirs = timing(control.series, before, after) else own
  Look {
    reading: read_across(control, shift, before, after),
    is_far: theirs.is_far_from(own, shift.series, shift.options.min_builds),
    is_slope: min(builds_in(own, shift.series), builds_in(theirs, control.series)) > 1,
  }
}

// Returns the builds from when a series left one stretch's level to when it reached the other's.
fn timing(series: Series, before: Stretch, after: Stretch) -> Suspects? {
  (start, end) = try find_move(series, before, after, 0.0)
  Suspects { earliest: start.earliest, latest: end.latest }
}

// Counts the measured builds in which it was on its way.
fn builds_in(move: Suspects, series: Series) -> Size {
  series.measured_in(move.earliest, move.latest)
}

// Returns the first and last stretches of each run that takes in those two, goes one way, and could
// be a quick move. The shortest come first.
fn runs_around(series: Series, stretches: [Stretch], from: Size, to: Size) -> List<(Size, Size)> {
  claim result.all(run => run.0 <= from and to <= run.1 < stretches.size)

  var runs = List<(Size, Size)>()
  for first in reverse 0..=from {
    if not may_be_quick(series, stretches[first..=to]) { break }
    for last in to..stretches.size {
      if not may_be_quick(series, stretches[first..=last]) { break }
      runs.push((first, last))
    }
  }

  runs.sorted_by(((first, last)) => last - first)
}

// A stretch is part of a move if half of its builds are.
fn may_be_quick(series: Series, run: [Stretch]) -> Bool {
  series.measured_in(run[0].end, run[run.size - 1].start) <= 2 * max_builds and is_one_way(run)
}

fn is_seen(control: Series, stretch: Stretch) -> Bool {
  control.measured_in(stretch.start, stretch.end) >= min_control_builds
}

// Whether the benchmark gained little on the control, in the builds that are nearest to the shift.
fn keeps_pace(control: Series, shift: Comparison) -> Bool {
  Comparison { series, before, after, options, .. } = shift
  view = least_view(options.min_builds)
  gain = stats.median(series.leads_over(control, after.start, after.end).first_items(view))
    - stats.median(series.leads_over(control, before.start, before.end).last_items(view))
  gain / shift.size.log1p() < 0.5
}

// Returns the control's change across the move between those stretches, judged against the
// benchmark's. That's taken from its lead over the control in each build, which has no slope if the
// two kept pace.
fn read_across(control: Subject, shift: Comparison, before: Stretch, after: Stretch) -> Reading {
  proved require is_seen(control.series, before) and is_seen(control.series, after)
  claim result.control == control.name and result.is_of_whole_move
  claim result.size is some(size)
    and (result.verdict is not :matched or follows(size, shift.size))
    and (not is_within(control.series.times, before, after)
      or is_size_in(size, control.series.times, before, after))

  Comparison { series, options, .. } = shift
  theirs = sides(control.series, before, after)
  logs = [before, after].map(side => series.leads_over(control.series, side.start, side.end))
  leads = Sides { ..sides(series, before, after), before: logs[0], after: logs[1] }

  var own = leads.views(options.min_builds)
  for i, change in theirs.views(options.min_builds).changes { own.changes[i].value += change.value }

  moved = control_change(own, theirs)
  whole = own.changes[own.changes.size - 1]
  verdict = judge(whole.size(), whole.error, moved, options.min_size)
  is_short = verdict is :matched and not is_halfway(moved.size(), shift.size)
  Reading {
    control: control.name,
    size: moved.size(),
    verdict: if is_short { :partly_matched } else { verdict },
    is_of_whole_move: true,
  }
}
