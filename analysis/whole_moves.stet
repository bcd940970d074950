// Takes a second look at a control, where a shift is part of a move that took several builds.
//
// The benchmark is cut into short stretches on the way, and a control that misses some builds may
// have too few in those. And on a slope, one outlier moves a median by a whole build's rise, so a
// control that kept pace can seem to have fallen short.
import ./blame { Change, Reading, follows, is_halfway, judge }
import ./controls {
  Sides, as_change, control_change, is_read, is_size_in, is_within, least_view, min_control_builds,
  sides,
}
import ./onset { Suspects }
import ./options { Options }
import ./rest { find_move }
import ./series { Series, Subject }
import ./stats
import ./stretches { Stretch, cover, cover_is_ordered }
import ./transitions { is_one_way, max_builds }

// Returns a better reading of the shift from one stretch to another, if there is one. `reading` is
// the first. If the shift `ends_spell`, it may have come at the spell's start, which isn't seen
// here.
pub fn read_again(
  reading: Reading,
  control: Subject,
  series: Series,
  stretches: [Stretch],
  from: Size,
  to: Size,
  shift: Change,
  ends_spell: Bool,
  options: Options,
) -> Reading? {
  proved require cover(stretches, control.series.times.size) and max(from, to) < stretches.size
  claim if result is some(second) {
    is_read(second, control, stretches[from], stretches[to], false, shift)
  }

  proof cover_is_ordered(stretches)
  is_missing = reading.size is none
  if not is_missing
      and (ends_spell
        or reading.verdict is :matched
        or not keeps_pace(control.series, series, stretches[from], stretches[to], shift, options)) {
    return none
  }

  for (first, last) in runs_around(series, stretches, from, to) {
    (before, after) = (stretches[first], stretches[last])
    if not (is_seen(control.series, before) and is_seen(control.series, after)) { continue }

    own = timing(series, before, after) else continue
    if builds_in(own, series) >= max_builds { continue }

    // A control that moved at another time excuses nothing. And one that could tell already only
    // gets another chance on a slope.
    second = read_across(control, series, before, after, shift, options)
    theirs = timing(control.series, before, after) else own
    is_far = theirs.is_far_from(own, series, options.min_builds)
    if is_missing {
      return if is_far and second.verdict is :matched {
        Reading { ..second, verdict: :partly_matched }
      } else {
        second
      }
    }

    is_slope = min(builds_in(own, series), builds_in(theirs, control.series)) > 1
    if second.verdict is :matched and is_slope and not is_far { return second }
  }

  none
}

// Returns the builds from when a series left one stretch's level to when it reached the other's.
fn timing(series: Series, before: Stretch, after: Stretch) -> Suspects? {
  (start, end) = try find_move(series, before, after, 0.0)
  Suspects { earliest: start.earliest, latest: end.latest }
}

// Counts the measured builds in which it was on its way.
fn builds_in(move: Suspects, series: Series) -> Size {
  series.measured_in(move.earliest, move.latest)
}

// Returns the first and last stretches of each run that takes in those two, goes one way, and could
// be a quick move. The shortest come first.
fn runs_around(series: Series, stretches: [Stretch], from: Size, to: Size) -> List<(Size, Size)> {
  claim result.all(run => run.0 <= from and to <= run.1 < stretches.size)

  var runs = List<(Size, Size)>()
  for first in reverse 0..=from {
    if not may_be_quick(series, stretches[first..=to]) { break }
    for last in to..stretches.size {
      if not may_be_quick(series, stretches[first..=last]) { break }
      runs.push((first, last))
    }
  }

  runs.sorted_by(((first, last)) => last - first)
}

// A stretch is part of a move if half of its builds are.
fn may_be_quick(series: Series, run: [Stretch]) -> Bool {
  series.measured_in(run[0].end, run[run.size - 1].start) <= 2 * max_builds and is_one_way(run)
}

fn is_seen(control: Series, stretch: Stretch) -> Bool {
  control.measured_in(stretch.start, stretch.end) >= min_control_builds
}

// Whether the benchmark gained little on the control, in the builds that are nearest to the shift.
fn keeps_pace(
  control: Series,
  series: Series,
  before: Stretch,
  after: Stretch,
  shift: Change,
  options: Options,
) -> Bool {
  view = least_view(options.min_builds)
  gain = stats.median(series.leads_over(control, after.start, after.end).first_items(view))
    - stats.median(series.leads_over(control, before.start, before.end).last_items(view))
  gain / shift.size.log1p() < 0.5
}

// Returns the control's change across the move between those stretches, judged against the
// benchmark's. That's taken from its lead over the control in each build, which has no slope if the
// two kept pace.
fn read_across(
  control: Subject,
  series: Series,
  before: Stretch,
  after: Stretch,
  shift: Change,
  options: Options,
) -> Reading {
  proved require is_seen(control.series, before) and is_seen(control.series, after)
  claim result.control == control.name and result.is_of_whole_move
  claim result.size is some(size)
    and (result.verdict is not :matched or follows(size, shift.size))
    and (not is_within(control.series.times, before, after)
      or is_size_in(size, control.series.times, before, after))

  theirs = sides(control.series, before, after)
  logs = [before, after].map(side => series.leads_over(control.series, side.start, side.end))
  leads = Sides { ..sides(series, before, after), before: logs[0], after: logs[1] }

  var own = leads.views(options.min_builds)
  for i, change in theirs.views(options.min_builds).changes { own.changes[i].value += change.value }

  moved = as_change(control_change(own, theirs))
  verdict = judge(as_change(own.changes[own.changes.size - 1]), moved, options.min_size)
  is_short = verdict is :matched and not is_halfway(moved.size, shift.size)
  Reading {
    control: control.name,
    size: moved.size,
    verdict: if is_short { :partly_matched } else { verdict },
    is_of_whole_move: true,
  }
}
