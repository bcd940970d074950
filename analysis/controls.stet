// Measures how a control changed across another benchmark's shift.
import ./blame { Reading, Verdict, follows, judge }
import ./estimates { Estimate, estimate_level }
import ./onset
import ./options { MinBuilds, Options }
import ./series { Series, Subject, Time, logs_of }
import ./stats
import ./stretches { Stretch, log_change }

// With fewer builds than this on a side, one outlier in the control could excuse a regression.
pub const min_control_builds = 3

// Two estimates agree if they're within this many standard errors.
const agreement_errors = 3.0

// A control has fallen behind once the benchmark gains this many standard errors on it. It's
// stricter than agreeing, since a control that hasn't can excuse a regression.
const pace_errors = 2.5

// What a control is compared with: the change that `series` made from one stretch to a later one.
pub data Comparison {
  series: read Series,
  before: Stretch,
  after: Stretch,
  // The change as a fraction of the earlier time, and the standard error of its logarithm.
  size: F64,
  error: F64,
  options: Options,
}

// A series' logarithms and their noise, in the stretches before and after a shift.
pub data Sides { before: [F64], after: [F64], noise_before: F64, noise_after: F64 }

// A benchmark's change across a shift, by views that double from `least_view(min_builds)` builds on
// each side until one has them all. It's worked out once, for all of the controls.
pub data Views { min_builds: MinBuilds, changes: List<Estimate> }

// The machine's move between two stretches, or else the move back from it. `error` is from
// measuring it in the benchmark.
pub data LeftOut { before: Stretch, after: Stretch, error: F64, is_reversed: Bool }

// Returns the logarithms of those of the times that were measured in the stretch's builds.
pub spec fn logs_during(stretch: Stretch, times: [Time?]) -> [F64] {
  if stretch.start <= stretch.end <= times.size {
    logs_of(times[stretch.start..stretch.end])
  } else {
    []
  }
}

pub spec fn is_within(times: [Time?], before: Stretch, after: Stretch) -> Bool {
  before.start <= before.end <= times.size and after.start <= after.end <= times.size
}

spec fn is_measured_in(times: [Time?], before: Stretch, after: Stretch) -> Bool {
  logs_during(before, times).size >= 3 and logs_during(after, times).size >= 3
}

// `log` is how far the median of those times moved from one stretch to the other. It goes by the
// same number of builds on each side, or all that there are: at least five, and the nearest ones.
pub spec fn is_change_in(times: [Time?], before: Stretch, after: Stretch, log: F64) -> Bool {
  opaque
  is_measured_in(times, before, after) and any builds: Size {
    builds >= 5
      and identical(
        log,
        nearest_change(logs_during(before, times), logs_during(after, times), builds),
      )
  }
}

pub spec fn nearest_change(before: [F64], after: [F64], builds: Int) -> F64 {
  if builds < 1 or before.size == 0 or after.size == 0 { return 0.0 }
  stats.middle_of(after[..min(builds, after.size)])
    - stats.middle_of(before[max(before.size - builds, 0)..])
}

// The reading is of a control with those times, from one stretch to another. If it's of a whole
// move, its size is the change in its own median between two stretches that are no closer together.
// If not, a control that wasn't measured three times in each abstains. Otherwise, its size is the
// change in its own median, unless there are moves to leave out.
pub spec fn is_reading_of(
  reading: Reading,
  times: [Time?],
  before: Stretch,
  after: Stretch,
  has_moves: Bool,
) -> Bool {
  size = reading.size
    else return reading.verdict is :unclear
      and (has_moves or not is_measured_in(times, before, after))
  if reading.is_of_whole_move { return is_size_around(size, times, before, after) }
  is_measured_in(times, before, after) and (has_moves or is_size_in(size, times, before, after))
}

pub spec fn is_size_in(size: F64, times: [Time?], before: Stretch, after: Stretch) -> Bool {
  any log: F64 {
    is_change_in(times, before, after, log) and identical(size, log.expm1())
  }
}

pub spec fn is_size_around(size: F64, times: [Time?], before: Stretch, after: Stretch) -> Bool {
  opaque
  any first: Stretch {
    any last: Stretch {
      first.start <= before.start
        and after.start <= last.start
        and is_size_in(size, times, first, last)
    }
  }
}

// The reading is of that control, which only matches a shift of that size if it followed it.
pub spec fn is_read(
  reading: Reading,
  control: Subject,
  before: Stretch,
  after: Stretch,
  has_moves: Bool,
  shift: F64,
) -> Bool {
  reading.control == control.name
    and (if is_within(control.series.times, before, after) {
      is_reading_of(reading, control.series.times, before, after, has_moves)
    })
    and if reading.verdict is :matched { reading.size is some(size) and follows(size, shift) }
}

// Compares each control with a shift. The moves in `left_out` are taken from its change, as they
// were from the shift. Up to `moving` of the nearest builds on each side are in a move of the
// machine's, so every view has to outnumber those.
pub fn read_controls(
  controls: [Subject],
  shift: Comparison,
  left_out: [LeftOut] = [],
  moving: Size = 0,
) -> List<Reading> {
  claim result.size == controls.size and every k, reading in result {
    is_read(reading, controls[k], shift.before, shift.after, not left_out.is_empty(), shift.size)
      and not reading.is_of_whole_move
  }

  if controls.is_empty() { return [] }
  builds = least_builds(shift, shift.options.min_builds + moving)
  own = sides(shift.series, shift.before, shift.after).views(builds)
  controls.map(control => read_control(control, shift, own, left_out))
}

fn read_control(control: Subject, shift: Comparison, own: Views, left_out: [LeftOut]) -> Reading {
  claim is_read(result, control, shift.before, shift.after, not left_out.is_empty(), shift.size)
  claim not result.is_of_whole_move

  (before, after, options) = (shift.before, shift.after, shift.options)
  unmeasured = Reading { control: control.name, size: none, verdict: :unclear }
  theirs = sides(control.series, before, after)
  if not theirs.can_tell() { return unmeasured }

  whole = control_change(own, theirs)

  var estimate = whole
  for move in left_out {
    part = border_change(control.series, move.before, move.after, options.min_builds)
      else return unmeasured

    estimate = if move.is_reversed { estimate.plus(part) } else { estimate.minus(part) }
  }

  reading = reading_of(control.name, estimate, shift)
  if left_out.is_empty() or reading.verdict is :unmatched | :partly_matched { return reading }

  // The errors in measuring the moves can hide a shortfall. So a control that's known to have
  // fallen behind isn't let off for noise.
  if falls_behind(control.series, shift) {
    exact = Estimate { ..estimate, error: 0.0 }
    is_short = judge(shift.size, 0.0, exact, options.min_size) is not :matched
    if reading.verdict is :matched and is_short {
      return Reading { ..reading, verdict: :partly_matched }
    }

    return reading
  }

  // They can also hide a match. But if the control kept pace with the benchmark, moves and all,
  // then it felt them alike. So the benchmark's moves can be left out of both, and those errors
  // cancel.
  lead = log_change(before, after).minus(whole)
  if reading.verdict is :unclear and lead.value.abs() <= agreement_errors * lead.error {
    alike = Estimate { ..whole, value: shift.size.log1p() - lead.value }
    second = reading_of(control.name, alike, shift)
    if second.verdict is :matched { return second }
  }

  reading
}

// Whether the benchmark gained on the control, from the first third of the shift to the last. The
// machine drops out of their ratio in each build, so this can use far more than the end stretches.
fn falls_behind(control: Series, shift: Comparison) -> Bool {
  (start, end) = (shift.before.start, shift.after.end)
  leads = shift.series.leads_over(control, start, end)
  third = leads.size / 3
  noise = shift.series.noise_in(start, end).hypot(control.noise_in(start, end))
  gain = estimate_level(leads.last_items(third), noise).minus(estimate_level(leads[..third], noise))
  (if shift.size > 0.0 { gain.value } else { -gain.value }) > pace_errors * gain.error
}

fn reading_of(control: Str, estimate: Estimate, shift: Comparison) -> Reading {
  Reading { control, size: estimate.size(), verdict: shift.verdict_on(estimate) }
}

pub fn Comparison.verdict_on(self, control: Estimate) -> Verdict {
  judge(@size, @error, control, @options.min_size)
}

// Returns how many builds a control has to hold a level for, across that shift. It may have moved
// in any of the builds to suspect, so no view is too narrow for that.
pub fn least_builds(shift: Comparison, min_builds: MinBuilds) -> MinBuilds {
  (before, after) = (shift.before, shift.after)
  doubt = if before.end == after.start { onset.doubt(shift.series, before, after) } else { 0 }
  max(min_builds, doubt + 1)
}

// Estimates the change at the border between two neighboring stretches. It goes by the nearest
// quarter of their builds, which leaves out most of any slope. Returns none if there are too few.
pub fn border_change(
  series: Series,
  before: Stretch,
  after: Stretch,
  min_builds: MinBuilds,
) -> Estimate? {
  claim if is_within(series.times, before, after) and result is some(moved) {
    is_change_in(series.times, before, after, moved.value)
  }

  both = sides(series, before, after)
  if not both.can_tell() { return none }
  both.change(max(max(both.before.size, both.after.size) / 4, least_view(min_builds)))
}

// It takes min_builds outliers to sway a median of this many, just as it does to make a shift.
pub fn least_view(min_builds: MinBuilds) -> Size { 2 * min_builds - 1 }

// The builds nearest the shift say best what the control did at that moment, but more builds give a
// steadier answer. So this widens the view for as long as it tells the same story of how the two
// differ (Lepski's method). It stops short of a later or earlier move by the control alone, which
// would otherwise be taken for a match.
pub fn control_change(own: Views, control: Sides) -> Estimate {
  claim any view: Size {
    view >= 5 and identical(result.value, nearest_change(control.before, control.after, view))
  }

  var builds = least_view(own.min_builds), best = control.change(builds), view = 0
  var low = -F64.infinity(), high = F64.infinity()
  spec var best_view = builds
  loop {
    invariant builds >= 5 and best_view >= 5
    invariant identical(best.value, nearest_change(control.before, control.after, best_view))

    moved = control.change(builds)
    gap = own.changes[view].minus(moved)
    if gap.value < low or gap.value > high { return best }
    if builds >= max(control.before.size, control.after.size) { return moved }

    best = moved
    spec best_view = builds
    low = max(low, gap.value - agreement_errors * gap.error)
    high = min(high, gap.value + agreement_errors * gap.error)
    builds *= 2

    // Once the benchmark's view has all of its builds, a wider one is the same.
    if view + 1 < own.changes.size { view += 1 }
  }
}

pub fn Sides.views(self, min_builds: MinBuilds) -> Views {
  var builds = least_view(min_builds), changes: List<Estimate> = [@change(builds)]
  while builds < max(@before.size, @after.size) {
    builds *= 2
    changes.push(@change(builds))
  }

  Views { min_builds, changes }
}

pub fn sides(series: Series, before: Stretch, after: Stretch) -> Sides {
  Sides {
    before: series.logs_in(before.start, before.end),
    after: series.logs_in(after.start, after.end),
    noise_before: series.noise_in(before.start, before.end),
    noise_after: series.noise_in(after.start, after.end),
  }
}

pub fn Sides.can_tell(self) -> Bool { min(@before.size, @after.size) >= min_control_builds }

// Estimates the change from up to that many builds on each side, taking those nearest the shift.
pub fn Sides.change(self, builds: Size) -> Estimate {
  claim identical(result.value, nearest_change(@before, @after, builds))

  estimate_level(@after.first_items(builds), @noise_after)
    .minus(estimate_level(@before.last_items(builds), @noise_before))
}
