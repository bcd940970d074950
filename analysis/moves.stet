// Finds the machine's moves in a benchmark. Those are its sudden shifts that are the environment's,
// and any other steps, however small, that the controls match and that are soon over.
//
// A slope is cut into steps too, and a control that creeps matches each of them. Leaving those out
// would take a decline in the code with them. So a control has to show that the machine was at rest
// on both sides.
import ./blame { Cause, Reading, cause_from, follows }
import ./controls { Comparison, border_change, is_change_in, read_controls }
import ./onset
import ./options { MinBuilds, Options }
import ./rest { find_move, prominence }
import ./series { Series, Subject, Time }
import ./shifts { Shift }
import ./stretches { Stretch, cover, log_change }

// A machine that takes longer than this is creeping. It counts the benchmark's measured builds.
pub const max_builds = 12

// How many standard errors a move has to stand out by. The benchmark's stretches are known to
// differ already, so it has less to show.
const control_prominence = 2.5
const own_prominence = 1.0

// The machine's move from one stretch to a later one, by their positions. It was under way in
// builds start..end, and the controls' readings are from the builds on each side of those.
pub data Move { from: Size, to: Size, start: Size, end: Size, readings: List<Reading> = [] }

// These return the stretches that it's between, without the builds in which it was under way.
pub fn Move.before(self, first: Stretch) -> Stretch {
  Stretch { ..first, end: max(min(first.end, @start), first.start) }
}

pub fn Move.after(self, last: Stretch) -> Stretch {
  Stretch { ..last, start: min(max(last.start, @end), last.end) }
}

// `log` is how far those times went across the move.
pub spec fn is_change_across(move: Move, times: [Time?], stretches: [Stretch], log: F64) -> Bool {
  move.from < move.to < stretches.size
    and is_change_in(times, move.before(stretches[move.from]), move.after(stretches[move.to]), log)
}

// The step is part of a move, across which a control with one of those lists of times moved
// the same way as the benchmark, by at least half as much.
pub spec fn is_followed(
  step: Int,
  times: [Time?],
  stretches: [Stretch],
  controls: [[Time?]],
) -> Bool {
  opaque
  any move: Move {
    move.from < step <= move.to and is_followed_across(move, times, stretches, controls)
  }
}

spec fn is_followed_across(
  move: Move,
  times: [Time?],
  stretches: [Stretch],
  controls: [[Time?]],
) -> Bool {
  opaque
  any own: F64 {
    is_change_across(move, times, stretches, own) and any k in 0..controls.size {
      any log: F64 {
        is_change_across(move, controls[k], stretches, log) and follows(log.expm1(), own.expm1())
      }
    }
  }
}

pub spec fn times_of(controls: [Subject]) -> [[Time?]] {
  controls.map(control => control.series.times[..])
}

pub spec fn have_builds(controls: [Subject], builds: Int) -> Bool {
  controls.all(control => control.series.times.size == builds)
}

// Each move has a run of steps, and all of those are in one.
pub spec fn are_runs(moves: [Move?]) -> Bool {
  every step, found in moves {
    found is not some(move)
      or (move.from < step <= move.to < moves.size
        and every other in move.from + 1..=move.to { moves[other] is not none })
  }
}

// Returns the move that each step is part of, if any. `big_steps` has those that reach the
// minimum size, and `cause_of(i)` is the cause of step i.
pub fn find_moves(
  subject: Subject,
  stretches: [Stretch],
  big_steps: [Shift?],
  controls: [Subject],
  options: Options,
  cause_of: fn(Size) -> Cause,
) -> List<Move?> {
  proved require cover(stretches, subject.series.times.size)
    and have_builds(controls, subject.series.times.size)
  proved require big_steps.size == stretches.size and big_steps[0] is none
  claim result.size == stretches.size and are_runs(result)
  claim every step, found in result {
    if big_steps[step] is some(shift) {
      if shift.cause is :environment {
        shift.is_gradual or found is not none
      } else {
        found is none
      }
    }
  }

  claim every step, found in result {
    found is none
      or (big_steps[step] is some(shift) and not shift.is_gradual)
      or subject.is_control
      or is_followed(step, subject.series.times, stretches, times_of(controls))
  }

  runs = short_runs(stretches, big_steps)
  alone = List.filled_by(stretches.size, to => {
    if to == 0 or not may_be_machines(big_steps[to]) { return none }
    pinned_move(big_steps, to, subject.series)
      else quick_move(subject, stretches, to - 1, to, controls, options)
  })

  // Steps that are all the machine's can stand out together when some of them don't alone.
  // Otherwise the shortest runs go first, so that none takes in a step of the code's if it needn't.
  together = runs.reversed().filter(((from, to)) => {
    to - from > 1
      and is_one_way(stretches[from..=to])
      and alone[from + 1..=to].any(step => step is none)
  })

  var found = List<Move?>.filled(stretches.size, none)
  for i, (from, to) in together + runs {
    invariant found.size == stretches.size and are_runs(found)
    invariant every step, other in found {
      other is none
        or (may_be_machines(big_steps[step])
          and ((big_steps[step] is some(shift) and not shift.is_gradual)
            or subject.is_control
            or is_followed(step, subject.series.times, stretches, times_of(controls))))
    }

    if found[from + 1..=to].any(other => other is not none) { continue }
    seen = if to - from == 1 {
      alone[to]
    } else {
      quick_move(subject, stretches, from, to, controls, options)
    }

    if seen is none or (i < together.size and has_codes_step(from, to, cause_of)) { continue }
    found[from + 1..=to].fill(seen)
  }

  // A sudden shift that's the environment's is one, even if the machine wasn't at rest around it.
  List.filled_by(stretches.size, to => found[to] else sudden_move(big_steps, to))
}

// Returns the first and last stretches of each run of steps that could be a move, with the
// shortest runs first.
fn short_runs(stretches: [Stretch], big_steps: [Shift?]) -> List<(Size, Size)> {
  proved require big_steps.size == stretches.size
  claim result.all(run => is_candidate(run, big_steps))

  var runs = List<(Size, Size)>()
  for from in 0..stretches.size {
    var between = 0
    for to in from + 1..stretches.size {
      if not may_be_machines(big_steps[to]) { break }
      runs.push((from, to))

      // A stretch is part of a move if half of its builds are.
      between += stretches[to].measured
      if between > 2 * max_builds { break }
    }
  }

  runs.sorted_by(((from, to)) => to - from)
}

spec fn is_candidate(run: (Size, Size), big_steps: [Shift?]) -> Bool {
  run.0 < run.1 < big_steps.size
    and every step in run.0 + 1..=run.1 { may_be_machines(big_steps[step]) }
}

fn may_be_machines(big_step: Shift?) -> Bool {
  big_step is not some(shift) or shift.cause is :environment
}

pub fn is_one_way(run: [Stretch]) -> Bool {
  medians = run.map(stretch => stretch.median)
  medians.is_sorted() or medians.reversed().is_sorted()
}

fn has_codes_step(from: Size, to: Size, cause_of: fn(Size) -> Cause) -> Bool {
  for step in from + 1..=to {
    if cause_of(step) is :code { return true }
  }

  false
}

fn sudden_move(big_steps: [Shift?], to: Size) -> Move? {
  shift = try big_steps[to]
  if shift.is_gradual or shift.cause is not :environment { return none }
  readings = shift.controls.filter(reading => not reading.is_of_whole_move)
  Move { from: to - 1, to, start: shift.began, end: shift.began, readings }
}

// A sudden shift that's pinned to one measured build has none to leave out on either side.
fn pinned_move(big_steps: [Shift?], to: Size, series: Series) -> Move? {
  shift = try big_steps[to]
  if series.measured_in(shift.earliest, shift.latest) > 0 { return none }
  sudden_move(big_steps, to)
}

fn quick_move(
  subject: Subject,
  stretches: [Stretch],
  from: Size,
  to: Size,
  controls: [Subject],
  options: Options,
) -> Move? {
  proved require cover(stretches, subject.series.times.size)
    and have_builds(controls, subject.series.times.size)
  proved require from < to < stretches.size
  claim if result is some(quick) {
    quick.from == from
      and quick.to == to
      and (subject.is_control or every step in from + 1..=to {
        is_followed(step, subject.series.times, stretches, times_of(controls))
      })
  }

  series = subject.series
  var seen: Move? = none
  if subject.is_control {
    seen = shown_by(series, series, stretches, from, to, options.min_builds)
  }

  for control in controls {
    if seen is not none { break }
    seen = shown_by(control.series, series, stretches, from, to, options.min_builds)
  }

  move = try seen
  (before, after) = (move.before(stretches[from]), move.after(stretches[to]))
  if prominence(series, before, after) < own_prominence { return none }
  if subject.is_control { return move }

  readings = try matching_readings(move, series, stretches, controls, options)
  Move { ..move, readings }
}

// Returns the controls' readings across a move, if they put it down to the environment.
fn matching_readings(
  move: Move,
  series: Series,
  stretches: [Stretch],
  controls: [Subject],
  options: Options,
) -> List<Reading>? {
  proved require cover(stretches, series.times.size) and have_builds(controls, series.times.size)
  proved require move.from < move.to < stretches.size
  claim result is none or is_followed_across(move, series.times, stretches, times_of(controls))

  before = move.before(stretches[move.from])
  after = move.after(stretches[move.to])
  own = try border_change(series, before, after, options.min_builds)
  size = own.size()
  readings =
    read_controls(controls, Comparison { series, before, after, size, error: own.error, options })
  if cause_from(readings) is not :environment { return none }

  // One of the controls matched, and its reading is of its own times.
  spec k = readings.find_where(reading => reading.verdict == :matched) else 0
  prove k < readings.size and readings[k].verdict == :matched

  readings
}

// Returns the control's move if it went from rest to rest within `max_builds`, starting and ending
// just as the benchmark did between those stretches.
fn shown_by(
  control: Series,
  series: Series,
  stretches: [Stretch],
  from: Size,
  to: Size,
  min_builds: MinBuilds,
) -> Move? {
  claim if result is some(shown) { shown.from == from and shown.to == to }

  (first, last) = (stretches[from], stretches[to])
  (start, end) = try find_move(control, first, last, log_change(first, last).value)
  if series.measured_in(start.latest, end.earliest) >= max_builds { return none }

  move = Move { from, to, start: start.earliest, end: end.latest }
  (before, after) = (move.before(first), move.after(last))
  is_shown = is_mostly_kept(before, series)
    and is_mostly_kept(after, series)
    and prominence(control, before, after) >= control_prominence
    and not start.is_far_from(
      onset.suspects(series, first, stretches[from + 1]),
      series,
      min_builds,
    )
    and not end.is_far_from(onset.suspects(series, stretches[to - 1], last), series, min_builds)

  if is_shown { move } else { none }
}

// Whether a stretch that's been cut short has most of its builds. If not, its median is in the
// move.
fn is_mostly_kept(part: Stretch, series: Series) -> Bool {
  2 * series.measured_in(part.start, part.end) > part.measured
}
