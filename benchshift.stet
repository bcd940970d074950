// Finds lasting shifts in noisy benchmark histories, and uses control benchmarks to tell slower
// code from a slower machine. Start with `analyze`.
//
// Results refer to a build by its position in the list of builds, counting from 0.

pub module

part relative, proofs/readings, proofs/steady

import ./analysis/blame
import ./analysis/controls as readings { is_reading_of, is_within }
import ./analysis/fixes { is_plain_fix, is_sound_fix }
import ./analysis/groups { are_groups_of, group_shifts }
import ./analysis/options as choices
import ./analysis/search { find_shifts }
import ./analysis/series { Series, Subject, never_moves, times_alongside }
import ./analysis/shifts
import ./analysis/stats { is_median }
import ./analysis/stretches { are_distinct, cover, describes }
import ./analysis/warm_up
import ./analysis/wording
import ./analysis/yardsticks {
  are_quotients, can_divide, count_left_out, find_bad_quotient, is_own_change, keeps_ratio,
  lost_builds, relative, share_a_build, were_run_together,
}
import ./proofs/shift_terms {
  Evidence, are_apart, are_steady, crosses_move, crosses_no_move, evidence, has_every_step,
  is_attributed, is_between, is_of, is_read_in, is_sized, is_still, leave_out_moves, miss_no_fix,
}

pub type Time = series.Time
pub type WarmUp = warm_up.WarmUp
pub type Options = choices.Options
pub type MinSize = choices.MinSize
pub type MinBuilds = choices.MinBuilds
pub type Stretch = stretches.Stretch
pub type Shift = shifts.Shift
pub type Group = groups.Group
pub type Cause = blame.Cause
pub type Reading = blame.Reading
pub type Verdict = blame.Verdict
pub type YardstickChange = yardsticks.YardstickChange

// `measurements` has a list for each build, with that build's timings in the order they were taken.
// The list is empty if the benchmark wasn't run there. Any unit will do, if bigger means slower.
// A control is a benchmark whose code never changes.
pub data Benchmark {
  name: Text,
  measurements: List<List<F64>>,
  is_control: Bool = false,
  // The name of a control that feels the machine just as this benchmark does. Its shifts are then
  // found from its relative times, which are its own divided by that control's in the same build.
  yardstick: Text? = none,
}

// What was found in one benchmark.
pub data History {
  name: Text,
  is_control: Bool,
  // For each build, the median of its warm measurements, or none if it had no measurements.
  times: List<Time?>,
  // For each build, how many measurements were discarded as warm-up.
  discarded: List<Size>,
  // If there's a yardstick, these are found from the relative times.
  stretches: List<Stretch>,
  shifts: List<Shift>,
  yardstick: Text? = none,
  // For each build, its time divided by the yardstick's, or none if either wasn't run. The list is
  // empty if there's no yardstick.
  relative_times: List<Time?> = [],
  // How many builds have no relative time because the benchmark was run and the yardstick wasn't.
  left_out: Size = 0,
}

// The histories are in the same order as the benchmarks. The groups have all of their shifts,
// arranged by when they came, oldest first.
pub data Report { builds: List<Text>, histories: List<History>, groups: List<Group> }

Report is Shown {
  fn text(self) -> Text {
    var text = wording.describe(@groups, @builds)
    for history in @histories {
      if history.yardstick is some(yardstick) and history.left_out > 0 {
        text.add("\n{wording.left_out(history.name, history.left_out, yardstick)}")
      }
    }

    text
  }
}

// Why a benchmark was refused.
pub data Problem { benchmark: Text, reason: Reason }

pub type Reason =
  | repeated_name
  | wrong_number_of_builds
  | never_measured
  // A timing in this build is zero, negative, infinite or NaN, so it has no proportion to another.
  | bad_timing(Size)
  // The warm-up `first(n)` would leave nothing of this build.
  | only_warm_up(Size)
  | yardstick_not_a_control
  | control_with_yardstick
  | never_run_with_yardstick
  // In this build, the time of the named benchmark or control is so far from the yardstick's that
  // their quotient isn't a positive, finite number.
  | bad_quotient(Text, Size)

Problem is Shown {
  fn text(self) -> Text {
    why = match @reason {
      :repeated_name => "has the same name as another"
      :wrong_number_of_builds => "doesn't have one list of measurements for each build"
      :never_measured => "has no measurements in any build"
      :bad_timing(build) => "has a timing that isn't positive and finite, at build index {build}"
      :only_warm_up(build) => "has no measurements after the warm-up, at build index {build}"
      :yardstick_not_a_control => "has a yardstick that isn't the name of a control"
      :control_with_yardstick => "is a control, so it can't have a yardstick"
      :never_run_with_yardstick => "was never run in the same build as its yardstick"
      :bad_quotient(name, build) => {
        "has a yardstick whose time is too far from that of \"{name}\", at build index {build}"
      }
    }

    "benchmark \"{@benchmark}\" {why}"
  }
}

// Analyzes every benchmark. `builds` names the builds, oldest first.
pub fn analyze(builds: [Text], benchmarks: [Benchmark], options: Options = Options {}) -> Report
    fails Problem {
  claim succeeds
    == (are_usable(benchmarks, builds.size, options.warm_up)
      and can_use_yardsticks(benchmarks, options.warm_up))
  claim if succeeds {
    result.builds == builds and result.histories.size == benchmarks.size
  }

  claim if succeeds {
    every i, history in result.histories {
      history.name == benchmarks[i].name
        and history.is_control == benchmarks[i].is_control
        and history.yardstick == benchmarks[i].yardstick
        and are_warm_times(history.times, history.discarded, benchmarks[i], options.warm_up)
        and is_divided(judged(history), builds.size, options)
        and is_flagged(history, options)
        and is_marked(history, options)
        and is_explained(history, benchmarks.count(benchmark => benchmark.is_control))
    }
  }

  claim if succeeds {
    are_groups_of(result.groups, result.histories.flat_map(history => history.shifts))
  }

  claim if succeeds {
    every history in result.histories { is_based_on(history, result.histories, options) }
  }

  subjects = subjects_of(benchmarks, builds.size, options.warm_up)
  controls = subjects.filter(subject => subject.is_control)
  proof checks_agree(benchmarks, subjects, options.warm_up)
  check_yardsticks(benchmarks, subjects, controls)

  // The controls come first, since their own shifts have a say in the others' causes.
  known = subjects.map(subject => {
    if subject.is_control { some(history_of(subject, [], [], options)) } else { none }
  })

  control_shifts = known.filter_map(history => history?.shifts)
  against = relative_histories(benchmarks, subjects, controls, options)
  histories = List.filled_by(subjects.size, i => {
    known[i] else against[i] else history_of(subjects[i], controls, control_shifts, options)
  })

  prove every i, history in histories { history.yardstick == benchmarks[i].yardstick }
  prove every i, history in histories { is_found_for(history, subjects[i], controls, options) } by {
    needs_no_controls(history, subjects[i], controls, options)
  }

  proof reads_histories(subjects, histories, builds.size, options)
  Report { builds, histories, groups: group_shifts(histories.flat_map(history => history.shifts)) }
}

// Returns the slowdowns that the environment doesn't explain and that haven't been fixed, benchmark
// by benchmark. That includes those whose cause is mixed or unknown.
pub fn Report.regressions(self) -> List<Shift> {
  spec shifts = @histories.flat_map(history => history.shifts)
  claim identical(result, shifts.filter(shift => {
    shift.size > 0.0 and shift.cause != :environment and shift.fixed_at is none
  }))

  @histories.flat_map(history => {
    history.shifts.filter(shift => shift.is_regression() and shift.fixed_at is none)
  })
}

// Returns the history of the benchmark with that name, or none if there was no such benchmark.
pub fn Report.history(self, name: Str) -> read History? {
  @histories.first_where(history => history.name == name)
}

// `control_shifts` has each control's own shifts.
fn history_of(
  subject: Subject,
  controls: [Subject],
  control_shifts: [List<Shift>],
  options: Options,
) -> History {
  proved require not subject.is_control or controls.is_empty()
  claim result.yardstick is none
  claim subject.yardstick is not none or is_found_for(result, subject, controls, options)

  steady = stretches.divide(subject.series, options.min_builds)
  history_with(subject, steady, controls, control_shifts, options)
}

// Does the same, where `steady` has the subject's stretches already.
fn history_with(
  subject: Subject,
  steady: [Stretch],
  controls: [Subject],
  control_shifts: [List<Shift>],
  options: Options,
) -> History {
  proved require not subject.is_control or controls.is_empty()
  proved require divide_times(steady, subject.series.times, options)
  claim identical(result.stretches, steady) and result.shifts.all(shift => is_of(shift, subject))
  claim result.yardstick is none and result.relative_times.is_empty() and result.left_out == 0
  claim result.name == subject.name and result.is_control == subject.is_control
  claim identical(result.times, subject.series.times) and result.discarded == subject.discarded
  claim is_divided(result, subject.series.times.size, options)
  claim is_marked(result, options)
  claim is_flagged(result, options) and is_explained(result, controls.size)
  claim is_read_of(result, controls)
    and is_measured_from(result, evidence_of(result, controls), options)

  alongside = controls.map(control => control.alongside(subject.series))
  history = History {
    name: subject.name,
    is_control: subject.is_control,
    times: subject.series.times,
    discarded: subject.discarded,
    stretches: steady,
    shifts: find_shifts(subject, steady, alongside, control_shifts, options),
  }

  prove identical(evidence(subject, history.stretches, alongside), evidence_of(history, controls))
  history
}

// Checks the benchmarks, and reduces each to a time for each build.
fn subjects_of(benchmarks: [Benchmark], builds: Size, rule: WarmUp) -> List<Subject> {
  claim succeeds == are_usable(benchmarks, builds, rule)
  claim if succeeds {
    result.size == benchmarks.size and every i, subject in result {
      subject.name == benchmarks[i].name
        and subject.is_control == benchmarks[i].is_control
        and subject.yardstick is none
        and subject.series.times.size == builds
        and identical(subject.series.times, warm_times(benchmarks[i], rule))
        and are_warm_times(subject.series.times, subject.discarded, benchmarks[i], rule)
    }
  }

  var names = Set<Text>(), subjects = List<Subject>()
  for at, benchmark in benchmarks {
    invariant every name in names {
      any j in 0..at { benchmarks[j].name == name }
    }

    invariant every j in 0..at { names.has(benchmarks[j].name) }

    if names.has(benchmark.name) { fail benchmark.problem(:repeated_name) }
    if benchmark.measurements.size != builds { fail benchmark.problem(:wrong_number_of_builds) }
    names.add(benchmark.name)
    subjects.push(benchmark.subject(rule))
  }

  subjects
}

fn Benchmark.subject(self, rule: WarmUp) -> Subject {
  claim succeeds == is_usable(self, rule)
  claim if succeeds {
    result.name == @name
      and result.is_control == @is_control
      and result.yardstick is none
      and identical(result.series.times, warm_times(self, rule))
      and are_warm_times(result.series.times, result.discarded, self, rule)
  }

  var times = List<Time?>(), discarded = List<Size>()
  for build in 0..@measurements.size {
    warm = @time_in(build, rule)
    times.push(warm?.time)
    discarded.push(warm?.discarded else 0)
  }

  if times.all(time => time is none) { fail @problem(:never_measured) }
  Subject { name: @name, is_control: @is_control, series: Series(times), discarded }
}

// Returns none if the benchmark wasn't run in that build.
fn Benchmark.time_in(self, build: Size, rule: WarmUp) -> warm_up.WarmTime? {
  claim succeeds == can_reduce(@measurements[build], rule)
  claim if succeeds {
    is_warm_time(result?.time, result?.discarded else 0, @measurements[build], rule)
      and identical(result, warm_up.without_warm_up(@measurements[build], rule))
  }

  timings = @measurements[build]
  if timings.is_empty() { return none }
  if timings.any(timing => Time.of(timing) is none) { fail @problem(:bad_timing(build)) }
  warm_up.without_warm_up(timings, rule) else fail @problem(:only_warm_up(build))
}

fn Benchmark.problem(self, reason: Reason) -> Problem { Problem { benchmark: @name, reason } }

// The benchmarks have their own names, and a list of measurements for each build.
pub spec fn are_usable(benchmarks: [Benchmark], builds: Int, rule: WarmUp) -> Bool {
  every i, benchmark in benchmarks {
    benchmark.measurements.size == builds
      and is_usable(benchmark, rule)
      and every j in 0..i { benchmarks[j].name != benchmark.name }
  }
}

spec fn is_usable(benchmark: Benchmark, rule: WarmUp) -> Bool {
  benchmark.measurements.any(timings => timings.size > 0)
    and benchmark.measurements.all(timings => can_reduce(timings, rule))
}

// The timings are positive and finite, and a fixed warm-up doesn't take them all.
spec fn can_reduce(timings: [F64], rule: WarmUp) -> Bool {
  timings.all(timing => 0.0 < timing <= F64.max_value())
    and not (rule is :first(n) and 0 < timings.size <= n)
}

// The time that a usable benchmark has in each build.
spec fn warm_times(benchmark: Benchmark, rule: WarmUp) -> [Time?] {
  benchmark.measurements.map(timings => Time.of(try warm_up.without_warm_up(timings, rule)?.time))
}

pub spec fn are_warm_times(
  times: [Time?],
  discarded: [Size],
  benchmark: Benchmark,
  rule: WarmUp,
) -> Bool {
  times.size == benchmark.measurements.size
    and discarded.size == times.size
    and every build, timings in benchmark.measurements {
      is_warm_time(times[build], discarded[build], timings, rule)
    }
}

// A build has a time just when it was measured. That's the median of all but its first `discarded`
// timings, which never takes them all.
spec fn is_warm_time(time: F64?, discarded: Int, timings: [F64], rule: WarmUp) -> Bool {
  median = time else return timings.size == 0 and discarded == 0
  0 <= discarded < timings.size and is_median(timings[discarded..], median) and match rule {
    :automatic => 2 * discarded <= timings.size
    :first(n) => discarded == n
  }
}

// The history's stretches cover the builds, and each has the median of its own builds. If there are
// several, then each has at least `min_builds` measured builds, and is distinct from the next.
pub spec fn is_divided(history: History, builds: Int, options: Options) -> Bool {
  history.times.size == builds and divide_times(history.stretches, history.times, options)
}

spec fn divide_times(steady: [Stretch], times: [Time?], options: Options) -> Bool {
  cover(steady, times.size)
    and (every i in 1..steady.size { are_distinct(steady[i - 1], steady[i], times) })
    and every stretch in steady {
      describes(stretch, times) and (steady.size == 1 or stretch.measured >= options.min_builds)
    }
}

// No shift is below the minimum size, and no step between stretches that reaches it is left out.
// A gradual shift stops at any sudden one that isn't the environment's.
pub spec fn is_flagged(history: History, options: Options) -> Bool {
  history.shifts.all(shift => is_between(shift, history.stretches, options.min_size))
    and are_apart(history.shifts)
    and has_every_step(history.shifts, history.stretches, options.min_size)
}

// Only a regression is marked as fixed, and only at the start of a later stretch that's back.
pub spec fn is_marked(history: History, options: Options) -> Bool {
  every shift in history.shifts {
    is_sound_fix(shift.fixed_at, shift, history.stretches, options.min_size)
  }
}

// The history's shifts were measured and compared with the controls among those histories, after
// dividing by its yardstick if it has one.
pub spec fn is_based_on(history: History, histories: [History], options: Options) -> Bool {
  opaque
  if history.yardstick is not none { return is_relative(history, controls_in(histories), options) }
  is_absolute(history)
    and is_read_from(history, histories)
    and is_measured(history, histories, options)
}

// A shift's size is the change in its medians, apart from any moves of the machine's that it leaves
// out. If no control moves, a regression is fixed by the first stretch whose median is back.
pub spec fn is_measured(history: History, histories: [History], options: Options) -> Bool {
  is_measured_from(history, evidence_for(history, histories), options)
}

spec fn is_measured_from(history: History, seen: Evidence, options: Options) -> Bool {
  history.shifts.all(shift => is_sized(shift, crosses_move(shift, history.shifts, seen)))
    and leave_out_moves(history.shifts, seen, options.min_size)
    and miss_no_fix(history.shifts, seen, options.min_size)
}

// What the history's shifts were found from. A control isn't compared with any.
spec fn evidence_for(history: History, histories: [History]) -> Evidence {
  controls = histories.filter(other => other.is_control)
  Evidence {
    is_control: history.is_control,
    times: history.times,
    stretches: history.stretches,
    controls: if history.is_control {
      []
    } else {
      controls.map(control => times_alongside(control.times, history.times))
    },
  }
}

pub spec fn is_explained(history: History, control_count: Int) -> Bool {
  history.shifts.all(shift => is_attributed(shift, history.is_control, control_count))
}

// Each shift has its benchmark's name. Unless that's a control, it has a reading of each control in
// turn. That comes from the control's own times in the shift's two stretches, where they go with
// one of the benchmark's.
pub spec fn is_read_from(history: History, histories: [History]) -> Bool {
  controls = histories.filter(other => other.is_control)
  every shift in history.shifts {
    shift.benchmark == history.name
      and (history.is_control
        or (shift.controls.size == controls.size and every k, reading in shift.controls {
          reading.control == controls[k].name
            and is_reading_of(
              reading,
              times_alongside(controls[k].times, history.times),
              shift.before,
              shift.after,
              crosses_move(shift, history.shifts, evidence_for(history, histories)),
            )
        }))
  }
}
