// Finds lasting shifts in noisy benchmark histories, and uses control benchmarks to tell slower
// code from a slower machine. Start with `analyze`.
//
// Results refer to a build by its position in the list of builds, counting from 0.

pub module

part histories, input
part proofs/input_terms, proofs/report_terms, proofs/yardstick_terms
part proofs/from_subjects, proofs/steady_controls

import ./analysis/blame
import ./analysis/controls { is_change_in, is_reading_of, is_size_in, is_within }
import ./analysis/fixes { is_plain_fix, is_sound_fix }
import ./analysis/groups { are_groups_of, group_shifts }
import ./analysis/moves { is_followed }
import ./analysis/options as choices
import ./analysis/search { find_shifts }
import ./analysis/series { Series, Subject, never_moves, times_alongside }
import ./analysis/shifts
import ./analysis/stats { is_median }
import ./analysis/stretches { are_distinct, cover, describes }
import ./analysis/warm_up
import ./analysis/wording
import ./analysis/yardsticks {
  are_quotients, can_divide, count_left_out, find_bad_quotient, is_own_change, keeps_ratio,
  lost_builds, relative, share_a_build, were_run_together,
}
import ./proofs/flat_times { follow_nothing, never_changes }
import ./proofs/shift_terms {
  Evidence, are_apart, crosses_move, evidence, has_every_step, is_attributed, is_between, is_of,
  is_sized, leave_out_moves, miss_no_fix,
}

// Analyzes every benchmark. `builds` names the builds, oldest first.
pub fn analyze(builds: [Text], benchmarks: [Benchmark], options: Options = Options {}) -> Report
    fails Problem {
  claim succeeds
    == (are_usable(benchmarks, builds.size, options.warm_up)
      and can_use_yardsticks(benchmarks, options.warm_up))
  claim if succeeds {
    result.builds == builds and result.histories.size == benchmarks.size
  }

  claim if succeeds {
    every i, history in result.histories {
      history.name == benchmarks[i].name
        and history.is_control == benchmarks[i].is_control
        and history.yardstick == benchmarks[i].yardstick
        and are_warm_times(history.times, history.discarded, benchmarks[i], options.warm_up)
        and is_divided(judged(history), builds.size, options)
        and is_flagged(history, options)
        and is_marked(history, options)
        and is_explained(history, benchmarks.count(benchmark => benchmark.is_control))
    }
  }

  claim if succeeds {
    are_groups_of(result.groups, result.histories.flat_map(history => history.shifts))
  }

  claim if succeeds {
    every history in result.histories { is_based_on(history, result.histories, options) }
  }

  subjects = subjects_of(benchmarks, builds.size, options.warm_up)
  controls = subjects.filter(subject => subject.is_control)
  proof checks_agree(benchmarks, subjects, options.warm_up)
  check_yardsticks(benchmarks, subjects, controls)

  // The controls come first, since their own shifts have a say in the others' causes.
  known = subjects.map(subject => {
    if subject.is_control { some(history_of(subject, [], [], options)) } else { none }
  })

  control_shifts = known.filter_map(history => history?.shifts)
  against = relative_histories(benchmarks, subjects, controls, options)
  histories = List.filled_by(subjects.size, i => {
    known[i] else against[i] else history_of(subjects[i], controls, control_shifts, options)
  })

  prove every i, history in histories { history.yardstick == benchmarks[i].yardstick }
  prove every i, history in histories { is_found_for(history, subjects[i], controls, options) } by {
    needs_no_controls(history, subjects[i], controls, options)
  }

  proof reads_histories(subjects, histories, builds.size, options)
  Report { builds, histories, groups: group_shifts(histories.flat_map(history => history.shifts)) }
}

// `measurements` has a list for each build, with that build's timings in the order they were taken.
// The list is empty if the benchmark wasn't run there. Any unit will do, if bigger means slower.
// A control is a benchmark whose code never changes.
pub data Benchmark {
  name: Text,
  measurements: List<List<F64>>,
  is_control: Bool = false,
  // The name of a control that feels the machine just as this benchmark does. Its shifts are then
  // found from its relative times, which are its own divided by that control's in the same build.
  yardstick: Text? = none,
}

// What was found in one benchmark.
pub data History {
  name: Text,
  is_control: Bool,
  // For each build, the median of its warm measurements, or none if it had no measurements.
  times: List<Time?>,
  // For each build, how many measurements were discarded as warm-up.
  discarded: List<Size>,
  // If there's a yardstick, these are found from the relative times.
  stretches: List<Stretch>,
  shifts: List<Shift>,
  yardstick: Text? = none,
  // For each build, its time divided by the yardstick's, or none if either wasn't run. The list is
  // empty if there's no yardstick.
  relative_times: List<Time?> = [],
  // How many builds have no relative time because the benchmark was run and the yardstick wasn't.
  left_out: Size = 0,
}

// The histories are in the same order as the benchmarks. The groups have all of their shifts,
// arranged by when they came, oldest first.
pub data Report { builds: List<Text>, histories: List<History>, groups: List<Group> }

// Returns the slowdowns that the environment doesn't explain and that haven't been fixed, benchmark
// by benchmark. That includes those whose cause is mixed or unknown.
pub fn Report.regressions(self) -> List<Shift> {
  spec shifts = @histories.flat_map(history => history.shifts)
  claim identical(result, shifts.filter(shift => {
    shift.size > 0.0 and shift.cause != :environment and shift.fixed_at is none
  }))

  @histories.flat_map(history => {
    history.shifts.filter(shift => shift.is_regression() and shift.fixed_at is none)
  })
}

// Returns the history of the benchmark with that name, or none if there was no such benchmark.
pub fn Report.history(self, name: Str) -> read History? {
  @histories.first_where(history => history.name == name)
}

Report is Shown {
  fn text(self) -> Text {
    var text = wording.describe(@groups, @builds)
    for history in @histories {
      if history.yardstick is some(yardstick) and history.left_out > 0 {
        text.add("\n{wording.left_out(history.name, history.left_out, yardstick)}")
      }
    }

    text
  }
}

pub type Time = series.Time
pub type WarmUp = warm_up.WarmUp
pub type Options = choices.Options
pub type MinSize = choices.MinSize
pub type MinBuilds = choices.MinBuilds
pub type Stretch = stretches.Stretch
pub type Shift = shifts.Shift
pub type Group = groups.Group
pub type Cause = blame.Cause
pub type Reading = blame.Reading
pub type Verdict = blame.Verdict
pub type YardstickChange = yardsticks.YardstickChange
