// Times that never move have one median, no change and no move of the machine's.
import ../analysis/controls { is_change_in, logs_during, nearest_change }
import ../analysis/moves { Move, is_change_across, is_followed }
import ../analysis/series { Series, Time, logs_of, never_moves }
import ../analysis/stats { are_same, middle_of }
import ../analysis/stretches { Stretch }

pub proof fn middle_of_same(values: [F64]) {
  claim if values.size > 0 and are_same(values) { identical(middle_of(values), values[0]) }
}

// If the times never move, then nor do their logarithms.
pub proof fn same_logs_of(times: [Time?]) {
  claim if never_moves(times) { are_same(logs_of(times)) }
}

pub proof fn has_same_logs(series: Series) {
  claim if never_moves(series.times) { are_same(series.logs) }
}

// Times that never move have no change, between any two stretches.
pub proof fn never_changes(times: [Time?]) {
  require never_moves(times)
  claim every before: Stretch {
    every after: Stretch {
      every log: F64 {
        if is_change_in(times, before, after, log) { not (log < 0.0 or log > 0.0) }
      }
    }
  } by {
    has_no_change(times, before, after, log)
  }
}

proof fn has_no_change(times: [Time?], before: Stretch, after: Stretch, log: F64) {
  require never_moves(times)
  claim if is_change_in(times, before, after, log) { not (log < 0.0 or log > 0.0) }

  if is_change_in(times, before, after, log) {
    spec earlier = logs_during(before, times)
    spec later = logs_during(after, times)
    same_logs_of(times[before.start..before.end])
    same_logs_of(times[after.start..after.end])
    prove identical(earlier[0], later[0])
    prove every builds: Size {
      builds < 1 or identical(nearest_change(earlier, later, builds), later[0] - earlier[0])
    } by {
      middle_of_same(later[..min(builds, later.size)])
      middle_of_same(earlier[max(earlier.size - builds, 0)..])
    }
  }
}

pub proof fn follow_nothing(step: Int, times: [Time?], stretches: [Stretch], controls: [[Time?]]) {
  require controls.all(control => control.size <= Size.max_items() and never_moves(control))
  claim not is_followed(step, times, stretches, controls)

  prove every control in controls {
    every move: Move {
      every log: F64 {
        if is_change_across(move, control, stretches, log) { not (log < 0.0 or log > 0.0) }
      }
    }
  } by {
    never_changes(control)
  }
}
