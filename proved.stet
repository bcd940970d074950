// Two laws about `analyze`, each claimed of a function that only calls it. proofs/ has the rest.
//
// This file has to be here, or `stet add` leaves it out of a user's copy. It has no "pub module"
// line, so users can't import it.
part proofs/one_outlier

import ./analysis/stretches { describes }
import ./benchshift {
  Benchmark, History, Options, Report, Stretch, Time, analyze, goes_by_medians, has_steady_controls,
  is_based_on, is_flagged, judged, leaves_nothing_out,
}

// Every measured build, except perhaps `odd`, took from `low` to `high`.
pub spec fn others_within(times: [Time?], odd: Int, low: F64, high: F64) -> Bool {
  every build, time in times { build == odd or time is not some(t) or low <= t <= high }
}

// The range is narrower than the minimum size. A proof about rounding needs a little room, and
// limits on the numbers.
pub spec fn is_narrow(low: F64, high: F64, min_size: F64) -> Bool {
  1e-20 <= low <= high <= 1e20 and 1e-9 <= min_size <= 1e9 and high - low <= 0.999 * min_size * low
}

pub spec fn is_quiet(history: History, histories: [History]) -> Bool {
  history.shifts.all(shift => shift.is_gradual)
    and (history.shifts.is_empty()
      or history.is_control
      or histories.any(other => other.is_control))
}

// A single outlying build never counts as a lasting shift. Pick any one build, and any range that
// holds all of the others. However wild that build is, no shift starts or ends outside the range.
// And if the range is narrower than the minimum size, there's no sudden shift. Then there's no
// shift at all without a control, which can show that the machine's moves hid a gradual one.
// If a benchmark has a yardstick, this is about its relative times.
pub fn analyze_with_outlier(
  builds: [Text],
  benchmarks: [Benchmark],
  options: Options,
  odd: Int,
  low: F64,
  high: F64,
) -> Report fails benchshift.Problem {
  claim if succeeds {
    every history in result.histories {
      if others_within(judged(history).times, odd, low, high) {
        every shift in history.shifts {
          low <= shift.before.median <= high and low <= shift.after.median <= high
        }
      }
    }
  }

  claim if succeeds and is_narrow(low, high, options.min_size) {
    every history in result.histories {
      if others_within(judged(history).times, odd, low, high) {
        is_quiet(history, result.histories)
      }
    }
  }

  report = analyze(builds, benchmarks, options)
  prove every history in report.histories {
    if others_within(judged(history).times, odd, low, high) and history.stretches.size > 1 {
      every stretch in history.stretches { low <= stretch.median <= high }
    }
  } by {
    medians_within(history.stretches, judged(history).times, odd, low, high)
  }

  prove every history in report.histories {
    if others_within(judged(history).times, odd, low, high)
        and is_narrow(low, high, options.min_size) {
      is_quiet(history, report.histories)
    }
  } by {
    no_room_for_a_shift(history, report.histories, options, low, high)
  }

  report
}

// With controls that never move, the medians say everything: each shift's size, and where each
// regression is fixed. Nothing is put down to the environment.
pub fn analyze_with_steady_controls(
  builds: [Text],
  benchmarks: [Benchmark],
  options: Options,
) -> Report fails benchshift.Problem {
  claim if succeeds {
    every history in result.histories {
      if has_steady_controls(history, result.histories) { goes_by_medians(history, options) }
    }
  }

  report = analyze(builds, benchmarks, options)
  prove every history in report.histories {
    if has_steady_controls(history, report.histories) { goes_by_medians(history, options) }
  } by {
    leaves_nothing_out(history, report.histories, builds.size, options)
  }

  report
}
