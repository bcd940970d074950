// The terms in which the claims describe each history in a report.
part of benchshift

// The history's stretches cover the builds, and each has the median of its own builds. If there are
// several, then each has at least `min_builds` measured builds, and is distinct from the next.
pub spec fn is_divided(history: History, builds: Int, options: Options) -> Bool {
  history.times.size == builds and divide_times(history.stretches, history.times, options)
}

spec fn divide_times(steady: [Stretch], times: [Time?], options: Options) -> Bool {
  cover(steady, times.size)
    and (every i in 1..steady.size { are_distinct(steady[i - 1], steady[i], times) })
    and every stretch in steady {
      describes(stretch, times) and (steady.size == 1 or stretch.measured >= options.min_builds)
    }
}

// No shift is below the minimum size, and no step between stretches that reaches it is left out.
// A gradual shift stops at any sudden one that isn't the environment's.
pub spec fn is_flagged(history: History, options: Options) -> Bool {
  history.shifts.all(shift => is_between(shift, history.stretches, options.min_size))
    and are_apart(history.shifts)
    and has_every_step(history.shifts, history.stretches, options.min_size)
}

// Only a regression is marked as fixed, and only at the start of a later stretch that's back.
pub spec fn is_marked(history: History, options: Options) -> Bool {
  every shift in history.shifts {
    is_sound_fix(shift.fixed_at, shift, history.stretches, options.min_size)
  }
}

// The history's shifts were measured and compared with the controls among those histories, after
// dividing by its yardstick if it has one.
pub spec fn is_based_on(history: History, histories: [History], options: Options) -> Bool {
  opaque
  if history.yardstick is not none { return is_relative(history, controls_in(histories), options) }
  is_absolute(history)
    and is_read_from(history, histories)
    and is_measured(history, histories, options)
}

// A shift's size is the change in its medians, apart from any moves of the machine's that it leaves
// out. If no control moves, a regression is fixed by the first stretch whose median is back.
pub spec fn is_measured(history: History, histories: [History], options: Options) -> Bool {
  is_measured_from(history, evidence_for(history, histories), options)
}

spec fn is_measured_from(history: History, seen: Evidence, options: Options) -> Bool {
  history.shifts.all(shift => is_sized(shift, crosses_move(shift, history.shifts, seen)))
    and leave_out_moves(history.shifts, seen, options.min_size)
    and miss_no_fix(history.shifts, seen, options.min_size)
}

// What the history's shifts were found from. A control isn't compared with any.
spec fn evidence_for(history: History, histories: [History]) -> Evidence {
  controls = histories.filter(other => other.is_control)
  Evidence {
    is_control: history.is_control,
    times: history.times,
    stretches: history.stretches,
    controls: if history.is_control {
      []
    } else {
      controls.map(control => times_alongside(control.times, history.times))
    },
  }
}

pub spec fn is_explained(history: History, control_count: Int) -> Bool {
  history.shifts.all(shift => is_attributed(shift, history.is_control, control_count))
}

// Each shift has its benchmark's name. Unless that's a control, it has a reading of each control in
// turn. That comes from the control's own times in the shift's two stretches, where they go with
// one of the benchmark's.
pub spec fn is_read_from(history: History, histories: [History]) -> Bool {
  controls = histories.filter(other => other.is_control)
  every shift in history.shifts {
    shift.benchmark == history.name
      and (history.is_control
        or (shift.controls.size == controls.size and every k, reading in shift.controls {
          reading.control == controls[k].name
            and is_reading_of(
              reading,
              times_alongside(controls[k].times, history.times),
              shift.before,
              shift.after,
              crosses_move(shift, history.shifts, evidence_for(history, histories)),
            )
        }))
  }
}
