// What's claimed of every report says more where the controls never move.
part of benchshift

// The benchmark isn't a control, and no control ever moves. If it has a yardstick, that's once
// they're divided by it.
pub spec fn has_steady_controls(history: History, histories: [History]) -> Bool {
  controls = controls_in(histories)
  not history.is_control and every control in controls {
    if history.yardstick is none {
      never_moves(control.times)
    } else {
      every unit in controls {
        history.yardstick != unit.name or keeps_ratio(control.times, unit.times)
      }
    }
  }
}

// Each shift's size is the change between its two medians, no control is said to have changed, and
// a regression is fixed by the first stretch whose median is back.
pub spec fn goes_by_medians(history: History, options: Options) -> Bool {
  every shift in history.shifts {
    identical(shift.size, (shift.after.median - shift.before.median) / shift.before.median)
      and shift.cause is not :environment
      and shift.controls.all(reading => is_still(reading))
      and is_plain_fix(shift.fixed_at, shift, history.stretches, options.min_size)
  }
}

pub proof fn leaves_nothing_out(
  history: History,
  histories: [History],
  builds: Int,
  options: Options,
) {
  spec controls = controls_in(histories)

  require is_based_on(history, histories, options), is_explained(history, controls.size)
  require is_divided(judged(history), builds, options), is_flagged(history, options)

  claim if has_steady_controls(history, histories) { goes_by_medians(history, options) }

  if has_steady_controls(history, histories) and not history.shifts.is_empty() {
    if history.yardstick is none {
      spec seen = evidence_for(history, histories)
      prove every control in histories.filter(other => other.is_control) {
        never_moves(control.times)
      }

      prove are_steady(seen.controls)
      prove every shift in history.shifts { is_read_in(shift, history.shifts, seen) }
      needs_just_medians(history, seen, options)
    } else {
      prove every unit in controls {
        if is_against(history, unit, controls, options) {
          goes_by_medians(judged(history), options)
        }
      } by {
        prove every divided: Divided {
          if is_read_against(judged(history), divided, controls, unit, options) {
            goes_by_medians(judged(history), options)
          }
        } by {
          divides_to_medians(judged(history), divided, controls, unit, builds, options)
        }
      }
    }
  }
}

proof fn divides_to_medians(
  history: History,
  divided: Divided,
  controls: [Run],
  unit: Run,
  builds: Int,
  options: Options,
) {
  require is_read_against(history, divided, controls, unit, options)
  require not history.is_control, controls.all(control => keeps_ratio(control.times, unit.times))
  require is_explained(history, controls.size), is_flagged(history, options)
  require is_divided(history, builds, options), unit.times.size == builds
  claim goes_by_medians(history, options)

  spec seen = evidence_of(history, divided.controls)
  prove every control in divided.controls {
    never_moves(control.series.times) and control.series.times.size == builds
  }

  prove every shift in history.shifts {
    shift.before.start <= shift.before.end <= builds
      and shift.after.start <= shift.after.end <= builds
  }

  prove every shift in history.shifts { is_read_in(shift, history.shifts, seen) }
  needs_just_medians(history, seen, options)
}

proof fn needs_just_medians(history: History, seen: Evidence, options: Options) {
  require not history.is_control, not seen.is_control, identical(seen.stretches, history.stretches)
  require are_steady(seen.controls)
  require is_explained(history, seen.controls.size), is_measured_from(history, seen, options)
  require every shift in history.shifts { is_read_in(shift, history.shifts, seen) }
  claim goes_by_medians(history, options)

  crosses_no_move(history.shifts, seen)
}

// A proof's lists have no limit, so this says that they're short enough to have medians.
spec fn are_steady(controls: [[Time?]]) -> Bool {
  controls.all(times => times.size <= Size.max_items() and never_moves(times))
}

// A reading shows no change, if it shows anything.
spec fn is_still(reading: Reading) -> Bool {
  reading.size is not some(size) or not (size < 0.0 or size > 0.0)
}

// The shift has a reading of each of the controls in the evidence.
spec fn is_read_in(shift: Shift, shifts: [Shift], seen: Evidence) -> Bool {
  shift.controls.size == seen.controls.size and every k, reading in shift.controls {
    is_reading_of(
      reading,
      seen.controls[k],
      shift.before,
      shift.after,
      crosses_move(shift, shifts, seen),
    )
  }
}

// Controls that never move show no move of the machine's, so nothing is left out of any shift.
proof fn crosses_no_move(shifts: [Shift], seen: Evidence) {
  require not seen.is_control and are_steady(seen.controls)
  require every shift in shifts {
    is_attributed(shift, false, seen.controls.size) and is_read_in(shift, shifts, seen)
  }

  claim every shift in shifts {
    not crosses_move(shift, shifts, seen)
      and shift.cause is not :environment
      and shift.controls.all(reading => is_still(reading))
  }

  // A sudden shift leaves nothing out, so none is the environment's. Then nor is any step.
  prove every shift in shifts {
    crosses_move(shift, shifts, seen)
      or (shift.cause is not :environment and shift.controls.all(reading => is_still(reading)))
  } by {
    is_not_excused(shift, seen.controls)
  }

  prove every step in 0..seen.stretches.size {
    not is_followed(step, seen.times, seen.stretches, seen.controls)
  } by {
    follow_nothing(step, seen.times, seen.stretches, seen.controls)
  }
}

proof fn is_not_excused(shift: Shift, controls: [[Time?]]) {
  require are_steady(controls) and is_attributed(shift, false, controls.size)

  spec is_plain = every k, reading in shift.controls {
    k < controls.size and is_reading_of(reading, controls[k], shift.before, shift.after, false)
  }

  claim if is_plain {
    shift.cause is not :environment and shift.controls.all(reading => is_still(reading))
  }

  if is_plain {
    prove every k, reading in shift.controls { is_still(reading) } by {
      reads_no_change(reading, controls[k], shift.before, shift.after)
    }
  }
}

proof fn reads_no_change(reading: Reading, times: [Time?], before: Stretch, after: Stretch) {
  require times.size <= Size.max_items(), never_moves(times)
  require is_reading_of(reading, times, before, after, false)
  claim is_still(reading)

  never_changes(times)
  if reading.size is some(size) {
    prove every first: Stretch {
      every last: Stretch {
        if is_size_in(size, times, first, last) { is_still(reading) }
      }
    } by {
      prove every log: F64 {
        if is_change_in(times, first, last, log) and identical(size, log.expm1()) {
          is_still(reading)
        }
      } by {
        is_no_change(log)
      }
    }
  }
}

proof fn is_no_change(log: F64) {
  claim log < 0.0 or log > 0.0 or not (log.expm1() < 0.0 or log.expm1() > 0.0)
}
