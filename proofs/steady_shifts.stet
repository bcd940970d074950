// Controls that never move show no move of the machine's, so nothing is left out of any shift.
part of shift_terms

// A proof's lists have no limit, so this says that they're short enough to have medians.
pub spec fn are_steady(controls: [[Time?]]) -> Bool {
  controls.all(times => times.size <= Size.max_items() and never_moves(times))
}

// A reading shows no change, if it shows anything.
pub spec fn is_still(reading: Reading) -> Bool {
  reading.size is not some(size) or not (size < 0.0 or size > 0.0)
}

// The shift has a reading of each of the controls in the evidence.
pub spec fn is_read_in(shift: Shift, shifts: [Shift], seen: Evidence) -> Bool {
  shift.controls.size == seen.controls.size and every k, reading in shift.controls {
    is_reading_of(
      reading,
      seen.controls[k],
      shift.before,
      shift.after,
      crosses_move(shift, shifts, seen),
    )
  }
}

pub proof fn crosses_no_move(shifts: [Shift], seen: Evidence) {
  require not seen.is_control and are_steady(seen.controls)
  require every shift in shifts {
    is_attributed(shift, false, seen.controls.size) and is_read_in(shift, shifts, seen)
  }

  claim every shift in shifts {
    not crosses_move(shift, shifts, seen)
      and shift.cause is not :environment
      and shift.controls.all(reading => is_still(reading))
  }

  // A sudden shift leaves nothing out, so none is the environment's. Then nor is any step.
  prove every shift in shifts {
    crosses_move(shift, shifts, seen)
      or (shift.cause is not :environment and shift.controls.all(reading => is_still(reading)))
  } by {
    is_not_excused(shift, seen.controls)
  }

  prove every step in 0..seen.stretches.size {
    not is_followed(step, seen.times, seen.stretches, seen.controls)
  } by {
    follow_nothing(step, seen.times, seen.stretches, seen.controls)
  }
}

proof fn is_not_excused(shift: Shift, controls: [[Time?]]) {
  require are_steady(controls) and is_attributed(shift, false, controls.size)

  spec is_plain = every k, reading in shift.controls {
    k < controls.size and is_reading_of(reading, controls[k], shift.before, shift.after, false)
  }

  claim if is_plain {
    shift.cause is not :environment and shift.controls.all(reading => is_still(reading))
  }

  if is_plain {
    prove every k, reading in shift.controls { is_still(reading) } by {
      reads_no_change(reading, controls[k], shift.before, shift.after)
    }
  }
}

proof fn reads_no_change(reading: Reading, times: [Time?], before: Stretch, after: Stretch) {
  require times.size <= Size.max_items(), never_moves(times)
  require is_reading_of(reading, times, before, after, false)
  claim is_still(reading)

  never_changes(times)
  if reading.size is some(size) {
    prove every first: Stretch {
      every last: Stretch {
        if is_size_in(size, times, first, last) { is_still(reading) }
      }
    } by {
      prove every log: F64 {
        if is_change_in(times, first, last, log) and identical(size, log.expm1()) {
          is_still(reading)
        }
      } by {
        is_no_change(log)
      }
    }
  }
}

proof fn is_no_change(log: F64) {
  claim log < 0.0 or log > 0.0 or not (log.expm1() < 0.0 or log.expm1() > 0.0)
}
