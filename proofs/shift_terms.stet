// The terms in which the claims describe one benchmark's shifts.
part fixes_marked, shifts_apart

import ../analysis/blame { follows, most_match }
import ../analysis/controls { is_reading_of, is_within }
import ../analysis/course { size_without }
import ../analysis/fixes { differ_by_fixes, is_plain_fix }
import ../analysis/move_effects { MoveEffect, are_effects_in }
import ../analysis/moves { is_followed, times_of }
import ../analysis/series { Subject, Time, never_moves }
import ../analysis/shifts { Shift }
import ../analysis/stretches { Stretch, change }
import ../analysis/yardsticks { is_yardstick_change }

// The shift goes from one of these stretches to a later one, within the builds to suspect. Its
// size is at least `min_size`.
pub spec fn is_between(shift: Shift, stretches: [Stretch], min_size: F64) -> Bool {
  stretches.size > 1
    and stretches.any(stretch => identical(stretch, shift.before))
    and stretches.any(stretch => identical(stretch, shift.after))
    and shift.began == shift.before.end
    and shift.earliest <= shift.began <= shift.after.start <= shift.latest
    and shift.size.abs() >= min_size
}

// The shift has the subject's name, and the change in its yardstick if it has one.
pub spec fn is_of(shift: Shift, subject: Subject) -> Bool {
  shift.benchmark == subject.name
    and is_yardstick_change(shift.yardstick, subject, shift.before, shift.after)
}

// A shift's size is the change between its stretches' medians, unless it takes in a move of the
// machine's.
pub spec fn is_sized(shift: Shift, has_moves: Bool) -> Bool {
  identical(shift.size, (shift.after.median - shift.before.median) / shift.before.median)
    or has_moves
}

// What a benchmark's shifts were found from. `controls` has each control's times.
pub spec data Evidence {
  is_control: Bool,
  times: [Time?],
  stretches: [Stretch],
  controls: [[Time?]],
}

// The shift is gradual, and takes in a step that's the machine's.
pub spec fn crosses_move(shift: Shift, shifts: [Shift], seen: Evidence) -> Bool {
  shift.is_gradual and any step in 1..seen.stretches.size {
    takes_in(shift, seen.stretches[step - 1], seen.stretches[step])
      and is_machines(step, shifts, seen)
  }
}

// The step is one of the shifts that's sudden and the environment's, or else a control followed it.
pub spec fn is_machines(step: Int, shifts: [Shift], seen: Evidence) -> Bool {
  0 <= step < seen.stretches.size
    and (seen.is_control
      or is_followed(step, seen.times, seen.stretches, seen.controls)
      or shifts.any(shift => is_sudden_move(shift, seen.stretches[step])))
}

spec fn is_sudden_move(shift: Shift, into: Stretch) -> Bool {
  not shift.is_gradual and shift.cause is :environment and shift.began == into.start
}

// There's an effect at each of the shifts that's sudden and the environment's, and only at steps
// that are the machine's. Each gradual shift's size is the change in its medians with those effects
// left out, unless it's the environment's and adds up some of its steps.
pub spec fn leave_out_moves(shifts: [Shift], seen: Evidence, min_size: F64) -> Bool {
  opaque
  any effects: List<MoveEffect?> {
    are_effects_in(effects, seen.times, seen.stretches, min_size)
      and are_at_moves(effects, shifts, seen)
      and shifts.all(shift => {
        not shift.is_gradual
          or leaves_out(shift, effects, seen.stretches)
          or (shift.cause is :environment and adds_steps(shift, seen.stretches))
      })
  }
}

pub spec fn are_at_moves(effects: [MoveEffect?], shifts: [Shift], seen: Evidence) -> Bool {
  effects.size == seen.stretches.size and every step, effect in effects {
    if effect is none {
      not shifts.any(shift => is_sudden_move(shift, seen.stretches[step]))
    } else {
      is_machines(step, shifts, seen)
    }
  }
}

// The shift's size is the change in its medians, less the whole of any steps that it leaves out.
pub spec fn adds_steps(shift: Shift, stretches: [Stretch]) -> Bool {
  opaque
  identical(shift.size, change(shift.before, shift.after)) or any effects: List<MoveEffect?> {
    are_whole_steps(effects, stretches) and leaves_out(shift, effects, stretches)
  }
}

pub spec fn are_whole_steps(effects: [MoveEffect?], stretches: [Stretch]) -> Bool {
  effects.size == stretches.size and every step, effect in effects {
    effect is none
      or (step > 0
        and effect is some(:by(moved))
        and identical(moved.value, stretches[step].median.ln() - stretches[step - 1].median.ln()))
  }
}

pub spec fn leaves_out(shift: Shift, effects: [MoveEffect?], stretches: [Stretch]) -> Bool {
  any to in 0..stretches.size {
    identical(shift.after, stretches[to]) and any from in 0..to {
      identical(shift.before, stretches[from])
        and identical(shift.size, size_without(effects, stretches, from, to))
    }
  }
}

// The shifts are oldest first, and a sudden one is a single step. No step is in two of them, except
// where a gradual one runs across one that's the environment's.
pub spec fn are_apart(shifts: [Shift]) -> Bool {
  shifts.all(shift => shift.is_gradual or shift.before.end == shift.after.start)
    and every j in 0..shifts.size {
      every i in 0..j {
        shifts[i].began <= shifts[j].began and is_apart(shifts[i], shifts[j])
      }
    }
}

spec fn is_apart(a: Shift, b: Shift) -> Bool {
  a.after.start < b.before.end or b.after.start < a.before.end or can_cross(a, b) or can_cross(b, a)
}

spec fn can_cross(shift: Shift, other: Shift) -> Bool {
  shift.is_gradual and other.cause is :environment
}

// Wherever a stretch's median differs from the one before by at least `min_size`, a shift
// takes in that step.
pub spec fn has_every_step(shifts: [Shift], stretches: [Stretch], min_size: F64) -> Bool {
  every i in 1..stretches.size {
    (before, after) = (stretches[i - 1], stretches[i])
    if ((after.median - before.median) / before.median).abs() >= min_size {
      shifts.any(shift => takes_in(shift, before, after))
    }
  }
}

// The step from one stretch to another is within the shift.
pub spec fn takes_in(shift: Shift, before: Stretch, after: Stretch) -> Bool {
  shift.before.end <= before.end and after.start <= shift.after.start
}

// If no control ever moves, a regression is fixed by the first stretch whose median is back.
pub spec fn miss_no_fix(shifts: [Shift], seen: Evidence, min_size: F64) -> Bool {
  opaque
  if seen.controls.all(times => never_moves(times)) {
    every shift in shifts {
      is_plain_fix(shift.fixed_at, shift, seen.stretches, min_size)
    }
  }
}

// A control's own shift is the environment's. Any other is compared with every control, and is the
// environment's just when most of those that can tell match it. To match, a control has to have
// moved the same way by at least half as much.
pub spec fn is_attributed(shift: Shift, is_control: Bool, control_count: Int) -> Bool {
  if is_control { return shift.cause is :environment }
  shift.controls.size == control_count
    and (shift.cause is :environment) == most_match(shift.controls)
    and every reading in shift.controls {
      if reading.verdict is :matched { reading.size is some(size) and follows(size, shift.size) }
    }
}

// The shift has a reading of each control in turn, from its own stretches.
pub spec fn is_compared(shift: Shift, controls: [Subject], has_moves: Bool) -> Bool {
  shift.controls.size == controls.size and every k, control in controls {
    shift.controls[k].control == control.name
      and if is_within(control.series.times, shift.before, shift.after) {
        is_reading_of(shift.controls[k], control.series.times, shift.before, shift.after, has_moves)
      }
  }
}

pub spec fn evidence(subject: Subject, stretches: [Stretch], controls: [Subject]) -> Evidence {
  Evidence {
    is_control: subject.is_control,
    times: subject.series.times,
    stretches,
    controls: times_of(controls),
  }
}
