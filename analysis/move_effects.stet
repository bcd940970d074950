// Measures the effect that each of the machine's moves had on a benchmark.
//
// A move's step goes from one stretch's median to the next, so it also takes in any slope within
// them, and any small step that the code made at the same time. Those belong to a gradual shift.
// But a benchmark may feel the machine more or less than the controls do. So a move is measured in
// the benchmark's own times, and the controls' move is only used where something bears it out.
import ./blame { Cause, Reading }
import ./controls { border_change, is_change_in, is_within }
import ./estimates { Estimate, clear_errors }
import ./moves { Move, are_runs, is_change_across }
import ./options { MinSize, Options }
import ./series { Series, Time }
import ./stats
import ./stretches { Stretch, cover, log_change }

// A step that's hidden in a move is at most this many times the size of one beside it.
const max_step_ratio = 2.0

// What's left out of a gradual shift, at one of a move's steps.
pub type MoveEffect =
  // The machine went to a new speed, which moved the benchmark by this much.
  | by(Estimate)
  // It's back at the speed that it had in this stretch, so the moves since then cancel out.
  | back_to(Size)
  // It's on its way, and the last step of its move has the effect for all of them.
  | midway

// How far the benchmark and the controls went across a move, in logarithms.
data Measured { own: Estimate, controls: F64 }

// An effect that isn't undone is the benchmark's own change across a run of steps that ends with
// it, apart from any part that's below the minimum size. One that's undone goes back to just before
// an earlier move.
pub spec fn are_effects_in(
  effects: [MoveEffect?],
  times: [Time?],
  stretches: [Stretch],
  min_size: F64,
) -> Bool {
  effects.size == stretches.size and every step, effect in effects {
    match effect {
      none | some(:midway) => true
      some(:back_to(stretch)) => stretch + 1 < step and effects[stretch + 1] is not none
      some(:by(moved)) => any move: Move {
        move.to == step
          and (every inner in move.from + 1..step { effects[inner] is not none })
          and is_own_change(moved.value, move, times, stretches, min_size)
      }
    }
  }
}

spec fn is_own_change(
  log: F64,
  move: Move,
  times: [Time?],
  stretches: [Stretch],
  min_size: F64,
) -> Bool {
  opaque
  any own: F64 {
    is_change_across(move, times, stretches, own)
      and (identical(log, own) or (own - log).expm1().abs() < min_size)
  }
}

// Returns an item for each step, where step i is the one into stretch i. There's an effect just
// where there's a move. `cause_of(i)` is the cause of step i, unless that's in a move or is a
// sudden shift.
pub fn measure_effects(
  series: Series,
  stretches: [Stretch],
  moves: [Move?],
  options: Options,
  cause_of: fn(Size) -> Cause?,
) -> List<MoveEffect?> {
  proved require moves.size == stretches.size and are_runs(moves)
  claim result.size == stretches.size
  claim every step, effect in result { (effect is none) == (moves[step] is none) }
  claim if cover(stretches, series.times.size) {
    are_effects_in(result, series.times, stretches, options.min_size)
  }

  measured = List.filled_by(stretches.size, step => {
    move = try moves[step]
    if step < move.to { return none }
    before = move.before(stretches[move.from])
    after = move.after(stretches[move.to])
    some(measure(series, before, after, move.readings, options))
  })

  prove every step, found in measured {
    found is not some(change)
      or (moves[step] is some(move)
        and move.to == step
        and (not cover(stretches, series.times.size)
          or is_change_across(move, series.times, stretches, change.own.value)))
  }

  (returns, lasting) = find_returns(measured, options.min_size)
  effects = List.filled_by(stretches.size, step => {
    move = try moves[step]
    change = measured[step] else return some(MoveEffect.midway)
    if returns[step] is some(undone) {
      some(
        MoveEffect.back_to(moves[undone]?.from else panic("a step that was measured is in a move"))
      )
    } else if lasting.has(step)
        and change.hides_step(step, stretches, options.min_size, cause_of, step - move.from) {
      some(MoveEffect.by(Estimate { ..change.own, value: change.controls }))
    } else {
      some(MoveEffect.by(change.own))
    }
  })

  prove every step, effect in effects {
    effect is not some(:by(moved))
      or (moves[step] is some(move)
        and move.to == step
        and (not cover(stretches, series.times.size)
          or is_own_change(moved.value, move, series.times, stretches, options.min_size)))
  }

  effects
}

fn measure(
  series: Series,
  before: Stretch,
  after: Stretch,
  readings: [Reading],
  options: Options,
) -> Measured {
  claim if is_within(series.times, before, after) {
    is_change_in(series.times, before, after, result.own.value)
  }

  own = border_change(series, before, after, options.min_builds)
    else panic("a move has three measured builds on each side")

  // A control's own move has no readings.
  sizes =
    readings.filter_map(reading => if reading.verdict is :matched { reading.size } else { none })
  Measured { own, controls: if sizes.is_empty() { own.value } else { stats.median(sizes).log1p() } }
}

// Returns the step of the earliest move that each step undoes, if any, and the steps of the moves
// that are never undone.
fn find_returns(moves: [Measured?], min_size: MinSize) -> (List<Size?>, List<Size>) {
  claim result.0.size == moves.size and every step, back in result.0 {
    back is not some(undone) or (undone < step and moves[undone] is not none)
  }

  var returns = List<Size?>.filled(moves.size, none)
  var steps = List<Size>(), standing = List<Measured>()
  for step, measured in moves {
    invariant every earlier in steps { earlier < step and moves[earlier] is not none }

    move = measured else continue
    if move.undoes(standing, min_size) is some(first) {
      returns[step] = steps[first]
      steps.truncate(first)
      standing.truncate(first)
    } else {
      steps.push(step)
      standing.push(move)
    }
  }

  (returns, steps)
}

// If this move undoes the last few of those, returns the position of the first of them. Either the
// controls are back where they were, and so any rest is the code's, or the benchmark is back and
// the controls nearly are.
fn Measured.undoes(self, earlier: [Measured], min_size: MinSize) -> Size? {
  var own = @own.value, controls = @controls
  for i, first in reverse earlier {
    own += first.own.value
    controls += first.controls

    // What's let off here stays in a gradual shift, so it has to be well short of one.
    tolerance = min(clear_errors * first.own.error.hypot(@own.error), min_size / 2.0)
    if controls.abs() <= tolerance or (own.abs() <= tolerance and is_small(controls, min_size)) {
      return i
    }
  }

  none
}

// Whether what the controls leave over is one of a run of the code's small steps. It has to be like
// such a step beside it, and the machine can't be creeping there too. The move took that many
// `steps`, and `step` is the last.
fn Measured.hides_step(
  self,
  step: Size,
  stretches: [Stretch],
  min_size: MinSize,
  cause_of: fn(Size) -> Cause?,
  steps: Size = 1,
) -> Bool {
  claim if result { (@own.value - @controls).expm1().abs() < min_size }

  left_over = @own.value - @controls
  if left_over.abs() <= clear_errors * @own.error or not is_small(left_over, min_size) {
    return false
  }

  beside = [step - steps, step + 1].filter(other => 0 < other < stretches.size)
  beside.all(other => cause_of(other) != :environment) and beside.any(other => {
    ratio = left_over / log_change(stretches[other - 1], stretches[other]).value
    0.0 < ratio <= max_step_ratio and cause_of(other) == :code
  })
}

pub fn is_small(log: F64, min_size: MinSize) -> Bool { log.expm1().abs() < min_size }
