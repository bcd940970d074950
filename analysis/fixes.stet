// Finds where a benchmark was back from each of its regressions.
//
// A faster machine can take the benchmark back while the code is as slow as ever. That's no fix.
import ./blame { Change, judge }
import ./controls { as_change, level_during }
import ./jumps { Jump, is_small }
import ./noise { least_noise }
import ./options { MinSize }
import ./series { Estimate, Subject }
import ./shifts { Shift, is_between }
import ./stretches { Stretch, change, cover, cover_is_ordered, log_change }

// What the machine was like in each stretch.
type Machine {
  // How much it had added to the logarithm of the benchmark's time, since the first stretch.
  added: List<F64>,
  // Each control's level, in just the stretches for which it has been needed.
  levels: Map<Size, List<Estimate?>> = Map(),
}

// The stretch comes after the shift's own. Its median is no higher than the one before the shift,
// or is higher by less than `min_size`.
spec fn is_back_from(shift: Shift, stretch: Stretch, min_size: F64) -> Bool {
  (was, now) = (shift.before.median, stretch.median)
  stretch.start > shift.after.start and (now <= was or (now - was) / was < min_size)
}

// Only a slowdown that isn't the environment's has a fix, which is at the start of a stretch that's
// back.
pub spec fn is_sound_fix(fix: Size?, shift: Shift, stretches: [Stretch], min_size: F64) -> Bool {
  build = fix else return true
  shift.size > 0.0
    and shift.cause is not :environment
    and stretches.any(stretch => stretch.start == build and is_back_from(shift, stretch, min_size))
}

// The shift is such a slowdown, and the stretch is back, but it wasn't fixed by then.
pub spec fn passes_over(fix: Size?, shift: Shift, stretch: Stretch, min_size: F64) -> Bool {
  shift.size > 0.0
    and shift.cause is not :environment
    and is_back_from(shift, stretch, min_size)
    and (fix is not some(build) or stretch.start < build)
}

pub spec fn is_moved(step: Int, jumps: [Jump?], creeps: [Shift], stretches: [Stretch]) -> Bool {
  0 <= step < min(jumps.size, stretches.size)
    and (jumps[step] is not none
      or creeps.any(creep => creep.began <= stretches[step].start <= creep.after.start))
}

// A stretch is only passed over if there's been a jump or a creep since the shift began.
pub spec fn is_first_fix(
  fix: Size?,
  shift: Shift,
  stretches: [Stretch],
  jumps: [Jump?],
  creeps: [Shift],
  min_size: F64,
) -> Bool {
  every to, stretch in stretches {
    if passes_over(fix, shift, stretch, min_size) {
      any step in 1..=to {
        shift.began <= stretches[step].start and is_moved(step, jumps, creeps, stretches)
      }
    }
  }
}

// The amounts only change at a jump or in a creep.
spec fn follows_moves(added: [F64], jumps: [Jump?], creeps: [Shift], stretches: [Stretch]) -> Bool {
  every to in 0..added.size {
    every from in 0..to {
      identical(added[from], added[to])
        or any step in from + 1..=to { is_moved(step, jumps, creeps, stretches) }
    }
  }
}

// The lists are the same, apart from any fixes.
pub spec fn differ_by_fixes(marked: [Shift], shifts: [Shift]) -> Bool {
  marked.size == shifts.size and every i, shift in marked {
    identical(shift, Shift { ..shifts[i], fixed_at: shift.fixed_at })
  }
}

// Returns the shifts, with the build where each regression was fixed, if it was. `jumps` has an
// item for the step into each stretch, and `creeps` has the machine's slower changes.
pub fn mark_fixes(
  shifts: [Shift],
  stretches: [Stretch],
  jumps: [Jump?],
  creeps: [Shift],
  controls: [Subject],
  min_size: MinSize,
) -> List<Shift> {
  proved require cover(stretches, stretches.last()?.end else 0)
  proved require shifts.all(shift => is_between(shift, stretches, min_size))
  claim differ_by_fixes(result, shifts)
  claim every shift in result {
    is_sound_fix(shift.fixed_at, shift, stretches, min_size)
      and is_first_fix(shift.fixed_at, shift, stretches, jumps, creeps, min_size)
  }

  var machine = Machine { added: added_by(jumps, creeps, stretches) }, marked = List<Shift>()
  for done, shift in shifts {
    invariant machine.added.size == stretches.size
      and follows_moves(machine.added, jumps, creeps, stretches)
    invariant differ_by_fixes(marked, shifts[..done])
    invariant every earlier in marked {
      is_sound_fix(earlier.fixed_at, earlier, stretches, min_size)
        and is_first_fix(earlier.fixed_at, earlier, stretches, jumps, creeps, min_size)
    }

    marked.push(Shift {
      ..shift,
      fixed_at: find_fix(shift, stretches, edit machine, controls, min_size),
    })
  }

  marked
}

fn find_fix(
  shift: Shift,
  stretches: [Stretch],
  edit machine: Machine,
  controls: [Subject],
  min_size: MinSize,
) -> Size? {
  proved require cover(stretches, stretches.last()?.end else 0)
  proved require is_between(shift, stretches, min_size) and machine.added.size == stretches.size
  claim identical(machine.added, old machine.added)
  claim is_sound_fix(result, shift, stretches, min_size)
  claim every to, stretch in stretches {
    if passes_over(result, shift, stretch, min_size) {
      any from in 0..to {
        stretches[from].end == shift.began and not identical(machine.added[from], machine.added[to])
      }
    }
  }

  proof cover_is_ordered(stretches)
  if not shift.is_regression() { return none }
  from = stretches.partition_point(stretch => stretch.start < shift.before.start)
  later = stretches.partition_point(stretch => stretch.start <= shift.after.start)
  prove from < later and identical(stretches[from], shift.before)
  prove every i, stretch in stretches { (stretch.start <= shift.after.start) == (i < later) }
  for to in later..stretches.size {
    if is_back(shift.before, stretches[to], min_size)
        and not machine.hides_regression(from, to, stretches, controls, min_size) {
      return stretches[to].start
    }
  }

  none
}

fn is_back(before: Stretch, stretch: Stretch, min_size: MinSize) -> Bool {
  stretch.median <= before.median or change(before, stretch) < min_size
}

fn added_by(jumps: [Jump?], creeps: [Shift], stretches: [Stretch]) -> List<F64> {
  proved require stretches.size > 0
  claim result.size == stretches.size and follows_moves(result, jumps, creeps, stretches)

  // `settled` is the latest stretch that isn't partway through a jump.
  var added: List<F64> = [0.0], settled = 0
  for step in 1..stretches.size {
    invariant added.size == step and follows_moves(added, jumps, creeps, stretches)

    whole = added[step - 1] + log_change(stretches[step - 1], stretches[step]).value
    is_creep = creeps.any(creep => creep.began <= stretches[step].start <= creep.after.start)
    added.push(
      if is_creep {
        whole
      } else {
        match jumps[step] {
          none => added[step - 1]
          some(:midway) => whole
          some(:by(moved)) => added[settled] + moved.value
          some(:back_to(stretch)) => added[stretch]
        }
      }
    )

    if jumps[step] is not some(:midway) { settled = step }
  }

  added
}

// Whether stretch `to` is only back at the level of `from` because the machine got faster.
fn Machine.hides_regression(
  edit self,
  from: Size,
  to: Size,
  stretches: [Stretch],
  controls: [Subject],
  min_size: MinSize,
) -> Bool {
  claim identical(@added, old @added)
  claim if result { not identical(@added[from], @added[to]) }

  moved = @added[to] - @added[from]
  if not (moved < 0.0) { return false }
  whole = log_change(stretches[from], stretches[to]).value
  if is_gone(whole - moved, min_size) { return false }

  // Those moves can overstate it. A slow spell's end is among them, but its start isn't if the
  // regression came with it. So the controls have the last word.
  for at in [from, to] {
    if not @levels.has(at) {
      @levels[at] = controls.map(control => level_during(control.series, stretches[at]))
    }
  }

  not most_show_fix(whole, moved, @levels[from], @levels[to], min_size)
}

// The benchmark changed by `whole` between those levels of the controls, and `moved` seems to be
// the machine's. A control shows a fix if it fell short of that, and going by it there's nothing
// left.
fn most_show_fix(
  whole: F64,
  moved: F64,
  before: [Estimate?],
  after: [Estimate?],
  min_size: MinSize,
) -> Bool {
  var lead = 0
  for k in 0..before.size {
    (some(from), some(to)) = (before[k], after[k]) else continue
    theirs = to.minus(from)
    verdict = judge(Change { size: moved.expm1(), error: 0.0 }, as_change(theirs), min_size)
    if verdict is :unclear { continue }
    lead += if verdict is not :matched and is_gone(whole - theirs.value, min_size) { 1 } else { -1 }
  }

  lead > 0
}

// Whether what's left of a regression, as a logarithm, is below the minimum size or just rounding.
fn is_gone(left: F64, min_size: MinSize) -> Bool { left <= least_noise or is_small(left, min_size) }
