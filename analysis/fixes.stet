// Finds where a benchmark was back from each of its regressions.
//
// A faster machine can take the benchmark back while the code is as slow as ever. That's no fix.
import ./blame { Change, judge }
import ./controls { as_change, level_during }
import ./jumps { Jump, is_small }
import ./noise { least_noise }
import ./options { MinSize }
import ./series { Estimate, Subject }
import ./shifts { Shift }
import ./stretches { Stretch, change, log_change }

// What the machine was like in each stretch.
type Machine {
  // How much it had added to the logarithm of the benchmark's time, since the first stretch.
  added: List<F64>,
  // Each control's level, in just the stretches for which it has been needed.
  levels: Map<Size, List<Estimate?>> = Map(),
}

// Returns the shifts, with the build where each regression was fixed, if it was. `jumps` has an
// item for the step into each stretch, and `creeps` has the machine's slower changes.
pub fn mark_fixes(
  shifts: [Shift],
  stretches: [Stretch],
  jumps: [Jump?],
  creeps: [Shift],
  controls: [Subject],
  min_size: MinSize,
) -> List<Shift> {
  var machine = Machine { added: added_by(jumps, creeps, stretches) }, marked = List<Shift>()
  for shift in shifts {
    marked.push(Shift {
      ..shift,
      fixed_at: find_fix(shift, stretches, edit machine, controls, min_size),
    })
  }

  marked
}

fn find_fix(
  shift: Shift,
  stretches: [Stretch],
  edit machine: Machine,
  controls: [Subject],
  min_size: MinSize,
) -> Size? {
  if not shift.is_regression() { return none }
  from = stretches.partition_point(stretch => stretch.start < shift.before.start)
  later = stretches.partition_point(stretch => stretch.start <= shift.after.start)
  for to in later..stretches.size {
    if is_back(shift.before, stretches[to], min_size)
        and not machine.hides_regression(from, to, stretches, controls, min_size) {
      return stretches[to].start
    }
  }

  none
}

fn is_back(before: Stretch, stretch: Stretch, min_size: MinSize) -> Bool {
  stretch.median <= before.median or change(before, stretch) < min_size
}

fn added_by(jumps: [Jump?], creeps: [Shift], stretches: [Stretch]) -> List<F64> {
  // `settled` is the latest stretch that isn't partway through a jump.
  var added: List<F64> = [0.0], settled = 0
  for step in 1..stretches.size {
    whole = added[step - 1] + log_change(stretches[step - 1], stretches[step]).value
    is_creep = creeps.any(creep => creep.began <= stretches[step].start <= creep.after.start)
    added.push(
      if is_creep {
        whole
      } else {
        match jumps[step] {
          none => added[step - 1]
          some(:midway) => whole
          some(:by(moved)) => added[settled] + moved.value
          some(:back_to(stretch)) => added[stretch]
        }
      }
    )

    if jumps[step] is not some(:midway) { settled = step }
  }

  added
}

// Whether stretch `to` is only back at the level of `from` because the machine got faster.
fn Machine.hides_regression(
  edit self,
  from: Size,
  to: Size,
  stretches: [Stretch],
  controls: [Subject],
  min_size: MinSize,
) -> Bool {
  moved = @added[to] - @added[from]
  if not (moved < 0.0) { return false }
  whole = log_change(stretches[from], stretches[to]).value
  if is_gone(whole - moved, min_size) { return false }

  // Those moves can overstate it. A slow spell's end is among them, but its start isn't if the
  // regression came with it. So the controls have the last word.
  for at in [from, to] {
    if not @levels.has(at) {
      @levels[at] = controls.map(control => level_during(control.series, stretches[at]))
    }
  }

  not most_show_fix(whole, moved, @levels[from], @levels[to], min_size)
}

// The benchmark changed by `whole` between those levels of the controls, and `moved` seems to be
// the machine's. A control shows a fix if it fell short of that, and going by it there's nothing
// left.
fn most_show_fix(
  whole: F64,
  moved: F64,
  before: [Estimate?],
  after: [Estimate?],
  min_size: MinSize,
) -> Bool {
  var lead = 0
  for k in 0..before.size {
    (some(from), some(to)) = (before[k], after[k]) else continue
    theirs = to.minus(from)
    verdict = judge(Change { size: moved.expm1(), error: 0.0 }, as_change(theirs), min_size)
    if verdict is :unclear { continue }
    lead += if verdict is not :matched and is_gone(whole - theirs.value, min_size) { 1 } else { -1 }
  }

  lead > 0
}

// Whether what's left of a regression, as a logarithm, is below the minimum size or just rounding.
fn is_gone(left: F64, min_size: MinSize) -> Bool { left <= least_noise or is_small(left, min_size) }
