// Finds where a benchmark was back from each of its regressions.
//
// A faster machine can take the benchmark back while the code is as slow as ever, and a slower one
// can keep it up after a revert. So the machine's change is left out. That's only an estimate, and
// could make some stretch seem to be back, so the code also has to have got clearly faster.
import ./felt { Felt, follow }
import ./noise { least_noise }
import ./options { MinSize }
import ./series { Series, Subject, never_moves }
import ./shifts { Shift }
import ./slowest { Slowest }
import ./stretches { Stretch, change, cover }
import ../proofs/ranges { cover_is_ordered }
import ../proofs/shift_terms { is_between }

// The stretch comes after the shift's own. Its median is no higher than the one before the shift,
// or is higher by less than `min_size`.
spec fn is_back_from(shift: Shift, stretch: Stretch, min_size: F64) -> Bool {
  (was, now) = (shift.before.median, stretch.median)
  stretch.start > shift.after.start and (now <= was or (now - was) / was < min_size)
}

// Only a slowdown that isn't the environment's has a fix, which is at the start of a later stretch.
// By then, some stretch since the shift has been back, or faster than the one before it.
pub spec fn is_sound_fix(fix: Size?, shift: Shift, stretches: [Stretch], min_size: F64) -> Bool {
  build = fix else return true
  shift.size > 0.0
    and shift.cause is not :environment
    and stretches.any(stretch => stretch.start == build)
    and any step in 1..stretches.size {
      shift.after.start < stretches[step].start <= build
        and (stretches[step].median < stretches[step - 1].median
          or is_back_from(shift, stretches[step], min_size))
    }
}

// A slowdown that isn't the environment's is fixed by the first stretch whose median is back.
pub spec fn is_plain_fix(fix: Size?, shift: Shift, stretches: [Stretch], min_size: F64) -> Bool {
  if not (shift.size > 0.0 and shift.cause is not :environment) { return fix is none }
  (every stretch in stretches {
    if is_back_from(shift, stretch, min_size) { fix is some(build) and build <= stretch.start }
  })
    and (fix is not some(build)
      or stretches.any(
        stretch => stretch.start == build and is_back_from(shift, stretch, min_size)
      ))
}

// The lists are the same, apart from any fixes.
pub spec fn differ_by_fixes(marked: [Shift], shifts: [Shift]) -> Bool {
  marked.size == shifts.size and every i, shift in marked {
    identical(shift, Shift { ..shifts[i], fixed_at: shift.fixed_at })
  }
}

// Returns the shifts, with the build where each regression was fixed, if it was.
pub fn mark_fixes(
  shifts: [Shift],
  series: Series,
  stretches: [Stretch],
  controls: [Subject],
  min_size: MinSize,
) -> List<Shift> {
  proved require cover(stretches, series.times.size)
  proved require shifts.all(shift => is_between(shift, stretches, min_size))
  claim differ_by_fixes(result, shifts)
  claim every shift in result { is_sound_fix(shift.fixed_at, shift, stretches, min_size) }
  claim if controls.all(control => never_moves(control.series.times)) {
    every shift in result { is_plain_fix(shift.fixed_at, shift, stretches, min_size) }
  }

  // Following the controls takes time, so it's only done if some stretch could be a fix.
  may_fix = shifts.any(shift => first_candidate(shift, stretches, min_size) is not none)
  machine: List<Felt> = if may_fix {
    controls.filter_map(control => follow(control.series, series, stretches, min_size))
  } else {
    []
  }

  shifts.map(shift => Shift { ..shift, fixed_at: find_fix(shift, stretches, machine, min_size) })
}

// Returns the first stretch that could fix the shift. However slow the machine seems to get, the
// code can't be seen to be back until the benchmark has got faster.
fn first_candidate(shift: Shift, stretches: [Stretch], min_size: MinSize) -> Size? {
  proved require cover(stretches, stretches.last()?.end else 0)
    and is_between(shift, stretches, min_size)
  claim if result is some(to) {
    shift.is_regression()
      and 0 < to < stretches.size
      and stretches[to].start > shift.after.start
      and (stretches[to].median < stretches[to - 1].median
        or is_back_from(shift, stretches[to], min_size))
  }

  claim every i, stretch in stretches {
    if shift.is_regression() and is_back_from(shift, stretch, min_size) {
      result is some(to) and to <= i
    }
  }

  proof cover_is_ordered(stretches)
  if not shift.is_regression() { return none }
  later = stretches.partition_point(stretch => stretch.start <= shift.after.start)
  prove every i, stretch in stretches { (stretch.start <= shift.after.start) == (i < later) }
  for to in later..stretches.size {
    if stretches[to].median < stretches[to - 1].median
        or is_back(shift.before, stretches[to], 0.0, min_size) {
      return to
    }
  }

  none
}

fn find_fix(shift: Shift, stretches: [Stretch], machine: [Felt], min_size: MinSize) -> Size? {
  proved require cover(stretches, stretches.last()?.end else 0)
    and is_between(shift, stretches, min_size)
  claim is_sound_fix(result, shift, stretches, min_size)
  claim if machine.all(felt => felt.is_still()) { is_plain_fix(result, shift, stretches, min_size) }

  proof cover_is_ordered(stretches)
  start = try first_candidate(shift, stretches, min_size)
  from = stretches.partition_point(stretch => stretch.start < shift.before.start)
  since = stretches.partition_point(stretch => stretch.start < shift.after.start)
  var slowest = machine.map(felt => felt.slowest_since(since))
  for to in start..stretches.size {
    if is_code_back(from, to, stretches, machine, edit slowest, min_size) {
      return stretches[to].start
    }
  }

  none
}

// Most of the controls that can tell have to show that it's back, and that the code got faster on
// the way. If none can, the medians decide. But a control that's too noisy, or that missed one of
// the two stretches, may still have seen the machine get faster. `slowest` has an item for each.
fn is_code_back(
  from: Size,
  to: Size,
  stretches: [Stretch],
  machine: [Felt],
  edit slowest: [Slowest],
  min_size: MinSize,
) -> Bool {
  spec plain = is_back(stretches[from], stretches[to], 0.0, min_size)
  proved require from < stretches.size and to < stretches.size
  claim if machine.all(felt => felt.is_still()) { result == plain }

  var ayes = 0, noes = 0, is_doubted = false
  for k, felt in machine {
    moved = felt.change(from, to, min_size)
    can_tell = moved is not none and felt.has_seen(from) and felt.has_seen(to)
    agrees = is_back(stretches[from], stretches[to], moved else 0.0, min_size)
      and (felt.shows_way_back(from, to, edit slowest[k])
        or (not can_tell and felt.has_lone_fall(slowest[k].since, to)))
    if not can_tell {
      is_doubted = is_doubted or not agrees
    } else if agrees {
      ayes += 1
    } else {
      noes += 1
    }
  }

  if ayes + noes > 0 { return ayes > noes }
  not is_doubted and is_back(stretches[from], stretches[to], 0.0, min_size)
}

// Whether the stretch is back, once the machine's change is left out. That's a logarithm.
fn is_back(before: Stretch, stretch: Stretch, moved: F64, min_size: MinSize) -> Bool {
  if moved == 0.0 {
    return stretch.median <= before.median or change(before, stretch) < min_size
  }

  // Rounding mustn't decide whether the code is back exactly, or is up by just the minimum size.
  left = stretch.median.ln() - before.median.ln() - moved
  left <= least_noise or left + least_noise < min_size.log1p()
}
