// Finds where a benchmark was back from each of its regressions.
import ./options { MinSize }
import ./shifts { Shift }
import ./stretches { Stretch, change }

// Returns the shifts, with the build where each regression was fixed, if it was.
pub fn mark_fixes(shifts: [Shift], stretches: [Stretch], min_size: MinSize) -> List<Shift> {
  shifts.map(shift => {
    fixed_at = if shift.is_regression() { find_fix(shift, stretches, min_size) } else { none }
    Shift { ..shift, fixed_at }
  })
}

fn find_fix(shift: Shift, stretches: [Stretch], min_size: MinSize) -> Size? {
  later = stretches.partition_point(stretch => stretch.start <= shift.after.start)
  for to in later..stretches.size {
    if is_back(shift.before, stretches[to], min_size) { return stretches[to].start }
  }

  none
}

fn is_back(before: Stretch, stretch: Stretch, min_size: MinSize) -> Bool {
  stretch.median <= before.median or change(before, stretch) < min_size
}
