// Describes the shifts in one benchmark.
import ./moves { MinSize, Move, change, find_moves }
import ./onset
import ./series { Series }
import ./stretches { Stretch, threshold }

// A lasting change in one benchmark's time.
pub data Shift {
  benchmark: Text,
  // The likeliest build to be the first that left the old level.
  began: Size,
  // The change came in builds earliest..=latest, allowing for noise and for builds that weren't
  // measured. If the shift is gradual, they span all of its steps.
  earliest: Size,
  latest: Size,
  // Whether it came in several steps, each smaller than the minimum size.
  is_gradual: Bool,
  before: Stretch,
  after: Stretch,
  // The change in the median, as a fraction: 0.1 is 10% slower, and -0.1 is 10% less time.
  size: F64,
}

// The shift goes from one of these stretches to a later one, and has the size of the change in
// their medians, which is at least `min_size`.
pub spec fn is_between(shift: Shift, stretches: [Stretch], min_size: F64) -> Bool {
  stretches.size > 1
    and stretches.any(stretch => identical(stretch, shift.before))
    and stretches.any(stretch => identical(stretch, shift.after))
    and shift.began == shift.before.end
    and identical(shift.size, (shift.after.median - shift.before.median) / shift.before.median)
    and shift.size.abs() >= min_size
}

// Wherever a stretch's median differs from the one before by at least `min_size`, there's a shift.
pub spec fn has_every_step(shifts: [Shift], stretches: [Stretch], min_size: F64) -> Bool {
  every i in 1..stretches.size {
    (before, after) = (stretches[i - 1], stretches[i])
    if ((after.median - before.median) / before.median).abs() >= min_size {
      shifts.any(shift => identical(shift.before, before) and identical(shift.after, after))
    }
  }
}

// Returns the shifts between a series' stretches, oldest first.
pub fn find_shifts(
  name: Str,
  series: Series,
  stretches: [Stretch],
  min_size: MinSize,
) -> List<Shift> {
  claim every shift in result { is_between(shift, stretches, min_size) }
  claim has_every_step(result, stretches, min_size)

  find_moves(stretches, min_size, threshold(series))
    .map(move => { shift_of(name, series, stretches, move) })
}

fn shift_of(name: Str, series: Series, stretches: [Stretch], move: Move) -> Shift {
  (before, after) = (stretches[move.from], stretches[move.to])
  Shift {
    benchmark: name,
    began: before.end,
    earliest: onset.earliest(series, before, stretches[move.from + 1]),
    latest: onset.latest(series, stretches[move.to - 1], after),
    is_gradual: move.to - move.from > 1,
    before,
    after,
    size: change(before, after),
  }
}
