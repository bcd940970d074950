// A shift, as callers see it. search.stet finds them.
import ./blame { Cause, Reading }
import ./onset { Suspects }
import ./stretches { Stretch }
import ./yardsticks { YardstickChange }

// A lasting change in one benchmark's time.
pub data Shift {
  benchmark: Text,
  // The first build that was seen to have left the old level.
  began: Size,
  // The change came in builds earliest..=latest, allowing for noise and for builds that weren't
  // measured. If the shift is gradual, they span all of its steps.
  earliest: Size,
  latest: Size,
  // Whether it came as a slope, or in several steps that were each below the minimum size.
  is_gradual: Bool,
  before: Stretch,
  after: Stretch,
  // The change in the median, as a fraction: 0.1 is 10% slower, and -0.1 is 10% less time. A
  // gradual shift leaves out the machine's quick moves, here and in its controls' changes. If it's
  // made of those moves, it leaves out the other steps between them.
  size: F64,
  cause: Cause,
  // How each control moved at the same time. This is empty if the benchmark is itself a control.
  controls: List<Reading>,
  // If the benchmark has a yardstick, all of the above is about times that were divided by it, so
  // it's among the controls as one that didn't move. This is what it did itself.
  yardstick: YardstickChange? = none,
  // If it's a regression that has been fixed, the first build in which the benchmark was back.
  fixed_at: Size? = none,
}

internal fn Shift.suspects(self) -> Suspects { Suspects { earliest: @earliest, latest: @latest } }

// Whether it's a slowdown that the environment doesn't explain, even one that has been fixed.
pub fn Shift.is_regression(self) -> Bool { @size > 0.0 and @cause is not :environment }
