// What the user can choose.
import ./warm_up { WarmUp }

// A fraction of the earlier time, so 0.05 is 5%.
pub type MinSize = F64 where 0.0 <= it <= F64.max_value()

// It takes three builds for a median to ignore an outlier.
pub type MinBuilds = Size where it >= 3

pub data Options {
  // The smallest shift to flag.
  min_size: MinSize = 0.05,
  // A new level has to hold for this many measured builds in a row.
  min_builds: MinBuilds = 3,
  warm_up: WarmUp = :automatic,
}
