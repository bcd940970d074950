// Works out how far the noise could have misplaced the border between two stretches.
import ./noise { misfit }
import ./series { Series }
import ./stretches { Stretch }

// A border is plausible if it adds no more than this to the squared errors, in units of the noise.
// That makes about a 99% confidence interval for a change point (Siegmund, 1988). It has to be less
// than noise.worst_misfit, or not even a clean step could be pinned to one build.
const plausible_misfit = 10.6

// Returns the earliest build that could be the first at the later stretch's level.
pub fn earliest(series: Series, before: Stretch, after: Stretch) -> Size {
  // A stretch keeps at least one of its builds.
  doubtful = series.logs_in(before.start, before.end)[1..].reversed()
  first_new = series.position(after.start) - reach(doubtful, before, after)

  // The change may have come in any build since the last one that was measured.
  series.builds[first_new - 1] + 1
}

// Returns the latest build that could be the first at the later stretch's level.
pub fn latest(series: Series, before: Stretch, after: Stretch) -> Size {
  logs = series.logs_in(after.start, after.end)
  series.builds[series.position(after.start) + reach(logs[..logs.size - 1], after, before)]
}

// Counts how many of a stretch's builds, going away from the border, could belong to the other one.
fn reach(logs: [F64], own: Stretch, other: Stretch) -> Size {
  noise = max(own.noise, other.noise)
  (here, there) = (own.median.ln(), other.median.ln())
  var added = 0.0, count = 0
  for i, log in logs {
    added += misfit(log - there, noise) - misfit(log - here, noise)
    if added <= plausible_misfit { count = i + 1 }
  }

  count
}
