// Works out when the change between two neighboring stretches may really have come.
import ./noise { misfit }
import ./options { MinBuilds }
import ./series { Series }
import ./stretches { Stretch }

// A border is plausible if it adds no more than this to the squared errors, in units of the noise.
// That makes about a 99% confidence interval for a change point (Siegmund, 1988). It has to be less
// than noise.worst_misfit, or not even a clean step could be pinned to one build.
const plausible_misfit = 10.6

// A slope has to fit this much better than a step, and take at least this many builds on each side
// of the border. Noise alone often makes a step look a little rounded.
const slope_margin = 3.0
const least_slope = 3

// A change came in builds earliest..=latest.
pub data Suspects { earliest: Size, latest: Size }

// Whether two changes are at least `min_builds` apart, counting the series' measured builds.
pub fn Suspects.is_far_from(self, other: Suspects, series: Series, min_builds: MinBuilds) -> Bool {
  series.measured_in(min(@latest, other.latest), max(@earliest, other.earliest)) >= min_builds
}

pub fn suspects(series: Series, before: Stretch, after: Stretch) -> Suspects {
  Suspects { earliest: earliest(series, before, after), latest: latest(series, before, after) }
}

// Whether the change came all at once. A slope is cut into stretches too, but it fits the builds
// around the border better than a step does.
pub fn is_sudden(series: Series, before: Stretch, after: Stretch) -> Bool {
  slope_width(series, before, after) is none
}

// Returns the earliest build that could be the first to leave the earlier stretch's level.
pub fn earliest(series: Series, before: Stretch, after: Stretch) -> Size {
  claim result <= after.start

  // A stretch keeps at least one of its builds.
  doubtful = series.logs_in(before.start, before.end)[1..].reversed()
  builds = max(reach(doubtful, before, after), slope_reach(series, before, after))

  // The change may have come in any build since the last one that was measured.
  series.builds[series.position(after.start) - builds - 1] + 1
}

// Returns the latest build that could be the first at the later stretch's level.
pub fn latest(series: Series, before: Stretch, after: Stretch) -> Size {
  claim result >= after.start

  logs = series.logs_in(after.start, after.end)
  doubtful = logs[..logs.size - 1]
  builds = max(reach(doubtful, after, before), slope_reach(series, before, after))
  series.builds[series.position(after.start) + builds]
}

// Returns how many measured builds a step could be from the border, on one side or the other.
pub fn doubt(series: Series, before: Stretch, after: Stretch) -> Size {
  max(
    reach(series.logs_in(before.start, before.end).reversed(), before, after),
    reach(series.logs_in(after.start, after.end), after, before),
  )
}

// A slope that joins two medians runs on past them, about as far again.
fn slope_reach(series: Series, before: Stretch, after: Stretch) -> Size {
  width = slope_width(series, before, after) else return 0
  min(2 * width, min(before.measured, after.measured) - 1)
}

// Finds the straight line from one stretch's level to the other's that fits best, and returns how
// many builds it takes on each side of the border. Returns none if a step fits about as well.
fn slope_width(series: Series, before: Stretch, after: Stretch) -> Size? {
  border = series.position(after.start)
  noise = max(before.noise, after.noise)
  (from, to) = (before.median.ln(), after.median.ln())
  var best: Size? = none, best_gain = slope_margin, width: Size = least_slope
  while width <= min(before.measured, after.measured) {
    var gain = 0.0
    for i, log in series.logs[border - width..border + width] {
      on_step = if i < width { from } else { to }
      on_slope = from + (to - from) * (F64(i) + 0.5) / F64(2 * width)
      gain += misfit(log - on_step, noise) - misfit(log - on_slope, noise)
    }

    if gain > best_gain { (best, best_gain) = (width, gain) }
    width += width / 2
  }

  best
}

// Counts how many of a stretch's builds, going away from the border, could belong to the other one.
fn reach(logs: [F64], own: Stretch, other: Stretch) -> Size {
  noise = max(own.noise, other.noise)
  (here, there) = (own.median.ln(), other.median.ln())
  var added = 0.0, count = 0
  for i, log in logs {
    added += misfit(log - there, noise) - misfit(log - here, noise)
    if added <= plausible_misfit { count = i + 1 }
  }

  count
}
