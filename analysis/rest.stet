// Tells a quick move from a slope, by whether a series was at rest on both sides of it.
import ./controls { sides }
import ./estimates { median_error }
import ./onset { Suspects }
import ./series { Series }
import ./stats
import ./stretches { Stretch }

// A build has left a level once it's this many standard deviations toward the other. It also has to
// be this share of the way there, or else a slow creep on either side would count. That's about
// half of what each build adds to a move that takes a dozen.
const moving_deviations = 2.5
const moving_share = 0.04

// Returns when a control left its level in one stretch, and when it reached its level in another.
// Returns none if those are less than a quarter as far apart as the benchmark's, which are `apart`.
pub fn find_move(
  control: Series,
  before: Stretch,
  after: Stretch,
  apart: F64,
) -> (Suspects, Suspects)? {
  if min(control.measured_in(before.start, before.end), control.measured_in(after.start, after.end))
      == 0 {
    return none
  }

  from = stats.median(control.logs_in(before.start, before.end))
  to = stats.median(control.logs_in(after.start, after.end))
  if (to - from).abs() <= apart.abs() / 4.0 { return none }

  // How far along each build is, from 0 to 1.
  progress = control.logs_in(before.start, after.end).map(log => (log - from) / (to - from))
  noise = control.noise_in(before.start, after.end) / (to - from).abs()
  margin = (moving_deviations * noise).clamp(moving_share, 0.5)
  left = builds_at_rest(progress, margin)
  reached = progress.size - builds_at_rest(progress.reversed().map(share => 1.0 - share), margin)
  if min(left, reached) == 0 or max(left, reached) == progress.size { return none }

  first = control.position(before.start)
  (seen_at(control, first + min(left, reached)), seen_at(control, first + max(left, reached)))
}

// Counts the builds at the start that are mostly within the margin, so an outlier doesn't end them.
fn builds_at_rest(progress: [F64], margin: F64) -> Size {
  var lead = 0, best = 0, count = 0
  for i, share in progress {
    lead += if share > margin { -1 } else { 1 }
    if lead >= best { (best, count) = (lead, i + 1) }
  }

  count
}

// What's seen in one measured build may have come in any build since the one before.
fn seen_at(series: Series, position: Size) -> Suspects {
  Suspects { earliest: series.builds[position - 1] + 1, latest: series.builds[position] }
}

// Returns how many standard errors the change between two stretches goes beyond the slope within
// either of them. That's about 0 if they're just parts of one slope.
pub fn prominence(series: Series, before: Stretch, after: Stretch) -> F64 {
  both = sides(series, before, after)
  if not both.can_tell() { return 0.0 }

  // Each side has two views. The nearer gives the change, and the two give the slope.
  view = min(both.before.size, both.after.size) / 2
  (earlier, later) = (both.before.last_items(2 * view), both.after.first_items(2 * view))
  (from, to) = (stats.median(earlier[view..]), stats.median(later[..view]))
  direction = if to > from { 1.0 } else { -1.0 }
  slope = max(
    direction * (from - stats.median(earlier[..view])),
    direction * (stats.median(later[view..]) - to),
  )

  // The nearer views are this many views apart. One of them is in both the change and the slope.
  apart = 1.0 + F64(series.measured_in(before.end, after.start)) / F64(view)
  error = median_error(max(both.noise_before, both.noise_after), view)
    * (1.0 + (1.0 + apart).powi(2) + apart.powi(2)).sqrt()
  ((to - from).abs() - apart * slope) / error
}
