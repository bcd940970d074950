// Divides a benchmark's history into steady stretches.
import ./cuts { propose_cuts }
import ./estimates { Estimate, median_error }
import ./noise { wild_deviations }
import ./options { MinBuilds }
import ./series { Series, Time }
import ./stats
import ../proofs/ranges { counts_agree }

// This many builds in a row that are nearer to a level show that the benchmark is at it.
const firm_run = 3

// Builds start..end, which leaves out `end`. The benchmark was run in `measured` of them. `noise`
// is the standard deviation from build to build, as a fraction of the median.
pub data Stretch { start: Size, end: Size, measured: Size, median: F64, noise: F64 }

// The stretches follow one another from the first build to the last, and none is empty.
pub spec fn cover(stretches: [Stretch], builds: Int) -> Bool {
  stretches.size > 0
    and stretches[0].start == 0
    and stretches[stretches.size - 1].end == builds
    and (every stretch in stretches { stretch.start < stretch.end <= builds })
    and every i in 1..stretches.size { stretches[i - 1].end == stretches[i].start }
}

// The stretch counts its measured builds rightly, and its median is theirs.
pub spec fn describes(stretch: Stretch, times: [Time?]) -> Bool {
  if not (stretch.start <= stretch.end <= times.size) { return false }
  own = times[stretch.start..stretch.end]
  stretch.measured == own.count(time => time is not none)
    and 2 * own.count(time => time is some(t) and t <= stretch.median) >= stretch.measured
    and 2 * own.count(time => time is some(t) and t >= stretch.median) >= stretch.measured
}

// Two neighbors' medians are clear of the noise, and still are without their outliers.
pub spec fn are_distinct(before: Stretch, after: Stretch, times: [Time?]) -> Bool {
  opaque
  are_clear(before, after) and are_clear(usual_part(before, times), usual_part(after, times))
}

// The logarithms of the medians are at least four standard errors apart.
spec fn are_clear(a: Stretch, b: Stretch) -> Bool {
  error =
    (1.2533 * b.noise / F64(b.measured).sqrt()).hypot(1.2533 * a.noise / F64(a.measured).sqrt())
  (b.median.ln() - a.median.ln()).abs() / error >= 4.0
}

// The stretch's builds that are within 3.5 times its noise of its median, if there are any.
spec fn usual_part(stretch: Stretch, times: [Time?]) -> Stretch {
  if not (stretch.start <= stretch.end <= times.size) { return stretch }
  reach = (3.5 * stretch.noise).exp()
  usual =
    times_within(times[stretch.start..stretch.end], stretch.median / reach, stretch.median * reach)
  if not (0 < usual.size < stretch.measured) { return stretch }
  Stretch { ..stretch, measured: usual.size, median: stats.middle_of(usual) }
}

spec fn times_within(times: [Time?], low: F64, high: F64) -> [F64] {
  times.filter_map(time => if time is some(t) and low <= t <= high { some(F64(t)) } else { none })
}

// The series has to have a measured build. Any that weren't measured join the stretch before them,
// or the first stretch.
pub fn divide(series: Series, min_builds: MinBuilds) -> List<Stretch> {
  claim cover(result, series.times.size)
  claim every stretch in result { describes(stretch, series.times) }
  claim result.size == 1 or every stretch in result { stretch.measured >= min_builds }
  claim every i in 1..result.size { are_distinct(result[i - 1], result[i], series.times) }

  var stretches = proposed_stretches(series, min_builds)
  var strengths = List.filled_by(stretches.size - 1, i => {
    strength(series, stretches[i], stretches[i + 1], min_builds)
  })

  // Remove the weakest border until all that are left stand clear of the noise.
  needed = threshold(series)
  while not strengths.all(score => score >= needed) {
    invariant cover(stretches, series.times.size) and strengths.size == stretches.size - 1
    invariant every stretch in stretches { describes(stretch, series.times) }
    invariant every j in 0..strengths.size {
      strengths[j] == 0.0 or min(stretches[j].measured, stretches[j + 1].measured) >= min_builds
    }

    invariant every j in 0..strengths.size {
      if strengths[j] >= needed { are_distinct(stretches[j], stretches[j + 1], series.times) }
    }

    i = weakest(strengths, stretches)
    stretches[i] = summarize(series, stretches[i].start, stretches[i + 1].end)
    _ = stretches.remove(i + 1)
    _ = strengths.remove(i)
    if i > 0 {
      strengths[i - 1] = strength(series, stretches[i - 1], stretches[i], min_builds)
    }

    if i < strengths.size {
      strengths[i] = strength(series, stretches[i], stretches[i + 1], min_builds)
    }
  }

  prove every j in 1..stretches.size { stretches[j].measured >= min_builds }
  stretches
}

// Of borders that tie, the one between the shortest stretches goes first. Otherwise one long
// stretch would swallow the others in turn, and be sorted again for each.
fn weakest(strengths: [F64], stretches: [Stretch]) -> Size {
  require strengths.size > 0
  claim result < strengths.size

  var best = 0
  for i, score in strengths {
    if score > strengths[best] { continue }
    if score < strengths[best] or joined_size(stretches, i) < joined_size(stretches, best) {
      best = i
    }
  }

  best
}

fn joined_size(stretches: [Stretch], border: Size) -> Int {
  stretches[border].measured + stretches[border + 1].measured
}

fn proposed_stretches(series: Series, min_builds: MinBuilds) -> List<Stretch> {
  claim cover(result, series.times.size)
  claim every stretch in result { describes(stretch, series.times) }

  var stretches = List<Stretch>(), start = 0
  for cut in propose_cuts(series.logs, min_builds, threshold(series)) {
    invariant if stretches.is_empty() { start == 0 } else { cover(stretches, start) }

    end = series.builds[cut]
    stretches.push(summarize(series, start, end))
    start = end
  }

  stretches.push(summarize(series, start, series.times.size))
  stretches
}

fn summarize(series: Series, start: Size, end: Size) -> Stretch {
  require start < end <= series.times.size
  claim result.start == start and result.end == end and describes(result, series.times)

  times = series.times_in(start, end)
  noise = series.noise_in(start, end)
  median = stats.median(times)
  proof counts_agree(series.times[start..end], median)
  Stretch { start, end, measured: times.size, median, noise }
}

// How many standard errors two medians have to differ by. A longer history gives chance more tries,
// and the largest of n normal values is about the square root of 2 ln n.
pub fn threshold(series: Series) -> F64 {
  claim result >= 4.0

  (1.0 + (2.0 * F64(series.builds.size).ln()).sqrt()).max_ignoring_nan(4.0)
}

// Returns the change as a fraction of the earlier time. It's positive if the benchmark got slower.
pub fn change(before: Stretch, after: Stretch) -> F64 {
  (after.median - before.median) / before.median
}

// Returns how many standard errors apart two stretches' medians are.
fn separation(before: Stretch, after: Stretch) -> F64 {
  claim (result >= 4.0) == are_clear(before, after)

  difference = log_change(before, after)
  difference.value.abs() / difference.error
}

pub fn log_change(before: Stretch, after: Stretch) -> Estimate {
  after.level().minus(before.level())
}

fn Stretch.level(self) -> Estimate { Estimate { value: @median.ln(), error: level_error(self) } }

// Returns the standard error of the logarithm of the stretch's median.
pub fn level_error(stretch: Stretch) -> F64 { median_error(stretch.noise, stretch.measured) }

// Neighbors are only as distinct as their medians if each has a level of its own.
fn strength(series: Series, before: Stretch, after: Stretch, min_builds: MinBuilds) -> F64 {
  claim result == 0.0 or min(before.measured, after.measured) >= min_builds
  claim if result >= threshold(series)
      and describes(before, series.times)
      and describes(after, series.times) {
    are_distinct(before, after, series.times)
  }

  if min(before.measured, after.measured) < min_builds { return 0.0 }
  (earlier, later) = (at_home(series, before, after), at_home(series, after, before))
  if not (lasts(series, before, earlier, min_builds)
      or is_level(series, before, after, min_builds)) {
    return 0.0
  }

  if not lasts(series, after, later, min_builds) { return 0.0 }
  if min(surprise(earlier, later), surprise(later, earlier.reversed())) < threshold(series) {
    return 0.0
  }

  score = separation(before, after)
  if score < threshold(series) { return score }

  // An outlier pulls a short stretch's median to the edge of its other builds, and counts as
  // evidence for it too. So the border has to stand without any.
  min(score, separation(without_outliers(series, before), without_outliers(series, after)))
}

// Returns the stretch as it would be if its outlying builds hadn't been measured. If none of its
// builds is near its median, then they're all kept.
fn without_outliers(series: Series, stretch: Stretch) -> Stretch {
  claim if describes(stretch, series.times) { identical(result, usual_part(stretch, series.times)) }

  reach = (wild_deviations * stretch.noise).exp()
  usual = keep_within(
    series.times[stretch.start..stretch.end],
    stretch.median / reach,
    stretch.median * reach,
  )

  if usual.is_empty() or usual.size == stretch.measured { return stretch }
  Stretch { ..stretch, measured: usual.size, median: stats.median(usual) }
}

fn keep_within(times: [Time?], low: F64, high: F64) -> List<F64> {
  claim identical(result, times_within(times, low, high))
  claim result.size <= times.count(time => time is not none)

  times.filter_map(time => if time is some(t) and low <= t <= high { some(F64(t)) } else { none })
}

// Says of each of a stretch's measured builds whether it's nearer to that stretch's level than to
// the other's.
fn at_home(series: Series, own: Stretch, other: Stretch) -> List<Bool> {
  (here, there) = (own.median.ln(), other.median.ln())
  series.logs_in(own.start, own.end).map(log => (log - here).abs() < (log - there).abs())
}

// Without this, a few outliers that fell close together could pass for a stretch. A level is held
// from one firm run of builds that are at home to another. Ordinary noise takes some of those in
// between nearer to the other level, so only an outlier breaks it.
fn lasts(series: Series, stretch: Stretch, are_home: [Bool], min_builds: MinBuilds) -> Bool {
  level = stretch.median.ln()
  var run = 0, held = 0
  for i, log in series.logs_in(stretch.start, stretch.end) {
    run = if are_home[i] { run + 1 } else { 0 }
    is_broken = run == 0 and (log - level).abs() > wild_deviations * stretch.noise
    held = if held >= firm_run and not is_broken { held + 1 } else { run }
    if run >= firm_run and held >= min_builds { return true }
  }

  false
}

// Only a new level has to be held. The one before it needs `min_builds`, not counting any at its
// ends that are at the new level. Most of its builds have to be near it, and the rest can be
// anywhere.
fn is_level(series: Series, own: Stretch, next: Stretch, min_builds: MinBuilds) -> Bool {
  (here, there) = (own.median.ln(), next.median.ln())
  half = (there - here).abs() / 2.0
  reach = min(half, wild_deviations * next.noise)
  logs = series.logs_in(own.start, own.end)
  first = logs.find_where(log => (log - there).abs() >= reach) else return false
  last = logs.find_last_where(log => (log - there).abs() >= reach) else first
  last - first + 1 >= min_builds and 2 * logs.count(log => (log - here).abs() < half) > logs.size
}

// Some benchmarks have two speeds, and pick one by chance in each build. A few slow builds in a row
// mean nothing there, however far they are from the median. So this asks how unlikely a stretch's
// builds are, given how often the other stretch strays to their level. The answer is a likelihood
// ratio, in standard errors. The first stray is let off as an outlier, and so is a slope that leads
// up to the border, which is where `other` starts.
fn surprise(own: [Bool], other: [Bool]) -> F64 {
  approach = other.find(true) else other.size
  strays = other.count(is_home => not is_home) - if approach > firm_run { approach } else { 1 }
  if strays <= 0 { return F64.infinity() }

  chance = F64(strays) / F64(other.size)
  share = F64(own.count(is_home => is_home)) / F64(own.size)
  if share <= chance { return 0.0 }

  var divergence = share * (share / chance).ln()
  if share < 1.0 {
    divergence += (1.0 - share) * ((1.0 - share) / (1.0 - chance)).ln()
  }

  (2.0 * F64(own.size) * divergence).sqrt()
}
