// Proposes places to cut a history. It only proposes: stretches.stet decides which cuts stand.
//
// The method is seeded binary segmentation (Kovács and others, 2023). It finds the best cut in each
// of many overlapping windows of every size, so a short excursion is seen as well as a long shift,
// in about n log n steps.
import ./noise { misfit, noise_of, wild_deviations }
import ./stats

// A value is pulled in to within this many standard deviations of the builds around it.
const pull_deviations = 2.5

// Noise is measured in blocks of this many values. One estimate can be low by luck, so a part of
// the history only counts as calm if it has at most this share of the whole's noise.
const block_size = 30
const calm_share = 0.5

// The best cut in values start..end. Its score is the difference between the means of the two
// sides, over the standard error that they'd have if the noise were 1.
data Candidate { start: Size, end: Size, cut: Size, score: F64 }

// Returns the positions where a new level seems to begin, in order. Each piece between them has at
// least `min_builds` values, and each cut scored at least `threshold` standard errors.
pub fn propose_cuts(values: [F64], min_builds: Size, threshold: F64) -> List<Size> {
  require min_builds > 0

  if values.size / 2 < min_builds { return [] }
  noises = local_noises(values)
  sums = running_sums(without_spikes(values, min_builds, noises))
  var candidates = windows(values.size, min_builds)
    .map(((start, end)) => best_cut(sums, start, end))
    .filter(candidate => candidate.leaves(min_builds) and candidate.is_clear(noises, threshold))

  candidates.sort_by(candidate => -candidate.score)

  // A window with a cut inside it has been explained already.
  var cuts = List<Size>()
  for candidate in candidates {
    at = cuts.partition_point(cut => cut <= candidate.start)
    if at == cuts.size or cuts[at] >= candidate.end { cuts.insert(at, candidate.cut) }
  }

  if (cuts.first() else values.size) >= 2 * min_builds
      and has_short_start(values, min_builds, noises[0], threshold) {
    cuts.insert(0, min_builds)
  }

  for i in 0..cuts.size {
    start = if i == 0 { 0 } else { cuts[i - 1] }
    end = if i == cuts.size - 1 { values.size } else { cuts[i + 1] }
    cuts[i] = start + sharpened(values[start..end], cuts[i] - start, min_builds, noises[cuts[i]])
  }

  cuts
}

// A far quicker test of whether the values are worth cutting, if their noise is known. It can miss
// a short excursion in the middle.
pub fn may_have_cut(values: [F64], noise: F64, threshold: F64) -> Bool {
  require values.size > 0

  (middle, reach) = (stats.median(values), wild_deviations * noise)
  sums = running_sums(values.map(value => (value - middle).clamp(-reach, reach)))
  best_cut(sums, 0, values.size).score >= threshold * noise
}

// Returns the noise at each value. That's the whole history's, except where it's far calmer in a
// block and in both of its neighbors.
fn local_noises(values: [F64]) -> List<F64> {
  whole = noise_of(values)
  blocks = List.filled_by(values.size.ceil_div(block_size), i => {
    noise_of(values.first_items((i + 1) * block_size).last_items(block_size))
  })

  List.filled_by(values.size, i => {
    block = i / block_size
    near =
      max(blocks[block], max(blocks[max(block - 1, 0)], blocks[min(block + 1, blocks.size - 1)]))
    if near <= calm_share * whole { near } else { whole }
  })
}

// A first level that's only just long enough is flattened as a spike if it has an outlier. This
// says whether the first `min_builds` values have a level of their own. If the one at either end is
// at the next level, the others are just an excursion.
fn has_short_start(values: [F64], min_builds: Size, noise: F64, threshold: F64) -> Bool {
  before = stats.median(values[..min_builds])
  after = stats.median(values[min_builds..].first_items(2 * min_builds - 1))
  (after - before).abs() * (F64(min_builds) / 2.0).sqrt() >= threshold * noise
    and [values[0], values[min_builds - 1]].all(end => {
      misfit(end - before, noise) <= misfit(end - after, noise)
    })
}

// Flattening a spike that's near a step can move the step by a few builds. This returns the nearby
// cut that best fits the real values.
fn sharpened(values: [F64], cut: Size, min_builds: Size, noise: F64) -> Size {
  (before, after) = (stats.median(values[..cut]), stats.median(values[cut..]))
  first = max(cut - (min_builds - 1), min_builds)
  last = min(cut + (min_builds - 1), values.size - min_builds)

  // Item i is the misfit that's added by cutting at first + i, and not at first.
  var costs: List<F64> = [0.0]
  for i, value in values[first..last] {
    costs.push(costs[i] + misfit(value - before, noise) - misfit(value - after, noise))
  }

  var best = cut
  for i, cost in costs {
    if cost < costs[best - first] { best = first + i }
  }

  best
}

// Flattens each excursion of fewer than `min_builds` values, so that it can't drag a mean. A
// running median of this width passes anything longer through, with its edges sharp.
fn without_spikes(values: [F64], min_builds: Size, noises: [F64]) -> List<F64> {
  width = 2 * min_builds - 1
  List.filled_by(values.size, i => {
    first = (i - (min_builds - 1)).clamp(0, values.size - width)
    around = stats.median(values[first..first + width])
    values[i].clamp(around - pull_deviations * noises[i], around + pull_deviations * noises[i])
  })
}

// Item i is the sum of the first i values. They're measured from the first, to keep rounding small.
fn running_sums(values: [F64]) -> List<F64> {
  var sums: List<F64> = [0.0]
  for i, value in values { sums.push(sums[i] + (value - values[0])) }
  sums
}

// Returns windows from the smallest that can be cut, at every position, up to the whole history.
fn windows(count: Size, min_builds: Size) -> List<(Size, Size)> {
  var found = List<(Size, Size)>(), width = 2 * min_builds, stride = 1
  while width < count {
    var start = 0
    while start + width < count {
      found.push((start, start + width))
      start += stride
    }

    found.push((count - width, count))
    width += width / 2
    stride = max(width / 4, 1)
  }

  found.push((0, count))
  found
}

fn best_cut(sums: [F64], start: Size, end: Size) -> Candidate {
  var best = Candidate { start, end, cut: start, score: 0.0 }
  for cut in start + 1..end {
    (before, after) = (F64(cut - start), F64(end - cut))
    difference = (sums[end] - sums[cut]) / after - (sums[cut] - sums[start]) / before
    score = difference.abs() * (before * after / (before + after)).sqrt()
    if score > best.score { best = Candidate { start, end, cut, score } }
  }

  best
}

fn Candidate.is_clear(self, noises: [F64], threshold: F64) -> Bool {
  noises[@start..@end].all(noise => @score >= threshold * noise)
}

// A cut that's too near its window's edge is left for another window to find. Settling for the best
// one further in would put a cut where there's no step.
fn Candidate.leaves(self, min_builds: Size) -> Bool {
  @cut - @start >= min_builds and @end - @cut >= min_builds
}
