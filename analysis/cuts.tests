import random

type Length = Int where 3 <= it <= 40
type Height = Int where 0 <= it <= 9

test "exact steps are all cut, at just the right places" (pieces: List<(Length, Height)>) {
  var values = List<F64>(), steps = List<Size>()
  for (length, height) in pieces {
    if values.last() is some(last) and last != F64(height) { steps.push(values.size) }
    values.grow_by(length, F64(height))
  }

  expect propose_cuts(values, 3, 4.0) == steps
}

type Least = Int where 1 <= it <= 6

test "no cut leaves a piece that's shorter than min_builds" (heights: List<u8>, min_builds: Least) {
  cuts = propose_cuts(heights.map(height => F64(height)), min_builds, 0.5)
  for i, cut in cuts {
    expect cut - (if i == 0 { 0 } else { cuts[i - 1] }) >= min_builds
    expect heights.size - cut >= min_builds
  }
}

test "an excursion that's too short isn't cut, wherever it is" {
  var values = List.filled(12, 1.0)
  at = each(0..11)
  values[at..at + 2].fill(1000.0)
  expect propose_cuts(values, 3, 4.0).is_empty()
}

test "a short excursion is found in a long, noisy history" {
  var rng = random.new(1)
  values = List.filled_by(5000, i => rng.normal() + if 3001 <= i < 3005 { 12.0 } else { 0.0 })
  expect propose_cuts(values, 3, 5.5) == [3001, 3005]
}

test "steps that come close together are each cut" {
  values = [0.0, 5.0, 3.0, 2.0, 1.0].flat_map(height => List.filled(3, height))
  expect propose_cuts(values, 3, 4.0) == [3, 6, 9, 12]
}

test "a spike just before or after a step doesn't move its cut" {
  var values = List.filled(10, 1.0) + List.filled(10, 2.0)
  values[each(7, 8, 11, 12)] = each(-50.0, 50.0)
  expect propose_cuts(values, 3, 4.0) == [10]
}
