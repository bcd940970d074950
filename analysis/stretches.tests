import random
import ./samples { noisy, series_of, steps }

fn ranges(times: [F64], min_builds: MinBuilds = 3) -> List<(Size, Size)> {
  divide(series_of(times), min_builds).map(stretch => (stretch.start, stretch.end))
}

test "a steady history is one stretch" {
  expect ranges(noisy(steps([(200, 100.0)]), 0.03, each(0..10))) == [(0, 200)]
  expect ranges([5.0]) == [(0, 1)]
}

test "each level gets a stretch, with its median and its noise" {
  times = noisy(steps([(60, 100.0), (40, 120.0), (50, 90.0)]), 0.01, 1)
  expect ranges(times) == [(0, 60), (60, 100), (100, 150)]

  middle = divide(series_of(times), 3)[1]
  expect middle.measured == 40
  expect middle.median.is_near(120.0, 1.0) and middle.noise.is_near(0.01, 0.003)
}

test "a level has to last for min_builds" {
  expect ranges(steps([(10, 100.0), (2, 200.0)])) == [(0, 12)]
  expect ranges(steps([(10, 100.0), (3, 200.0)])) == [(0, 10), (10, 13)]
  expect ranges(steps([(10, 100.0), (4, 200.0), (10, 100.0)]), 5) == [(0, 24)]
  expect ranges(steps([(10, 100.0), (5, 200.0), (10, 100.0)]), 5) == [(0, 10), (10, 15), (15, 25)]
}

test "outliers that fall close together aren't a stretch" {
  calm = steps([(40, 100.0)])
  expect ranges(calm + [150.0, 150.0, 100.0, 150.0, 150.0] + calm) == [(0, 85)]
}

test "close outliers aren't a new level at the end of a history, or short of a longer min_builds" {
  (min_builds, run) = each((MinBuilds(3), 2), (MinBuilds(5), 4))
  burst = steps([(run, 150.0), (1, 100.0), (run, 150.0)])
  calm = steps([(40, 100.0)])
  expect ranges(calm + burst, min_builds).size == 1

  // At the start they're the level before, which has an outlier.
  expect ranges(burst + calm, min_builds) == [(0, burst.size), (burst.size, burst.size + 40)]
}

test "a first level still needs min_builds, and most of them have to agree" {
  (calm, noise, seed) = (steps([(40, 100.0)]), each(0.0, 0.005), each(0..10))
  start = each([90.0, 90.0, 100.0], [100.0, 90.0, 90.0], [90.0, 100.0, 70.0])
  expect ranges(noisy(start + calm, noise, seed)).size == 1
  expect ranges(noisy(steps([(9, 90.0)]) + calm, noise, seed), 10).size == 1
}

test "builds that weren't measured join the stretch before them, or the first" {
  times = steps([(2, 0.0), (4, 100.0), (3, 0.0), (4, 200.0), (1, 0.0)])
  expect ranges(times) == [(0, 9), (9, 14)]
  expect divide(series_of(times), 3).map(stretch => stretch.measured) == [4, 4]
}

test "a benchmark that only gets noisier stays in one stretch" {
  times = noisy(steps([(200, 100.0)]), 0.005, 1) + noisy(steps([(100, 100.0)]), 0.05, 2)
  expect ranges(times) == [(0, 300)]
}

test "a burst of noise is cut in many places, and then joined up again" {
  calm = noisy(steps([(150, 100.0)]), 0.002, 1)
  times = calm + noisy(steps([(100, 100.0)]), 0.05, 2) + calm.map(time => 2.0 * time)
  series = series_of(times)
  expect proposed_stretches(series, 3).size > 5
  expect ranges(times) == [(0, 250), (250, 400)]
}

test "a benchmark with two speeds is steady, until it keeps to the slow one" {
  var rng = random.new(each(0..10))
  either = noisy(List.filled_by(200, _ => if rng.chance(0.3) { 120.0 } else { 100.0 }), 0.01, 1)
  expect ranges(either) == [(0, 200)]
  expect ranges(either + noisy(steps([(20, 120.0)]), 0.01, 2)).size == 2
}
