import ./stretches { Stretch, change }

// Finds the gradual spans of at least 5% among stretches that have these lengths and medians.
fn spans_in(
  pieces: [(Size, F64)],
  noise: F64 = 0.001,
  is_sudden: Bool = true,
) -> List<(Size, Size)> {
  var stretches = List<Stretch>()
  for (builds, median) in pieces {
    start = stretches.last()?.end else 0
    stretches.push(Stretch { start, end: start + builds, measured: builds, median, noise })
  }

  course = Course(stretches, stretches.map(_ => none))
  gradual_spans(course, 0.05, 4.0, to => {
    is_sudden and change(stretches[to - 1], stretches[to]).abs() >= 0.05
  }).map(span => (span.from, span.to))
}

fn even(medians: [F64]) -> List<(Size, F64)> { medians.map(median => (10, median)) }

test "a step is flagged from the minimum size up, in either direction" {
  expect spans_in(even([100.0, each(105.0, 95.0, 300.0)]), is_sudden: false) == [(0, 1)]
  expect spans_in(even([100.0, each(104.99, 95.01)])).is_empty()
}

test "small steps that add up are one span" {
  expect spans_in(even([100.0, 102.0, 104.0, 106.0, 108.0, 110.0, 112.0])) == [(0, 6)]
  expect spans_in(even([100.0, 98.0, 96.0, 94.0])) == [(0, 3)]
  expect spans_in(even([100.0, 101.0, 104.0, 107.0])) == [(0, 3)]
}

test "a gradual shift is followed through small setbacks" {
  expect spans_in(even([100.0, 103.0, 102.0, 104.5, 103.5, 107.0, 106.0, 109.0])) == [(0, 7)]
}

test "small steps that go nowhere aren't flagged" {
  expect spans_in(even([100.0, 103.0, 100.0, 104.0, 101.0])).is_empty()
}

test "a gradual shift and its recovery are two spans" {
  expect spans_in(even([100.0, 103.0, 106.0, 103.0, 100.0])) == [(0, 2), (2, 4)]
}

test "a big step isn't blurred by the small ones around it" {
  expect spans_in(even([100.0, 102.0, 120.0, 122.0])).is_empty()
  expect spans_in(even([100.0, 103.0, 106.0, 130.0, 133.0])) == [(0, 2)]
}

test "a long pause separates a gradual shift from other steps" {
  expect spans_in([(10, 99.0), (500, 100.0), (10, 103.0), (500, 106.0), (10, 107.0)]) == [(1, 3)]
  expect spans_in([(10, 100.0), (10, 103.0), (500, 106.0), (10, 109.0), (10, 112.0)])
    == [(0, 2), (2, 4)]
}

test "a step joins a gradual shift just if that makes it at most three times as long" {
  expect spans_in([(10, 100.0), (10, 103.0), (20, 106.0), (10, 107.0)]) == [(0, 3)]
  expect spans_in([(10, 100.0), (10, 103.0), (21, 106.0), (10, 107.0)]) == [(0, 2)]
}

test "a gradual shift has to stand clear of the noise" {
  expect spans_in(even([100.0, 103.0, 106.0]), noise: 0.05).is_empty()
}

test "a big step that's part of a slope joins the steps around it" {
  expect spans_in(even([100.0, 102.0, 110.0, 112.0]), is_sudden: false) == [(0, 3)]
  expect spans_in(even([100.0, 110.0, 100.0]), is_sudden: false) == [(0, 1), (1, 2)]
}
