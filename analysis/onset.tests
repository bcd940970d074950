import ./samples { noisy, series_of, steps }
import ./stretches { divide }

// Returns the earliest and latest builds for the history's only border.
fn onset_of(times: [F64]) -> (Size, Size) {
  series = series_of(times)
  [before, after] = divide(series, 3) else panic("expected two stretches")
  (earliest(series, before, after), latest(series, before, after))
}

test "a clean step is pinned to one build" {
  expect onset_of(noisy(steps([(30, 100.0), (30, 120.0)]), 0.01, 1)) == (30, 30)
}

test "builds that weren't measured are all suspects" {
  expect onset_of(steps([(10, 100.0), (4, 0.0), (10, 120.0)])) == (10, 14)
}

test "an outlier at the border could be on either side" {
  outlier = each(50.0, 110.0, 300.0)
  expect onset_of(steps([(10, 100.0), (1, outlier), (10, 120.0)])) == (10, 11)
}

test "a faint step gets a range that nearly always holds it" {
  ranges = List.filled_by(100, seed => {
    series = series_of(noisy(steps([(60, 100.0), (60, 106.0)]), 0.03, seed))
    stretches = divide(series, 3)
    suspects(series, stretches[0], stretches[1])
  })

  expect ranges.count(range => range.earliest <= 60 <= range.latest) >= 97
  expect ranges.sum(range => range.latest - range.earliest + 1) <= 100 * 10
}
