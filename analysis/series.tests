test "builds that weren't measured are left out of a range" {
  series = Series([none, 1.0, none, 1.0, 2.0, none])
  expect series.builds == [1, 3, 4]
  expect series.logs_in(0, 4) == [0.0, 0.0]
  expect series.logs_in(4, 6) == [2.0.ln()]
  expect series.logs_in(2, 3).is_empty()
}

test "a range has the noise of the builds around it, and not of distant ones" {
  // The first half is steady, and the second jumps about, apart from three builds.
  series = Series(List.filled_by(200, build => {
    is_calm = build < 100 or 150 <= build < 153
    some(if is_calm or build % 2 == 0 { 100.0 } else { 110.0 })
  }))

  expect series.noise_in(0, 3) < 0.001
  expect series.noise_in(150, 153) > 0.05
  expect series.noise_in(197, 200) > 0.05
}

test "a control keeps its first time from each of the benchmark's on" {
  series = Series([1.0, 2.0, 3.0, none, 5.0, 6.0, none, 8.0])
  control = Subject { name: "spin", is_control: true, series, discarded: [] }
  seen = control.alongside(Series([none, 1.0, none, 1.0, none, none, 1.0, 1.0]))
  expect seen.series.builds == [1, 4, 7]
}
