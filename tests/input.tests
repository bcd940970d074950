// What `analyze` accepts, and what it refuses.
import benchshift { Benchmark, Options, Problem, analyze }
import ./helpers { benchmark, report_on }

test "a history has each build's warm time" {
  parse = Benchmark { name: "parse", measurements: [[50.0, 10.0, 10.0], [], [12.0]] }
  report = report_on([parse])
  history = report.history("parse") else panic("no history")
  expect history.times == [some(10.0), none, some(12.0)]
  expect history.discarded == [1, 0, 0]
  expect history.stretches.map(stretch => (stretch.start, stretch.end)) == [(0, 3)]
  expect history.stretches[0].median == 11.0
  expect report.history("render") is none
}

test "no benchmarks make an empty report" {
  expect analyze([], []).histories.is_empty()
  expect analyze(["a"], []).histories.is_empty()
}

test "a timing has to be positive and finite, even in the warm-up" {
  bad = each(0.0, -1.0, F64.infinity(), F64.nan())
  parse = Benchmark { name: "parse", measurements: [[1.0], [bad, 1.0, 1.0]] }
  expect report_on([parse]) fails Problem { benchmark: "parse", reason: :bad_timing(1) }
}

test "benchmarks have to have their own names, and the same builds" {
  one = benchmark("one", [1.0, 1.0])
  expect report_on([one, one]) fails Problem { benchmark: "one", reason: :repeated_name }
  expect report_on([one, benchmark("two", [1.0])]) fails Problem {
    benchmark: "two",
    reason: :wrong_number_of_builds,
  }
}

test "a benchmark has to have something to measure" {
  expect report_on([benchmark("one", [0.0, 0.0])]) fails Problem { reason: :never_measured, .. }
  expect report_on([benchmark("one", [])]) fails Problem { reason: :never_measured, .. }
  expect report_on([benchmark("one", [0.0, 1.0])], Options { warm_up: :first(1) }) fails Problem {
    reason: :only_warm_up(1),
    ..,
  }
}

test "a problem says where it is" {
  problem = Problem { benchmark: "parse", reason: :bad_timing(4) }
  expect "{problem}"
    == `benchmark "parse" has a timing that isn't positive and finite, at build index 4`
}
