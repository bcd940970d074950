// What `analyze` accepts, and what it refuses.
import benchshift { Benchmark, Options, Problem, Reason, Time, analyze }
import ./helpers { against, benchmark, control, report_on }

test "a history has each build's warm time" {
  parse = Benchmark { name: "parse", measurements: [[50.0, 10.0, 10.0], [], [12.0]] }
  report = report_on([parse])
  history = report.history("parse") else panic("no history")
  expect history.times == [some(10.0), none, some(12.0)]
  expect history.discarded == [1, 0, 0]
  expect history.stretches.map(stretch => (stretch.start, stretch.end)) == [(0, 3)]
  expect history.stretches[0].median == 11.0
  expect report.history("render") is none
}

test "any measurements at all get a time that's among them" (first: Time, rest: List<Time>) {
  timings = [F64(first)] + rest.map(time => F64(time))
  history = report_on([Benchmark { name: "parse", measurements: [timings] }]).histories[0]
  time = history.times[0] else panic("no time")
  warm = timings[history.discarded[0]..]
  expect warm.any(timing => timing <= time) and warm.any(timing => timing >= time)
}

test "no benchmarks make an empty report" {
  expect analyze([], []).histories.is_empty()
  expect analyze(["a"], []).histories.is_empty()
}

test "a timing has to be positive and finite, even in the warm-up" {
  bad = each(0.0, -1.0, F64.infinity(), F64.nan())
  parse = Benchmark { name: "parse", measurements: [[1.0], [bad, 1.0, 1.0]] }
  expect report_on([parse]) fails Problem { benchmark: "parse", reason: :bad_timing(1) }
}

test "benchmarks have to have their own names, and the same builds" {
  one = benchmark("one", [1.0, 1.0])
  expect report_on([one, one]) fails Problem { benchmark: "one", reason: :repeated_name }
  expect report_on([one, benchmark("two", [1.0])]) fails Problem {
    benchmark: "two",
    reason: :wrong_number_of_builds,
  }
}

test "a benchmark has to have something to measure" {
  expect report_on([benchmark("one", [0.0, 0.0])]) fails Problem { reason: :never_measured, .. }
  expect report_on([benchmark("one", [])]) fails Problem { reason: :never_measured, .. }
  expect report_on([benchmark("one", [0.0, 1.0])], Options { warm_up: :first(1) }) fails Problem {
    reason: :only_warm_up(1),
    ..,
  }
}

test "a problem's text names the benchmark and the build" {
  problem = Problem { benchmark: "parse", reason: :bad_timing(4) }
  expect "{problem}"
    == `benchmark "parse" has a timing that isn't positive and finite, at build index 4`
}

test "a yardstick has to be the name of a control" {
  others = [benchmark("plain", [1.0, 1.0]), control("spin", [1.0, 1.0])]
  parse = against(each("spun", "plain", "parse", ""), "parse", [1.0, 1.0])
  expect report_on([parse] + others) fails Problem {
    benchmark: "parse",
    reason: :yardstick_not_a_control,
  }
}

test "a yardstick may come anywhere in the list" {
  (parse, spin) = (against("spin", "parse", [1.0, 1.0]), control("spin", [1.0, 1.0]))
  expect report_on([parse, spin]).histories.map(history => history.name) == ["parse", "spin"]
  expect report_on([spin, parse]).histories.map(history => history.name) == ["spin", "parse"]
}

test "a control can't have a yardstick" {
  disk = Benchmark { ..against(each("spin", "disk"), "disk", [1.0, 1.0]), is_control: true }
  expect report_on([control("spin", [1.0, 1.0]), disk]) fails Problem {
    benchmark: "disk",
    reason: :control_with_yardstick,
  }
}

test "a benchmark has to share a build with its yardstick" {
  parse = against("spin", "parse", [1.0, 0.0, 1.0, 0.0])
  expect report_on([parse, control("spin", [0.0, 1.0, 0.0, 1.0])]) fails Problem {
    benchmark: "parse",
    reason: :never_run_with_yardstick,
  }

  expect report_on([parse, control("spin", [0.0, 1.0, 1.0, 1.0])]).histories.size == 2
}

test "a quotient has to be positive and finite, even a control's where the benchmark wasn't run" {
  (time, unit) = each((1e300, 1e-300), (1e-300, 1e300))
  spin = control("spin", [1.0, unit])
  expect report_on([against("spin", "parse", [1.0, time]), spin]) fails Problem {
    benchmark: "parse",
    reason: :bad_quotient("parse", 1),
  }

  disk = control("disk", [1.0, time])
  expect report_on([disk, spin, against("spin", "parse", [1.0, 0.0])]) fails Problem {
    benchmark: "parse",
    reason: :bad_quotient("disk", 1),
  }

  // Nothing else is divided by the yardstick.
  plain = benchmark("plain", [1.0, time])
  expect report_on([plain, spin, against("spin", "parse", [1.0, 0.0])]).histories.size == 3
}

test "a yardstick is only refused once every benchmark has passed the other checks" {
  expect report_on([against("spun", "parse", [1.0]), control("spin", [-1.0])]) fails Problem {
    benchmark: "spin",
    reason: :bad_timing(0),
  }
}

test "each problem with a yardstick has its own words" {
  (reason, words) = each(
    (Reason.yardstick_not_a_control, "has a yardstick that isn't the name of a control"),
    (Reason.control_with_yardstick, "is a control, so it can't have a yardstick"),
    (Reason.never_run_with_yardstick, "was never run in the same build as its yardstick"),
    (
      Reason.bad_quotient("disk", 4),
      `has a yardstick whose time is too far from that of "disk", at build index 4`,
    ),
  )

  expect "{Problem { benchmark: "parse", reason }}" == "benchmark \"parse\" {words}"
}
