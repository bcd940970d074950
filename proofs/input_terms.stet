// The terms in which the claims say what `analyze` accepts, and what times it takes from that.
part of benchshift

// The benchmarks have their own names, and a list of measurements for each build.
pub spec fn are_usable(benchmarks: [Benchmark], builds: Int, rule: WarmUp) -> Bool {
  every i, benchmark in benchmarks {
    benchmark.measurements.size == builds
      and is_usable(benchmark, rule)
      and every j in 0..i { benchmarks[j].name != benchmark.name }
  }
}

spec fn is_usable(benchmark: Benchmark, rule: WarmUp) -> Bool {
  benchmark.measurements.any(timings => timings.size > 0)
    and benchmark.measurements.all(timings => can_reduce(timings, rule))
}

// The timings are positive and finite, and a fixed warm-up doesn't take them all.
spec fn can_reduce(timings: [F64], rule: WarmUp) -> Bool {
  timings.all(timing => 0.0 < timing <= F64.max_value())
    and not (rule is :first(n) and 0 < timings.size <= n)
}

// The time that a usable benchmark has in each build.
spec fn warm_times(benchmark: Benchmark, rule: WarmUp) -> [Time?] {
  benchmark.measurements.map(timings => Time.of(try warm_up.without_warm_up(timings, rule)?.time))
}

pub spec fn are_warm_times(
  times: [Time?],
  discarded: [Size],
  benchmark: Benchmark,
  rule: WarmUp,
) -> Bool {
  times.size == benchmark.measurements.size
    and discarded.size == times.size
    and every build, timings in benchmark.measurements {
      is_warm_time(times[build], discarded[build], timings, rule)
    }
}

// A build has a time just when it was measured. That's the median of all but its first `discarded`
// timings, which never takes them all.
spec fn is_warm_time(time: F64?, discarded: Int, timings: [F64], rule: WarmUp) -> Bool {
  median = time else return timings.size == 0 and discarded == 0
  0 <= discarded < timings.size and is_median(timings[discarded..], median) and match rule {
    :automatic => 2 * discarded <= timings.size
    :first(n) => discarded == n
  }
}

pub spec fn can_use_yardsticks(benchmarks: [Benchmark], rule: WarmUp) -> Bool {
  every benchmark in benchmarks {
    can_use_yardstick(benchmark, warm_times(benchmark, rule), warm_runs(benchmarks, rule))
  }
}

spec fn warm_runs(benchmarks: [Benchmark], rule: WarmUp) -> [Run] {
  benchmarks
    .filter(benchmark => benchmark.is_control)
    .map(control => Run { name: control.name, times: warm_times(control, rule) })
}

// Any yardstick is a control, and the benchmark isn't. The two share a build, and the benchmark and
// every control can be divided by it.
spec fn can_use_yardstick(benchmark: Benchmark, times: [Time?], controls: [Run]) -> Bool {
  name = benchmark.yardstick else return true
  at = controls.find_where(control => control.name == name) else return false
  not benchmark.is_control
    and share_a_build(times, controls[at].times)
    and can_divide(times, controls[at].times)
    and controls.all(control => can_divide(control.times, controls[at].times))
}

spec fn pass_checks(benchmarks: [Benchmark], subjects: [Subject], controls: [Subject]) -> Bool {
  subjects.size == benchmarks.size and every i, benchmark in benchmarks {
    can_use_yardstick(benchmark, subjects[i].series.times, runs_of(controls))
  }
}

// Checking the subjects is the same as checking the benchmarks that they came from.
proof fn checks_agree(benchmarks: [Benchmark], subjects: [Subject], rule: WarmUp) {
  spec controls = subjects.filter(subject => subject.is_control)

  require subjects.size == benchmarks.size and every i, subject in subjects {
    subject.name == benchmarks[i].name
      and subject.is_control == benchmarks[i].is_control
      and identical(subject.series.times, warm_times(benchmarks[i], rule))
  }

  claim pass_checks(benchmarks, subjects, controls) == can_use_yardsticks(benchmarks, rule)
  claim identical(runs_of(controls), warm_runs(benchmarks, rule))

  if subjects.size > 0 {
    checks_agree(benchmarks[..subjects.size - 1], subjects[..subjects.size - 1], rule)
  }

  prove identical(runs_of(controls), warm_runs(benchmarks, rule))
}
