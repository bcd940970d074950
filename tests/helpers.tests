import benchshift { Benchmark, Options, Report }

// Makes a benchmark with one measurement in each build. A time of 0 stands for none.
pub fn benchmark(name: Str, times: [F64]) -> Benchmark {
  var measurements = List<List<F64>>()
  for time in times {
    measurements.push(if time == 0.0 { [] } else { [time] })
  }

  Benchmark { name, measurements }
}

pub fn control(name: Str, times: [F64]) -> Benchmark {
  Benchmark { ..benchmark(name, times), is_control: true }
}

// Analyzes benchmarks whose builds are named b0, b1 and so on.
pub fn report_on(benchmarks: [Benchmark], options: Options = Options {}) -> Report {
  builds = List.filled_by(benchmarks[0].measurements.size, build => "b{build}")
  benchshift.analyze(builds, benchmarks, options)
}
