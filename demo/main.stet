// A program that uses the package. It makes up 120 builds of four benchmarks, in which:
// - build 30 makes parse and render slower
// - build 45 is a fluke, where everything takes twice as long
// - the machine gets slower at build 60
// - search gets a little slower in each build from 75 to 105
import benchshift { Benchmark, Options }
import random

const build_count = 120

// Times a benchmark ten times in each build. `cost` says how many milliseconds its code takes.
fn measure(edit rng: random.Rng, cost: fn(Size) -> F64) -> List<List<F64>> {
  var measurements = List<List<F64>>()
  for build in 0..build_count {
    machine = if build == 45 { 2.0 } else if build >= 60 { 1.12 } else { 1.0 }
    settled = cost(build) * machine * (1.0 + 0.008 * rng.normal())
    measurements.push(List.filled_by(10, run => {
      warm_up = if run < 2 { 1.8 } else { 1.0 }
      settled * warm_up * (1.0 + 0.01 * rng.normal())
    }))
  }

  measurements
}

fn main() {
  var rng = random.new(1)
  parse = measure(edit rng, build => if build < 30 { 40.0 } else { 48.0 })
  render = measure(edit rng, build => if build < 30 { 200.0 } else { 216.0 })
  search = measure(edit rng, build => 10.0 + 0.05 * F64(Int(build - 75).clamp(0, 30)))
  spin = measure(edit rng, _ => 5.0)

  builds = List.filled_by(build_count, build => "r{build}")
  benchmarks: List<Benchmark> = [
    Benchmark { name: "parse", measurements: parse },
    Benchmark { name: "render", measurements: render },
    Benchmark { name: "search", measurements: search },
    Benchmark { name: "spin", measurements: spin, is_control: true },
  ]

  report = benchshift.analyze(builds, benchmarks, Options { min_size: 0.05 })
  Console.print("{report}\n")
  for shift in report.regressions() {
    Console.print("Look into {shift.benchmark}, starting at {builds[shift.began]}")
  }
}
