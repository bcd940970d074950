import benchshift { Benchmark, Options, Report, Shift }
import ../analysis/samples { count_seeds, noisy, steps }

// Makes a benchmark with one measurement in each build. A time of 0 stands for none.
pub fn benchmark(name: Str, times: [F64]) -> Benchmark {
  var measurements = List<List<F64>>()
  for time in times {
    measurements.push(if time == 0.0 { [] } else { [time] })
  }

  Benchmark { name, measurements }
}

pub fn control(name: Str, times: [F64]) -> Benchmark {
  Benchmark { ..benchmark(name, times), is_control: true }
}

pub fn against(yardstick: Str, name: Str, times: [F64]) -> Benchmark {
  Benchmark { ..benchmark(name, times), yardstick }
}

// Analyzes benchmarks whose builds are named b0, b1 and so on.
pub fn report_on(benchmarks: [Benchmark], options: Options = Options {}) -> Report {
  builds = List.filled_by(benchmarks[0].measurements.size, build => "b{build}")
  benchshift.analyze(builds, benchmarks, options)
}

// Returns every regression in the histories, whatever became of it later. A false alarm is still
// one if it's soon over.
pub fn ever_regressed(report: Report) -> List<Shift> {
  report.histories.flat_map(history => history.shifts.filter(shift => shift.is_regression()))
}

// Returns the build where each of the first benchmark's regressions was fixed.
pub fn fixed_at(report: Report) -> List<Size?> {
  report.histories[0].shifts.filter(shift => shift.is_regression()).map(shift => shift.fixed_at)
}

pub fn has_shift(report: Report) -> Bool { not report.groups.is_empty() }

// Whether there has been a regression, even one that's fixed.
pub fn has_regressed(report: Report) -> Bool { not ever_regressed(report).is_empty() }

// Whether a regression is still listed, so that the build fails.
pub fn is_listed(report: Report) -> Bool { not report.regressions().is_empty() }

pub fn has_fix(report: Report) -> Bool { fixed_at(report).any(fix => fix is not none) }

// Whether a regression has been marked as fixed, and the build passes.
pub fn is_lost(report: Report) -> Bool { has_regressed(report) and not is_listed(report) }

// Returns each level for 20 builds.
pub fn held(levels: [F64]) -> List<F64> { steps(levels.map(level => (Size(20), level))) }

// Returns the factors of a machine that takes three speeds in turn, each for 15 builds.
pub fn rotating(builds: Size) -> List<F64> {
  List.filled_by(builds, build => 1.0 + 0.2 * F64(build / 15 % 3))
}

// Multiplies each build's time by that build's factor.
pub fn scaled(times: [F64], factors: [F64]) -> List<F64> {
  List.filled_by(times.size, build => times[build] * factors[build])
}

pub fn multiplied(unit: F64, factors: [F64]) -> List<F64> { factors.map(factor => unit * factor) }

// Leaves just one build in every `gap` measured, starting from that one.
pub fn one_in(gap: Size, times: [F64], first: Size = 0) -> List<F64> {
  List.filled_by(times.size, build => if build % gap == first % gap { times[build] } else { 0.0 })
}

// Analyzes `parse` beside the control `spin`. Each gets noise of its own.
pub fn beside(
  parse: [F64],
  spin: [F64],
  noise: F64 = 0.0,
  seed: Int = 0,
  yardstick: Text? = none,
  options: Options = Options {},
) -> Report {
  own = Benchmark { ..benchmark("parse", noisy(parse, noise, 2 * seed)), yardstick }
  report_on([own, control("spin", noisy(spin, noise, 2 * seed + 1))], options)
}

// Does the same, where `spin` takes 50 in every build.
pub fn on_steady_machine(parse: [F64], options: Options = Options {}) -> Report {
  beside(parse, parse.map(_ => 50.0), options: options)
}

// Does the same, where the code of `parse` has those costs, and the machine multiplies both times
// in each build by that factor.
pub fn on_machine(
  costs: [F64],
  factors: [F64],
  noise: F64 = 0.0,
  seed: Int = 0,
  yardstick: Text? = none,
) -> Report {
  beside(scaled(costs, factors), multiplied(50.0, factors), noise, seed, yardstick)
}

// Does the same, with `spin` as the yardstick of `parse`.
pub fn with_yardstick(costs: [F64], factors: [F64], noise: F64 = 0.0, seed: Int = 0) -> Report {
  on_machine(costs, factors, noise, seed, "spin")
}

// Analyzes `parse` and `spin`, whose times are those multiples of 100 and of 50.
pub fn at_factors(own: [F64], theirs: [F64]) -> Report {
  beside(multiplied(100.0, own), multiplied(50.0, theirs))
}

// Counts the histories that pass, among that many of `parse` beside `spin` that differ in their
// noise.
pub fn count_beside(
  trials: Size,
  parse: [F64],
  spin: [F64],
  noise: F64,
  passes: fn(Report) -> Bool,
) -> Size {
  count_seeds(trials, seed => passes(beside(parse, spin, noise, seed)))
}

// Does the same, for code with those costs on a machine with those factors.
pub fn count_on_machine(
  trials: Size,
  costs: [F64],
  factors: [F64],
  noise: F64,
  passes: fn(Report) -> Bool,
) -> Size {
  count_seeds(trials, seed => passes(on_machine(costs, factors, noise, seed)))
}
