// Checks the benchmarks, and reduces each to a time for each build.
part of benchshift

// Why a benchmark was refused.
pub data Problem { benchmark: Text, reason: Reason }

pub type Reason =
  | repeated_name
  | wrong_number_of_builds
  | never_measured
  // A timing in this build is zero, negative, infinite or NaN, so it has no proportion to another.
  | bad_timing(Size)
  // The warm-up `first(n)` would leave nothing of this build.
  | only_warm_up(Size)
  | yardstick_not_a_control
  | control_with_yardstick
  | never_run_with_yardstick
  // In this build, the time of the named benchmark or control is so far from the yardstick's that
  // their quotient isn't a positive, finite number.
  | bad_quotient(Text, Size)

Problem is Shown {
  fn text(self) -> Text {
    why = match @reason {
      :repeated_name => "has the same name as another"
      :wrong_number_of_builds => "doesn't have one list of measurements for each build"
      :never_measured => "has no measurements in any build"
      :bad_timing(build) => "has a timing that isn't positive and finite, at build index {build}"
      :only_warm_up(build) => "has no measurements after the warm-up, at build index {build}"
      :yardstick_not_a_control => "has a yardstick that isn't the name of a control"
      :control_with_yardstick => "is a control, so it can't have a yardstick"
      :never_run_with_yardstick => "was never run in the same build as its yardstick"
      :bad_quotient(name, build) => {
        "has a yardstick whose time is too far from that of \"{name}\", at build index {build}"
      }
    }

    "benchmark \"{@benchmark}\" {why}"
  }
}

// Makes every check but those of the yardsticks.
fn subjects_of(benchmarks: [Benchmark], builds: Size, rule: WarmUp) -> List<Subject> {
  claim succeeds == are_usable(benchmarks, builds, rule)
  claim if succeeds {
    result.size == benchmarks.size and every i, subject in result {
      subject.name == benchmarks[i].name
        and subject.is_control == benchmarks[i].is_control
        and subject.yardstick is none
        and identical(subject.series.times, warm_times(benchmarks[i], rule))
        and are_warm_times(subject.series.times, subject.discarded, benchmarks[i], rule)
    }
  }

  var names = Set<Text>(), subjects = List<Subject>()
  for at, benchmark in benchmarks {
    invariant every name in names {
      any j in 0..at { benchmarks[j].name == name }
    }

    invariant every j in 0..at { names.has(benchmarks[j].name) }

    if names.has(benchmark.name) { fail benchmark.problem(:repeated_name) }
    if benchmark.measurements.size != builds { fail benchmark.problem(:wrong_number_of_builds) }
    names.add(benchmark.name)
    subjects.push(benchmark.subject(rule))
  }

  subjects
}

fn Benchmark.subject(self, rule: WarmUp) -> Subject {
  claim succeeds == is_usable(self, rule)
  claim if succeeds {
    result.name == @name
      and result.is_control == @is_control
      and result.yardstick is none
      and identical(result.series.times, warm_times(self, rule))
      and are_warm_times(result.series.times, result.discarded, self, rule)
  }

  var times = List<Time?>(), discarded = List<Size>()
  for build in 0..@measurements.size {
    warm = @time_in(build, rule)
    times.push(warm?.time)
    discarded.push(warm?.discarded else 0)
  }

  if times.all(time => time is none) { fail @problem(:never_measured) }
  Subject { name: @name, is_control: @is_control, series: Series(times), discarded }
}

// Returns none if the benchmark wasn't run in that build.
fn Benchmark.time_in(self, build: Size, rule: WarmUp) -> warm_up.WarmTime? {
  claim succeeds == can_reduce(@measurements[build], rule)
  claim if succeeds {
    is_warm_time(result?.time, result?.discarded else 0, @measurements[build], rule)
      and identical(result, warm_up.without_warm_up(@measurements[build], rule))
  }

  timings = @measurements[build]
  if timings.is_empty() { return none }
  if timings.any(timing => Time.of(timing) is none) { fail @problem(:bad_timing(build)) }
  warm_up.without_warm_up(timings, rule) else fail @problem(:only_warm_up(build))
}

// `subjects` has the benchmarks' own times, and `controls` has those of them that are controls.
fn check_yardsticks(benchmarks: [Benchmark], subjects: [Subject], controls: [Subject]) {
  proved require subjects.size == benchmarks.size
  claim succeeds == pass_checks(benchmarks, subjects, controls)

  for i, benchmark in benchmarks { benchmark.check_yardstick(subjects[i], controls) }
}

fn Benchmark.check_yardstick(self, subject: Subject, controls: [Subject]) {
  claim succeeds == can_use_yardstick(self, subject.series.times, runs_of(controls))

  name = @yardstick else return
  yardstick = controls.first_where(control => control.name == name)
    else fail @problem(:yardstick_not_a_control)

  if @is_control { fail @problem(:control_with_yardstick) }
  if not were_run_together(subject.series.times, yardstick.series.times) {
    fail @problem(:never_run_with_yardstick)
  }

  @check_quotients(subject, yardstick)
  for done, control in controls {
    invariant every k in 0..done { can_divide(controls[k].series.times, yardstick.series.times) }

    @check_quotients(control, yardstick)
  }
}

fn Benchmark.check_quotients(self, divided: Subject, yardstick: Subject) {
  claim succeeds == can_divide(divided.series.times, yardstick.series.times)

  if find_bad_quotient(divided.series.times, yardstick.series.times) is some(build) {
    fail @problem(:bad_quotient(divided.name, build))
  }
}

fn Benchmark.problem(self, reason: Reason) -> Problem { Problem { benchmark: @name, reason } }
