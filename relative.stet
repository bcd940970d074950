// Checks the benchmarks that have a yardstick, and finds their histories.
part of benchshift

// The controls with their times divided by one yardstick's, and their own shifts in those times.
// Every control could be a yardstick, so neither is worked out until a benchmark needs it.
type Divided {
  controls: List<Subject> = [],
  // A control's list is empty until its position is among those that were searched.
  shifts: List<List<Shift>> = [],
  searched: Set<Size> = Set(),
}

// `subject` has the benchmark's own times.
fn Benchmark.check_yardstick(self, subject: Subject, controls: [Subject]) {
  name = @yardstick else return
  yardstick = controls.first_where(control => control.name == name)
    else fail @problem(:yardstick_not_a_control)

  if @is_control { fail @problem(:control_with_yardstick) }
  if count_left_out(subject.series.times, yardstick.series.times) == subject.series.builds.size {
    fail @problem(:never_run_with_yardstick)
  }

  @check_quotients(subject, yardstick)
  for control in controls { @check_quotients(control, yardstick) }
}

fn Benchmark.check_quotients(self, divided: Subject, yardstick: Subject) {
  if find_bad_quotient(divided.series.times, yardstick.series.times) is some(build) {
    fail @problem(:bad_quotient(divided.name, build))
  }
}

// Returns a history for each benchmark that has a yardstick. Those that share one also share the
// work of dividing the controls by it.
fn relative_histories(
  benchmarks: [Benchmark],
  subjects: [Subject],
  controls: [Subject],
  options: Options,
) -> List<History?> {
  var histories = List<History?>.filled(benchmarks.size, none)
  for yardstick in controls {
    var divided = Divided {}
    for i, benchmark in benchmarks {
      if benchmark.yardstick == yardstick.name {
        histories[i] = relative_history(subjects[i], yardstick, controls, edit divided, options)
      }
    }
  }

  histories
}

fn relative_history(
  subject: Subject,
  yardstick: Subject,
  controls: [Subject],
  edit divided: Divided,
  options: Options,
) -> History {
  own = relative(subject, yardstick)
  steady = stretches.divide(own.series, options.min_builds)
  if steady.size > 1 and divided.controls.is_empty() {
    divided.controls = controls.map(control => relative(control, yardstick))
    divided.shifts = controls.map(_ => List<Shift>())
  }

  var found = history_of(own, steady, divided.controls, divided.shifts, options)
  if divided.search_matching(found.shifts, options) {
    found = history_of(own, steady, divided.controls, divided.shifts, options)
  }

  History {
    ..found,
    times: subject.series.times,
    yardstick: yardstick.name,
    relative_times: found.times,
    left_out: count_left_out(subject.series.times, yardstick.series.times),
  }
}

// A control's own shifts only have a say where it matches a sudden shift. This finds those of each
// control that matches one of these, and returns whether any are new.
fn Divided.search_matching(edit self, shifts: [Shift], options: Options) -> Bool {
  var has_news = false
  for k, control in @controls {
    matches = shifts.any(shift => not shift.is_gradual and shift.controls[k].verdict is :matched)
    if matches and not @searched.has(k) {
      @searched.add(k)
      @shifts[k] = control_history(control, options).shifts
      has_news = has_news or not @shifts[k].is_empty()
    }
  }

  has_news
}
