// Checks the benchmarks that have a yardstick, and finds their histories.
part of benchshift

// The controls with their times divided by one yardstick's, and their own shifts in those times.
// Every control could be a yardstick, so neither is worked out until a benchmark needs it.
type Divided {
  controls: List<Subject> = [],
  // A control's list is empty until its position is among those that were searched.
  shifts: List<List<Shift>> = [],
  searched: Set<Size> = Set(),
}

// `subjects` has the benchmarks' own times, and `controls` has those of them that are controls.
fn check_yardsticks(benchmarks: [Benchmark], subjects: [Subject], controls: [Subject]) {
  proved require subjects.size == benchmarks.size
  claim succeeds == pass_checks(benchmarks, subjects, controls)

  for i, benchmark in benchmarks { benchmark.check_yardstick(subjects[i], controls) }
}

fn Benchmark.check_yardstick(self, subject: Subject, controls: [Subject]) {
  claim succeeds == can_use_yardstick(self, subject.series.times, runs_of(controls))

  name = @yardstick else return
  yardstick = controls.first_where(control => control.name == name)
    else fail @problem(:yardstick_not_a_control)

  if @is_control { fail @problem(:control_with_yardstick) }
  if not were_run_together(subject.series.times, yardstick.series.times) {
    fail @problem(:never_run_with_yardstick)
  }

  @check_quotients(subject, yardstick)
  for done, control in controls {
    invariant every k in 0..done { can_divide(controls[k].series.times, yardstick.series.times) }

    @check_quotients(control, yardstick)
  }
}

fn Benchmark.check_quotients(self, divided: Subject, yardstick: Subject) {
  claim succeeds == can_divide(divided.series.times, yardstick.series.times)

  if find_bad_quotient(divided.series.times, yardstick.series.times) is some(build) {
    fail @problem(:bad_quotient(divided.name, build))
  }
}

// Returns a history for each benchmark that has a yardstick. Those that share one also share the
// work of dividing the controls by it.
fn relative_histories(
  benchmarks: [Benchmark],
  subjects: [Subject],
  controls: [Subject],
  options: Options,
) -> List<History?> {
  proved require subjects.size == benchmarks.size and every i, benchmark in benchmarks {
    benchmark.yardstick is not some(name)
      or (not subjects[i].is_control and controls.any(control => control.name == name))
  }

  claim result.size == benchmarks.size and every i, found in result {
    found?.yardstick == benchmarks[i].yardstick
      and (found is not some(history) or is_found_for(history, subjects[i], controls, options))
  }

  var histories = List<History?>.filled(benchmarks.size, none)
  for done, yardstick in controls {
    invariant histories.size == benchmarks.size and every j, found in histories {
      if found is some(history) {
        history.yardstick == benchmarks[j].yardstick
          and is_found_for(history, subjects[j], controls, options)
      } else {
        every k in 0..done { benchmarks[j].yardstick != controls[k].name }
      }
    }

    var divided = Divided {}
    for i, benchmark in benchmarks {
      invariant divided.is_from(controls, yardstick)
      invariant histories.size == benchmarks.size and every j, found in histories {
        if found is some(history) {
          history.yardstick == benchmarks[j].yardstick
            and is_found_for(history, subjects[j], controls, options)
        } else {
          (j >= i or benchmarks[j].yardstick != yardstick.name)
            and every k in 0..done { benchmarks[j].yardstick != controls[k].name }
        }
      }

      if benchmark.yardstick == yardstick.name {
        histories[i] = relative_history(subjects[i], yardstick, controls, edit divided, options)
      }
    }
  }

  histories
}

fn relative_history(
  subject: Subject,
  yardstick: Subject,
  controls: [Subject],
  edit divided: Divided,
  options: Options,
) -> History {
  proved require not subject.is_control and controls.any(control => identical(control, yardstick))
  proved require divided.is_from(controls, yardstick)
  claim divided.is_from(controls, yardstick)
  claim result.yardstick == yardstick.name and is_found_for(result, subject, controls, options)

  own = relative(subject, yardstick)
  steady = stretches.divide(own.series, options.min_builds)
  if steady.size > 1 and divided.controls.is_empty() {
    divided.controls = controls.map(control => relative(control, yardstick))
    divided.shifts = controls.map(_ => List<Shift>())
  }

  var found = history_with(own, steady, divided.controls, divided.shifts, options)
  if divided.search_matching(found.shifts, options) {
    found = history_with(own, steady, divided.controls, divided.shifts, options)
  }

  spec plain = found
  history = History {
    ..found,
    times: subject.series.times,
    yardstick: yardstick.name,
    relative_times: found.times,
    left_out: count_left_out(subject.series.times, yardstick.series.times),
  }

  spec run = Run { name: yardstick.name, times: yardstick.series.times }
  prove identical(judged(history), plain)
  prove plain.shifts.is_empty() or is_read_against(plain, divided, runs_of(controls), run, options)
  prove plain.shifts.is_empty() or is_compared_with(plain, runs_of(controls), run, options)
  prove is_against(history, run, runs_of(controls), options)
  spec at = controls.find_where(control => identical(control, yardstick)) else 0
  prove at < controls.size and identical(runs_of(controls)[at], run)
  history
}

// A control's own shifts only have a say where it matches a sudden shift. This finds those of each
// control that matches one of these, and returns whether any are new.
fn Divided.search_matching(edit self, shifts: [Shift], options: Options) -> Bool {
  claim identical(@controls, old @controls)

  var has_news = false
  for k, control in @controls {
    matches = shifts.any(shift => not shift.is_gradual and shift.controls[k].verdict is :matched)
    if matches and not @searched.has(k) {
      @searched.add(k)
      @shifts[k] = history_of(control, [], [], options).shifts
      has_news = has_news or not @shifts[k].is_empty()
    }
  }

  has_news
}

// A control's name, and its time in each build.
pub spec data Run { name: Text, times: [Time?] }

pub spec fn controls_in(histories: [History]) -> [Run] {
  histories
    .filter(history => history.is_control)
    .map(control => Run { name: control.name, times: control.times })
}

spec fn runs_of(controls: [Subject]) -> [Run] {
  controls.map(control => Run { name: control.name, times: control.series.times })
}

pub spec fn can_use_yardsticks(benchmarks: [Benchmark], rule: WarmUp) -> Bool {
  every benchmark in benchmarks {
    can_use_yardstick(benchmark, warm_times(benchmark, rule), warm_runs(benchmarks, rule))
  }
}

spec fn warm_runs(benchmarks: [Benchmark], rule: WarmUp) -> [Run] {
  benchmarks
    .filter(benchmark => benchmark.is_control)
    .map(control => Run { name: control.name, times: warm_times(control, rule) })
}

// Any yardstick is a control, and the benchmark isn't. The two share a build, and the benchmark and
// every control can be divided by it.
spec fn can_use_yardstick(benchmark: Benchmark, times: [Time?], controls: [Run]) -> Bool {
  name = benchmark.yardstick else return true
  at = controls.find_where(control => control.name == name) else return false
  not benchmark.is_control
    and share_a_build(times, controls[at].times)
    and can_divide(times, controls[at].times)
    and controls.all(control => can_divide(control.times, controls[at].times))
}

// The history with just the times that its stretches and shifts were found from.
pub spec fn judged(history: History) -> History {
  if history.yardstick is none { return history }
  History {
    ..history,
    times: history.relative_times,
    yardstick: none,
    relative_times: [],
    left_out: 0,
  }
}

// The history has nothing that comes from a yardstick.
pub spec fn is_absolute(history: History) -> Bool {
  history.relative_times.is_empty()
    and history.left_out == 0
    and history.shifts.all(shift => shift.yardstick is none)
}

// The history's yardstick is one of those controls, and it's measured against that one.
pub spec fn is_relative(history: History, controls: [Run], options: Options) -> Bool {
  any k in 0..controls.size { is_against(history, controls[k], controls, options) }
}

spec fn is_against(history: History, yardstick: Run, controls: [Run], options: Options) -> Bool {
  opaque
  history.yardstick == yardstick.name
    and are_quotients(history.relative_times, history.times, yardstick.times)
    and history.left_out == lost_builds(history.times, yardstick.times, history.times.size)
    and (every shift in history.shifts {
      is_sized(shift, shift.is_gradual)
        and is_own_change(
          shift.yardstick, yardstick.name, yardstick.times, history.relative_times, shift.before,
          shift.after,
        )
    })
    and (history.shifts.is_empty()
      or is_compared_with(judged(history), controls, yardstick, options))
}

// The shifts are read and measured as any others are, but from the controls' divided times.
spec fn is_compared_with(
  history: History,
  controls: [Run],
  yardstick: Run,
  options: Options,
) -> Bool {
  opaque
  any divided: Divided {
    is_read_against(history, divided, controls, yardstick, options)
  }
}

spec fn is_read_against(
  history: History,
  divided: Divided,
  controls: [Run],
  yardstick: Run,
  options: Options,
) -> Bool {
  opaque
  are_divided(divided.controls, controls, yardstick.times)
    and is_read_of(history, divided.controls)
    and is_measured_from(history, evidence_of(history, divided.controls), options)
}

spec fn are_divided(divided: [Subject], controls: [Run], yardstick: [Time?]) -> Bool {
  divided.size == controls.size and every k, control in divided {
    control.name == controls[k].name
      and are_quotients(control.series.times, controls[k].times, yardstick)
  }
}

spec fn Divided.is_from(self, controls: [Subject], yardstick: Subject) -> Bool {
  @controls.is_empty() or are_divided(@controls, runs_of(controls), yardstick.series.times)
}

spec fn pass_checks(benchmarks: [Benchmark], subjects: [Subject], controls: [Subject]) -> Bool {
  subjects.size == benchmarks.size and every i, benchmark in benchmarks {
    can_use_yardstick(benchmark, subjects[i].series.times, runs_of(controls))
  }
}

// Checking the subjects is the same as checking the benchmarks that they came from.
proof fn checks_agree(benchmarks: [Benchmark], subjects: [Subject], rule: WarmUp) {
  spec controls = subjects.filter(subject => subject.is_control)

  require subjects.size == benchmarks.size and every i, subject in subjects {
    subject.name == benchmarks[i].name
      and subject.is_control == benchmarks[i].is_control
      and identical(subject.series.times, warm_times(benchmarks[i], rule))
  }

  claim pass_checks(benchmarks, subjects, controls) == can_use_yardsticks(benchmarks, rule)
  claim identical(runs_of(controls), warm_runs(benchmarks, rule))

  if subjects.size > 0 {
    checks_agree(benchmarks[..subjects.size - 1], subjects[..subjects.size - 1], rule)
  }

  prove identical(runs_of(controls), warm_runs(benchmarks, rule))
}
