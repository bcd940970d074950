// Finds each benchmark's history, from its own times or from its relative ones.
part of benchshift

// `control_shifts` has each control's own shifts.
fn history_of(
  subject: Subject,
  controls: [Subject],
  control_shifts: [List<Shift>],
  options: Options,
) -> History {
  proved require not subject.is_control or controls.is_empty()
  claim result.yardstick is none
  claim subject.yardstick is not none or is_found_for(result, subject, controls, options)

  steady = stretches.divide(subject.series, options.min_builds)
  history_with(subject, steady, controls, control_shifts, options)
}

// Does the same, where `steady` has the subject's stretches already.
fn history_with(
  subject: Subject,
  steady: [Stretch],
  controls: [Subject],
  control_shifts: [List<Shift>],
  options: Options,
) -> History {
  proved require not subject.is_control or controls.is_empty()
  proved require divide_times(steady, subject.series.times, options)
  claim identical(result.stretches, steady) and result.shifts.all(shift => is_of(shift, subject))
  claim result.yardstick is none and result.relative_times.is_empty() and result.left_out == 0
  claim result.name == subject.name and result.is_control == subject.is_control
  claim identical(result.times, subject.series.times) and result.discarded == subject.discarded
  claim is_divided(result, subject.series.times.size, options)
  claim is_marked(result, options)
  claim is_flagged(result, options) and is_explained(result, controls.size)
  claim is_read_of(result, controls)
    and is_measured_from(result, evidence_of(result, controls), options)

  alongside = controls.map(control => control.alongside(subject.series))
  history = History {
    name: subject.name,
    is_control: subject.is_control,
    times: subject.series.times,
    discarded: subject.discarded,
    stretches: steady,
    shifts: find_shifts(subject, steady, alongside, control_shifts, options),
  }

  prove identical(evidence(subject, history.stretches, alongside), evidence_of(history, controls))
  history
}

// The controls with their times divided by one yardstick's, and their own shifts in those times.
// Every control could be a yardstick, so neither is worked out until a benchmark needs it.
type Divided {
  controls: List<Subject> = [],
  // A control's list is empty until its position is among those that were searched.
  shifts: List<List<Shift>> = [],
  searched: Set<Size> = Set(),
}

// Returns a history for each benchmark that has a yardstick. Those that share one also share the
// work of dividing the controls by it.
fn relative_histories(
  benchmarks: [Benchmark],
  subjects: [Subject],
  controls: [Subject],
  options: Options,
) -> List<History?> {
  proved require subjects.size == benchmarks.size and every i, benchmark in benchmarks {
    benchmark.yardstick is not some(name)
      or (not subjects[i].is_control and controls.any(control => control.name == name))
  }

  claim result.size == benchmarks.size and every i, found in result {
    found?.yardstick == benchmarks[i].yardstick
      and (found is not some(history) or is_found_for(history, subjects[i], controls, options))
  }

  var histories = List<History?>.filled(benchmarks.size, none)
  for done, yardstick in controls {
    invariant histories.size == benchmarks.size and every j, found in histories {
      if found is some(history) {
        history.yardstick == benchmarks[j].yardstick
          and is_found_for(history, subjects[j], controls, options)
      } else {
        every k in 0..done { benchmarks[j].yardstick != controls[k].name }
      }
    }

    var divided = Divided {}
    for i, benchmark in benchmarks {
      invariant divided.is_from(controls, yardstick)
      invariant histories.size == benchmarks.size and every j, found in histories {
        if found is some(history) {
          history.yardstick == benchmarks[j].yardstick
            and is_found_for(history, subjects[j], controls, options)
        } else {
          (j >= i or benchmarks[j].yardstick != yardstick.name)
            and every k in 0..done { benchmarks[j].yardstick != controls[k].name }
        }
      }

      if benchmark.yardstick == yardstick.name {
        histories[i] = relative_history(subjects[i], yardstick, controls, edit divided, options)
      }
    }
  }

  histories
}

fn relative_history(
  subject: Subject,
  yardstick: Subject,
  controls: [Subject],
  edit divided: Divided,
  options: Options,
) -> History {
  proved require not subject.is_control and controls.any(control => identical(control, yardstick))
  proved require divided.is_from(controls, yardstick)
  claim divided.is_from(controls, yardstick)
  claim result.yardstick == yardstick.name and is_found_for(result, subject, controls, options)

  own = relative(subject, yardstick)
  steady = stretches.divide(own.series, options.min_builds)
  if steady.size > 1 and divided.controls.is_empty() {
    divided.controls = controls.map(control => relative(control, yardstick))
    divided.shifts = controls.map(_ => List<Shift>())
  }

  var found = history_with(own, steady, divided.controls, divided.shifts, options)
  if divided.search_matching(found.shifts, options) {
    found = history_with(own, steady, divided.controls, divided.shifts, options)
  }

  spec plain = found
  history = History {
    ..found,
    times: subject.series.times,
    yardstick: yardstick.name,
    relative_times: found.times,
    left_out: count_left_out(subject.series.times, yardstick.series.times),
  }

  spec run = Run { name: yardstick.name, times: yardstick.series.times }
  prove identical(judged(history), plain)
  prove plain.shifts.is_empty() or is_read_against(plain, divided, runs_of(controls), run, options)
  prove is_against(history, run, runs_of(controls), options)
  history
}

// A control's own shifts only have a say where it matches a sudden shift. This finds those of each
// control that matches one of these, and returns whether any are new.
fn Divided.search_matching(edit self, shifts: [Shift], options: Options) -> Bool {
  claim identical(@controls, old @controls)

  var has_news = false
  for k, control in @controls {
    matches = shifts.any(shift => not shift.is_gradual and shift.controls[k].verdict is :matched)
    if matches and not @searched.has(k) {
      @searched.add(k)
      @shifts[k] = history_of(control, [], [], options).shifts
      has_news = has_news or not @shifts[k].is_empty()
    }
  }

  has_news
}
