// What's known of the controls as subjects carries over to their histories.
part of benchshift

// All that `analyze` claims of one history, in terms of subjects.
spec fn is_found_for(
  history: History,
  subject: Subject,
  controls: [Subject],
  options: Options,
) -> Bool {
  opaque
  history.name == subject.name
    and history.is_control == subject.is_control
    and identical(history.times, subject.series.times)
    and history.discarded == subject.discarded
    and is_divided(judged(history), subject.series.times.size, options)
    and is_flagged(history, options)
    and is_marked(history, options)
    and is_explained(history, controls.size)
    and if history.yardstick is none {
      is_absolute(history)
        and is_read_of(history, controls)
        and is_measured_from(history, evidence_of(history, controls), options)
    } else {
      is_relative(history, runs_of(controls), options)
    }
}

// A control isn't compared with any.
proof fn needs_no_controls(
  history: History,
  subject: Subject,
  controls: [Subject],
  options: Options,
) {
  claim if subject.is_control
      and history.yardstick is none
      and is_found_for(history, subject, [], options) {
    is_found_for(history, subject, controls, options)
  }
}

spec fn is_read_of(history: History, controls: [Subject]) -> Bool {
  every shift in history.shifts {
    shift.benchmark == history.name
      and (history.is_control
        or (shift.controls.size == controls.size and every k, control in controls {
          shift.controls[k].control == control.name
            and if is_within(control.series.times, shift.before, shift.after) {
              is_reading_of(
                shift.controls[k],
                times_alongside(control.series.times, history.times),
                shift.before,
                shift.after,
                crosses_move(shift, history.shifts, evidence_of(history, controls)),
              )
            }
        }))
  }
}

spec fn evidence_of(history: History, controls: [Subject]) -> Evidence {
  Evidence {
    is_control: history.is_control,
    times: history.times,
    stretches: history.stretches,
    controls: if history.is_control {
      []
    } else {
      controls.map(control => times_alongside(control.series.times, history.times))
    },
  }
}

spec fn are_alike(subjects: [Subject], histories: [History]) -> Bool {
  subjects.size == histories.size and every i, history in histories {
    history.name == subjects[i].name
      and history.is_control == subjects[i].is_control
      and identical(history.times, subjects[i].series.times)
  }
}

proof fn reads_histories(
  subjects: [Subject],
  histories: [History],
  builds: Size,
  options: Options,
) {
  spec controls = subjects.filter(subject => subject.is_control)

  require subjects.size == histories.size and every i, history in histories {
    subjects[i].series.times.size == builds
      and is_found_for(history, subjects[i], controls, options)
  }

  claim every i, history in histories {
    history.name == subjects[i].name
      and history.is_control == subjects[i].is_control
      and identical(history.times, subjects[i].series.times)
      and history.discarded == subjects[i].discarded
      and is_divided(judged(history), builds, options)
      and is_flagged(history, options)
      and is_marked(history, options)
      and is_explained(history, controls.size)
  }

  claim every history in histories { is_based_on(history, histories, options) }

  controls_are_alike(subjects, histories)
  prove identical(controls_in(histories), runs_of(controls))
  prove every history in histories {
    identical(evidence_of(history, controls), evidence_for(history, histories))
  }

  prove every control in histories.filter(other => other.is_control) {
    control.times.size == builds
  }
}

proof fn controls_are_alike(subjects: [Subject], histories: [History]) {
  require are_alike(subjects, histories)
  claim are_alike(
    subjects.filter(subject => subject.is_control),
    histories.filter(other => other.is_control),
  )

  if subjects.size > 0 {
    controls_are_alike(subjects[..subjects.size - 1], histories[..histories.size - 1])
  }
}
