// The terms in which the claims describe a history that has a yardstick.
part of benchshift

// A control's name, and its time in each build.
pub spec data Run { name: Text, times: [Time?] }

pub spec fn controls_in(histories: [History]) -> [Run] {
  histories
    .filter(history => history.is_control)
    .map(control => Run { name: control.name, times: control.times })
}

spec fn runs_of(controls: [Subject]) -> [Run] {
  controls.map(control => Run { name: control.name, times: control.series.times })
}

// The history with just the times that its stretches and shifts were found from.
pub spec fn judged(history: History) -> History {
  if history.yardstick is none { return history }
  History {
    ..history,
    times: history.relative_times,
    yardstick: none,
    relative_times: [],
    left_out: 0,
  }
}

// The history has nothing that comes from a yardstick.
pub spec fn is_absolute(history: History) -> Bool {
  history.relative_times.is_empty()
    and history.left_out == 0
    and history.shifts.all(shift => shift.yardstick is none)
}

// The history's yardstick is one of those controls, and it's measured against that one.
pub spec fn is_relative(history: History, controls: [Run], options: Options) -> Bool {
  any k in 0..controls.size { is_against(history, controls[k], controls, options) }
}

spec fn is_against(history: History, yardstick: Run, controls: [Run], options: Options) -> Bool {
  opaque
  history.yardstick == yardstick.name
    and are_quotients(history.relative_times, history.times, yardstick.times)
    and history.left_out == lost_builds(history.times, yardstick.times, history.times.size)
    and (every shift in history.shifts {
      is_own_change(
        shift.yardstick, yardstick.name, yardstick.times, history.relative_times, shift.before,
        shift.after,
      )
    })
    and (history.shifts.is_empty()
      or is_compared_with(judged(history), controls, yardstick, options))
}

// The shifts are read and measured as any others are, but from the controls' divided times.
spec fn is_compared_with(
  history: History,
  controls: [Run],
  yardstick: Run,
  options: Options,
) -> Bool {
  opaque
  any divided: Divided {
    is_read_against(history, divided, controls, yardstick, options)
  }
}

spec fn is_read_against(
  history: History,
  divided: Divided,
  controls: [Run],
  yardstick: Run,
  options: Options,
) -> Bool {
  opaque
  are_divided(divided.controls, controls, yardstick.times)
    and is_read_of(history, divided.controls)
    and is_measured_from(history, evidence_of(history, divided.controls), options)
}

spec fn are_divided(divided: [Subject], controls: [Run], yardstick: [Time?]) -> Bool {
  divided.size == controls.size and every k, control in divided {
    control.name == controls[k].name
      and are_quotients(control.series.times, controls[k].times, yardstick)
  }
}

spec fn Divided.is_from(self, controls: [Subject], yardstick: Subject) -> Bool {
  @controls.is_empty() or are_divided(@controls, runs_of(controls), yardstick.series.times)
}
