// Finds the machine's moves in a benchmark. Those are its sudden shifts that are the environment's,
// and any other steps, however small, that came at once and that the controls match.
//
// A slope is cut into steps too, and a control that creeps matches each of them. Leaving those out
// would take a decline in the code with them. So a control has to show that the machine was at rest
// on both sides.
import ./blame { Reading, cause_from }
import ./controls { as_change, border_change, read_control }
import ./onset
import ./options { MinBuilds, Options }
import ./rest { find_move, prominence }
import ./series { Series, Subject }
import ./shifts { Shift }
import ./stretches { Stretch, log_change }

// How many standard errors a move has to stand out by. The benchmark's stretches are known to
// differ already, so it has less to show.
const control_prominence = 2.5
const own_prominence = 1.0

// The machine's move from one stretch to the next, and the controls' readings across it.
pub data Transition { before: Stretch, after: Stretch, readings: List<Reading> }

// Returns the transition at each step, if any. `big_steps` has those that reach the minimum size.
pub fn find_transitions(
  subject: Subject,
  stretches: [Stretch],
  big_steps: [Shift?],
  controls: [Subject],
  options: Options,
) -> List<Transition?> {
  List.filled_by(stretches.size, to => {
    if big_steps[to] is some(shift) {
      if shift.cause is not :environment { return none }
      if not shift.is_gradual {
        return some(Transition {
          before: shift.before,
          after: shift.after,
          readings: shift.controls,
        })
      }
    }

    if to == 0 {
      none
    } else {
      transition(subject, stretches[to - 1], stretches[to], controls, options)
    }
  })
}

fn transition(
  subject: Subject,
  before: Stretch,
  after: Stretch,
  controls: [Subject],
  options: Options,
) -> Transition? {
  series = subject.series
  is_quick = if subject.is_control {
    moves_along(series, series, before, after, options.min_builds)
  } else {
    controls.any(control => moves_along(control.series, series, before, after, options.min_builds))
  }

  if not (is_quick and prominence(series, before, after) >= own_prominence) { return none }
  if subject.is_control { return Transition { before, after, readings: [] } }

  moved = as_change(try border_change(series, before, after, options.min_builds))
  readings =
    controls.map(control => read_control(control, series, before, after, [], moved, options))
  if cause_from(readings) is not :environment { return none }
  Transition { before, after, readings }
}

// Whether the control went from rest to rest just as the benchmark went from one stretch to the
// next.
fn moves_along(
  control: Series,
  series: Series,
  before: Stretch,
  after: Stretch,
  min_builds: MinBuilds,
) -> Bool {
  (start, end) =
    find_move(control, before, after, log_change(before, after).value) else return false
  suspects = onset.suspects(series, before, after)
  prominence(control, before, after) >= control_prominence
    and not start.is_far_from(suspects, series, min_builds)
    and not end.is_far_from(suspects, series, min_builds)
}
