// Follows a benchmark's level from stretch to stretch, leaving out the machine's moves. Step i is
// the one into stretch i.
import ./controls { LeftOut }
import ./estimates { Estimate }
import ./move_effects { MoveEffect }
import ./moves { Move }
import ./stretches { Stretch, change, log_change }

pub type Course {
  pub readonly stretches: List<Stretch>,
  states: List<MachineState>,
  moves: List<Move?>,
}
  // Only a move changes what the machine has done.
  claim every to, state in @states {
    every from in state.last_move..to { @states[from].standing == state.standing }
  }

// What the machine had done by one stretch.
data MachineState {
  // The latest step that was in a move, or 0 if there's been none.
  last_move: Size = 0,
  // The stretch whose speed that move went back to, if it did.
  back_to: Size? = none,
  // The latest move that hasn't been undone, or 0, and the error in measuring it.
  standing: Size = 0,
  error: F64 = 0.0,
  // Whether the machine is partway through a move, so that the stretch has no level without it.
  is_midway: Bool = false,
  // The factor by which the moves so far have changed the benchmark's time.
  machine: F64 = 1.0,
  // Whether that was worked out without leaving the range in which a float has all of its digits.
  is_precise: Bool = true,
}

// The factor by which those moves had changed the benchmark's time, by stretch `at`.
pub spec fn machine_at(stretches: [Stretch], effects: [MoveEffect?], at: Int) -> F64 {
  decreases max(at, 0)

  if not (0 < at < min(stretches.size, effects.size)) { return 1.0 }
  (before, after) = (stretches[at - 1].median, stretches[at].median)
  match effects[at] {
    none | some(:midway) => machine_at(stretches, effects, at - 1)
    some(:back_to(stretch)) => if stretch < at {
      machine_at(stretches, effects, stretch)
    } else {
      1.0
    }
    // Apart from rounding, the second factor is just `moved.value.exp()`.
    some(:by(moved)) => machine_at(stretches, effects, at - 1)
      * (after / before * (moved.value - (after.ln() - before.ln())).exp())
  }
}

// The change between two stretches' medians, once each is divided by the machine's factor.
pub spec fn size_without(effects: [MoveEffect?], stretches: [Stretch], from: Int, to: Int) -> F64 {
  opaque
  if not (0 <= from < to < min(stretches.size, effects.size)) { return 0.0 }
  if every step in from + 1..=to { effects[step] is none } {
    return change(stretches[from], stretches[to])
  }

  before = stretches[from].median / machine_at(stretches, effects, from)
  after = stretches[to].median / machine_at(stretches, effects, to)
  (after - before) / before
}

// `effects` has an item for each step, and so does `moves`, if there are any.
pub fn Course.new(stretches: [Stretch], effects: [MoveEffect?], moves: [Move?] = []) -> Course {
  require stretches.size > 0 and effects.size == stretches.size
  claim identical(result.stretches, stretches)
  claim every to in 0..stretches.size {
    last = result.last_move(to)
    last <= to and (last == 0 or effects[last] is not none)
  }

  claim every to in 0..stretches.size {
    every from in 0..to {
      identical(result.size(from, to), size_without(effects, stretches, from, to))
    }
  }

  claim every to in 0..stretches.size {
    every step in result.last_move(to) + 1..=to { effects[step] is none }
  }

  var states: List<MachineState> = [MachineState {}]
  for step in 1..stretches.size {
    // This is the claim on Course, for the stretches so far.
    invariant states.size == step and every to, state in states {
      every from in state.last_move..to { states[from].standing == state.standing }
    }

    invariant every at, state in states {
      identical(state.machine, machine_at(stretches, effects, at))
    }

    invariant every at, state in states {
      every later in state.last_move + 1..=at { effects[later] is none }
    }

    states.push(match effects[step] {
      none => states[step - 1]
      some(:midway) => MachineState { ..states[step - 1], last_move: step, is_midway: true }
      some(:back_to(stretch)) => MachineState {
        ..states[stretch],
        last_move: step,
        back_to: stretch,
      }
      some(:by(moved)) => {
        ratio = factor(moved, stretches[step - 1], stretches[step])
        machine = states[step - 1].machine * ratio
        is_precise = states[step - 1].is_precise and is_normal(ratio) and is_normal(machine)
        MachineState { last_move: step, standing: step, error: moved.error, machine, is_precise }
      }
    })
  }

  Course { stretches, states, moves }
}

// Starting from the medians keeps this exact when the machine made the whole step, so that a total
// of just the minimum size isn't lost to rounding.
fn factor(moved: Estimate, before: Stretch, after: Stretch) -> F64 {
  after.median / before.median * moved.minus(log_change(before, after)).value.exp()
}

fn is_normal(ratio: F64) -> Bool { F64.smallest_normal() <= ratio <= F64.max_value() }

pub fn Course.last_move(self, at: Size) -> Size { @states[at].last_move }

// Whether any step on the way from one stretch to a later one is in a move.
pub fn Course.has_move(self, from: Size, to: Size) -> Bool { @last_move(to) > from }

pub fn Course.is_in_move(self, step: Size) -> Bool { @has_move(step - 1, step) }

// Whether a move is at one of builds first..=last.
pub fn Course.has_move_in(self, first: Int, last: Int) -> Bool {
  from = max(@stretches.partition_point(stretch => stretch.start < first) - 1, 0)
  to = max(@stretches.partition_point(stretch => stretch.start <= last) - 1, 0)
  @has_move(from, to)
}

// If the step's move takes the machine back to its speed in an earlier stretch, returns that
// stretch.
pub fn Course.back_to(self, step: Size) -> Size? {
  var last = step
  while @states[last].is_midway { last += 1 }
  if @is_in_move(step) { @states[last].back_to } else { none }
}

// Returns a stretch without its last builds, if the machine had begun a move in them.
pub fn Course.until_move(self, at: Size) -> Stretch {
  if @moves.get(at + 1) is some(some(next)) and next.from == at {
    return next.before(@stretches[at])
  }

  @stretches[at]
}

// Returns a stretch without its first builds, if the machine was still making a move in them.
pub fn Course.since_move(self, at: Size) -> Stretch {
  if @moves.get(at) is some(some(last)) and last.to == at { return last.after(@stretches[at]) }

  @stretches[at]
}

// Returns the change from one stretch to a later one, as a fraction of the earlier time.
pub fn Course.size(self, from: Size, to: Size) -> F64 {
  if not @has_move(from, to) { return change(@stretches[from], @stretches[to]) }
  (@level(to) - @level(from)) / @level(from)
}

// Whether the moves between two stretches can be left out. They can't if they're beyond a float, or
// if either stretch is partway through one.
pub fn Course.can_measure(self, from: Size, to: Size) -> Bool {
  not @has_move(from, to)
    or (@states[from].has_level() and @states[to].has_level() and @level(to).is_finite())
}

fn MachineState.has_level(self) -> Bool { @is_precise and not @is_midway }

fn Course.level(self, at: Size) -> F64 { @stretches[at].median / @states[at].machine }

// Estimates that change, with an error that grows with each move that has to be measured.
pub fn Course.change(self, from: Size, to: Size) -> Estimate {
  var error = log_change(@stretches[from], @stretches[to]).error
  for move in @left_out(from, to) { error = error.hypot(move.error) }
  Estimate.of_size(@size(from, to), error)
}

// Returns the moves that `size` leaves out, so that the controls can leave out just the same.
// They're those that stand at one end and not at the other.
pub fn Course.left_out(self, from: Size, to: Size) -> List<LeftOut> {
  claim if from <= to and not @has_move(from, to) { result.is_empty() }

  var found = List<LeftOut>(), earlier = @states[from].standing, later = @states[to].standing
  while earlier != later {
    step = max(earlier, later)
    var start = step - 1
    while @states[start].is_midway { start -= 1 }
    found.push(LeftOut {
      before: @until_move(start),
      after: @since_move(step),
      error: @states[step].error,
      is_reversed: step == earlier,
    })

    previous = @states[start].standing
    if step == earlier { earlier = previous } else { later = previous }
  }

  found
}
