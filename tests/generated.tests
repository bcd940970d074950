// The pieces that generated histories are made from, where several files use them.
import ../analysis/samples { steps }

pub type Length = Size where 3 <= it <= 12
pub type Level = Int where 0 <= it <= 6

pub type Quick = Int where 1 <= it <= 12
pub type Swing = Int where -40 <= it <= 60

// Each level is at least 10% from every other.
pub fn staircase(pieces: [(Length, Level)]) -> List<F64> {
  steps([(3, 100.0)] + pieces.map(((builds, level)) => (Size(builds), 100.0 + 20.0 * F64(level))))
}

// The code gets that many small steps slower, or the machine goes to a level.
pub type Event = code(Nudge) | machine(Level)
pub type Nudge = Int where -1 <= it <= 2

// Returns the code's cost and the machine's factor in each build. A small step is 2%, or -2% if the
// code is improving, and each of the machine's levels is at least 9% from every other.
pub fn play(events: [(Length, Event)], is_improving: Bool) -> (List<F64>, List<F64>) {
  var costs = steps([(3, 100.0)]), factors = steps([(3, 1.0)]), nudges = 0, factor = 1.0
  for (builds, event) in events {
    match event {
      :code(nudge) => nudges += if is_improving { -nudge } else { nudge }
      :machine(level) => factor = (1.1).pow(F64(level - 3))
    }

    costs.grow_by(builds, 100.0 * (1.02).pow(F64(nudges)))
    factors.grow_by(builds, factor)
  }

  (costs, factors)
}
