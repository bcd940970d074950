// Decides which differences between stretches are worth flagging.
import ./options { MinSize }
import ./stretches { Stretch, separation }

// A gradual move takes in one more step only if that makes it at most this many times as long.
// Otherwise it had ended, and the step is a separate matter.
const max_growth = 3

// A change from one stretch to a later one, by their positions.
pub data Move { from: Size, to: Size, is_gradual: Bool }

// Returns the change as a fraction of the earlier time. It's positive if the benchmark got slower.
pub fn change(before: Stretch, after: Stretch) -> F64 {
  (after.median - before.median) / before.median
}

// Finds each step that's at least `min_size`, and each run of smaller steps that adds up to that.
// The ends of such a run have to be `threshold` standard errors apart, as neighbors already are.
// `is_sudden(i)` says whether the step into stretch i came all at once, and so stands alone if it's
// big.
pub fn find_moves(
  stretches: [Stretch],
  min_size: MinSize,
  threshold: F64,
  is_sudden: fn(Size) -> Bool,
) -> List<Move> {
  claim every move in result {
    move.from < move.to < stretches.size and move.is_big(stretches, min_size)
  }

  claim every i in 1..result.size { result[i - 1].to <= result[i].from }
  claim every i in 1..stretches.size {
    if change(stretches[i - 1], stretches[i]).abs() >= min_size {
      result.any(move => move.from < i <= move.to)
    }
  }

  var moves = List<Move>()
  for to in 1..stretches.size {
    step = Move { from: to - 1, to, is_gradual: false }
    if step.is_big(stretches, min_size) and is_sudden(to) {
      moves.push(step)
    } else if moves.last() is some(last)
        and last.grows_to(Move { ..last, to }, stretches, min_size) {
      moves[moves.size - 1].to = to
    } else if drift(stretches, moves.last()?.to else 0, to, min_size, threshold) is some(move) {
      moves.push(move)
    }
  }

  moves
}

// Looks for a gradual move that ends at `to`, and starts no earlier than `first`.
fn drift(stretches: [Stretch], first: Size, to: Size, min_size: MinSize, threshold: F64) -> Move? {
  claim if result is some(move) {
    first <= move.from < to and move.to == to and move.is_big(stretches, min_size)
  }

  claim if first < to and change(stretches[to - 1], stretches[to]).abs() >= min_size {
    result is not none
  }

  for from in reverse first..to {
    var move = Move { from, to, is_gradual: true }
    if not move.is_big(stretches, min_size) { continue }
    if from < to - 1 and separation(stretches[from], stretches[to]) < threshold { continue }

    // That's the shortest move that's big enough, but the drift may have begun before it.
    while move.from > first
        and move.grows_to(Move { ..move, from: move.from - 1 }, stretches, min_size) {
      move.from -= 1
    }

    return move
  }

  none
}

pub fn Move.is_big(self, stretches: [Stretch], min_size: MinSize) -> Bool {
  @size(stretches).abs() >= min_size
}

// Whether a longer move carries this one on, further in the same direction and without a long
// pause.
fn Move.grows_to(self, longer: Move, stretches: [Stretch], min_size: MinSize) -> Bool {
  (size, longer_size) = (@size(stretches), longer.size(stretches))
  @is_gradual
    and (if size > 0.0 { longer_size > size } else { longer_size < size })
    and longer.is_big(stretches, min_size)
    and longer.duration(stretches) <= max_growth * @duration(stretches)
}

fn Move.size(self, stretches: [Stretch]) -> F64 { change(stretches[@from], stretches[@to]) }

// Counts the builds from the move's first step to its last. A gradual move of one step took about
// as long as the shorter of its stretches.
fn Move.duration(self, stretches: [Stretch]) -> Int {
  (before, after) = (stretches[@from], stretches[@to])
  if @to - @from > 1 { return after.start - before.end }
  min(before.end - before.start, after.end - after.start)
}
