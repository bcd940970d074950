// Decides which runs of steps between stretches are worth flagging as gradual shifts.
import ./course { Course }
import ./options { MinSize }

// A move takes in one more step only if that makes it at most this many times as long. Otherwise it
// had ended, and the step is a separate matter.
const max_growth = 3

// A change from one stretch to a later one, by their positions.
pub data Move { from: Size, to: Size }

// Finds each run of steps that adds up to `min_size`, leaving out the machine's jumps. Its ends
// have to be `threshold` standard errors apart, as neighbors already are. `is_sudden(i)` says
// whether step i is a sudden shift. That ends a move, unless it's a jump.
pub fn find_drifts(
  course: Course,
  min_size: MinSize,
  threshold: F64,
  is_sudden: pure fn(Size) -> Bool,
) -> List<Move> {
  claim every move in result {
    move.from < move.to < course.stretches.size and move.is_big(course, min_size)
  }

  claim every j in 0..result.size {
    every i in 0..j { result[i].to <= result[j].from }
  }

  claim every move in result {
    every step in move.from + 1..=move.to { not is_sudden(step) or course.is_jump(step) }
  }

  claim every i in 1..course.stretches.size {
    if not is_sudden(i) and not course.is_jump(i) and course.size(i - 1, i).abs() >= min_size {
      result.any(move => move.from < i <= move.to)
    }
  }

  var moves = List<Move>(), first = 0
  for to in 1..course.stretches.size {
    invariant first < to and every move in moves { move.to <= first }
    invariant every step in first + 1..to { not is_sudden(step) or course.is_jump(step) }

    if is_sudden(to) and not course.is_jump(to) {
      first = to
    } else if moves.last() is some(last)
        and last.to == first
        and last.grows_to(Move { ..last, to }, course, min_size) {
      moves[moves.size - 1].to = to
      first = to
    } else if drift(course, first, to, min_size, threshold) is some(move) {
      moves.push(move)
      first = to
    }
  }

  moves
}

// Looks for a move that ends at `to`, and starts no earlier than `first`.
fn drift(course: Course, first: Size, to: Size, min_size: MinSize, threshold: F64) -> Move? {
  claim if result is some(move) {
    first <= move.from < to and move.to == to and move.is_big(course, min_size)
  }

  claim if first < to and not course.is_jump(to) and course.size(to - 1, to).abs() >= min_size {
    result is not none
  }

  for from in reverse first..to {
    var move = Move { from, to }
    if not move.is_big(course, min_size) or not move.is_clear(course, threshold) { continue }

    // That's the shortest move that's big enough, but the drift may have begun before it.
    for earlier in reverse first..from {
      if move.grows_to(Move { ..move, from: earlier }, course, min_size) {
        move.from = earlier
      } else if not course.is_jump(earlier + 1) {
        break
      }
    }

    return move.with_whole_spell(course, first, min_size)
  }

  none
}

// What's left over when the machine comes back may have come at any jump since it went away. So a
// move that starts with that reaches back over them all, though to no earlier than `first`. It has
// to stay clear of the noise, or no control with as much noise could match it.
fn Move.with_whole_spell(self, course: Course, first: Size, min_size: MinSize) -> Move {
  from = course.back_to(@from + 1) else return self
  longer = Move { ..self, from }
  is_same_way = (course.size(from, @to) > 0.0) == (course.size(@from, @to) > 0.0)
  if first <= from < @from
      and is_same_way
      and longer.is_big(course, min_size)
      and course.change(from, @to).is_clear() {
    longer
  } else {
    self
  }
}

pub fn Move.is_big(self, course: Course, min_size: MinSize) -> Bool {
  course.can_measure(@from, @to) and course.size(@from, @to).abs() >= min_size
}

fn Move.is_clear(self, course: Course, threshold: F64) -> Bool {
  if @to - @from == 1 and not course.is_jump(@to) { return true }
  change = course.change(@from, @to)
  change.size.log1p().abs() >= threshold * change.error
}

// Whether a longer move carries this one on, further in the same direction and without a long
// pause.
fn Move.grows_to(self, longer: Move, course: Course, min_size: MinSize) -> Bool {
  (size, longer_size) = (course.size(@from, @to), course.size(longer.from, longer.to))

  // Leaving out a jump is inexact, so what's gained across one has to be more than the error.
  crosses_jump = course.has_jump(longer.from, @from) or course.has_jump(@to, longer.to)
  margin = if crosses_jump { course.change(longer.from, longer.to).error } else { 0.0 }
  (if size > 0.0 { longer_size > size + margin } else { longer_size < size - margin })
    and longer.is_big(course, min_size)
    and longer.duration(course) <= max_growth * @duration(course)
}

// Counts the builds from the move's first step to its last. A move of one step took about as long
// as the shorter of its stretches.
fn Move.duration(self, course: Course) -> Int {
  (before, after) = (course.stretches[@from], course.stretches[@to])
  if @to - @from > 1 { return after.start - before.end }
  min(before.end - before.start, after.end - after.start)
}
