// Decides which runs of steps between stretches are worth flagging as gradual shifts.
import ./course { Course }
import ./options { MinSize }

// A span takes in one more step only if that makes it at most this many times as long. Otherwise it
// had ended, and the step is a separate matter.
const max_growth = 3

// The run of steps from one stretch to a later one, by their positions.
pub data Span { from: Size, to: Size }

// Finds each run of steps that adds up to `min_size`, leaving out the machine's moves. Its ends
// have to be `threshold` standard errors apart, as neighbors already are. `is_sudden(i)` says
// whether step i is a sudden shift. That ends a span, unless it's in a move.
pub fn gradual_spans(
  course: Course,
  min_size: MinSize,
  threshold: F64,
  is_sudden: pure fn(Size) -> Bool,
) -> List<Span> {
  claim every span in result {
    span.from < span.to < course.stretches.size and span.is_big(course, min_size)
  }

  claim every j in 0..result.size {
    every i in 0..j { result[i].to <= result[j].from }
  }

  claim every span in result {
    every step in span.from + 1..=span.to { not is_sudden(step) or course.is_in_move(step) }
  }

  claim every i in 1..course.stretches.size {
    if not is_sudden(i) and not course.is_in_move(i) and course.size(i - 1, i).abs() >= min_size {
      result.any(span => span.from < i <= span.to)
    }
  }

  var spans = List<Span>(), first = 0
  for to in 1..course.stretches.size {
    invariant first < to and every span in spans { span.to <= first }
    invariant every step in first + 1..to { not is_sudden(step) or course.is_in_move(step) }

    if is_sudden(to) and not course.is_in_move(to) {
      first = to
    } else if spans.last() is some(last)
        and last.to == first
        and last.grows_to(Span { ..last, to }, course, min_size) {
      spans[spans.size - 1].to = to
      first = to
    } else if span_ending_at(course, first, to, min_size, threshold) is some(span) {
      spans.push(span)
      first = to
    }
  }

  spans
}

// Looks for a span that ends at `to`, and starts no earlier than `first`.
fn span_ending_at(
  course: Course,
  first: Size,
  to: Size,
  min_size: MinSize,
  threshold: F64,
) -> Span? {
  claim if result is some(span) {
    first <= span.from < to and span.to == to and span.is_big(course, min_size)
  }

  claim if first < to and not course.is_in_move(to) and course.size(to - 1, to).abs() >= min_size {
    result is not none
  }

  for from in reverse first..to {
    var span = Span { from, to }
    if not span.is_big(course, min_size) or not span.is_clear(course, threshold) { continue }

    // That's the shortest span that's big enough, but the shift may have begun before it.
    for earlier in reverse first..from {
      if span.grows_to(Span { ..span, from: earlier }, course, min_size) {
        span.from = earlier
      } else if not course.is_in_move(earlier + 1) {
        break
      }
    }

    return span.with_whole_spell(course, first, min_size)
  }

  none
}

// What's left over when the machine comes back may have come at any move since it went away. So a
// span that starts with that reaches back over them all, though to no earlier than `first`. It has
// to stay clear of the noise, or no control with as much noise could match it.
fn Span.with_whole_spell(self, course: Course, first: Size, min_size: MinSize) -> Span {
  from = course.back_to(@from + 1) else return self
  longer = Span { ..self, from }
  is_same_way = (course.size(from, @to) > 0.0) == (course.size(@from, @to) > 0.0)
  if first <= from < @from
      and is_same_way
      and longer.is_big(course, min_size)
      and course.change(from, @to).is_clear() {
    longer
  } else {
    self
  }
}

pub fn Span.is_big(self, course: Course, min_size: MinSize) -> Bool {
  course.can_measure(@from, @to) and course.size(@from, @to).abs() >= min_size
}

fn Span.is_clear(self, course: Course, threshold: F64) -> Bool {
  if @to - @from == 1 and not course.is_in_move(@to) { return true }
  change = course.change(@from, @to)
  change.value.abs() >= threshold * change.error
}

// Whether a longer span carries this one on, further in the same direction and without a long
// pause.
fn Span.grows_to(self, longer: Span, course: Course, min_size: MinSize) -> Bool {
  (size, longer_size) = (course.size(@from, @to), course.size(longer.from, longer.to))

  // Leaving out a move is inexact, so what's gained across one has to be more than the error.
  crosses_move = course.has_move(longer.from, @from) or course.has_move(@to, longer.to)
  margin = if crosses_move { course.change(longer.from, longer.to).error } else { 0.0 }
  (if size > 0.0 { longer_size > size + margin } else { longer_size < size - margin })
    and longer.is_big(course, min_size)
    and longer.duration(course) <= max_growth * @duration(course)
}

// Counts the builds from the span's first step to its last. A span of one step took about as long
// as the shorter of its stretches.
fn Span.duration(self, course: Course) -> Int {
  (before, after) = (course.stretches[@from], course.stretches[@to])
  if @to - @from > 1 { return after.start - before.end }
  min(before.end - before.start, after.end - after.start)
}
