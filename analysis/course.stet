// Follows a benchmark's level from stretch to stretch, leaving out the machine's jumps. Step i is
// the one into stretch i.
import ./blame { Change }
import ./controls { LeftOut }
import ./jumps { Jump }
import ./stretches { Stretch, change, log_change }

pub type Course { pub readonly stretches: List<Stretch>, jumps: List<Jump?>, points: List<Point> }

// Where the benchmark had got to by one stretch. These are running totals, so that measuring a
// change takes no longer for having many steps in it.
data Point {
  // The latest step that was a jump, or 0 if there's been none.
  last_jump: Size = 0,
  // The factor by which the jumps so far have changed the benchmark's time.
  machine: F64 = 1.0,
  // The squared errors in that, from the jumps that lasted and from a spell that isn't over yet.
  variance: F64 = 0.0,
  spell_variance: F64 = 0.0,
}

// `jumps` has an item for each step.
pub fn Course.new(stretches: [Stretch], jumps: [Jump?]) -> Course {
  require stretches.size > 0 and jumps.size == stretches.size
  claim identical(result.stretches, stretches)
  claim every to in 0..stretches.size {
    last = result.last_jump(to)
    last <= to and (last == 0 or jumps[last] is not none)
  }

  var points: List<Point> = [Point {}]
  for step in 1..stretches.size {
    var point = points[step - 1]
    if jumps[step] is some(jump) {
      if jump.partner is some(start) and start < step {
        // A spell that's over leaves nothing behind, however well it was measured.
        point = points[start - 1]
      } else {
        point.take_in(jump, stretches[step - 1], stretches[step])
      }

      point.last_jump = step
    }

    points.push(point)
  }

  Course { stretches, jumps, points }
}

fn Point.take_in(edit self, jump: Jump, before: Stretch, after: Stretch) {
  // Starting from the medians keeps this exact when the machine made the whole step, so that a
  // total of just the minimum size isn't lost to rounding.
  @machine *= after.median / before.median * jump.moved.minus(log_change(before, after)).value.exp()
  if jump.partner is none {
    @variance += jump.moved.error.powi(2)
  } else {
    @spell_variance = jump.moved.error.powi(2)
  }
}

pub fn Course.last_jump(self, at: Size) -> Size { @points[at].last_jump }

// Whether any step on the way from one stretch to a later one is a jump.
pub fn Course.has_jump(self, from: Size, to: Size) -> Bool { @last_jump(to) > from }

pub fn Course.is_jump(self, step: Size) -> Bool { @has_jump(step - 1, step) }

// Returns the change from one stretch to a later one, as a fraction of the earlier time.
pub fn Course.size(self, from: Size, to: Size) -> F64 {
  if not @has_jump(from, to) { return change(@stretches[from], @stretches[to]) }
  (@level(to) - @level(from)) / @level(from)
}

fn Course.level(self, at: Size) -> F64 { @stretches[at].median / @points[at].machine }

// Returns that change with its error, which grows with each jump that has to be measured.
pub fn Course.change(self, from: Size, to: Size) -> Change {
  var error = log_change(@stretches[from], @stretches[to]).error
  if @has_jump(from, to) {
    (first, last) = (@points[from], @points[to])
    variance = last.variance - first.variance + first.spell_variance + last.spell_variance
    error = error.hypot(variance.sqrt())
  }

  Change { size: @size(from, to), error }
}

// Returns the jumps that `size` leaves out, so that the controls can leave out just the same.
pub fn Course.left_out(self, from: Size, to: Size) -> List<LeftOut> {
  var found = List<LeftOut>()
  for step in from + 1..=to {
    jump = @jumps[step] else continue
    if jump.partner is some(partner) and from < partner <= to { continue }

    // The end of a spell counts as its start, in reverse.
    at = min(step, jump.partner else step)
    found.push(LeftOut {
      before: @stretches[at - 1],
      after: @stretches[at],
      is_reversed: at < step,
    })
  }

  found
}
