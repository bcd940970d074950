// Follows a benchmark's level from stretch to stretch, leaving out the machine's jumps.
//
// Step i is the one into stretch i. A jump is a step that's a sudden shift, and that's put down to
// the environment.
import ./blame { Change }
import ./stretches { Stretch, change, level_error, log_change }

pub type Course { pub readonly stretches: List<Stretch>, points: List<Point> }

// Where the benchmark had got to by one stretch. These are running totals, so that measuring a
// change takes no longer for having many steps in it.
data Point {
  // The latest step that was a jump, or 0 if there's been none.
  last_jump: Size = 0,
  // The stretch's median, with the jumps so far divided out.
  level: F64,
  // The squared errors of the earlier stretches at which a run of jumps began or ended. A stretch
  // between two jumps adds none, since an error in its median cancels.
  variance: F64 = 0.0,
}

pub fn Course.new(stretches: [Stretch], is_jump: fn(Size) -> Bool) -> Course {
  var points: List<Point> = [Point { level: stretches[0].median }], machine = 1.0
  for to in 1..stretches.size {
    var point = points[to - 1]
    if is_jump(to) {
      point.last_jump = to
      machine = stretches[to].median / point.level
    } else {
      point.level = stretches[to].median / machine
    }

    if is_jump(to) != is_jump(to - 1) { point.variance += level_error(stretches[to - 1]).powi(2) }
    points.push(point)
  }

  Course { stretches, points }
}

// Whether any step on the way from one stretch to a later one is a jump.
pub fn Course.has_jump(self, from: Size, to: Size) -> Bool { @points[to].last_jump > from }

pub fn Course.is_jump(self, step: Size) -> Bool { @has_jump(step - 1, step) }

// Returns the change from one stretch to a later one, as a fraction of the earlier time.
pub fn Course.size(self, from: Size, to: Size) -> F64 {
  if not @has_jump(from, to) { return change(@stretches[from], @stretches[to]) }
  (@points[to].level - @points[from].level) / @points[from].level
}

// Returns that change with its error, which grows with each run of jumps that's left out.
pub fn Course.change(self, from: Size, to: Size) -> Change {
  ends = log_change(@stretches[from], @stretches[to]).error
  between = (@points[to].variance - @points[from + 1].variance).sqrt()
  Change { size: @size(from, to), error: ends.hypot(between) }
}

// Returns the parts of the way between the jumps, each as the stretches that it goes from and to.
pub fn Course.legs(self, from: Size, to: Size) -> List<(Stretch, Stretch)> {
  var legs = List<(Stretch, Stretch)>(), start = from
  for step in from + 1..=to {
    if @is_jump(step) {
      start = step
    } else if step == to or @is_jump(step + 1) {
      legs.push((@stretches[start], @stretches[step]))
    }
  }

  legs
}
