// Follows how far the machine has moved a benchmark from stretch to stretch, going by one control.
//
// That's just the control's own change, unless it moved by itself or further than the benchmark
// did. So from each piece of the history to the next, the control's change only counts as far as
// the benchmark can have gone with it.
import ./blame { Change, clear_errors, is_halfway, judge }
import ./controls { as_change, min_control_builds }
import ./drifts { drift_into }
import ./noise { least_noise }
import ./options { MinSize }
import ./pieces { Both, Piece, are_level, cut_into_pieces, unmoved }
import ./series { Estimate, Series, has_same_logs, never_moves }
import ./slowest { Level, Slowest }
import ./stretches { Stretch, level_error, threshold }
import ./transitions { max_builds }

// Once the benchmark and the control are known to have parted, this many standard errors are enough
// to say how.
const parting_errors = 2.0

// Beside a control that's creeping by itself, it takes this many to show a jump that nothing else
// points to. A stretch tends to end where the noise looks most like one.
const drift_errors = 4.0

pub type Felt {
  // One for each piece.
  points: List<Point>,
  // One for each of the benchmark's stretches.
  places: List<Place>,
  // The stretches at which the benchmark fell, and the control didn't clearly fall too.
  lone_falls: List<Size>,
}

// What the machine had done by one piece, in logarithms.
data Point {
  // The control's level, and the benchmark's lead over it.
  control: Estimate,
  lead: Estimate,
  // How often the control had clearly moved, and how much of all that it did was felt.
  moves: Size = 0,
  felt: F64 = 0.0,
  // How much further than the control the benchmark had gone, in the jumps that the control
  // matched.
  beyond: F64 = 0.0,
  // How far the control had gone by itself, other than by jumping where the benchmark took a step.
  alone: F64 = 0.0,
}

// What one step adds to each of those three.
data Share { felt: F64, beyond: F64 = 0.0, alone: F64 = 0.0 }

// The pieces that a change from a stretch starts at, and that a change to it ends at. If the
// control wasn't run in it enough to have seen it, they're the slowest and the fastest of those
// around it, and the code's level is only known to be between two. A brief stretch could be partway
// through a quick move.
data Place { is_seen: Bool, is_brief: Bool, from: Size, to: Size, least: Level, most: Level }

// Returns none if the control was hardly ever run.
pub fn follow(control: Series, series: Series, stretches: [Stretch], min_size: MinSize) -> Felt? {
  claim if never_moves(control.times) and result is some(felt) { felt.is_still() }

  proof has_same_logs(control)
  own = series.logs_beside(control, 0, series.times.size)
  pieces = cut_into_pieces(control, own, stretches, threshold(series))
  if pieces.is_empty() { return none }

  points = points_of(pieces, min_size)
  places = stretches.map(stretch => place_of(stretch, control, pieces, points))
  var lone_falls = List<Size>()
  for to in 1..stretches.size {
    step = points[places[to].to].control.minus(points[places[to - 1].from].control)
    fell_too = step.value < 0.0 and step.is_clear()
    if stretches[to].median < stretches[to - 1].median and not fell_too { lone_falls.push(to) }
  }

  Felt { points, places, lone_falls }
}

// The control has one level throughout, and so has never moved.
pub spec fn Felt.is_still(self) -> Bool { are_still(@points) }

spec fn are_still(points: [Point]) -> Bool {
  every point in points {
    point.moves == 0 and identical(point.control.value, points[0].control.value)
  }
}

pub fn Felt.has_seen(self, stretch: Size) -> Bool { @places[stretch].is_seen }

// Returns what the machine added to the logarithm of the benchmark's time, from one stretch to a
// later one. Where that's in doubt, it's the least. Returns none if the control is too noisy.
pub fn Felt.change(self, from: Size, to: Size, min_size: MinSize) -> F64? {
  claim if @is_still() and result is some(log) { log == 0.0 }

  (first, last) = (@points[@places[from].from], @points[@places[to].to])
  moved = last.control.minus(first.control)
  is_vague = clear_errors * moved.error > min_size
  if not first.has_moved_by(last) {
    return if is_vague { none } else { 0.0 }
  }

  // A slide has many brief stretches, and each gives the noise a chance to make a fix.
  doubt = if @places[to].is_brief { parting_errors * last.lead.error } else { 0.0 }
  felt = last.felt - first.felt + min(last.beyond - first.beyond, 0.0)

  // A control that only moved by itself is no sign of a slide.
  if moved.is_clear() { return felt - min(doubt, felt.abs()) }

  // The control is about where it was, but it may have got there by itself. That's only let off if
  // the benchmark is where it was too, and they aren't just passing through.
  is_home = not @places[to].is_brief and not last.lead.minus(first.lead).is_clear()
  if not is_home and Estimate { ..moved, value: felt - moved.value }.is_clear() {
    return felt - doubt
  }

  if is_vague { none } else { moved.value - doubt }
}

// Starts to keep track of the code, from the stretch that a regression led to.
pub fn Felt.slowest_since(self, stretch: Size) -> Slowest {
  Slowest(stretch, @places[stretch].least)
}

// Whether the code is clearly faster in stretch `to` than it has been since a regression from
// stretch `from`. That goes without saying if the control hasn't moved. This brings `slowest` up to
// date, so the stretches have to be asked about in order.
pub fn Felt.shows_way_back(self, from: Size, to: Size, edit slowest: Slowest) -> Bool {
  claim if @is_still() { result }

  (first, last) = (@points[@places[from].from], @points[@places[to].to])
  if not first.has_moved_by(last) { return true }
  while slowest.next < to { slowest.add(@places[slowest.next].least) }
  if slowest.is_above(@places[to].most) { return true }

  // A revert can be lost in a step where the machine got slower. It shows once the control is back.
  not last.control.minus(first.control).is_clear() and slowest.is_above(first.level_at(last.lead))
}

// Whether the benchmark fell between the two stretches, at a step where the control wasn't seen to.
pub fn Felt.has_lone_fall(self, from: Size, to: Size) -> Bool {
  next = @lone_falls.partition_point(fall => fall <= from)
  @lone_falls.get(next) is some(fall) and fall <= to
}

fn Point.has_moved_by(self, later: Point) -> Bool {
  later.moves != @moves or later.control.minus(@control).is_clear()
}

// Returns the code's level, if the benchmark has that lead and the machine is as it was here.
fn Point.level_at(self, lead: Estimate) -> Level {
  Level {
    code: Estimate { ..lead, value: lead.value + @control.value - @felt - @beyond },
    lead: Estimate { ..lead, value: lead.value + @alone },
  }
}

fn place_of(stretch: Stretch, control: Series, pieces: [Piece], points: [Point]) -> Place {
  (start, end) = (control.position(stretch.start), control.position(stretch.end))
  first = pieces.partition_point(piece => piece.end <= start)
  next = pieces.partition_point(piece => piece.start < end)
  is_brief = stretch.measured <= max_builds
  if end - start >= min_control_builds {
    // Of the pieces that are nearest to the stretch's median, these take in the fewest builds.
    gaps = pieces[first..next].map(piece => (piece.own_median - stretch.median.ln()).abs())
    least = gaps.min() else panic("a stretch with enough builds has a piece")
    nearest =
      List.filled_by(gaps.size, i => first + i).filter(i => gaps[i - first] <= least + least_noise)
    (from, to) = (nearest[nearest.size - 1], nearest[0])
    level = points[to].level_at(points[to].lead)
    return Place { is_seen: true, is_brief, from, to, least: level, most: level }
  }

  low = max(first - 1, 0)
  around = points[low..min(next + 1, points.size)]
  order = around.sorted_indexes((a, b) => (a.felt, a.control.value) < (b.felt, b.control.value))
  own = Estimate { value: stretch.median.ln(), error: level_error(stretch) }
  levels = around.map(point => point.level_at(own.minus(point.control)))
  codes = levels.map(level => level.code).sorted_by(code => code.value)
  leads = levels.map(level => level.lead).sorted_by(lead => lead.value)
  Place {
    is_seen: false,
    is_brief,
    from: low + order[order.size - 1],
    to: low + order[0],
    least: Level { code: codes[0], lead: leads[0] },
    most: Level { code: codes[codes.size - 1], lead: leads[leads.size - 1] },
  }
}

fn points_of(pieces: [Piece], min_size: MinSize) -> List<Point> {
  claim if are_level(pieces) { are_still(result) }

  var points: List<Point> = [Point { control: pieces[0].control_level(), lead: pieces[0].lead() }]

  // A run of like steps is judged as a whole, from the piece `anchor`. Otherwise the noise in each
  // would add up, and a control could go further by too little to show in any. `left` is the piece
  // from which the control last left the benchmark, if that may have started a spell.
  var anchor = 0, left: Size? = none
  for i in 1..pieces.size {
    (before, after, last) = (pieces[i - 1], pieces[i], points[i - 1])
    step = before.change_to(after)
    var felt = last.felt, beyond = last.beyond, alone = last.alone
    ends_spell = left is some(start)
      and not pieces[start].change_to(after).control.is_clear()
      and before.jumps_to(after)
    if ends_spell and left is some(from) {
      // That was a spell. If the benchmark missed its start, the code changed in the same build.
      (felt, beyond, anchor, left) = (points[from].felt, points[from].beyond, i, none)
    } else if felt_at_border(pieces, i, min_size) is some(share) {
      (felt, beyond, anchor) = (felt + share.felt, beyond + share.beyond, i)

      // A step within a piece bends its slope, which mustn't make a way back that no build shows.
      if share.alone > 0.0 or before.gains_into(after) { alone += share.alone }
    } else {
      has_turned = pieces[anchor].change_to(before).control.value * step.control.value <= 0.0
      if has_turned or before.starts_stretch != after.starts_stretch { anchor = i - 1 }
      errors = if after.starts_stretch { clear_errors } else { parting_errors }
      felt = points[anchor].felt + pieces[anchor].change_to(after).felt(errors)
    }

    if not ends_spell
        and (felt - last.felt - step.control.value).abs() > clear_errors * step.error {
      // Taking a lone jump up for the start of a spell could make a fix, so the benchmark has to
      // have shown something there.
      may_start_spell =
        before.jumps_to(after) and (after.starts_stretch or step.control.value < 0.0)
      left = if may_start_spell { some(i - 1) } else { none }
    }

    if not after.starts_stretch { alone += step.unfelt(parting_errors) }
    moves = last.moves + Int(step.control.is_clear())
    points.push(Point {
      control: after.control_level(),
      lead: after.lead(),
      moves,
      felt,
      beyond,
      alone,
    })
  }

  points
}

// Judges the step into piece `to` by itself, if it's between two of the benchmark's stretches and
// the control has left the benchmark there.
fn felt_at_border(pieces: [Piece], to: Size, min_size: MinSize) -> Share? {
  (before, after) = (pieces[to - 1], pieces[to])
  if not after.starts_stretch { return none }
  step = before.change_to(after)
  if drift_into(pieces, to) is some(drift) { return felt_adrift(step, drift, min_size) }
  if step.have_parted() { felt_apart(step, before.creep_to(after), min_size) } else { none }
}

// The control's own creep makes `drift` of this step. It leaves the control's level at the border
// in doubt, so what's left is only taken for a jump if it's clear, or if the benchmark made it too.
fn felt_adrift(step: Both, drift: Both, min_size: MinSize) -> Share {
  (crept, jump) = (drift.felt(0.0), step.minus(drift))
  errors = if step.have_parted() { clear_errors } else { drift_errors }
  has_parted = (jump.own - jump.control.value).abs() > errors * jump.error
  if has_parted and jump.control.value.abs() >= drift_errors * jump.control.error {
    share = felt_apart(jump, unmoved, min_size)
    return Share { ..share, felt: share.felt + crept, alone: drift.control.value - crept }
  }

  felt = if has_parted {
    crept
  } else if is_halfway(jump.control.value, jump.own) {
    crept + jump.own
  } else {
    step.felt(0.0)
  }

  Share { felt, alone: step.control.value - felt }
}

// The code may have made some of this step, so its size doesn't say what the benchmark felt. This
// takes the creep on both sides by itself, and then the jump at the border.
fn felt_apart(step: Both, creep: Both, min_size: MinSize) -> Share {
  // If the benchmark only went part of the way, a step of the code's could only show against a
  // slope. Without one, the noise in the slopes would pass for the code's, and add up.
  is_short = 0.0 <= step.own / step.control.value < 1.0
  if is_short and not creep.control.is_clear() and creep.own.abs() < parting_errors * creep.error {
    return Share { felt: step.own }
  }

  jump = step.minus(creep)
  (own, control) = (Change { size: jump.own.expm1(), error: 0.0 }, as_change(jump.control))

  // A control that went further gets no allowance for noise. Nor does one that crept up, which
  // could make a fix.
  is_strict = is_short or creep.control.value >= parting_errors * creep.control.error

  // A machine that got faster just as the code got slower may have hidden some of that.
  at_once = if own.size >= min_size and control.size < 0.0 {
    jump.control.value
  } else {
    jump.felt(if is_strict { 0.0 } else { clear_errors })
  }

  Share {
    felt: at_once + creep.felt(if is_strict { 0.0 } else { parting_errors }),
    beyond: if judge(own, control, min_size) is :matched { jump.own - at_once } else { 0.0 },
    alone: if creep.control.is_clear() { creep.unfelt(clear_errors) } else { 0.0 },
  }
}
