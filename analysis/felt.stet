// Says how far the machine has moved a benchmark from one stretch to another, going by one control.
// pieces.stet cuts up the history, and shares.stet adds up what the benchmark felt at each step.
import ./controls { min_control_builds }
import ./estimates { Estimate, clear_errors }
import ./moves { max_builds }
import ./noise { least_noise }
import ./options { MinSize }
import ./pieces { Piece, are_level, cut_into_pieces, parting_errors }
import ./series { Series, never_moves }
import ./shares { Share, running_shares }
import ./slowest { CodeLevel, Slowest }
import ./stretches { Stretch, level_error, threshold }
import ../proofs/flat_times { has_same_logs }

pub type Felt {
  // One for each piece.
  checkpoints: List<Checkpoint>,
  // One for each of the benchmark's stretches.
  places: List<Place>,
  // The stretches at which the benchmark fell, and the control didn't clearly fall too.
  lone_falls: List<Size>,
}

// What the machine had done by one piece, in logarithms.
data Checkpoint {
  // The control's level, and the benchmark's lead over it.
  control: Estimate,
  lead: Estimate,
  // How often the control had clearly moved, and the shares of all that it did.
  moves: Size,
  total: Share,
}

// The pieces that a change from a stretch starts at, and that a change to it ends at. If the
// control wasn't run in it enough to have seen it, they're the slowest and the fastest of those
// around it, and the code's level is only known to be between two. A brief stretch could be partway
// through a quick move.
data Place {
  is_seen: Bool,
  is_brief: Bool,
  from: Size,
  to: Size,
  least: CodeLevel,
  most: CodeLevel,
}

// Returns none if the control was hardly ever run.
pub fn follow(control: Series, series: Series, stretches: [Stretch], min_size: MinSize) -> Felt? {
  claim if never_moves(control.times) and result is some(felt) { felt.is_still() }

  // If the control never moves, its logarithms are all the same, and so the pieces are level.
  proof has_same_logs(control)
  own = series.logs_beside(control, 0, series.times.size)
  pieces = cut_into_pieces(control, own, stretches, threshold(series))
  if pieces.is_empty() { return none }

  checkpoints = checkpoints_of(pieces, min_size)
  places = stretches.map(stretch => place_of(stretch, control, pieces, checkpoints))
  var lone_falls = List<Size>()
  for to in 1..stretches.size {
    step = checkpoints[places[to].to].control.minus(checkpoints[places[to - 1].from].control)
    fell_too = step.value < 0.0 and step.is_clear()
    if stretches[to].median < stretches[to - 1].median and not fell_too { lone_falls.push(to) }
  }

  Felt { checkpoints, places, lone_falls }
}

// The control has one level throughout, and so has never moved.
pub spec fn Felt.is_still(self) -> Bool { are_still(@checkpoints) }

spec fn are_still(checkpoints: [Checkpoint]) -> Bool {
  every checkpoint in checkpoints {
    checkpoint.moves == 0 and identical(checkpoint.control.value, checkpoints[0].control.value)
  }
}

pub fn Felt.has_seen(self, stretch: Size) -> Bool { @places[stretch].is_seen }

// Returns what the machine added to the logarithm of the benchmark's time, from one stretch to a
// later one. Where that's in doubt, it's the least. Returns none if the control is too noisy.
pub fn Felt.change(self, from: Size, to: Size, min_size: MinSize) -> F64? {
  claim if @is_still() and result is some(log) { log == 0.0 }

  (first, last) = (@checkpoints[@places[from].from], @checkpoints[@places[to].to])
  moved = last.control.minus(first.control)
  is_vague = clear_errors * moved.error > min_size
  if not first.has_moved_by(last) {
    return if is_vague { none } else { 0.0 }
  }

  // A slide has many brief stretches, and each gives the noise a chance to make a fix.
  doubt = if @places[to].is_brief { parting_errors * last.lead.error } else { 0.0 }
  felt = last.total.felt - first.total.felt + min(last.total.beyond - first.total.beyond, 0.0)

  // A control that only moved by itself is no sign of a slide.
  if moved.is_clear() { return felt - min(doubt, felt.abs()) }

  // The control is about where it was, but it may have got there by itself. That's only let off if
  // the benchmark is where it was too, and they aren't just passing through.
  is_home = not @places[to].is_brief and not last.lead.minus(first.lead).is_clear()
  if not is_home and Estimate { ..moved, value: felt - moved.value }.is_clear() {
    return felt - doubt
  }

  if is_vague { none } else { moved.value - doubt }
}

// Starts to keep track of the code, from the stretch that a regression led to.
pub fn Felt.slowest_since(self, stretch: Size) -> Slowest {
  Slowest(stretch, @places[stretch].least)
}

// Whether the code is clearly faster in stretch `to` than it has been since a regression from
// stretch `from`. That goes without saying if the control hasn't moved. This brings `slowest` up to
// date, so the stretches have to be asked about in order.
pub fn Felt.shows_way_back(self, from: Size, to: Size, edit slowest: Slowest) -> Bool {
  claim if @is_still() { result }

  (first, last) = (@checkpoints[@places[from].from], @checkpoints[@places[to].to])
  if not first.has_moved_by(last) { return true }
  while slowest.next < to { slowest.add(@places[slowest.next].least) }
  if slowest.is_above(@places[to].most) { return true }

  // A revert can be lost in a step where the machine got slower. It shows once the control is back.
  not last.control.minus(first.control).is_clear() and slowest.is_above(first.level_at(last.lead))
}

// Whether the benchmark fell between the two stretches, at a step where the control wasn't seen to.
pub fn Felt.has_lone_fall(self, from: Size, to: Size) -> Bool {
  next = @lone_falls.partition_point(fall => fall <= from)
  @lone_falls.get(next) is some(fall) and fall <= to
}

fn Checkpoint.has_moved_by(self, later: Checkpoint) -> Bool {
  later.moves != @moves or later.control.minus(@control).is_clear()
}

// Returns the code's level, if the benchmark has that lead and the machine is as it was here.
fn Checkpoint.level_at(self, lead: Estimate) -> CodeLevel {
  CodeLevel {
    code: Estimate { ..lead, value: lead.value + @control.value - @total.felt - @total.beyond },
    lead: Estimate { ..lead, value: lead.value + @total.alone },
  }
}

fn place_of(
  stretch: Stretch,
  control: Series,
  pieces: [Piece],
  checkpoints: [Checkpoint],
) -> Place {
  (start, end) = (control.position(stretch.start), control.position(stretch.end))
  first = pieces.partition_point(piece => piece.end <= start)
  next = pieces.partition_point(piece => piece.start < end)
  is_brief = stretch.measured <= max_builds
  if end - start >= min_control_builds {
    // Of the pieces that are nearest to the stretch's median, these take in the fewest builds.
    gaps = pieces[first..next].map(piece => (piece.own_median - stretch.median.ln()).abs())
    least = gaps.min() else panic("a stretch with enough builds has a piece")
    nearest =
      List.filled_by(gaps.size, i => first + i).filter(i => gaps[i - first] <= least + least_noise)
    (from, to) = (nearest[nearest.size - 1], nearest[0])
    level = checkpoints[to].level_at(checkpoints[to].lead)
    return Place { is_seen: true, is_brief, from, to, least: level, most: level }
  }

  low = max(first - 1, 0)
  around = checkpoints[low..min(next + 1, checkpoints.size)]
  order = around.sorted_indexes(
    (a, b) => (a.total.felt, a.control.value) < (b.total.felt, b.control.value)
  )
  own = Estimate { value: stretch.median.ln(), error: level_error(stretch) }
  levels = around.map(checkpoint => checkpoint.level_at(own.minus(checkpoint.control)))
  codes = levels.map(level => level.code).sorted_by(code => code.value)
  leads = levels.map(level => level.lead).sorted_by(lead => lead.value)
  Place {
    is_seen: false,
    is_brief,
    from: low + order[order.size - 1],
    to: low + order[0],
    least: CodeLevel { code: codes[0], lead: leads[0] },
    most: CodeLevel { code: codes[codes.size - 1], lead: leads[leads.size - 1] },
  }
}

fn checkpoints_of(pieces: [Piece], min_size: MinSize) -> List<Checkpoint> {
  claim if are_level(pieces) { are_still(result) }

  totals = running_shares(pieces, min_size)
  var checkpoints = List<Checkpoint>(), moves = 0
  for i, piece in pieces {
    invariant if are_level(pieces) {
      moves == 0 and every checkpoint in checkpoints {
        checkpoint.moves == 0 and identical(checkpoint.control.value, pieces[0].control_median)
      }
    }

    if i > 0 and pieces[i - 1].change_to(piece).control.is_clear() { moves += 1 }
    checkpoints.push(Checkpoint {
      control: piece.control_level(),
      lead: piece.lead(),
      moves,
      total: totals[i],
    })
  }

  checkpoints
}
