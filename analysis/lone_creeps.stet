// Finds where a control is creeping by itself, which the benchmark clearly isn't going with.
import ./estimates { clear_errors }
import ./moves { max_builds }
import ./pieces { Both, Piece, unmoved }

// A creep may bend, so a straight line is only trusted to within this share of its rise.
const bend_share = 0.1

// If the control is creeping by itself around the step into piece `to`, returns as much of that
// step as the slopes on each side make.
pub fn lone_creep_into(pieces: [Piece], to: Size) -> Both? {
  // The more pieces there are, the more tries the noise has.
  errors = (clear_errors.powi(2) + 2.0 * F64(pieces.size - 1).ln()).sqrt()

  // A creep that's too faint to show on either side may show over five pieces on each.
  is_alone = [(to - 1, to), (to, to + 1), (to - 5, to + 5)].any(((from, end)) => {
    creep = total_creep(pieces[max(from, 0)..min(end, pieces.size)])
    creep.control.is_clear() and creep.unfelt(errors) != 0.0
  })

  if not is_alone { return none }
  var near = total_creep(pieces[to - 1..=to])
  rise = pieces[to - 1].creep.control.value.hypot(pieces[to].creep.control.value)
  near.control.error = near.control.error.hypot(bend_share * rise)

  // The noise in a level benchmark would count as felt whenever it went the control's way.
  if near.own.abs() < near.error { near.own = 0.0 }
  near
}

// A brief piece's slope is mostly noise, so it's left out.
fn total_creep(pieces: [Piece]) -> Both {
  var total = unmoved
  for piece in pieces {
    if piece.end - piece.start > max_builds { total = total.plus(piece.creep) }
  }

  total
}
