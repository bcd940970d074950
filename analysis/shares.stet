// Adds up how much of one control's change the benchmark felt, from each piece to the next.
//
// That's all of it, unless the control moved by itself or further than the benchmark did. A step is
// judged in the first of these ways that fits:
// 1. It ends a spell of the machine's, and so undoes all that was felt in the spell.
// 2. It's a border at which the control left the benchmark, which borders.stet judges by itself.
// 3. It's part of a run of like steps, which is judged as a whole.
import ./borders { share_at_border }
import ./estimates { clear_errors }
import ./options { MinSize }
import ./pieces { Piece, parting_errors }

// How a control's change bears on the benchmark, in logarithms.
pub data Share {
  // How much of it the benchmark felt.
  felt: F64 = 0.0,
  // How much further than the control the benchmark went, in jumps that the control matched.
  beyond: F64 = 0.0,
  // How far the control went by itself, other than by jumping where the benchmark took a step.
  alone: F64 = 0.0,
}

pub fn Share.plus(self, other: Share) -> Share {
  Share { felt: @felt + other.felt, beyond: @beyond + other.beyond, alone: @alone + other.alone }
}

type Tally {
  // The sum of the shares so far, for each piece that has been reached.
  totals: List<Share>,
  // The piece that the latest run of like steps is from.
  run_start: Size = 0,
  // The piece from which the control last left the benchmark, if that may have started a spell.
  spell_start: Size? = none,
}

// Returns the sum of the shares of all the steps up to each piece.
pub fn running_shares(pieces: [Piece], min_size: MinSize) -> List<Share> {
  var tally = Tally { totals: [Share {}] }
  for to in 1..pieces.size {
    if tally.spell_start is some(start) and ends_spell(pieces, start, to) {
      tally.end_spell(start, to)
    } else {
      match share_at_border(pieces, to, min_size) {
        some(share) => tally.add_border(share, to)
        none => tally.extend_run(pieces, to)
      }

      tally.watch_for_spell(pieces, to)
    }

    // The code is steady within a stretch, so there the control did the rest by itself.
    if not pieces[to].starts_stretch {
      tally.totals[to].alone += pieces[to - 1].change_to(pieces[to]).unfelt(parting_errors)
    }
  }

  tally.totals
}

// Whether the step into piece `to` is a jump that takes the control back to its level in `start`.
fn ends_spell(pieces: [Piece], start: Size, to: Size) -> Bool {
  not pieces[start].change_to(pieces[to]).control.is_clear() and pieces[to - 1].jumps_to(pieces[to])
}

// The machine is as it was in piece `start`. If the benchmark missed the start of the spell, that's
// because the code changed in the same build.
fn Tally.end_spell(edit self, start: Size, to: Size) {
  @totals.push(Share { ..@totals[start], alone: @totals[to - 1].alone })
  (@run_start, @spell_start) = (to, none)
}

fn Tally.add_border(edit self, share: Share, to: Size) {
  @totals.push(@totals[to - 1].plus(share))
  @run_start = to
}

// If each step were judged by itself, their noise would add up, and a control could go further than
// the benchmark by too little to show in any of them.
fn Tally.extend_run(edit self, pieces: [Piece], to: Size) {
  (before, after) = (pieces[to - 1], pieces[to])
  so_far = pieces[@run_start].change_to(before)
  has_turned = so_far.control.value * before.change_to(after).control.value <= 0.0
  if has_turned or before.starts_stretch != after.starts_stretch { @run_start = to - 1 }

  // A cut inside a stretch already shows that the two parted.
  errors = if after.starts_stretch { clear_errors } else { parting_errors }
  felt = @totals[@run_start].felt + pieces[@run_start].change_to(after).felt(errors)
  @totals.push(Share { ..@totals[to - 1], felt })
}

// Notes whether a spell may have started, if the benchmark clearly didn't feel all of this step.
fn Tally.watch_for_spell(edit self, pieces: [Piece], to: Size) {
  (before, after) = (pieces[to - 1], pieces[to])
  step = before.change_to(after)
  felt = @totals[to].felt - @totals[to - 1].felt
  if (felt - step.control.value).abs() > clear_errors * step.error {
    // Taking a lone jump up for the start of a spell could make a fix, so the benchmark has to have
    // shown something there.
    may_start = before.jumps_to(after) and (after.starts_stretch or step.control.value < 0.0)
    @spell_start = if may_start { some(to - 1) } else { none }
  }
}
