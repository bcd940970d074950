// Judges how much of a control's change the benchmark felt, at a border between two of its
// stretches where the control has left it. The code may have made some of the benchmark's step
// there, so the step is split into the creep on both sides and the jump that's left.
import ./blame { is_halfway, judge }
import ./estimates { clear_errors }
import ./lone_creeps { lone_creep_into }
import ./options { MinSize }
import ./pieces { Both, Piece, parting_errors }
import ./shares { Share }

// Beside a control that's creeping by itself, it takes this many standard errors to show a jump
// that nothing else points to. A stretch tends to end where the noise looks most like one.
const lone_jump_errors = 4.0

// What happened at a border, where the control is creeping by itself.
type BesideCreep =
  // The control clearly jumped, and the benchmark didn't keep with it.
  | jumped_apart
  // The benchmark left the control, which didn't clearly jump. So that was the code.
  | code_stepped
  // They jumped by about as much. The creep leaves the control's level in doubt, so the benchmark's
  // jump is the better measure.
  | jumped_together
  // Neither of them is known to have jumped.
  | only_crept

// What happened at a border, where the two have parted and the control has no creep of its own.
type Parting =
  // The benchmark went part of the way, with no slope on either side. A step of the code's could
  // only show against a slope, and the noise in the slopes would pass for the code's, and add up.
  | felt_less
  // The control went further than the benchmark, or it crept up. An allowance for noise could make
  // a fix, so there's none.
  | may_make_fix
  // The benchmark went further or the other way. It felt all that it isn't known to have missed.
  | code_stepped

// Returns the share of the step into piece `to`. Returns none if that's inside a stretch, or if the
// control kept with the benchmark.
pub fn share_at_border(pieces: [Piece], to: Size, min_size: MinSize) -> Share? {
  (before, after) = (pieces[to - 1], pieces[to])
  if not after.starts_stretch { return none }

  step = before.change_to(after)
  share = if lone_creep_into(pieces, to) is some(creep) {
    share_beside_creep(step, creep, min_size)
  } else if step.have_parted() {
    share_of_parting(step, before.creep_to(after), min_size)
  } else {
    return none
  }

  // A step within a piece bends its slope, which mustn't make a way back that no build shows.
  if share.alone > 0.0 or before.gains_into(after) { share } else { Share { ..share, alone: 0.0 } }
}

fn beside_creep(step: Both, jump: Both) -> BesideCreep {
  errors = if step.have_parted() { clear_errors } else { lone_jump_errors }
  if jump.have_parted(errors) {
    has_jumped = jump.control.value.abs() >= lone_jump_errors * jump.control.error
    return if has_jumped { :jumped_apart } else { :code_stepped }
  }

  if is_halfway(jump.control.value, jump.own) { :jumped_together } else { :only_crept }
}

// The control is known to be moving by itself, so no case has an allowance for noise.
fn share_beside_creep(step: Both, creep: Both, min_size: MinSize) -> Share {
  jump = step.minus(creep)
  match beside_creep(step, jump) {
    :jumped_apart =>
      share_of_jump(jump, jump.in_common(), min_size).plus(rest_alone(creep, creep.in_common()))
    :code_stepped => rest_alone(step, creep.in_common())
    :jumped_together => rest_alone(step, creep.in_common() + jump.own)
    :only_crept => rest_alone(step, step.in_common())
  }
}

// The benchmark felt that much of the control's change, and the control did the rest by itself.
fn rest_alone(change: Both, felt: F64) -> Share {
  Share { felt, alone: change.control.value - felt }
}

fn parting(step: Both, creep: Both) -> Parting {
  went_partway = 0.0 <= step.own / step.control.value < 1.0
  is_level = not creep.control.is_clear() and creep.own.abs() < parting_errors * creep.error
  if went_partway and is_level { return :felt_less }

  crept_up = creep.control.value >= parting_errors * creep.control.error
  if went_partway or crept_up { :may_make_fix } else { :code_stepped }
}

fn share_of_parting(step: Both, creep: Both, min_size: MinSize) -> Share {
  jump = step.minus(creep)
  (of_jump, of_creep) = match parting(step, creep) {
    :felt_less => return Share { felt: step.own }
    :may_make_fix => (jump.in_common(), creep.in_common())
    :code_stepped => (jump.felt(clear_errors), creep.felt(parting_errors))
  }

  alone = if creep.control.is_clear() { creep.unfelt(clear_errors) } else { 0.0 }
  share_of_jump(jump, of_jump, min_size).plus(Share { felt: of_creep, alone })
}

// Returns the share of a jump, of which the benchmark was seen to feel that much.
fn share_of_jump(jump: Both, seen: F64, min_size: MinSize) -> Share {
  (own, control) = (jump.own.expm1(), jump.control)

  // A machine that got faster just as the code got slower may have hidden some of that.
  felt = if own >= min_size and control.size() < 0.0 { control.value } else { seen }

  // If the control matches, then whatever more the benchmark did was the machine's too.
  Share {
    felt,
    beyond: if judge(own, 0.0, control, min_size) is :matched { jump.own - felt } else { 0.0 },
  }
}
