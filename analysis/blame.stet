// Decides whether a shift came from the code or from the environment.
import ./estimates { Estimate, clear_errors }
import ./options { MinSize }

// How one control compares with a shift.
pub type Verdict =
  // It moved the same way by at least half as much, and what's left over is below the minimum size
  // or within the noise. For a shift that's made of the machine's quick moves, half is enough.
  | matched
  // It moved the same way by an amount that matters, but too little to explain the shift, or in
  // steps that the benchmark didn't make.
  | partly_matched
  // It stayed put, nearly so, or went the other way.
  | unmatched
  // It's too noisy to tell, or wasn't measured enough on both sides of the shift.
  | unclear

// `size` is the control's own change across the shift, as a fraction. It's none if the control
// wasn't measured enough.
pub data Reading {
  control: Text,
  size: F64?,
  verdict: Verdict,
  // Whether the size and the verdict are for all of a quick move that the shift is part of.
  is_of_whole_move: Bool = false,
}

pub type Cause =
  // No control moved with it, and at least one would have shown it.
  | code
  // The controls matched it, or the benchmark is itself a control.
  | environment
  // The controls moved with it, but too few of them, not far enough or in steps of their own.
  | mixed
  // There's no control that can tell.
  | unknown

// The control really moved, in the shift's direction and by at least half as much.
pub spec fn follows(control: F64, shift: F64) -> Bool {
  if shift > 0.0 {
    control > 0.0 and control >= shift / 2.0
  } else {
    control < 0.0 and control <= shift / 2.0
  }
}

// Compares a control's change with a shift of that size, whose logarithm has that standard error.
// Both sizes are taken just as they're reported, so that rounding can't make the verdict differ
// from what a user sees.
pub fn judge(shift: F64, error: F64, control: Estimate, min_size: MinSize) -> Verdict {
  // A control that didn't move with the shift never excuses it.
  claim if result is :matched { follows(control.size(), shift) }

  // One that clearly moved at least as far always does.
  claim if Estimate.of_size(control.size(), control.error).is_clear()
      and (0.0 < shift <= control.size() or control.size() <= shift < 0.0) {
    result is :matched
  }

  size = control.size()
  reported = Estimate.of_size(size, control.error)

  // From here on, a positive amount is in the shift's direction.
  is_slower = shift > 0.0
  shortfall = toward(is_slower, shift.log1p() - reported.value)
  if reported.is_clear() {
    if reaches(is_slower, size, shift) { return :matched }
    if is_halfway(size, shift) {
      left_over = toward(is_slower, (shift - size) / (1.0 + size))
      is_noise = shortfall < clear_errors * error.hypot(control.error)
      return if left_over < min_size or is_noise { :matched } else { :partly_matched }
    }

    if toward(is_slower, size) >= min_size { return :partly_matched }
  }

  if shortfall >= clear_errors * control.error { :unmatched } else { :unclear }
}

pub fn is_halfway(control: F64, shift: F64) -> Bool { reaches(shift > 0.0, control, shift / 2.0) }

fn toward(is_slower: Bool, amount: F64) -> F64 {
  if is_slower { amount } else { -amount }
}

fn reaches(is_slower: Bool, size: F64, target: F64) -> Bool {
  if is_slower { size > 0.0 and size >= target } else { size < 0.0 and size <= target }
}

// More of the controls matched the shift than fell short of it.
pub spec fn most_match(readings: [Reading]) -> Bool {
  votes(readings, :matched) > votes(readings, :partly_matched) + votes(readings, :unmatched)
}

pub spec fn votes(readings: [Reading], verdict: Verdict) -> Int {
  readings.count(reading => reading.verdict == verdict)
}

// Puts the controls' verdicts to a vote, in which those that can't tell abstain.
pub fn cause_from(readings: [Reading]) -> Cause {
  claim (result is :environment) == most_match(readings)
  claim (result is :unknown) == readings.all(reading => reading.verdict is :unclear)
  claim if result is :code {
    readings.all(reading => reading.verdict is :unmatched | :unclear)
  }

  matched = readings.count(reading => reading.verdict == :matched)
  partly = readings.count(reading => reading.verdict == :partly_matched)
  unmatched = readings.count(reading => reading.verdict == :unmatched)
  if matched > partly + unmatched {
    :environment
  } else if matched + partly > 0 {
    :mixed
  } else if unmatched > 0 {
    :code
  } else {
    :unknown
  }
}
