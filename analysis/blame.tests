// Judges changes that both have this error, with a minimum size of 5%.
fn verdict(shift: F64, control: F64, error: F64 = 0.001) -> Verdict {
  judge(shift, error, Estimate.of_size(control, error), 0.05)
}

test "a control that moved about as far, or further, matches" {
  expect verdict(0.10, each(0.10, 0.07, 0.30)) == :matched
  expect verdict(-0.10, each(-0.10, -0.07, -0.30)) == :matched
}

test "a control can match without reaching the minimum size itself" {
  expect verdict(0.052, 0.048) == :matched
}

test "a control that leaves a shift worth flagging only partly matches" {
  expect verdict(0.30, each(0.20, 0.06)) == :partly_matched
  expect verdict(-0.30, each(-0.20, -0.06)) == :partly_matched
}

test "what's left over is let off if it's within the noise" {
  expect verdict(0.30, 0.20, error: 0.03) == :matched
}

test "a control that barely moved, or went the other way, doesn't match" {
  expect verdict(0.06, each(0.0, 0.02, -0.06)) == :unmatched
  expect verdict(-0.06, each(0.0, -0.02, 0.06)) == :unmatched
}

test "a control that's too noisy neither excuses nor accuses" {
  expect verdict(0.10, each(0.0, 0.10), error: 0.05) == :unclear
}

fn cause(verdicts: [Verdict]) -> Cause {
  cause_from(verdicts.map(each_verdict => Reading {
    control: "c",
    size: none,
    verdict: each_verdict,
  }))
}

test "the controls that can tell have a vote each" {
  expect cause([]) == :unknown and cause([:unclear]) == :unknown
  expect cause([:unmatched, :unclear]) == :code
  expect cause([:matched, :unclear, :unclear]) == :environment
  expect cause([:matched, :matched, :unmatched]) == :environment
  expect cause([:matched, :unmatched]) == :mixed
  expect cause([:partly_matched]) == :mixed
}
