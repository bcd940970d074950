// Keeps track of how slow the code has been since a regression, going by one control.
//
// Some stretch is bound to look slower than another, and the more there are, the further apart they
// look. So those that agree are pooled, and each one raises the bar for a way back.
import ./estimates { Estimate, clear_errors }

// The code's time in one stretch, as a logarithm, measured in two ways. `code` leaves out what the
// benchmark felt of the machine. That's a judgment at each step, so its errors can add up. `lead`
// is the benchmark's lead over the control, less what the control did by itself in between steps.
// That doesn't stray, but it also falls if the control jumps up further than the benchmark.
pub data CodeLevel { code: Estimate, lead: Estimate }

pub type Slowest {
  // The regression's own stretch, and the first one that hasn't been added.
  pub readonly since: Size,
  pub readonly next: Size,
  code: Peak,
  lead: Peak,
}

// The stretches that are most surely slow, and those that have come after them.
data Peak { slow: Estimate, later: Estimate? = none }

pub fn Slowest.new(stretch: Size, level: CodeLevel) -> Slowest {
  Slowest {
    since: stretch,
    next: stretch + 1,
    code: Peak { slow: level.code },
    lead: Peak { slow: level.lead },
  }
}

pub fn Slowest.add(edit self, level: CodeLevel) {
  (@next, @code, @lead) = (@next + 1, @code.then(level.code), @lead.then(level.lead))
}

// Whether the next stretch is clearly faster by both measures, if it has that level.
pub fn Slowest.is_above(self, level: CodeLevel) -> Bool {
  // An error is only estimated, so the bar rises faster than it would for a known one.
  errors = clear_errors + F64(@next - @since).ln() / 2.0
  @code.is_above(level.code, errors) and @lead.is_above(level.lead, errors)
}

fn Peak.then(self, level: Estimate) -> Peak {
  later = pooled(@later, level)
  all = pooled(@slow, later)
  if at_least(level) > max(at_least(all), at_least(@slow)) { return Peak { slow: level } }
  if at_least(all) >= at_least(@slow) { Peak { slow: all } } else { Peak { slow: @slow, later } }
}

// A way back that's too faint to show in one stretch can still show in all of those since the peak.
fn Peak.is_above(self, level: Estimate, errors: F64) -> Bool {
  [level, pooled(@later, level)].any(faster => {
    gap = @slow.minus(faster)
    gap.value >= errors * gap.error
  })
}

fn at_least(level: Estimate) -> F64 { level.value - clear_errors * level.error }

// Returns the mean of the two, in which the more precise counts for more.
fn pooled(earlier: Estimate?, level: Estimate) -> Estimate {
  other = earlier else return level
  gap = level.minus(other)
  Estimate {
    value: other.value + gap.value * (other.error / gap.error).powi(2),
    error: other.error * level.error / gap.error,
  }
}
