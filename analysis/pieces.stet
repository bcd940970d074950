// Cuts a history into pieces, in each of which a benchmark and one control are steady or keep
// together, and measures how the two changed from one piece to another.
import ./controls { min_control_builds }
import ./cuts { may_have_cut, propose_cuts }
import ./estimates { Estimate, clear_errors, median_error }
import ./moves { max_builds }
import ./noise { least_noise, noise_of, wild_deviations }
import ./series { Series, noise_around }
import ./stats
import ./stretches { Stretch }
import ../proofs/flat_times { middle_of_same }

// It takes `clear_errors` to show that the benchmark and the control have parted. Once that's
// known, this many standard errors are enough to say how.
pub const parting_errors = 2.0

// The slopes on each side make less than this share of a jump. At the ends of a slide, they make
// about half of a step.
const max_creep_share = 0.25

// This many builds are plenty to measure a spread from. Sorting more would take most of the time.
const max_sample = 200

// The control's builds start..end, by their positions. Levels and changes are in logarithms.
pub type Piece {
  pub readonly start: Size,
  pub readonly end: Size,
  // If not, it's in the same stretch of the benchmark's as the piece before it.
  pub readonly starts_stretch: Bool,
  // The benchmark's median goes by its lead in each build. On a slope, its own would be just one
  // build's time, with all of that build's noise.
  pub readonly own_median: F64,
  pub readonly control_median: F64,
  // The noise in the control, and in the benchmark's lead over it.
  noise: F64,
  lead_noise: F64,
  // How far their slopes take the two, from the middle of the piece to its end.
  pub readonly creep: Both,
  // The benchmark's lead in each build.
  leads: List<F64>,
}

// How the benchmark and the control changed over the same builds, in logarithms. `error` is that of
// the difference between them.
pub data Both { own: F64, control: Estimate, error: F64 }

pub const unmoved = Both { own: 0.0, control: Estimate { value: 0.0, error: 0.0 }, error: 0.0 }

// The control has the same median in every piece.
pub spec fn are_level(pieces: [Piece]) -> Bool {
  every piece in pieces { identical(piece.control_median, pieces[0].control_median) }
}

// A stretch is cut wherever the control leaves the benchmark by `threshold` standard errors. Those
// in which the control was hardly run are joined, until they have enough of its builds. `own` has
// the benchmark's logarithm beside each of the control's.
pub fn cut_into_pieces(
  control: Series,
  own: [F64],
  stretches: [Stretch],
  threshold: F64,
) -> List<Piece> {
  claim if stats.are_same(control.logs) { are_level(result) }

  leads = List.filled_by(own.size, i => own[i] - control.logs[i])
  var pieces = List<Piece>()
  for stretch in stretches {
    invariant if stats.are_same(control.logs) {
      pieces.all(
        piece => control.logs.size > 0 and identical(piece.control_median, control.logs[0])
      )
    }

    (start, end) = (control.position(stretch.start), control.position(stretch.end))
    first = if end - start >= min_control_builds { start } else { pieces.last()?.end else 0 }
    if end - first < min_control_builds { continue }

    sample_end = min(end, first + max_sample)

    // What the two do together is the machine and not noise, however much it looks like it.
    lead_noise = noise_around(leads, first, sample_end)
    noise = min(noise_around(control.logs, first, sample_end), lead_noise)
    var borders: List<Size> = [first]
    if may_have_cut(leads[first..end], lead_noise, threshold) {
      cuts = propose_cuts(leads[first..end], min_control_builds, threshold)
      for cut in without_straight_ends(cuts, control.logs[first..end], noise) {
        borders.push(first + cut)
      }
    }

    for i, from in borders {
      to = borders.get(i + 1) else end
      control_median = stats.median(control.logs[from..to])
      proof middle_of_same(control.logs[from..to])
      own_median = control_median + stats.median(leads[from..to])
      creep = Both {
        own: half_rise(own[from..to], own_median),
        control: Estimate {
          value: half_rise(control.logs[from..to], control_median),
          error: rise_error(noise, to - from),
        },
        error: rise_error(lead_noise, to - from),
      }

      pieces.push(Piece {
        start: from,
        end: to,
        starts_stretch: i == 0,
        own_median,
        control_median,
        noise,
        lead_noise,
        creep,
        leads: leads[from..to],
      })
    }
  }

  pieces
}

// A creep is cut into pieces that are each too short to show its slope. That's needed at the ends
// of a stretch, so this drops the cuts that the control goes straight through there.
fn without_straight_ends(cuts: [Size], logs: [F64], noise: F64) -> List<Size> {
  head = straight_reach(logs, cuts, noise)
  rest = cuts.filter(cut => cut >= head)
  from_end = rest.reversed().map(cut => Size(logs.size - cut))
  tail = straight_reach(logs[head..].reversed(), from_end, noise)
  rest.filter(cut => cut <= logs.size - tail)
}

// Returns the last cut that the values go straight to, or else their end. Returns 0 if that's too
// soon to show a slope.
fn straight_reach(logs: [F64], cuts: [Size], noise: F64) -> Size {
  var reach = 0
  for end in cuts + [logs.size] {
    if not (0 < end <= max_sample and is_straight(logs[..end], noise)) { break }
    reach = end
  }

  if reach > max_builds { reach } else { 0 }
}

fn is_straight(logs: [F64], noise: F64) -> Bool {
  rise = half_rise(logs, stats.median(logs))
  rest = List.filled_by(logs.size, i => logs[i] - rise * along(i, logs.size))

  // A steep slope passes for noise until it's taken out.
  not may_have_cut(rest, min(noise, noise_of(rest)), clear_errors)
}

pub fn Piece.control_level(self) -> Estimate {
  Estimate { value: @control_median, error: median_error(@noise, @end - @start) }
}

pub fn Piece.lead(self) -> Estimate {
  Estimate { value: @own_median - @control_median, error: median_error(@lead_noise, @end - @start) }
}

pub fn Piece.change_to(self, later: Piece) -> Both {
  Both {
    own: later.own_median - @own_median,
    control: later.control_level().minus(@control_level()),
    error: later.lead().minus(@lead()).error,
  }
}

// Returns as much of the change to the next piece as the slopes within the two make.
pub fn Piece.creep_to(self, next: Piece) -> Both { @creep.plus(next.creep) }

// Whether the benchmark gained on the control at all, in the builds nearest to the next piece.
pub fn Piece.gains_into(self, next: Piece) -> Bool {
  @leads.last_items(min_control_builds).any(was => {
    next.leads.first_items(min_control_builds).any(now => now < was - least_noise)
  })
}

// Whether the control clearly moved between this piece and the next, and not as part of a slope.
pub fn Piece.jumps_to(self, next: Piece) -> Bool {
  step = @change_to(next).control
  step.is_clear() and @creep_to(next).control.value / step.value < max_creep_share
}

// Returns how far the straight line that fits best rises, from the middle of the builds to their
// end. Outliers are pulled in first.
fn half_rise(logs: [F64], median: F64) -> F64 {
  reach = wild_deviations * stats.deviations_per_median_distance
    * stats.median(logs.first_items(max_sample).map(log => (log - median).abs()))
  var products = 0.0, squares = 0.0
  for i, log in logs {
    at = along(i, logs.size)
    products += at * (log - median).clamp(-reach, reach)
    squares += at * at
  }

  products / squares
}

// Returns where a build is among `count` of them, from -1 at their start to 1 at their end.
fn along(i: Size, count: Size) -> F64 { F64(2 * i + 1) / F64(count) - 1.0 }

// Returns the standard error of such a rise, for `count` builds.
fn rise_error(noise: F64, count: Size) -> F64 { noise * (3.0 / F64(count)).sqrt() }

pub fn Both.plus(self, other: Both) -> Both {
  Both {
    own: @own + other.own,
    control: @control.plus(other.control),
    error: @error.hypot(other.error),
  }
}

pub fn Both.minus(self, other: Both) -> Both {
  Both {
    own: @own - other.own,
    control: @control.minus(other.control),
    error: @error.hypot(other.error),
  }
}

// Whether the two changes differ by more than that many standard errors.
pub fn Both.have_parted(self, errors: F64 = clear_errors) -> Bool {
  (@own - @control.value).abs() > errors * @error
}

// Returns as much of the control's change as the benchmark went with, with no allowance for noise.
pub fn Both.in_common(self) -> F64 { @control.value.clamp(min(@own, 0.0), max(@own, 0.0)) }

// Does the same, but returns all of the control's change unless the rest comes to that many
// standard errors.
pub fn Both.felt(self, errors: F64) -> F64 {
  common = @in_common()
  if (@control.value - common).abs() < errors * @error { @control.value } else { common }
}

// Returns the rest of the control's change.
pub fn Both.unfelt(self, errors: F64) -> F64 { @control.value - @felt(errors) }
