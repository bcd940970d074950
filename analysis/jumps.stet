// Measures the machine's jumps, which are the sudden shifts that are put down to the environment.
//
// Such a shift goes from one stretch's median to the next, so it also takes in any slope within
// them, and any small step that the code made at the same time. Those belong to a gradual shift.
// But a benchmark may feel the machine more or less than the controls do. So a jump is measured in
// the benchmark's own times, and the controls' move is only used where something bears it out.
import ./blame { Cause, Reading, clear_errors }
import ./controls { border_change }
import ./options { MinSize, Options }
import ./series { Estimate, Series }
import ./stats
import ./stretches { Stretch, log_change }

// A step that's hidden in a jump is at most this many times the size of one beside it.
const max_step_ratio = 2.0

// `moved` is what the machine did to the benchmark. If a jump undoes the one before, the two make a
// spell, and each has the other's step as its partner.
pub data Jump { moved: Estimate, partner: Size? = none }

// How far the benchmark and the controls moved at a jump, in logarithms.
data Measured { own: Estimate, controls: F64 }

// Returns an item for each step, where step i is the one into stretch i. `readings` has an item
// just where there's a jump. `cause_of(i)` is the cause of step i, unless that's a sudden shift.
pub fn measure_jumps(
  series: Series,
  stretches: [Stretch],
  readings: [List<Reading>?],
  options: Options,
  cause_of: fn(Size) -> Cause?,
) -> List<Jump?> {
  claim result.size == stretches.size
  claim every step, jump in result { jump is none or readings[step] is not none }

  measured = List.filled_by(stretches.size, step => {
    seen = try readings[step]
    some(measure(series, stretches[step - 1], stretches[step], seen, options))
  })

  partners = pair_spells(measured, options.min_size)
  List.filled_by(stretches.size, step => {
    jump = try measured[step]
    if partners[step] is some(partner) and measured[partner] is some(other) {
      // It's only known to be a spell as well as both of its ends were measured.
      some(Jump { moved: Estimate { ..jump.own, error: jump.own.plus(other.own).error }, partner })
    } else if jump.hides_step(step, stretches, options.min_size, cause_of) {
      some(Jump { moved: Estimate { ..jump.own, value: jump.controls } })
    } else {
      some(Jump { moved: jump.own })
    }
  })
}

fn measure(
  series: Series,
  before: Stretch,
  after: Stretch,
  readings: [Reading],
  options: Options,
) -> Measured {
  own = border_change(series, before, after, options.min_builds)
    else panic("each stretch has min_builds measured builds")

  // A control's own jump has no readings.
  sizes =
    readings.filter_map(reading => if reading.verdict is :matched { reading.size } else { none })
  Measured { own, controls: if sizes.is_empty() { own.value } else { stats.median(sizes).log1p() } }
}

// Returns the partner of each step that begins or ends a spell.
fn pair_spells(jumps: [Measured?], min_size: MinSize) -> List<Size?> {
  var partners = List<Size?>.filled(jumps.size, none)
  var unpaired: Size? = none
  for step, jump in jumps {
    second = jump else continue
    if unpaired is some(start) and jumps[start] is some(first) and second.undoes(first, min_size) {
      (partners[start], partners[step]) = (step, start)
      unpaired = none
    } else {
      unpaired = step
    }
  }

  partners
}

// Whether the machine is back where it was. Either the benchmark shows that, or the controls do and
// the rest could be a small step of the code's at each end.
fn Measured.undoes(self, first: Measured, min_size: MinSize) -> Bool {
  net = first.own.plus(@own)
  tolerance = clear_errors * net.error
  net.value.abs() <= tolerance
    or ((first.controls + @controls).abs() <= tolerance and is_small(net.value / 2.0, min_size))
}

// Whether what the controls leave over is one of a run of the code's small steps. It has to be like
// such a step beside it, and the machine can't be creeping there too.
fn Measured.hides_step(
  self,
  step: Size,
  stretches: [Stretch],
  min_size: MinSize,
  cause_of: fn(Size) -> Cause?,
) -> Bool {
  left_over = @own.value - @controls
  if left_over.abs() <= clear_errors * @own.error or not is_small(left_over, min_size) {
    return false
  }

  beside = [step - 1, step + 1].filter(other => 0 < other < stretches.size)
  beside.all(other => cause_of(other) != :environment) and beside.any(other => {
    ratio = left_over / log_change(stretches[other - 1], stretches[other]).value
    0.0 < ratio <= max_step_ratio and cause_of(other) == :code
  })
}

fn is_small(log: F64, min_size: MinSize) -> Bool { log.expm1().abs() < min_size }
