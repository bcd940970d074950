import ./samples { series_of }
import ./stretches { divide }

// Returns five stretches of 24 builds whose noise is about 2.1%. Each border is a jump by that
// factor, and the middle stretch has a slope that rises by `rise`.
fn jumping(factor: F64, rise: F64) -> Series {
  series_of(List.filled_by(120, build => {
    wobble = if build % 2 == 0 { 1.011 } else { 1.0 / 1.011 }
    risen = F64(Int(build - 54).clamp(0, 12)) / 12.0
    factor.powi(build / 24) * (1.0 + rise).pow(risen) * wobble
  }))
}

// Reads a control across a gradual shift of that size, which runs across four jumps of 20%.
// Measuring those makes the control's change uncertain by about 3%.
fn read_across_moves(size: F64, control: Series) -> (Verdict, Text) {
  series = jumping(1.2, size)
  plain = divide(jumping(1.2, 0.0), 3)
  last = Stretch { ..plain[4], median: plain[4].median * (1.0 + size) }
  left_out = List.filled_by(4, i => {
    LeftOut { before: plain[i], after: plain[i + 1], error: 0.015, is_reversed: false }
  })

  spin = Subject { name: "spin", is_control: true, series: control, discarded: [] }
  shift = Comparison {
    series,
    before: plain[0],
    after: last,
    size,
    error: 0.03,
    options: Options {},
  }

  reading = read_controls([spin], shift, left_out)[0]
  (reading.verdict, (reading.size else panic("not measured")).abs().to_fixed(2))
}

test "a control that kept pace with the benchmark matches, though the jumps blur its change" {
  expect read_across_moves(0.08, jumping(1.2, 0.08)) == (:matched, "0.08")
  expect read_across_moves(0.08, jumping(1.2, 0.07)) == (:matched, "0.07")
}

test "a control that fell behind the benchmark across the machine's moves excuses nothing" {
  expect read_across_moves(0.08, jumping(1.2, 0.05)) == (:unclear, "0.05")
  expect read_across_moves(0.08, jumping(1.2, 0.0)) == (:unclear, "0.00")
}

test "a control that only kept pace by jumping further excuses nothing" {
  expect read_across_moves(0.12, jumping(1.2 * (1.12).pow(0.25), 0.0)) == (:unmatched, "0.00")
  expect read_across_moves(0.02, jumping(1.2 * (1.02).pow(0.25), 0.0)) == (:unclear, "0.00")
}
