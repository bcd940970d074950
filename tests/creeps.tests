// A control that creeps by itself neither makes a fix nor holds one up.
import ../analysis/samples { slope, steps }
import ./helpers { count_beside, is_listed, one_in, scaled }

const trials = 200

const reverted: List<F64> = steps([(80, 100.0), (120, 120.0), (100, 100.0)])
const partly_reverted: List<F64> = steps([(80, 100.0), (120, 130.0), (100, 110.0)])

test "a control that creeps faster by itself doesn't hold up a revert" {
  set_time_limit(120s)
  expect count_beside(trials, reverted, slope(300, 50.0, 35.0), 0.03, is_listed) <= trials * 5 / 100
}

test "one that creeps slower doesn't finish a revert that only went partway" {
  set_time_limit(120s)
  expect count_beside(trials, partly_reverted, slope(300, 50.0, 65.0), 0.03, is_listed)
    >= trials * 95 / 100
}

// Counts the histories that end with the wrong answer, for a full revert and for a partial one,
// whichever has more. The benchmark feels the factors `felt`. Only one build in `step` is kept.
fn misjudged(spin: [F64], felt: [F64] = steps([(300, 1.0)]), step: Size = 1) -> Size {
  held_up = count_beside(
    trials,
    thinned(scaled(reverted, felt), step),
    thinned(spin, step),
    0.03,
    is_listed,
  )
  kept = count_beside(
    trials,
    thinned(scaled(partly_reverted, felt), step),
    thinned(spin, step),
    0.03,
    is_listed,
  )
  max(held_up, trials - kept)
}

fn thinned(times: [F64], step: Size) -> List<F64> {
  List.filled_by(times.size / step, build => times[build * step])
}

test "nor does a creep of any size, either way" {
  set_time_limit(120s)
  expect misjudged(slope(300, 1.0, each(0.5, 0.8, 1.2, 1.6))) <= trials * 2 / 100
}

test "a creep of a tenth over the whole history is too faint to be sure of" {
  set_time_limit(120s)
  expect misjudged(slope(300, 1.0, each(0.9, 1.1))) <= trials * 8 / 100
}

test "a creep needn't be straight, or last for the whole history" {
  set_time_limit(120s)
  factor = each(0.7, 1.3)
  spin = each(
    slope(300, 1.0, factor, start: 120, over: 120),
    slope(150, 1.0, factor) + slope(150, factor, 1.0),
    List.filled_by(300, build => factor.pow((F64(build) / 40.0).sin() / 3.0)),
  )

  expect misjudged(spin) <= trials * 8 / 100
}

test "it shows in a third of the builds" {
  set_time_limit(120s)
  creep = slope(300, 1.0, each(0.7, 1.3))
  expect misjudged(one_in(3, creep)) <= trials * 5 / 100
  expect misjudged(creep, step: 3) <= trials * 5 / 100
}

test "it's told from the machine's own jumps, and from any part of it that the benchmark feels" {
  set_time_limit(120s)
  creep = slope(300, 1.0, each(0.7, 1.3))
  jumps = steps([(40, 1.0), (100, 1.2), (110, 1.0), (50, 0.8)])
  expect misjudged(scaled(creep, jumps), jumps) <= trials * 8 / 100
  expect misjudged(creep, creep.map(factor => factor.pow(0.25))) <= trials * 5 / 100
}

test "it doesn't hold up a revert that's only a few builds old" {
  set_time_limit(120s)
  expect count_beside(trials, reverted[..208], slope(208, 50.0, 35.0), 0.03, is_listed)
    <= trials * 8 / 100
}

test "it shows in stretches of 50 builds, taken together" {
  set_time_limit(120s)
  costs = steps([100.0, 120.0, 135.0, 120.0, 135.0, 100.0].map(cost => (Size(50), cost)))
  expect count_beside(trials, costs, slope(300, 50.0, 35.0), 0.03, is_listed) <= trials * 5 / 100
}

test "a way back of 5% is mostly seen, though the control falls further meanwhile" {
  set_time_limit(120s)
  costs = steps([(100, 100.0), (100, 107.0), (100, 102.0)])
  expect count_beside(trials, costs, slope(300, 50.0, 35.0), 0.03, is_listed) <= trials * 30 / 100
}

// The slide is cut into brief stretches, each of which can take a little of the creep for the
// machine. So code that ends only just above the minimum size can still be misjudged.
test "a slow way back is judged by the code, though the control creeps the other way" {
  set_time_limit(120s)
  spin = slope(300, 50.0, 65.0)
  (last, expected) = each((103.0, 0), (110.0, trials))
  costs = steps([(60, 100.0), (60, 130.0)]) + slope(100, 130.0, last) + steps([(80, last)])
  expect (count_beside(trials, costs, spin, 0.003, is_listed) - expected).abs() <= trials * 3 / 100
}
