// A control that creeps by itself neither makes a fix nor holds one up.
import ../analysis/samples { noisy, ramp_to, steps }
import ./helpers { benchmark, control, report_on }

const trials = 200

const reverted: List<F64> = steps([(80, 100.0), (120, 120.0), (100, 100.0)])
const partly_reverted: List<F64> = steps([(80, 100.0), (120, 130.0), (100, 110.0)])

// Counts the histories that end with a regression listed, in 3% noise.
fn listed(parse: [F64], spin: [F64]) -> Size {
  var count = 0
  for seed in 0..trials {
    report = report_on([
      benchmark("parse", noisy(parse, 0.03, 2 * seed)),
      control("spin", noisy(spin, 0.03, 2 * seed + 1)),
    ])

    count += Int(not report.regressions().is_empty())
  }

  count
}

test "a control that creeps faster by itself doesn't hold up a revert" {
  set_time_limit(120s)
  expect listed(reverted, ramp_to(300, 50.0, 35.0)) <= trials * 5 / 100
}

test "one that creeps slower doesn't finish a revert that only went partway" {
  set_time_limit(120s)
  expect listed(partly_reverted, ramp_to(300, 50.0, 65.0)) >= trials * 95 / 100
}
