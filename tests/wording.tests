// A report as text.
import ../analysis/samples { steps }
import ./helpers { benchmark, beside, control, report_on }

test "the text of a steady history says that there are no lasting shifts" {
  expect "{report_on([benchmark("parse", [1.0, 1.0])])}" == "No lasting shifts."
}

test "each group has a heading, and each shift a line" {
  report = beside(
    steps([(10, 100.0), (2, 0.0), (8, 80.0), (10, 120.0)]),
    steps([(20, 100.0), (10, 120.0)]),
  )

  expect "{report}" == """
    Somewhere from b10 to b12:
      parse -20.0% since b12, due to the code (spin 0.0%)
    At b20:
      parse +50.0% since b20, only partly matched by the controls (spin +20.0%)
      spin +20.0% since b20, due to the environment
    """
}

test "the text says why a control can't tell" {
  report = report_on([
    benchmark("parse", steps([(10, 100.0), (10, 103.0), (10, 106.0)])),
    control("retired", steps([(10, 100.0), (20, 0.0)])),
    control("jumpy", List.filled_by(30, build => if build % 2 == 0 { 100.0 } else { 150.0 })),
  ])

  expect "{report}".lines() == [
    "Gradually, from b10 to b20:",
    "  parse +6.0% since b10, with no control that can tell why "
      + "(retired not measured enough, jumpy 0.0% but too noisy)",
  ]
}
