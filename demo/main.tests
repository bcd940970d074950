import system { FakeLog, FakeStdout }

test "the demo finds what it planted, and ignores the fluke" {
  var stdout = FakeStdout.new()
  code = with Console = edit stdout, Log = FakeLog.new() { main() }
  expect code == 0
  expect stdout.out.utf8_lossy() == """
    At r30:
      parse +20.1% since r30, due to the code (spin +0.3%)
      render +7.7% since r30, due to the code (spin +0.3%)
    At r60:
      parse +11.9% since r60, due to the environment (spin +11.6%)
      render +12.0% since r60, due to the environment (spin +11.6%)
      search +11.9% since r60, due to the environment (spin +12.3%)
      spin +12.0% since r60, due to the environment
    Gradually, from r75 to r106:
      search +14.5% since r81, due to the code (spin -0.5%)

    Look into parse, starting at r30
    Look into render, starting at r30
    Look into search, starting at r81

    """
}
