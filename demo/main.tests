import system { FakeLog, FakeStdout }

test "the demo finds the power supply that takes out two replicas" {
  var stdout = FakeStdout.new()
  code = with Console = edit stdout, Log = FakeLog.new() { main() }
  expect code == 0

  printed = stdout.out.utf8_lossy()
  expect printed.starts_with("Probability of an outage: 0.1606%\n")
  expect printed.contains("that cause it:\n  0.1000%  power A\n")
  expect printed.contains("would save:\n  0.0999%  power A\n")
  expect printed.contains("Cut short by [max_sets]\n")
  expect printed.contains("Every combination up to a size of 1 is listed\n")
}
