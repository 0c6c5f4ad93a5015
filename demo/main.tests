import system { FakeLog, FakeStdout }

test "the demo blames the motor for 30 Hz, and not for the hum" {
  var stdout = FakeStdout.new()
  code = with Console = edit stdout, Log = FakeLog.new() { main() }
  expect code == 0

  report = stdout.out.utf8_lossy()
  expect report.starts_with("Used 596 of 599 segments.\n")
  expect report.contains("\n 30  0.0132      0.0122 to 0.0143  0.81  follows the motor\n")
  expect report.contains("\n 50  0.0088      0.0081 to 0.0095  0.00\n")
}
