import system { FakeLog, FakeStdout }

test "the demo finds a peak of billions, and reports the channel beyond the end" {
  var stdout = FakeStdout.new()
  code = with Console = edit stdout, Log = FakeLog.new() { main() }
  printed = stdout.out.utf8_lossy()
  expect code == 0
  expect printed.contains("Cs-137 at 662 keV: 9000012376\n")
  expect printed.ends_with("there's no channel 409600 in a run of 409,600 channels\n")
}
