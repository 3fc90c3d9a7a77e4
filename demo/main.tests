import system { FakeLog, FakeStdout }

test "the demo finds each scratch, and shows a check that passes and one that fails" {
  var stdout = FakeStdout.new()
  code = with Console = edit stdout, Log = FakeLog.new() { main() }
  expect code == 0

  printed = stdout.out.utf8_lossy()
  expect printed.lines()[..4] == [
    "plate 0 has a level scratch",
    "plate 1 has an upright scratch",
    "plate 2 has a slanted scratch",
    "plate 3 has no scratch",
  ]

  expect printed.contains("every output is within the tolerance\n\nwith a tolerance of 0.0001")
  expect printed.contains("layer 0 is outside the tolerance")
}
