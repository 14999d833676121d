import system { FakeLog, FakeStdout }

test "the demo reports the late squat and the deep one, and no other" {
  var stdout = FakeStdout.new()
  code = with Console = edit stdout, Log = FakeLog.new() { main() }
  expect code == 0

  output = stdout.out.utf8_lossy()
  lines = output.lines()
  expect lines[0].ends_with("103° ± 8.4° at the bottom")
  expect lines[2..] == [
    "squat 4, samples 7 to 113: late by up to 24%",
    "squat 9, samples 37 to 59: knee above the band by up to 8.7°",
  ]
}
