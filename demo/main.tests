import system { FakeLog, FakeStdout }

test "the day's two mishaps raise alarms, and no reading is outside its limits" {
  var stdout = FakeStdout.new()
  code = with Console = edit stdout, Log = FakeLog.new() { main() }
  output = stdout.out.utf8_lossy()
  expect code == 0
  expect output.lines().filter(line => line.contains("ALARM")) == [
    "14:45  ALARM: level can't be checked in time (booked 100 ms late)",
    "20:02  ALARM: acidity has no reading, and drops to the fallback rate",
  ]

  // A day has 17,280 fallback periods, for each of three tasks.
  expect output.contains("4060 runs, where the fallback rate takes 51840")
  expect output.ends_with(
    "90 promises that couldn't be made\n  temperature: 0\n  level: 2\n  acidity: 88\n"
  )
}
