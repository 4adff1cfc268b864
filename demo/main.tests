import system { FakeLog, FakeStdout }

fn run_demo() -> Text {
  var stdout = FakeStdout.new()
  code = with Console = edit stdout, Log = FakeLog.new() { main() }
  expect code == 0
  stdout.out.utf8_lossy()
}

test "the day's two mishaps raise alarms, and no reading is outside its limits" {
  output = run_demo()
  expect output.lines().filter(line => line.contains("ALARM")) == [
    "14:40  ALARM: level can't be checked in time (booked 100 ms late)",
    "20:02  ALARM: acidity has no reading, and drops to the fallback rate",
  ]

  // A day has 17,280 fallback periods, for each of three tasks, less 240 for the water change.
  expect output.contains("3652 runs, where the fallback rate takes 51600")

  // The level raises its first alarm, and one every 2 seconds for the 3 minutes until the refill.
  expect output.ends_with(
    "179 promises that couldn't be made\n  temperature: 0\n  level: 91\n  acidity: 88\n"
  )
}

test "the water change pauses the level's task, and the night limits bring a run forward" {
  output = run_demo()
  expect output.lines().filter(line => line.contains("water change") or line.contains("night")) == [
    "17:00  water change begins: temperature active, level paused, acidity active",
    "17:20  water change ends: temperature active, level active, acidity active",
    "22:10  night limits for temperature: its next run was at 22:14, and is now at 22:10",
  ]
}
