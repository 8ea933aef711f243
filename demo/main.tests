import system { FakeLog, FakeStdout }

test "the three tracers agree on a hundred thousand rays through each lens" {
  set_time_limit(120s)
  var stdout = FakeStdout.new()
  code = with Console = edit stdout, Log = FakeLog.new() { main() }
  expect code == 0
  printed = stdout.out.utf8_lossy()
  expect printed.lines()[6..8] == ["All three agree on 100000 rays", "78485 reach the sensor"]
  expect printed.lines().last_items(2) == [
    "All three agree on 100000 rays",
    "85740 reach the sensor, 4.99 mm from the axis, with an RMS blur of 3.6 µm",
  ]
}
