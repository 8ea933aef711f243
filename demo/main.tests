import system { FakeLog, FakeStdout }

test "the three tracers agree on a hundred thousand rays" {
  set_time_limit(120s)
  var stdout = FakeStdout.new()
  code = with Console = edit stdout, Log = FakeLog.new() { main() }
  expect code == 0
  expect stdout.out.utf8_lossy().lines().last_items(2) == [
    "All three agree on 100000 rays",
    "85740 reach the sensor, 4.99 mm from the axis, with an RMS blur of 3.6 µm",
  ]
}
