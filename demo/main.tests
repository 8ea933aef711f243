import system { FakeLog, FakeStdout }

test "the three tracers agree on a hundred thousand rays through each lens" {
  set_time_limit(120s)
  var stdout = FakeStdout.new()
  code = with Console = edit stdout, Log = FakeLog.new() { main() }
  expect code == 0
  printed = stdout.out.utf8_lossy()
  expect printed.lines()[6..8] == ["All three agree on 100000 rays", "78485 reach the sensor"]
  expect printed.lines().last_items(2) == [
    "All three agree on 100000 rays",
    "85740 reach the sensor, 4.99 mm from the axis, with an RMS blur of 3.6 µm",
  ]
}

// The digest was recorded before the tracer had aspheres.
test "the spherical sample keeps its bits and losses, at 583 instructions a ray" {
  set_time_limit(120s)
  lens = optics.describe(optics.sample_lens)
  special = specialiser.specialise(optics.tracer(), [lens, [wavelength], none]).program
  traced = with Console = FakeStdout.new() { trace_all("", special, [], rays()) }
  var digest: u64 = 0
  for (x, y) in traced.spots { digest = (digest ^ x.bits()) *% 0x100_0000_01b3 +% y.bits() }
  for byte in "{traced.losses}".bytes { digest = (digest ^ u64(byte)) *% 0x100_0000_01b3 }
  expect digest == 8110560374723959845 and traced.steps <= 58_370_756
}
