import system { FakeLog, FakeStdout }

test "the three tracers agree on a hundred thousand rays through each lens" {
  set_time_limit(120s)
  var stdout = FakeStdout.new()
  code = with Console = edit stdout, Log = FakeLog.new() { main() }
  expect code == 0
  printed = stdout.out.utf8_lossy()
  expect printed.lines()[6..8] == ["All three agree on 100000 rays", "78485 reach the sensor"]
  expect printed.lines().last_items(2) == [
    "All three agree on 100000 rays",
    "85740 reach the sensor, 4.99 mm from the axis, with an RMS blur of 3.6 µm",
  ]
}

fn specialised_for(surfaces: [Surface]) -> Program {
  special = specialiser.specialise(optics.tracer(), [optics.describe(surfaces), [wavelength], none])
  if special.fell_back { panic("the budget ran out") }
  special.program
}

// The digest was recorded before the tracer had aspheres.
test "the spherical sample keeps its bits and losses, at 583 instructions a ray" {
  set_time_limit(120s)
  with_one_pass = optics.sample_lens.map(surface => Surface { ..surface, passes: 1 })
  special = specialised_for(if each(false, true) { with_one_pass } else { optics.sample_lens })
  traced = with Console = FakeStdout.new() { trace_all("", special, [], rays()) }
  var digest: u64 = 0
  for (x, y) in traced.spots { digest = (digest ^ x.bits()) *% 0x100_0000_01b3 +% y.bits() }
  for byte in "{traced.losses}".bytes { digest = (digest ^ u64(byte)) *% 0x100_0000_01b3 }
  expect digest == 8110560374723959845 and traced.steps <= 58_370_756
}

// Returns the steps of all the rays, and how many of those that land take each number of steps.
fn count_steps(surfaces: [Surface], all_rays: [Ray]) -> (Int, Map<Int, Int>) {
  var total = 0, landed = Map<Int, Int>()
  Machine.new(specialised_for(surfaces)).run_each([], all_rays.map(ray => ray.numbers()), run => {
    total += run.steps
    if not run.outputs.is_empty() { landed.increment(run.steps) }
  })

  (total, landed)
}

test "with four passes at twelve mild aspheres, rays take one path and 4,450 instructions" {
  set_time_limit(120s)
  coefficients: List<F64> = [1e-7, 1e-10, 1e-13, 1e-16, 1e-19, 1e-22, 1e-25, 1e-28, 1e-31]
  lens =
    optics.sample_lens.map(surface => Surface { ..surface, conic: -0.01, coefficients, passes: 4 })
  (total, landed) = count_steps(lens, rays())
  expect total <= (4150 + 12 * 25) * 100_000 and landed.values() == [85_740]
}

// A search in vain takes more steps than this whole lens, and would be made by one ray at a time.
test "twelve mild aspheres lose rays without searching for them" {
  set_time_limit(120s)
  lens = optics.sample_lens.map(surface => Surface { ..surface, conic: -0.01 })
  var lost = List<Int>(), landed = List<Int>()
  Machine.new(specialised_for(lens)).run_each([], rays().map(ray => ray.numbers()), run => {
    if run.outputs.is_empty() { lost.push(run.steps) } else { landed.push(run.steps) }
  })

  expect lost.max() is some(most) and landed.all(steps => steps > most)
}

test "with seven passes, all the rays that get through the phone lens take one path" {
  set_time_limit(120s)
  lens = optics.phone_lens.map(surface => Surface { ..surface, passes: 7 })
  (_, landed) = count_steps(lens, phone_rays())
  expect landed.values() == [78_485]
}
