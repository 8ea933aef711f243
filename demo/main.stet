// Traces the same rays through each sample lens with the general tracer and with two specialised
// ones, and compares their answers and their work.

import specialiser { Fault, Machine, Program }
import specialiser/optics { Ray, Surface }
import ./rays { phone_rays, sample_rays }

const wavelength = optics.d_line

data Trace { spots: List<(F64, F64)> = [], losses: List<(Int, Fault)> = [], steps: Int = 0 }

// `fixed` has the inputs that the program takes before the ray.
fn trace_all(name: Str, program: Program, fixed: [[F64]], all_rays: [Ray]) -> Trace {
  start = Clock.monotonic()
  var machine = Machine.new(program), traced = Trace {}
  for at, ray in all_rays {
    numbers = ray.numbers()
    spot = machine.run(fixed + [numbers[..]]) catch Fault(fault) {
      traced.losses.push((at, fault))
      traced.steps += machine.steps
      continue
    }

    traced.spots.push((spot[0], spot[1]))
    traced.steps += machine.steps
  }

  report(name, traced, start)
  traced
}

// Does the same in one call, for a program whose only input is the ray.
fn trace_together(name: Str, program: Program, all_rays: [Ray]) -> Trace {
  start = Clock.monotonic()
  var traced = Trace {}
  Machine.new(program).run_each([], all_rays.map(ray => ray.numbers()), run => {
    traced.steps += run.steps
    spot = run.answers() catch Fault(fault) { return traced.losses.push((run.index, fault)) }
    traced.spots.push((spot[0], spot[1]))
  })

  report(name, traced, start)
  traced
}

fn report(name: Str, traced: Trace, start: MonotonicTime) {
  steps = traced.steps / (traced.spots.size + traced.losses.size)
  Console.print("{name.pad_end(20)} {steps} instructions a ray, {milliseconds(start)} ms in all")
}

fn milliseconds(since: MonotonicTime) -> Text {
  ((Clock.monotonic() - since).float_seconds() * 1000.0).to_fixed(2)
}

fn Trace.matches(self, other: Trace) -> Bool {
  @losses == other.losses
    and @spots.map(((x, y)) => (x.bits(), y.bits()))
      == other.spots.map(((x, y)) => (x.bits(), y.bits()))
}

fn describe_image(spots: [(F64, F64)]) -> Text {
  count = F64(spots.size)
  height = spots.sum(((_, y)) => y) / count
  blur = (spots.sum(((x, y)) => x * x + (y - height) * (y - height)) / count).sqrt()
  "{spots.size} reach the sensor, {height.to_fixed(2)} mm from the axis, with an RMS blur of {(blur * 1000.0).to_fixed(1)} µm"
}

// Returns where the rays land, or none if the tracers disagree.
fn compare_tracers(surfaces: [Surface], all_rays: [Ray]) -> List<(F64, F64)>? {
  tracer = optics.tracer()
  lens = optics.describe(surfaces)

  start = Clock.monotonic()
  for_lens = specialiser.specialise(tracer, [lens, none, none])
  for_colour = specialiser.specialise(tracer, [lens, [wavelength], none])
  Console.print("Specialised twice for {surfaces.size} surfaces in {milliseconds(start)} ms")

  general = trace_all("general", tracer, [lens, [wavelength]], all_rays)
  specialised = [
    trace_all("lens known", for_lens.program, [[wavelength]], all_rays),
    trace_all("lens, colour known", for_colour.program, [], all_rays),
    trace_together("the same, together", for_colour.program, all_rays),
  ]

  if not specialised.all(traced => traced.matches(general)) {
    Log.line("the tracers disagree")
    return none
  }

  Console.print("All three agree on {all_rays.size} rays")
  general.spots
}

fn main() -> u8 {
  Console.print("A 4 mm phone lens, with aspheres")
  phone_spots = compare_tracers(optics.phone_lens, phone_rays()) else return 1
  Console.print("{phone_spots.size} reach the sensor\n")

  Console.print("A 50 mm lens, with spheres")
  spots = compare_tracers(optics.sample_lens, sample_rays()) else return 1
  Console.print(describe_image(spots))
  0
}
