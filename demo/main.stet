// Traces the same rays through the sample lens with the general tracer and with two specialised
// ones, and compares their answers and their work.

import specialiser { Fault, Machine, Program }
import specialiser/optics { Ray }

const wavelength = optics.d_line

// The rays come from one distant point, in a grid that's a little wider than the lens lets through.
const columns = 400
const rows = 250

fn rays() -> List<Ray> {
  List.filled_by(columns * rows, at => Ray {
    x: 16.0 * (F64(at % columns) / F64(columns - 1) - 0.5),
    y: 16.0 * (F64(at / columns) / F64(rows - 1) - 0.5) - 2.0,
    slope_y: 0.1,
  })
}

data Trace { spots: List<(F64, F64)> = [], losses: List<(Int, Fault)> = [], steps: Int = 0 }

// `fixed` has the inputs that the program takes before the ray.
fn trace_all(name: Str, program: Program, fixed: [[F64]], all_rays: [Ray]) -> Trace {
  start = Clock.monotonic()
  var machine = Machine.new(program), traced = Trace {}
  for at, ray in all_rays {
    numbers = ray.numbers()
    spot = machine.run(fixed + [numbers[..]]) catch Fault(fault) {
      traced.losses.push((at, fault))
      traced.steps += machine.steps
      continue
    }

    traced.spots.push((spot[0], spot[1]))
    traced.steps += machine.steps
  }

  Console.print(
    "{name.pad_end(20)} {traced.steps / all_rays.size} instructions a ray, {milliseconds(start)} ms in all"
  )
  traced
}

fn milliseconds(since: MonotonicTime) -> Text {
  ((Clock.monotonic() - since).float_seconds() * 1000.0).to_fixed(2)
}

fn Trace.matches(self, other: Trace) -> Bool {
  @losses == other.losses
    and @spots.map(((x, y)) => (x.bits(), y.bits()))
      == other.spots.map(((x, y)) => (x.bits(), y.bits()))
}

fn describe_image(spots: [(F64, F64)]) -> Text {
  count = F64(spots.size)
  height = spots.sum(((_, y)) => y) / count
  blur = (spots.sum(((x, y)) => x * x + (y - height) * (y - height)) / count).sqrt()
  "{spots.size} reach the sensor, {height.to_fixed(2)} mm from the axis, with an RMS blur of {(blur * 1000.0).to_fixed(1)} µm"
}

fn main() -> u8 {
  tracer = optics.tracer()
  lens = optics.describe(optics.sample_lens)

  start = Clock.monotonic()
  for_lens = specialiser.specialise(tracer, [lens, none, none])
  for_colour = specialiser.specialise(tracer, [lens, [wavelength], none])
  Console.print(
    "Specialised twice for {optics.sample_lens.size} surfaces in {milliseconds(start)} ms"
  )

  all_rays = rays()
  general = trace_all("general", tracer, [lens, [wavelength]], all_rays)
  specialised = [
    trace_all("lens known", for_lens.program, [[wavelength]], all_rays),
    trace_all("lens, colour known", for_colour.program, [], all_rays),
  ]

  if not specialised.all(traced => traced.matches(general)) {
    Log.line("the tracers disagree")
    return 1
  }

  Console.print("All three agree on {all_rays.size} rays")
  Console.print(describe_image(general.spots))
  0
}
