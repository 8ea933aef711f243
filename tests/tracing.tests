// Runs the tracer for a test.

import ../optics { Ray, Surface, d_line, describe, loss_of, tracer }
import ../specialiser { Fault, Machine }
import ./plain_optics { Fate }

pub fn trace_ray(edit machine: Machine, lens: [Surface], wavelength: F64, ray: Ray) -> Fate {
  spot = machine.run(
    [describe(lens), [wavelength], ray.numbers()],
    max_steps: 100_000,
  ) catch Fault(fault) {
    return :lost(loss_of(fault) else panic("{fault}"))
  }

  :lands(spot[0], spot[1])
}

pub fn fate(lens: [Surface], ray: Ray, wavelength: F64 = d_line) -> Fate {
  var machine = Machine.new(tracer())
  trace_ray(edit machine, lens, wavelength, ray)
}

// Returns what a run output, bit for bit, or its fault.
pub fn outcome(edit machine: Machine, inputs: [[F64]]) -> Text {
  spot = machine.run(inputs, max_steps: 100_000) catch Fault(fault) { return "{fault}" }
  "{spot.map(x => x.bits())}"
}

// Returns a ray's steps with the lens and wavelength known. It panics unless the general tracer
// gives the same outcome.
pub fn steps_when_known(lens: [Surface], ray: Ray) -> Int {
  special = specialiser.specialise(tracer(), [describe(lens), [d_line], none])
  if special.fell_back { panic("the budget ran out") }

  var general = Machine.new(tracer()), known = Machine.new(special.program)
  expected = outcome(edit general, [describe(lens), [d_line], ray.numbers()])
  if outcome(edit known, [ray.numbers()]) != expected { panic("the tracers disagree") }
  known.steps
}
