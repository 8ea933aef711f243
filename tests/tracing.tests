// Runs the tracer for a test.

import ../optics { Ray, Surface, d_line, describe, loss_of, tracer }
import ../specialiser { Fault, Machine }
import ./plain_optics { Fate }

pub fn trace_ray(edit machine: Machine, lens: [Surface], wavelength: F64, ray: Ray) -> Fate {
  spot = machine.run(
    [describe(lens), [wavelength], ray.numbers()],
    max_steps: 100_000,
  ) catch Fault(fault) {
    return :lost(loss_of(fault) else panic("{fault}"))
  }

  :lands(spot[0], spot[1])
}

pub fn fate(lens: [Surface], ray: Ray, wavelength: F64 = d_line) -> Fate {
  var machine = Machine.new(tracer())
  trace_ray(edit machine, lens, wavelength, ray)
}

// Returns what a run output, bit for bit, or its fault.
pub fn outcome(edit machine: Machine, inputs: [[F64]]) -> Text {
  spot = machine.run(inputs, max_steps: 100_000) catch Fault(fault) { return "{fault}" }
  "{spot.map(x => x.bits())}"
}

// Returns a machine for the tracer with the lens and the d line known.
pub fn machine_for(lens: [Surface]) -> Machine {
  special = specialiser.specialise(tracer(), [describe(lens), [d_line], none])
  if special.fell_back { panic("the budget ran out") }
  Machine.new(special.program)
}

// Returns a ray's steps with the lens and wavelength known. It panics unless the general tracer
// gives the same outcome.
pub fn steps_when_known(lens: [Surface], ray: Ray) -> Int {
  var general = Machine.new(tracer()), known = machine_for(lens)
  expected = outcome(edit general, [describe(lens), [d_line], ray.numbers()])
  if outcome(edit known, [ray.numbers()]) != expected { panic("the tracers disagree") }
  known.steps
}

// A hash of what some rays did, in order.
pub data Digest { value: u64 = 0 }

const digest_prime: u64 = 0x100_0000_01b3

pub fn Digest.add(edit self, text: Str) {
  for byte in text.bytes { @value = (@value ^ u64(byte)) *% digest_prime }
}

pub fn Digest.add_spot(edit self, x: F64, y: F64) {
  @value = (@value ^ x.bits()) *% digest_prime +% y.bits()
}
