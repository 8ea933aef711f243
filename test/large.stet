// Specialises programs that are far larger or more awkward than the sample, and checks their
// answers.

import specialiser { Builder, Fault, Label, Machine, OutOfSteps, Program, Register }
import specialiser/optics { Ray, Surface }

data Disagreement { name: Text }

// Specialises a program of two inputs for its first.
fn check(name: Str, program: Program, known: [F64], unknown: [F64], budget: Size) {
  start = Clock.monotonic()
  special = specialiser.specialise(program, [known, none], budget)
  sizes = "{program.instruction_count()} to {special.program.instruction_count()} instructions"
  Console.print("{name}: {sizes} in {Clock.monotonic() - start}, having spent {special.spent}")

  var general = Machine.new(program), specialised = Machine.new(special.program)
  if specialised.run([unknown]) != general.run([known, unknown]) { fail Disagreement { name } }
}

// Adds the unknown number to a total, as many times as the known one says.
fn long_loop() -> Program {
  var code = Builder.new()
  (times, x) = (code.load(code.input(), 0.0), code.load(code.input(), 0.0))
  (total, count, again) = (code.move(0.0), code.move(0.0), code.label())
  code.place(again)
  code.add(total, x, into: total)
  code.jump_if(code.add(count, 1.0, into: count), :less, times, again)
  code.output(total)
  code.build()
}

// Each unknown choice changes a known total, so the states double until the budget runs out.
fn many_choices(count: Size) -> Program {
  var code = Builder.new()
  (weights, choices) = (code.input(), code.input())
  total = code.move(0.0)
  for at in 0..count {
    skip = code.label()
    code.jump_if(code.load(choices, F64(at)), :less, 0.0, skip)
    code.add(total, code.load(weights, F64(at)), into: total)
    code.place(skip)
  }

  code.output(total)
  code.build()
}

// Loops inside one another, which each go round as many times as the unknown number says.
fn deep_nest(depth: Size) -> Program {
  var code = Builder.new(), open = List<(Register, Label)>()
  (x, times) = (code.load(code.input(), 0.0), code.load(code.input(), 0.0))
  for _ in 0..depth {
    (count, again) = (code.move(0.0), code.label())
    code.place(again)
    open.push((count, again))
  }

  code.output(x)
  for (count, again) in reverse open {
    code.jump_if(code.add(count, 1.0, into: count), :less, times, again)
  }

  code.build()
}

// Sums of the unknown numbers, one after another, which each start at the known number.
fn many_sums(count: Size) -> Program {
  var code = Builder.new()
  (start, items) = (code.load(code.input(), 0.0), code.input())
  sums = List.filled_by(count, _ => {
    (sum, at, again, done) = (code.move(start), code.move(0.0), code.label(), code.label())
    code.jump_unless(at, :less, code.size(items), done)
    code.place(again)
    code.add(sum, code.load(items, at), into: sum)
    code.jump_if(code.add(at, 1.0, into: at), :less, code.size(items), again)
    code.place(done)
    sum
  })

  for sum in sums { code.output(sum) }
  code.build()
}

// Each state may end the run, or go back to the state of half its number. So the loops nest about
// as deep as there are states, and each step can leave thousands of them.
fn state_machine(count: Size) -> Program {
  var code = Builder.new()
  (stop, x) = (code.load(code.input(), 0.0), code.load(code.input(), 0.0))
  (states, end) = (List.filled_by(count, _ => code.label()), code.label())
  for at, state in states {
    code.place(state)
    code.jump_if(code.subtract(x, 1.0, into: x), :less, stop, end)
    code.jump_if(x, :equal, F64(at), states[at / 2])
  }

  code.place(end)
  code.output(x)
  code.build()
}

// A test makes its runs on one thread, so only here do several cores make them at the same time.
fn check_each(name: Str, program: Program, common: [[F64]], rays: [[F64; 4]]) {
  var machine = Machine.new(program), alone = Machine.new(program), visited = 0
  machine.run_each(common, rays, run => {
    together = describe_run(run.outputs, run.steps, fault_of(() => { _ = run.answers() }))
    fault = fault_of(() => { _ = alone.run(common + [rays[visited][..]]) })
    if run.index != visited or together != describe_run(alone.outputs, alone.steps, fault) {
      fail Disagreement { name }
    }

    visited += 1
  })

  if visited != rays.size { fail Disagreement { name } }
  Console.print("{name}: {visited} runs agree")
}

fn fault_of(attempt: fn() fails Fault | OutOfSteps) -> Text {
  attempt() catch e { return "{e}" }
  ""
}

fn describe_run(outputs: [F64], steps: Int, fault: Str) -> Text {
  "{outputs.map(x => x.bits())} {steps} {fault}"
}

// Many of these are lost, in all parts of the lens.
fn scattered_rays(count: Size) -> List<[F64; 4]> {
  List.filled_by(count, at => {
    turn = F64(at)
    [9.0 * turn.sin(), 9.0 * (turn * 0.7).cos(), 0.3 * (turn * 0.01).sin(), 0.1]
  })
}

// A hundred times the default.
const large_budget = 10_000_000

fn try_awkward_programs() {
  budget = specialiser.default_budget
  check("a long loop", long_loop(), [2e6], [0.1], large_budget)

  weights = List.filled_by(50_000, at => F64(at).sqrt())
  check("many choices", many_choices(weights.size), weights, weights.map(x => x.sin()), budget)
  check("a deep nest", deep_nest(300), [7.0], [1.0], budget)
  check("a deeper nest", deep_nest(10_000), [7.0], [1.0], budget)
  check("many sums", many_sums(5000), [7.0], [2.0, 3.0], large_budget)
  check("a state machine", state_machine(200_000), [0.0], [300_000.0], large_budget)
}

// The tracer at the d line, whose inputs are a lens and a ray.
fn yellow_tracer() -> Program {
  specialiser.specialise(optics.tracer(), [none, [optics.d_line], none]).program
}

fn tracer_for(lens: [Surface], budget: Size = specialiser.default_budget) -> Program {
  specialiser.specialise(yellow_tracer(), [optics.describe(lens), none], budget).program
}

const window = Surface {
  radius: 1e6,
  aperture: 50.0,
  medium: optics.sample_lens[0].medium,
  gap: 0.01,
}

// Five thousand thin panes, which are nearly flat.
fn long_lens() -> List<Surface> {
  List.filled_by(10_000, at => if at % 2 == 0 {
    window
  } else {
    Surface { ..window, medium: optics.air }
  })
}

fn try_large_lenses() {
  (tracer, ray) = (yellow_tracer(), Ray { x: 1.0, y: 2.0 }.numbers())
  check("a long lens", tracer, optics.describe(long_lens()), ray, large_budget)

  wavy =
    long_lens().map(surface => Surface { ..surface, conic: -0.5, coefficients: [1e-9, -1e-12] })
  check("a long aspheric lens", tracer, optics.describe(wavy), ray, large_budget)

  varied = List.filled_by(wavy.size, at => Surface { ..wavy[at], passes: 1 + at % 12 })
  check("a long lens with passes", tracer, optics.describe(varied), ray, large_budget)

  detailed = Surface { ..window, aperture: 1.0, coefficients: List.filled(100_000, 1e-6) }
  slanted = [0.5, 0.5, 0.1, 0.1]
  check(
    "many coefficients",
    tracer,
    optics.describe([detailed]),
    slanted,
    specialiser.default_budget,
  )
}

fn try_many_rays_at_spheres() {
  lens = optics.sample_lens
  check_each("many rays", tracer_for(lens), [], scattered_rays(300_001))
  check_each(
    "many rays, any lens",
    yellow_tracer(),
    [optics.describe(lens)],
    scattered_rays(50_000),
  )
  check_each(
    "rays through a long lens",
    tracer_for(long_lens(), large_budget),
    [],
    scattered_rays(600),
  )
}

fn try_many_rays_at_aspheres() {
  lens = optics.phone_lens
  rays = scattered_rays(100_001).map(wide => [wide[0] / 15.0, wide[1] / 15.0, 2.5 * wide[2], 0.5])
  check_each("many rays through aspheres", tracer_for(lens), [], rays)
  check_each("many rays, any aspheres", yellow_tracer(), [optics.describe(lens)], rays[..20_000])

  // Four passes are too few for some of these rays, which then part from the rest.
  hurried = lens.map(surface => Surface { ..surface, passes: 4 })
  check_each("many rays, too few passes", tracer_for(hurried), [], rays)
}

// These cross a steep dome once, twice or not at all.
fn try_steep_rays() {
  dome = Surface { ..window, radius: 8.8, aperture: 12.0, conic: -1.0 }
  rays = scattered_rays(50_000).map(wide => [wide[0], wide[1], wide[2], 1.0])
  check_each("steep rays at a dome", tracer_for([dome]), [], rays)
}

fn main() {
  try_awkward_programs()
  try_large_lenses()
  try_many_rays_at_spheres()
  try_many_rays_at_aspheres()
  try_steep_rays()
}
