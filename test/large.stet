// Specialises programs that are far larger or more awkward than the sample, and checks their
// answers.

import specialiser { Builder, Label, Machine, Program, Register }
import specialiser/optics { Ray, Surface }

data Disagreement { name: Text }

// Specialises a program of two inputs for its first.
fn check(name: Str, program: Program, known: [F64], unknown: [F64], budget: Size) {
  start = Clock.monotonic()
  special = specialiser.specialise(program, [known, none], budget)
  sizes = "{program.instruction_count()} to {special.program.instruction_count()} instructions"
  Console.print("{name}: {sizes} in {Clock.monotonic() - start}, having spent {special.spent}")

  var general = Machine.new(program), specialised = Machine.new(special.program)
  if specialised.run([unknown]) != general.run([known, unknown]) { fail Disagreement { name } }
}

// Adds the unknown number to a total, as many times as the known one says.
fn long_loop() -> Program {
  var code = Builder.new()
  (times, x) = (code.load(code.input(), 0.0), code.load(code.input(), 0.0))
  (total, count, again) = (code.move(0.0), code.move(0.0), code.label())
  code.place(again)
  code.add(total, x, into: total)
  code.jump_if(code.add(count, 1.0, into: count), :less, times, again)
  code.output(total)
  code.build()
}

// Each unknown choice changes a known total, so the states double until the budget runs out.
fn many_choices(count: Size) -> Program {
  var code = Builder.new()
  (weights, choices) = (code.input(), code.input())
  total = code.move(0.0)
  for at in 0..count {
    skip = code.label()
    code.jump_if(code.load(choices, F64(at)), :less, 0.0, skip)
    code.add(total, code.load(weights, F64(at)), into: total)
    code.place(skip)
  }

  code.output(total)
  code.build()
}

// Loops inside one another, which each go round as many times as the unknown number says.
fn deep_nest(depth: Size) -> Program {
  var code = Builder.new(), open = List<(Register, Label)>()
  (x, times) = (code.load(code.input(), 0.0), code.load(code.input(), 0.0))
  for _ in 0..depth {
    (count, again) = (code.move(0.0), code.label())
    code.place(again)
    open.push((count, again))
  }

  code.output(x)
  for (count, again) in reverse open {
    code.jump_if(code.add(count, 1.0, into: count), :less, times, again)
  }

  code.build()
}

fn main() {
  budget = specialiser.default_budget
  check("a long loop", long_loop(), [2e6], [0.1], 10_000_000)

  weights = List.filled_by(50_000, at => F64(at).sqrt())
  check("many choices", many_choices(weights.size), weights, weights.map(x => x.sin()), budget)
  check("a deep nest", deep_nest(300), [7.0], [1.0], budget)

  tracer = specialiser.specialise(optics.tracer(), [none, [optics.d_line], none]).program
  window = Surface { radius: 1e6, aperture: 50.0, medium: optics.sample_lens[0].medium, gap: 0.01 }
  lens = List.filled_by(10_000, at => if at % 2 == 0 {
    window
  } else {
    Surface { ..window, medium: optics.air }
  })

  check("a long lens", tracer, optics.describe(lens), Ray { x: 1.0, y: 2.0 }.numbers(), 10_000_000)
}
