import random { Rng }
import ../tests/formulas
import ../tests/nested
import ../tests/plain { Ending, Run }
import ../tests/tangled
import ./bytecode { Block, Register }
import ./numbering

fn Machine.observe(edit self, inputs: [List<F64>], max_steps: Size) -> Run {
  var ending = Ending.finished
  _ = @run(inputs.map(input => input[..]), max_steps) catch e {
    ending = match e {
      Fault(fault) => :fault(fault)
      OutOfSteps(_) => :out_of_steps
    }
  }

  Run { outputs: @outputs, ending, steps: @steps }
}

// Each machine is used several times, so anything that a run leaves behind shows up in the next.
fn check(seed: Int, edit rng: Rng, program: Program, step_limit: Size) {
  var machine = Machine.new(program)
  for round in 0..3 {
    inputs = if round == 0 { tangled.inputs(edit rng) } else { formulas.inputs(edit rng) }
    max_steps = rng.below(step_limit)
    (actual, expected) = (machine.observe(inputs, max_steps), plain.run(program, inputs, max_steps))
    expect (seed, actual.behaviour(), actual.steps) == (seed, expected.behaviour(), expected.steps)
  }
}

test "every run matches the plain interpreter's" {
  for seed in 0..3000 {
    var rng = random.new(u64(seed))
    program = tangled.program(edit rng)
    var machine = Machine.new(program)
    for _ in 0..3 {
      inputs = tangled.inputs(edit rng)
      max_steps = rng.below(80)
      (actual, expected) =
        (machine.observe(inputs, max_steps), plain.run(program, inputs, max_steps))
      expect (seed, actual.behaviour(), actual.steps)
        == (seed, expected.behaviour(), expected.steps)
    }
  }
}

test "so does a run of nested loops, or of formulas" {
  for seed in 0..2000 {
    var rng = random.new(u64(seed))
    check(seed, edit rng, nested.program(edit rng), 300)
    check(seed, edit rng, formulas.program(edit rng, seed % 20), 300)
  }
}

test "so does a run that has more numbers than an op can name" {
  for seed in 0..40 {
    var rng = random.new(u64(seed))
    program = formulas.program(edit rng, 600)
    expect Machine.new(program).frame.size > 256
    check(seed, edit rng, program, 20_000)
  }
}

test "a register may have any number" {
  for seed in 0..300 {
    var rng = random.new(u64(seed))
    Program { arrays, blocks } = tangled.program(edit rng)
    spread = numbering.rename(blocks, register => Register { number: register.number << 54 })
    check(seed, edit rng, Program { arrays, blocks: spread }, 80)
  }
}

test "a run may take exactly max_steps" {
  block = Block { instructions: [:output(:constant(7.0))], exit: :finish }
  var machine = Machine.new(Program { arrays: [], blocks: [block] })
  expect machine.run([], max_steps: 2) == [7.0]
  expect machine.run([], max_steps: 1) fails OutOfSteps { max_steps: 1 }
  expect machine.outputs == [7.0]
}
