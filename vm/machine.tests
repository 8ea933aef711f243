import random
import ../tests/plain { Ending, Run }
import ../tests/tangled
import ./bytecode { Block }

fn Machine.observe(edit self, inputs: [List<F64>], max_steps: Size) -> Run {
  var ending = Ending.finished
  _ = @run(inputs.map(input => input[..]), max_steps) catch e {
    ending = match e {
      Fault(fault) => :fault(fault)
      OutOfSteps(_) => :out_of_steps
    }
  }

  Run { outputs: @outputs, ending, steps: @steps }
}

// Each machine is used several times, so anything that a run leaves behind shows up in the next.
test "every run matches the plain interpreter's" {
  for seed in 0..3000 {
    var rng = random.new(u64(seed))
    program = tangled.program(edit rng)
    var machine = Machine.new(program)
    for _ in 0..3 {
      inputs = tangled.inputs(edit rng)
      max_steps = rng.below(80)
      (actual, expected) =
        (machine.observe(inputs, max_steps), plain.run(program, inputs, max_steps))
      expect (seed, actual.behaviour(), actual.steps)
        == (seed, expected.behaviour(), expected.steps)
    }
  }
}

test "a run may take exactly max_steps" {
  block = Block { instructions: [:output(:constant(7.0))], exit: :finish }
  var machine = Machine.new(Program { arrays: [], blocks: [block] })
  expect machine.run([], max_steps: 2) == [7.0]
  expect machine.run([], max_steps: 1) fails OutOfSteps { max_steps: 1 }
  expect machine.outputs == [7.0]
}
