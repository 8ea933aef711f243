// Runs programs. A Machine compiles its program once, so that each run is cheap.

import ./bytecode { Fault, Program }
import ./code { Code, near_size }
import ./compile { compile }
import ./interpreter { execute }

// The caller's limit stopped a run. That isn't one of the program's faults.
pub data OutOfSteps { max_steps: Int }

pub OutOfSteps is Shown {
  fn text(self) -> Text { "the program didn't finish within max_steps ({@max_steps})" }
}

pub type Machine {
  code: Code,
  frame: List<F64>,
  pub readonly input_count: Int,

  // What the last run output and how many instructions it began, whether or not it finished.
  pub readonly outputs: List<F64> = [],
  pub readonly steps: Int = 0,
} where frame.size >= near_size

pub fn Machine.new(program: Program) -> Machine {
  (code, frame) = compile(program)
  Machine { code, frame, input_count: program.input_count() }
}

// Runs the program on one array for each of its inputs, and returns what it output.
pub fn Machine.run(edit self, inputs: [[F64]], max_steps: Size = 1 << 56) -> List<F64>
    fails Fault | OutOfSteps {
  require inputs.size == @input_count

  claim terminates
  tested claim @steps <= max_steps

  @outputs.clear()
  (ending, steps) = execute(@code, inputs, max_steps, edit @frame, edit @outputs)
  @steps = steps
  match ending {
    :finished => @outputs
    :fault(fault) => fail fault
    :out_of_steps => fail OutOfSteps { max_steps }
  }
}
