// Runs programs. A Machine compiles its program once, so that each run is cheap.

import ./batch
import ./bytecode { Fault, Program }
import ./code { Code, near_size }
import ./compile { compile, is_code_for }
import ./interpreter { OutOfSteps, execute }
import ./meaning { arrays_for }
import ./report { Report }
import ./reporter { Reporter }
import ./results { Run, Workload }

pub type Machine {
  code: Code,
  frame: List<F64>,
  pub readonly input_count: Int,

  // What the last run output and how many instructions it began, whether or not it finished.
  pub readonly outputs: List<F64> = [],
  pub readonly steps: Int = 0,

  // What it was made from, for claims to name.
  pub readonly program: ProofOnly<Program>,
} where frame.size >= near_size
  claim is_code_for(@code, @frame, @program.arrays, @program.blocks) and @code.takes(@input_count)

pub fn Machine.new(program: Program) -> Machine {
  claim identical(result.program, program)

  (code, frame) = compile(program)
  Machine { code, frame, input_count: program.input_count(), program: proof_only(program) }
}

// Runs the program on one array for each of its inputs, and returns what it output.
pub fn Machine.run(edit self, inputs: [[F64]], max_steps: Size = 1 << 56) -> List<F64>
    fails Fault | OutOfSteps {
  require inputs.size == @input_count

  claim terminates
  claim never panics
  claim @steps <= max_steps

  // Its answers, ending and steps are the program's, whatever the machine has run before.
  claim identical(@program, old @program)
  claim if succeeds {
    identical(result, @outputs) and has_run(self, inputs, max_steps, :finished)
  }

  claim if fails Fault(fault) { has_run(self, inputs, max_steps, :fault(fault)) }
  claim if fails OutOfSteps(limit) {
    limit.max_steps == max_steps and has_run(self, inputs, max_steps, :out_of_steps)
  }

  @outputs.clear()
  (ending, steps) = execute(@code, inputs, max_steps, edit @frame, edit @outputs)
  @steps = steps
  match ending {
    :finished => @outputs
    :fault(fault) => fail fault
    :out_of_steps => fail OutOfSteps { max_steps }
  }
}

// Whether the last run's outputs and steps, with this ending, are what the program has to do.
pub spec fn has_run(
  machine: Machine,
  inputs: [[F64]],
  max_steps: Size,
  ending: interpreter.Ending,
) -> Bool {
  report = Report { outputs: machine.outputs, steps: machine.steps, ending }
  report.is_right(machine.program.blocks, arrays_for(machine.program.arrays, inputs), max_steps)
}

// Runs the program once for each item, and passes each run to `visit`, in order. An item is a run's
// last input, and `common` has the inputs before it.
//
// The runs are just what `run` would make, but they're made side by side, which is far faster. So
// some are made before `visit` has seen the earlier ones. The machine's own `outputs` and `steps`
// don't change.
pub fn Machine.run_each<n, E>(
  self,
  common: [[F64]],
  items: [[F64; n]],
  max_steps: Size = 1 << 56,
  visit: nonblocking fn(Run) fails E,
) fails E {
  require common.size + 1 == @input_count

  // Reporter has the rest: each visit is the next item's, and its run is the program's.
  claim if succeeds { Reporter.finish called }

  var reporter = Reporter.new(
    proof_only(
      Workload {
        blocks: @program.blocks,
        arrays: items.map(item => arrays_for(@program.arrays, common + [item[..]])),
        max_steps,
      }
    )
  )

  batch.run_each(batch.Loaded.new(@code, @frame, common), items, max_steps, edit reporter, visit)
  reporter.finish()
}
