// Checks a machine's runs against the plain interpreter's.

import ../specialiser { Fault, Machine, OutOfSteps, Program }
import ./plain { Ending }

// Expects one run of the program's machine to match.
pub fn expect_run(
  seed: Int,
  edit machine: Machine,
  program: Program,
  inputs: [List<F64>],
  max_steps: Size,
) {
  ending = ending_of(() => { _ = machine.run(inputs.map(input => input[..]), max_steps) })
  actual = plain.Run { outputs: machine.outputs, ending, steps: machine.steps }
  expect_match(seed, actual, plain.run(program, inputs, max_steps))
}

// Expects `run_each` to visit each item once and in order, with a run that matches.
pub fn expect_each<n>(
  seed: Int,
  program: Program,
  common: [List<F64>],
  items: [[F64; n]],
  max_steps: Size,
) {
  var visited = 0
  Machine.new(program).run_each(common.map(input => input[..]), items, max_steps, run => {
    expect (seed, run.index) == (seed, visited)
    ending = ending_of(() => { _ = run.answers() })
    actual = plain.Run { outputs: run.outputs, ending, steps: run.steps }
    expect_match(seed, actual, plain.run(program, common + [items[visited].list()], max_steps))
    visited += 1
  })

  expect (seed, visited) == (seed, items.size)
}

fn ending_of(attempt: fn() fails Fault | OutOfSteps) -> Ending {
  attempt() catch e {
    return match e {
      Fault(fault) => :fault(fault)
      OutOfSteps(_) => :out_of_steps
    }
  }

  :finished
}

fn expect_match(seed: Int, actual: plain.Run, expected: plain.Run) {
  expect (seed, actual.behaviour(), actual.steps) == (seed, expected.behaviour(), expected.steps)
}
