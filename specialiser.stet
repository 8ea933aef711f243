// A small bytecode machine, and a partial evaluator that specialises its programs.

pub module

import ./partial/evaluator
import ./vm/builder
import ./vm/bytecode
import ./vm/faithful { retraces }
import ./vm/interpreter
import ./vm/machine
import ./vm/meaning { has_tables }
import ./vm/results

// Enough for the sample tracer and a lens of some hundreds of surfaces.
pub const default_budget: Size = 100_000

pub type Specialised = evaluator.Specialised

// Returns a program that does just what this one does on the known inputs. `inputs` has an item for
// each of the program's inputs, which is none if that one isn't known yet.
//
// Each instruction that's examined costs 1 of the budget, and so does each known value that a block
// starts with and may still need. What the budget doesn't cover is left as general code.
pub fn specialise(
  program: Program,
  inputs: [[F64]?],
  budget: Size = default_budget,
) -> Specialised {
  claim terminates
  claim result.spent <= budget

  // Whatever the other inputs are, the result gives the original's answers, in order, and either
  // ends in just the same way or runs forever as the original does.
  claim evaluator.are_bound(result.program.arrays, program.arrays, inputs)
  claim every arrays: List<List<F64>> {
    if has_tables(arrays, result.program.arrays) {
      retraces(result.program.blocks, program.blocks, arrays, lag: 1)
    }
  }

  evaluator.specialise(program, inputs, budget)
}

pub type Builder = builder.Builder
pub type BuildError = builder.BuildError
pub type Label = builder.Label
pub trait Value = builder.Value
pub type Machine = machine.Machine
pub type OutOfSteps = interpreter.OutOfSteps
pub type Run = results.Run
pub type Program = bytecode.Program
pub type Register = bytecode.Register
pub type ArrayId = bytecode.ArrayId
pub type Comparison = bytecode.Comparison
pub type Fault = bytecode.Fault

// The parts of a Program, for code that inspects one.
pub type Source = bytecode.Source
pub type Block = bytecode.Block
pub type Instruction = bytecode.Instruction
pub type Expression = bytecode.Expression
pub type Operand = bytecode.Operand
pub type Unary = bytecode.Unary
pub type Binary = bytecode.Binary
pub type Exit = bytecode.Exit
pub type Branch = bytecode.Branch
