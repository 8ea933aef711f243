// A small bytecode machine, and a partial evaluator that specialises its programs.

pub module

import ./vm/builder
import ./vm/bytecode
import ./vm/machine

pub type Builder = builder.Builder
pub type BuildError = builder.BuildError
pub type Label = builder.Label
pub trait Value = builder.Value
pub type Machine = machine.Machine
pub type OutOfSteps = machine.OutOfSteps
pub type Program = bytecode.Program
pub type Register = bytecode.Register
pub type ArrayId = bytecode.ArrayId
pub type Comparison = bytecode.Comparison
pub type Fault = bytecode.Fault

// The parts of a Program, for code that inspects one.
pub type Source = bytecode.Source
pub type Block = bytecode.Block
pub type Instruction = bytecode.Instruction
pub type Expression = bytecode.Expression
pub type Operand = bytecode.Operand
pub type Unary = bytecode.Unary
pub type Binary = bytecode.Binary
pub type Exit = bytecode.Exit
pub type Branch = bytecode.Branch
