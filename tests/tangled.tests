// Makes random programs whose blocks jump anywhere. They use few registers and few numbers, so
// that states often repeat, and many of them fault or never finish.

import random { Rng }
import ../vm/bytecode {
  ArrayId, Binary, Block, Branch, Comparison, Exit, Expression, Instruction, Operand, Program,
  Register, Unary,
}

pub const input_count = 2

pub fn program(edit rng: Rng) -> Program {
  count = 1 + rng.below(8)
  Program {
    arrays: [:input, :table(numbers(edit rng)), :input],
    blocks: List.filled_by(count, _ => Block {
      instructions: List.filled_by(rng.below(5), _ => instruction(edit rng)),
      exit: exit(edit rng, count),
    }),
  }
}

pub fn inputs(edit rng: Rng) -> List<List<F64>> {
  List.filled_by(input_count, _ => numbers(edit rng))
}

pub fn numbers(edit rng: Rng) -> List<F64> {
  List.filled_by(if rng.below(8) == 0 { rng.below(3) } else { 4 }, _ => number(edit rng))
}

// Most are good indexes. The rest are where algebra and floating point part ways.
pub fn number(edit rng: Rng) -> F64 {
  if rng.below(4) > 0 { return F64(rng.below(4)) }
  pick(edit rng, [-0.0, -1.0, 0.1, 0.7, 1e16, -1e16, 1e308, 5e-324, F64.infinity(), F64.nan()])
}

pub fn pick<T: Copy + Owned>(edit rng: Rng, choices: [T]) -> T { choices[rng.below(choices.size)] }

fn register(edit rng: Rng) -> Register { Register { number: rng.below(4) } }

fn operand(edit rng: Rng) -> Operand {
  if rng.below(3) == 0 { :constant(number(edit rng)) } else { :register(register(edit rng)) }
}

fn instruction(edit rng: Rng) -> Instruction {
  if rng.below(5) == 0 { return :output(operand(edit rng)) }
  :assign(register(edit rng), expression(edit rng))
}

fn expression(edit rng: Rng) -> Expression {
  array = ArrayId { number: rng.below(3) }
  match rng.below(12) {
    0 => :size(array)
    1..=3 => :load(array, operand(edit rng))
    4 | 5 => :unary(:move, :constant(number(edit rng)))
    6 | 7 => :unary(pick(edit rng, Unary.all), operand(edit rng))
    else => :binary(pick(edit rng, Binary.all), operand(edit rng), operand(edit rng))
  }
}

fn exit(edit rng: Rng, block_count: Size) -> Exit {
  match rng.below(16) {
    0 => :trap(rng.below(3), operand(edit rng))
    1 | 2 => :finish
    3..=6 => :jump(rng.below(block_count))
    else => :branch(Branch {
      left: operand(edit rng),
      comparison: pick(edit rng, Comparison.all),
      right: operand(edit rng),
      yes: rng.below(block_count),
      no: rng.below(block_count),
    })
  }
}
