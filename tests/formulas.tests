// Makes random programs that are mostly arithmetic, as numerical code is. A large one has hundreds
// of constants, and of values that are in use at once.

import random { Rng }
import ../specialiser { Builder, Comparison, Label, Program, Register }
import ./tangled { number, pick }

pub fn program(edit rng: Rng, size: Size) -> Program {
  var code = Builder.new(), ahead = List<Label>()
  inputs = List.filled_by(2, _ => code.input())
  var values = List.filled_by(4, at => code.load(inputs[at % 2], F64(at / 2)))
  has_joins = rng.below(2) == 0
  for _ in 0..size {
    x = formula(edit rng, edit code, values, 1 + rng.below(3))
    comparison = pick(edit rng, Comparison.all)
    match rng.below(if size < 50 { 10 } else { 100 }) {
      0 => code.output(x)
      1 => {
        kept = code.label()
        code.jump_if(x, comparison, pick(edit rng, values), kept)
        code.trap(rng.below(3), x)
        code.place(kept)
      }
      2 if has_joins => {
        ahead.push(code.label())
        code.jump_unless(x, comparison, number(edit rng), ahead[ahead.size - 1])
      }
      3 => if ahead.pop() is some(label) { code.place(label) }
      else => values.push(x)
    }
  }

  for label in ahead { code.place(label) }
  for value in values {
    if rng.below(4) > 0 { code.output(value) }
  }

  code.build()
}

// Some steps write over an earlier value, and some results are kept for a later formula too.
fn formula(edit rng: Rng, edit code: Builder, values: [Register], depth: Size) -> Register {
  if depth == 0 {
    return pick(edit rng, values.last_items(pick(edit rng, [2, 1000])))
  }

  x = formula(edit rng, edit code, values, rng.below(depth))
  y = formula(edit rng, edit code, values + [x], depth - 1)
  into: Register? = if rng.below(8) == 0 { pick(edit rng, values + [x, y]) } else { none }
  constant = if rng.below(20) == 0 { number(edit rng) } else { rng.float() + 0.5 }
  match rng.below(24) {
    0..=3 => code.add(x, y, into)
    4..=5 => code.subtract(x, y, into)
    6..=7 => code.subtract(y, x, into)
    8..=12 => code.multiply(x, y, into)
    13..=15 => code.multiply(y, constant, into)
    16 => code.subtract(constant, y, into)
    17 => code.divide(x, code.add(code.abs(y), constant), into)
    18 => code.divide(y, constant, into)
    19 => code.sqrt(if rng.below(50) == 0 { y } else { code.abs(y) }, into)
    20 => code.min(x, code.negate(y), into)
    21 => code.max(code.floor(x), y, into)
    else => code.add(code.multiply(x, constant), code.multiply(y, x), into)
  }
}

// Unlike tangled's, these seldom make a formula fault.
pub fn inputs(edit rng: Rng) -> List<List<F64>> {
  List.filled_by(2, _ => List.filled_by(4, _ => {
    if rng.below(10) == 0 { number(edit rng) } else { rng.float() * 2.0 - 1.0 }
  }))
}
