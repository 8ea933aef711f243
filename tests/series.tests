// Makes programs of unknown loops, in a row or inside known ones, in all the shapes that a compiler
// gives them. Their inputs are some known numbers and some unknown ones.

import random { Rng }
import ../specialiser { ArrayId, Builder, Program, Register }
import ./tangled { pick }

pub type Shape = tests_first | tests_last | tests_midway | jumps_to_test | guarded

// What a pass does, besides adding an unknown number to a sum and counting.
pub type Extra =
  | nothing
  | breaks
  | traps
  | sets_flag
  | sets_flag_and_breaks
  | loops
  | loops_and_breaks
  | nests
  | chooses

data Arrays { known: ArrayId, unknown: ArrayId }

// The loops are followed by a known one, and then all their results are output.
pub fn program(edit rng: Rng, count: Size, shapes: [Shape], extras: [Extra]) -> Program {
  var code = Builder.new(), results = List<Register>()
  arrays = Arrays { known: code.input(), unknown: code.input() }
  var limit = code.size(arrays.unknown)
  for _ in 0..count {
    made = unknown_loop(
      edit code,
      arrays,
      limit,
      pick(edit rng, shapes),
      pick(edit rng, extras),
      zeros(edit code),
    )
    results.extend(made)

    // Some loops go as far as the last one got.
    limit = if rng.below(2) == 0 { made[0] } else { code.size(arrays.unknown) }
  }

  (at, again) = (code.move(0.0), code.label())
  code.place(again)
  code.output(code.load(arrays.known, at))
  code.jump_if(code.add(at, 1.0, into: at), :less, code.size(arrays.known), again)
  for register in results { code.output(register) }
  code.build()
}

// Known loops around an unknown one, which all start at the same instruction unless they're padded
// apart. So each sets the counters of those inside it at its end, for the next pass.
pub fn nest(depth: Size, shape: Shape, extra: Extra, is_padded: Bool) -> Program {
  var code = Builder.new()
  arrays = Arrays { known: code.input(), unknown: code.input() }
  (limit, registers) = (code.size(arrays.unknown), zeros(edit code))
  outer = List.filled_by(depth, _ => (code.move(0.0), code.label()))
  for (_, again) in outer {
    code.place(again)
    if is_padded { code.move(0.0) }
  }

  var inner = unknown_loop(edit code, arrays, limit, shape, extra, registers)
  for (at, again) in reverse outer {
    code.output(code.load(arrays.known, at))
    for register in inner {
      code.output(register)
      code.move(0.0, into: register)
    }

    code.jump_if(code.add(at, 1.0, into: at), :less, code.size(arrays.known), again)
    inner = [at]
  }

  code.build()
}

fn zeros(edit code: Builder) -> [Register; 3] { [code.move(0.0), code.move(0.0), code.move(0.0)] }

// Returns those of the registers that the loop writes, its counter first. They have to hold 0.
fn unknown_loop(
  edit code: Builder,
  arrays: Arrays,
  limit: Register,
  shape: Shape,
  extra: Extra,
  registers: [Register; 3],
) -> List<Register> {
  [at, sum, other] = registers
  (again, test, done) = (code.label(), code.label(), code.label())
  if shape is :jumps_to_test { code.jump(test) }
  if shape is :guarded {
    code.jump_unless(limit, :greater, 0.0, done)
    if extra is :nothing | :sets_flag { code.move(0.0, into: at) }
  }

  code.place(again)
  if shape is :tests_midway { code.multiply(at, 2.0, into: other) }
  if shape is :tests_first | :tests_midway { code.jump_unless(at, :less, limit, done) }
  item = code.load(arrays.unknown, code.min(at, 0.0))
  skip = code.label()
  match extra {
    :nothing => {}
    :breaks => code.jump_if(item, :equal, at, done)
    :traps => {
      code.jump_unless(item, :less, 0.0, skip)
      code.trap(0, at)
    }
    :sets_flag => code.move(1.0, into: other)
    :sets_flag_and_breaks => {
      code.move(1.0, into: other)
      code.jump_if(item, :equal, at, done)
    }
    :loops | :loops_and_breaks => {
      (inner, repeat) = (code.move(0.0), code.label())
      code.place(repeat)
      factor = code.load(arrays.known, inner)
      if extra is :loops_and_breaks { code.jump_if(item, :equal, factor, done) }
      code.multiply(item, factor, into: item)
      code.jump_if(code.add(inner, 1.0, into: inner), :less, code.size(arrays.known), repeat)
    }
    :nests => code.add(
      other,
      unknown_loop(edit code, arrays, limit, shape, :nothing, zeros(edit code))[1],
      into: other,
    )
    :chooses => {
      code.jump_if(code.load(arrays.known, 0.0), :less, 0.0, skip)
      code.negate(item, into: item)
    }
  }

  code.place(skip)
  code.add(sum, item, into: sum)
  code.add(at, 1.0, into: at)
  code.place(test)
  if shape is :tests_first | :tests_midway {
    code.jump(again)
  } else {
    code.jump_if(at, :less, limit, again)
  }

  code.place(done)
  writes_other = shape is :tests_midway or extra is :sets_flag | :sets_flag_and_breaks | :nests
  if writes_other { [at, sum, other] } else { [at, sum] }
}
