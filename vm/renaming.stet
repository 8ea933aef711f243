// Why a program stays the same when its registers are given new numbers. It's all proof.

import ./bytecode { Block, Branch, Exit, Instruction, Operand, Register }
import ./faithful { is_matched, retraces }
import ./meaning { Count, State, run }

// Whether the closed blocks are the open ones, with each register's position in `originals` for its
// number.
pub spec fn is_renaming(closed: [Block], open: [Block], originals: [Register]) -> Bool {
  are_distinct(originals) and closed.size == open.size and every at, block in closed {
    is_same_code(block.instructions, open[at].instructions, originals)
      and is_same_exit(block.exit, open[at].exit, originals)
  }
}

pub spec fn are_distinct(registers: [Register]) -> Bool {
  every j in 0..registers.size {
    every i in 0..j { registers[i] != registers[j] }
  }
}

pub spec fn is_same_code(
  closed: [Instruction],
  open: [Instruction],
  originals: [Register],
) -> Bool {
  closed.size == open.size
    and every at, instruction in closed { is_same_instruction(instruction, open[at], originals) }
}

pub spec fn is_same_instruction(
  closed: Instruction,
  open: Instruction,
  originals: [Register],
) -> Bool {
  match (closed, open) {
    (:output(x), :output(y)) => is_same_operand(x, y, originals)
    (:assign(to, left), :assign(original, right)) => originals.get(to.number) == original
      and match (left, right) {
        (:unary(f, x), :unary(g, y)) => f == g and is_same_operand(x, y, originals)
        (:binary(f, x, u), :binary(g, y, v)) =>
          f == g and is_same_operand(x, y, originals) and is_same_operand(u, v, originals)
        (:load(a, x), :load(b, y)) => a == b and is_same_operand(x, y, originals)
        (:size(a), :size(b)) => a == b
        else => false
      }
    else => false
  }
}

pub spec fn is_same_exit(closed: Exit, open: Exit, originals: [Register]) -> Bool {
  match (closed, open) {
    (:branch(a), :branch(b)) => identical(a, Branch { ..b, left: a.left, right: a.right })
      and is_same_operand(a.left, b.left, originals)
      and is_same_operand(a.right, b.right, originals)
    (:trap(a, x), :trap(b, y)) => a == b and is_same_operand(x, y, originals)
    (:branch(_) | :trap(_, _), _) => false
    else => identical(closed, open)
  }
}

pub spec fn is_same_operand(closed: Operand, open: Operand, originals: [Register]) -> Bool {
  match (closed, open) {
    (:register(register), :register(original)) => originals.get(register.number) == original
    (:constant(x), :constant(y)) => identical(x, y)
    else => false
  }
}

pub proof fn renaming_is_faithful(
  closed: [Block],
  open: [Block],
  originals: [Register],
  arrays: [List<F64>],
) {
  require is_renaming(closed, open, originals)
  claim retraces(closed, open, arrays, 0) and retraces(open, closed, arrays, 0)

  prove every count: Count {
    is_matched(run(closed, arrays, count.blocks), open, arrays, count.blocks)
      and is_matched(run(open, arrays, count.blocks), closed, arrays, count.blocks)
  } by {
    runs_are_twins(closed, open, originals, arrays, count.blocks)
  }
}

// Whether two runs differ only in their registers' numbers.
pub spec fn are_twins(closed: State, open: State, originals: [Register]) -> Bool {
  identical(closed, State { ..open, registers: closed.registers }) and every register: Register {
    if originals.get(register.number) is some(original) {
      identical(closed.value(register), open.value(original))
    }
  }
}

pub proof fn runs_are_twins(
  closed: [Block],
  open: [Block],
  originals: [Register],
  arrays: [List<F64>],
  count: Int,
) {
  require is_renaming(closed, open, originals)
  claim are_twins(run(closed, arrays, count), run(open, arrays, count), originals)

  if count <= 0 { return }
  runs_are_twins(closed, open, originals, arrays, count - 1)
  (a, b) = (run(closed, arrays, count - 1), run(open, arrays, count - 1))
  if a.place is :block(at) and 0 <= at < closed.size {
    code_keeps_twins(a, b, closed[at].instructions, open[at].instructions, originals)
    exit_keeps_twins(
      a.after_all(closed[at].instructions),
      b.after_all(open[at].instructions),
      closed[at].exit,
      open[at].exit,
      originals,
    )
  }
}

proof fn code_keeps_twins(
  a: State,
  b: State,
  closed: [Instruction],
  open: [Instruction],
  originals: [Register],
) {
  require are_distinct(originals), are_twins(a, b, originals), is_same_code(closed, open, originals)
  claim are_twins(a.after_all(closed), b.after_all(open), originals)

  if closed.is_empty() { return }
  last = closed.size - 1
  code_keeps_twins(a, b, closed[..last], open[..last], originals)
  instruction_keeps_twins(
    a.after_all(closed[..last]),
    b.after_all(open[..last]),
    closed[last],
    open[last],
    originals,
  )
}

proof fn instruction_keeps_twins(
  a: State,
  b: State,
  closed: Instruction,
  open: Instruction,
  originals: [Register],
) {
  require are_distinct(originals),
    are_twins(a, b, originals),
    is_same_instruction(closed, open, originals)
  claim are_twins(a.after(closed), b.after(open), originals)

  if closed is :assign(_, left) and open is :assign(_, right) {
    prove identical(
      meaning.outcome_of(left, a.registers, a.arrays),
      meaning.outcome_of(right, b.registers, b.arrays),
    )
  }
}

proof fn exit_keeps_twins(a: State, b: State, closed: Exit, open: Exit, originals: [Register]) {
  require are_twins(a, b, originals), is_same_exit(closed, open, originals)
  claim are_twins(a.after_exit(closed), b.after_exit(open), originals)
}
