// Which registers some code reads and writes, and where it leads, for claims to be stated in.

import ./bytecode { Block, Exit, Instruction, Operand, Register }

pub spec fn is_named(operand: Operand, register: Register) -> Bool {
  operand is :register(named) and named == register
}

pub spec fn reads(instruction: Instruction, register: Register) -> Bool {
  match instruction {
    :assign(_, :binary(_, x, y)) => is_named(x, register) or is_named(y, register)
    :assign(_, :unary(_, x)) | :assign(_, :load(_, x)) | :output(x) => is_named(x, register)
    :assign(_, :size(_)) => false
  }
}

pub spec fn writes(instruction: Instruction, register: Register) -> Bool {
  instruction is :assign(to, _) and to == register
}

pub spec fn exit_reads(exit: Exit, register: Register) -> Bool {
  match exit {
    :branch(branch) => is_named(branch.left, register) or is_named(branch.right, register)
    :trap(_, detail) => is_named(detail, register)
    :jump(_) | :finish => false
  }
}

pub spec fn leads_to(exit: Exit, target: Int) -> Bool {
  match exit {
    :jump(only) => target == only
    :branch(branch) => target == branch.yes or target == branch.no
    :trap(_, _) | :finish => false
  }
}

pub spec fn any_writes(code: [Instruction], register: Register) -> Bool {
  last = code.last() else return false
  any_writes(code[..code.size - 1], register) or writes(last, register)
}

// Whether the code reads the value that the register had at its start.
pub spec fn reads_first(code: [Instruction], register: Register) -> Bool {
  last = code.last() else return false
  earlier = code[..code.size - 1]
  reads_first(earlier, register) or (reads(last, register) and not any_writes(earlier, register))
}

// The same for a whole block.
pub spec fn needs(block: Block, register: Register) -> Bool {
  reads_first(block.instructions, register)
    or (exit_reads(block.exit, register) and not any_writes(block.instructions, register))
}

// Whether every exit leads to one of the blocks.
pub spec fn stays_inside(blocks: [Block]) -> Bool {
  every block in blocks {
    match block.exit {
      :jump(target) => target < blocks.size
      :branch(branch) => branch.yes < blocks.size and branch.no < blocks.size
      :trap(_, _) | :finish => true
    }
  }
}

pub proof fn usage_adds_up(first: [Instruction], second: [Instruction], register: Register) {
  claim any_writes(first + second, register)
    == (any_writes(first, register) or any_writes(second, register))
  claim reads_first(first + second, register)
    == (reads_first(first, register)
      or (reads_first(second, register) and not any_writes(first, register)))

  if not second.is_empty() { usage_adds_up(first, second[..second.size - 1], register) }
}
