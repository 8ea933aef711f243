// A register may have any number, but the machine and the specialiser keep tables that are indexed
// by it. So a program whose numbers are far apart is given new ones first.

import ./bytecode { Block, Branch, Exit, Instruction, Operand, Register }
import ./renaming { are_distinct, is_renaming, is_same_code, is_same_exit }
import ./usage { exit_reads, reads, writes }

// Returns a number that's above every register's, or none if a table of that size would be out of
// proportion to the program.
pub fn register_limit(blocks: [Block]) -> Size? {
  var highest = 0, size = 0
  for block in blocks {
    size += block.instructions.size + 1
    block.each_register(register => { highest = max(highest, register.number) })
  }

  if highest < 1024 + 4 * size { highest + 1 } else { none }
}

// Returns the blocks with their registers numbered from 0, and the register that each of those
// stands for. They keep their order.
pub fn close_up(blocks: [Block]) -> (List<Block>, List<Register>) {
  claim is_renaming(result.0, blocks, result.1)

  var found = Set<Register>()
  for at, block in blocks {
    invariant every earlier in 0..at {
      every register: Register { not names(blocks[earlier], register) or found.has(register) }
    }

    add_registers(block, edit found)
  }

  originals = found.keys().sorted_by(register => register.number)
  prove are_rising(originals)
  var closed = List<Block>()
  for at, block in blocks {
    invariant is_renaming(closed, blocks[..at], originals)

    closed.push(close_block(block, originals))
  }

  (closed, originals)
}

// This is a function of its own so that the prover has a claim to follow through the loop.
fn add_registers(block: Block, edit found: Set<Register>) {
  claim every register: Register {
    found.has(register) or not ((old found).has(register) or names(block, register))
  }

  block.each_register(register => { found.add(register) })
}

fn close_block(block: Block, originals: [Register]) -> Block {
  proved require are_rising(originals)
  proved require every register: Register { not names(block, register) or originals.has(register) }
  claim is_same_code(result.instructions, block.instructions, originals)
  claim is_same_exit(result.exit, block.exit, originals)

  var instructions = List<Instruction>()
  instructions.reserve_exact(block.instructions.size)
  for at, instruction in block.instructions {
    invariant is_same_code(instructions, block.instructions[..at], originals)

    instructions.push(rename_instruction(instruction, register => closed_name(register, originals)))
  }

  Block {
    instructions,
    exit: rename_exit(block.exit, register => closed_name(register, originals)),
  }
}

fn closed_name(register: Register, originals: [Register]) -> Register {
  claim if are_rising(originals) and originals.has(register) {
    originals.get(result.number) == register
  }

  Register { number: originals.partition_point(other => other.number < register.number) }
}

spec fn are_rising(registers: [Register]) -> Bool {
  every j in 0..registers.size {
    every i in 0..j { registers[i].number < registers[j].number }
  }
}

spec fn touches(instruction: Instruction, register: Register) -> Bool {
  reads(instruction, register) or writes(instruction, register)
}

spec fn names(block: Block, register: Register) -> Bool {
  exit_reads(block.exit, register)
    or any instruction in block.instructions { touches(instruction, register) }
}

// Undoes close_up, for any code that uses those registers.
pub fn open_out(blocks: [Block], originals: [Register]) -> List<Block> {
  claim not are_distinct(originals) or is_renaming(blocks, result, originals)

  rename(blocks, register => originals[register.number])
}

pub fn rename(blocks: [Block], new_name: fn(Register) -> Register) -> List<Block> {
  blocks.map(block => Block {
    instructions: block.instructions.map(instruction => rename_instruction(instruction, new_name)),
    exit: rename_exit(block.exit, new_name),
  })
}

fn rename_instruction(instruction: Instruction, new_name: fn(Register) -> Register) -> Instruction {
  match instruction {
    :output(x) => :output(rename_operand(x, new_name))
    :assign(to, expression) => :assign(new_name(to), match expression {
      :unary(operation, x) => :unary(operation, rename_operand(x, new_name))
      :binary(operation, x, y) =>
        :binary(operation, rename_operand(x, new_name), rename_operand(y, new_name))
      :load(array, index) => :load(array, rename_operand(index, new_name))
      :size(_) => expression
    })
  }
}

fn rename_exit(exit: Exit, new_name: fn(Register) -> Register) -> Exit {
  match exit {
    :branch(branch) => :branch(Branch {
      ..branch,
      left: rename_operand(branch.left, new_name),
      right: rename_operand(branch.right, new_name),
    })
    :trap(code, detail) => :trap(code, rename_operand(detail, new_name))
    :jump(_) | :finish => exit
  }
}

fn rename_operand(operand: Operand, new_name: fn(Register) -> Register) -> Operand {
  if operand is :register(register) { :register(new_name(register)) } else { operand }
}
