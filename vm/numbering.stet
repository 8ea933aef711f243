// A register may have any number, but the machine and the specialiser keep tables that are indexed
// by it. So a program whose numbers are far apart is given new ones first.

import ./bytecode { Block, Branch, Exit, Instruction, Operand, Register }

// Returns a number that's above every register's, or none if a table of that size would be out of
// proportion to the program.
pub fn register_limit(blocks: [Block]) -> Size? {
  var highest = 0, size = 0
  for block in blocks {
    size += block.instructions.size + 1
    block.each_register(register => { highest = max(highest, register.number) })
  }

  if highest < 1024 + 4 * size { highest + 1 } else { none }
}

// Returns the blocks with their registers numbered from 0, and the register that each of those
// stands for. They keep their order.
pub fn close_up(blocks: [Block]) -> (List<Block>, List<Register>) {
  var found = Set<Register>()
  for block in blocks {
    block.each_register(register => { found.add(register) })
  }

  originals = found.keys().sorted_by(register => register.number)
  closed = rename(blocks, register => Register {
    number: originals.partition_point(other => other.number < register.number),
  })

  (closed, originals)
}

pub fn rename(blocks: [Block], new_name: fn(Register) -> Register) -> List<Block> {
  blocks.map(block => Block {
    instructions: block.instructions.map(instruction => rename_instruction(instruction, new_name)),
    exit: rename_exit(block.exit, new_name),
  })
}

fn rename_instruction(instruction: Instruction, new_name: fn(Register) -> Register) -> Instruction {
  match instruction {
    :output(x) => :output(rename_operand(x, new_name))
    :assign(to, expression) => :assign(new_name(to), match expression {
      :unary(operation, x) => :unary(operation, rename_operand(x, new_name))
      :binary(operation, x, y) =>
        :binary(operation, rename_operand(x, new_name), rename_operand(y, new_name))
      :load(array, index) => :load(array, rename_operand(index, new_name))
      :size(_) => expression
    })
  }
}

fn rename_exit(exit: Exit, new_name: fn(Register) -> Register) -> Exit {
  match exit {
    :branch(branch) => :branch(Branch {
      ..branch,
      left: rename_operand(branch.left, new_name),
      right: rename_operand(branch.right, new_name),
    })
    :trap(code, detail) => :trap(code, rename_operand(detail, new_name))
    :jump(_) | :finish => exit
  }
}

fn rename_operand(operand: Operand, new_name: fn(Register) -> Register) -> Operand {
  if operand is :register(register) { :register(new_name(register)) } else { operand }
}
