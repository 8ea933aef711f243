import random
import ../tests/tangled
import ../vm/bytecode { Operand }

// Searches forward for a read that no write comes before.
fn may_read(blocks: [Block], at: Size, register: Register, edit seen: Set<Size>) -> Bool {
  if not seen.add(at) { return false }
  operand = Operand.register(register)
  for instruction in blocks[at].instructions {
    if instruction.operands().has(operand) { return true }
    if instruction is :assign(to, _) and to == register { return false }
  }

  exit = blocks[at].exit
  exit.operands().has(operand)
    or exit.targets().any(next => may_read(blocks, next, register, edit seen))
}

test "a register is live exactly when some path reads it before writing it" {
  for seed in 0..1000 {
    var rng = random.new(u64(seed))
    blocks = tangled.program(edit rng).blocks
    for at, live in live_registers(blocks) {
      for number in 0..4 {
        var seen = Set<Size>()
        expect live.has(Register { number }) == may_read(blocks, at, Register { number }, edit seen)
      }
    }
  }
}

fn branch_to(yes: Size, no: Size) -> Block {
  zero = Operand.constant(0.0)
  Block {
    instructions: [],
    exit: :branch(bytecode.Branch { left: zero, comparison: :less, right: zero, yes, no }),
  }
}

test "loops are found wherever their blocks are, and a join isn't one" {
  // 0 leads to 4 in two ways. 4, 2 and 3 are a loop, and 2 also repeats by itself.
  end = Block { instructions: [], exit: :finish }
  blocks = [
    branch_to(1, 4),
    branch_to(4, 4),
    branch_to(2, 3),
    branch_to(4, 5),
    branch_to(2, 5),
    end,
  ]
  bodies = loops(blocks).map((header, found) => (header, found.body.keys().sorted()))
  expect bodies.sorted() == [(2, [2]), (4, [2, 3, 4])]
}
