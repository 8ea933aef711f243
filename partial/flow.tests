import random
import ../tests/nested
import ../tests/plain_flow
import ../tests/tangled
import ../vm/bytecode { Operand, Register }
import ../vm/numbering

// Searches forward for a read that no write comes before.
fn may_read(blocks: [Block], at: Size, register: Register, edit seen: Set<Size>) -> Bool {
  if not seen.add(at) { return false }
  operand = Operand.register(register)
  for instruction in blocks[at].instructions {
    if instruction.operands().has(operand) { return true }
    if instruction is :assign(to, _) and to == register { return false }
  }

  exit = blocks[at].exit
  exit.operands().has(operand)
    or exit.targets().any(next => may_read(blocks, next, register, edit seen))
}

test "a register is live exactly when some path reads it before writing it" {
  for seed in 0..1000 {
    var rng = random.new(u64(seed))
    blocks = tangled.program(edit rng).blocks
    flow = Flow.of(blocks, 4)
    for at in 0..blocks.size {
      for number in 0..4 {
        var seen = Set<Size>()
        expect has(flow.live_at(at), Register { number })
          == may_read(blocks, at, Register { number }, edit seen)
      }
    }
  }
}

fn has(words: [Word], register: Register) -> Bool {
  words.any(
    word => word.index == register.number / 64 and (word.bits >> (register.number % 64)) & 1 == 1
  )
}

// Lists the blocks of the loop that has this header, if there is one.
fn body_of(flow: Flow, blocks: [Block], header: Size) -> List<Size> {
  body = flow.loops.body_of(header) else return []
  List<Size>.filled_by(blocks.size, at => at).filter(at => body.has(flow.loops.rank_of(at)))
}

test "the analysis finds what the plain one does, with registers in several words" {
  for seed in 0..1000 {
    var rng = random.new(u64(seed))
    program = if seed % 2 == 0 { tangled.program(edit rng) } else { nested.program(edit rng) }

    // Some gaps give registers the same bit in different words.
    gap = tangled.pick(edit rng, [23, 32, 64])
    blocks =
      numbering.rename(program.blocks, register => Register { number: register.number * gap })
    flow = Flow.of(blocks, 100_000)
    loops = plain_flow.loops(blocks)
    joins = plain_flow.joins(blocks, loops)
    written = Set.of(blocks.flat_map(block => block.writes()))
    for at, live in plain_flow.live_registers(blocks) {
      expect flow.live_at(at).sum(word => word.bits.count_ones()) == live.size
      expect live.all(register => has(flow.live_at(at), register))
      expect body_of(flow, blocks, at) == (loops.get(at)?.body.keys().sorted() else [])
      expect flow.loops.joined_at(at) == joins.get(at).map(header => header)
      for register in written {
        expect flow.loops.writes(at, register) == (loops.get(at)?.writes.has(register) else false)
      }
    }
  }
}

fn branch_to(yes: Size, no: Size) -> Block {
  zero = Operand.constant(0.0)
  Block {
    instructions: [],
    exit: :branch(bytecode.Branch { left: zero, comparison: :less, right: zero, yes, no }),
  }
}

test "loops are found wherever their blocks are, and a join isn't one" {
  // 0 leads to 4 in two ways. 4, 2 and 3 are a loop, and 2 also repeats by itself.
  end = Block { instructions: [], exit: :finish }
  blocks = [
    branch_to(1, 4),
    branch_to(4, 4),
    branch_to(2, 3),
    branch_to(4, 5),
    branch_to(2, 5),
    end,
  ]
  flow = Flow.of(blocks, 0)
  expect List.filled_by(6, at => body_of(flow, blocks, at)) == [[], [], [2], [], [2, 3, 4], []]
}

// Whether one block leads to another by at least one exit, without leaving the loop.
fn leads_within(blocks: [Block], body: [Size], from: Size, to: Size) -> Bool {
  var found = Set.of(blocks[from].exit.targets().filter(next => body.has(next))), done = 0
  while done < found.size {
    found.extend(blocks[found.key_at(done)].exit.targets().filter(next => body.has(next)))
    done += 1
  }

  found.has(to)
}

test "a run can go round all of a loop, and two loops are either apart or one inside the other" {
  for seed in 0..1000 {
    var rng = random.new(u64(seed))
    blocks = tangled.program(edit rng).blocks
    flow = Flow.of(blocks, 4)
    for header in 0..blocks.size {
      body = body_of(flow, blocks, header)
      for at in body {
        expect leads_within(blocks, body, header, at) and leads_within(blocks, body, at, header)
        expect at == header
          or body_of(flow, blocks, at).all(inner => inner != header and body.has(inner))
      }

      for other in 0..blocks.size {
        expect body.has(other)
          or body_of(flow, blocks, other).has(header)
          or not body_of(flow, blocks, other).any(at => body.has(at))
      }
    }
  }
}
