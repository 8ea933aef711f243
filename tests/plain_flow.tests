// The flow analysis that plain_specialiser.tests uses, written with sets.

import ../vm/bytecode { Block, Operand, Register }

// Returns, for each block, the registers whose values at its start some path may read.
pub fn live_registers(blocks: [Block]) -> List<Set<Register>> {
  var readers = Map<Register, List<Size>>(), writes = List<Set<Register>>()
  for at, block in blocks {
    for register in reads_from_outside(block) { readers.get_or_insert(register, []).push(at) }
    writes.push(Set.of(block.writes()))
  }

  before = predecessors(blocks)
  var live = List.filled(blocks.size, Set<Register>())
  for register, starts in readers {
    for at in walk_back(before, starts, earlier => not writes[earlier].has(register)) {
      live[at].add(register)
    }
  }

  live
}

// The registers that a block reads before it has written them.
fn reads_from_outside(block: Block) -> Set<Register> {
  var reads = Set<Register>()
  add_registers(edit reads, block.exit.operands())
  for instruction in reverse block.instructions {
    if instruction is :assign(to, _) { reads.swap_remove(to) }
    add_registers(edit reads, instruction.operands())
  }

  reads
}

fn add_registers(edit registers: Set<Register>, operands: [Operand]) {
  for operand in operands {
    if operand is :register(register) { registers.add(register) }
  }
}

pub data Loop { body: Set<Size>, writes: Set<Register> }

// Returns the loops, by their headers. A loop that can be entered in the middle also gets the
// blocks that lead there.
pub fn loops(blocks: [Block]) -> Map<Size, Loop> {
  before = predecessors(blocks)
  var found = Map<Size, Loop>()
  for header, tails in back_edges(blocks) {
    var body = walk_back(before, tails.filter(tail => tail != header), earlier => earlier != header)
    body.add(header)
    found[header] = Loop { body, writes: Set.of(body.keys().flat_map(at => blocks[at].writes())) }
  }

  found
}

type Visit = unseen | on_path | done

// Searches depth first for exits that lead back to a block on the path, and returns the blocks that
// have them, by their targets.
fn back_edges(blocks: [Block]) -> Map<Size, List<Size>> {
  var visits = List.filled(blocks.size, Visit.unseen), path: List<Size> = [0]
  var tails = Map<Size, List<Size>>()
  visits[0] = :on_path
  while path.last() is some(at) {
    targets = blocks[at].exit.targets()
    if targets.first_where(target => visits[target] is :unseen) is some(next) {
      visits[next] = :on_path
      path.push(next)
    } else {
      for target in targets {
        if visits[target] is :on_path { tails.get_or_insert(target, []).push(at) }
      }

      visits[at] = :done
      _ = path.pop()
    }
  }

  tails
}

fn predecessors(blocks: [Block]) -> List<List<Size>> {
  var before = List.filled(blocks.size, List<Size>())
  for at, block in blocks {
    for target in block.exit.targets() { before[target].push(at) }
  }

  before
}

// Returns the starts, and the blocks that lead to one through blocks that may all be entered.
fn walk_back(before: [List<Size>], starts: [Size], may_enter: fn(Size) -> Bool) -> Set<Size> {
  var found = Set.of(starts), done = 0
  while done < found.size {
    at = found.key_at(done)
    for earlier in before[at] {
      if may_enter(earlier) { found.add(earlier) }
    }

    done += 1
  }

  found
}
