// The flow analysis that plain_specialiser.tests uses, written with sets.

import ../vm/bytecode { Block, Operand, Register }

// Returns, for each block, the registers whose values at its start some path may read.
pub fn live_registers(blocks: [Block]) -> List<Set<Register>> {
  var readers = Map<Register, List<Size>>(), writes = List<Set<Register>>()
  for at, block in blocks {
    for register in reads_from_outside(block) { readers.get_or_insert(register, []).push(at) }
    writes.push(Set.of(block.writes()))
  }

  before = predecessors(blocks)
  var live = List.filled(blocks.size, Set<Register>())
  for register, starts in readers {
    for at in walk_back(before, starts, earlier => not writes[earlier].has(register)) {
      live[at].add(register)
    }
  }

  live
}

// The registers that a block reads before it has written them.
fn reads_from_outside(block: Block) -> Set<Register> {
  var reads = Set<Register>()
  add_registers(edit reads, block.exit.operands())
  for instruction in reverse block.instructions {
    if instruction is :assign(to, _) { reads.swap_remove(to) }
    add_registers(edit reads, instruction.operands())
  }

  reads
}

fn add_registers(edit registers: Set<Register>, operands: [Operand]) {
  for operand in operands {
    if operand is :register(register) { registers.add(register) }
  }
}

pub data Loop { body: Set<Size>, writes: Set<Register> }

// Returns the loops, by their headers. A loop is the blocks that a depth-first search finds from
// its header, and that lead back there through one another.
pub fn loops(blocks: [Block]) -> Map<Size, Loop> {
  var found = Map<Size, Loop>(), seen = Set<Size>()
  _ = search(blocks, predecessors(blocks), 0, edit seen, edit found)
  found
}

// Adds the loops among the blocks that it finds from here, and returns those blocks.
fn search(
  blocks: [Block],
  before: [List<Size>],
  at: Size,
  edit seen: Set<Size>,
  edit found: Map<Size, Loop>,
) -> Set<Size> {
  if not seen.add(at) { return Set() }
  var descendants = Set<Size>.of([at])
  for target in blocks[at].exit.targets() {
    descendants.add_all(search(blocks, before, target, edit seen, edit found))
  }

  if before[at].any(tail => descendants.has(tail)) {
    body = walk_back(before, [at], earlier => descendants.has(earlier))
    found[at] = Loop {
      body,
      writes: Set.of(body.keys().flat_map(member => blocks[member].writes())),
    }
  }

  descendants
}

// Returns the header of each join's loop. A join is a block that the program goes on from, and that
// has several ways in, of which one leaves the innermost loop that it starts in.
pub fn joins(blocks: [Block], all_loops: Map<Size, Loop>) -> Map<Size, Size> {
  var found = Map<Size, Size>(), reached = Set<Size>(), unused = Map<Size, Loop>()
  before = predecessors(blocks)
  _ = search(blocks, before, 0, edit reached, edit unused)
  for at, block in blocks {
    ways_in = before[at].filter(
      from => reached.has(from) and not (all_loops.get(at)?.body.has(from) else false)
    )
    if ways_in.size < 2 or block.exit.targets().is_empty() { continue }

    innermost = ways_in.filter_map(from => {
      around = all_loops.keys().filter(header => all_loops[header].body.has(from))
      around.min_by(header => all_loops[header].body.size).map(header => header)
    })

    left = innermost.filter(header => not all_loops[header].body.has(at))
    if left.max_by(header => (all_loops[header].body.size, header)) is some(header) {
      found[at] = header
    }
  }

  found
}

fn predecessors(blocks: [Block]) -> List<List<Size>> {
  var before = List.filled(blocks.size, List<Size>())
  for at, block in blocks {
    for target in block.exit.targets() { before[target].push(at) }
  }

  before
}

// Returns the starts, and the blocks that lead to one through blocks that may all be entered.
fn walk_back(before: [List<Size>], starts: [Size], may_enter: fn(Size) -> Bool) -> Set<Size> {
  var found = Set.of(starts), done = 0
  while done < found.size {
    at = found.key_at(done)
    for earlier in before[at] {
      if may_enter(earlier) { found.add(earlier) }
    }

    done += 1
  }

  found
}
