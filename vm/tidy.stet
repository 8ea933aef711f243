// Removes the jumps and blocks that code generators leave behind. It only touches control flow, so
// the same instructions run in the same order, and a run never takes more steps.

import ./bytecode { Block, Program }

pub fn tidy(take program: Program) -> Program {
  Program { arrays, blocks } = take program
  var threaded = take blocks
  skip_empty_blocks(edit threaded)
  Program { arrays, blocks: join_chains(threaded) }
}

// Points each exit past the blocks that only jump. One pass, from the end, skips any chain that
// runs forward, and can't be caught in an empty loop.
fn skip_empty_blocks(edit blocks: [Block]) {
  var destinations = List<Size>.filled_by(blocks.size, at => at)
  for at, block in reverse blocks {
    if block.instructions.is_empty() and block.exit is :jump(target) {
      destinations[at] = destinations[target]
    }
  }

  for edit block in blocks {
    block.exit = block.exit.retarget(target => destinations[target])
  }
}

// Appends each block that's only entered by one jump to the block that jumps to it, and drops those
// that are never entered.
fn join_chains(blocks: [Block]) -> List<Block> {
  var entries = count_entries(blocks)
  var heads = Set<Size>.of([0]), joined = List<Block>()
  while joined.size < heads.size {
    decreases blocks.size - joined.size

    // No block is a head twice, so there can't be more heads than blocks.
    proof pigeonhole_in_range(heads.keys()[..joined.size], head => head, 0, blocks.size)
    var block = copy blocks[heads.key_at(joined.size)]
    while block.exit is :jump(target) and entries[target] == 1 {
      decreases entries.count(count => count == 1)

      entries[target] = 0
      block.instructions.extend(blocks[target].instructions)
      block.exit = blocks[target].exit
    }

    heads.extend(block.exit.targets())
    block.exit =
      block.exit.retarget(target => heads.position(target) else panic("it was just added"))
    joined.push(block)
  }

  joined
}

// Counts the ways into each block from code that can be reached. The start of a run is one.
fn count_entries(blocks: [Block]) -> List<Size> {
  var entries = List<Size>.filled(blocks.size, 0), pending: List<Size> = [0]
  while pending.pop() is some(at) {
    decreases (entries.count(count => count == 0), pending.size)

    entries[at] += 1
    if entries[at] == 1 { pending.append(blocks[at].exit.targets()) }
  }

  entries
}
