// Removes the jumps and blocks that code generators leave behind. It only touches control flow, so
// the same instructions run in the same order, and a run never takes more steps.

import ./bytecode { Block, Exit, Instruction, Program }

pub fn tidy(take program: Program) -> Program {
  var draft = Draft.new(program.blocks.size, program.instruction_count())
  for block in program.blocks { draft.add_block(block.instructions, block.exit) }
  Program { arrays: take program.arrays, blocks: draft.tidy() }
}

// Blocks that aren't tidy yet. Their instructions are all in one list, since few of them will last.
// Those after the last block's are the start of the next.
pub type Draft { pub instructions: List<Instruction>, pieces: List<Piece> }

// A block, whose instructions end here and start where the last one's ended.
data Piece { end: Size, exit: Exit }

// It starts with room for this many blocks and instructions, and grows.
pub fn Draft.new(blocks: Size, instructions: Size) -> Draft {
  var draft = Draft { instructions: [], pieces: [] }
  draft.instructions.reserve(instructions)
  draft.pieces.reserve(blocks)
  draft
}

pub inline fn Draft.block_count(self) -> Size { @pieces.size }

pub inline fn Draft.end_block(edit self, exit: Exit) {
  @pieces.push(Piece { end: @instructions.size, exit })
}

pub fn Draft.add_block(edit self, instructions: [Instruction], exit: Exit) {
  @instructions.extend(instructions)
  @end_block(exit)
}

pub fn Draft.tidy(edit self) -> List<Block> {
  @skip_empty_blocks()
  @join_chains()
}

inline fn Draft.instructions_of(self, at: Size) -> [Instruction] {
  @instructions[(if at == 0 { 0 } else { @pieces[at - 1].end })..@pieces[at].end]
}

// Points each exit past the blocks that only jump. One pass, from the end, skips any chain that
// runs forward, and can't be caught in an empty loop.
fn Draft.skip_empty_blocks(edit self) {
  var destinations = List<Size>.filled_by(@pieces.size, at => at)
  for at, piece in reverse @pieces {
    if piece.exit is :jump(target) and @instructions_of(at).is_empty() {
      destinations[at] = destinations[target]
    }
  }

  for edit piece in @pieces { piece.exit.edit_targets(target => destinations[target]) }
}

// Appends each block that's only entered by one jump to the block that jumps to it, and drops those
// that are never entered. No chain or list of heads can have a block twice.
fn Draft.join_chains(self) -> List<Block> {
  entries = count_entries(@pieces)
  var heads = List<Size>(), positions = List<Size?>.filled(@pieces.size, none)
  var joined = List<Block>()
  heads.reserve(@pieces.size)
  heads.push(0)
  positions[0] = 0
  joined.reserve_exact(count_heads(@pieces, entries))
  for done in 0..@pieces.size {
    head = copy (heads.get(done) else break)

    var size = 0, instructions = List<Instruction>()
    _ = follow_chain(@pieces, entries, head, at => { size += @instructions_of(at).size })
    instructions.reserve_exact(size)
    tail = follow_chain(@pieces, entries, head, at => instructions.extend(@instructions_of(at)))

    joined.push(Block { instructions, exit: @pieces[tail].exit })
    joined[done].exit.edit_targets(target => {
      if positions[target] is some(position) { return position }
      positions[target] = heads.size
      heads.push(target)
      heads.size - 1
    })
  }

  joined
}

// Visits the blocks that are joined to this one, itself first, and returns the last.
inline fn follow_chain(pieces: [Piece], entries: [Size], head: Size, visit: fn(Size)) -> Size {
  var at = head
  for _ in 0..pieces.size {
    visit(at)
    if pieces[at].exit is :jump(target) and entries[target] == 1 { at = target } else { break }
  }

  at
}

// Counts the blocks that are entered, less those that are joined to another.
fn count_heads(pieces: [Piece], entries: [Size]) -> Int {
  var count = 0
  for at, piece in pieces {
    if entries[at] > 0 and not (piece.exit is :jump(target) and entries[target] == 1) { count += 1 }
  }

  count
}

// Counts the ways into each block from code that can be reached. The start of a run is one.
fn count_entries(pieces: [Piece]) -> List<Size> {
  var entries = List<Size>.filled(pieces.size, 0), pending: List<Size> = [0]
  while pending.pop() is some(at) {
    decreases (entries.count(count => count == 0), pending.size)

    entries[at] += 1
    if entries[at] == 1 { pieces[at].exit.each_target(target => pending.push(target)) }
  }

  entries
}
