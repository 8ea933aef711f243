// Removes the jumps and blocks that code generators leave behind. It only touches control flow, so
// the same instructions run in the same order, and a run never takes more steps.

import ./bytecode { Block, Exit, Instruction, Program }
import ./faithful { retraces, retraces_twice }
import ./routes {
  empty_route, is_chain, is_redirected, is_route, is_shortcut, join_routes, jump_route,
  shortcuts_are_faithful,
}

pub fn tidy(take program: Program) -> Program {
  claim identical(result.arrays, program.arrays)
  claim every arrays: List<List<F64>> { retraces(result.blocks, program.blocks, arrays, 0) }

  var draft = Draft.new(program.blocks.size, program.instruction_count())
  for at, block in program.blocks {
    invariant draft.has(program.blocks[..at], [])

    draft.add_block(block.instructions, block.exit)
  }

  Program { arrays: take program.arrays, blocks: draft.tidy() }
}

// Blocks that aren't tidy yet. Their instructions are all in one list, since few of them will last.
// Those after the last block's are the start of the next.
pub type Draft { pub instructions: List<Instruction>, pieces: List<Piece> }

// A block, whose instructions end here and start where the last one's ended.
data Piece { end: Size, exit: Exit }

// It starts with room for this many blocks and instructions, and grows.
pub fn Draft.new(blocks: Size, instructions: Size) -> Draft {
  claim result.has([], [])

  var draft = Draft { instructions: [], pieces: [] }
  draft.instructions.reserve(instructions)
  draft.pieces.reserve(blocks)
  draft
}

pub inline fn Draft.block_count(self) -> Size { @pieces.size }

pub inline fn Draft.end_block(edit self, exit: Exit) {
  claim if (old self).is_valid() {
    @has((old self).blocks() + [Block { instructions: (old self).open_code(), exit }], [])
  }

  @pieces.push(Piece { end: @instructions.size, exit })
}

pub fn Draft.add_block(edit self, instructions: [Instruction], exit: Exit) {
  claim if (old self).is_valid() { @is_valid() }
  claim if (old self).is_valid() and (old self).open_code().is_empty() {
    @has((old self).blocks() + [Block { instructions, exit }], [])
  }

  @instructions.extend(instructions)
  @end_block(exit)
}

pub fn Draft.tidy(edit self) -> List<Block> {
  claim every arrays: List<List<F64>> { retraces(result, (old self).blocks(), arrays, 0) }

  @skip_empty_blocks()
  joined = @join_chains()
  prove every arrays: List<List<F64>> { retraces(joined, (old self).blocks(), arrays, 0) } by {
    retraces_twice(joined, @blocks(), (old self).blocks(), arrays, 0, 0)
  }

  joined
}

inline fn Draft.instructions_of(self, at: Size) -> [Instruction] {
  claim at < @pieces.size and identical(result, @blocks()[at].instructions)

  @instructions[(if at == 0 { 0 } else { @pieces[at - 1].end })..@pieces[at].end]
}

// Points each exit past the blocks that only jump. One pass, from the end, skips any chain that
// runs forward, and can't be caught in an empty loop.
fn Draft.skip_empty_blocks(edit self) {
  claim @pieces.is_empty()
    or every arrays: List<List<F64>> { retraces(@blocks(), (old self).blocks(), arrays, 0) }

  spec blocks = @blocks()
  var destinations = List<Size>.filled_by(@pieces.size, at => at)
  spec heads = destinations
  prove every at in 0..blocks.size { is_route(blocks, at, [], at) }
  for at, piece in reverse @pieces {
    invariant destinations.size == blocks.size
    invariant every from, to in destinations { to < blocks.size and is_route(blocks, from, [], to) }

    if piece.exit is :jump(target) and @instructions_of(at).is_empty() {
      destinations[at] = destinations[target]
      proof {
        jump_route(blocks, at, target)
        join_routes(blocks, at, [], target, [], destinations[at])
      }
    }
  }

  for at, edit piece in @pieces {
    invariant every i in 0..at {
      is_redirected(@pieces[i].exit, blocks[i].exit, blocks, heads)
    }

    piece.exit.edit_targets(target => destinations[target])
  }

  prove every at in 0..blocks.size { is_shortcut(@blocks()[at], blocks, at, heads) }

  prove every arrays: List<List<F64>> {
    if not @pieces.is_empty() { retraces(@blocks(), blocks, arrays, 0) }
  } by {
    shortcuts_are_faithful(@blocks(), blocks, heads, arrays)
  }
}

// Appends each block that's only entered by one jump to the block that jumps to it, and drops those
// that are never entered.
fn Draft.join_chains(self) -> List<Block> {
  claim not @pieces.is_empty()
  claim every arrays: List<List<F64>> { retraces(result, @blocks(), arrays, 0) }

  entries = count_reachable_entries(@pieces)
  var heads = Heads { blocks: [], positions: List<Size?>.filled(@pieces.size, none) }
  var joined = List<Block>()
  heads.blocks.reserve(@pieces.size)
  _ = heads.position_of(0)
  joined.reserve_exact(count_heads(@pieces, entries))
  spec blocks = @blocks()
  while joined.size < heads.blocks.size {
    invariant every at, block in joined {
      is_shortcut(block, blocks, heads.blocks[at], heads.blocks)
    }

    decreases heads.most() - joined.size

    head = heads.blocks[joined.size]
    (instructions, tail) = @chain_from(head, entries)
    var exit = @pieces[tail].exit
    exit.edit_targets(target => heads.position_of(target))
    prove every at in heads.blocks { is_route(blocks, at, [], at) } by { empty_route(blocks, at) }

    joined.push(Block { instructions, exit })
  }

  prove every arrays: List<List<F64>> { retraces(joined, blocks, arrays, 0) } by {
    shortcuts_are_faithful(joined, blocks, heads.blocks, arrays)
  }

  joined
}

// The blocks that start a chain, and where each block is among them.
type Heads { blocks: List<Size>, positions: List<Size?> }
  claim every block, position in @positions {
    if position is some(at) { @blocks.get(at) == block }
  }

// How many there would be if every block were added.
spec fn Heads.most(self) -> Int {
  @blocks.size + @positions.count(position => position is none)
}

// Adds the block, unless it's there already.
inline fn Heads.position_of(edit self, block: Size) -> Size {
  claim @blocks.get(result) == block and (old @blocks).is_prefix_of(@blocks)
  claim @most() == (old self).most() and @blocks.size <= old @blocks.size + 1

  if @positions[block] is some(position) { return position }
  @positions[block] = @blocks.size
  @blocks.push(block)
  @blocks.size - 1
}

// Returns the instructions of this block and of those that are joined to it, and the last of those.
inline fn Draft.chain_from(self, head: Size, entries: [Size]) -> (List<Instruction>, Size) {
  claim is_chain(@blocks(), head, result.0, result.1)

  // No chain can have a block twice.
  var size = @instructions_of(head).size, last = head
  for _ in 1..@pieces.size {
    last = joined_after(@pieces[last], entries) else break
    size += @instructions_of(last).size
  }

  var instructions = List<Instruction>(), at = head
  instructions.reserve_exact(size)
  proof empty_route(@blocks(), head)
  for _ in 1..@pieces.size {
    next = joined_after(@pieces[at], entries) else break
    proof {
      jump_route(@blocks(), at, next)
      join_routes(@blocks(), head, instructions, at, @blocks()[at].instructions, next)
    }

    instructions.extend(@instructions_of(at))
    at = next
  }

  instructions.extend(@instructions_of(at))
  (instructions, at)
}

inline fn joined_after(piece: Piece, entries: [Size]) -> Size? {
  if piece.exit is :jump(target) and entries[target] == 1 { target } else { none }
}

// Counts the blocks that are entered, less those that are joined to another.
fn count_heads(pieces: [Piece], entries: [Size]) -> Int {
  var count = 0
  for at, piece in pieces {
    if entries[at] > 0 and joined_after(piece, entries) is none { count += 1 }
  }

  count
}

// Counts the ways into each block from code that can be reached. The start of a run is one.
fn count_reachable_entries(pieces: [Piece]) -> List<Size> {
  var entries = List<Size>.filled(pieces.size, 0), pending: List<Size> = [0]
  while pending.pop() is some(at) {
    decreases (entries.count(count => count == 0), pending.size)

    entries[at] += 1
    if entries[at] == 1 { pieces[at].exit.each_target(target => pending.push(target)) }
  }

  entries
}

// The claims above are written in terms of these definitions.

// Whether these are its blocks, and this is the code that starts the next one.
pub spec fn Draft.has(self, blocks: [Block], open_code: [Instruction]) -> Bool {
  @is_valid() and identical(@blocks(), blocks) and identical(@open_code(), open_code)
}

pub spec fn Draft.is_valid(self) -> Bool {
  every piece in @pieces { piece.end <= @instructions.size }
}

pub spec fn Draft.blocks(self) -> [Block] {
  claim result.size == @pieces.size
  claim every at, piece in @pieces {
    identical(result[at], Block {
      instructions: @between(@start_of(at), piece.end),
      exit: piece.exit,
    })
  }

  range_list(0, @pieces.size).map(at => Block {
    instructions: @between(@start_of(at), @pieces[at].end),
    exit: @pieces[at].exit,
  })
}

pub spec fn Draft.open_code(self) -> [Instruction] {
  @between(@start_of(@pieces.size), @instructions.size)
}

spec fn Draft.start_of(self, at: Int) -> Int {
  if @pieces.get(at - 1) is some(piece) { piece.end } else { 0 }
}

spec fn Draft.between(self, start: Int, end: Int) -> [Instruction] {
  if 0 <= start <= end <= @instructions.size { @instructions[start..end] } else { [] }
}

// Whether instructions have been appended, and nothing else has changed.
pub spec fn Draft.extends(self, before: Draft) -> Bool {
  identical(@pieces, before.pieces) and before.instructions.is_prefix_of(@instructions)
}

pub proof fn appending_keeps_blocks(before: Draft, after: Draft) {
  require before.is_valid(), after.extends(before)
  claim after.has(
    before.blocks(),
    before.open_code() + after.instructions[before.instructions.size..],
  )
}
