// Why a program stays the same when its jumps are followed ahead of time. It's all proof.

import ./bytecode { Block, Branch, Exit, Instruction }
import ./faithful { blocks_add_up, code_adds_up, is_matched, retraces }
import ./meaning { Count, State, run, start }

// Blocks that each jump to the next.
spec data Path { blocks: List<Int> }

// Whether a run that's at one block goes to the other by jumps alone, through this code.
pub spec fn is_route(blocks: [Block], from: Int, code: [Instruction], to: Int) -> Bool {
  opaque
  any path: Path {
    is_path(blocks, from, path.blocks, to) and identical(code, code_on(blocks, path.blocks))
  }
}

spec fn is_path(blocks: [Block], from: Int, path: [Int], to: Int) -> Bool {
  last = path.last() else return from == to
  jumps_to(blocks, last, to) and is_path(blocks, from, path[..path.size - 1], last)
}

pub spec fn jumps_to(blocks: [Block], from: Int, to: Int) -> Bool {
  blocks.get(from) is some(block) and block.exit is :jump(target) and target == to
}

spec fn code_on(blocks: [Block], path: [Int]) -> [Instruction] {
  last = path.last() else return []
  code_on(blocks, path[..path.size - 1])
    + if blocks.get(last) is some(block) { block.instructions } else { [] }
}

pub proof fn empty_route(blocks: [Block], at: Int) { claim is_route(blocks, at, [], at) }

proof fn show_route(blocks: [Block], from: Int, path: Path, to: Int) {
  require is_path(blocks, from, path.blocks, to)
  claim is_route(blocks, from, code_on(blocks, path.blocks), to)
}

pub proof fn jump_route(blocks: [Block], from: Int, to: Int) {
  require jumps_to(blocks, from, to)
  claim is_route(blocks, from, blocks[from].instructions, to)

  show_route(blocks, from, Path { blocks: [from] }, to)
}

pub proof fn join_routes(
  blocks: [Block],
  from: Int,
  first: [Instruction],
  middle: Int,
  second: [Instruction],
  to: Int,
) {
  require is_route(blocks, from, first, middle), is_route(blocks, middle, second, to)
  claim is_route(blocks, from, first + second, to)

  prove every a: Path, b: Path {
    if is_path(blocks, from, a.blocks, middle) and is_path(blocks, middle, b.blocks, to) {
      is_route(blocks, from, code_on(blocks, a.blocks) + code_on(blocks, b.blocks), to)
    }
  } by {
    join_paths(blocks, from, a.blocks, middle, b.blocks, to)
  }
}

proof fn join_paths(blocks: [Block], from: Int, first: [Int], middle: Int, second: [Int], to: Int) {
  require is_path(blocks, from, first, middle), is_path(blocks, middle, second, to)
  claim is_path(blocks, from, first + second, to)
  claim identical(code_on(blocks, first + second), code_on(blocks, first) + code_on(blocks, second))

  if second.last() is some(last) {
    join_paths(blocks, from, first, middle, second[..second.size - 1], last)
  }
}

// Whether each new block does the work of some old ones, starting at the one that `heads` names.
pub spec fn are_shortcuts(new: [Block], blocks: [Block], heads: [Size]) -> Bool {
  new.size == heads.size
    and heads.first() == 0
    and every at, block in new { is_shortcut(block, blocks, heads[at], heads) }
}

pub spec fn is_shortcut(new: Block, blocks: [Block], head: Int, heads: [Size]) -> Bool {
  any tail in 0..blocks.size {
    is_chain(blocks, head, new.instructions, tail)
      and is_redirected(new.exit, blocks[tail].exit, blocks, heads)
  }
}

// The same as a route, but the code includes the last block's.
pub spec fn is_chain(blocks: [Block], head: Int, code: [Instruction], tail: Int) -> Bool {
  blocks.get(tail) is some(last)
    and last.instructions.size <= code.size
    and identical(code[code.size - last.instructions.size..], last.instructions)
    and is_route(blocks, head, code[..code.size - last.instructions.size], tail)
}

pub spec fn is_redirected(new: Exit, exit: Exit, blocks: [Block], heads: [Size]) -> Bool {
  match (new, exit) {
    (:jump(to), :jump(from)) => arrives(blocks, from, heads, to)
    (:branch(to), :branch(from)) => identical(to, Branch { ..from, yes: to.yes, no: to.no })
      and arrives(blocks, from.yes, heads, to.yes)
      and arrives(blocks, from.no, heads, to.no)
    (:jump(_) | :branch(_), _) => false
    else => identical(new, exit)
  }
}

spec fn arrives(blocks: [Block], from: Int, heads: [Size], to: Int) -> Bool {
  heads.get(to) is some(head) and is_route(blocks, from, [], head)
}

pub proof fn shortcuts_are_faithful(
  new: [Block],
  blocks: [Block],
  heads: [Size],
  arrays: [List<F64>],
) {
  require are_shortcuts(new, blocks, heads)
  claim retraces(new, blocks, arrays, 0)

  prove every count: Count {
    is_matched(run(new, arrays, count.blocks), blocks, arrays, count.blocks)
  } by {
    keeps_up(new, blocks, heads, arrays, count.blocks)
  }
}

// Whether two runs differ at most in their steps and their blocks.
spec fn are_level(a: State, b: State) -> Bool {
  identical(a.arrays, b.arrays)
    and identical(a.registers, b.registers)
    and faithful.look_alike(a, b)
}

spec fn corresponds(new: State, state: State, heads: [Size]) -> Bool {
  are_level(new, state)
    and if new.place is :block(at) {
      heads.get(at) is some(head) and state.is_at(head)
    } else {
      true
    }
}

// Whether the old run gets to a state that corresponds, after at least this many blocks.
spec fn catches_up(new: State, state: State, blocks: [Block], heads: [Size], least: Int) -> Bool {
  any count: Count {
    count.blocks >= max(least, 0)
      and corresponds(new, state.after_blocks(blocks, count.blocks), heads)
  }
}

proof fn show_catch_up(
  new: State,
  state: State,
  blocks: [Block],
  heads: [Size],
  least: Int,
  count: Count,
) {
  require count.blocks >= max(least, 0),
    corresponds(new, state.after_blocks(blocks, count.blocks), heads)
  claim catches_up(new, state, blocks, heads, least)
}

// Catching up may start later.
proof fn catch_up_later(
  new: State,
  state: State,
  blocks: [Block],
  heads: [Size],
  first: Int,
  least: Int,
) {
  require first >= 0, catches_up(new, state.after_blocks(blocks, first), blocks, heads, least)
  claim catches_up(new, state, blocks, heads, first + least)

  prove every count: Count {
    if count.blocks >= max(least, 0)
        and corresponds(
          new,
          state.after_blocks(blocks, first).after_blocks(blocks, count.blocks),
          heads,
        ) {
      catches_up(new, state, blocks, heads, first + least)
    }
  } by {
    blocks_add_up(state, blocks, first, count.blocks)
  }
}

proof fn keeps_up(new: [Block], blocks: [Block], heads: [Size], arrays: [List<F64>], count: Int) {
  require are_shortcuts(new, blocks, heads)
  claim catches_up(run(new, arrays, count), start(arrays), blocks, heads, count)

  if count <= 0 { return }

  keeps_up(new, blocks, heads, arrays, count - 1)
  before = run(new, arrays, count - 1)
  prove every other: Count {
    if other.blocks >= count - 1 and corresponds(before, run(blocks, arrays, other.blocks), heads) {
      catches_up(before.next(new), start(arrays), blocks, heads, count)
    }
  } by {
    take_shortcut(before, run(blocks, arrays, other.blocks), new, blocks, heads)
    catch_up_later(before.next(new), start(arrays), blocks, heads, other.blocks, 1)
  }
}

proof fn take_shortcut(before: State, state: State, new: [Block], blocks: [Block], heads: [Size]) {
  require are_shortcuts(new, blocks, heads), corresponds(before, state, heads)
  claim catches_up(before.next(new), state, blocks, heads, 1)

  if before.place is :block(at) {
    prove is_shortcut(new[at], blocks, heads[at], heads)
    prove every tail in 0..blocks.size {
      if is_chain(blocks, heads[at], new[at].instructions, tail)
          and is_redirected(new[at].exit, blocks[tail].exit, blocks, heads) {
        catches_up(before.after_block(new[at]), state, blocks, heads, 1)
      }
    } by {
      take_chain(before, state, new[at], blocks, heads[at], tail, heads)
    }
  } else {
    show_catch_up(before, state, blocks, heads, 1, Count { blocks: 1 })
  }
}

proof fn take_chain(
  before: State,
  state: State,
  new: Block,
  blocks: [Block],
  head: Int,
  tail: Int,
  heads: [Size],
) {
  require are_level(before, state),
    state.is_at(head),
    is_chain(blocks, head, new.instructions, tail)
  require is_redirected(new.exit, blocks[tail].exit, blocks, heads)
  claim catches_up(before.after_block(new), state, blocks, heads, 1)

  last = blocks[tail]
  code = new.instructions[..new.instructions.size - last.instructions.size]
  code_adds_up(before, code, last.instructions)
  take_route(before, state, blocks, head, code, tail)
  prove every count: Count {
    if count.blocks >= 0
        and has_arrived(before.after_all(code), state.after_blocks(blocks, count.blocks), tail) {
      catches_up(before.after_block(new), state, blocks, heads, 1)
    }
  } by {
    there = state.after_blocks(blocks, count.blocks)
    stays_level(before.after_all(code), there, last.instructions)
    take_exit(
      before.after_all(new.instructions),
      there.after_all(last.instructions),
      new.exit,
      last.exit,
      blocks,
      heads,
    )
    catch_up_later(before.after_block(new), state, blocks, heads, count.blocks + 1, 0)
  }
}

proof fn take_exit(
  before: State,
  state: State,
  new: Exit,
  exit: Exit,
  blocks: [Block],
  heads: [Size],
) {
  require are_level(before, state), is_redirected(new, exit, blocks, heads)
  claim catches_up(before.after_exit(new), state.after_exit(exit), blocks, heads, 0)

  (a, b) = (before.after_exit(new), state.after_exit(exit))
  if a.place is :block(to) and b.place is :block(from) {
    take_route(a, b, blocks, from, [], heads[to])
  }
}

spec fn has_arrived(new: State, state: State, at: Int) -> Bool {
  are_level(new, state) and (state.is_at(at) or not state.is_running())
}

proof fn take_route(
  before: State,
  state: State,
  blocks: [Block],
  from: Int,
  code: [Instruction],
  to: Int,
) {
  require are_level(before, state), state.is_at(from), is_route(blocks, from, code, to)
  claim any count: Count {
    count.blocks >= 0
      and has_arrived(before.after_all(code), state.after_blocks(blocks, count.blocks), to)
  }

  prove every path: Path {
    if is_path(blocks, from, path.blocks, to) and identical(code, code_on(blocks, path.blocks)) {
      any count: Count {
        count.blocks >= 0
          and has_arrived(before.after_all(code), state.after_blocks(blocks, count.blocks), to)
      }
    }
  } by {
    take_path(before, state, blocks, from, path.blocks, to)
  }
}

proof fn take_path(before: State, state: State, blocks: [Block], from: Int, path: [Int], to: Int) {
  require are_level(before, state), state.is_at(from), is_path(blocks, from, path, to)
  claim has_arrived(
    before.after_all(code_on(blocks, path)),
    state.after_blocks(blocks, path.size),
    to,
  )

  if path.last() is some(last) {
    earlier = path[..path.size - 1]
    take_path(before, state, blocks, from, earlier, last)
    code_adds_up(before, code_on(blocks, earlier), blocks[last].instructions)
    stays_level(
      before.after_all(code_on(blocks, earlier)),
      state.after_blocks(blocks, earlier.size),
      blocks[last].instructions,
    )
  }
}

proof fn stays_level(a: State, b: State, code: [Instruction]) {
  require are_level(a, b)
  claim are_level(a.after_all(code), b.after_all(code))

  if code.last() is some(last) {
    earlier = code[..code.size - 1]
    stays_level(a, b, earlier)
  }
}
