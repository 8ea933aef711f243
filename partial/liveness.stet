// Finds the registers that are live at the start of each block, 64 of them at a time.

import ../vm/bytecode { Block, Register }
import ../vm/usage { any_writes, leads_to, needs }
import ./groups { Groups, members }
import ./uses { Use, are_uses_of, uses_by_word }
import ./words { Word, are_in_order, has_register }

// Spreads each Word's reads back through the blocks that don't write them. It visits only the
// blocks where those are live, so registers that are used briefly cost little in a large program.
internal fn live_registers(
  blocks: [Block],
  before: Groups<Size>,
  word_count: Size,
) -> Groups<Word> {
  proved require lists_predecessors(before, blocks)
  claim covers_reads(result, blocks)

  uses = uses_by_word(blocks, word_count)
  var live = List.filled(blocks.size, u64(0)), writes = List.filled(blocks.size, u64(0))
  var found = List<(Size, Word)>(), reached = List<Size>(), pending = List<Size>()
  found.reserve(2 * blocks.size)
  reached.reserve(blocks.size)
  pending.reserve(blocks.size)
  for index in 0..word_count {
    invariant live.size == blocks.size and writes.size == blocks.size and reached.is_empty()
    invariant every at in 0..blocks.size { live[at] == 0 and writes[at] == 0 }
    invariant are_words_below(found, blocks.size, index)
    invariant every register: Register {
      is_covered(found, blocks, register) or register.number / 64 >= index
    }

    seed(uses.at(index), edit live, edit writes, edit reached)
    prove every at in 0..blocks.size {
      every register: Register {
        if needs(blocks[at], register) and register.number / 64 == index {
          Word { index, bits: live[at] }.has(register)
        }
      }
    }

    prove every at in 0..blocks.size {
      every register: Register {
        if Word { index, bits: writes[at] }.has(register) {
          any_writes(blocks[at].instructions, register)
        }
      }
    }

    spread(before, writes, edit live, edit reached, edit pending)
    spec (earlier, words) = (found, live)
    harvest(index, reached, edit live, edit found)
    prove every register: Register {
      is_covered(found, blocks, register) or register.number / 64 > index
    } by {
      prove every at in 0..blocks.size {
        has_register(members(found, at), register)
          == (has_register(members(earlier, at), register)
            or Word { index, bits: words[at] }.has(register))
      }

      if register.number / 64 == index {
        prove every at in 0..blocks.size { not has_register(members(earlier, at), register) }
        prove every at in 0..blocks.size {
          every target in 0..blocks.size {
            if leads_to(blocks[at].exit, target) { has_all(words[at] | writes[at], words[target]) }
          }
        }
      }
    }

    unmark(uses.at(index), edit writes)
    reached.clear()
  }

  prove every register: Register { is_covered(found, blocks, register) } by {
    if register.number / 64 >= word_count {
      prove every at in 0..blocks.size { not has_register(members(found, at), register) }
    }
  }

  Groups.of(blocks.size, found)
}

inline fn seed(uses: [Use], edit live: [u64], edit writes: [u64], edit reached: List<Size>) {
  proved require live.size == writes.size and reached.is_empty()
  proved require every at in 0..live.size { live[at] == 0 and writes[at] == 0 }
  proved require every j in 0..uses.size {
    every i in 0..j { uses[i].block < uses[j].block }
  }

  claim lists_reached(reached, live)
  claim every use in uses {
    live.get(use.block) == use.reads and writes.get(use.block) == use.writes
  }

  claim every at in 0..live.size {
    (live[at] == 0 and writes[at] == 0) or any use in uses { use.block == at }
  }

  for done, use in uses {
    invariant every at in 0..live.size {
      (live[at] == 0 and writes[at] == 0) or any i in 0..done { uses[i].block == at }
    }

    (live[use.block], writes[use.block]) = (use.reads, use.writes)
    if use.reads != 0 { reached.push(use.block) }
  }
}

// A block is pending again only when it gains a register, which can happen 64 times.
inline fn spread(
  before: Groups<Size>,
  writes: [u64],
  edit live: [u64],
  edit reached: List<Size>,
  edit pending: List<Size>,
) {
  proved require live.size == writes.size and lists_reached(reached, live)

  claim lists_reached(reached, live)
  claim every at in 0..live.size {
    has_all(live[at], (old live)[at]) and has_spread(before, writes, live, at)
  }

  pending.extend(reached)
  while pending.pop() is some(at) {
    invariant lists_reached(reached, live)
    invariant every block in 0..live.size { has_all(live[block], (old live)[block]) }
    invariant every block in 0..live.size {
      has_spread(before, writes, live, block) or pending.has(block)
    }

    decreases (live.sum(bits => u64.max_value() - bits), pending.size)

    spec (room, waiting) = (live.sum(bits => u64.max_value() - bits), pending.size)
    spec bits = live.get(at)
    for done, earlier in before.at(at) {
      invariant lists_reached(reached, live) and live.get(at) == bits
      invariant every block in 0..live.size { has_all(live[block], (old live)[block]) }
      invariant every block in 0..live.size {
        block == at or has_spread(before, writes, live, block) or pending.has(block)
      }

      invariant every i in 0..done { passes_back(writes, live, at, before.list(at)[i]) }
      invariant live.sum(word => u64.max_value() - word) < room
        or (live.sum(word => u64.max_value() - word) == room and pending.size == waiting)

      gained = live[at] & ~(live[earlier] | writes[earlier])
      if gained == 0 { continue }
      if live[earlier] == 0 { reached.push(earlier) }
      spec was = live
      proof gain(live[earlier], writes[earlier], live[at], gained)
      live[earlier] |= gained
      pending.push(earlier)
      prove every other in 0..live.size {
        every from: Size {
          other == earlier
            or not passes_back(writes, was, other, from)
            or passes_back(writes, live, other, from)
        }
      }
    }
  }
}

// Moves each block's Word to the list.
inline fn harvest(index: Size, reached: [Size], edit live: [u64], edit found: List<(Size, Word)>) {
  proved require lists_reached(reached, live)
  claim every at in 0..live.size { live[at] == 0 }
  claim every at in 0..live.size {
    members(found, at)
      == members(old found, at)
        + if (old live)[at] == 0 { [] } else { [Word { index, bits: (old live)[at] }] }
  }

  for done, at in reached {
    invariant every i in done..reached.size { live[reached[i]] != 0 }
    invariant every block in 0..live.size {
      live[block] == 0
        or (live[block] == (old live)[block]
          and any i in done..reached.size { reached[i] == block })
    }

    invariant every block in 0..live.size {
      members(found, block)
        == members(old found, block)
          + if live[block] == (old live)[block] {
            []
          } else {
            [Word { index, bits: (old live)[block] }]
          }
    }

    found.push((at, Word { index, bits: replace(edit live[at], 0) }))
  }
}

inline fn unmark(uses: [Use], edit writes: [u64]) {
  claim every use in uses { writes.get(use.block) == 0 }
  claim every at in 0..writes.size { writes[at] == 0 or writes[at] == (old writes)[at] }

  for use in uses { writes[use.block] = 0 }
}

// The claims above are written in terms of these definitions.

// Whether each block has the registers that it reads, and those of the next that it doesn't write.
pub spec fn covers_reads(live: Groups<Word>, blocks: [Block]) -> Bool {
  every at, block in blocks {
    are_in_order(live.list(at))
      and (every register: Register {
        not needs(block, register) or has_register(live.list(at), register)
      })
      and every target in 0..blocks.size {
        every register: Register {
          if leads_to(block.exit, target) and has_register(live.list(target), register) {
            any_writes(block.instructions, register) or has_register(live.list(at), register)
          }
        }
      }
  }
}

pub spec fn lists_predecessors(before: Groups<Size>, blocks: [Block]) -> Bool {
  every at, block in blocks {
    every target in 0..blocks.size {
      if leads_to(block.exit, target) { before.list(target).has(at) }
    }
  }
}

// The same as covers_reads, for one register and the Words that have been found.
spec fn is_covered(found: [(Size, Word)], blocks: [Block], register: Register) -> Bool {
  every at, block in blocks {
    has_register(members(found, at), register)
      or (not needs(block, register) and every target in 0..blocks.size {
        if leads_to(block.exit, target) and has_register(members(found, target), register) {
          any_writes(block.instructions, register)
        }
      })
  }
}

spec fn are_words_below(found: [(Size, Word)], block_count: Int, limit: Int) -> Bool {
  every at in 0..block_count {
    are_in_order(members(found, at)) and every word in members(found, at) { word.index < limit }
  }
}

// Whether the list has just the blocks that have a live register, once each.
spec fn lists_reached(reached: [Size], live: [u64]) -> Bool {
  (every at in reached { at < live.size and live[at] != 0 })
    and (every at in 0..live.size { live[at] == 0 or reached.has(at) })
    and every j in 0..reached.size {
      every i in 0..j { reached[i] != reached[j] }
    }
}

spec fn has_all(set: u64, part: u64) -> Bool {
  opaque
  part & ~set == 0
}

proof fn gain(live: u64, writes: u64, later: u64, gained: u64) {
  require gained == later & ~(live | writes), gained != 0
  claim live | gained > live and has_all(live | gained | writes, later)
  claim every part: u64 { not has_all(live, part) or has_all(live | gained, part) }
  claim every part: u64 {
    not has_all(live | writes, part) or has_all(live | gained | writes, part)
  }
}

spec fn has_spread(before: Groups<Size>, writes: [u64], live: [u64], at: Int) -> Bool {
  every earlier in before.list(at) { passes_back(writes, live, at, earlier) }
}

spec fn passes_back(writes: [u64], live: [u64], at: Int, earlier: Int) -> Bool {
  has_all((live.get(earlier) else 0) | (writes.get(earlier) else 0), live.get(at) else 0)
}
