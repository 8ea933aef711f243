// What a program's control flow says about it, whatever its inputs are.

import ../vm/bytecode { Block, Operand, Register }
import ./groups { Groups }

// A set of registers is a list of Words, in order. Each has a bit for each of 64 registers, and a
// Word that would be empty is left out.
pub data Word { index: Size, bits: u64 }

pub inline fn word_of(register: Register) -> Size { register.number >> 6 }
pub inline fn bit_of(register: Register) -> u64 { u64(1) << (register.number & 63) }

pub spec fn Word.has(self, register: Register) -> Bool {
  @index == register.number / 64 and has_bit(@bits, register.number % 64)
}

pub spec fn has_register(words: [Word], register: Register) -> Bool {
  any word in words { word.has(register) }
}

pub spec fn are_in_order(words: [Word]) -> Bool {
  every j in 0..words.size {
    every i in 0..j { words[i].index < words[j].index }
  }
}

pub type Flow {
  // For each block, the registers whose values at its start some path may read.
  live: Groups<Word>,

  // For each block, the headers of the loops that it's in, in order.
  loops: Groups<Size>,

  // For each block that's a loop's header, the blocks of that loop. A loop that can be entered in
  // the middle also gets the blocks that lead there.
  bodies: Groups<Size>,
}

// Every register's number has to be below the limit.
pub fn Flow.of(blocks: [Block], register_limit: Size) -> Flow {
  before = predecessors(blocks)
  members = loop_members(blocks, before)
  Flow {
    live: live_registers(blocks, before, register_limit.ceil_div(64)),
    loops: Groups.of(blocks.size, members.map(((header, at)) => (at, header))),
    bodies: Groups.of(blocks.size, members),
  }
}

pub inline fn Flow.live_at(self, position: Size) -> [Word] { @live.at(position) }

// It's empty unless the block is a loop's header.
pub inline fn Flow.body_of(self, header: Size) -> [Size] { @bodies.at(header) }

pub inline fn Flow.is_in_loop(self, position: Size, header: Size) -> Bool {
  headers = @loops.at(position)
  if headers.size == 1 { return headers[0] == header }
  headers.get(headers.partition_point(other => other < header)) == header
}

fn predecessors(blocks: [Block]) -> Groups<Size> {
  var edges = List<(Size, Size)>()
  edges.reserve(2 * blocks.size)
  for at, block in blocks { block.exit.each_target(target => edges.push((target, at))) }
  Groups.of(blocks.size, edges)
}

// What one block does with the registers of one Word. `reads` has those that it reads before it has
// written them.
data Use { block: Size, reads: u64 = 0, writes: u64 = 0 }

// Spreads each Word's reads back through the blocks that don't write them. It visits only the
// blocks where those are live, so registers that are used briefly cost little in a large program.
fn live_registers(blocks: [Block], before: Groups<Size>, word_count: Size) -> Groups<Word> {
  uses = uses_by_word(blocks, word_count)
  var live = List.filled(blocks.size, u64(0)), writes = List.filled(blocks.size, u64(0))
  var found = List<(Size, Word)>(), reached = List<Size>(), pending = List<Size>()
  found.reserve(2 * blocks.size)
  reached.reserve(blocks.size)
  pending.reserve(blocks.size)
  for index in 0..word_count {
    for use in uses.at(index) {
      (live[use.block], writes[use.block]) = (use.reads, use.writes)
      if use.reads != 0 { reached.push(use.block) }
    }

    // A block is pending again only when it gains a register, which can happen 64 times.
    pending.extend(reached)
    for _ in 0..=64 * blocks.size {
      at = pending.pop() else break
      for earlier in before.at(at) {
        gained = live[at] & ~(live[earlier] | writes[earlier])
        if gained == 0 { continue }
        if live[earlier] == 0 { reached.push(earlier) }
        live[earlier] |= gained
        pending.push(earlier)
      }
    }

    for at in reached {
      found.push((at, Word { index, bits: replace(edit live[at], 0) }))
    }

    for use in uses.at(index) { writes[use.block] = 0 }
    reached.clear()
  }

  Groups.of(blocks.size, found)
}

fn uses_by_word(blocks: [Block], word_count: Size) -> Groups<Use> {
  var uses = Uses { latest: List<Size?>.filled(word_count, none) }
  uses.found.reserve(2 * blocks.size)
  for at, block in blocks {
    for instruction in block.instructions {
      instruction.each_operand(operand => uses.read(at, operand))
      if instruction is :assign(to, _) { uses.of(at, to).writes |= bit_of(to) }
    }

    block.exit.each_operand(operand => uses.read(at, operand))
  }

  Groups.of(word_count, uses.found)
}

// Each Use has the index of its Word, and `latest` says where each Word's newest one is.
type Uses { found: List<(Size, Use)> = [], latest: List<Size?> }

inline fn Uses.read(edit self, block: Size, operand: Operand) {
  :register(register) = operand else return
  edit use = @of(block, register)
  use.reads |= bit_of(register) & ~use.writes
}

inline fn Uses.of(edit self, block: Size, register: Register) -> edit Use {
  index = word_of(register)
  if @latest[index] is some(at) and @found[at].1.block == block { return @found[at].1 }
  @latest[index] = @found.size
  @found.push((index, Use { block }))
  @found[@found.size - 1].1
}

// Returns a pair of a header and a block for each block of each loop, in the order of the headers.
fn loop_members(blocks: [Block], before: Groups<Size>) -> List<(Size, Size)> {
  tails = Groups.of(blocks.size, back_edges(blocks))
  var members = List<(Size, Size)>(), latest_loop = List<Size?>.filled(blocks.size, none)
  members.reserve(blocks.size)
  for header in 0..blocks.size {
    if tails.at(header).is_empty() { continue }

    // The loop is what leads to a tail without passing the header. No block joins it twice.
    first = members.size
    latest_loop[header] = header
    members.push((header, header))
    for done in first..first + blocks.size {
      (_, at) = members.get(done) else break
      for earlier in if at == header { tails.at(header) } else { before.at(at) } {
        if latest_loop[earlier] == header { continue }
        latest_loop[earlier] = header
        members.push((header, earlier))
      }
    }
  }

  members
}

type Visit = unseen | on_path | done

// Searches depth first for exits that lead back to a block on the path. Returns pairs of such a
// target and the block that has the exit.
fn back_edges(blocks: [Block]) -> List<(Size, Size)> {
  var visits = List.filled(blocks.size, Visit.unseen), path = List<Size>()
  var edges = List<(Size, Size)>()
  path.reserve(blocks.size)
  path.push(0)
  visits[0] = :on_path
  while path.last() is some(at) {
    decreases (visits.count(visit => visit is :unseen), path.size)

    if first_unseen(blocks[at], visits) is some(next) {
      visits[next] = :on_path
      path.push(next)
    } else {
      blocks[at].exit.each_target(target => if visits[target] is :on_path {
        edges.push((target, at))
      })

      visits[at] = :done
      _ = path.pop()
    }
  }

  edges
}

inline fn first_unseen(block: Block, visits: [Visit]) -> Size? {
  match block.exit {
    :jump(target) if visits[target] is :unseen => target
    :branch(branch) if visits[branch.yes] is :unseen => branch.yes
    :branch(branch) if visits[branch.no] is :unseen => branch.no
    else => none
  }
}
