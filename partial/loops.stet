// Finds a program's loops. That only affects how large and fast the specialised program is.
//
// A loop is the blocks that a depth-first search finds from its header, and that lead back there
// through one another. Other blocks may lead into its middle.
//
// A state machine's loops can nest thousands deep, so nothing here lists each loop's blocks.
// Instead each block gets a rank, such that every loop is one span of ranks.

import ../vm/bytecode { Block, Register }
import ./groups { Groups }

pub type Rank = u32

// The ranks from `start` to just before `end`.
pub data Span { start: Rank, end: Rank }

// Every span covers this one, and its hull with another is that other.
pub inline fn Span.empty() -> Span { Span { start: Rank.max_value(), end: 0 } }

pub inline fn Span.of(rank: Rank) -> Span { Span { start: rank, end: rank + 1 } }
pub inline fn Span.is_empty(self) -> Bool { @end <= @start }
pub inline fn Span.has(self, rank: Rank) -> Bool { @start <= rank < @end }
pub inline fn Span.covers(self, other: Span) -> Bool { @start <= other.start and other.end <= @end }

// The smallest span that covers both.
pub inline fn Span.hull(self, other: Span) -> Span {
  Span { start: min(@start, other.start), end: max(@end, other.end) }
}

pub type Loops {
  // For each block. One that no run can reach has a rank that's in no loop.
  ranks: List<Rank>,
  bodies: List<Span?>,

  // For each block that's a join, its loop's header. A join is where a way out of a loop meets
  // another way, and the program goes on. If several loops lead there, it's the largest one's.
  joins: List<Size?>,
  has_join: List<Bool>,

  // For each register, the ranks of the blocks that write it, in order.
  writers: Groups<Rank>,
}

// Every register's number has to be below the limit.
pub fn Loops.of(blocks: [Block], register_limit: Size) -> Loops {
  search = Search.of(blocks)
  nests = nests_of(search, blocks.size)

  // A header was finished after the rest of its loop, so it gets its rank first.
  var ranks = List.filled(blocks.size, Rank.max_value()), next: Rank = 0
  var bodies = List<Span?>.filled(blocks.size, none), ranked = copy search.finished
  for at in reverse search.finished {
    nest = nests[at]
    rank = if nest.outer is some(header) { ranks[header] + nest.offset } else { next }
    next = max(next, rank + nest.size)
    (ranks[at], ranked[rank]) = (rank, at)
    if nest.is_loop { bodies[at] = Span { start: rank, end: rank + nest.size } }
  }

  var writes = List<(Size, Rank)>()
  for rank, at in ranked {
    for instruction in blocks[at].instructions {
      if instruction is :assign(to, _) { writes.push((to.number, u32(rank))) }
    }
  }

  joins = joins_of(blocks, search, nests, ranks)
  var has_join = List.filled(blocks.size, false)
  for join in joins {
    if join is some(header) { has_join[header] = true }
  }

  Loops { ranks, bodies, joins, has_join, writers: Groups.of(register_limit, writes) }
}

pub inline fn Loops.rank_of(self, position: Size) -> Rank { @ranks[position] }

// It's none unless the block is a loop's header.
pub inline fn Loops.body_of(self, header: Size) -> Span? { @bodies[header] }

// It's none unless the block is a join.
pub inline fn Loops.joined_at(self, position: Size) -> Size? { @joins[position] }

pub inline fn Loops.leads_to_join(self, header: Size) -> Bool { @has_join[header] }

// Whether the block is the header of a loop that writes the register.
pub fn Loops.writes(self, header: Size, register: Register) -> Bool {
  body = @bodies[header] else return false
  ranks = @writers.at(register.number)
  ranks.get(ranks.partition_point(rank => rank < body.start)) is some(first) and body.has(first)
}

// An edge counts as a way out of only the innermost loop that it starts in.
fn joins_of(blocks: [Block], search: Search, nests: [Nest], ranks: [Rank]) -> List<Size?> {
  var joins = List<Size?>.filled(blocks.size, none), ways_in = List.filled(blocks.size, 0)
  for from in search.finished {
    innermost = if nests[from].is_loop { some(from) } else { nests[from].outer }
    blocks[from].exit.each_target(to => {
      if is_within(from, to, nests, ranks) { return }
      ways_in[to] += 1
      header = innermost else return
      if is_within(to, header, nests, ranks) { return }
      if joins[to] is some(other) and (nests[other].size, other) > (nests[header].size, header) {
        return
      }

      joins[to] = header
    })
  }

  for at, edit join in joins {
    if ways_in[at] < 2 or blocks[at].exit is :trap(_, _) | :finish { join = none }
  }

  joins
}

inline fn is_within(block: Size, header: Size, nests: [Nest], ranks: [Rank]) -> Bool {
  ranks[header] <= ranks[block] < ranks[header] + nests[header].size
}

data Edge { from: Size, to: Size }

// What a depth-first search from the first block finds.
data Search {
  // The blocks that a run may reach, each after all those that were found from it.
  finished: List<Size>,

  // Each edge is under the last block that both its ends were found from. A loop can only have the
  // edge if its header is that block, or one that it was found from.
  edges: Groups<Edge>,
}

fn Search.of(blocks: [Block]) -> Search {
  // The blocks are numbered from 1, as they're found.
  var numbers = List<Size>.filled(blocks.size, 0), path = List<Size>()
  var finished = List<Size>(), edges = List<(Size, Edge)>()
  path.reserve(blocks.size)
  finished.reserve(blocks.size)
  edges.reserve(2 * blocks.size)
  path.push(0)
  numbers[0] = 1
  while path.last() is some(from) {
    decreases (numbers.count(number => number == 0), path.size)

    if first_unseen(blocks[from], numbers) is some(next) {
      path.push(next)
      numbers[next] = finished.size + path.size
    } else {
      blocks[from].exit.each_target(to => {
        shared = path.partition_point(at => numbers[at] <= numbers[to])
        edges.push((path[shared - 1], Edge { from, to }))
      })

      finished.push(from)
      _ = path.pop()
    }
  }

  Search { finished, edges: Groups.of(blocks.size, edges) }
}

inline fn first_unseen(block: Block, numbers: [Size]) -> Size? {
  match block.exit {
    :jump(target) if numbers[target] == 0 => target
    :branch(branch) if numbers[branch.yes] == 0 => branch.yes
    :branch(branch) if numbers[branch.no] == 0 => branch.no
    else => none
  }
}

// A block, along with the rest of its loop if it's a header.
data Nest {
  is_loop: Bool = false,
  size: Rank = 1,

  // The header of the next loop out, and how many of that loop's blocks come before these.
  outer: Size? = none,
  offset: Rank = 0,
}

// Finds the inner loops first. An outer one takes each in whole, so an edge is only followed once.
fn nests_of(search: Search, block_count: Size) -> List<Nest> {
  var nests = List.filled(block_count, Nest {})
  var leaders = List<Size>.filled_by(block_count, at => at)

  // For each nest that isn't in a loop yet, the blocks that lead into it.
  var entrances = List.filled(block_count, List<Size>()), pending = List<Size>()
  for header in search.finished {
    for edge in search.edges.at(header) {
      entrances[outermost(edge.to, edit leaders)].push(edge.from)
    }

    nests[header].is_loop = not entrances[header].is_empty()
    pending.push(header)
    for _ in 0..block_count {
      member = pending.pop() else break
      for from in replace(edit entrances[member], []) {
        inner = outermost(from, edit leaders)
        if inner == header { continue }
        leaders[inner] = header
        nests[inner].outer = header
        nests[inner].offset = nests[header].size
        nests[header].size += nests[inner].size
        pending.push(inner)
      }
    }
  }

  nests
}

// Returns the header of the largest loop so far that has this block, or else the block itself. Each
// block's leader is on the way there, and is moved nearer for next time.
inline fn outermost(block: Size, edit leaders: [Size]) -> Size {
  var at = block
  for _ in 0..leaders.size {
    if leaders[at] == at { break }
    leaders[at] = leaders[leaders[at]]
    at = leaders[at]
  }

  at
}
