// What a program's control flow says about it, whatever its inputs are.

import ../vm/bytecode { Block }
import ../vm/usage { leads_to }
import ./groups { Groups, members }
import ./liveness { covers_reads, lists_predecessors, live_registers }
import ./words { Word }

pub type Flow {
  // For each block, the registers whose values at its start some path may read.
  pub readonly live: Groups<Word>,

  // For each block, the headers of the loops that it's in, in order.
  loops: Groups<Size>,

  // For each block that's a loop's header, the blocks of that loop.
  bodies: Groups<Size>,
}

// Every register's number has to be below the limit.
pub fn Flow.of(blocks: [Block], register_limit: Size) -> Flow {
  claim covers_reads(result.live, blocks)

  before = predecessors(blocks)
  in_loops = loop_members(blocks, before)
  Flow {
    live: live_registers(blocks, before, register_limit.ceil_div(64)),
    loops: Groups.of(blocks.size, in_loops.map(((header, at)) => (at, header))),
    bodies: Groups.of(blocks.size, in_loops),
  }
}

pub inline fn Flow.live_at(self, position: Size) -> [Word] { @live.at(position) }

// It's empty unless the block is a loop's header.
pub inline fn Flow.body_of(self, header: Size) -> [Size] { @bodies.at(header) }

pub inline fn Flow.is_in_loop(self, position: Size, header: Size) -> Bool {
  headers = @loops.at(position)
  if headers.size == 1 { return headers[0] == header }
  headers.get(headers.partition_point(other => other < header)) == header
}

fn predecessors(blocks: [Block]) -> Groups<Size> {
  claim lists_predecessors(result, blocks)

  var edges = List<(Size, Size)>()
  edges.reserve(2 * blocks.size)
  for at, block in blocks {
    invariant every from in 0..at {
      every target in 0..blocks.size {
        if leads_to(blocks[from].exit, target) { members(edges, target).has(from) }
      }
    }

    block.exit.each_target(target => edges.push((target, at)))
  }

  Groups.of(blocks.size, edges)
}

// Returns a pair of a header and a block for each block of each loop, in the order of the headers.
fn loop_members(blocks: [Block], before: Groups<Size>) -> List<(Size, Size)> {
  (edges, descendants) = search(blocks)
  tails = Groups.of(blocks.size, edges)
  var found = List<(Size, Size)>(), latest_loop = List<Size?>.filled(blocks.size, none)
  found.reserve(blocks.size)
  for header in 0..blocks.size {
    if tails.at(header).is_empty() { continue }

    // The loop is what the search found from the header, and leads to a tail. Other blocks may
    // lead into its middle. No block joins it twice.
    (first_found, end_found) = descendants[header]
    first = found.size
    latest_loop[header] = header
    found.push((header, header))
    for done in first..first + blocks.size {
      (_, at) = found.get(done) else break
      for earlier in if at == header { tails.at(header) } else { before.at(at) } {
        if latest_loop[earlier] == header { continue }
        if not (first_found <= descendants[earlier].0 < end_found) { continue }
        latest_loop[earlier] = header
        found.push((header, earlier))
      }
    }
  }

  found
}

type Visit = unseen | on_path | done

// Searches depth first for exits that lead back to a block on the path. Returns pairs of such a
// target and the block that has the exit.
//
// It numbers the blocks from 1 as it finds them, and also returns the range of numbers that it gave
// out while each block was on the path.
fn search(blocks: [Block]) -> (List<(Size, Size)>, List<(Int, Int)>) {
  var visits = List.filled(blocks.size, Visit.unseen), path = List<Size>()
  var edges = List<(Size, Size)>(), descendants = List.filled(blocks.size, (0, 0)), count = 1
  descendants[0].0 = count
  path.reserve(blocks.size)
  path.push(0)
  visits[0] = :on_path
  while path.last() is some(at) {
    decreases (visits.count(visit => visit is :unseen), path.size)

    if first_unseen(blocks[at], visits) is some(next) {
      visits[next] = :on_path
      path.push(next)
      count += 1
      descendants[next].0 = count
    } else {
      blocks[at].exit.each_target(target => if visits[target] is :on_path {
        edges.push((target, at))
      })

      visits[at] = :done
      descendants[at].1 = count + 1
      _ = path.pop()
    }
  }

  (edges, descendants)
}

inline fn first_unseen(block: Block, visits: [Visit]) -> Size? {
  match block.exit {
    :jump(target) if visits[target] is :unseen => target
    :branch(branch) if visits[branch.yes] is :unseen => branch.yes
    :branch(branch) if visits[branch.no] is :unseen => branch.no
    else => none
  }
}
