// What a program's control flow says about it, whatever its inputs are.

import ../vm/bytecode { Block }
import ../vm/usage { leads_to }
import ./groups { Groups, members }
import ./liveness { covers_reads, lists_predecessors, live_registers }
import ./loops { Loops }
import ./words { Word }

pub type Flow {
  // For each block, the registers whose values at its start some path may read.
  pub readonly live: Groups<Word>,

  pub readonly loops: Loops,
}

// Every register's number has to be below the limit.
pub fn Flow.of(blocks: [Block], register_limit: Size) -> Flow {
  claim covers_reads(result.live, blocks)

  Flow {
    live: live_registers(blocks, predecessors(blocks), register_limit.ceil_div(64)),
    loops: Loops.of(blocks, register_limit),
  }
}

pub inline fn Flow.live_at(self, position: Size) -> [Word] { @live.at(position) }

fn predecessors(blocks: [Block]) -> Groups<Size> {
  claim lists_predecessors(result, blocks)

  var edges = List<(Size, Size)>()
  edges.reserve(2 * blocks.size)
  for at, block in blocks {
    invariant every from in 0..at {
      every target in 0..blocks.size {
        if leads_to(blocks[from].exit, target) { members(edges, target).has(from) }
      }
    }

    block.exit.each_target(target => edges.push((target, at)))
  }

  Groups.of(blocks.size, edges)
}
