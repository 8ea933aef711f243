// What it means for a rewritten program to be faithful to its original.

import ./bytecode { Block, Instruction }
import ./meaning { Count, State, run }

// Whether two runs have given the same answers, bit for bit, and have either both ended in the same
// way or are both still running.
pub spec fn look_alike(a: State, b: State) -> Bool {
  identical(a.outputs, b.outputs)
    and ((a.is_running() and b.is_running()) or identical(a.place, b.place))
}

// Whether all that the rewritten program ever does is what the original does. It can't stall
// either, since the original has run as many blocks by then, less the lag.
pub spec fn retraces(rewritten: [Block], original: [Block], arrays: [List<F64>], lag: Int) -> Bool {
  opaque
  every count: Count {
    is_matched(run(rewritten, arrays, count.blocks), original, arrays, count.blocks - lag)
  }
}

// Whether the original's run looks like this one, after at least this many blocks.
pub spec fn is_matched(state: State, original: [Block], arrays: [List<F64>], least: Int) -> Bool {
  any count: Count {
    count.blocks >= least and look_alike(state, run(original, arrays, count.blocks))
  }
}

// Whether the program's run ends, with these answers and in this way.
pub spec fn ends_like(blocks: [Block], arrays: [List<F64>], end: State) -> Bool {
  not end.is_running() and any count: Count { look_alike(run(blocks, arrays, count.blocks), end) }
}

// So each of the two ends exactly when the other does, with the same answers and the same fault.
pub proof fn both_end_alike(
  rewritten: [Block],
  original: [Block],
  arrays: [List<F64>],
  lag: Int,
  end: State,
) {
  require retraces(rewritten, original, arrays, lag)
  claim ends_like(rewritten, arrays, end) == ends_like(original, arrays, end)

  prove every count: Count {
    if not end.is_running() and look_alike(run(original, arrays, count.blocks), end) {
      ends_like(rewritten, arrays, end)
    }
  } by {
    later = Count { blocks: count.blocks + lag }
    use_retrace(rewritten, original, arrays, lag, later.blocks)
    prove every other: Count {
      if other.blocks >= count.blocks {
        identical(run(original, arrays, other.blocks), run(original, arrays, count.blocks))
      }
    } by {
      stays_ended(meaning.start(arrays), original, count.blocks, other.blocks)
    }

    prove look_alike(run(rewritten, arrays, later.blocks), end)
  }
}

pub proof fn ends_once(blocks: [Block], arrays: [List<F64>], count: Int, end: State) {
  require ends_like(blocks, arrays, end), not run(blocks, arrays, count).is_running()
  claim look_alike(run(blocks, arrays, count), end)

  prove every other: Count {
    if not run(blocks, arrays, other.blocks).is_running() {
      identical(run(blocks, arrays, other.blocks), run(blocks, arrays, count))
    }
  } by {
    stays_ended(meaning.start(arrays), blocks, min(count, other.blocks), max(count, other.blocks))
  }
}

pub proof fn use_retrace(
  rewritten: [Block],
  original: [Block],
  arrays: [List<F64>],
  lag: Int,
  blocks: Int,
) {
  require retraces(rewritten, original, arrays, lag)
  claim is_matched(run(rewritten, arrays, blocks), original, arrays, blocks - lag)
}

// One faithful rewrite may follow another.
pub proof fn retraces_twice(
  last: [Block],
  middle: [Block],
  first: [Block],
  arrays: [List<F64>],
  last_lag: Int,
  first_lag: Int,
) {
  require retraces(last, middle, arrays, last_lag), retraces(middle, first, arrays, first_lag)
  claim retraces(last, first, arrays, last_lag + first_lag)
}

pub proof fn stays_ended(state: State, blocks: [Block], count: Int, later: Int) {
  require count <= later, not state.after_blocks(blocks, count).is_running()
  claim identical(state.after_blocks(blocks, later), state.after_blocks(blocks, count))
  decreases later - count

  if count < later { stays_ended(state, blocks, count, later - 1) }
}

pub proof fn blocks_add_up(state: State, blocks: [Block], first: Int, second: Int) {
  require first >= 0, second >= 0
  claim identical(
    state.after_blocks(blocks, first).after_blocks(blocks, second),
    state.after_blocks(blocks, first + second),
  )

  if second > 0 { blocks_add_up(state, blocks, first, second - 1) }
}

pub proof fn code_adds_up(state: State, first: [Instruction], second: [Instruction]) {
  claim identical(state.after_all(first).after_all(second), state.after_all(first + second))

  if not second.is_empty() { code_adds_up(state, first, second[..second.size - 1]) }
}
