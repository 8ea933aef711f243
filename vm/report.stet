// What a Machine has to say about a run, for claims to be stated in.

import ./bytecode { Block, Instruction }
import ./faithful { stays_ended }
import ./interpreter { Ending }
import ./meaning { Count, State, run }

pub spec data Report { outputs: List<F64>, steps: Int, ending: Ending }

// Whether this is what the program does on these arrays, if it's stopped after max_steps.
pub spec fn Report.is_right(self, blocks: [Block], arrays: [List<F64>], max_steps: Int) -> Bool {
  opaque

  claim not result or @steps <= max_steps

  any count: Count { @describes(run(blocks, arrays, count.blocks), max_steps) }
}

pub spec fn Report.describes(self, state: State, max_steps: Int) -> Bool {
  is_whole = identical(@outputs, state.outputs) and @steps == state.steps and @steps <= max_steps
  match @ending {
    :finished => is_whole and state.place is :finished
    :fault(fault) => is_whole and identical(state.place, :fault(fault))

    // The run needed more steps, and these are just the outputs that it had made in time.
    :out_of_steps => @steps == max_steps
      and (state.steps > max_steps or (state.steps == max_steps and state.is_running()))
      and @outputs.is_prefix_of(state.outputs)
      and every at, step in state.output_steps { (step <= max_steps) == (at < @outputs.size) }
  }
}

// Only one report is right, so any two ways of making a run have to agree.
pub proof fn reports_agree(
  a: Report,
  b: Report,
  blocks: [Block],
  arrays: [List<F64>],
  max_steps: Int,
) {
  require a.is_right(blocks, arrays, max_steps), b.is_right(blocks, arrays, max_steps)
  claim identical(a, b)

  prove every first: Count, second: Count {
    if a.describes(run(blocks, arrays, first.blocks), max_steps)
        and b.describes(run(blocks, arrays, second.blocks), max_steps) {
      identical(a, b)
    }
  } by {
    if first.blocks <= second.blocks {
      later_report_agrees(a, b, blocks, arrays, max_steps, first.blocks, second.blocks)
    } else {
      later_report_agrees(b, a, blocks, arrays, max_steps, second.blocks, first.blocks)
    }
  }
}

proof fn later_report_agrees(
  a: Report,
  b: Report,
  blocks: [Block],
  arrays: [List<F64>],
  max_steps: Int,
  first: Int,
  second: Int,
) {
  spec early = run(blocks, arrays, first)
  spec late = run(blocks, arrays, second)

  require first <= second, a.describes(early, max_steps), b.describes(late, max_steps)

  claim identical(a, b)

  run_is_timed(blocks, arrays, second)
  time_passes(meaning.start(arrays), blocks, first, second)
  if not early.is_running() { stays_ended(meaning.start(arrays), blocks, first, second) }
  if a.ending is :out_of_steps {
    prove a.outputs.size >= late.output_steps.size or late.output_steps[a.outputs.size] > max_steps
    prove b.outputs.size >= a.outputs.size or late.output_steps[b.outputs.size] <= max_steps
  }
}

// Whether each output has a step, which are in order and have been taken.
pub spec fn is_timed(state: State) -> Bool {
  state.output_steps.size == state.outputs.size and every j, step in state.output_steps {
    step <= state.steps and every i in 0..j { state.output_steps[i] < step }
  }
}

// Whether a run could get from one state to the other.
pub spec fn is_after(late: State, early: State) -> Bool {
  early.steps <= late.steps
    and (early.steps < late.steps or early.is_running() == late.is_running())
    and early.outputs.is_prefix_of(late.outputs)
    and early.output_steps.is_prefix_of(late.output_steps)
    and (every at in early.output_steps.size..late.output_steps.size {
      late.output_steps[at] > early.steps
    })
}

pub proof fn run_is_timed(blocks: [Block], arrays: [List<F64>], count: Int) {
  claim is_timed(run(blocks, arrays, count))
    and identical(run(blocks, arrays, count).arrays, arrays)

  if count > 0 {
    run_is_timed(blocks, arrays, count - 1)
    block_takes_time(run(blocks, arrays, count - 1), blocks)
  }
}

pub proof fn time_passes(state: State, blocks: [Block], first: Int, second: Int) {
  require first <= second
  claim is_after(state.after_blocks(blocks, second), state.after_blocks(blocks, first))
  decreases second - first

  if first < second and second > 0 {
    time_passes(state, blocks, first, second - 1)
    block_takes_time(state.after_blocks(blocks, second - 1), blocks)
  }
}

pub proof fn block_takes_time(state: State, blocks: [Block]) {
  spec next = state.next(blocks)
  claim is_after(next, state)
    and (not is_timed(state) or is_timed(next))
    and identical(next.arrays, state.arrays)
  claim if state.place is :block(at) and 0 <= at < blocks.size { next.steps > state.steps }

  if state.place is :block(at) and blocks.get(at) is some(block) {
    code_takes_time(state, block.instructions)
  }
}

proof fn code_takes_time(state: State, code: [Instruction]) {
  claim is_after(state.after_all(code), state)
    and (not is_timed(state) or is_timed(state.after_all(code)))

  if code.last() is some(last) { code_takes_time(state, code[..code.size - 1]) }
}
