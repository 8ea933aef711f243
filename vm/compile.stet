// Turns a program into a Machine's code.
//
// Each trace is compiled from the bottom up, since by then it's known which results are read.

part emit

import ./bytecode {
  Binary, Block, Branch, Exit, Expression, Instruction, Operand, Program, Register, Source, Unary,
}
import ./code { Array, Code, Kind, Location, Op, Slot, near_size }
import ./forwarding { forward }
import ./frame { Layout }
import ./numbering
import ./op_meaning { has_result, is_forwarded, target_of }
import ./traces { Trace, Traces }
import ./translation {
  Job, Operands, add_fetch, avoids_scratch, carries_out, compile_job, does, drop_assignment, far_op,
  fetch_nothing, fetches, find_operands, has_read, is_found, keeps_slots_from, near_op, one_product,
  plain_job, skip_fetch, translate_job, translate_more, translate_nothing, translate_output,
  translates, two_products,
}

// Returns the code, and the frame that it runs in.
pub fn compile(program: Program) -> (Code, List<F64>) {
  traces = Traces.of(program.blocks)

  // Most programs' registers fit this guess, which saves a pass to find the highest.
  guess = 128 + traces.all.sum(trace => trace.steps)
  if compile_traces(program.arrays, program.blocks, traces, guess) is some(compiled) {
    return compiled
  }

  compiled = if numbering.register_limit(program.blocks) is some(limit) {
    compile_traces(program.arrays, program.blocks, traces, limit)
  } else {
    (blocks, originals) = numbering.close_up(program.blocks)
    compile_traces(program.arrays, blocks, traces, originals.size)
  }

  compiled else panic("every register is below the limit")
}

// Returns none if a register's number isn't below the limit.
fn compile_traces(
  sources: [Source],
  blocks: [Block],
  traces: Traces,
  register_limit: Size,
) -> (Code, List<F64>)? {
  registers = try traces.carried_registers(blocks, register_limit)
  var compiler = Compiler { layout: Layout.new(register_limit) }
  carried = registers.map(register => compiler.layout.carry(register))

  var addresses = List<u32>.filled(blocks.size, 0)
  compiler.ops.reserve(traces.all.sum(trace => trace.steps))
  for trace in traces.all {
    start = compiler.ops.size
    addresses[traces.order[trace.start]] = u32(start)
    compiler.trace(blocks, traces, trace)
    compiler.ops[start..].reverse()
  }

  Compiler { layout, ops, trap_codes } = take compiler
  var linked = take ops
  link(edit linked, addresses)
  frame_size = layout.used_size()
  (
    Code { ops: linked, arrays: arrays_of(sources), trap_codes, carried, frame_size },
    layout.into_frame(),
  )
}

// Points each op that leaves its trace at its target, and forwards the results within each trace.
fn link(edit ops: [Op], addresses: [u32]) {
  var last: Slot? = none, prior: Slot? = none
  for edit op in ops {
    match op.kind {
      :leave_if_less | :leave_if_at_most | :leave_if_equal | :leave_unless_less
        | :leave_unless_at_most | :leave_unless_equal => op.detail = addresses[op.detail]
      :jump => {
        op.detail = addresses[op.detail]
        (last, prior) = (none, none)
      }
      :trap | :finish => (last, prior) = (none, none)
      :stash | :output => {}
      else => {
        op = forward(op, last, prior)
        prior = if last == op.to { none } else { last }
        last = op.to
      }
    }
  }
}

fn arrays_of(sources: [Source]) -> List<Array> {
  var input_count = 0
  sources.map(source => match source {
    :table(items) => Array.table(items)
    :input => {
      input_count += 1
      Array.input(input_count - 1)
    }
  })
}

// Until the code is linked, a target is the position of a block.
fn Compiler.trace(edit self, blocks: [Block], traces: Traces, trace: Trace) {
  var steps = u32(trace.steps), is_last = true
  for at in reverse traces.blocks_of(trace) {
    block = blocks[at]
    match block.exit {
      :jump(target) => if is_last { @jump(target, steps) }
      :branch(branch) => {
        stays_if_taken = traces.stays_if_taken(blocks, branch)
        if is_last {
          @jump(if stays_if_taken { branch.yes } else { branch.no }, steps)
        }

        @branch(branch, stays_if_taken, steps)
      }
      :trap(code, detail) => {
        @emit(Op { kind: :trap, detail: u32(@trap_codes.size), steps }, 0, detail)
        @trap_codes.push(code)
      }
      :finish => @ops.push(Op { kind: :finish, steps })
    }

    steps -= u32(block.instructions.size + 1)
    @instructions(block.instructions, steps)
    is_last = false
  }
}

fn Compiler.jump(edit self, target: Size, steps: u32) {
  @ops.push(Op { kind: :jump, detail: u32(target), steps })
}

// An ordering is reversed by swapping its operands. Swapping its sides would be wrong for a NaN.
inline fn Compiler.branch(edit self, branch: Branch, stays_if_taken: Bool, steps: u32) {
  (left, right) = (branch.left, branch.right)
  (a, b) = if branch.comparison is :greater | :greater_or_equal {
    (right, left)
  } else {
    (left, right)
  }

  target = if stays_if_taken { branch.no } else { branch.yes }
  kind = leaving_kind(branch.comparison, stays_if_taken)
  @emit(Op { kind, detail: u32(target), steps }, 0, a, b)
}

table leaving_kind(comparison: bytecode.Comparison, stays_if_taken: Bool) -> Kind {
  :less or :greater                   | true  => :leave_unless_less
  :less or :greater                   | false => :leave_if_less
  :less_or_equal or :greater_or_equal | true  => :leave_unless_at_most
  :less_or_equal or :greater_or_equal | false => :leave_if_at_most
  :equal                              | true  => :leave_unless_equal
  :equal                              | false => :leave_if_equal
  :not_equal                          | true  => :leave_if_equal
  :not_equal                          | false => :leave_unless_equal
}
