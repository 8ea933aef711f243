// Turns a program into a Machine's code.
//
// Each trace is compiled from the bottom up, since by then it's known which results are read.

part emit

import ./bytecode {
  Binary, Block, Branch, Exit, Expression, Instruction, Operand, Program, Register, Source, Unary,
}
import ./code {
  Array, Code, Kind, Location, Op, Origin, Slot, acts_like, are_arrays_of, are_homes, is_harmless,
  near_size,
}
import ./frame { Layout, Spot }
import ./landing {
  Plan, Tail, end_trace, fall_through, is_op_for, keep_trace, start_block, test_branch,
}
import ./link { link }
import ./meaning { Count, State, inputs_before, run }
import ./numbering
import ./op_meaning { ends_trace, has_result, is_forwarded, starts_trace }
import ./renaming { are_twins, runs_are_twins }
import ./traces { Trace, Traces, carries_enough, goes_on, is_written_on, steps_on }
import ./translation {
  Job, Operands, add_fetch, avoids_scratch, carries_out, does, far_op, fetches, find_operands,
  has_read, is_found, one_product, plain_job, translate_job, translate_more, translate_output,
  translates, two_products,
}
import ./usage { any_writes, exit_reads, needs }

// Returns the code, and the frame that it runs in.
pub fn compile(program: Program) -> (Code, List<F64>) {
  claim is_code_for(result.0, result.1, program.arrays, program.blocks)

  traces = Traces.of(program.blocks)

  // Most programs' registers fit this guess, which saves a pass to find the highest.
  guess = 128 + traces.all.sum(trace => trace.steps)
  if compile_traces(program.arrays, program.blocks, traces, guess, proof_only(program.blocks))
      is some(compiled) {
    return compiled
  }

  compiled = if numbering.register_limit(program.blocks) is some(limit) {
    compile_traces(program.arrays, program.blocks, traces, limit, proof_only(program.blocks))
  } else {
    (blocks, originals) = numbering.close_up(program.blocks)
    prove acts_like(blocks, program.blocks) by {
      prove every state: State, count: Count {
        are_twins(
          run(blocks, state.arrays, count.blocks),
          run(program.blocks, state.arrays, count.blocks),
          originals,
        )
      } by {
        runs_are_twins(blocks, program.blocks, originals, state.arrays, count.blocks)
      }
    }

    compile_traces(
      program.arrays,
      blocks,
      Traces.of(blocks),
      originals.size,
      proof_only(program.blocks),
    )
  }

  compiled else panic("every register is below the limit")
}

pub spec fn is_code_for(code: Code, frame: [F64], sources: [Source], blocks: [Block]) -> Bool {
  code.is_compiled()
    and code.fits(frame)
    and code.takes(sources.count(source => source is :input))
    and identical(code.origin.sources, sources)
    and identical(code.origin.blocks, blocks)
}

// Returns none if a register's number isn't below the limit.
fn compile_traces(
  sources: [Source],
  blocks: [Block],
  traces: Traces,
  register_limit: Size,
  original: ProofOnly<List<Block>>,
) -> (Code, List<F64>)? {
  proved require traces.divide(blocks) and acts_like(blocks, original)
  claim if result is some((code, frame)) { is_code_for(code, frame, sources, original) }

  registers = try traces.carried_registers(blocks, register_limit)
  var compiler = Compiler { layout: Layout.new(register_limit) }
  carried = carry_all(registers, edit compiler.layout)
  spec plan = Plan { blocks, heads: traces.heads, homes: compiler.layout.homes() }

  var addresses = List<u32>.filled(blocks.size, 0)
  compiler.ops.reserve(traces.all.sum(trace => trace.steps))
  for number, trace in traces.all {
    invariant plan.is_at_rest(compiler.layout)
      and are_homes(carried, compiler.layout)
      and addresses.first() == 0
    invariant starts_trace(compiler.ops, compiler.ops.size)
      and (number > 0 or compiler.ops.is_empty())
    invariant every earlier in 0..number {
      compiler.has_entry(plan, addresses, traces.heads[earlier])
    }

    spec (before, known) = (compiler, addresses)
    start = compiler.ops.size
    addresses[traces.heads[number]] = u32(start)
    compiler.trace(blocks, traces, trace, proof_only(plan), proof_only(registers))
    compiler.turn_round(start)
    prove every earlier in 0..number { compiler.has_entry(plan, known, traces.heads[earlier]) } by {
      address = known[traces.heads[earlier]]
      keep_trace(plan, before.tail_at(address), compiler.tail_at(address), traces.heads[earlier])
    }
  }

  spec origin = Origin {
    blocks: original,
    sources,
    plan,
    layout: compiler.layout,
    unlinked: compiler.ops,
    addresses,
  }

  Compiler { layout, ops, trap_codes } = take compiler
  var linked = take ops
  link(edit linked, addresses)
  code = Code {
    ops: linked,
    arrays: arrays_of(sources),
    trap_codes,
    carried,
    frame_size: layout.used_size(),
    origin: proof_only(origin),
  }

  prove code.is_compiled()
  prove every location: Location {
    identical(code.constant_at(location), layout.constant_at(location))
  }

  (code, layout.into_frame())
}

// Returns where the registers are.
fn carry_all(registers: [Register], edit layout: Layout) -> List<Location> {
  proved require every register: Register { layout.location_of(register) == 0 }
  claim every register in registers { layout.home_of(register) != 0 }
  claim are_homes(result, layout)

  var homes = List<Location>()
  homes.reserve_exact(registers.size)
  for register in registers { homes.push(layout.carry(register)) }

  homes
}

// Puts the newest trace's ops in the order that they'll run.
inline fn Compiler.turn_round(edit self, start: Size) {
  claim start <= @ops.size and @ops == (old @ops)[..start] + (old self).ops_from(start)

  @ops[start..].reverse()
}

spec fn Compiler.tail_at(self, address: Int) -> Tail {
  Tail { layout: @layout, trap_codes: @trap_codes, ops: @ops[address.clamp(0, @ops.size)..] }
}

spec fn Compiler.has_entry(self, plan: Plan, addresses: [u32], head: Size) -> Bool {
  addresses.get(head) is some(address)
    and starts_trace(@ops, address)
    and plan.runs_block(@tail_at(address), head, 0)
}

fn arrays_of(sources: [Source]) -> List<Array> {
  claim are_arrays_of(result, sources)
  claim every array in result {
    if array is :input(position) { position < sources.count(source => source is :input) }
  }

  var arrays = List<Array>(), input_count = 0
  arrays.reserve_exact(sources.size)
  for at, source in sources {
    invariant input_count == inputs_before(sources, at) and are_arrays_of(arrays, sources[..at])

    match source {
      :table(items) => arrays.push(:table(items))
      :input => {
        arrays.push(:input(input_count))
        input_count += 1
      }
    }
  }

  arrays
}

// Until the code is linked, a target is the position of a block.
fn Compiler.trace(
  edit self,
  blocks: [Block],
  traces: Traces,
  trace: Trace,
  plan: ProofOnly<Plan>,
  carried: ProofOnly<List<Register>>,
) {
  spec path = traces.path_of(trace)
  proved require identical(plan.blocks, blocks)
    and plan.heads == traces.heads
    and traces.has_trace(blocks, trace)
  proved require plan.is_at_rest(@layout) and carries_enough(carried, blocks, path)
  proved require every register in carried { plan.home_of(register) != 0 }
  claim @extends(old self) and plan.is_at_rest(@layout) and @has_trace_end(old @ops.size)
  claim plan.runs_block(@tail_from(old @ops.size), path[0], 0)

  var steps = u32(trace.steps), next: Size? = none
  for i, at in reverse traces.blocks_of(trace) {
    invariant @extends(old self) and steps == steps_on(blocks, path[..i]) and next == path.get(i)
    invariant if next is some(below) {
      @has_trace_end(old @ops.size) and plan.runs_block(@tail_from(old @ops.size), below, steps)
    } else {
      @ops.size == old @ops.size
    }

    invariant every register: Register {
      @layout.location_of(register) == 0
        or @layout.home_of(register) != 0
        or is_written_on(blocks, path[..i], register)
    }

    block = blocks[at]
    @block(blocks, traces, at, next, steps, proof_only(old @ops.size), plan)

    steps -= u32(block.instructions.size + 1)
    next = at
  }
}

spec fn Compiler.tail_from(self, start: Int) -> Tail {
  Tail { layout: @layout, trap_codes: @trap_codes, ops: @ops_from(start) }
}

// Whether a trace's last op, which is emitted first, is here.
spec fn Compiler.has_trace_end(self, start: Int) -> Bool {
  @ops.get(start) is some(op) and ends_trace(op)
}

// Whether the trace that was begun at `start` has been compiled up to the top of the next block.
spec fn Compiler.is_above(self, next: Size?, steps: Int, start: Int, plan: Plan) -> Bool {
  plan.has_homes(@layout)
    and if next is some(below) {
      @has_trace_end(start) and plan.runs_block(@tail_from(start), below, steps)
    } else {
      @ops.size == start
    }
}

// The trace has taken `steps` by the end of the block.
inline fn Compiler.block(
  edit self,
  blocks: [Block],
  traces: Traces,
  at: Size,
  next: Size?,
  steps: u32,
  start: ProofOnly<Int>,
  plan: ProofOnly<Plan>,
) {
  proved require identical(plan.blocks, blocks)
    and at < blocks.size
    and goes_on(blocks[at].exit, next, plan.heads)
  proved require @is_above(next, steps, start, plan)
  claim @extends(old self) and @is_above(at, steps - blocks[at].instructions.size - 1, start, plan)
  claim every register: Register {
    @layout.location_of(register) == 0
      or @layout.home_of(register) != 0
      or needs(blocks[at], register)
      or ((old @layout).location_of(register) != 0
        and not any_writes(blocks[at].instructions, register))
  }

  block = blocks[at]
  @exit(blocks, traces, block.exit, next, steps, start, plan)
  spec below = self
  steps_before = steps - u32(block.instructions.size + 1)
  @instructions(block.instructions, steps_before)
  proof {
    start_block(
      plan,
      @tail_from(start),
      @ops_since(below),
      below.tail_from(start),
      at,
      steps_before,
    )
  }
}

inline fn Compiler.exit(
  edit self,
  blocks: [Block],
  traces: Traces,
  exit: Exit,
  next: Size?,
  steps: u32,
  start: ProofOnly<Int>,
  plan: ProofOnly<Plan>,
) {
  proved require goes_on(exit, next, plan.heads) and @is_above(next, steps, start, plan)
  claim @extends(old self)
    and @has_trace_end(start)
    and plan.runs_exit(@tail_from(start), exit, steps - 1)
  claim every register: Register {
    @layout.location_of(register) == (old @layout).location_of(register)
      or exit_reads(exit, register)
  }

  match exit {
    :jump(target) => @go_on(target, next, steps, start, plan)
    :branch(branch) => {
      stays_if_taken = if next is some(at) {
        branch.yes == at
      } else {
        traces.stays_if_taken(blocks, branch)
      }

      @go_on(if stays_if_taken { branch.yes } else { branch.no }, next, steps, start, plan)
      @branch(branch, stays_if_taken, steps, start, plan)
    }
    :trap(code, detail) => {
      op = Op { kind: :trap, detail: u32(@trap_codes.size), steps }
      @trap_codes.push(code)
      @leave(proof_only(exit), op, detail, start, plan)
    }
    :finish => @leave(proof_only(exit), Op { kind: :finish, steps }, none, start, plan)
  }
}

// Jumps to the target, unless it's the trace's next block.
inline fn Compiler.go_on(
  edit self,
  target: Size,
  next: Size?,
  steps: u32,
  start: ProofOnly<Int>,
  plan: ProofOnly<Plan>,
) {
  proved require goes_on(:jump(target), next, plan.heads) and @is_above(next, steps, start, plan)
  claim @extends(old self)
    and @has_trace_end(start)
    and plan.runs_exit(@tail_from(start), :jump(target), steps - 1)
  claim every register: Register {
    @layout.location_of(register) == (old @layout).location_of(register)
  }

  if next is none {
    @leave(
      proof_only(Exit.jump(target)),
      Op { kind: :jump, detail: u32(target), steps },
      none,
      start,
      plan,
    )
  } else {
    proof fall_through(plan, @tail_from(start), target, steps - 1)
  }
}

// Adds an op that always leaves the trace.
inline fn Compiler.leave(
  edit self,
  exit: ProofOnly<Exit>,
  op: Op,
  detail: Operand?,
  start: ProofOnly<Int>,
  plan: ProofOnly<Plan>,
) {
  spec operands = Operands { a: detail }
  proved require plan.has_homes(@layout) and (@ops.size == start or @has_trace_end(start))
  proved require operands.suit(op)
    and is_op_for(exit, op, operands, @trap_codes, op.steps - 1)
    and goes_on(exit, none, plan.heads)
  claim @extends(old self) and has_read(@layout, operands, old @layout)
  claim @has_trace_end(start) and plan.runs_exit(@tail_from(start), exit, op.steps - 1)

  @emit(op, 0, detail)
  proof {
    end_trace(
      plan,
      @tail_from(start),
      @ops_since(old self),
      (old self).ops_from(start),
      exit,
      op,
      operands,
      op.steps - 1,
    )
  }
}

// An ordering is reversed by swapping its operands. Swapping its sides would be wrong for a NaN.
inline fn Compiler.branch(
  edit self,
  branch: Branch,
  stays_if_taken: Bool,
  steps: u32,
  start: ProofOnly<Int>,
  plan: ProofOnly<Plan>,
) {
  proved require plan.has_homes(@layout)
    and @has_trace_end(start)
    and plan.heads.has(if stays_if_taken { branch.no } else { branch.yes })
  proved require plan.runs_exit(
    @tail_from(start),
    :jump(if stays_if_taken { branch.yes } else { branch.no }),
    steps - 1,
  )
  claim @extends(old self)
    and @has_trace_end(start)
    and plan.runs_exit(@tail_from(start), :branch(branch), steps - 1)
  claim every register: Register {
    @layout.location_of(register) == (old @layout).location_of(register)
      or exit_reads(:branch(branch), register)
  }

  (a, b) = if branch.comparison is :greater | :greater_or_equal {
    (branch.right, branch.left)
  } else {
    (branch.left, branch.right)
  }

  target = if stays_if_taken { branch.no } else { branch.yes }
  op = Op { kind: leaving_kind(branch.comparison, stays_if_taken), detail: u32(target), steps }
  @emit(op, 0, a, b)
  proof {
    ops_go_in_front(old self, self, start)
    test_branch(
      plan,
      @tail_from(start),
      @ops_since(old self),
      (old self).tail_from(start),
      branch,
      stays_if_taken,
      op,
      Operands { a, b },
      steps - 1,
    )
  }
}

table leaving_kind(comparison: bytecode.Comparison, stays_if_taken: Bool) -> Kind {
  :less or :greater                   | true  => :leave_unless_less
  :less or :greater                   | false => :leave_if_less
  :less_or_equal or :greater_or_equal | true  => :leave_unless_at_most
  :less_or_equal or :greater_or_equal | false => :leave_if_at_most
  :equal                              | true  => :leave_unless_equal
  :equal                              | false => :leave_if_equal
  :not_equal                          | true  => :leave_if_equal
  :not_equal                          | false => :leave_unless_equal
}
