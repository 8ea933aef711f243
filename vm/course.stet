// What compiled code promises to whatever runs it. It's all proof.

part of code

import ./bytecode { Block, Register, Source }
import ./faithful { blocks_add_up }
import ./forwarding { are_fed, trace_is_fed }
import ./frame { Layout }
import ./interpreter { Ending }
import ./landing { Plan, Tail }
import ./link { are_linked, linking_is_faithful, relocated }
import ./meaning { Count, Place, State, arrays_for, inputs_before, items_of, run }
import ./op_meaning { Core, has_result, ops_add_up, starts_trace, target_of }
import ./report { Report, block_takes_time, is_timed, run_is_timed, time_passes }
import ./translation { have_same_outputs }

// The program that some code was compiled from, and what was decided on the way.
pub spec data Origin {
  blocks: List<Block>,
  sources: List<Source>,

  // Its blocks may have their registers renumbered.
  plan: Plan,
  layout: Layout?,
  unlinked: List<Op>,
  addresses: List<u32>,
}

// Whether the code is a right translation of its origin.
pub spec fn Code.is_compiled(self) -> Bool {
  opaque
  Origin { blocks, sources, plan, unlinked, addresses, .. } = @origin
  @origin.layout is some(layout)
    and acts_like(plan.blocks, blocks)
    and are_arrays_of(@arrays, sources)
    and plan.is_at_rest(layout)
    and are_homes(@carried, layout)
    and are_linked(@ops, unlinked, addresses)
    and are_fed(@ops)
    and (every op in unlinked { is_harmless(op, layout) })
    and (every location: Location {
      layout.constant_at(location) is none or location < @frame_size
    })
    and plan.heads.has(0)
    and addresses.first() == 0
    and every head in plan.heads {
      addresses.get(head) is some(address)
        and starts_trace(unlinked, address)
        and plan.runs_block(
          Tail { layout, trap_codes: @trap_codes, ops: unlinked[address..] },
          head,
          0,
        )
    }
}

// Whether the two programs' runs differ at most in their registers.
pub spec fn acts_like(blocks: [Block], others: [Block]) -> Bool {
  opaque
  every state: State, count: Count {
    other = run(others, state.arrays, count.blocks)
    identical(
      State { ..run(blocks, state.arrays, count.blocks), registers: other.registers },
      other,
    )
  }
}

pub spec fn are_arrays_of(arrays: [Array], sources: [Source]) -> Bool {
  arrays.size == sources.size and every at, source in sources {
    match source {
      :input => arrays[at] is :input(position) and position == inputs_before(sources, at)
      :table(items) => identical(arrays[at], :table(items))
    }
  }
}

// Whether an op may write each of these locations, and no register has any other.
pub spec fn are_homes(homes: [Location], layout: Layout) -> Bool {
  (every home in homes { layout.is_variable(home) }) and every register: Register {
    layout.location_of(register) == layout.home_of(register)
      and (layout.home_of(register) == 0 or any home in homes { home == layout.home_of(register) })
  }
}

// Whether an op can't write over a constant, or over a recent result without saying so.
pub spec fn is_harmless(op: Op, layout: Layout) -> Bool {
  (op.kind is not :stash or op.detail >= near_size)
    and (not has_result(op) or layout.is_variable(target_of(op)))
}

pub spec fn Code.constant_at(self, location: Int) -> F64? {
  opaque
  if @origin.layout is some(layout) { layout.constant_at(location) } else { none }
}

// Whether a frame has the code's constants. Anything may be left over in the rest of it.
pub spec fn Code.fits(self, frame: [F64]) -> Bool {
  frame.size >= max(near_size, @frame_size) and every location: Location {
    @constant_at(location) is none or identical(frame.get(location), @constant_at(location))
  }
}

// Whether a run with this many inputs has each one that the code reads.
pub spec fn Code.takes(self, input_count: Int) -> Bool {
  every array in @arrays {
    if array is :input(position) { position < input_count }
  }
}

pub spec fn Code.spares_constants(self, op: Op) -> Bool {
  (op.kind is not :stash or op.detail >= near_size)
    and (not has_result(op) or @constant_at(target_of(op)) is none)
}

pub proof fn code_is_harmless(code: Code) {
  require code.is_compiled()
  claim every op in code.ops { code.spares_constants(op) }
  claim every location in code.carried { code.constant_at(location) is none }
  claim every location: Location {
    code.constant_at(location) is none or location < code.frame_size
  }

  claim are_arrays_of(code.arrays, code.origin.sources)
}

// Whether a run of the code is at the top of the trace at this address, and is in step with the
// program's.
pub spec fn Code.is_on_course(self, core: Core, address: Int) -> Bool {
  opaque
  @is_compiled()
    and core.is_inside()
    and core.trap_codes == @trap_codes
    and @has_constants(core)
    and any count: Count { @is_at_head(core, address, count) }
}

spec fn Code.is_at_head(self, core: Core, address: Int, count: Count) -> Bool {
  state = run(@origin.plan.blocks, core.arrays, count.blocks)
  count.blocks >= 0
    and state.place is :block(head)
    and @origin.addresses.get(head) is some(at)
    and at == address
    and @origin.plan.has_landed(Core { ..core, place: state.place }, state)
}

pub spec fn Code.has_constants(self, core: Core) -> Bool {
  every location: Location {
    if @constant_at(location) is some(value) { identical(core.at(location), value) }
  }
}

// A run that's about to start in this frame.
pub spec fn Code.core_for(self, frame: [F64], arrays: [List<F64>]) -> Core {
  Core {
    arrays,
    trap_codes: @trap_codes,
    frame: map_of(frame),
    outputs: [],
    output_steps: [],
    steps: 0,
    place: none,
  }
}

spec fn map_of(frame: [F64]) -> SpecMap<Int, F64> {
  claim every at in 0..min(frame.size, 1 << 56) { identical(result.get(at), some(frame[at])) }

  last = frame.last() else return SpecMap<Int, F64>()
  earlier = map_of(frame[..frame.size - 1])
  if frame.size > 1 << 56 { earlier } else { earlier.with_entry(frame.size - 1, last) }
}

pub proof fn set_off(code: Code, frame: [F64], arrays: [List<F64>]) {
  require code.is_compiled(),
    code.fits(frame),
    every location in code.carried { identical(frame.get(location), some(0.0)) }
  claim code.is_on_course(code.core_for(frame, arrays), 0)

  core = code.core_for(frame, arrays)
  prove code.is_at_head(core, 0, Count { blocks: 0 })
}

// Whether the program's run has, at some point, done just what this one has.
pub spec fn Code.is_seen(self, core: Core) -> Bool {
  opaque
  any count: Count { shows(core, run(@origin.blocks, core.arrays, count.blocks)) }
}

spec fn shows(core: Core, state: State) -> Bool {
  have_same_outputs(core, state)
    and core.steps == state.steps
    and if state.is_running() {
      core.place is none | some(:block(_))
    } else {
      identical(core.place, some(state.place))
    }
}

proof fn see(code: Code, core: Core, count: Count) {
  require code.is_compiled(), shows(core, run(code.origin.plan.blocks, core.arrays, count.blocks))
  claim code.is_seen(core)
}

pub proof fn at_top(code: Code, core: Core, address: Int) {
  require code.is_on_course(core, address)
  claim code.is_compiled()
    and core.is_inside()
    and core.trap_codes == code.trap_codes
    and code.has_constants(core)
  claim code.is_seen(core) and 0 <= address <= code.ops.size and are_fed(code.ops[address..])
  claim every step in core.output_steps { step <= core.steps }

  unfold code.is_on_course(core, address)
  prove every count: Count {
    if code.is_at_head(core, address, count) {
      code.is_seen(core)
        and are_fed(code.ops)
        and starts_trace(code.ops, address)
        and every step in core.output_steps { step <= core.steps }
    }
  } by {
    run_is_timed(code.origin.plan.blocks, core.arrays, count.blocks)
  }

  trace_is_fed(code.ops, address)
}

// A trace takes at least one step, and leaves a run that's on course either on course or ended.
pub proof fn follow_trace(code: Code, core: Core, address: Int) {
  require code.is_on_course(core, address), 0 <= address <= code.ops.size
  claim has_followed(code, core, core.after_ops(code.ops[address..]))

  prove every count: Count {
    if code.is_at_head(core, address, count) {
      has_followed(code, core, core.after_ops(code.ops[address..]))
    }
  } by {
    follow_from(code, core, address, count)
  }
}

pub spec fn has_followed(code: Code, core: Core, end: Core) -> Bool {
  not end.is_inside()
    and end.steps > core.steps
    and code.is_seen(end)
    and if end.place is some(:block(next)) {
      code.is_on_course(Core { ..end, place: none }, next)
    } else {
      true
    }
}

proof fn follow_from(code: Code, core: Core, address: Int, count: Count) {
  require code.is_compiled(),
    core.is_inside(),
    core.trap_codes == code.trap_codes,
    code.has_constants(core)
  require code.is_at_head(core, address, count), 0 <= address <= code.ops.size
  claim has_followed(code, core, core.after_ops(code.ops[address..]))

  Origin { plan, unlinked, addresses, .. } = code.origin
  state = run(plan.blocks, core.arrays, count.blocks)
  run_is_timed(plan.blocks, core.arrays, count.blocks)

  end = core.after_ops(unlinked[address..])
  linking_is_faithful(core, code.ops[address..], unlinked[address..], addresses)
  constants_stay(code, core, code.ops[address..])
  enter_trace(code, core, address, state)
  block_takes_time(state, plan.blocks)
  prove every more: Count {
    if more.blocks >= 0
        and plan.has_landed(end, state.next(plan.blocks).after_blocks(plan.blocks, more.blocks)) {
      has_followed(code, core, relocated(end, addresses))
    }
  } by {
    total = Count { blocks: count.blocks + 1 + more.blocks }
    blocks_add_up(meaning.start(core.arrays), plan.blocks, count.blocks + 1, more.blocks)
    time_passes(meaning.start(core.arrays), plan.blocks, count.blocks + 1, total.blocks)
    see(code, relocated(end, addresses), total)
    if relocated(end, addresses).place is some(:block(next)) {
      resumed = Core { ..end, place: none }
      prove code.is_at_head(resumed, next, total)
    }
  }
}

proof fn enter_trace(code: Code, core: Core, address: Int, state: State) {
  spec plan = code.origin.plan

  require code.is_compiled(),
    core.is_inside(),
    core.trap_codes == code.trap_codes,
    code.has_constants(core)
  require identical(core.arrays, state.arrays),
    plan.has_landed(Core { ..core, place: state.place }, state)
  require state.place is :block(head)
    and code.origin.addresses.get(head) is some(at)
    and at == address
  require 0 <= address <= code.origin.unlinked.size

  claim state.place is :block(head) and 0 <= head < plan.blocks.size
  claim plan.lands(core.after_ops(code.origin.unlinked[address..]), state.next(plan.blocks))

  if code.origin.layout is some(layout) and state.place is :block(head) {
    tail = Tail { layout, trap_codes: code.trap_codes, ops: code.origin.unlinked[address..] }

    prove plan.runs_block(tail, head, 0) and tail.suits(core, state, 0)
  }
}

pub proof fn constants_stay(code: Code, core: Core, ops: [Op]) {
  require code.has_constants(core), every op in ops { code.spares_constants(op) }
  claim code.has_constants(core.after_ops(ops))

  if ops.last() is some(last) { constants_stay(code, core, ops[..ops.size - 1]) }
}

// The same as follow_trace, for a run that has left its trace at the last of `count` ops.
pub proof fn leave_trace(code: Code, core: Core, address: Int, count: Int) {
  require code.is_on_course(core, address), 0 <= address, 0 <= count <= code.ops.size - address
  require not core.after_ops(code.ops[address..][..count]).is_inside()
  claim has_followed(code, core, core.after_ops(code.ops[address..][..count]))

  ops = code.ops[address..]
  follow_trace(code, core, address)
  ops_add_up(core, ops[..count], ops[count..])
}

pub spec fn is_ending(ending: Ending, place: Place?) -> Bool {
  match ending {
    :finished => place is some(:finished)
    :fault(fault) => identical(place, some(:fault(fault)))
    :out_of_steps => false
  }
}

pub proof fn report_end(code: Code, core: Core, ending: Ending, max_steps: Int) {
  require code.is_seen(core), is_ending(ending, core.place), core.steps <= max_steps

  spec report = Report { outputs: core.outputs, steps: core.steps, ending }
  claim report.is_right(code.origin.blocks, core.arrays, max_steps)
}

// A run is out of steps if its next output or its ending is past the limit, and no earlier output
// is.
pub proof fn report_limit(code: Code, core: Core, outputs: [F64], max_steps: Int) {
  require code.is_seen(core), outputs.is_prefix_of(core.outputs)
  require every at, step in core.output_steps { at >= outputs.size or step <= max_steps }
  require if core.output_steps.get(outputs.size) is some(step) {
    step > max_steps
  } else {
    core.steps > max_steps or (core.steps == max_steps and core.is_inside())
  }

  spec report = Report { outputs, steps: max_steps, ending: :out_of_steps }
  claim report.is_right(code.origin.blocks, core.arrays, max_steps)

  prove every count: Count {
    if shows(core, run(code.origin.blocks, core.arrays, count.blocks)) {
      report.is_right(code.origin.blocks, core.arrays, max_steps)
    }
  } by {
    run_is_timed(code.origin.blocks, core.arrays, count.blocks)
  }
}

pub proof fn outputs_have_steps(code: Code, core: Core) {
  require code.is_seen(core)
  claim core.output_steps.size == core.outputs.size

  prove every count: Count { is_timed(run(code.origin.blocks, core.arrays, count.blocks)) } by {
    run_is_timed(code.origin.blocks, core.arrays, count.blocks)
  }
}
