// Why a trace's ops get to where the program's run gets. It's all proof.

import ./bytecode { Block, Branch, Exit, Register }
import ./code { Op }
import ./faithful { blocks_add_up }
import ./frame { Layout }
import ./meaning { Count, State, is_taken }
import ./op_meaning { Action, Core, ops_add_up, trap_code }
import ./translation {
  Operands, are_level, are_similar, does, has_read, have_met, suits, suits_below, translates,
}

// What's decided before any trace is compiled. `homes` says where each carried register is.
pub spec data Plan { blocks: List<Block>, heads: List<Size>, homes: List<Int> }

pub spec fn Plan.home_of(self, register: Register) -> Int { @homes.get(register.number) else 0 }

// What the ops from some point to the end of a trace rely on.
pub spec data Tail { layout: Layout, trap_codes: List<Int>, ops: List<Op> }

pub spec fn Plan.has_homes(self, layout: Layout) -> Bool {
  every register: Register { layout.home_of(register) == @home_of(register) }
}

// Whether the ops have ended as the program's run has, or have gone to the same head with the same
// values in the carried registers.
pub spec fn Plan.has_landed(self, core: Core, state: State) -> Bool {
  have_met(core, state)
    and if state.place is :block(at) {
      (any head in @heads { head == at }) and every register: Register {
        @home_of(register) == 0 or identical(core.at(@home_of(register)), state.value(register))
      }
    } else {
      true
    }
}

// Whether that's so now, or after some more of the program's blocks.
pub spec fn Plan.lands(self, core: Core, state: State) -> Bool {
  opaque
  any count: Count {
    count.blocks >= 0 and @has_landed(core, state.after_blocks(@blocks, count.blocks))
  }
}

pub spec fn Tail.suits(self, core: Core, state: State, steps: Int) -> Bool {
  suits(@layout, core, state, steps) and @trap_codes.is_prefix_of(core.trap_codes)
}

// Whether the tail goes on as the program does from this exit.
pub spec fn Plan.runs_exit(self, tail: Tail, exit: Exit, steps: Int) -> Bool {
  opaque
  every core: Core, state: State {
    if tail.suits(core, state, steps) { @lands(core.after_ops(tail.ops), state.after_exit(exit)) }
  }
}

// The same, from the start of a block.
pub spec fn Plan.runs_block(self, tail: Tail, position: Int, steps: Int) -> Bool {
  opaque
  0 <= position < @blocks.size and every core: Core, state: State {
    if tail.suits(core, state, steps) and state.is_at(position) {
      @lands(core.after_ops(tail.ops), state.next(@blocks))
    }
  }
}

proof fn land_later(plan: Plan, core: Core, state: State) {
  require plan.lands(core, state.next(plan.blocks))
  claim plan.lands(core, state)

  prove every count: Count {
    if count.blocks >= 0
        and plan.has_landed(core, state.next(plan.blocks).after_blocks(plan.blocks, count.blocks)) {
      plan.lands(core, state)
    }
  } by {
    blocks_add_up(state, plan.blocks, 1, count.blocks)
  }
}

// Ops that have left their trace ignore any that come after them.
proof fn leave(plan: Plan, core: Core, first: [Op], rest: [Op], state: State) {
  require plan.has_landed(core.after_ops(first), state)
  claim plan.lands(core.after_ops(first + rest), state)

  ops_add_up(core, first, rest)
}

// Whether the op does just what the exit does, to leave the trace after this many steps.
pub spec fn is_op_for(
  exit: Exit,
  op: Op,
  operands: Operands,
  trap_codes: [Int],
  steps: Int,
) -> Bool {
  op.steps == steps + 1 and match exit {
    :jump(target) => op.kind is :jump and op.detail == target
    :trap(code, detail) =>
      op.kind is :trap and trap_codes.get(op.detail) == code and identical(operands.a, some(detail))
    :finish => op.kind is :finish
    :branch(_) => false
  }
}

pub proof fn end_trace(
  plan: Plan,
  tail: Tail,
  ops: [Op],
  rest: [Op],
  exit: Exit,
  op: Op,
  operands: Operands,
  steps: Int,
) {
  require plan.has_homes(tail.layout),
    tail.ops == ops + rest,
    does(tail.layout, ops, op, 0, operands)
  require is_op_for(exit, op, operands, tail.trap_codes, steps),
    if exit is :jump(target) { plan.heads.has(target) } else { true }
  claim plan.runs_exit(tail, exit, steps)

  prove every core: Core, state: State {
    if tail.suits(core, state, steps) {
      plan.lands(core.after_ops(tail.ops), state.after_exit(exit))
    }
  } by {
    action = operands.action(op, state, core.trap_codes)
    prove are_similar(core.after_ops(ops), core.perform(action, 0, op.steps))

    leave(plan, core, ops, rest, state.after_exit(exit))
  }
}

pub proof fn fall_through(plan: Plan, tail: Tail, target: Size, steps: Int) {
  require plan.runs_block(tail, target, steps + 1)
  claim plan.runs_exit(tail, :jump(target), steps)

  prove every core: Core, state: State {
    if tail.suits(core, state, steps) {
      plan.lands(core.after_ops(tail.ops), state.after_exit(:jump(target)))
    }
  } by {
    there = state.after_exit(:jump(target))

    land_later(plan, core.after_ops(tail.ops), there)
  }
}

// Whether the op leaves the trace just when the branch takes the side that doesn't stay.
pub spec fn is_test_for(branch: Branch, stays_if_taken: Bool, op: Op, operands: Operands) -> Bool {
  every core: Core, state: State {
    identical(
      operands.action(op, state, core.trap_codes),
      if is_taken(branch, state.registers) == stays_if_taken {
        Action.nothing
      } else {
        Action.go(:block(if stays_if_taken { branch.no } else { branch.yes }))
      },
    )
  }
}

pub proof fn test_branch(
  plan: Plan,
  tail: Tail,
  ops: [Op],
  below: Tail,
  branch: Branch,
  stays_if_taken: Bool,
  op: Op,
  operands: Operands,
  steps: Int,
) {
  spec staying = Exit.jump(if stays_if_taken { branch.yes } else { branch.no })

  require plan.has_homes(tail.layout),
    tail.ops == ops + below.ops,
    tail.trap_codes == below.trap_codes
  require does(tail.layout, ops, op, 0, operands), has_read(tail.layout, operands, below.layout)
  require is_test_for(branch, stays_if_taken, op, operands), op.steps == steps + 1
  require plan.heads.has(if stays_if_taken { branch.no } else { branch.yes }),
    plan.runs_exit(below, staying, steps)

  claim plan.runs_exit(tail, :branch(branch), steps)

  prove every core: Core, state: State {
    if tail.suits(core, state, steps) {
      plan.lands(core.after_ops(tail.ops), state.after_exit(:branch(branch)))
    }
  } by {
    action = operands.action(op, state, core.trap_codes)
    prove are_similar(core.after_ops(ops), core.perform(action, 0, op.steps))

    if is_taken(branch, state.registers) == stays_if_taken {
      prove action is :nothing
        and identical(state.after_exit(:branch(branch)), state.after_exit(staying))
      suits_below(tail.layout, operands, below.layout, core, core.after_ops(ops), state, steps)
      ops_add_up(core, ops, below.ops)
    } else {
      leave(plan, core, ops, below.ops, state.after_exit(:branch(branch)))
    }
  }
}

pub proof fn start_block(
  plan: Plan,
  tail: Tail,
  ops: [Op],
  below: Tail,
  position: Size,
  steps: Int,
) {
  require position < plan.blocks.size,
    tail.ops == ops + below.ops,
    below.trap_codes.is_prefix_of(tail.trap_codes)

  spec block = plan.blocks[position]

  require translates(tail.layout, ops, block.instructions, below.layout, steps)
  require plan.runs_exit(below, block.exit, steps + block.instructions.size)

  claim plan.runs_block(tail, position, steps)
    and translation.needs_only(tail.layout, block.instructions, below.layout)

  prove every core: Core, state: State {
    if tail.suits(core, state, steps) and state.is_at(position) {
      plan.lands(core.after_ops(tail.ops), state.next(plan.blocks))
    }
  } by {
    (done, after) = (core.after_ops(ops), state.after_all(block.instructions))
    if after.is_running() {
      ops_add_up(core, ops, below.ops)
      prove below.suits(done, after, steps + block.instructions.size)
    } else {
      leave(plan, core, ops, below.ops, after)
    }
  }
}

// Whether only the carried registers have locations, as is so between traces.
pub spec fn Plan.is_at_rest(self, layout: Layout) -> Bool {
  @has_homes(layout)
    and every register: Register { layout.location_of(register) == layout.home_of(register) }
}

// A trace stays right when others are compiled after it.
pub proof fn keep_trace(plan: Plan, tail: Tail, later: Tail, head: Size) {
  require plan.runs_block(tail, head, 0),
    plan.is_at_rest(tail.layout),
    plan.is_at_rest(later.layout)
  require later.layout.extends(tail.layout),
    tail.trap_codes.is_prefix_of(later.trap_codes),
    tail.ops.is_prefix_of(later.ops)
  claim plan.runs_block(later, head, 0)

  unfold plan.runs_block(tail, head, 0)
  prove every core: Core, state: State {
    if later.suits(core, state, 0) and state.is_at(head) {
      plan.lands(core.after_ops(later.ops), state.next(plan.blocks))
    }
  } by {
    ops_add_up(core, tail.ops, later.ops[tail.ops.size..])
  }
}
