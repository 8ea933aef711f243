// Why the ops for some instructions do what those instructions do. It's all proof.

import ./bytecode { Binary, Expression, Instruction, Operand, Register }
import ./code { Location, Op, near_size }
import ./faithful { code_adds_up }
import ./frame { Layout, Spot, scratch_size }
import ./meaning { State, value_of }
import ./op_meaning { Action, Core, action_of, arity_of, ops_add_up }
import ./usage { any_writes, is_named, reads_first, usage_adds_up }

// Whether a run of ops is in step with a run of the program, this many steps into a trace.
pub spec fn suits(layout: Layout, core: Core, state: State, steps: Int) -> Bool {
  core.is_inside()
    and state.is_running()
    and identical(core.arrays, state.arrays)
    and have_same_outputs(core, state)
    and state.steps == core.steps + steps
    and has_constants(layout, core)
    and every register: Register {
      layout.location_of(register) == 0
        or identical(core.at(layout.location_of(register)), state.value(register))
    }
}

pub spec fn has_constants(layout: Layout, core: Core) -> Bool {
  every location: Location {
    if layout.constant_at(location) is some(value) { identical(core.at(location), value) }
  }
}

pub spec fn have_same_outputs(core: Core, state: State) -> Bool {
  identical(core.outputs, state.outputs) and core.output_steps == state.output_steps
}

// Whether the ops have left their trace for the place where the program's run is.
pub spec fn have_met(core: Core, state: State) -> Bool {
  identical(core.place, some(state.place))
    and have_same_outputs(core, state)
    and core.steps == state.steps
}

// Whether the ops do the code's work, given the layouts above and below it.
pub spec fn translates(
  top: Layout,
  ops: [Op],
  code: [Instruction],
  bottom: Layout,
  steps: Int,
) -> Bool {
  opaque
  needs_only(top, code, bottom) and every core: Core, state: State {
    if suits(top, core, state, steps) {
      are_level(bottom, core.after_ops(ops), state.after_all(code), steps + code.size)
    }
  }
}

pub spec fn are_level(layout: Layout, core: Core, state: State, steps: Int) -> Bool {
  if state.is_running() { suits(layout, core, state, steps) } else { have_met(core, state) }
}

// Whether each register that has a location above the code is carried, or has its value read.
pub spec fn needs_only(top: Layout, code: [Instruction], bottom: Layout) -> Bool {
  every register: Register {
    top.location_of(register) == 0
      or top.home_of(register) != 0
      or reads_first(code, register)
      or (bottom.location_of(register) != 0 and not any_writes(code, register))
  }
}

pub proof fn translate_more(
  top: Layout,
  first_ops: [Op],
  first: [Instruction],
  middle: Layout,
  ops: [Op],
  code: [Instruction],
  bottom: Layout,
  steps: Int,
) {
  require translates(top, first_ops, first, middle, steps),
    translates(middle, ops, code, bottom, steps + first.size)
  require top.extends(middle)
  claim translates(top, first_ops + ops, first + code, bottom, steps)

  prove every register: Register {
    any_writes(first + code, register)
        == (any_writes(first, register) or any_writes(code, register))
      and reads_first(first + code, register)
        == (reads_first(first, register)
          or (reads_first(code, register) and not any_writes(first, register)))
  } by {
    usage_adds_up(first, code, register)
  }

  prove every core: Core, state: State {
    if suits(top, core, state, steps) {
      are_level(
        bottom,
        core.after_ops(first_ops + ops),
        state.after_all(first + code),
        steps + first.size + code.size,
      )
    }
  } by {
    ops_add_up(core, first_ops, ops)
    code_adds_up(state, first, code)
  }
}

// One op

// Whether two runs of ops differ at most in their scratch slots.
pub spec fn are_similar(a: Core, b: Core) -> Bool {
  identical(a, Core { ..b, frame: a.frame }) and every location: Location {
    location < scratch_size or identical(a.at(location), b.at(location))
  }
}

spec fn value_at(core: Core, spot: Spot) -> F64 {
  match spot {
    :at(location) => core.at(location)
    :constant(value) => value
  }
}

// Whether the ops do what this one would, if its slots could be any spots.
pub spec fn carries_out(ops: [Op], op: Op, to: Int, a: Spot, b: Spot, c: Spot, d: Spot) -> Bool {
  opaque
  every core: Core {
    if core.is_inside() {
      action = action_of(
        op,
        value_at(core, a),
        value_at(core, b),
        value_at(core, c),
        value_at(core, d),
        core.arrays,
        core.trap_codes,
      )
      are_similar(core.after_ops(ops), core.perform(action, to, op.steps))
    }
  }
}

spec fn is_scratch(spot: Spot) -> Bool { spot is :at(location) and location < scratch_size }

// Whether none of the spots that the op reads is a scratch slot.
pub spec fn avoids_scratch(op: Op, a: Spot, b: Spot, c: Spot, d: Spot) -> Bool {
  op.kind is not :fetch | :stash
    and (arity_of(op) < 1 or not is_scratch(a))
    and (arity_of(op) < 2 or not is_scratch(b))
    and (arity_of(op) < 3 or not is_scratch(c))
    and (arity_of(op) < 4 or not is_scratch(d))
}

pub spec fn is_same_op(a: Op, b: Op) -> Bool {
  a.kind == b.kind and a.detail == b.detail and a.steps == b.steps
}

proof fn actions_alike(
  x: Op,
  y: Op,
  first: [F64],
  second: [F64],
  arrays: [List<F64>],
  trap_codes: [Int],
) {
  require is_same_op(x, y), first.size == 4, second.size == 4
  require every at in 0..arity_of(x) { identical(first[at], second[at]) }
  claim identical(
    action_of(x, first[0], first[1], first[2], first[3], arrays, trap_codes),
    action_of(y, second[0], second[1], second[2], second[3], arrays, trap_codes),
  )
}

// Whether the ops copy each of these spots that isn't a slot to the scratch slot of its position.
pub spec fn fetches(ops: [Op], spots: [Spot]) -> Bool {
  opaque
  every core: Core {
    if core.is_inside() { has_fetched(core.after_ops(ops), core, spots) }
  }
}

spec fn has_fetched(after: Core, before: Core, spots: [Spot]) -> Bool {
  are_similar(after, before) and every at, spot in spots {
    spot.slot() is not none or identical(after.at(at), value_at(before, spot))
  }
}

pub proof fn add_fetch(op: Op, spot: Spot, ops: [Op], spots: [Spot]) {
  require fetches(ops, spots), op.to == spots.size, op.to < scratch_size
  require match spot {
    :at(location) => op.kind is :fetch and op.detail == location and location >= near_size
    :constant(value) => op.kind is :constant and identical(op.number(), value)
  }

  require keeps_slots_from(ops, op.to)
  claim fetches([op] + ops, spots + [spot])

  prove every core: Core {
    if core.is_inside() {
      has_fetched(core.after_ops([op] + ops), core, spots + [spot])
    }
  } by {
    ops_add_up(core, [op], ops)
    fetched = core.after(op)
    prove identical(core.after_ops([op]), fetched)
    prove identical(fetched, core.with_value(op.to, value_at(core, spot)))

    prove fetched.is_inside()
    slot_stays(fetched, ops, op.to)
  }
}

pub spec fn keeps_slots_from(ops: [Op], slot: Int) -> Bool {
  every op in ops { op.kind is :fetch | :constant and op.to < slot }
}

proof fn slot_stays(core: Core, ops: [Op], slot: Int) {
  require keeps_slots_from(ops, slot)
  claim identical(core.after_ops(ops).at(slot), core.at(slot))

  if not ops.is_empty() { slot_stays(core, ops[..ops.size - 1], slot) }
}

spec fn slot_for(spot: Spot, scratch: Int) -> Int {
  if spot.slot() is some(slot) { slot } else { scratch }
}

pub proof fn far_op(
  before: [Op],
  near: Op,
  after: [Op],
  op: Op,
  to: Location,
  a: Spot,
  b: Spot,
  c: Spot,
  d: Spot,
) {
  require fetches(before, [a, b, c, d]),
    is_same_op(near, op),
    avoids_scratch(op, a, b, c, d),
    near.to == slot_for(:at(to), 0)
  require near.a == slot_for(a, 0),
    near.b == slot_for(b, 1),
    near.c == slot_for(c, 2),
    near.d == slot_for(d, 3)
  require after == if to < near_size { [] } else { [Op { kind: :stash, a: 0, detail: to }] }
  require to < near_size or op_meaning.has_result(op)
  claim carries_out(before + [near] + after, op, to, a, b, c, d)

  prove every core: Core {
    if core.is_inside() {
      action = action_of(
        op,
        value_at(core, a),
        value_at(core, b),
        value_at(core, c),
        value_at(core, d),
        core.arrays,
        core.trap_codes,
      )
      are_similar(core.after_ops(before + [near] + after), core.perform(action, to, op.steps))
    }
  } by {
    action = action_of(
      op,
      value_at(core, a),
      value_at(core, b),
      value_at(core, c),
      value_at(core, d),
      core.arrays,
      core.trap_codes,
    )
    ready = core.after_ops(before)
    spots = [a, b, c, d]
    prove has_fetched(ready, core, spots)

    actions_alike(
      near,
      op,
      [ready.at(near.a), ready.at(near.b), ready.at(near.c), ready.at(near.d)],
      [value_at(core, a), value_at(core, b), value_at(core, c), value_at(core, d)],
      core.arrays,
      core.trap_codes,
    )
    done = ready.perform(action, near.to, op.steps)
    prove identical(core.after_ops(before + [near]), done)
    if to >= near_size {
      prove action is :put(_) | :go(_)
      prove identical(core.after_ops(before + [near] + after), done.after(after[0]))
      prove not done.is_inside() or identical(done.after(after[0]), done.with_value(to, done.at(0)))
    }
  }
}

// What an op reads, as the program names it.
pub spec data Operands {
  a: Operand? = none,
  b: Operand? = none,
  c: Operand? = none,
  d: Operand? = none,
}

pub spec fn Operands.suit(self, op: Op) -> Bool {
  op.kind is not :fetch | :stash
    and not op_meaning.is_forwarded(op)
    and (@a is none) == (arity_of(op) < 1)
    and (@b is none) == (arity_of(op) < 2)
    and (@c is none) == (arity_of(op) < 3)
    and (@d is none) == (arity_of(op) < 4)
}

pub spec fn Operands.name(self, register: Register) -> Bool {
  names(@a, register) or names(@b, register) or names(@c, register) or names(@d, register)
}

pub spec fn names(operand: Operand?, register: Register) -> Bool {
  operand is some(x) and is_named(x, register)
}

spec fn value_in(state: State, operand: Operand?) -> F64 {
  if operand is some(x) { value_of(x, state.registers) } else { 0.0 }
}

pub spec fn Operands.action(self, op: Op, state: State, trap_codes: [Int]) -> Action {
  action_of(
    op,
    value_in(state, @a),
    value_in(state, @b),
    value_in(state, @c),
    value_in(state, @d),
    state.arrays,
    trap_codes,
  )
}

// Whether the ops do what this one would on the program's own values.
pub spec fn does(layout: Layout, ops: [Op], op: Op, to: Int, operands: Operands) -> Bool {
  opaque
  every core: Core, state: State {
    if suits(layout, core, state, state.steps - core.steps) {
      are_similar(
        core.after_ops(ops),
        core.perform(operands.action(op, state, core.trap_codes), to, op.steps),
      )
    }
  }
}

// Whether only the operands have been given locations.
pub spec fn has_read(top: Layout, operands: Operands, bottom: Layout) -> Bool {
  top.extends(bottom) and every register: Register {
    top.location_of(register) == bottom.location_of(register)
      or (operands.name(register) and bottom.location_of(register) == 0)
  }
}

pub spec fn is_found(layout: Layout, spot: Spot, operand: Operand?) -> Bool {
  if operand is some(x) { layout.has_at(spot, x) } else { true }
}

pub proof fn find_operands(
  layout: Layout,
  ops: [Op],
  op: Op,
  to: Int,
  operands: Operands,
  a: Spot,
  b: Spot,
  c: Spot,
  d: Spot,
) {
  require carries_out(ops, op, to, a, b, c, d), operands.suit(op)
  require is_found(layout, a, operands.a),
    is_found(layout, b, operands.b),
    is_found(layout, c, operands.c),
    is_found(layout, d, operands.d)
  claim does(layout, ops, op, to, operands)

  prove every core: Core, state: State {
    if suits(layout, core, state, state.steps - core.steps) {
      are_similar(
        core.after_ops(ops),
        core.perform(operands.action(op, state, core.trap_codes), to, op.steps),
      )
    }
  } by {
    actions_alike(
      op,
      op,
      [value_at(core, a), value_at(core, b), value_at(core, c), value_at(core, d)],
      [
        value_in(state, operands.a),
        value_in(state, operands.b),
        value_in(state, operands.c),
        value_in(state, operands.d),
      ],
      core.arrays,
      core.trap_codes,
    )
  }
}

// A layout has all that the one below it has, if only reads come between them.
pub proof fn suits_below(
  top: Layout,
  operands: Operands,
  bottom: Layout,
  core: Core,
  after: Core,
  state: State,
  steps: Int,
) {
  require has_read(top, operands, bottom), suits(top, core, state, steps), are_similar(after, core)
  claim suits(bottom, after, state, steps)
}

// Instructions

pub proof fn translate_output(
  top: Layout,
  ops: [Op],
  op: Op,
  x: Operand,
  bottom: Layout,
  steps: Int,
) {
  require op.kind is :output,
    op.steps == steps + 1,
    does(top, ops, op, 0, Operands { a: x }),
    has_read(top, Operands { a: x }, bottom)
  claim translates(top, ops, [:output(x)], bottom, steps)

  instruction = Instruction.output(x)
  prove every core: Core, state: State {
    if suits(top, core, state, steps) {
      are_level(bottom, core.after_ops(ops), state.after_all([instruction]), steps + 1)
    }
  }
}

// Whether the register has given its location back, unless it's carried.
pub spec fn has_written(top: Layout, register: Register, bottom: Layout) -> Bool {
  top.extends(bottom) and every other: Register {
    top.location_of(other)
      == if other == register { top.home_of(other) } else { bottom.location_of(other) }
  }
}

// Instructions that one op is to stand for, the register that the last one writes, and the steps
// that the trace has taken before them.
pub spec data Job { code: List<Instruction>, register: Register, steps: Int }

// Whether the op has the job's result or fault, and nothing below reads the job's other results.
pub spec fn Job.is_done_by(self, op: Op, operands: Operands, layout: Layout) -> Bool {
  opaque
  any_writes(@code, @register)
    and (every register: Register { not operands.name(register) or reads_first(@code, register) })
    and (every register: Register {
      not any_writes(@code, register) or register == @register or layout.location_of(register) == 0
    })
    and every core: Core, state: State {
      not state.is_running() or @has_effect(op, operands.action(op, state, core.trap_codes), state)
    }
}

spec fn Job.has_effect(self, op: Op, action: Action, state: State) -> Bool {
  after = state.after_all(@code)
  identical(after.outputs, state.outputs)
    and after.output_steps == state.output_steps
    and after.steps == state.steps + @code.size
    and match action {
      :put(value) => after.is_running() and identical(after.value(@register), value)
      :go(place) =>
        not after.is_running() and identical(after.place, place) and op.steps == @steps + @code.size
      else => false
    }
}

// Whether the ops do the job, and put its result at `to`.
pub spec fn Job.is_compiled(self, top: Layout, ops: [Op], to: Int, bottom: Layout) -> Bool {
  opaque
  top.extends(bottom)
    and any_writes(@code, @register)
    and (every register: Register {
      top.location_of(register) == bottom.location_of(register)
        or (reads_first(@code, register) and bottom.location_of(register) == 0)
    })
    and (every register: Register {
      not any_writes(@code, register) or register == @register or bottom.location_of(register) == 0
    })
    and every core: Core, state: State {
      not suits(top, core, state, @steps)
        or @has_result(core, core.after_ops(ops), state.after_all(@code), to)
    }
}

spec fn Job.has_result(self, before: Core, core: Core, state: State, to: Int) -> Bool {
  if not state.is_running() { return have_met(core, state) }
  are_similar(core, before.with_value(to, state.value(@register)))
    and have_same_outputs(core, state)
    and state.steps == core.steps + @steps + @code.size
}

// The location that a result goes to is free above it, so the job's operands may be there too.
pub proof fn translate_job(job: Job, top: Layout, ops: [Op], middle: Layout, bottom: Layout) {
  require has_written(middle, job.register, bottom),
    job.is_compiled(top, ops, bottom.location_of(job.register), middle)
  claim translates(top, ops, job.code, bottom, job.steps) and top.extends(bottom)

  to = bottom.location_of(job.register)
  prove every core: Core, state: State {
    if suits(top, core, state, job.steps) {
      are_level(bottom, core.after_ops(ops), state.after_all(job.code), job.steps + job.code.size)
    }
  } by {
    (done, after) = (core.after_ops(ops), state.after_all(job.code))
    prove job.has_result(core, done, after, to)
    if after.is_running() {
      prove every register: Register {
        bottom.location_of(register) == 0
          or identical(done.at(bottom.location_of(register)), after.value(register))
      } by {
        unwritten_stays(state, job.code, register)
      }
    }
  }
}

proof fn unwritten_stays(state: State, code: [Instruction], register: Register) {
  claim any_writes(code, register)
    or identical(state.after_all(code).value(register), state.value(register))

  if not code.is_empty() { unwritten_stays(state, code[..code.size - 1], register) }
}

// Whether the op is the plain one for this expression.
pub spec fn is_op_for(expression: Expression, op: Op, operands: Operands, steps: Int) -> Bool {
  match expression {
    :unary(operation, x) => identical(operands, Operands { a: x })
      and op.steps == steps
      and match operation {
        :move => op.kind is :move
        :negate => op.kind is :negate
        :abs => op.kind is :abs
        :floor => op.kind is :floor
        :sqrt => op.kind is :sqrt
      }
    :binary(operation, x, y) => identical(operands, Operands { a: x, b: y }) and match operation {
      :add => op.kind is :add
      :subtract => op.kind is :subtract
      :multiply => op.kind is :multiply
      :divide => op.kind is :divide and op.steps == steps
      :min => op.kind is :min
      :max => op.kind is :max
    }
    :load(array, x) => identical(operands, Operands { a: x })
      and op.kind is :load
      and op.detail == array.number
      and op.steps == steps
    :size(array) =>
      identical(operands, Operands {}) and op.kind is :size and op.detail == array.number
  }
}

pub spec fn Job.is_for(self, earlier: [Instruction], expression: Expression) -> Bool {
  identical(@code, earlier + [:assign(@register, expression)])
}

pub proof fn plain_job(
  job: Job,
  expression: Expression,
  op: Op,
  operands: Operands,
  layout: Layout,
) {
  require job.is_for([], expression), is_op_for(expression, op, operands, job.steps + 1)
  claim job.is_done_by(op, operands, layout)

  instruction = Instruction.assign(job.register, expression)
  prove every core: Core, state: State {
    if state.is_running() {
      job.has_effect(op, operands.action(op, state, core.trap_codes), state)
    }
  } by {
    prove identical(state.after_all(job.code), state.after(instruction))
  }
}

// A sum or a difference of a product and another operand.
pub proof fn one_product(
  job: Job,
  product: Register,
  p: Operand,
  q: Operand,
  operation: Binary,
  x: Operand,
  y: Operand,
  op: Op,
  layout: Layout,
) {
  require job.is_for([:assign(product, :binary(:multiply, p, q))], :binary(operation, x, y))
  require layout.location_of(product) == 0,
    is_named(x, product) != is_named(y, product),
    operation is :add | :subtract
  require if operation is :add {
    op.kind is :add_product
  } else if is_named(y, product) {
    op.kind is :subtract_product
  } else {
    op.kind is :product_minus
  }

  spec operands = Operands { a: if is_named(y, product) { x } else { y }, b: p, c: q }
  claim job.is_done_by(op, operands, layout)

  (first, last) = (job.code[0], job.code[1])
  prove every core: Core, state: State {
    if state.is_running() {
      job.has_effect(op, operands.action(op, state, core.trap_codes), state)
    }
  } by {
    (made, other) = (state.after(first).value(product), value_in(state, operands.a))
    op_meaning.operands_commute(made, other)
  }
}

// A sum or a difference of two products.
pub proof fn two_products(
  job: Job,
  left: Register,
  right: Register,
  operands: Operands,
  operation: Binary,
  op: Op,
  layout: Layout,
) {
  require operands.a is some(m)
    and operands.b is some(n)
    and operands.c is some(p)
    and operands.d is some(q)
    and not is_named(p, left)
    and not is_named(q, left)
    and job.is_for(
      [:assign(left, :binary(:multiply, m, n)), :assign(right, :binary(:multiply, p, q))],
      :binary(operation, :register(left), :register(right)),
    )
  require layout.location_of(left) == 0,
    layout.location_of(right) == 0,
    left != right,
    operation is :add | :subtract
  require if operation is :add {
    op.kind is :sum_of_products
  } else {
    op.kind is :difference_of_products
  }

  claim job.is_done_by(op, operands, layout)

  (first, second, last) = (job.code[0], job.code[1], job.code[2])
  prove every core: Core, state: State {
    if state.is_running() {
      job.has_effect(op, operands.action(op, state, core.trap_codes), state)
    }
  } by {
    prove identical(state.after_all(job.code), state.after(first).after(second).after(last))
    if operands.a is some(m)
        and operands.b is some(n)
        and operands.c is some(p)
        and operands.d is some(q) {
      assign_product(state, left, m, n)
      assign_product(state.after(first), right, p, q)
    }
  }
}

proof fn assign_product(state: State, to: Register, x: Operand, y: Operand) {
  require state.is_running()

  spec product = value_of(x, state.registers) * value_of(y, state.registers)
  claim identical(state.after(:assign(to, :binary(:multiply, x, y))), State {
    ..state,
    steps: state.steps + 1,
    registers: state.registers.with_entry(to, product),
  })
}
