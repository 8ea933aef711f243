// What a Machine's ops mean, for claims to be stated in. Every op reads its operands from the frame
// here, whether or not it's one that's forwarded.

import ./bytecode { ArrayId }
import ./code { Op }
import ./meaning { Place, item_at, items_of }

// A run of ops, part of the way through a trace. `place` says where it went when it left, and until
// then `steps` is the count at the trace's top.
pub spec data Core {
  arrays: List<List<F64>>,
  trap_codes: List<Int>,
  frame: SpecMap<Int, F64>,
  outputs: List<F64>,
  output_steps: List<Int>,
  steps: Int,
  place: Place?,
}

pub spec type Action = nothing | put(F64) | output(F64) | go(Place)

pub spec fn Core.at(self, location: Int) -> F64 { @frame.get(location) else 0.0 }
pub spec fn Core.is_inside(self) -> Bool { @place is none }

// A proof's Ints have no limit, but a location does.
pub spec fn Core.with_value(self, location: Int, value: F64) -> Core {
  if 0 <= location <= u32.max_value() {
    Core { ..self, frame: @frame.with_entry(location, value) }
  } else {
    self
  }
}

pub spec fn Core.after_ops(self, ops: [Op]) -> Core {
  decreases ops.size
  claim identical(result.arrays, @arrays) and result.trap_codes == @trap_codes
  claim @is_inside() or identical(result, self)

  last = ops.last() else return self
  @after_ops(ops[..ops.size - 1]).after(last)
}

pub spec fn Core.after(self, op: Op) -> Core {
  if not @is_inside() { return self }
  action = action_of(op, @at(source_of(op)), @at(op.b), @at(op.c), @at(op.d), @arrays, @trap_codes)
  @perform(action, target_of(op), op.steps)
}

pub spec fn source_of(op: Op) -> Int {
  if op.kind is :fetch { Int(op.detail) } else { Int(op.a) }
}

pub spec fn target_of(op: Op) -> Int {
  if op.kind is :stash { Int(op.detail) } else { Int(op.to) }
}

pub spec fn Core.perform(self, action: Action, to: Int, steps_in_trace: Int) -> Core {
  steps = @steps + steps_in_trace
  match action {
    :nothing => self
    :put(value) => @with_value(to, value)
    :output(value) => Core {
      ..self,
      outputs: @outputs + [value],
      output_steps: @output_steps + [steps],
    }
    :go(place) => Core { ..self, steps, place }
  }
}

// What an op does, if these are the values of its operands.
pub spec fn action_of(
  op: Op,
  a: F64,
  b: F64,
  c: F64,
  d: F64,
  arrays: [List<F64>],
  trap_codes: [Int],
) -> Action {
  opaque

  (array, leave) = (ArrayId { number: op.detail }, Action.go(:block(op.detail)))
  match op.kind {
    :move | :fetch | :stash => :put(a)
    :constant => :put(op.number())
    :negate => :put(-a)
    :abs => :put(a.abs())
    :floor => :put(a.floor())
    :sqrt | :sqrt_last_a => if a < 0.0 { :go(:fault(:negative_root)) } else { :put(a.sqrt()) }
    :add | :add_last_a => :put(a + b)
    :subtract | :subtract_last_a | :subtract_last_b => :put(a - b)
    :multiply | :multiply_last_a => :put(a * b)
    :divide | :divide_last_a | :divide_last_b | :divide_prior_b => if b == 0.0 {
      :go(:fault(:division_by_zero))
    } else {
      :put(a / b)
    }
    :min => :put(min(a, b))
    :max => :put(max(a, b))
    :add_product | :add_product_last_a | :add_product_last_c | :add_product_prior_c =>
      :put(a + b * c)
    :subtract_product | :subtract_product_last_a | :subtract_product_last_c
      | :subtract_product_prior_c => :put(a - b * c)
    :product_minus => :put(b * c - a)
    :sum_of_products => :put(a * b + c * d)
    :difference_of_products | :difference_of_products_last_a_b => :put(a * b - c * d)
    :load => if item_at(items_of(op.detail, arrays), a) is some(item) {
      :put(item)
    } else {
      :go(:fault(:bad_index(array, a)))
    }
    :size => :put(F64(items_of(op.detail, arrays).size))
    :output => :output(a)
    :leave_if_less => if a < b { leave } else { :nothing }
    :leave_unless_less => if a < b { :nothing } else { leave }
    :leave_if_at_most => if a <= b { leave } else { :nothing }
    :leave_unless_at_most => if a <= b { :nothing } else { leave }
    :leave_if_equal => if a == b { leave } else { :nothing }
    :leave_unless_equal => if a == b { :nothing } else { leave }
    :jump => leave
    :trap => :go(:fault(:trap(trap_code(trap_codes, op.detail), a)))
    :finish => :go(:finished)
  }
}

// Code never names a trap code that it doesn't have, so the 0 is only for completeness.
pub spec fn trap_code(trap_codes: [Int], at: Int) -> Int {
  claim Int.min_value() <= result <= Int.max_value()

  if trap_codes.get(at) is some(code) and Int.min_value() <= code <= Int.max_value() {
    code
  } else {
    0
  }
}

// How many of a, b, c and d an op reads.
pub spec fn arity_of(op: Op) -> Int {
  match op.kind {
    :constant | :size | :jump | :finish => 0
    :move | :negate | :abs | :floor | :sqrt | :sqrt_last_a | :load | :fetch | :stash | :output
      | :trap => 1
    :add_product | :add_product_last_a | :add_product_last_c | :add_product_prior_c
      | :subtract_product | :subtract_product_last_a | :subtract_product_last_c
      | :subtract_product_prior_c | :product_minus => 3
    :sum_of_products | :difference_of_products | :difference_of_products_last_a_b => 4
    else => 2
  }
}

pub spec fn is_test(op: Op) -> Bool {
  op.kind is :leave_if_less | :leave_unless_less | :leave_if_at_most | :leave_unless_at_most
    | :leave_if_equal | :leave_unless_equal
}

pub spec fn ends_trace(op: Op) -> Bool { op.kind is :jump | :trap | :finish }

pub spec fn starts_trace(ops: [Op], address: Int) -> Bool {
  address == 0 or (ops.get(address - 1) is some(op) and ends_trace(op))
}

// Whether it puts a number in the frame, unless it faults.
pub spec fn has_result(op: Op) -> Bool { not (is_test(op) or ends_trace(op) or op.kind is :output) }

pub spec fn is_forwarded(op: Op) -> Bool {
  op.kind is :sqrt_last_a | :add_last_a | :subtract_last_a | :subtract_last_b | :multiply_last_a
    | :divide_last_a | :divide_last_b | :add_product_last_a | :add_product_last_c
    | :subtract_product_last_a | :subtract_product_last_c | :difference_of_products_last_a_b
    | :divide_prior_b | :add_product_prior_c | :subtract_product_prior_c
}

pub proof fn ops_add_up(core: Core, first: [Op], second: [Op]) {
  claim identical(core.after_ops(first).after_ops(second), core.after_ops(first + second))

  if not second.is_empty() { ops_add_up(core, first, second[..second.size - 1]) }
}

// Swapping the operands of a sum or a product can't change its bits, since all NaNs count as one.
pub proof fn operands_commute(x: F64, y: F64) {
  claim identical(x + y, y + x) and identical(x * y, y * x)
}

pub proof fn outputs_stay(core: Core, ops: [Op]) {
  spec end = core.after_ops(ops)
  claim core.outputs.is_prefix_of(end.outputs) and core.output_steps.is_prefix_of(end.output_steps)
  claim end.outputs.size - core.outputs.size == end.output_steps.size - core.output_steps.size

  if not ops.is_empty() { outputs_stay(core, ops[..ops.size - 1]) }
}
