// A long calculation mostly waits for each result to go to the frame and come back. So an op that
// reads one of the last two results is changed to take it from the processor's register.

import ./code { Op, Slot }
import ./op_meaning { Core, action_of, ends_trace, has_result, is_forwarded, starts_trace }

// Returns the op that does this one's work, where `last` is the slot that has the latest result,
// and `prior` has the one before.
//
// Swapping the operands of a sum or a product can't change its bits, since all NaNs count as one.
pub inline fn forward(op: Op, last: Slot?, prior: Slot?) -> Op {
  claim is_forwarded(op) or (acts_as(result, op) and is_fed(result, Recent { last, prior }))

  Op { a, b, c, .. } = op
  match op.kind {
    :sqrt if a == last => Op { ..op, kind: :sqrt_last_a }
    :add if a == last => Op { ..op, kind: :add_last_a }
    :add if b == last => Op { ..op, kind: :add_last_a, a: b, b: a }
    :subtract if a == last => Op { ..op, kind: :subtract_last_a }
    :subtract if b == last => Op { ..op, kind: :subtract_last_b }
    :multiply if a == last => Op { ..op, kind: :multiply_last_a }
    :multiply if b == last => Op { ..op, kind: :multiply_last_a, a: b, b: a }
    :divide if b == last => Op { ..op, kind: :divide_last_b }
    :divide if b == prior => Op { ..op, kind: :divide_prior_b }
    :divide if a == last => Op { ..op, kind: :divide_last_a }
    :add_product if c == last => Op { ..op, kind: :add_product_last_c }
    :add_product if b == last => Op { ..op, kind: :add_product_last_c, b: c, c: b }
    :add_product if c == prior => Op { ..op, kind: :add_product_prior_c }
    :add_product if a == last => Op { ..op, kind: :add_product_last_a }
    :subtract_product if c == last => Op { ..op, kind: :subtract_product_last_c }
    :subtract_product if b == last => Op { ..op, kind: :subtract_product_last_c, b: c, c: b }
    :subtract_product if c == prior => Op { ..op, kind: :subtract_product_prior_c }
    :subtract_product if a == last => Op { ..op, kind: :subtract_product_last_a }
    :difference_of_products if a == last and b == last => Op {
      ..op,
      kind: :difference_of_products_last_a_b,
    }
    else => op
  }
}

// The claims above are written in terms of these definitions.

// The slots that have the latest two results.
pub spec data Recent { last: Slot? = none, prior: Slot? = none }

pub spec fn recent_after(ops: [Op]) -> Recent {
  op = ops.last() else return Recent {}
  before = recent_after(ops[..ops.size - 1])
  if ends_trace(op) { return Recent {} }
  if not has_result(op) or op.kind is :stash { return before }
  Recent { last: op.to, prior: if before.last == op.to { none } else { before.last } }
}

// Whether each operand that the op takes from a recent result is in that result's slot.
pub spec fn is_fed(op: Op, recent: Recent) -> Bool {
  match op.kind {
    :sqrt_last_a | :add_last_a | :subtract_last_a | :multiply_last_a | :divide_last_a
      | :add_product_last_a | :subtract_product_last_a => recent.last == op.a
    :subtract_last_b | :divide_last_b => recent.last == op.b
    :add_product_last_c | :subtract_product_last_c => recent.last == op.c
    :difference_of_products_last_a_b => recent.last == op.a and recent.last == op.b
    :divide_prior_b => recent.prior == op.b
    :add_product_prior_c | :subtract_product_prior_c => recent.prior == op.c
    else => true
  }
}

pub spec fn are_fed(ops: [Op]) -> Bool {
  every at, op in ops { is_fed(op, recent_after(ops[..at])) }
}

// Whether the new op is this one, or computes the same into the same slot.
pub spec fn acts_as(new: Op, op: Op) -> Bool {
  new == op
    or (is_forwarded(new)
      and has_result(op)
      and op.kind is not :fetch | :stash
      and new.to == op.to
      and new.steps == op.steps
      and every core: Core { identical(action_on(core, new), action_on(core, op)) })
}

spec fn action_on(core: Core, op: Op) -> op_meaning.Action {
  action_of(
    op,
    core.at(op.a),
    core.at(op.b),
    core.at(op.c),
    core.at(op.d),
    core.arrays,
    core.trap_codes,
  )
}

// No result is forwarded from one trace to the next.
pub proof fn trace_is_fed(ops: [Op], address: Int) {
  require are_fed(ops), starts_trace(ops, address)
  claim are_fed(ops[address..])

  prove every at in 0..ops.size - address {
    recent_after(ops[address..][..at]) == recent_after(ops[..address + at])
  }
}
