// A long calculation mostly waits for each result to go to the frame and come back. So an op that
// reads one of the last two results is changed to take it from the processor's register.

import ./code { Op, Slot }

// Returns the op that does this one's work, where `last` is the slot that has the latest result,
// and `prior` has the one before.
//
// Swapping the operands of a sum or a product can't change its bits, since all NaNs count as one.
pub inline fn forward(op: Op, last: Slot?, prior: Slot?) -> Op {
  Op { a, b, c, .. } = op
  match op.kind {
    :sqrt if a == last => Op { ..op, kind: :sqrt_last_a }
    :add if a == last => Op { ..op, kind: :add_last_a }
    :add if b == last => Op { ..op, kind: :add_last_a, a: b, b: a }
    :subtract if a == last => Op { ..op, kind: :subtract_last_a }
    :subtract if b == last => Op { ..op, kind: :subtract_last_b }
    :multiply if a == last => Op { ..op, kind: :multiply_last_a }
    :multiply if b == last => Op { ..op, kind: :multiply_last_a, a: b, b: a }
    :divide if b == last => Op { ..op, kind: :divide_last_b }
    :divide if b == prior => Op { ..op, kind: :divide_prior_b }
    :divide if a == last => Op { ..op, kind: :divide_last_a }
    :add_product if c == last => Op { ..op, kind: :add_product_last_c }
    :add_product if b == last => Op { ..op, kind: :add_product_last_c, b: c, c: b }
    :add_product if c == prior => Op { ..op, kind: :add_product_prior_c }
    :add_product if a == last => Op { ..op, kind: :add_product_last_a }
    :subtract_product if c == last => Op { ..op, kind: :subtract_product_last_c }
    :subtract_product if b == last => Op { ..op, kind: :subtract_product_last_c, b: c, c: b }
    :subtract_product if c == prior => Op { ..op, kind: :subtract_product_prior_c }
    :subtract_product if a == last => Op { ..op, kind: :subtract_product_last_a }
    :difference_of_products if a == last and b == last => Op {
      ..op,
      kind: :difference_of_products_last_a_b,
    }
    else => op
  }
}
