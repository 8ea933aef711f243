// Turns the traces' ops into code that can be run.

import ./code { Op, Slot }
import ./forwarding { Recent, acts_as, are_fed, forward, recent_after }
import ./meaning { Place }
import ./op_meaning { Core, is_forwarded, is_test }

// Points each op that leaves its trace at its target, and forwards the results within each trace.
internal fn link(edit ops: [Op], addresses: [u32]) {
  proved require every op in ops { not is_forwarded(op) }
  claim are_linked(ops, old ops, addresses) and are_fed(ops)

  var last: Slot? = none, prior: Slot? = none
  for at, edit op in ops {
    invariant are_fed(ops[..at]) and Recent { last, prior } == recent_after(ops[..at])

    match op.kind {
      :leave_if_less | :leave_if_at_most | :leave_if_equal | :leave_unless_less
        | :leave_unless_at_most | :leave_unless_equal => op.detail = addresses[op.detail]
      :jump => {
        op.detail = addresses[op.detail]
        (last, prior) = (none, none)
      }
      :trap | :finish => (last, prior) = (none, none)
      :stash | :output => {}
      else => {
        op = forward(op, last, prior)
        prior = if last == op.to { none } else { last }
        last = op.to
      }
    }
  }
}

pub spec fn are_linked(linked: [Op], ops: [Op], addresses: [u32]) -> Bool {
  linked.size == ops.size and every at, op in ops { is_linked(linked[at], op, addresses) }
}

pub spec fn is_linked(linked: Op, op: Op, addresses: [u32]) -> Bool {
  if is_test(op) or op.kind is :jump {
    addresses.get(op.detail) is some(detail) and linked == Op { ..op, detail }
  } else {
    acts_as(linked, op)
  }
}

// The same run, with the address of the block that it has left for.
pub spec fn relocated(core: Core, addresses: [u32]) -> Core {
  if core.place is some(:block(at)) and addresses.get(at) is some(address) {
    Core { ..core, place: Place.block(address) }
  } else {
    core
  }
}

pub proof fn linking_is_faithful(core: Core, linked: [Op], ops: [Op], addresses: [u32]) {
  require core.is_inside(), are_linked(linked, ops, addresses)
  claim identical(core.after_ops(linked), relocated(core.after_ops(ops), addresses))

  if ops.is_empty() { return }
  last = ops.size - 1
  linking_is_faithful(core, linked[..last], ops[..last], addresses)
  if core.after_ops(ops[..last]).is_inside() {
    link_one(core.after_ops(ops[..last]), linked[last], ops[last], addresses)
  }
}

proof fn link_one(core: Core, linked: Op, op: Op, addresses: [u32]) {
  require core.is_inside(), is_linked(linked, op, addresses)
  claim identical(core.after(linked), relocated(core.after(op), addresses))
}
