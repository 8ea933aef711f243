// Carries out one run of a Machine's code.

import ./bytecode { ArrayId, Binary, Fault, Unary }
import ./code {
  Code, Op, are_arrays_of, at_top, code_is_harmless, constants_stay, follow_trace, has_followed,
  leave_trace, outputs_have_steps, near_size, report_end, report_limit, set_off,
}
import ./forwarding { Recent, are_fed, is_fed, recent_after }
import ./meaning { Place, arrays_for }
import ./op_meaning {
  Action, Core, action_of, ops_add_up, outputs_stay, source_of, target_of, trap_code,
}
import ./report { Report }

// The caller's limit stopped a run. That isn't one of the program's faults.
pub data OutOfSteps { max_steps: Int }

pub OutOfSteps is Shown {
  fn text(self) -> Text { "the program didn't finish within max_steps ({@max_steps})" }
}

pub type Ending = finished | fault(Fault) | out_of_steps

// Appends the run's answers to `outputs`, and returns how it ended and after how many steps.
//
// The limit is only tested where a run does something that can be seen. So it may compute a little
// past the limit, but nothing comes of that.
internal fn execute(
  code: Code,
  inputs: [[F64]],
  max_steps: Size,
  edit frame: [F64],
  edit outputs: List<F64>,
) -> (Ending, Int) {
  require frame.size >= near_size

  spec arrays = arrays_for(code.origin.sources, inputs)
  proved require code.is_compiled() and code.fits(frame) and code.takes(inputs.size)
  claim never panics
  claim terminates
  claim result.1 <= max_steps
  claim code.fits(frame) and (old outputs).is_prefix_of(outputs)
  claim Report { outputs: outputs[old outputs.size..], steps: result.1, ending: result.0 }.is_right(
    code.origin.blocks, arrays, max_steps,
  )

  proof code_is_harmless(code)
  for location in code.carried { frame[location] = 0.0 }

  spec var core = code.core_for(frame, arrays)
  proof set_off(code, frame, arrays)

  // Each trace takes at least one step.
  var start = 0, steps = 0
  for traces in 0..max_steps {
    invariant code.is_on_course(core, start)
      and identical(core.arrays, arrays)
      and traces <= steps <= max_steps
    invariant code.fits(frame)
      and is_mirrored(core, frame, old outputs, outputs)
      and core.steps == steps

    proof {
      at_top(code, core, start)
      follow_trace(code, core, start)
    }

    spec (top, address) = (core, start)
    (op, count) = run_trace(
      code,
      code.ops[start..],
      inputs,
      max_steps - steps,
      edit frame,
      edit outputs,
      proof_only(core),
      proof_only(old outputs),
    )
    spec last = core.after_ops(code.ops[start..][..count])
    spec core = last.after(op)
    proof {
      stop_trace(code, top, address, count, max_steps)
      constants_stay(code, top, code.ops[address..][..count])
    }

    steps += op.steps
    if steps > max_steps { return (:out_of_steps, max_steps) }
    ending: Ending = match op.kind {
      :finish => :finished
      :trap => :fault(:trap(code.trap_codes[op.detail], frame[op.a]))
      :sqrt | :sqrt_last_a => :fault(:negative_root)
      :divide | :divide_last_a | :divide_last_b | :divide_prior_b => :fault(:division_by_zero)
      :load => :fault(:bad_index(ArrayId { number: op.detail }, frame[op.a]))
      else => {
        start = op.detail
        spec core = Core { ..core, place: none }
        continue
      }
    }

    proof report_end(code, core, ending, max_steps)
    return (ending, steps)
  }

  proof {
    at_top(code, core, start)
    outputs_have_steps(code, core)

    // The run has taken exactly max_steps, and hasn't ended.
    report_limit(code, core, core.outputs, max_steps)
  }

  (:out_of_steps, max_steps)
}

// Returns the op at which the run faults, ends, leaves the trace or would output past its limit.
// The proof also gets its position. `earlier` has what was output before this run.
inline fn run_trace(
  code: Code,
  ops: [Op],
  inputs: [[F64]],
  steps_left: Int,
  edit frame: [F64],
  edit outputs: List<F64>,
  top: ProofOnly<Core>,
  earlier: ProofOnly<List<F64>>,
) -> (read Op, ProofOnly<Int>) {
  require frame.size >= near_size
  proved require code.takes(inputs.size)
    and code.frame_size <= frame.size
    and not top.after_ops(ops).is_inside()
  proved require every op in ops { code.has_all_for(op) }
  proved require are_fed(ops)
    and (every op in ops { code.spares_constants(op) })
    and are_arrays_of(code.arrays, code.origin.sources)
  proved require top.is_inside()
    and identical(top.arrays, arrays_for(code.origin.sources, inputs))
    and is_mirrored(top, frame, earlier, outputs)
  proved require every step in top.output_steps { step <= top.steps + steps_left }
  claim never panics
  claim ops.get(result.1) == result.0
    and is_mirrored(top.after_ops(ops[..result.1]), frame, earlier, outputs)
  claim stops_at(top, top.after_ops(ops[..result.1]), result.0, top.steps + steps_left)
    and result.0.a < frame.size

  var last = 0.0, prior = 0.0
  for at, op in ops {
    spec core = top.after_ops(ops[..at])

    invariant is_in_time(top, core, top.steps + steps_left)
      and is_mirrored(core, frame, earlier, outputs)
    invariant are_recent(recent_after(ops[..at]), last, prior, frame)

    spec action = action_on(core, op)
    prove identical(top.after_ops(ops[..at + 1]), core.perform(action, target_of(op), op.steps))
    prove is_fed(op, recent_after(ops[..at])) and ops[..at + 1][..at] == ops[..at]
    stop: ProofOnly<Int> = proof_only(at)
    value = match op.kind {
      :move => frame[op.a]
      :negate => -frame[op.a]
      :abs => frame[op.a].abs()
      :floor => frame[op.a].floor()
      :sqrt => Unary.sqrt.apply(frame[op.a]) catch _ { return (op, stop) }
      :sqrt_last_a => Unary.sqrt.apply(last) catch _ { return (op, stop) }
      :add => frame[op.a] + frame[op.b]
      :add_last_a => last + frame[op.b]
      :subtract => frame[op.a] - frame[op.b]
      :subtract_last_a => last - frame[op.b]
      :subtract_last_b => frame[op.a] - last
      :multiply => frame[op.a] * frame[op.b]
      :multiply_last_a => last * frame[op.b]
      :divide => Binary.divide.apply(frame[op.a], frame[op.b]) catch _ { return (op, stop) }
      :divide_last_a => Binary.divide.apply(last, frame[op.b]) catch _ { return (op, stop) }
      :divide_last_b => Binary.divide.apply(frame[op.a], last) catch _ { return (op, stop) }
      :divide_prior_b => Binary.divide.apply(frame[op.a], prior) catch _ { return (op, stop) }
      :min => min(frame[op.a], frame[op.b])
      :max => max(frame[op.a], frame[op.b])
      :add_product => frame[op.a] + frame[op.b] * frame[op.c]
      :add_product_last_a => last + frame[op.b] * frame[op.c]
      :add_product_last_c => frame[op.a] + frame[op.b] * last
      :add_product_prior_c => frame[op.a] + frame[op.b] * prior
      :subtract_product => frame[op.a] - frame[op.b] * frame[op.c]
      :subtract_product_last_a => last - frame[op.b] * frame[op.c]
      :subtract_product_last_c => frame[op.a] - frame[op.b] * last
      :subtract_product_prior_c => frame[op.a] - frame[op.b] * prior
      :product_minus => frame[op.b] * frame[op.c] - frame[op.a]
      :sum_of_products => frame[op.a] * frame[op.b] + frame[op.c] * frame[op.d]
      :difference_of_products => frame[op.a] * frame[op.b] - frame[op.c] * frame[op.d]
      :difference_of_products_last_a_b => last * last - frame[op.c] * frame[op.d]
      :load => {
        items = code.items(op.detail, inputs)
        bytecode.load(ArrayId { number: op.detail }, items, frame[op.a]) catch _ {
          return (op, stop)
        }
      }
      :size => F64(code.items(op.detail, inputs).size)
      :constant => op.number()
      :fetch => frame[op.detail]
      :stash => {
        frame[op.detail] = frame[op.a]
        continue
      }
      :output => {
        if op.steps > steps_left { return (op, stop) }
        outputs.push(frame[op.a])
        continue
      }
      :leave_if_less => if frame[op.a] < frame[op.b] { return (op, stop) } else { continue }
      :leave_unless_less => if frame[op.a] < frame[op.b] { continue } else { return (op, stop) }
      :leave_if_at_most => if frame[op.a] <= frame[op.b] { return (op, stop) } else { continue }
      :leave_unless_at_most => if frame[op.a] <= frame[op.b] { continue } else { return (op, stop) }
      :leave_if_equal => if frame[op.a] == frame[op.b] { return (op, stop) } else { continue }
      :leave_unless_equal => if frame[op.a] == frame[op.b] { continue } else { return (op, stop) }
      :jump | :trap | :finish => return (op, stop)
    }

    prove identical(action, :put(value))
    frame[op.to] = value
    (prior, last) = (last, value)
  }

  panic("a trace ends with a jump, a trap or a finish")
}

// The claims above are written in terms of these definitions.

// Whether the frame and the outputs are this run's.
spec fn is_mirrored(core: Core, frame: [F64], earlier: [F64], outputs: [F64]) -> Bool {
  identical(outputs, earlier + core.outputs)
    and every at, value in frame { identical(core.at(at), value) }
}

spec fn are_recent(recent: Recent, last: F64, prior: F64, frame: [F64]) -> Bool {
  (if recent.last is some(slot) { identical(frame.get(slot), some(last)) } else { true })
    and if recent.prior is some(slot) { identical(frame.get(slot), some(prior)) } else { true }
}

spec fn action_on(core: Core, op: Op) -> Action {
  action_of(
    op,
    core.at(source_of(op)),
    core.at(op.b),
    core.at(op.c),
    core.at(op.d),
    core.arrays,
    core.trap_codes,
  )
}

// Whether the run is still in the trace, and has output nothing past its limit.
spec fn is_in_time(top: Core, core: Core, max_steps: Int) -> Bool {
  core.is_inside()
    and core.steps == top.steps
    and every step in core.output_steps { step <= max_steps }
}

spec fn stops_at(top: Core, core: Core, op: Op, max_steps: Int) -> Bool {
  is_in_time(top, core, max_steps)
    and if op.kind is :output {
      core.steps + op.steps > max_steps
    } else {
      identical(action_on(core, op), :go(place_after(core, op)))
    }
}

// Where an op goes, if it leaves its trace.
spec fn place_after(core: Core, op: Op) -> Place {
  match op.kind {
    :finish => :finished
    :trap => :fault(:trap(trap_code(core.trap_codes, op.detail), core.at(op.a)))
    :sqrt | :sqrt_last_a => :fault(:negative_root)
    :divide | :divide_last_a | :divide_last_b | :divide_prior_b => :fault(:division_by_zero)
    :load => :fault(:bad_index(ArrayId { number: op.detail }, core.at(op.a)))
    else => :block(op.detail)
  }
}

// Past the limit, the run is out of steps. Otherwise it has left the trace as the program does.
proof fn stop_trace(code: Code, top: Core, address: Int, count: Int, max_steps: Int) {
  require code.is_on_course(top, address), 0 <= address, 0 <= count < code.ops.size - address

  spec ops = code.ops[address..]
  spec last = top.after_ops(ops[..count])

  require stops_at(top, last, ops[count], max_steps)

  claim if top.steps + ops[count].steps > max_steps {
    Report { outputs: last.outputs, steps: max_steps, ending: :out_of_steps }.is_right(
      code.origin.blocks, top.arrays, max_steps,
    )
  } else {
    has_followed(code, top, last.after(ops[count]))
  }

  next = last.after(ops[count])
  prove identical(top.after_ops(ops[..count + 1]), next)
  outputs_have_steps(code, top)
  outputs_stay(top, ops[..count])
  if ops[count].kind is :output {
    follow_trace(code, top, address)
    ops_add_up(top, ops[..count + 1], ops[count + 1..])
    outputs_stay(next, ops[count + 1..])
    report_limit(code, top.after_ops(ops), last.outputs, max_steps)
  } else {
    leave_trace(code, top, address, count + 1)
  }
}
