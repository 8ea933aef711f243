// Carries out one run of a Machine's code.

import ./bytecode { ArrayId, Binary, Fault, Unary }
import ./code { Code, Op, near_size }

// The caller's limit stopped a run. That isn't one of the program's faults.
pub data OutOfSteps { max_steps: Int }

pub OutOfSteps is Shown {
  fn text(self) -> Text { "the program didn't finish within max_steps ({@max_steps})" }
}

pub type Ending = finished | fault(Fault) | out_of_steps

// Appends the run's answers to `outputs`, and returns how it ended and after how many steps.
//
// The limit is only tested where a run does something that can be seen. So it may compute a little
// past the limit, but nothing comes of that.
pub fn execute(
  code: Code,
  inputs: [[F64]],
  max_steps: Size,
  edit frame: [F64],
  edit outputs: List<F64>,
) -> (Ending, Int) {
  require frame.size >= near_size

  claim result.1 <= max_steps

  for location in code.carried { frame[location] = 0.0 }

  // Each trace takes at least one step.
  var start = 0, steps = 0
  for _ in 0..max_steps {
    op = run_trace(code, code.ops[start..], inputs, max_steps - steps, edit frame, edit outputs)
    steps += op.steps
    if steps > max_steps { break }
    match op.kind {
      :finish => return (:finished, steps)
      :trap => return (:fault(:trap(code.trap_codes[op.detail], frame[op.a])), steps)
      :sqrt | :sqrt_last_a => return (:fault(:negative_root), steps)
      :divide | :divide_last_a | :divide_last_b | :divide_prior_b =>
        return (:fault(:division_by_zero), steps)
      :load => return (:fault(:bad_index(ArrayId { number: op.detail }, frame[op.a])), steps)
      else => start = op.detail
    }
  }

  (:out_of_steps, max_steps)
}

// Returns the op at which the run faults, ends, leaves the trace or would output past its limit.
inline fn run_trace(
  code: Code,
  ops: [Op],
  inputs: [[F64]],
  steps_left: Int,
  edit frame: [F64],
  edit outputs: List<F64>,
) -> read Op {
  var last = 0.0, prior = 0.0
  for op in ops {
    value = match op.kind {
      :move => frame[op.a]
      :negate => -frame[op.a]
      :abs => frame[op.a].abs()
      :floor => frame[op.a].floor()
      :sqrt => Unary.sqrt.apply(frame[op.a]) catch _ { return op }
      :sqrt_last_a => Unary.sqrt.apply(last) catch _ { return op }
      :add => frame[op.a] + frame[op.b]
      :add_last_a => last + frame[op.b]
      :subtract => frame[op.a] - frame[op.b]
      :subtract_last_a => last - frame[op.b]
      :subtract_last_b => frame[op.a] - last
      :multiply => frame[op.a] * frame[op.b]
      :multiply_last_a => last * frame[op.b]
      :divide => Binary.divide.apply(frame[op.a], frame[op.b]) catch _ { return op }
      :divide_last_a => Binary.divide.apply(last, frame[op.b]) catch _ { return op }
      :divide_last_b => Binary.divide.apply(frame[op.a], last) catch _ { return op }
      :divide_prior_b => Binary.divide.apply(frame[op.a], prior) catch _ { return op }
      :min => min(frame[op.a], frame[op.b])
      :max => max(frame[op.a], frame[op.b])
      :add_product => frame[op.a] + frame[op.b] * frame[op.c]
      :add_product_last_a => last + frame[op.b] * frame[op.c]
      :add_product_last_c => frame[op.a] + frame[op.b] * last
      :add_product_prior_c => frame[op.a] + frame[op.b] * prior
      :subtract_product => frame[op.a] - frame[op.b] * frame[op.c]
      :subtract_product_last_a => last - frame[op.b] * frame[op.c]
      :subtract_product_last_c => frame[op.a] - frame[op.b] * last
      :subtract_product_prior_c => frame[op.a] - frame[op.b] * prior
      :product_minus => frame[op.b] * frame[op.c] - frame[op.a]
      :sum_of_products => frame[op.a] * frame[op.b] + frame[op.c] * frame[op.d]
      :difference_of_products => frame[op.a] * frame[op.b] - frame[op.c] * frame[op.d]
      :difference_of_products_last_a_b => last * last - frame[op.c] * frame[op.d]
      :load => {
        items = code.items(op.detail, inputs)
        bytecode.load(ArrayId { number: op.detail }, items, frame[op.a]) catch _ { return op }
      }
      :size => F64(code.items(op.detail, inputs).size)
      :fetch => frame[op.detail]
      :stash => {
        frame[op.detail] = frame[op.a]
        continue
      }
      :output => {
        if op.steps > steps_left { return op }
        outputs.push(frame[op.a])
        continue
      }
      :leave_if_less => if frame[op.a] < frame[op.b] { return op } else { continue }
      :leave_unless_less => if frame[op.a] < frame[op.b] { continue } else { return op }
      :leave_if_at_most => if frame[op.a] <= frame[op.b] { return op } else { continue }
      :leave_unless_at_most => if frame[op.a] <= frame[op.b] { continue } else { return op }
      :leave_if_equal => if frame[op.a] == frame[op.b] { return op } else { continue }
      :leave_unless_equal => if frame[op.a] == frame[op.b] { continue } else { return op }
      :jump | :trap | :finish => return op
    }

    frame[op.to] = value
    (prior, last) = (last, value)
  }

  panic("a trace ends with a jump, a trap or a finish")
}
