// Carries out one run of a Machine's code.

import ./bytecode { ArrayId, Binary, Fault, Unary }
import ./code { Code, Op, near_size }

pub type Ending = finished | fault(Fault) | out_of_steps

// Appends the run's answers to `outputs`, and returns how it ended and after how many steps.
//
// The limit is only tested where a run does something that can be seen. So it may compute a little
// past the limit, but nothing comes of that.
pub fn execute(
  code: Code,
  inputs: [[F64]],
  max_steps: Size,
  edit frame: [F64],
  edit outputs: List<F64>,
) -> (Ending, Int) {
  require frame.size >= near_size

  for location in code.carried { frame[location] = 0.0 }

  var start = 0, steps = 0
  while steps < max_steps {
    op = run_trace(code, code.ops[start..], inputs, max_steps - steps, edit frame, edit outputs)
    steps += op.steps
    if steps > max_steps { break }
    match op.kind {
      :finish => return (:finished, steps)
      :trap => return (:fault(:trap(code.trap_codes[op.detail], frame[op.a])), steps)
      :sqrt => return (:fault(:negative_root), steps)
      :divide => return (:fault(:division_by_zero), steps)
      :load => return (:fault(:bad_index(ArrayId { number: op.detail }, frame[op.a])), steps)
      else => start = op.detail
    }
  }

  (:out_of_steps, max_steps)
}

// Returns the op at which the run faults, ends, leaves the trace or would output past its limit.
inline fn run_trace(
  code: Code,
  ops: [Op],
  inputs: [[F64]],
  steps_left: Int,
  edit frame: [F64],
  edit outputs: List<F64>,
) -> read Op {
  for op in ops {
    match op.kind {
      :move => frame[op.to] = frame[op.a]
      :negate => frame[op.to] = -frame[op.a]
      :abs => frame[op.to] = frame[op.a].abs()
      :floor => frame[op.to] = frame[op.a].floor()
      :sqrt => frame[op.to] = Unary.sqrt.apply(frame[op.a]) catch _ { return op }
      :add => frame[op.to] = frame[op.a] + frame[op.b]
      :subtract => frame[op.to] = frame[op.a] - frame[op.b]
      :multiply => frame[op.to] = frame[op.a] * frame[op.b]
      :divide => frame[op.to] = Binary.divide.apply(frame[op.a], frame[op.b]) catch _ { return op }
      :min => frame[op.to] = min(frame[op.a], frame[op.b])
      :max => frame[op.to] = max(frame[op.a], frame[op.b])
      :add_product => frame[op.to] = frame[op.a] + frame[op.b] * frame[op.c]
      :subtract_product => frame[op.to] = frame[op.a] - frame[op.b] * frame[op.c]
      :product_minus => frame[op.to] = frame[op.b] * frame[op.c] - frame[op.a]
      :sum_of_products => frame[op.to] = frame[op.a] * frame[op.b] + frame[op.c] * frame[op.d]
      :difference_of_products =>
        frame[op.to] = frame[op.a] * frame[op.b] - frame[op.c] * frame[op.d]
      :load => {
        items = code.items(op.detail, inputs)
        frame[op.to] = bytecode.load(ArrayId { number: op.detail }, items, frame[op.a]) catch _ {
          return op
        }
      }
      :size => frame[op.to] = F64(code.items(op.detail, inputs).size)
      :fetch => frame[op.to] = frame[op.detail]
      :stash => frame[op.detail] = frame[op.a]
      :output => {
        if op.steps > steps_left { return op }
        outputs.push(frame[op.a])
      }
      :leave_if_less => if frame[op.a] < frame[op.b] { return op }
      :leave_unless_less => if not frame[op.a] < frame[op.b] { return op }
      :leave_if_at_most => if frame[op.a] <= frame[op.b] { return op }
      :leave_unless_at_most => if not frame[op.a] <= frame[op.b] { return op }
      :leave_if_equal => if frame[op.a] == frame[op.b] { return op }
      :leave_unless_equal => if not frame[op.a] == frame[op.b] { return op }
      :jump | :trap | :finish => return op
    }
  }

  panic("a trace ends with a jump, a trap or a finish")
}
