// The form that a Machine keeps a program in.
//
// The code is a row of traces. A trace is a path of blocks that's only entered at its top, so its
// steps are counted once, when a run leaves it, and not at each instruction.

part course

// A run keeps its numbers in a frame, which has constants as well as registers, so that an op reads
// both in the same way. An op can name only the first of them, which needs no test of the index.
//
// `run_each` copies the frame many times, so a constant that doesn't get a slot is kept in an op.
pub type Slot = u8

pub const near_size = 256

// A position anywhere in the frame.
pub type Location = u32

pub type Kind =
  // Each of these computes a number from `a` and `b`, and puts it in `to`.
  | move
  | negate
  | abs
  | floor
  | sqrt
  | add
  | subtract
  | multiply
  | divide
  | min
  | max

  // Each of these does the work of two or three instructions, and rounds after each as they do.
  | add_product             // a + b * c
  | subtract_product        // a - b * c
  | product_minus           // b * c - a
  | sum_of_products         // a * b + c * d
  | difference_of_products  // a * b - c * d

  // These do the same as the ops above, where the operand that they name is the latest result.
  | sqrt_last_a
  | add_last_a
  | subtract_last_a
  | subtract_last_b
  | multiply_last_a
  | divide_last_a
  | divide_last_b
  | add_product_last_a
  | add_product_last_c
  | subtract_product_last_a
  | subtract_product_last_c
  | difference_of_products_last_a_b

  // In these it's the result before that, as when one number scales two coordinates.
  | divide_prior_b
  | add_product_prior_c
  | subtract_product_prior_c

  // The detail is the array's number.
  | load
  | size

  // Puts the op's own number in `to`.
  | constant

  // These copy from and to a Location that isn't a Slot. That's the detail.
  | fetch
  | stash
  | output

  // The detail is the position of the op that the run goes to, if it leaves the trace.
  | leave_if_less
  | leave_unless_less
  | leave_if_at_most
  | leave_unless_at_most
  | leave_if_equal
  | leave_unless_equal
  | jump

  // The detail is a position in Code.trap_codes.
  | trap
  | finish

pub data Op {
  kind: Kind,
  to: Slot = 0,
  a: Slot = 0,
  b: Slot = 0,
  c: Slot = 0,
  d: Slot = 0,
  detail: u32 = 0,

  // How many of the program's instructions the trace has begun, once it has begun this op's.
  steps: u32 = 0,
}

// A constant has no detail, and can't end a run, so those two fields hold its bits.
pub inline fn Op.for_constant(value: F64, to: Slot) -> Op {
  claim result.kind is :constant and result.to == to and identical(result.number(), value)

  Op { kind: :constant, to, detail: u32.wrap(value.bits()), steps: u32.wrap(value.bits() >> 32) }
}

pub inline fn Op.number(self) -> F64 { F64.from_bits((u64(@steps) << 32) | u64(@detail)) }

// An input has its position among a run's inputs.
pub type Array = input(Size) | table(List<F64>)

pub data Code {
  ops: List<Op>,
  arrays: List<Array>,
  trap_codes: List<Int>,

  // The registers that a trace may read without having written them. A run starts them at 0.
  carried: List<Location>,

  // How much of the frame the ops use.
  frame_size: Size,
  origin: ProofOnly<Origin>,
}
  where ops.all(op => op.is_in_range(ops.size, arrays.size, trap_codes.size, frame_size))
    and carried.all(location => location < frame_size)

// Whether what its detail names exists. It's checked once, so that a run can't panic.
inline fn Op.is_in_range(
  self,
  op_count: Size,
  array_count: Size,
  trap_count: Size,
  frame_size: Size,
) -> Bool {
  match @kind {
    :load | :size => @detail < array_count
    :fetch | :stash => near_size <= @detail < frame_size
    :trap => @detail < trap_count
    :leave_if_less | :leave_unless_less | :leave_if_at_most | :leave_unless_at_most
      | :leave_if_equal | :leave_unless_equal | :jump => @detail < op_count
    else => true
  }
}

pub spec fn Code.has_all_for(self, op: Op) -> Bool {
  op.is_in_range(@ops.size, @arrays.size, @trap_codes.size, @frame_size)
}

pub inline fn Code.items(self, array: u32, inputs: [[F64]]) -> [F64] {
  claim if are_arrays_of(@arrays, @origin.sources) {
    identical(result, items_of(array, arrays_for(@origin.sources, inputs)))
  }

  match @arrays[array] {
    :input(position) => inputs[position]
    :table(items) => items
  }
}
