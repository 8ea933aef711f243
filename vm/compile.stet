// Turns a program into a Machine's code.
//
// Each trace is compiled from the bottom up, since by then it's known which results are read.

import ./bytecode {
  Binary, Block, Branch, Exit, Expression, Instruction, Operand, Program, Register, Source, Unary,
}
import ./code { Array, Code, Kind, Location, Op, Slot, near_size }
import ./forwarding { forward }
import ./frame { Layout }
import ./numbering
import ./traces { Trace, Traces }

// Returns the code, and the frame that it runs in.
pub fn compile(program: Program) -> (Code, List<F64>) {
  traces = Traces.of(program.blocks)

  // Most programs' registers fit this guess, which saves a pass to find the highest.
  guess = 128 + traces.all.sum(trace => trace.steps)
  if compile_traces(program.arrays, program.blocks, traces, guess) is some(compiled) {
    return compiled
  }

  compiled = if numbering.register_limit(program.blocks) is some(limit) {
    compile_traces(program.arrays, program.blocks, traces, limit)
  } else {
    (blocks, originals) = numbering.close_up(program.blocks)
    compile_traces(program.arrays, blocks, traces, originals.size)
  }

  compiled else panic("every register is below the limit")
}

type Compiler { layout: Layout, ops: List<Op> = [], trap_codes: List<Int> = [] }

// Returns none if a register's number isn't below the limit.
fn compile_traces(
  sources: [Source],
  blocks: [Block],
  traces: Traces,
  register_limit: Size,
) -> (Code, List<F64>)? {
  registers = try traces.carried_registers(blocks, register_limit)
  var compiler = Compiler { layout: Layout.new(register_limit) }
  carried = registers.map(register => compiler.layout.carry(register))

  var addresses = List<u32>.filled(blocks.size, 0)
  compiler.ops.reserve(traces.all.sum(trace => trace.steps))
  for trace in traces.all {
    start = compiler.ops.size
    addresses[traces.order[trace.start]] = u32(start)
    compiler.trace(blocks, traces, trace)
    compiler.ops[start..].reverse()
  }

  Compiler { layout, ops, trap_codes } = take compiler
  var linked = take ops
  link(edit linked, addresses)
  frame_size = layout.used_size()
  (
    Code { ops: linked, arrays: arrays_of(sources), trap_codes, carried, frame_size },
    layout.into_frame(),
  )
}

// Points each op that leaves its trace at its target, and forwards the results within each trace.
fn link(edit ops: [Op], addresses: [u32]) {
  var last: Slot? = none, prior: Slot? = none
  for edit op in ops {
    match op.kind {
      :leave_if_less | :leave_if_at_most | :leave_if_equal | :leave_unless_less
        | :leave_unless_at_most | :leave_unless_equal => op.detail = addresses[op.detail]
      :jump => {
        op.detail = addresses[op.detail]
        (last, prior) = (none, none)
      }
      :trap | :finish => (last, prior) = (none, none)
      :stash | :output => {}
      else => {
        op = forward(op, last, prior)
        prior = if last == op.to { none } else { last }
        last = op.to
      }
    }
  }
}

fn arrays_of(sources: [Source]) -> List<Array> {
  var input_count = 0
  sources.map(source => match source {
    :table(items) => Array.table(items)
    :input => {
      input_count += 1
      Array.input(input_count - 1)
    }
  })
}

// Until the code is linked, a target is the position of a block.
fn Compiler.trace(edit self, blocks: [Block], traces: Traces, trace: Trace) {
  var steps = u32(trace.steps), is_last = true
  for at in reverse traces.blocks_of(trace) {
    block = blocks[at]
    match block.exit {
      :jump(target) => if is_last { @jump(target, steps) }
      :branch(branch) => {
        stays_if_taken = traces.stays_if_taken(blocks, branch)
        if is_last {
          @jump(if stays_if_taken { branch.yes } else { branch.no }, steps)
        }

        @branch(branch, stays_if_taken, steps)
      }
      :trap(code, detail) => {
        @emit(Op { kind: :trap, detail: u32(@trap_codes.size), steps }, 0, @layout.read(detail))
        @trap_codes.push(code)
      }
      :finish => @ops.push(Op { kind: :finish, steps })
    }

    steps -= u32(block.instructions.size + 1)
    @instructions(block.instructions, steps)
    is_last = false
  }
}

fn Compiler.jump(edit self, target: Size, steps: u32) {
  @ops.push(Op { kind: :jump, detail: u32(target), steps })
}

// An ordering is reversed by swapping its operands. Swapping its sides would be wrong for a NaN.
inline fn Compiler.branch(edit self, branch: Branch, stays_if_taken: Bool, steps: u32) {
  (left, right) = (@layout.read(branch.left), @layout.read(branch.right))
  (a, b) = if branch.comparison is :greater | :greater_or_equal {
    (right, left)
  } else {
    (left, right)
  }

  target = if stays_if_taken { branch.no } else { branch.yes }
  kind = leaving_kind(branch.comparison, stays_if_taken)
  @emit(Op { kind, detail: u32(target), steps }, 0, a, b)
}

table leaving_kind(comparison: bytecode.Comparison, stays_if_taken: Bool) -> Kind {
  :less or :greater                   | true  => :leave_unless_less
  :less or :greater                   | false => :leave_if_less
  :less_or_equal or :greater_or_equal | true  => :leave_unless_at_most
  :less_or_equal or :greater_or_equal | false => :leave_if_at_most
  :equal                              | true  => :leave_unless_equal
  :equal                              | false => :leave_if_equal
  :not_equal                          | true  => :leave_if_equal
  :not_equal                          | false => :leave_unless_equal
}

inline fn Compiler.instructions(edit self, instructions: [Instruction], steps_before: u32) {
  var end = instructions.size
  while end > 0 {
    decreases end

    steps = steps_before + u32(end)
    end -= 1
    match instructions[end] {
      :output(x) => @emit(Op { kind: :output, steps }, 0, @layout.read(x))
      :assign(register, expression) => {
        to = @layout.write(register)
        if to == 0 and not may_fault(expression) { continue }
        if expression is :binary(operation, x, y) and operation is :add | :subtract {
          end -= @sum(to, operation, x, y, instructions[..end])
        } else {
          @expression(to, expression, steps)
        }
      }
    }
  }
}

// Compiles an addition or a subtraction, along with any products that were made just before it and
// for it alone. Returns how many of the earlier instructions that took in.
inline fn Compiler.sum(
  edit self,
  to: Location,
  operation: Binary,
  x: Operand,
  y: Operand,
  earlier: [Instruction],
) -> Size {
  claim result <= earlier.size

  is_sum = operation is :add
  if earlier.last() is some(:assign(product, :binary(:multiply, p, q)))
      and not @layout.is_read(product)
      and names(x, product) != names(y, product) {
    is_right = names(y, product)
    other = if is_right { x } else { y }
    if is_right
        and earlier.get(earlier.size - 2) is some(:assign(first, :binary(:multiply, m, n)))
        and names(x, first)
        and not (@layout.is_read(first) or names(p, first) or names(q, first)) {
      kind: Kind = if is_sum { :sum_of_products } else { :difference_of_products }
      @emit(Op { kind }, to, @layout.read(m), @layout.read(n), @layout.read(p), @layout.read(q))
      return 2
    }

    kind: Kind = if is_sum {
      :add_product
    } else if is_right {
      :subtract_product
    } else {
      :product_minus
    }

    @emit(Op { kind }, to, @layout.read(other), @layout.read(p), @layout.read(q))
    return 1
  }

  @emit(Op { kind: binary_kind(operation) }, to, @layout.read(x), @layout.read(y))
  0
}

inline fn names(operand: Operand, register: Register) -> Bool {
  operand is :register(named) and named == register
}

inline fn may_fault(expression: Expression) -> Bool {
  expression is :unary(:sqrt, _) | :binary(:divide, _, _) | :load(_, _)
}

inline fn Compiler.expression(edit self, to: Location, expression: Expression, steps: u32) {
  match expression {
    :unary(operation, x) => @emit(Op { kind: unary_kind(operation), steps }, to, @layout.read(x))
    :binary(operation, x, y) => {
      @emit(Op { kind: binary_kind(operation), steps }, to, @layout.read(x), @layout.read(y))
    }
    :load(array, index) => {
      @emit(Op { kind: :load, detail: u32(array.number), steps }, to, @layout.read(index))
    }
    :size(array) => @emit(Op { kind: :size, detail: u32(array.number) }, to)
  }
}

table unary_kind(operation: Unary) -> Kind {
  :move   => :move
  :negate => :negate
  :abs    => :abs
  :floor  => :floor
  :sqrt   => :sqrt
}

table binary_kind(operation: Binary) -> Kind {
  :add      => :add
  :subtract => :subtract
  :multiply => :multiply
  :divide   => :divide
  :min      => :min
  :max      => :max
}

// Adds the op, with these as its slots.
inline fn Compiler.emit(
  edit self,
  op: Op,
  to: Location,
  a: Location = 0,
  b: Location = 0,
  c: Location = 0,
  d: Location = 0,
) {
  if (to | a | b | c | d) < near_size {
    @ops.push(Op { ..op, to: u8(to), a: u8(a), b: u8(b), c: u8(c), d: u8(d) })
  } else {
    @emit_far(op, to, [a, b, c, d])
  }
}

// Passes each value that isn't in a slot through a scratch slot.
fn Compiler.emit_far(edit self, op: Op, to: Location, operands: [Location; 4]) {
  if to >= near_size { @ops.push(Op { kind: :stash, a: 0, detail: to }) }
  [a, b, c, d] = operands
  @ops.push(Op {
    ..op,
    to: Slot.of(to) else 0,
    a: Slot.of(a) else 0,
    b: Slot.of(b) else 1,
    c: Slot.of(c) else 2,
    d: Slot.of(d) else 3,
  })

  for scratch, from in operands {
    if from >= near_size {
      @ops.push(Op { kind: :fetch, to: u8(scratch), detail: from })
    }
  }
}
