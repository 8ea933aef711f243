// Emits the ops for a block's instructions, last first.

part of compile

type Compiler { layout: Layout, ops: List<Op> = [], trap_codes: List<Int> = [] }
  claim every op in @ops { not is_forwarded(op) and is_harmless(op, @layout) }

// The ops from this position on, in the order that they'll run.
spec fn Compiler.ops_from(self, start: Int) -> [Op] { @ops[start.clamp(0, @ops.size)..].reversed() }

spec fn Compiler.ops_since(self, before: Compiler) -> [Op] { @ops_from(before.ops.size) }

spec fn Compiler.extends(self, before: Compiler) -> Bool {
  @layout.extends(before.layout)
    and before.ops.is_prefix_of(@ops)
    and before.trap_codes.is_prefix_of(@trap_codes)
}

proof fn ops_go_in_front(before: Compiler, after: Compiler, start: Int) {
  require before.ops.is_prefix_of(after.ops), 0 <= start <= before.ops.size
  claim after.ops_from(start) == after.ops_since(before) + before.ops_from(start)
}

inline fn Compiler.instructions(edit self, instructions: [Instruction], steps_before: u32) {
  claim @extends(old self)
    and translates(@layout, @ops_since(old self), instructions, old @layout, steps_before)

  var end = instructions.size
  while end > 0 {
    decreases end

    spec (below, done) = (self, end)
    end -= @last_of(instructions[..end], steps_before + u32(end))
    proof {
      translate_more(
        @layout,
        @ops_since(below),
        instructions[end..done],
        below.layout,
        below.ops_since(old self),
        instructions[done..],
        old @layout,
        steps_before + end,
      )
    }
  }
}

// Compiles the last of these instructions, which the trace begins as its step `steps`. Returns how
// many of them that took in.
inline fn Compiler.last_of(edit self, instructions: [Instruction], steps: u32) -> Size {
  claim 1 <= result <= instructions.size and @extends(old self)
  claim translates(
    @layout,
    @ops_since(old self),
    instructions[instructions.size - result..],
    old @layout,
    steps - result,
  )

  last = instructions.size - 1
  match instructions[last] {
    :output(x) => {
      op = Op { kind: :output, steps }
      @emit(op, 0, x)
      proof translate_output(@layout, @ops_since(old self), op, x, old @layout, steps - 1)
      1
    }
    :assign(register, expression) => {
      to = @layout.write(register)
      if to == 0 and not may_fault(expression) { return 1 }

      spec written = @layout
      spec job = Job { code: instructions[last..], register, steps: steps - 1 }
      var fused = 0
      if expression is :binary(operation, x, y) and operation is :add | :subtract {
        fused = @sum(to, operation, x, y, instructions[..last], proof_only(job))
      } else {
        @expression(to, expression, steps, proof_only(job))
      }

      proof translate_job(
        Job { code: instructions[last - fused..], register, steps: steps - 1 - fused },
        @layout,
        @ops_since(old self),
        written,
        old @layout,
      )
      1 + fused
    }
  }
}

// The job, with the last few of the instructions that come before it.
spec fn widened(job: Job, earlier: [Instruction], count: Int) -> Job {
  Job {
    ..job,
    code: earlier[(earlier.size - count).clamp(0, earlier.size)..] + job.code,
    steps: job.steps - count,
  }
}

// Compiles an addition or a subtraction, along with any products that were made just before it and
// for it alone. Returns how many of the earlier instructions that took in.
inline fn Compiler.sum(
  edit self,
  to: Location,
  operation: Binary,
  x: Operand,
  y: Operand,
  earlier: [Instruction],
  job: ProofOnly<Job>,
) -> Size {
  proved require operation is :add | :subtract
    and job.is_for([], :binary(operation, x, y))
    and @layout.is_variable(to)
  claim result <= earlier.size and @extends(old self)
  claim widened(job, earlier, result).is_compiled(@layout, @ops_since(old self), to, old @layout)

  is_sum = operation is :add
  if earlier.last() is some(:assign(product, :binary(:multiply, p, q)))
      and not @layout.is_read(product)
      and names(x, product) != names(y, product) {
    is_right = names(y, product)
    other = if is_right { x } else { y }
    if is_right
        and earlier.get(earlier.size - 2) is some(:assign(first, :binary(:multiply, m, n)))
        and names(x, first)
        and not (@layout.is_read(first) or names(p, first) or names(q, first)) {
      op = Op { kind: if is_sum { :sum_of_products } else { :difference_of_products } }
      proof two_products(
        widened(job, earlier, 2),
        first,
        product,
        Operands { a: m, b: n, c: p, d: q },
        operation,
        op,
        @layout,
      )
      @compute(proof_only(widened(job, earlier, 2)), op, to, m, n, p, q)
      return 2
    }

    kind: Kind = if is_sum {
      :add_product
    } else if is_right {
      :subtract_product
    } else {
      :product_minus
    }

    proof one_product(
      widened(job, earlier, 1),
      product,
      p,
      q,
      operation,
      x,
      y,
      Op { kind },
      @layout,
    )
    @compute(proof_only(widened(job, earlier, 1)), Op { kind }, to, other, p, q)
    return 1
  }

  op = Op { kind: binary_kind(operation) }
  @compute(job, op, to, x, y)
  0
}

inline fn names(operand: Operand, register: Register) -> Bool {
  operand is :register(named) and named == register
}

inline fn may_fault(expression: Expression) -> Bool {
  expression is :unary(:sqrt, _) | :binary(:divide, _, _) | :load(_, _)
}

inline fn Compiler.expression(
  edit self,
  to: Location,
  expression: Expression,
  steps: u32,
  job: ProofOnly<Job>,
) {
  proved require job.is_for([], expression) and steps == job.steps + 1 and @layout.is_variable(to)
  claim @extends(old self) and job.is_compiled(@layout, @ops_since(old self), to, old @layout)

  match expression {
    :unary(operation, x) => {
      op = Op { kind: unary_kind(operation), steps }
      proof plain_job(job, expression, op, Operands { a: x }, @layout)
      @compute(job, op, to, x)
    }
    :binary(operation, x, y) => {
      op = Op { kind: binary_kind(operation), steps }
      @compute(job, op, to, x, y)
    }
    :load(array, index) => {
      op = Op { kind: :load, detail: u32(array.number), steps }
      @compute(job, op, to, index)
    }
    :size(array) => {
      op = Op { kind: :size, detail: u32(array.number) }
      @compute(job, op, to)
    }
  }
}

table unary_kind(operation: Unary) -> Kind {
  :move   => :move
  :negate => :negate
  :abs    => :abs
  :floor  => :floor
  :sqrt   => :sqrt
}

table binary_kind(operation: Binary) -> Kind {
  :add      => :add
  :subtract => :subtract
  :multiply => :multiply
  :divide   => :divide
  :min      => :min
  :max      => :max
}

// Adds an op that does the job.
inline fn Compiler.compute(
  edit self,
  job: ProofOnly<Job>,
  op: Op,
  to: Location,
  a: Operand? = none,
  b: Operand? = none,
  c: Operand? = none,
  d: Operand? = none,
) {
  spec operands = Operands { a, b, c, d }
  proved require operands.suit(op)
    and has_result(op)
    and @layout.is_variable(to)
    and job.is_done_by(op, operands, @layout)
  claim @extends(old self) and job.is_compiled(@layout, @ops_since(old self), to, old @layout)

  @emit(op, to, a, b, c, d)
}

// Adds the op, with these as its operands.
inline fn Compiler.emit(
  edit self,
  op: Op,
  to: Location,
  a: Operand? = none,
  b: Operand? = none,
  c: Operand? = none,
  d: Operand? = none,
) {
  spec operands = Operands { a, b, c, d }
  proved require operands.suit(op) and @layout.is_variable(to) and (to == 0 or has_result(op))
  claim @extends(old self) and has_read(@layout, operands, old @layout)
  claim does(@layout, @ops_since(old self), op, to, operands)
  claim to != 0 or (@ops.get(old @ops.size) is some(last) and last.kind == op.kind)

  (at_a, at_b, at_c, at_d) = (
    locate(edit @layout, a),
    locate(edit @layout, b),
    locate(edit @layout, c),
    locate(edit @layout, d),
  )
  @place(op, to, at_a, at_b, at_c, at_d)
  proof find_operands(@layout, @ops_since(old self), op, to, operands, at_a, at_b, at_c, at_d)
}

inline fn locate(edit layout: Layout, operand: Operand?) -> Spot {
  claim has_read(layout, Operands { a: operand }, old layout) and is_found(layout, result, operand)

  if operand is some(x) { layout.read(x) } else { :at(0) }
}

// Adds the op, with these as its slots.
inline fn Compiler.place(edit self, op: Op, to: Location, a: Spot, b: Spot, c: Spot, d: Spot) {
  proved require @can_place(op, to) and avoids_scratch(op, a, b, c, d)
  claim (old @ops).is_prefix_of(@ops) and carries_out(@ops_since(old self), op, to, a, b, c, d)
  claim to != 0 or (@ops.get(old @ops.size) is some(last) and last.kind == op.kind)

  if (a, b, c, d) is (:at(at_a), :at(at_b), :at(at_c), :at(at_d))
      and (to | at_a | at_b | at_c | at_d) < near_size {
    near = Op { ..op, to: u8(to), a: u8(at_a), b: u8(at_b), c: u8(at_c), d: u8(at_d) }
    @ops.push(near)
  } else {
    @place_far(op, to, [a, b, c, d])
  }
}

spec fn Compiler.can_place(self, op: Op, to: Location) -> Bool {
  not is_forwarded(op) and @layout.is_variable(to) and (to == 0 or has_result(op))
}

// Passes each value that isn't in a slot through a scratch slot.
fn Compiler.place_far(edit self, op: Op, to: Location, operands: [Spot; 4]) {
  proved require @can_place(op, to)
    and avoids_scratch(op, operands[0], operands[1], operands[2], operands[3])
  claim (old @ops).is_prefix_of(@ops)
  claim carries_out(
    @ops_since(old self),
    op,
    to,
    operands[0],
    operands[1],
    operands[2],
    operands[3],
  )
  claim to != 0 or (@ops.get(old @ops.size) is some(last) and last.kind == op.kind)

  if to >= near_size { @ops.push(Op { kind: :stash, a: 0, detail: to }) }
  spec stashed = self
  [a, b, c, d] = operands
  near = Op {
    ..op,
    to: Slot.of(to) else 0,
    a: a.slot() else 0,
    b: b.slot() else 1,
    c: c.slot() else 2,
    d: d.slot() else 3,
  }

  @ops.push(near)
  spec placed = self
  @fetch(operands)
  proof {
    far_op(@ops_since(placed), near, stashed.ops_since(old self), op, to, a, b, c, d)
  }
}

inline fn Compiler.fetch(edit self, operands: [Spot; 4]) {
  claim (old @ops).is_prefix_of(@ops) and fetches(@ops_since(old self), operands)

  for scratch, from in operands {
    invariant (old @ops).is_prefix_of(@ops) and fetches(@ops_since(old self), operands[..scratch])

    if from.slot() is not none { continue }

    spec below = self
    op = match from {
      :at(location) => Op { kind: :fetch, to: u8(scratch), detail: location }
      :constant(value) => Op.for_constant(value, u8(scratch))
    }

    @ops.push(op)
    proof add_fetch(op, from, below.ops_since(old self), operands[..scratch])
  }
}
