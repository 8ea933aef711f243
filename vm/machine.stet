// Runs programs. A Machine lays its program out once, so that each run is cheap.

import ./bytecode {
  ArrayId, Binary, Branch, Comparison, Exit, Expression, Fault, Instruction, Operand, Program,
  Register, Unary,
}

// A position in the frame, which has the registers and then the constants, so that an instruction
// reads both in the same way.
type Slot = u32

// A position in the code.
type Address = u32

data Test { left: Slot, right: Slot, yes: Address, no: Address }

// One case for each operation, so that a step takes a single dispatch. The result's slot is first.
type Op =
  | move(Slot, Slot)
  | negate(Slot, Slot)
  | abs(Slot, Slot)
  | floor(Slot, Slot)
  | sqrt(Slot, Slot)
  | add(Slot, Slot, Slot)
  | subtract(Slot, Slot, Slot)
  | multiply(Slot, Slot, Slot)
  | divide(Slot, Slot, Slot)
  | min(Slot, Slot, Slot)
  | max(Slot, Slot, Slot)
  | load_input(Slot, u32, ArrayId, Slot)
  | load_table(Slot, u32, ArrayId, Slot)
  | input_size(Slot, u32)
  | output(Slot)
  | jump(Address)
  | if_less(Test)
  | if_less_or_equal(Test)
  | if_equal(Test)
  | trap(Int, Slot)
  | finish

// The caller's limit stopped a run. That isn't one of the program's faults.
pub data OutOfSteps { max_steps: Int }

pub OutOfSteps is Shown {
  fn text(self) -> Text { "the program didn't finish within max_steps ({@max_steps})" }
}

pub type Machine {
  code: List<Op>,
  tables: List<List<F64>>,
  frame: List<F64>,
  register_count: Size,
  pub readonly input_count: Int,

  // What the last run output and how many instructions it began, whether or not it finished.
  pub readonly outputs: List<F64> = [],
  pub readonly steps: Int = 0,
}

pub fn Machine.new(program: Program) -> Machine {
  var layout = Layout.new(program), code = List<Op>()
  for block in program.blocks {
    for instruction in block.instructions { code.push(layout.instruction_op(instruction)) }
    code.push(layout.exit_op(block.exit))
  }

  Machine {
    code,
    tables: layout.tables,
    frame: List.filled(layout.registers.size, 0.0) + layout.constants.keys().map(F64.from_bits),
    register_count: layout.registers.size,
    input_count: program.input_count(),
  }
}

// Runs the program on one array for each of its inputs, and returns what it output.
pub fn Machine.run(edit self, inputs: [[F64]], max_steps: Size = 1 << 56) -> List<F64>
    fails Fault | OutOfSteps {
  require inputs.size == @input_count

  claim terminates
  claim @steps <= max_steps

  @outputs.clear()
  @frame[..@register_count].fill(0.0)
  execute(@code, @tables, inputs, max_steps, edit @frame, edit @outputs, edit @steps)
  @outputs
}

fn execute(
  code: [Op],
  tables: [List<F64>],
  inputs: [[F64]],
  max_steps: Size,
  edit frame: [F64],
  edit outputs: List<F64>,
  edit steps: Int,
) fails Fault | OutOfSteps {
  var next = 0
  steps = 0
  for step in 0..max_steps {
    steps = step + 1
    at = next
    next += 1
    match code[at] {
      :move(to, x) => frame[to] = Unary.move.apply(frame[x])
      :negate(to, x) => frame[to] = Unary.negate.apply(frame[x])
      :abs(to, x) => frame[to] = Unary.abs.apply(frame[x])
      :floor(to, x) => frame[to] = Unary.floor.apply(frame[x])
      :sqrt(to, x) => frame[to] = Unary.sqrt.apply(frame[x])
      :add(to, x, y) => frame[to] = Binary.add.apply(frame[x], frame[y])
      :subtract(to, x, y) => frame[to] = Binary.subtract.apply(frame[x], frame[y])
      :multiply(to, x, y) => frame[to] = Binary.multiply.apply(frame[x], frame[y])
      :divide(to, x, y) => frame[to] = Binary.divide.apply(frame[x], frame[y])
      :min(to, x, y) => frame[to] = Binary.min.apply(frame[x], frame[y])
      :max(to, x, y) => frame[to] = Binary.max.apply(frame[x], frame[y])
      :load_input(to, input, array, x) => frame[to] = bytecode.load(array, inputs[input], frame[x])
      :load_table(to, which, array, x) => frame[to] = bytecode.load(array, tables[which], frame[x])
      :input_size(to, input) => frame[to] = F64(inputs[input].size)
      :output(x) => outputs.push(frame[x])
      :jump(target) => next = target
      :if_less(check) => next = check.target(:less, frame)
      :if_less_or_equal(check) => next = check.target(:less_or_equal, frame)
      :if_equal(check) => next = check.target(:equal, frame)
      :trap(trap_code, x) => fail Fault.trap(trap_code, frame[x])
      :finish => return
    }
  }

  fail OutOfSteps { max_steps }
}

inline fn Test.target(self, comparison: Comparison, frame: [F64]) -> Address {
  if comparison.holds(frame[@left], frame[@right]) { @yes } else { @no }
}

// Where an array is, among a run's inputs or the machine's tables.
type Home = input(u32) | table(u32)

// Where each part of a program goes in a Machine. A register's position in its set is its slot.
type Layout {
  registers: Set<Register> = Set(),
  constants: Set<u64> = Set(),
  addresses: List<Address> = [],
  homes: List<Home> = [],
  tables: List<List<F64>> = [],
}

fn Layout.new(program: Program) -> Layout {
  var layout = Layout {}, input_count = u32(0), address = 0
  for source in program.arrays {
    match source {
      :input => {
        layout.homes.push(:input(input_count))
        input_count += 1
      }
      :table(items) => {
        layout.homes.push(:table(u32(layout.tables.size)))
        layout.tables.push(items)
      }
    }
  }

  for block in program.blocks {
    layout.addresses.push(u32(address))
    address += block.instructions.size + 1
    layout.registers.extend(block.writes())
  }

  layout
}

fn Layout.slot(edit self, operand: Operand) -> Slot {
  match operand {
    :constant(value) => @constant_slot(value)
    :register(register) => {
      // A register that's never written keeps the 0 that it starts with.
      at = @registers.position(register) else return @constant_slot(0.0)
      u32(at)
    }
  }
}

fn Layout.constant_slot(edit self, value: F64) -> Slot {
  @constants.add(value.bits())
  u32(@registers.size + (@constants.position(value.bits()) else panic("it was just added")))
}

fn Layout.instruction_op(edit self, instruction: Instruction) -> Op {
  match instruction {
    :assign(register, expression) => {
      to = @slot(:register(register))
      @expression_op(to, expression)
    }
    :output(operand) => :output(@slot(operand))
  }
}

fn Layout.expression_op(edit self, to: Slot, expression: Expression) -> Op {
  match expression {
    :unary(operation, x) => unary_op(operation, to, @slot(x))
    :binary(operation, x, y) => binary_op(operation, to, @slot(x), @slot(y))
    :load(array, index) => match @homes[array.number] {
      :input(input) => :load_input(to, input, array, @slot(index))
      :table(which) => :load_table(to, which, array, @slot(index))
    }
    :size(array) => match @homes[array.number] {
      :input(input) => :input_size(to, input)
      :table(which) => :move(to, @constant_slot(F64(@tables[which].size)))
    }
  }
}

fn Layout.exit_op(edit self, exit: Exit) -> Op {
  match exit {
    :jump(target) => :jump(@addresses[target])
    :branch(branch) => @branch_op(branch)
    :trap(code, detail) => :trap(code, @slot(detail))
    :finish => :finish
  }
}

// An ordering is reversed by swapping its operands. Swapping its targets would be wrong for a NaN.
fn Layout.branch_op(edit self, branch: Branch) -> Op {
  (left, right) = (@slot(branch.left), @slot(branch.right))
  (yes, no) = (@addresses[branch.yes], @addresses[branch.no])
  match branch.comparison {
    :less => :if_less(Test { left, right, yes, no })
    :less_or_equal => :if_less_or_equal(Test { left, right, yes, no })
    :equal => :if_equal(Test { left, right, yes, no })
    :not_equal => :if_equal(Test { left, right, yes: no, no: yes })
    :greater_or_equal => :if_less_or_equal(Test { left: right, right: left, yes, no })
    :greater => :if_less(Test { left: right, right: left, yes, no })
  }
}

fn unary_op(operation: Unary, to: Slot, x: Slot) -> Op {
  match operation {
    :move => :move(to, x)
    :negate => :negate(to, x)
    :abs => :abs(to, x)
    :floor => :floor(to, x)
    :sqrt => :sqrt(to, x)
  }
}

fn binary_op(operation: Binary, to: Slot, x: Slot, y: Slot) -> Op {
  match operation {
    :add => :add(to, x, y)
    :subtract => :subtract(to, x, y)
    :multiply => :multiply(to, x, y)
    :divide => :divide(to, x, y)
    :min => :min(to, x, y)
    :max => :max(to, x, y)
  }
}
