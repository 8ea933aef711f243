// The instruction set, and what each operation means.
//
// Every value is an F64. A program reads arrays of numbers, computes in registers, which start at
// 0, and outputs numbers one at a time. The machine and the specialiser both compute with the
// functions here, so a value that's worked out early is the one that a run would have got.

pub data Register { number: Size }

pub type Operand = register(Register) | constant(F64)

// Names one of a program's arrays, by its position in Program.arrays.
pub data ArrayId { number: Size }

// A run supplies the inputs, in the order that they have among the arrays. A table is part of the
// program.
pub type Source = input | table(List<F64>)

pub type Unary = move | negate | abs | floor | sqrt
pub type Binary = add | subtract | multiply | divide | min | max
pub type Comparison = less | less_or_equal | equal | not_equal | greater_or_equal | greater

pub type Expression =
  | unary(Unary, Operand)
  | binary(Binary, Operand, Operand)
  | load(ArrayId, Operand)
  | size(ArrayId)

pub type Instruction = assign(Register, Expression) | output(Operand)

// The targets are positions in Program.blocks.
pub data Branch { left: Operand, comparison: Comparison, right: Operand, yes: Size, no: Size }

// A trap is a fault that the program raises itself, with a code and a number that says more.
pub type Exit = jump(Size) | branch(Branch) | trap(Int, Operand) | finish

pub data Block { instructions: List<Instruction>, exit: Exit }

// A run starts at the first block.
pub data Program { arrays: List<Source>, blocks: List<Block> }
  where is_well_formed(arrays.size, blocks)

// A fault doesn't say where it happened, since that differs in a specialised program.
pub type Fault = division_by_zero | negative_root | bad_index(ArrayId, F64) | trap(Int, F64)

pub Fault is Shown {
  fn text(self) -> Text {
    match self {
      :division_by_zero => "division by zero"
      :negative_root => "square root of a negative number"
      :bad_index(array, index) => "array {array.number} has no item {index}"
      :trap(code, detail) => "trap {code} ({detail})"
    }
  }
}

pub inline fn Unary.apply(self, x: F64) -> F64 fails Fault {
  match self {
    :move => x
    :negate => -x
    :abs => x.abs()
    :floor => x.floor()
    :sqrt => if x < 0.0 { fail :negative_root } else { x.sqrt() }
  }
}

pub inline fn Binary.apply(self, x: F64, y: F64) -> F64 fails Fault {
  match self {
    :add => x + y
    :subtract => x - y
    :multiply => x * y
    :divide => if y == 0.0 { fail :division_by_zero } else { x / y }
    :min => min(x, y)
    :max => max(x, y)
  }
}

// As in IEEE 754, only not_equal holds of a NaN.
pub inline fn Comparison.holds(self, x: F64, y: F64) -> Bool {
  match self {
    :less => x < y
    :less_or_equal => x <= y
    :equal => x == y
    :not_equal => x != y
    :greater_or_equal => x >= y
    :greater => x > y
  }
}

pub inline fn load(array: ArrayId, items: [F64], index: F64) -> F64 fails Fault {
  items[position(index, items.size) else fail Fault.bad_index(array, index)]
}

// An index has to be a whole number, so that a slip in computing one isn't rounded away.
pub inline fn position(index: F64, size: Size) -> Size? {
  if index.to_int() is some(at) and F64(at) == index and 0 <= at < size { at } else { none }
}

// Counts each block's exit as an instruction, as a run does.
pub fn Program.instruction_count(self) -> Int { @blocks.sum(block => block.instructions.size + 1) }

pub fn Program.input_count(self) -> Int { @arrays.count(source => source is :input) }

pub fn Block.writes(self) -> List<Register> {
  @instructions.filter_map(instruction => if instruction is :assign(to, _) {
    some(to)
  } else {
    none
  })
}

pub fn Instruction.operands(self) -> List<Operand> {
  match self {
    :assign(_, :unary(_, x)) | :assign(_, :load(_, x)) | :output(x) => [x]
    :assign(_, :binary(_, x, y)) => [x, y]
    :assign(_, :size(_)) => []
  }
}

pub fn Exit.operands(self) -> List<Operand> {
  match self {
    :branch(branch) => [branch.left, branch.right]
    :trap(_, detail) => [detail]
    :jump(_) | :finish => []
  }
}

pub fn Exit.targets(self) -> List<Size> {
  match self {
    :jump(target) => [target]
    :branch(branch) => [branch.yes, branch.no]
    :trap(_, _) | :finish => []
  }
}

// These visit what the functions above list, without making a list.

pub inline fn Instruction.each_operand(self, visit: fn(Operand)) {
  match self {
    :assign(_, :binary(_, x, y)) => {
      visit(x)
      visit(y)
    }
    :assign(_, :unary(_, x)) | :assign(_, :load(_, x)) | :output(x) => visit(x)
    :assign(_, :size(_)) => {}
  }
}

pub inline fn Exit.each_operand(self, visit: fn(Operand)) {
  match self {
    :branch(branch) => {
      visit(branch.left)
      visit(branch.right)
    }
    :trap(_, detail) => visit(detail)
    :jump(_) | :finish => {}
  }
}

pub inline fn Exit.each_target(self, visit: fn(Size)) {
  match self {
    :jump(target) => visit(target)
    :branch(branch) => {
      visit(branch.yes)
      visit(branch.no)
    }
    :trap(_, _) | :finish => {}
  }
}

pub inline fn Exit.edit_targets(edit self, new_target: fn(Size) -> Size) {
  if edit self is :jump(target) {
    target = new_target(target)
  } else if edit self is :branch(branch) {
    branch.yes = new_target(branch.yes)
    branch.no = new_target(branch.no)
  }
}

// Visits each register that the block reads or writes.
pub inline fn Block.each_register(self, visit: fn(Register)) {
  for instruction in @instructions {
    instruction.each_operand(operand => if operand is :register(register) { visit(register) })
    if instruction is :assign(to, _) { visit(to) }
  }

  @exit.each_operand(operand => if operand is :register(register) { visit(register) })
}

pub fn Exit.retarget<E>(self, new_target: fn(Size) -> Size fails E) -> Exit fails E {
  match self {
    :jump(target) => :jump(new_target(target))
    :branch(branch) =>
      :branch(Branch { ..branch, yes: new_target(branch.yes), no: new_target(branch.no) })
    :trap(_, _) | :finish => self
  }
}

// Whether there's a block to start at, and every block and array that the code names exists.
pub fn is_well_formed(array_count: Size, blocks: [Block]) -> Bool {
  not blocks.is_empty() and blocks.all(block => {
    names_no_block_from(blocks.size, block.exit)
      and block.instructions.all(instruction => names_no_array_from(array_count, instruction))
  })
}

fn names_no_block_from(limit: Size, exit: Exit) -> Bool {
  match exit {
    :jump(target) => target < limit
    :branch(branch) => branch.yes < limit and branch.no < limit
    :trap(_, _) | :finish => true
  }
}

fn names_no_array_from(limit: Size, instruction: Instruction) -> Bool {
  match instruction {
    :assign(_, :load(array, _)) | :assign(_, :size(array)) => array.number < limit
    else => true
  }
}
