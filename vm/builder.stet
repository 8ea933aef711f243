// Builds a program by calls, one instruction at a time.

import ./bytecode {
  ArrayId, Block, Branch, Comparison, Exit, Expression, Instruction, Operand, Program, Register,
  Source,
}
import ./tidy { tidy }

// What an instruction can read: a Register or an F64.
pub trait Value { operand(self) -> Operand }

pub Register is Value {
  fn operand(self) -> Operand { :register(self) }
}

pub F64 is Value {
  fn operand(self) -> Operand { :constant(self) }
}

// Labels are numbered from 0, in the order that they were made.
pub data Label { number: Size }

pub type BuildError = never_placed(Label) | placed_twice(Label) | unknown_array

pub BuildError is Shown {
  fn text(self) -> Text {
    match self {
      :never_placed(label) => "label {label.number} is jumped to, but never placed"
      :placed_twice(label) => "label {label.number} is placed twice"
      :unknown_array => "the code reads an array that this builder didn't declare"
    }
  }
}

// Registers, arrays and labels are just numbers, so use each with the builder that made it.
pub type Builder {
  arrays: List<Source> = [],

  // Until the program is built, the targets in these blocks are the numbers of labels.
  blocks: List<Block> = [],
  open_block: List<Instruction> = [],
  placements: List<(Label, Size)> = [],
  register_count: Size = 0,
  label_count: Size = 0,
}

pub fn Builder.new() -> Builder { Builder {} }

// Returns the program, which finishes if it runs off the end of the code.
pub fn Builder.build(take self) -> Program fails BuildError {
  var builder = take self, positions = Map<Label, Size>()
  builder.finish()
  for (label, position) in builder.placements {
    if positions.put(label, position) is not none { fail :placed_twice(label) }
  }

  for edit block in builder.blocks {
    block.exit = block.exit.retarget(number => {
      positions.get(Label { number }) else fail BuildError.never_placed(Label { number })
    })
  }

  if not bytecode.is_well_formed(builder.arrays.size, builder.blocks) { fail :unknown_array }
  tidy(Program { arrays: builder.arrays, blocks: builder.blocks })
}

// Declares the program's next input.
pub fn Builder.input(edit self) -> ArrayId { @declare(:input) }

// Declares an array of constants.
pub fn Builder.table(edit self, items: [F64]) -> ArrayId { @declare(:table(copy items)) }

// Each call from here to `output` returns the register that has its result. That's a new one,
// unless the call is given one as `into`.

pub fn Builder.move(edit self, x: any Value, into: Register? = none) -> ignorable Register {
  @assign(into, :unary(:move, x.operand()))
}

pub fn Builder.negate(edit self, x: any Value, into: Register? = none) -> ignorable Register {
  @assign(into, :unary(:negate, x.operand()))
}

pub fn Builder.abs(edit self, x: any Value, into: Register? = none) -> ignorable Register {
  @assign(into, :unary(:abs, x.operand()))
}

pub fn Builder.floor(edit self, x: any Value, into: Register? = none) -> ignorable Register {
  @assign(into, :unary(:floor, x.operand()))
}

// Faults if x is below zero.
pub fn Builder.sqrt(edit self, x: any Value, into: Register? = none) -> ignorable Register {
  @assign(into, :unary(:sqrt, x.operand()))
}

pub fn Builder.add(
  edit self,
  x: any Value,
  y: any Value,
  into: Register? = none,
) -> ignorable Register {
  @assign(into, :binary(:add, x.operand(), y.operand()))
}

pub fn Builder.subtract(
  edit self,
  x: any Value,
  y: any Value,
  into: Register? = none,
) -> ignorable Register {
  @assign(into, :binary(:subtract, x.operand(), y.operand()))
}

pub fn Builder.multiply(
  edit self,
  x: any Value,
  y: any Value,
  into: Register? = none,
) -> ignorable Register {
  @assign(into, :binary(:multiply, x.operand(), y.operand()))
}

// Faults if y is zero.
pub fn Builder.divide(
  edit self,
  x: any Value,
  y: any Value,
  into: Register? = none,
) -> ignorable Register {
  @assign(into, :binary(:divide, x.operand(), y.operand()))
}

pub fn Builder.min(
  edit self,
  x: any Value,
  y: any Value,
  into: Register? = none,
) -> ignorable Register {
  @assign(into, :binary(:min, x.operand(), y.operand()))
}

pub fn Builder.max(
  edit self,
  x: any Value,
  y: any Value,
  into: Register? = none,
) -> ignorable Register {
  @assign(into, :binary(:max, x.operand(), y.operand()))
}

// Faults unless the index is a whole number inside the array.
pub fn Builder.load(
  edit self,
  array: ArrayId,
  index: any Value,
  into: Register? = none,
) -> ignorable Register {
  @assign(into, :load(array, index.operand()))
}

pub fn Builder.size(edit self, array: ArrayId, into: Register? = none) -> ignorable Register {
  @assign(into, :size(array))
}

// Appends a number to the run's answers.
pub fn Builder.output(edit self, x: any Value) { @open_block.push(:output(x.operand())) }

// Makes a label, which code can jump to before or after it's placed.
pub fn Builder.label(edit self) -> Label {
  @label_count += 1
  Label { number: @label_count - 1 }
}

// Makes the label stand for the next instruction.
pub fn Builder.place(edit self, label: Label) {
  @jump(label)
  @placements.push((label, @blocks.size))
}

pub fn Builder.jump(edit self, label: Label) { @end_block(:jump(label.number)) }

pub fn Builder.jump_if(
  edit self,
  x: any Value,
  comparison: Comparison,
  y: any Value,
  label: Label,
) {
  otherwise = @label()
  @branch(x.operand(), comparison, y.operand(), label, otherwise)
  @place(otherwise)
}

// This differs from jump_if with the opposite comparison when there's a NaN.
pub fn Builder.jump_unless(
  edit self,
  x: any Value,
  comparison: Comparison,
  y: any Value,
  label: Label,
) {
  otherwise = @label()
  @branch(x.operand(), comparison, y.operand(), otherwise, label)
  @place(otherwise)
}

// Ends the run with the fault `:trap(code, detail)`.
pub fn Builder.trap(edit self, code: Int, detail: any Value) {
  @end_block(:trap(code, detail.operand()))
}

pub fn Builder.finish(edit self) { @end_block(:finish) }

// Returns a register that no instruction has written yet, for a value that several branches give.
// It isn't a method, so that it stays inside the package.
pub fn new_register(edit builder: Builder) -> Register {
  builder.register_count += 1
  Register { number: builder.register_count - 1 }
}

fn Builder.declare(edit self, take source: Source) -> ArrayId {
  @arrays.push(source)
  ArrayId { number: @arrays.size - 1 }
}

fn Builder.assign(edit self, into: Register?, expression: Expression) -> Register {
  register = into else new_register(edit self)
  @open_block.push(:assign(register, expression))
  register
}

fn Builder.branch(
  edit self,
  left: Operand,
  comparison: Comparison,
  right: Operand,
  yes: Label,
  no: Label,
) {
  @end_block(:branch(Branch { left, comparison, right, yes: yes.number, no: no.number }))
}

fn Builder.end_block(edit self, exit: Exit) {
  @blocks.push(Block { instructions: replace(edit @open_block, []), exit })
}
