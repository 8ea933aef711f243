// What programs mean, for claims to be stated in. It calls none of the code's own functions, so
// that a slip in one of those can't change both.

import ./bytecode { Block, Branch, Exit, Expression, Fault, Instruction, Operand, Register, Source }

// A register that's absent holds 0.
pub type Registers = SpecMap<Register, F64>

pub spec type Outcome = value(F64) | fault(Fault)

// What an instruction does.
pub spec type Effect = write(Register, F64) | output(F64) | fault(Fault)

// The block that a run is in, or else how it ended.
pub spec type Place = block(Int) | finished | fault(Fault)

// A run, part of the way through. `arrays` has the items of each of the program's arrays, whether
// it's an input or a table, and `steps` counts the instructions and exits that it has begun.
pub spec data State {
  arrays: List<List<F64>>,
  registers: Registers,
  outputs: List<F64>,

  // The step at which each output was made.
  output_steps: List<Int>,
  steps: Int,
  place: Place,
}

// A number of blocks. Unlike an Int that `every` or `any` ranges over, it has no limit.
pub spec data Count { blocks: Int }

// What a program has done after this many blocks. A run that has ended stays as it is.
pub spec fn run(blocks: [Block], arrays: [List<F64>], count: Int) -> State {
  start(arrays).after_blocks(blocks, count)
}

pub spec fn start(arrays: [List<F64>]) -> State {
  State {
    arrays,
    registers: Registers(),
    outputs: [],
    output_steps: [],
    steps: 0,
    place: :block(0),
  }
}

// Whether a run's arrays are the known ones, wherever those are known.
pub spec fn has_tables(arrays: [List<F64>], sources: [Source]) -> Bool {
  arrays.size == sources.size and every at, source in sources {
    if source is :table(known) { identical(arrays[at], known) }
  }
}

// The position among a run's inputs of the array at `at`, if that's an input.
pub spec fn inputs_before(sources: [Source], at: Int) -> Int {
  sources[..at.clamp(0, sources.size)].count(source => source is :input)
}

// The items of each of a program's arrays, in a run that has these inputs.
pub spec fn arrays_for(sources: [Source], inputs: [[F64]]) -> [List<F64>] {
  claim result.size == sources.size
  claim every at in 0..sources.size { identical(result[at], items_for(sources, inputs, at)) }

  range_list(0, sources.size).map(at => items_for(sources, inputs, at))
}

pub spec fn items_for(sources: [Source], inputs: [[F64]], at: Int) -> [F64] {
  if sources.get(at) is some(:table(items)) {
    items
  } else {
    inputs.get(inputs_before(sources, at)) else []
  }
}

pub spec fn State.is_running(self) -> Bool { @place is :block(_) }
pub spec fn State.is_at(self, position: Int) -> Bool { @place is :block(at) and at == position }

pub spec fn State.after_blocks(self, blocks: [Block], count: Int) -> State {
  decreases count

  if count <= 0 { self } else { @after_blocks(blocks, count - 1).next(blocks) }
}

pub spec fn State.next(self, blocks: [Block]) -> State {
  if @place is :block(at) and blocks.get(at) is some(block) { @after_block(block) } else { self }
}

pub spec fn State.after_block(self, block: Block) -> State {
  @after_all(block.instructions).after_exit(block.exit)
}

pub spec fn State.after_all(self, code: [Instruction]) -> State {
  decreases code.size
  claim identical(result.arrays, @arrays)
  claim identical(result.place, @place) or (@is_running() and result.place is :fault(_))
  claim @is_running() or identical(result, self)

  last = code.last() else return self
  @after_all(code[..code.size - 1]).after(last)
}

pub spec fn State.after(self, instruction: Instruction) -> State {
  if not @is_running() { return self }
  steps = @steps + 1
  match effect_of(instruction, @registers, @arrays) {
    :write(to, value) => State { ..self, steps, registers: @registers.with_entry(to, value) }
    :output(value) => State {
      ..self,
      steps,
      outputs: @outputs + [value],
      output_steps: @output_steps + [steps],
    }
    :fault(fault) => State { ..self, steps, place: :fault(fault) }
  }
}

pub spec fn State.after_exit(self, exit: Exit) -> State {
  if not @is_running() { return self }
  State { ..self, steps: @steps + 1, place: next_after(exit, @registers) }
}

pub spec fn State.value(self, register: Register) -> F64 { @registers.get(register) else 0.0 }

pub spec fn value_of(operand: Operand, registers: Registers) -> F64 {
  match operand {
    :constant(value) => value
    :register(register) => registers.get(register) else 0.0
  }
}

pub spec fn effect_of(
  instruction: Instruction,
  registers: Registers,
  arrays: [List<F64>],
) -> Effect {
  match instruction {
    :output(x) => :output(value_of(x, registers))
    :assign(to, expression) => match outcome_of(expression, registers, arrays) {
      :value(value) => :write(to, value)
      :fault(fault) => :fault(fault)
    }
  }
}

pub spec fn outcome_of(
  expression: Expression,
  registers: Registers,
  arrays: [List<F64>],
) -> Outcome {
  opaque

  match expression {
    :unary(operation, operand) => {
      x = value_of(operand, registers)
      match operation {
        :move => :value(x)
        :negate => :value(-x)
        :abs => :value(x.abs())
        :floor => :value(x.floor())
        :sqrt => if x < 0.0 { :fault(:negative_root) } else { :value(x.sqrt()) }
      }
    }
    :binary(operation, left, right) => {
      (x, y) = (value_of(left, registers), value_of(right, registers))
      match operation {
        :add => :value(x + y)
        :subtract => :value(x - y)
        :multiply => :value(x * y)
        :divide => if y == 0.0 { :fault(:division_by_zero) } else { :value(x / y) }
        :min => :value(min(x, y))
        :max => :value(max(x, y))
      }
    }
    :size(array) => :value(F64(items_of(array.number, arrays).size))
    :load(array, operand) => {
      index = value_of(operand, registers)
      if item_at(items_of(array.number, arrays), index) is some(item) {
        :value(item)
      } else {
        :fault(:bad_index(array, index))
      }
    }
  }
}

pub spec fn next_after(exit: Exit, registers: Registers) -> Place {
  match exit {
    :jump(target) => :block(target)
    :branch(branch) => :block(if is_taken(branch, registers) { branch.yes } else { branch.no })
    :trap(code, detail) => :fault(:trap(code, value_of(detail, registers)))
    :finish => :finished
  }
}

pub spec fn is_taken(branch: Branch, registers: Registers) -> Bool {
  (x, y) = (value_of(branch.left, registers), value_of(branch.right, registers))
  match branch.comparison {
    :less => x < y
    :less_or_equal => x <= y
    :equal => x == y
    :not_equal => x != y
    :greater_or_equal => x >= y
    :greater => x > y
  }
}

pub spec fn item_at(items: [F64], index: F64) -> F64? {
  if index.to_int() is some(at) and F64(at) == index { items.get(at) } else { none }
}

// A Program never names an array that it doesn't have, and no array is larger than a Size, so the
// empty case is only for completeness.
pub spec fn items_of(number: Int, arrays: [List<F64>]) -> [F64] {
  if arrays.get(number) is some(items) and items.size <= 1 << 56 { items } else { [] }
}
