// What instructions mean, for claims to be stated in. It calls none of the code's own functions, so
// that a slip in one of those can't change both.

import ./bytecode { Branch, Exit, Expression, Fault, Instruction, Operand, Register }

// A register that's absent holds 0.
pub type Registers = SpecMap<Register, F64>

pub spec type Outcome = value(F64) | fault(Fault)

// What an instruction does.
pub spec type Effect = write(Register, F64) | output(F64) | fault(Fault)

// Where a run goes at the end of a block.
pub spec type Next = block(Int) | trap(Int, F64) | finish

pub spec fn value_of(operand: Operand, registers: Registers) -> F64 {
  match operand {
    :constant(value) => value
    :register(register) => registers.get(register) else 0.0
  }
}

// `arrays` has the items of each of the program's arrays, whether it's an input or a table.
pub spec fn effect_of(
  instruction: Instruction,
  registers: Registers,
  arrays: [List<F64>],
) -> Effect {
  match instruction {
    :output(x) => :output(value_of(x, registers))
    :assign(to, expression) => match outcome_of(expression, registers, arrays) {
      :value(value) => :write(to, value)
      :fault(fault) => :fault(fault)
    }
  }
}

pub spec fn outcome_of(
  expression: Expression,
  registers: Registers,
  arrays: [List<F64>],
) -> Outcome {
  match expression {
    :unary(operation, operand) => {
      x = value_of(operand, registers)
      match operation {
        :move => :value(x)
        :negate => :value(-x)
        :abs => :value(x.abs())
        :floor => :value(x.floor())
        :sqrt => if x < 0.0 { :fault(:negative_root) } else { :value(x.sqrt()) }
      }
    }
    :binary(operation, left, right) => {
      (x, y) = (value_of(left, registers), value_of(right, registers))
      match operation {
        :add => :value(x + y)
        :subtract => :value(x - y)
        :multiply => :value(x * y)
        :divide => if y == 0.0 { :fault(:division_by_zero) } else { :value(x / y) }
        :min => :value(min(x, y))
        :max => :value(max(x, y))
      }
    }
    :size(array) => :value(F64(items_of(array.number, arrays).size))
    :load(array, operand) => {
      index = value_of(operand, registers)
      items = items_of(array.number, arrays)
      if index.to_int() is some(at) and F64(at) == index and items.get(at) is some(item) {
        :value(item)
      } else {
        :fault(:bad_index(array, index))
      }
    }
  }
}

pub spec fn next_after(exit: Exit, registers: Registers) -> Next {
  match exit {
    :jump(target) => :block(target)
    :branch(branch) => :block(if is_taken(branch, registers) { branch.yes } else { branch.no })
    :trap(code, detail) => :trap(code, value_of(detail, registers))
    :finish => :finish
  }
}

spec fn is_taken(branch: Branch, registers: Registers) -> Bool {
  (x, y) = (value_of(branch.left, registers), value_of(branch.right, registers))
  match branch.comparison {
    :less => x < y
    :less_or_equal => x <= y
    :equal => x == y
    :not_equal => x != y
    :greater_or_equal => x >= y
    :greater => x > y
  }
}

// A Program never names an array that it doesn't have, so the empty case is only for completeness.
spec fn items_of(number: Int, arrays: [List<F64>]) -> [F64] {
  if 0 <= number < arrays.size { arrays[number] } else { [] }
}
