// What the specialiser knows about the registers at one point, and what it can work out from that.
//
// Specialised code doesn't write a value that's known, so that register may hold anything at run
// time. Each read of it is replaced by the value, and it's only written when it's forgotten.

import ../vm/bytecode { Branch, Exit, Expression, Fault, Instruction, Operand, Register, Source }

pub type Known { values: Map<Register, F64> = Map() }

// A Known in a form that can be a Map's key. It has bits and not floats, since 0 == -0 although
// they give different answers, and a NaN isn't equal to itself.
pub data Fact { register: Register, bits: u64 }

pub fn Known.of(facts: [Fact]) -> Known {
  Known { values: Map.of(facts, fact => (fact.register, F64.from_bits(fact.bits))) }
}

// Returns what's known of these registers. It's sorted, so that it doesn't matter in which order
// the values were learned.
pub fn Known.facts(self, wanted: Set<Register>) -> List<Fact> {
  var facts = @values.map((register, value) => Fact { register, bits: value.bits() })
  facts.retain(fact => wanted.has(fact.register))
  facts.sort_by(fact => fact.register.number)
  facts
}

pub fn Known.forget(edit self, register: Register) { @values.swap_remove(register) }

// Returns the instruction that makes a register hold its known value at run time.
pub fn Fact.store(self) -> Instruction {
  :assign(@register, :unary(:move, :constant(F64.from_bits(@bits))))
}

fn Known.resolve(self, operand: Operand) -> Operand {
  if operand is :register(register) and @values.get(register) is some(value) {
    :constant(value)
  } else {
    operand
  }
}

// What a run still has to do for an instruction. One that's sure to fault is left for the run,
// which may never reach it.
pub type Remainder = nothing | run(Instruction) | fault(Instruction)

// Does as much of an instruction as can be done now.
pub fn Known.step(edit self, instruction: Instruction, arrays: [Source]) -> Remainder {
  match instruction {
    :output(x) => :run(:output(@resolve(x)))
    :assign(to, original) => {
      expression = @substitute(original)
      folded = fold(expression, arrays) catch _ { return :fault(:assign(to, expression)) }
      if folded is some(value) {
        @values[to] = value
        :nothing
      } else {
        @forget(to)
        :run(:assign(to, expression))
      }
    }
  }
}

// Puts the known values into an exit. A branch on known values becomes a jump.
pub fn Known.decide(self, exit: Exit) -> Exit {
  match exit {
    :branch(branch) => match (@resolve(branch.left), @resolve(branch.right)) {
      (:constant(x), :constant(y)) =>
        :jump(if branch.comparison.holds(x, y) { branch.yes } else { branch.no })
      (left, right) => :branch(Branch { ..branch, left, right })
    }
    :trap(code, detail) => :trap(code, @resolve(detail))
    :jump(_) | :finish => exit
  }
}

fn Known.substitute(self, expression: Expression) -> Expression {
  match expression {
    :unary(operation, x) => :unary(operation, @resolve(x))
    :binary(operation, x, y) => :binary(operation, @resolve(x), @resolve(y))
    :load(array, index) => :load(array, @resolve(index))
    :size(_) => expression
  }
}

// Returns an expression's value, if all that it reads is known. There's no algebra here, since in
// floating point x * 0 needn't be 0, x + 0 needn't be x, and (x + a) + b needn't be x + (a + b).
fn fold(expression: Expression, arrays: [Source]) -> F64? fails Fault {
  match expression {
    :unary(operation, :constant(x)) => operation.apply(x)
    :binary(operation, :constant(x), :constant(y)) => operation.apply(x, y)
    :load(array, :constant(index)) if arrays[array.number] is :table(items) =>
      bytecode.load(array, items, index)
    :size(array) if arrays[array.number] is :table(items) => F64(items.size)
    else => none
  }
}
