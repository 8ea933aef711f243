// A slow interpreter that says what a program means. It uses only the package's types, and none of
// its functions, so that a slip in one of those can't change both.

import ../vm/bytecode { Branch, Expression, Fault, Operand, Program, Register }

pub type Ending = finished | fault(Fault) | out_of_steps
pub data Run { outputs: List<F64>, ending: Ending, steps: Int }

// Describes what a run did, exactly. Unlike ==, this tells 0 from -0, and a NaN matches a NaN.
pub fn Run.behaviour(self) -> Text {
  ending = match @ending {
    :finished => "finished"
    :out_of_steps => "out of steps"
    :fault(:bad_index(array, index)) => "bad index {array.number} {index.bits()}"
    :fault(:trap(code, detail)) => "trap {code} {detail.bits()}"
    :fault(other) => "{other}"
  }

  "{@outputs.map(x => x.bits())} {ending}"
}

// Expects a rewritten program to have done what the original did. If the original ran out of steps,
// the rewritten one has to have got at least as far.
pub fn expect_same(seed: Int, original: Run, rewritten: Run) {
  if original.ending is :out_of_steps {
    start = rewritten.outputs.first_items(original.outputs.size)
    expect (seed, start.map(x => x.bits())) == (seed, original.outputs.map(x => x.bits()))
  } else {
    expect (seed, rewritten.behaviour()) == (seed, original.behaviour())
  }
}

type State { arrays: List<List<F64>> = [], registers: Map<Register, F64> = Map() }

pub fn run(program: Program, inputs: [List<F64>], max_steps: Int) -> Run {
  var state = State {}, unused = inputs.reversed()
  for source in program.arrays {
    state.arrays.push(match source {
      :input => unused.pop() else panic("too few inputs")
      :table(items) => copy items
    })
  }

  var outputs = List<F64>(), at = 0, done = 0
  for steps in 1..=max_steps {
    block = program.blocks[at]
    if block.instructions.get(done) is some(instruction) {
      done += 1
      match instruction {
        :output(x) => outputs.push(state.read(x))
        :assign(to, expression) => {
          value = state.evaluate(expression) catch e {
            return Run { outputs, ending: :fault(e), steps }
          }

          state.registers[to] = value
        }
      }
    } else {
      done = 0
      match block.exit {
        :jump(target) => at = target
        :branch(branch) => at = if state.is_taken(branch) { branch.yes } else { branch.no }
        :trap(code, x) => return Run { outputs, ending: :fault(:trap(code, state.read(x))), steps }
        :finish => return Run { outputs, ending: :finished, steps }
      }
    }
  }

  Run { outputs, ending: :out_of_steps, steps: max_steps }
}

fn State.read(self, operand: Operand) -> F64 {
  match operand {
    :constant(value) => value
    :register(register) => @registers.get(register) else 0.0
  }
}

fn State.evaluate(self, expression: Expression) -> F64 fails Fault {
  match expression {
    :unary(:move, x) => @read(x)
    :unary(:negate, x) => -@read(x)
    :unary(:abs, x) => @read(x).abs()
    :unary(:floor, x) => @read(x).floor()
    :unary(:sqrt, x) if @read(x) < 0.0 => fail :negative_root
    :unary(:sqrt, x) => @read(x).sqrt()
    :binary(:add, x, y) => @read(x) + @read(y)
    :binary(:subtract, x, y) => @read(x) - @read(y)
    :binary(:multiply, x, y) => @read(x) * @read(y)
    :binary(:divide, _, y) if @read(y) == 0.0 => fail :division_by_zero
    :binary(:divide, x, y) => @read(x) / @read(y)
    :binary(:min, x, y) => min(@read(x), @read(y))
    :binary(:max, x, y) => max(@read(x), @read(y))
    :size(array) => F64(@arrays[array.number].size)
    :load(array, index) => {
      for at, item in @arrays[array.number] {
        if F64(at) == @read(index) { return item }
      }

      fail :bad_index(array, @read(index))
    }
  }
}

fn State.is_taken(self, branch: Branch) -> Bool {
  (x, y) = (@read(branch.left), @read(branch.right))
  match branch.comparison {
    :less => x < y
    :less_or_equal => x <= y
    :equal => x == y
    :not_equal => x != y
    :greater_or_equal => x >= y
    :greater => x > y
  }
}
