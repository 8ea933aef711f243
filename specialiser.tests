import ./tests/basics { power, run }

fn bits(numbers: [F64]) -> List<u64> { numbers.map(x => x.bits()) }

test "a program can be specialised again, until only its answer is left" {
  once = specialise(power(), [[5.0], none]).program
  expect specialise(once, [[2.0]]).program.blocks
    == [Block { instructions: [:output(:constant(32.0))], exit: :finish }]
}

test "the answer is right wherever the budget runs out" {
  needed = specialise(power(), [[5.0], none]).spent
  for budget in 0..=needed {
    special = specialise(power(), [[5.0], none], budget)
    expect run(special.program, [[2.0]]) == [32.0] and special.fell_back == (budget < needed)
  }
}

test "specialising ends, even if the program never does" {
  special = specialise(power(), [[F64.infinity()], each<[F64]?>([1.0], none)])
  expect special.fell_back
}

test "arithmetic isn't regrouped or simplified" {
  var code = Builder.new()
  x = code.load(code.input(), 0.0)
  code.output(code.subtract(code.add(x, 1e16), 1e16))
  code.output(code.add(x, 0.0))
  code.output(code.multiply(x, 0.0))
  code.output(code.divide(x, 10.0))
  program = specialise(code.build(), [none]).program
  expect bits(run(program, [[-0.0]])) == bits([0.0, 0.0, -0.0, -0.0])
  expect bits(run(program, [[3.0]])) == bits([4.0, 3.0, 0.0, 0.3])
  expect run(program, [[F64.infinity()]])[2].is_nan()
}

test "a known fault happens only on the runs that reach it, after their answers" {
  var code = Builder.new()
  (divisor, x) = (code.load(code.input(), 0.0), code.load(code.input(), 0.0))
  end = code.label()
  code.output(x)
  code.jump_if(x, :less, 0.0, end)
  code.divide(1.0, divisor)  // Nothing reads the quotient.
  code.place(end)

  var machine = Machine.new(specialise(code.build(), [[0.0], none]).program)
  expect machine.run([[-1.0]]) == [-1.0]
  expect machine.run([[1.0]]) fails :division_by_zero
  expect machine.outputs == [1.0]
}

test "a known array can be indexed by an unknown number" {
  var code = Builder.new()
  items = code.input()
  code.output(code.load(items, code.load(code.input(), 0.0)))
  program = specialise(code.build(), [[5.0, 6.0], none]).program
  expect run(program, [[1.0]]) == [6.0]
  expect run(program, [[2.0]]) fails :bad_index(ArrayId { number: 0 }, _)
}

// Sets a register to one of two values, by the sign of its input, and then outputs it.
fn choose_then_output(if_negative: F64, otherwise: F64) -> Program {
  var code = Builder.new()
  (chosen, join) = (code.move(if_negative), code.label())
  code.jump_if(code.load(code.input(), 0.0), :less, 0.0, join)
  code.move(otherwise, into: chosen)
  code.place(join)
  code.output(chosen)
  code.build()
}

fn count_outputs(program: Program) -> Int {
  program.blocks.sum(block => block.instructions.count(instruction => instruction is :output(_)))
}

test "0 and -0 don't share code" {
  program = specialise(choose_then_output(-0.0, 0.0), [none]).program
  expect bits(run(program, [[-1.0]])) == bits([-0.0]) and bits(run(program, [[1.0]])) == bits([0.0])
}

test "paths with the same known values share code, even if one is a NaN" {
  value = each(1.0, F64.nan())
  expect count_outputs(specialise(choose_then_output(value, value), [none]).program) == 1
}

test "values that are never read again don't stop paths from sharing code" {
  // Without sharing, these choices would make 2^40 paths.
  var code = Builder.new()
  signs = code.input()
  for at in 0..40 {
    (chosen, join) = (code.move(-1.0), code.label())
    code.jump_if(code.load(signs, F64(at)), :less, 0.0, join)
    code.move(1.0, into: chosen)
    code.place(join)
    code.output(chosen)
  }

  special = specialise(code.build(), [none])
  expect not special.fell_back and special.program.instruction_count() < 10 * 40

  input = List.filled_by(40, at => if at % 3 == 0 { -1.0 } else { 1.0 })
  expect run(special.program, [input]) == input
}

// Returns the message of the run's failure, if it has one.
fn failure(program: Program, input: [F64], max_steps: Size = 100) -> Text? {
  var machine = Machine.new(program)
  _ = machine.run([input], max_steps) catch e { return "{e}" }
  none
}

test "each failure of a run says what went wrong" {
  var code = Builder.new()
  code.output(code.divide(1.0, code.sqrt(code.load(code.input(), 1.0))))
  program = code.build()
  expect run(program, [[9.0, 4.0]]) == [0.5]
  expect failure(program, [9.0, 0.0]) == "division by zero"
  expect failure(program, [9.0, -4.0]) == "square root of a negative number"
  expect failure(program, [9.0]) == "array 0 has no item 1"
  expect failure(program, [9.0, 4.0], max_steps: 2)
    == "the program didn't finish within max_steps (2)"
}

// Outputs its input, and then traps if that's negative.
fn trap_if_negative() -> Program {
  var code = Builder.new()
  (x, negative) = (code.load(code.input(), 0.0), code.label())
  code.output(x)
  code.jump_if(x, :less, 0.0, negative)
  code.finish()
  code.place(negative)
  code.trap(7, x)
  code.build()
}

test "a trap gives its code and its number, after the run's outputs" {
  var machine = Machine.new(trap_if_negative())
  expect machine.run([[3.0]]) == [3.0] and machine.steps == 4
  expect machine.run([[-2.0]]) fails :trap(7, _)
  expect machine.outputs == [-2.0] and failure(trap_if_negative(), [-2.0]) == "trap 7 (-2)"
}

test "run_each leaves the machine's own outputs and steps alone" {
  var machine = Machine.new(trap_if_negative()), visited = 0
  _ = machine.run([[3.0]])
  machine.run_each([], List.filled(40, [-2.0]), made => {
    expect made.answers() fails :trap(7, _)
    expect made.outputs == [-2.0]
    visited += 1
  })

  expect visited == 40 and machine.outputs == [3.0] and machine.steps == 4
}

test "min and max put -0 below 0, and pass on a NaN, however they're run" {
  var code = Builder.new()
  input = code.input()
  (x, y) = (code.load(input, 0.0), code.load(input, 1.0))
  code.output(code.min(x, y))
  code.output(code.max(x, y))
  program = code.build()

  nan = F64.nan()
  (a, b, expected) = each((0.0, -0.0, [-0.0, 0.0]), (1.0, nan, [nan, nan]))
  item = each([a, b], [b, a])
  expect bits(run(program, [item])) == bits(expected)
  expect bits(run(specialise(program, [item]).program, [])) == bits(expected)
  Machine.new(program)
    .run_each([], List.filled(40, item), made => { expect bits(made.answers()) == bits(expected) })
}
