import random { Rng }
import ../tests/formulas
import ../tests/machines { expect_each, expect_run }
import ../tests/nested
import ../tests/tangled
import ./builder { Builder }
import ./bytecode { Block, Instruction, Register }
import ./numbering

// Each machine is used three times, so anything that a run leaves behind shows up in the next. The
// first `tangled_rounds` have the few, often odd numbers that a tangled program uses.
fn check(seed: Int, edit rng: Rng, program: Program, step_limit: Size, tangled_rounds: Size = 1) {
  var machine = Machine.new(program)
  for round in 0..3 {
    inputs = if round < tangled_rounds {
      tangled.inputs(edit rng)
    } else {
      formulas.inputs(edit rng)
    }

    expect_run(seed, edit machine, program, inputs, rng.below(step_limit))
  }
}

test "every run matches the plain interpreter's" {
  for seed in 0..3000 {
    var rng = random.new(u64(seed))
    check(seed, edit rng, tangled.program(edit rng), 80, tangled_rounds: 3)
  }
}

test "so does a run of nested loops, or of formulas" {
  for seed in 0..2000 {
    var rng = random.new(u64(seed))
    check(seed, edit rng, nested.program(edit rng), 300)
    check(seed, edit rng, formulas.program(edit rng, seed % 20), 300)
  }
}

test "so does a run that has more numbers than an op can name" {
  for seed in 0..40 {
    var rng = random.new(u64(seed))
    program = formulas.program(edit rng, 600)
    expect Machine.new(program).frame.size > 256
    check(seed, edit rng, program, 20_000)
  }
}

test "a register may have any number" {
  for seed in 0..300 {
    var rng = random.new(u64(seed))
    Program { arrays, blocks } = tangled.program(edit rng)
    spread = numbering.rename(blocks, register => Register { number: register.number << 54 })
    check(seed, edit rng, Program { arrays, blocks: spread }, 80)
  }
}

test "a run may take exactly max_steps" {
  block = Block { instructions: [:output(:constant(7.0))], exit: :finish }
  var machine = Machine.new(Program { arrays: [], blocks: [block] })
  expect machine.run([], max_steps: 2) == [7.0]
  expect machine.run([], max_steps: 1) fails OutOfSteps { max_steps: 1 }
  expect machine.outputs == [7.0]
}

// Most items are a copy of the first, or differ from it in one number. So the runs go together for
// a while, and part in every way.
fn similar_items(edit rng: Rng, count: Size) -> List<[F64; 4]> {
  var first = [0.0; 4]
  for edit number in first { number = tangled.number(edit rng) }
  odds = 1 + rng.below(8)
  List.filled_by(count, _ => {
    var item = first
    while rng.below(odds + 1) == 0 {
      item[rng.below(4)] = if rng.below(2) == 0 { tangled.number(edit rng) } else { rng.float() }
    }

    item
  })
}

fn check_each(seed: Int, edit rng: Rng, program: Program, count: Size, max_steps: Size) {
  (common, items) = (formulas.inputs(edit rng)[0], similar_items(edit rng, count))
  expect_each(seed, program, [common], items, max_steps)
}

test "each of many runs matches the plain interpreter's" {
  for seed in 0..1000 {
    var rng = random.new(u64(seed))
    check_each(seed, edit rng, tangled.program(edit rng), seed % 70, rng.below(80))
    check_each(seed, edit rng, nested.program(edit rng), seed % 70, rng.below(300))
    check_each(seed, edit rng, formulas.program(edit rng, seed % 20), seed % 70, rng.below(300))
  }
}

test "so does each of many runs that have more numbers than an op can name" {
  for seed in 0..12 {
    var rng = random.new(u64(seed))
    check_each(seed, edit rng, formulas.program(edit rng, 600), 35, 20_000)
  }
}

test "so does each of thousands of runs" {
  for seed in 0..4 {
    var rng = random.new(u64(seed))
    check_each(seed, edit rng, formulas.program(edit rng, 5), 3000 + 4000 * seed, 300)
  }
}

test "every register starts each run at 0, however many there are" {
  var instructions = List<Instruction>()
  for number in 0..400 {
    register = Register { number }
    instructions.push(:output(:register(register)))
    instructions.push(:assign(register, :unary(:move, :constant(1.0))))
  }

  var machine =
    Machine.new(Program { arrays: [:input], blocks: [Block { instructions, exit: :finish }] })
  zeros = List.filled(400, 0.0)
  for _ in 0..2 { expect machine.run([[]]) == zeros }
  machine.run_each([], List.filled(70, [0.0]), run => { expect run.answers() == zeros })
}

data Enough {}

test "a visit that fails is the last" {
  var machine =
    Machine.new(Program { arrays: [:input], blocks: [Block { instructions: [], exit: :finish }] })
  var visited = 0
  (count, last) = each((20, 7), (20_000, 700), (20_000, 19_000))
  expect machine.run_each([], List.filled(count, [0.0]), run => {
    visited += 1
    if run.index == last { fail Enough {} }
  }) fails Enough {}

  expect visited == last + 1
}

// Outputs its input, and then counts down from it.
fn countdown() -> Program {
  var code = Builder.new()
  (count, again) = (code.load(code.input(), 0.0), code.label())
  code.output(count)
  code.place(again)
  code.jump_if(code.subtract(count, 1.0, into: count), :greater, 0.0, again)
  code.build()
}

// The sizes are on each side of a team, a share and a round. Each run has an answer of its own, and
// they take different steps, so that some are stopped by the limit and their neighbours aren't.
test "each item is visited once and in order, with its own limit, however many there are" {
  count = each(0, 1, 8, 9, 32, 33, 512, 513, 8192, 8193, 16_385)
  items = List.filled_by(count, at => [
    if at % 11 == 10 { F64.infinity() } else { F64(at % 7 / 5) * 3.0 + 1.0 / F64(at + 2) },
  ])
  expect_each(count, countdown(), [], items, max_steps: each(5, 6, 12))
}
