// Specialises random programs, and compares them with the originals in the plain interpreter.

import random { Rng }
import ../optics
import ../specialiser { Program, Specialised, specialise }
import ../vm/bytecode { Block, Register }
import ../vm/numbering
import ./formulas
import ./mazes
import ./nested
import ./plain
import ./plain_specialiser
import ./tangled

const max_steps = 500

// Unlike ==, this tells 0 from -0, and a NaN matches a NaN.
fn exactly(special: Specialised) -> (Text, List<u64>) {
  operands = special.program.blocks.flat_map(block => {
    block.instructions.flat_map(instruction => instruction.operands()) + block.exit.operands()
  })

  (
    "{special}",
    operands.filter_map(x => if x is :constant(value) { some(value.bits()) } else { none }),
  )
}

// Specialises for a random choice of known inputs and a random budget, and tries several values of
// the other inputs. Returns whether it fell back.
fn check(seed: Int, edit rng: Rng, program: Program) -> Bool {
  known = List<List<F64>?>.filled_by(program.input_count(), _ => {
    if rng.below(3) > 0 { tangled.numbers(edit rng) } else { none }
  })

  budget = rng.below(tangled.pick(edit rng, [10, 100, 3000]))
  given = known.map(input => input.map(items => items[..]))
  special = specialise(program, given, budget)
  expect (seed, exactly(special))
    == (seed, exactly(plain_specialiser.specialise(program, given, budget)))
  expect special.spent <= budget
  expect special.program.instruction_count() <= program.instruction_count() + 3 * budget + 1

  for _ in 0..3 {
    inputs = known.map(input => input else tangled.numbers(edit rng))
    var unknown = List<List<F64>>()
    for at, input in known {
      if input is none { unknown.push(inputs[at]) }
    }

    // Falling back can cost one jump. Apart from that, specialising never adds a step.
    original = plain.run(program, inputs, max_steps)
    steps = original.steps + Int(special.fell_back)
    rewritten = plain.run(special.program, unknown, steps)
    plain.expect_same(seed, original, rewritten)

    // It mustn't end where the original never would. Each of its steps stands for at most a budget
    // of the original's.
    if original.ending is :out_of_steps and rewritten.ending is not :out_of_steps {
      expect plain.run(program, inputs, steps * (budget + 1)).behaviour() == rewritten.behaviour()
    }
  }

  special.fell_back
}

test "a program that jumps anywhere does the same once it's specialised, whatever the budget" {
  var fallbacks = 0
  for seed in 0..3000 {
    var rng = random.new(u64(seed))
    program = tangled.program(edit rng)
    fallbacks += Int(check(seed, edit rng, program))
  }

  expect 500 < fallbacks < 2500
}

test "so does a program of nested loops" {
  var fallbacks = 0
  for seed in 0..3000 {
    var rng = random.new(u64(seed))
    program = nested.program(edit rng)
    fallbacks += Int(check(seed, edit rng, program))
  }

  expect 500 < fallbacks < 2500
}

test "so does a program of formulas, with hundreds of registers" {
  for seed in 0..300 {
    var rng = random.new(u64(seed))
    _ = check(seed, edit rng, formulas.program(edit rng, seed % 100))
  }
}

test "so does a program whose loops are dozens deep" {
  for seed in 0..100 {
    var rng = random.new(u64(seed))
    (back, forward) = (tangled.pick(edit rng, [3, 10, 60]), tangled.pick(edit rng, [0, 3, 60]))
    _ = check(seed, edit rng, mazes.program(edit rng, 60, back, forward, counts: true))
  }
}

test "so does a program whose registers have numbers that are far apart" {
  for seed in 0..1000 {
    var rng = random.new(u64(seed))
    Program { arrays, blocks } = nested.program(edit rng)
    gap = tangled.pick(edit rng, [9, 1 << 40])
    spread = numbering.rename(blocks, register => Register { number: register.number * gap })
    _ = check(seed, edit rng, Program { arrays, blocks: spread })
  }
}

// Makes every branch test an input, and has each block output a known count of the blocks so far.
fn with_unknown_control(take program: Program) -> Program {
  Program { arrays, blocks } = take program
  (input, count) = (Register { number: 10 }, Register { number: 11 })
  var changed: List<Block> = [
    Block {
      instructions: [
        :assign(input, :size(specialiser.ArrayId { number: 0 })),
        :assign(count, :unary(:move, :constant(0.0))),
      ],
      exit: :jump(1),
    },
  ]

  for block in blocks {
    var instructions = copy block.instructions, exit = block.exit.retarget(target => target + 1)
    instructions.push(:assign(count, :binary(:add, :register(count), :constant(1.0))))
    instructions.push(:output(:register(count)))
    if edit exit is :branch(branch) { branch.left = :register(input) }
    changed.push(Block { instructions, exit })
  }

  Program { arrays, blocks: changed }
}

test "if known values decide no branch, no loop is unrolled until the budget runs out" {
  for seed in 0..2000 {
    var rng = random.new(u64(seed))
    program = with_unknown_control(tangled.program(edit rng))
    expect (seed, specialise(program, [none, none]).fell_back) == (seed, false)
  }
}

test "the sample tracer is specialised just as the plain specialiser does it" {
  items = optics.describe(each(optics.sample_lens, optics.phone_lens))
  given: List<[F64]?> = [each<[F64]?>(items, none), each<[F64]?>([optics.f_line], none), none]
  budget = each(1000, specialiser.default_budget)
  expect exactly(specialise(optics.tracer(), given, budget))
    == exactly(plain_specialiser.specialise(optics.tracer(), given, budget))
}
