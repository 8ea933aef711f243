// Checks that memory is in proportion to the work, by counting the bytes that a call asks for. That
// includes each list's earlier sizes, so it's a few times what's in use at once.

import random
import sim
import ../specialiser { Block, Branch, Builder, Machine, Operand, Program, specialise }
import ./formulas
import ./mazes
import ./nested
import ./tangled

// Each state reads a symbol, and goes on to the next state or to some other one.
fn state_machine(count: Size) -> Program {
  var code = Builder.new(), rng = random.new(1)
  text = code.input()
  (at, size, end) = (code.move(0.0), code.size(text), code.label())
  states = List.filled_by(count, _ => code.label())
  for state in states {
    code.place(state)
    code.jump_unless(at, :less, size, end)
    symbol = code.load(text, at)
    code.add(at, 1.0, into: at)
    code.jump_if(symbol, :equal, 0.0, states[rng.below(count)])
  }

  code.place(end)
  code.output(at)
  code.build()
}

test "a state machine of two thousand states is analysed in a few megabytes" {
  program = state_machine(2000)
  expect sim.bytes_allocated(() => { _ = specialise(program, [none], budget: 0) }) < 8_000_000
}

test "specialising takes memory in proportion to the program and the cost, whatever its loops" {
  var rng = random.new(1)
  program = mazes.program(
    edit rng,
    2000,
    back: each(1, 30, 2000),
    forward: each(0, 30, 2000),
    counts: each(true, false),
  )
  var spent = 0
  budget = each(0, 50_000)
  bytes = sim.bytes_allocated(() => { spent = specialise(program, [none], budget).spent })
  expect bytes < 500 * (program.instruction_count() + spent)
}

// Finds where a number is in a sorted table, for the inputs table and [x].
fn binary_search() -> Program {
  var code = Builder.new()
  (items, x) = (code.input(), code.load(code.input(), 0.0))
  (low, high) = (code.move(0.0), code.size(items))
  (again, below, end) = (code.label(), code.label(), code.label())
  code.place(again)
  code.jump_unless(code.add(low, 1.0), :less, high, end)
  middle = code.floor(code.multiply(code.add(low, high), 0.5))
  code.jump_if(x, :less, code.load(items, middle), below)
  code.move(middle, into: low)
  code.jump(again)
  code.place(below)
  code.move(middle, into: high)
  code.jump(again)
  code.place(end)
  code.output(low)
  code.build()
}

test "searching a large known table many times doesn't copy it again and again" {
  items = List.filled_by(3000, at => F64(at) + 0.5)
  machine = Machine.new(specialise(binary_search(), [items, none]).program)
  bytes = sim.bytes_allocated(() => {
    machine.run_each([], items.map(x => [x]), run => { expect run.answers() == [F64(run.index)] })
  })

  expect bytes < 2_000_000
}

// Returns the program, but with this many outputs of constants in front that no run reaches.
fn with_unread_constants(take program: Program, count: Size) -> Program {
  Program { arrays, blocks } = take program
  (zero, unread) = (Operand.constant(0.0), blocks.size + 1)
  never_taken = Branch { left: zero, comparison: :less, right: zero, yes: unread, no: 1 }
  var padded: List<Block> = [Block { instructions: [], exit: :branch(never_taken) }]
  for block in blocks {
    padded.push(Block { ..block, exit: block.exit.retarget(at => at + 1) })
  }

  padded.push(Block {
    instructions: List.filled_by(count, at => :output(:constant(F64(at)))),
    exit: :finish,
  })

  Program { arrays, blocks: padded }
}

test "run_each takes no memory for constants that its runs don't read" {
  for seed in 0..30 {
    var rng = random.new(u64(seed))
    program = if seed % 2 == 0 { nested.program(edit rng) } else { formulas.program(edit rng, 20) }
    common = tangled.numbers(edit rng)
    items = List.filled_by(tangled.pick(edit rng, [1, 40, 600]), _ => [tangled.number(edit rng)])
    bytes = [300, 5000].map(count => {
      machine = Machine.new(with_unread_constants(program, count))
      sim.bytes_allocated(() => machine.run_each([common], items, 300, _ => {}))
    })

    expect (seed, bytes[1]) == (seed, bytes[0])
  }
}
