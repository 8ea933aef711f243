// Checks that memory is in proportion to the work, by counting the bytes that a call asks for. That
// includes each list's earlier sizes, so it's a few times what's in use at once.

import random { Rng }
import sim
import ../specialiser { Builder, Program, specialise }

// Each state reads a symbol, and goes on to the next state or to some other one.
fn state_machine(count: Size) -> Program {
  var code = Builder.new(), rng = random.new(1)
  text = code.input()
  (at, size, end) = (code.move(0.0), code.size(text), code.label())
  states = List.filled_by(count, _ => code.label())
  for state in states {
    code.place(state)
    code.jump_unless(at, :less, size, end)
    symbol = code.load(text, at)
    code.add(at, 1.0, into: at)
    code.jump_if(symbol, :equal, 0.0, states[rng.below(count)])
  }

  code.place(end)
  code.output(at)
  code.build()
}

test "a state machine of two thousand states is analysed in a few megabytes" {
  program = state_machine(2000)
  expect sim.bytes_allocated(() => { _ = specialise(program, [none], budget: 0) }) < 8_000_000
}

// Returns a row of blocks that each may jump up to `back` blocks back, or `forward` blocks on. So
// it may have a deep nest of loops, or many in a row, and they may have many ways in and out.
//
// Each block writes a register of its own, and some branch on a known count. If that never
// changes, each block has one version, and so the budget reaches the deepest loops.
fn maze(edit rng: Rng, size: Size, back: Size, forward: Size, counts: Bool) -> Program {
  var code = Builder.new()
  (x, count) = (code.load(code.input(), 0.0), code.move(0.0))
  labels = List.filled_by(size, _ => code.label())
  for at, label in labels {
    code.place(label)
    code.output(code.add(x, count))
    if counts and rng.below(10) == 0 { code.add(count, 1.0, into: count) }
    target = (at - back + rng.below(back + forward + 1)).clamp(0, size - 1)
    code.jump_if(if rng.below(10) == 0 { count } else { x }, :less, 0.0, labels[target])
  }

  code.build()
}

test "specialising takes memory in proportion to the program and the cost, whatever its loops" {
  var rng = random.new(1)
  program = maze(
    edit rng,
    2000,
    back: each(1, 30, 2000),
    forward: each(0, 30, 2000),
    counts: each(true, false),
  )
  var spent = 0
  budget = each(0, 50_000)
  bytes = sim.bytes_allocated(() => { spent = specialise(program, [none], budget).spent })
  expect bytes < 500 * (program.instruction_count() + spent)
}
