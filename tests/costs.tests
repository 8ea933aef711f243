// Checks that memory is in proportion to the work, by counting the bytes that a call asks for. That
// includes each list's earlier sizes, so it's a few times what's in use at once.

import random
import sim
import ../specialiser { Builder, Program, specialise }
import ./mazes

// Each state reads a symbol, and goes on to the next state or to some other one.
fn state_machine(count: Size) -> Program {
  var code = Builder.new(), rng = random.new(1)
  text = code.input()
  (at, size, end) = (code.move(0.0), code.size(text), code.label())
  states = List.filled_by(count, _ => code.label())
  for state in states {
    code.place(state)
    code.jump_unless(at, :less, size, end)
    symbol = code.load(text, at)
    code.add(at, 1.0, into: at)
    code.jump_if(symbol, :equal, 0.0, states[rng.below(count)])
  }

  code.place(end)
  code.output(at)
  code.build()
}

test "a state machine of two thousand states is analysed in a few megabytes" {
  program = state_machine(2000)
  expect sim.bytes_allocated(() => { _ = specialise(program, [none], budget: 0) }) < 8_000_000
}

test "specialising takes memory in proportion to the program and the cost, whatever its loops" {
  var rng = random.new(1)
  program = mazes.program(
    edit rng,
    2000,
    back: each(1, 30, 2000),
    forward: each(0, 30, 2000),
    counts: each(true, false),
  )
  var spent = 0
  budget = each(0, 50_000)
  bytes = sim.bytes_allocated(() => { spent = specialise(program, [none], budget).spent })
  expect bytes < 500 * (program.instruction_count() + spent)
}
