// Makes random programs of nested counting loops and conditions. Unlike tangled ones, most of these
// go round their loops a few times and then finish.

import random { Rng }
import ../specialiser { ArrayId, Builder, Comparison, Label, Program, Register }
import ./tangled { number, pick }

data Scope {
  inputs: List<ArrayId>,
  variables: List<Register>,
  counters: List<Register>,
  exits: List<Label>,
}

pub fn program(edit rng: Rng) -> Program {
  var code = Builder.new()
  inputs = List.filled_by(2, _ => code.input())
  variables = List.filled_by(3, _ => code.move(number(edit rng)))
  end = code.label()
  statements(edit rng, edit code, Scope { inputs, variables, counters: [], exits: [end] }, 3)
  code.place(end)
  for variable in variables { code.output(variable) }
  code.build()
}

fn statements(edit rng: Rng, edit code: Builder, scope: Scope, depth: Size) {
  for _ in 0..=rng.below(3) {
    (x, y) = (value(edit rng, edit code, scope), value(edit rng, edit code, scope))
    (into, comparison) = (pick(edit rng, scope.variables), pick(edit rng, Comparison.all))
    match rng.below(if depth == 0 { 6 } else { 11 }) {
      0 => code.add(x, y, into)
      1 => code.multiply(x, y, into)
      2 => code.divide(x, y, into)
      3 => code.move(x, into)
      4 => code.output(x)
      5 => code.jump_if(x, comparison, y, pick(edit rng, scope.exits))
      6 | 7 => {
        skip = code.label()
        code.jump_unless(x, comparison, y, skip)
        statements(edit rng, edit code, scope, depth - 1)
        code.place(skip)
      }
      else => count_to(edit rng, edit code, scope, depth - 1, x)
    }
  }
}

// The test is at the top of the loop or at its bottom.
fn count_to(edit rng: Rng, edit code: Builder, scope: Scope, depth: Size, limit: Register) {
  (counter, again, done) = (code.move(0.0), code.label(), code.label())
  tests_first = rng.below(2) == 0
  code.place(again)
  if tests_first { code.jump_unless(counter, :less, limit, done) }
  inner = Scope { ..scope, counters: scope.counters + [counter], exits: scope.exits + [done] }
  statements(edit rng, edit code, inner, depth)
  code.add(counter, 1.0, into: counter)
  if tests_first { code.jump(again) } else { code.jump_if(counter, :less, limit, again) }
  code.place(done)
}

fn value(edit rng: Rng, edit code: Builder, scope: Scope) -> Register {
  input = pick(edit rng, scope.inputs)
  match rng.below(6) {
    0 => code.move(number(edit rng))
    1 => code.size(input)
    2 => code.load(input, F64(rng.below(2)))
    3 if not scope.counters.is_empty() => code.load(input, pick(edit rng, scope.counters))
    else => pick(edit rng, scope.variables + scope.counters)
  }
}
