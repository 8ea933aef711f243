// Makes random programs with many loops.

import random { Rng }
import ../specialiser { Builder, Program }

// Returns a row of blocks that each may jump up to `back` blocks back, or `forward` blocks on. So
// it may have a deep nest of loops, or many in a row, and they may have many ways in and out.
//
// Each block writes a register of its own, and some branch on a known count. If that never
// changes, each block has one version, and so the budget reaches the deepest loops.
pub fn program(edit rng: Rng, size: Size, back: Size, forward: Size, counts: Bool) -> Program {
  var code = Builder.new()
  (x, count) = (code.load(code.input(), 0.0), code.move(0.0))
  labels = List.filled_by(size, _ => code.label())
  for at, label in labels {
    code.place(label)
    code.output(code.add(x, count))
    if counts and rng.below(10) == 0 { code.add(count, 1.0, into: count) }
    target = (at - back + rng.below(back + forward + 1)).clamp(0, size - 1)
    code.jump_if(if rng.below(10) == 0 { count } else { x }, :less, 0.0, labels[target])
  }

  code.build()
}
