// A small program, and a way to run one, for the specialiser's tests to share.

import ../specialiser { Builder, Machine, Program }

pub fn run(program: Program, inputs: [[F64]]) -> List<F64> {
  var machine = Machine.new(program)
  machine.run(inputs, max_steps: 100_000)
}

// Outputs x to the power n, for the inputs [n] and [x].
pub fn power() -> Program {
  var code = Builder.new()
  (n, x) = (code.load(code.input(), 0.0), code.load(code.input(), 0.0))
  (product, done) = (code.move(1.0), code.move(0.0))
  (again, end) = (code.label(), code.label())
  code.place(again)
  code.jump_unless(done, :less, n, end)
  code.multiply(product, x, into: product)
  code.add(done, 1.0, into: done)
  code.jump(again)
  code.place(end)
  code.output(product)
  code.build()
}
