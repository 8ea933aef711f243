import ./machine { Machine }

fn run(take code: Builder, inputs: [[F64]]) -> List<F64> {
  var machine = Machine.new(code.build())
  machine.run(inputs, max_steps: 1000)
}

test "each call emits its own operation" {
  var code = Builder.new()
  squares = code.table([0.0, 1.0, 4.0])
  x = code.move(-2.25)
  for result in [
    code.negate(x),
    code.abs(x),
    code.floor(x),
    code.sqrt(2.25),
    code.add(x, 3.0),
    code.subtract(x, 3.0),
    code.multiply(x, 3.0),
    code.divide(x, 3.0),
    code.min(x, 3.0),
    code.max(x, 3.0),
    code.load(squares, 2.0),
    code.size(squares),
  ] {
    code.output(result)
  }

  expect run(code, []) == [2.25, 2.25, -3.0, 1.5, 0.75, -5.25, -6.75, -0.75, -2.25, 3.0, 4.0, 3.0]
}

test "each call writes the register that it's given" {
  var code = Builder.new()
  (squares, x) = (code.table([0.0, 1.0, 4.0]), code.move(-2.25))
  targets = List.filled_by(13, _ => code.move(9.0))
  code.move(x, into: targets[0])
  code.negate(x, into: targets[1])
  code.abs(x, into: targets[2])
  code.floor(x, into: targets[3])
  code.sqrt(2.25, into: targets[4])
  code.add(x, 3.0, into: targets[5])
  code.subtract(x, 3.0, into: targets[6])
  code.multiply(x, 3.0, into: targets[7])
  code.divide(x, 3.0, into: targets[8])
  code.min(x, 3.0, into: targets[9])
  code.max(x, 3.0, into: targets[10])
  code.load(squares, 2.0, into: targets[11])
  code.size(squares, into: targets[12])
  for target in targets { code.output(target) }
  expect run(code, [])
    == [-2.25, 2.25, 2.25, -3.0, 1.5, 0.75, -5.25, -6.75, -0.75, -2.25, 3.0, 4.0, 3.0]
}

test "jump_if jumps when its comparison holds, and jump_unless when it doesn't, even on a NaN" {
  (comparison, x) = (each(Comparison.all), each(0.0, 1.0, 2.0, F64.nan()))
  var code = Builder.new()
  (first, second) = (code.label(), code.label())
  code.jump_if(x, comparison, 1.0, first)
  code.output(0.0)
  code.place(first)
  code.jump_unless(x, comparison, 1.0, second)
  code.output(1.0)
  code.place(second)
  expect run(code, []) == [if comparison.holds(x, 1.0) { 1.0 } else { 0.0 }]
}

test "a loop adds up its input" {
  var code = Builder.new()
  items = code.input()
  (total, at) = (code.move(0.0), code.move(0.0))
  (again, done) = (code.label(), code.label())
  code.place(again)
  code.jump_unless(at, :less, code.size(items), done)
  code.add(total, code.load(items, at), into: total)
  code.add(at, 1.0, into: at)
  code.jump(again)
  code.place(done)
  code.output(total)
  expect run(code, [[1.0, 2.0, 4.0]]) == [7.0] and run(code, [[]]) == [0.0]
}

test "a trap ends the run, unless it's jumped over" {
  var code = Builder.new()
  x = code.load(code.input(), 0.0)
  fine = code.label()
  code.jump_if(x, :greater, 0.0, fine)
  code.trap(7, x)
  code.place(fine)
  expect run(code, [[1.0]]) == []
  expect run(code, [[-2.0]]) fails :trap(7, _)
}

test "a label that's used has to be placed exactly once" {
  var code = Builder.new()
  label = code.label()
  expect run(code, []) == []
  code.jump(label)
  expect code.build() fails :never_placed(Label { number: 0 })
  code.place(label)
  code.place(label)
  expect code.build() fails :placed_twice(Label { number: 0 })
}

test "an array has to be declared" {
  var code = Builder.new()
  code.size(ArrayId { number: 0 })
  expect code.build() fails :unknown_array
}

test "a refusal says what's wrong with the code" {
  first = Label { number: 0 }
  expect "{BuildError.never_placed(first)}" == "label 0 is jumped to, but never placed"
  expect "{BuildError.placed_twice(first)}" == "label 0 is placed twice"
  expect "{BuildError.unknown_array}" == "the code reads an array that this builder didn't declare"
}
