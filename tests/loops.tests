// Checks which loops are unrolled, and that those which aren't cost little.

import random
import ../specialiser { Builder, Machine, Program, Specialised, specialise }
import ./basics { power, run }
import ./plain
import ./series { Extra, Shape }

// Whether all the loops that read this known input have been unrolled.
fn is_unrolled(special: Specialised, array: Size = 0) -> Bool {
  not special.fell_back and not special.program.blocks.any(block => {
    block.instructions.any(
      instruction => instruction is :assign(_, :load(from, _)) and from.number == array
    )
  })
}

test "a loop with known control is unrolled" {
  special = specialise(power(), [[5.0], none])
  expect run(special.program, [[2.0]]) == [32.0] and not special.fell_back

  // A load, five multiplications, the output and the finish.
  expect special.program.blocks.size == 1 and special.program.instruction_count() == 8
}

test "a loop with unknown control stays a loop" {
  special = specialise(power(), [none, [2.0]])
  expect not special.fell_back
    and special.program.instruction_count() <= 2 * power().instruction_count()

  n = each(0, 1, 2, 40)
  expect run(special.program, [[F64(n)]]) == [F64(1 << n)]
}

// Outputs the value of a polynomial at each of some points, for the inputs coefficients and points.
fn polynomial() -> Program {
  var code = Builder.new()
  (coefficients, points) = (code.input(), code.input())
  (next_point, next_term, evaluated, end) = (code.label(), code.label(), code.label(), code.label())
  point = code.move(0.0)
  code.place(next_point)
  code.jump_unless(point, :less, code.size(points), end)
  (x, total, term) = (code.load(points, point), code.move(0.0), code.move(0.0))
  code.place(next_term)
  code.jump_unless(term, :less, code.size(coefficients), evaluated)
  code.add(code.multiply(total, x), code.load(coefficients, term), into: total)
  code.add(term, 1.0, into: term)
  code.jump(next_term)
  code.place(evaluated)
  code.output(total)
  code.add(point, 1.0, into: point)
  code.jump(next_point)
  code.place(end)
  code.build()
}

test "a known loop is unrolled inside an unknown one" {
  special = specialise(polynomial(), [[1.0, 2.0, 3.0], none])
  expect is_unrolled(special)
  expect run(special.program, [[0.0, 1.0, 10.0]]) == [3.0, 6.0, 123.0]
}

test "a known loop is unrolled around an unknown one" {
  special = specialise(polynomial(), [none, [0.0, 1.0, 10.0]])
  expect is_unrolled(special, array: 1)
  expect run(special.program, [[1.0, 2.0, 3.0]]) == [3.0, 6.0, 123.0]
}

// Counts to n in each of some rounds, for the inputs [rounds] and [n, skips]. If `skips` is 1, it
// enters the counting loop in the middle, and so leaves out each 0.
fn rounds_of_counting() -> Program {
  var code = Builder.new()
  (rounds, counting) = (code.load(code.input(), 0.0), code.input())
  (n, skips, round) = (code.load(counting, 0.0), code.load(counting, 1.0), code.move(0.0))
  (next_round, again, middle) = (code.label(), code.label(), code.label())
  code.place(next_round)
  count = code.move(0.0)
  code.jump_if(skips, :equal, 1.0, middle)
  code.place(again)
  code.output(count)
  code.place(middle)
  code.jump_if(code.add(count, 1.0, into: count), :less, n, again)
  code.jump_if(code.add(round, 1.0, into: round), :less, rounds, next_round)
  code.build()
}

test "a known loop is unrolled around an unknown one that has two ways in" {
  special = specialise(rounds_of_counting(), [[2.0], none])
  expect not special.fell_back and special.program.instruction_count() < 50
  expect run(special.program, [[3.0, 0.0]]) == [0.0, 1.0, 2.0, 0.0, 1.0, 2.0]
  expect run(special.program, [[3.0, 1.0]]) == [1.0, 2.0, 1.0, 2.0]
}

// Outputs the items of its input before the first 0, apart from the negative ones.
fn skip_negatives() -> Program {
  var code = Builder.new()
  (items, at) = (code.input(), code.move(0.0))
  (again, end) = (code.label(), code.label())
  code.place(again)
  item = code.load(items, at)
  code.add(at, 1.0, into: at)
  code.jump_if(item, :less, 0.0, again)
  code.jump_if(item, :equal, 0.0, end)
  code.output(item)
  code.jump(again)
  code.place(end)
  code.build()
}

test "an unknown loop stays a loop, even if a pass can skip its test for leaving" {
  special = specialise(skip_negatives(), [none])
  expect not special.fell_back
    and special.program.instruction_count() <= 3 * skip_negatives().instruction_count()
  expect run(special.program, [[-1.0, 2.0, -3.0, -4.0, 5.0, 0.0, 6.0]]) == [2.0, 5.0]
}

test "an interpreter of known code is unrolled, though its passes skip its test for leaving" {
  // 1 doubles a number, 2 outputs it unless it's negative, and anything else stops.
  var code = Builder.new()
  (text, x, at) = (code.input(), code.load(code.input(), 0.0), code.move(0.0))
  (again, double, end) = (code.label(), code.label(), code.label())
  code.place(again)
  opcode = code.load(text, at)
  code.add(at, 1.0, into: at)
  code.jump_if(opcode, :equal, 1.0, double)
  code.jump_unless(opcode, :equal, 2.0, end)
  code.jump_if(x, :less, 0.0, again)
  code.output(x)
  code.jump(again)
  code.place(double)
  code.add(x, x, into: x)
  code.jump(again)
  code.place(end)

  special = specialise(code.build(), [[1.0, 2.0, 1.0, 1.0, 2.0, 0.0], none])
  expect is_unrolled(special)
  expect run(special.program, [[3.0]]) == [6.0, 24.0]
}

// Adds up the unknown numbers this many times, and then each known number times the first unknown
// one. It outputs that total, and then the sums.
fn sums_in_a_row(count: Size) -> Program {
  var code = Builder.new()
  (known, unknown) = (code.input(), code.input())
  sums = List.filled_by(count, _ => {
    (sum, at, again, done) = (code.move(0.0), code.move(0.0), code.label(), code.label())
    code.place(again)
    code.jump_unless(at, :less, code.size(unknown), done)
    code.add(sum, code.load(unknown, at), into: sum)
    code.add(at, 1.0, into: at)
    code.jump(again)
    code.place(done)
    sum
  })

  (first, total, at) = (code.load(unknown, 0.0), code.move(0.0), code.move(0.0))
  (again, done) = (code.label(), code.label())
  code.place(again)
  code.jump_unless(at, :less, code.size(known), done)
  code.add(total, code.multiply(code.load(known, at), first), into: total)
  code.add(at, 1.0, into: at)
  code.jump(again)
  code.place(done)
  code.output(total)
  for sum in sums { code.output(sum) }
  code.build()
}

test "unknown sums in a row leave the budget for the known loop after them" {
  (count, most) = each((8, 500), (40, 1200), (2000, 40_000))
  special = specialise(sums_in_a_row(count), [List.filled_by(100, at => F64(at + 1)), none])
  expect not special.fell_back and special.program.instruction_count() <= most

  var machine = Machine.new(special.program)
  expect machine.run([[2.0, 3.0, 4.0]]) == [10_100.0].list() + List.filled(count, 9.0)
  expect count > 8 or machine.steps <= 400
}

// Specialises the program for three known numbers, and checks that against the original.
fn checked(seed: Int, program: Program) -> Specialised {
  known: List<F64> = [2.0, 3.0, 5.0]
  special = specialise(program, [known, none])
  expect (seed, is_unrolled(special)) == (seed, true)

  inputs: List<List<F64>> = [[], [7.0], [1.0, 1.0, 1.0], [2.0, 0.0], [-1.0]]
  for unknown in inputs {
    original = plain.run(program, [known, unknown], 100_000)
    plain.expect_same(seed, original, plain.run(special.program, [unknown], original.steps))
  }

  special
}

test "unknown loops of any one shape add code and cost in proportion to their number" {
  var rng = random.new(1)
  program = series.program(edit rng, 40, [each(Shape.all)], [each(Extra.all)])
  special = checked(0, program)
  expect special.program.instruction_count() <= 3 * program.instruction_count()
  expect special.spent <= 8 * program.instruction_count()
}

test "so does any mix of them" {
  for seed in 0..100 {
    var rng = random.new(u64(seed))
    program = series.program(edit rng, 1 + seed, Shape.all, Extra.all)
    special = checked(seed, program)
    expect special.program.instruction_count() <= 3 * program.instruction_count()
    expect special.spent <= 8 * program.instruction_count()
  }
}

test "a known loop's counter stays known after an unknown break that comes before its own test" {
  var code = Builder.new()
  (items, x, at) = (code.input(), code.load(code.input(), 0.0), code.move(0.0))
  (search, rest) = (code.label(), code.label())
  code.place(search)
  code.jump_if(x, :equal, code.load(items, at), rest)
  code.jump_if(code.add(at, 1.0, into: at), :less, 2.0, search)
  code.place(rest)
  code.output(code.load(items, at))
  code.jump_if(code.add(at, 1.0, into: at), :less, code.size(items), rest)
  _ = checked(0, code.build())
}

// For each known factor, halves x until it's at most 1, and multiplies it by the factor. Both loops
// start at the same instruction.
fn halve_and_scale(tests_first: Bool) -> Program {
  var code = Builder.new()
  (factors, x, at) = (code.input(), code.load(code.input(), 0.0), code.move(0.0))
  (again, small) = (code.label(), code.label())
  code.place(again)
  if tests_first { code.jump_unless(x, :greater, 1.0, small) }
  code.multiply(x, 0.5, into: x)
  if tests_first { code.jump(again) } else { code.jump_if(x, :greater, 1.0, again) }
  code.place(small)
  code.multiply(x, code.load(factors, at), into: x)
  code.jump_if(code.add(at, 1.0, into: at), :less, code.size(factors), again)
  code.output(x)
  code.build()
}

test "a known loop is unrolled though its body starts with an unknown one" {
  (tests_first, answer, most) =
    each((false, 0.009250826906771871, 415), (true, 1.1841058440667995, 600))
  special = specialise(halve_and_scale(tests_first), [List.filled(100, 1.9), none])
  var machine = Machine.new(special.program)
  expect machine.run([[100.0]]) == [answer] and machine.steps <= most and is_unrolled(special)
}

test "whatever the unknown loop, padding the starts of those around it gains nothing" {
  (depth, shape, extra) = (each(1, 2, 3), each(Shape.all), each(Extra.all))
  shared = checked(0, series.nest(depth, shape, extra, is_padded: false)).program
  padded = checked(0, series.nest(depth, shape, extra, is_padded: true)).program
  expect shared.instruction_count() <= 2 * padded.instruction_count()

  unknown: List<F64> = [7.0, 7.0, 7.0]
  expect plain.run(shared, [unknown], 100_000).steps <= plain.run(padded, [unknown], 100_000).steps
}

test "a test of a known flag unrolls an unknown loop until the budget runs out, and does no harm" {
  var code = Builder.new()
  (flag, n) = (code.load(code.input(), 0.0), code.load(code.input(), 0.0))
  (count, again, done) = (code.move(0.0), code.label(), code.label())
  code.place(again)
  code.jump_if(flag, :greater, 0.0, done)
  code.jump_if(code.add(count, 1.0, into: count), :less, n, again)
  code.place(done)
  code.output(count)

  special = specialise(code.build(), [[0.0], none])
  var machine = Machine.new(special.program)
  expect special.fell_back
  expect machine.run([[50.0]]) == [50.0] and machine.run([[20_000.0]]) == [20_000.0]
}
