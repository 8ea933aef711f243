// Checks which loops are unrolled, and that those which aren't cost little.

import ../specialiser { Builder, Machine, Program, specialise }

// Adds up the unknown numbers this many times, and then each known number times the first unknown
// one. It outputs that total, and then the sums.
fn sums_in_a_row(count: Size) -> Program {
  var code = Builder.new()
  (known, unknown) = (code.input(), code.input())
  sums = List.filled_by(count, _ => {
    (sum, at, again, done) = (code.move(0.0), code.move(0.0), code.label(), code.label())
    code.place(again)
    code.jump_unless(at, :less, code.size(unknown), done)
    code.add(sum, code.load(unknown, at), into: sum)
    code.add(at, 1.0, into: at)
    code.jump(again)
    code.place(done)
    sum
  })

  (first, total, at) = (code.load(unknown, 0.0), code.move(0.0), code.move(0.0))
  (again, done) = (code.label(), code.label())
  code.place(again)
  code.jump_unless(at, :less, code.size(known), done)
  code.add(total, code.multiply(code.load(known, at), first), into: total)
  code.add(at, 1.0, into: at)
  code.jump(again)
  code.place(done)
  code.output(total)
  for sum in sums { code.output(sum) }
  code.build()
}

test "unknown sums in a row leave the budget for the known loop after them" {
  (count, most) = each((8, 500), (40, 1200))
  special = specialise(sums_in_a_row(count), [List.filled_by(100, at => F64(at + 1)), none])
  expect not special.fell_back and special.program.instruction_count() <= most

  var machine = Machine.new(special.program)
  expect machine.run([[2.0, 3.0, 4.0]]) == [10_100.0].list() + List.filled(count, 9.0)
  expect count > 8 or machine.steps <= 400
}
