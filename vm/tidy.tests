import random
import ../tests/plain
import ../tests/tangled
import ./bytecode { Exit }

fn block(outputs: [F64], exit: Exit) -> Block {
  Block { instructions: outputs.map(x => :output(:constant(x))), exit }
}

fn tidied(take blocks: List<Block>) -> List<Block> { tidy(Program { arrays: [], blocks }).blocks }

test "a chain of jumps becomes one block, and unreachable code goes" {
  blocks = [
    block([1.0], :jump(2)),
    block([9.0], :jump(3)),
    block([], :jump(3)),
    block([2.0], :finish),
  ]
  expect tidied(blocks) == [block([1.0, 2.0], :finish)]
}

test "an empty loop stays a loop" {
  expect tidied([block([], :jump(1)), block([], :jump(2)), block([], :jump(1))])
    == [block([], :jump(1)), block([], :jump(1))]
}

test "a tidied program does the same, in no more steps" {
  for seed in 0..3000 {
    var rng = random.new(u64(seed))
    program = tangled.program(edit rng)
    inputs = tangled.inputs(edit rng)
    original = plain.run(program, inputs, 80)
    plain.expect_same(seed, original, plain.run(tidy(program), inputs, original.steps))
  }
}
