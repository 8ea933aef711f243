import random
import ../tests/mazes
import ../tests/plain_flow
import ../tests/plain_specialiser
import ../tests/tangled { pick }

test "each loop's control is what a plain list of passes says, on a walk through deep loops" {
  for seed in 0..60 {
    var rng = random.new(u64(seed))
    (back, forward) = (pick(edit rng, [3, 10, 40]), pick(edit rng, [0, 3, 10]))
    blocks = mazes.program(edit rng, 40, back, forward, counts: false).blocks
    (loops, plain_loops) = (Loops.of(blocks, 100), plain_flow.loops(blocks))
    var log = PassLog.new(), passes = Passes.new(), plain = plain_specialiser.Passes.new(), at = 0
    for _ in 0..200 {
      (exit, is_decided) = (blocks[at].exit, rng.below(8) == 0)
      passes = log.after(passes, at, exit, is_decided, loops)
      plain.enter(at, plain_loops)
      plain.note_exit(exit, is_decided, plain_loops)
      for header, _ in plain_loops {
        expect (seed, log.has_unknown_control(passes, header, loops))
          == (seed, plain.has_unknown_control(header))
      }

      // It mostly goes on to the next block, which is deeper in the loops.
      at = match exit {
        :jump(target) => target
        :branch(branch) => if rng.below(8) == 0 { branch.yes } else { branch.no }
        :trap(_, _) | :finish => break
      }
    }
  }
}
