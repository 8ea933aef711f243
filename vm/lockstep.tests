import random { Rng }
import ../optics { Medium, Surface }
import ../specialiser { Builder, Machine }
import ../tests/machines { expect_each }
import ../tests/tangled { pick }
import ./bytecode { Program }
import ./compile { compile }

// Counts the runs that a team would leave to be made again, one by one.
fn count_given_up<n>(program: Program, items: [[F64; n]]) -> Int {
  (code, frame) = compile(program)
  var team = Team.new(frame[..code.frame_size]), results = Results.new(items.size)
  results.restart(items.size)
  spec work = Workload { blocks: program.blocks, arrays: [], max_steps: 1_000_000 }
  team.run(code, [], items, 1_000_000, 0, edit results, proof_only(work)).count_ones()
}

// Nearly flat surfaces that have no numbers in common, and then a stop.
fn long_lens(count: Size, coefficient_count: Size) -> List<Surface> {
  surfaces = List.filled_by(count, at => {
    n = F64(at)
    Surface {
      radius: 10_000.0 + n,
      aperture: 20.0 + n / 100.0,
      medium: if at % 2 == 0 { Medium { index: 1.5 + n / 1000.0, abbe: 50.0 } } else { optics.air },
      gap: 1.0 + n / 1000.0,
      coefficients: List.filled_by(
        coefficient_count,
        k => (1.0 + n / 100.0) * 1e-7 * (0.001).powi(k),
      ),
    }
  })

  surfaces + [Surface { radius: 0.0, aperture: 4.5, medium: optics.air, gap: 1.0 }]
}

test "rays that a stop blocks behind a long lens aren't traced again" {
  (count, coefficient_count) = each((10, 9), (11, 9), (13, 9), (16, 9), (34, 0), (100, 0))
  lens = optics.describe(long_lens(count, coefficient_count))
  program = specialiser.specialise(optics.tracer(), [lens, [optics.d_line], none]).program
  rays = List.filled_by(lane_count, at => [0.0, F64(at % 10), 0.0, 0.0])
  Machine.new(program).run_each([], rays, run => {
    if run.index % 10 >= 5 { expect run.answers() fails :trap(1, _) }
    if run.index == 4 and count == 10 { expect (run.answers()[1] - 3.999284297).abs() < 1e-8 }
  })

  expect count_given_up(program, rays) == 0
}

// Traps if its input is one of the numbers from 0 to 19, and otherwise finishes. Between its tests
// it makes values from new constants, and they're all still needed at the end.
fn sieve(edit rng: Rng, values_between: Size) -> Program {
  var code = Builder.new()
  x = code.load(code.input(), 0.0)
  var values = List.filled(1, x)
  for number in 0..20 {
    for _ in 0..values_between { values.push(code.add(x, rng.float())) }
    if rng.below(4) == 0 { code.output(x) }

    kept = code.label()
    code.jump_unless(x, :equal, F64(number), kept)
    if rng.below(2) == 0 {
      code.trap(number, rng.float())
    } else {
      code.trap(number, pick(edit rng, values))
    }

    code.place(kept)
  }

  for value in values { code.output(value) }
  code.build()
}

test "no run that traps is made again, however many constants and registers its program has" {
  for seed in 0..100 {
    var rng = random.new(u64(seed))
    program = sieve(edit rng, pick(edit rng, [0, 5, 15, 40]))
    items =
      List.filled_by(lane_count, at => [F64(if at < fewest_lanes { 20 } else { rng.below(25) })])
    expect (seed, count_given_up(program, items)) == (seed, 0)
    expect_each(seed, program, [], items, 10_000)
  }
}
