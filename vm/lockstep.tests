import ../optics { Medium, Surface }
import ../specialiser
import ./bytecode { Program }
import ./compile { compile }

// Counts the runs that a team would leave to be made again, one by one.
fn count_given_up<n>(program: Program, items: [[F64; n]]) -> Int {
  (code, frame) = compile(program)
  var team = Team.new(frame[..code.frame_size]), results = Results.new(items.size)
  results.restart(items.size)
  spec share = Share { blocks: program.blocks, arrays: [], max_steps: 1_000_000 }
  team.run(code, [], items, 1_000_000, 0, edit results, proof_only(share)).count_ones()
}

// Nearly flat surfaces that have no numbers in common, and then a stop.
fn long_lens(count: Size, coefficient_count: Size) -> List<Surface> {
  surfaces = List.filled_by(count, at => {
    n = F64(at)
    Surface {
      radius: 10_000.0 + n,
      aperture: 20.0 + n / 100.0,
      medium: if at % 2 == 0 { Medium { index: 1.5 + n / 1000.0, abbe: 50.0 } } else { optics.air },
      gap: 1.0 + n / 1000.0,
      coefficients: List.filled_by(
        coefficient_count,
        k => (1.0 + n / 100.0) * 1e-7 * (0.001).powi(k),
      ),
    }
  })

  surfaces + [Surface { radius: 0.0, aperture: 4.5, medium: optics.air, gap: 1.0 }]
}

test "rays that a stop blocks behind a long lens aren't traced again" {
  (count, coefficient_count) = each((10, 9), (11, 9), (13, 9), (16, 9), (34, 0), (100, 0))
  lens = optics.describe(long_lens(count, coefficient_count))
  program = specialiser.specialise(optics.tracer(), [lens, [optics.d_line], none]).program
  rays = List.filled_by(lane_count, at => [0.0, F64(at % 10), 0.0, 0.0])
  specialiser.Machine.new(program).run_each([], rays, run => {
    if run.index % 10 >= 5 { expect run.answers() fails :trap(1, _) }
    if run.index == 4 and count == 10 { expect (run.answers()[1] - 3.999284297).abs() < 1e-8 }
  })

  expect count_given_up(program, rays) == 0
}
