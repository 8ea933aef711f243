// Checks the bits and the costs of the demo's rays, with the lens and the wavelength known.

import ../demo/rays { phone_rays, sample_rays }
import ../optics { Ray, Surface, phone_lens, sample_lens }
import ../specialiser { Fault }
import ./lenses { sample_with_nine_coefficients, with_passes }
import ./tracing { Digest, machine_for }

// The steps of each ray that lands, and of each that's lost.
data Costs { landed: List<Int> = [], lost: List<Int> = [] }

fn Costs.of(lens: [Surface], rays: [Ray]) -> Costs {
  var costs = Costs {}
  machine_for(lens).run_each([], rays.map(ray => ray.numbers()), run => {
    if run.outputs.is_empty() { costs.lost.push(run.steps) } else { costs.landed.push(run.steps) }
  })

  costs
}

fn Costs.take_one_path(self) -> Bool { @landed.min() == @landed.max() }

test "the spherical sample keeps its recorded bits and losses, at 583 instructions a ray" {
  set_time_limit(120s)
  var machine =
    machine_for(if each(false, true) { with_passes(sample_lens, 1) } else { sample_lens })
  var digest = Digest {}, losses = List<(Int, Fault)>(), steps = 0
  for at, ray in sample_rays() {
    spot = machine.run([ray.numbers()]) catch Fault(fault) {
      losses.push((at, fault))
      steps += machine.steps
      continue
    }

    digest.add_spot(spot[0], spot[1])
    steps += machine.steps
  }

  digest.add("{losses}")
  expect digest.value == 8110560374723959845 and steps <= 58_370_756
}

test "with four passes at twelve mild aspheres, rays take one path and under 4,200 instructions" {
  set_time_limit(120s)
  costs = Costs.of(with_passes(sample_with_nine_coefficients(), 4), sample_rays())
  expect costs.landed.sum() + costs.lost.sum() < 4200 * 100_000
  expect costs.landed.size == 85_740 and costs.take_one_path()
}

// A search in vain takes more steps than this whole lens, and would be made by one ray at a time.
test "twelve mild aspheres lose rays without searching for them" {
  set_time_limit(120s)
  costs = Costs.of(sample_lens.map(surface => Surface { ..surface, conic: -0.01 }), sample_rays())
  expect costs.lost.max() is some(most) and costs.landed.all(steps => steps > most)
}

test "with seven passes, all the rays that get through the phone lens take one path" {
  set_time_limit(120s)
  costs = Costs.of(with_passes(phone_lens, 7), phone_rays())
  expect costs.landed.size == 78_485 and costs.take_one_path()
}
