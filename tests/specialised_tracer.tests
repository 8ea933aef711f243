// Checks that a specialised tracer does what the general one does, and what that costs. A recorded
// limit is what the tracer took when it was measured, and a change shouldn't raise it.

import random
import ../optics { Ray, Surface, d_line, describe, f_line, phone_lens, sample_lens, tracer }
import ../specialiser { Fault, Machine }
import ./lenses {
  Designer, aimed_at, asphere, random_mixed_lens, random_ray, random_surface,
  sample_with_nine_coefficients, within,
}
import ./plain_optics { is_asphere, lost_at }
import ./tracing { Digest, fate, outcome, steps_when_known, trace_ray }

// Specialised for a lens, and for the F line too, to be compared with the general tracer.
type Tracers { lens: List<F64>, general: Machine, for_lens: Machine, for_blue: Machine }

fn Tracers.new(surfaces: [Surface]) -> Tracers {
  (general, lens) = (tracer(), describe(surfaces))
  any_colour = specialiser.specialise(general, [lens, none, none])
  blue = specialiser.specialise(general, [lens, [f_line], none])
  expect not any_colour.fell_back and not blue.fell_back
  Tracers {
    lens,
    general: Machine.new(general),
    for_lens: Machine.new(any_colour.program),
    for_blue: Machine.new(blue.program),
  }
}

// Expects all three to give a blue ray the same outcome, and returns that.
fn Tracers.compare(edit self, ray: Ray) -> ignorable Text {
  numbers = ray.numbers()
  expected = outcome(edit @general, [@lens, [f_line], numbers])
  expect outcome(edit @for_lens, [[f_line], numbers]) == expected
    and outcome(edit @for_blue, [numbers]) == expected
  expected
}

test "the specialised tracer gives the general one's bits and losses, in far fewer steps" {
  var rng = random.new(2)
  for round in 0..40 {
    var tracers = Tracers.new(
      if round == 0 {
        sample_lens
      } else {
        List.filled_by(round % 6, _ => random_surface(edit rng))
      }
    )
    for _ in 0..100 {
      tracers.compare(random_ray(edit rng, 9.0, 0.3))
      if round == 0 {
        expect 100 * tracers.for_lens.steps < 75 * tracers.general.steps
          and 100 * tracers.for_blue.steps < 65 * tracers.general.steps
      }
    }
  }
}

fn outcomes_together(machine: Machine, common: [[F64]], rays: [[F64; 4]]) -> List<Text> {
  var outcomes = List<Text>()
  machine.run_each(common, rays, run => {
    spot = run.answers() catch Fault(fault) { return outcomes.push("{fault}") }
    outcomes.push("{spot.map(x => x.bits())}")
  })

  outcomes
}

test "aspheres give the same bits and losses at any budget, and one by one or many at once" {
  set_time_limit(120s)
  var rng = random.new(8), general = Machine.new(tracer()), fell_back = 0
  var designer = Designer { gives_passes: each(false, true) }
  for round in 0..200 {
    (surfaces, width) = if round % 10 == 0 {
      (phone_lens, 0.7)
    } else {
      (random_mixed_lens(edit rng, 1 + round % 4), 6.0)
    }

    (lens, blue) = (describe(surfaces.map(surface => designer.revise(surface))), [f_line])
    rays = List.filled_by(70, _ => random_ray(edit rng, width, 0.6).numbers())
    expected = rays.map(ray => outcome(edit general, [lens, blue, ray]))
    expect outcomes_together(general, [lens, blue], rays) == expected

    for budget in [rng.below(3000), specialiser.default_budget] {
      for_blue = specialiser.specialise(tracer(), [lens, blue, none], budget)
      var machine = Machine.new(for_blue.program)
      expect rays.map(ray => outcome(edit machine, [ray])) == expected
      expect outcomes_together(machine, [], rays) == expected

      for_lens = specialiser.specialise(tracer(), [lens, none, none], budget)
      expect outcomes_together(Machine.new(for_lens.program), [blue], rays) == expected
      if for_blue.fell_back { fell_back += 1 }
    }
  }

  expect 50 < fell_back < 200
}

test "with no lens to unroll, the tracer keeps its loop" {
  special = specialiser.specialise(tracer(), [none, [f_line], none])
  expect not special.fell_back
    and special.program.instruction_count() < 3 * tracer().instruction_count()

  (lens, ray) = (describe(sample_lens), Ray { x: 1.0, y: 2.0 }.numbers())
  var general = Machine.new(tracer()), for_blue = Machine.new(special.program)
  expect outcome(edit for_blue, [lens, ray]) == outcome(edit general, [lens, [f_line], ray])
}

test "the default budget covers a lens of two hundred surfaces" {
  lens = describe(List.filled_by(200, at => sample_lens[at % 12]))
  expect not specialiser.specialise(tracer(), [lens, none, none]).fell_back
}

// A long lens that needed more of the budget could fall back, and its rays would take more steps.
test "each sample needs no more of the budget than is recorded" {
  lenses = [sample_lens, phone_lens, sample_with_nine_coefficients()]
  spent =
    lenses.map(lens => specialiser.specialise(tracer(), [describe(lens), [d_line], none]).spent)
  expect spent[0] <= 2313 and spent[1] <= 5539 and spent[2] <= 14_347
}

// `run_each` is only fast if nearly all rays take the same path, apart from where they're lost.
test "known aspheres take a quarter fewer steps, and 99% of the rays that land take the same number" {
  var rng = random.new(7)
  is_phone = each(true, false)
  lens = describe(if is_phone { phone_lens } else { sample_with_nine_coefficients() })
  special = specialiser.specialise(tracer(), [lens, [d_line], none])
  expect not special.fell_back
    and not specialiser.specialise(tracer(), [lens, none, none]).fell_back

  var general = Machine.new(tracer()), known = Machine.new(special.program)
  var landed = List<Int>(), general_steps = 0, known_steps = 0
  for _ in 0..2000 {
    ray = if is_phone {
      Ray { x: within(edit rng, 0.7), y: within(edit rng, 0.7), slope_y: 0.55 * rng.float() }
    } else {
      Ray { x: within(edit rng, 8.0), y: within(edit rng, 8.0) - 2.0, slope_y: 0.1 }
    }

    expect outcome(edit known, [ray.numbers()])
      == outcome(edit general, [lens, [d_line], ray.numbers()])
    general_steps += general.steps
    known_steps += known.steps
    if not known.outputs.is_empty() { landed.push(known.steps) }
  }

  expect 4 * known_steps <= 3 * general_steps and landed.size > 1400
  expect 100 * landed.count(steps => steps == landed.min()) >= 99 * landed.size
}

// A ray that searched in vain would part from the rest in `run_each`.
test "a shallow ray that passes outside the rim is blocked without a search" {
  lens = [asphere(each(10.0, -10.0), -4.0 / 9.0, [], each(10.0, 20.0), 30.0)]
  ray = Ray { x: 0.0, y: 14.0, slope_y: if lens[0].aperture == 10.0 { 0.3 } else { 0.0 } }
  expect fate(lens, ray) == lost_at(0, :blocked) and steps_when_known(lens, ray) < 50
}

test "a ray that only bisecting can place takes no more steps than is recorded" {
  lens = [asphere(10.0, 3.0, [], 100.0, 10.0)]
  expect steps_when_known(lens, aimed_at([0.0, 5.0, 2.5 - 1e-8], 0.0, -0.25)) <= 3215
}

// The steps that some rays took in the two specialised tracers.
data Steps { for_lens: Int = 0, for_blue: Int = 0 }

fn Steps.add(edit self, tracers: Tracers) {
  @for_lens += tracers.for_lens.steps
  @for_blue += tracers.for_blue.steps
}

test "lenses with no asphere keep their recorded bits and losses, and their steps once known" {
  var rng = random.new(3), digest = Digest {}, steps = Steps {}
  for round in 0..200 {
    var tracers = Tracers.new(List.filled_by(round % 6, _ => random_surface(edit rng)))
    for _ in 0..50 {
      digest.add(tracers.compare(random_ray(edit rng, 6.0, 1.0)))
      steps.add(tracers)
    }
  }

  expect digest.value == 17114524064828478393
  expect steps.for_lens <= 969_363 and steps.for_blue <= 863_735
}

// Rays that an asphere blocks are counted apart, since a search in vain takes so many steps.
test "aspheric lenses keep their recorded bits and losses, and their steps once known" {
  set_time_limit(120s)
  var rng = random.new(10), digest = Digest {}, blocked = Steps {}, others = Steps {}
  for round in 0..200 {
    lens = random_mixed_lens(edit rng, 1 + round % 4)
    var tracers = Tracers.new(lens)
    for _ in 0..50 {
      ray = random_ray(edit rng, 6.0, 1.0)
      digest.add(tracers.compare(ray))
      if trace_ray(edit tracers.general, lens, f_line, ray) is :lost(loss)
          and loss.cause == :blocked
          and is_asphere(lens[loss.surface]) {
        blocked.add(tracers)
      } else {
        others.add(tracers)
      }
    }
  }

  expect digest.value == 7364917722147009625
  expect others.for_lens <= 3_715_352 and others.for_blue <= 3_625_689
  expect blocked.for_lens <= 9_548_633 and blocked.for_blue <= 9_522_203
}
