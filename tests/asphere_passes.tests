// Checks that a surface's passes change what its search costs, and not where a ray lands.

import ../optics { Passes, Ray, d_line, describe, phone_lens, sample_lens, tracer }
import ../specialiser { Machine }
import ./lenses { asphere, sample_with_nine_coefficients, with_passes }
import ./plain_optics { Fate, lost_at }
import ./tracing { fate, steps_when_known }

test "one pass is enough for a ray through the vertex, and each further one costs the same" {
  (plate, ray) = ([asphere(0.0, 0.0, [0.0001], 10.0, 100.0)], Ray { x: 0.0, y: 0.0, slope_y: 0.3 })
  (for_one, for_five) = (steps_when_known(with_passes(plate, 1), ray), steps_when_known(plate, ray))
  expect for_one <= 134 and for_one < for_five <= 310

  passes = each(1..=12)
  lens = with_passes(plate, passes)
  expect fate(lens, ray).is_at(0.0, 19.518001459)
  expect 4 * (steps_when_known(lens, ray) - for_one) == (passes - 1) * (for_five - for_one)
}

test "two passes are enough for a ray that's parallel to the axis" {
  lens = with_passes([asphere(10.0, -4.0 / 9.0, [], 20.0, 30.0)], 2)
  ray = Ray { x: 0.0, y: each(1.0, 11.0, 13.0) }
  expect fate(lens, ray).is_at(0.0, 0.0) and steps_when_known(lens, ray) <= 170
  expect fate(lens, Ray { x: 0.0, y: 14.0 }) == lost_at(0, :blocked)
}

test "four passes are enough for mild aspheres" {
  lens = with_passes(sample_with_nine_coefficients(), 4)
  expect fate(lens, Ray { x: 1.0, y: 2.0, slope_y: 0.1 }).is_at(-0.000957291, 4.992151632)
}

test "a ray that hasn't settled when its passes are up searches on, and lands where it should" {
  passes = each(1..=12)
  plate = with_passes([asphere(0.0, 0.0, [0.0001], 10.0, 100.0)], passes)
  edge = Ray { x: 0.0, y: 10.0 }
  expect fate(plate, edge).is_at(0.0, -2.974256298)

  // This ray needs two passes, and finding that it hasn't settled after one takes six steps.
  if passes == 1 {
    expect steps_when_known(plate, edge) == steps_when_known(with_passes(plate, 2), edge) + 6
  }

  slanted = Ray { x: 0.3, y: -0.4, slope_x: 0.2, slope_y: 0.4 }
  expect fate(with_passes(phone_lens, passes), slanted).is_at(0.799698730, 1.603090200)
}

test "a lens can mix surfaces that give their passes with ones that don't" {
  var lens = copy phone_lens
  lens[1].passes = 12
  lens[6].passes = 4
  level = Ray { x: 0.0, y: 0.5 }
  expect fate(lens, level).is_at(0.0, 0.000647313)
  expect fate(lens, Ray { x: 0.3, y: -0.4, slope_x: 0.2, slope_y: 0.4 })
    .is_at(0.799698730, 1.603090200)
  expect fate(lens, Ray { x: 0.0, y: 0.0, slope_y: 0.7 }) == lost_at(5, :blocked)
  expect fate(lens, Ray { x: 0.0, y: 0.0, slope_y: 0.8 }) == lost_at(4, :reflected)

  // Seven more passes and one fewer cost what one more at each of the six aspheres does.
  expect steps_when_known(lens, level) == steps_when_known(with_passes(phone_lens, 6), level)
}

test "passes leave a sphere or a flat as it was" {
  expect describe(with_passes(sample_lens, each(1..=12))) == describe(sample_lens)
}

test "a trace ends even if its passes didn't come from describe" {
  var lens = describe([asphere(0.0, 0.0, [0.0001], 10.0, 100.0)]), machine = Machine.new(tracer())
  lens[6] = each(-1.0, 2.5, 1e300, F64.infinity(), F64.nan())
  spot = machine.run([lens, [d_line], Ray { x: 0.0, y: 10.0 }.numbers()], max_steps: 2000)
  expect Fate.lands(spot[0], spot[1]).is_at(0.0, -2.974256298)
}

test "a caller can test a number of passes before giving it" {
  expect Passes.of(each(0, 13)) is none and Passes.of(1) == 1 and Passes.of(12) == 12
}
