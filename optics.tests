// Checks the tracer on spheres and flats, on the sample lenses, and on numbers that make no sense.

import random
import ./specialiser { Machine }
import ./tests/lenses {
  glass, random_mixed_lens, random_ray, random_surface, sample_with_nine_coefficients, within,
}
import ./tests/plain_optics { lost_at, plain_fate }
import ./tests/tracing { fate, outcome, trace_ray }

test "the tracer agrees with plain geometry, on lenses that lose rays in every way" {
  var machine = Machine.new(tracer()), rng = random.new(1), causes = Set<Cause>(), landed = 0
  for round in 0..5000 {
    lens = List.filled_by(rng.below(5), _ => random_surface(edit rng))
    wavelength = 0.55 + within(edit rng, 0.15)
    ray = random_ray(edit rng, 6.0, 1.0)
    actual = trace_ray(edit machine, lens, wavelength, ray)
    expect (round, actual.is_near(plain_fate(lens, wavelength, ray))) == (round, true)
    if actual is :lost(loss) { causes.add(loss.cause) } else { landed += 1 }
  }

  expect causes == Set.of(Cause.all) and landed > 1000
}

test "one surface focuses where the textbook says" {
  // The focus is at radius * index / (index - 1).
  expect fate([glass(10.0, 1.5, 30.0)], Ray { x: 0.001, y: 0.0 }) is :lands(x, _)
    and x.abs() < 1e-11
}

test "blue light bends more than red" {
  (lens, ray) = ([glass(10.0, 1.5, 30.0)], Ray { x: 0.001, y: 0.0 })
  expect fate(lens, ray, f_line) is :lands(blue, _) and blue < 0.0
  expect fate(lens, ray, c_line) is :lands(red, _) and red > 0.0
}

fn singlet(medium: Medium) -> List<Surface> {
  [
    Surface { radius: 50.0, aperture: 10.0, medium, gap: 4.0 },
    Surface { radius: 0.0, aperture: 10.0, medium: air, gap: 94.0 },
  ]
}

test "a singlet brings rays near its focus, and blocks one just outside its aperture" {
  lens = singlet(Medium { index: 1.5168, abbe: 64.17 })
  expect fate(lens, Ray { x: 0.0, y: 1.0 }).is_at(0.0, 0.001042489)
  expect fate(lens, Ray { x: 0.0, y: 5.0 }).is_at(0.0, -0.008829196)
  expect fate(lens, Ray { x: 0.0, y: 10.001 }) == lost_at(0, :blocked)
}

test "an index of 1 is air whatever the Abbe number, and a ray just at the aperture gets through" {
  medium = Medium { index: 1.0, abbe: 0.0 }
  lens = [Surface { radius: 0.0, aperture: 5.0, medium, gap: 10.0 }]
  expect fate(lens, Ray { x: 3.0, y: 4.0, slope_x: 0.5 }).is_at(8.0, 4.0)
  expect fate(lens, Ray { x: 3.0, y: 4.001, slope_x: 0.5 }) == lost_at(0, :blocked)
}

test "the sample lens focuses at 50 mm, and its iris stops a wide ray" {
  expect sample_lens.size == 12
  ray = Ray { x: each(-6.0, 0.0, 6.0), y: each(-6.0, 0.0, 4.0), slope_y: 0.02 }
  expect fate(sample_lens, ray) is :lands(x, y) and x.hypot(y - 50.0 * 0.02) < 0.02
  expect fate(sample_lens, Ray { x: 9.5, y: 0.0 }) == :lost(Loss { cause: :blocked, surface: 6 })
}

test "the sample lens lands a slanted ray near its image, and blocks one that's too high" {
  expect fate(sample_lens, Ray { x: 0.0, y: 2.0, slope_y: 0.1 }) is :lands(_, y)
    and y.to_fixed(2) == "4.99"
  expect fate(sample_lens, Ray { x: 0.0, y: 12.0, slope_y: 0.1 }) == lost_at(2, :blocked)
}

test "the phone lens lands rays at their known spots, and loses steep ones" {
  expect fate(phone_lens, Ray { x: 0.0, y: 0.5 }).is_at(0.0, 0.000647313)
  expect fate(phone_lens, Ray { x: 0.3, y: -0.4, slope_x: 0.2, slope_y: 0.4 })
    .is_at(0.799698730, 1.603090200)
  expect fate(phone_lens, Ray { x: 0.0, y: 0.6, slope_y: 0.55 }, f_line).is_at(0.0, 2.188126033)
  expect fate(phone_lens, Ray { x: 0.0, y: 0.0, slope_y: 0.7 }) == lost_at(5, :blocked)
  expect fate(phone_lens, Ray { x: 0.0, y: 0.0, slope_y: 0.8 }) == lost_at(4, :reflected)
}

test "twelve surfaces can have nine coefficients each" {
  expect fate(sample_with_nine_coefficients(), Ray { x: 1.0, y: 2.0, slope_y: 0.1 })
    .is_at(-0.000957291, 4.992151632)
}

test "a ray that isn't a number is lost" {
  expect fate(sample_lens, Ray { x: F64.nan(), y: 0.0 })
    == :lost(Loss { cause: :missed, surface: 0 })
}

test "a wavelength or a glass's Abbe number of 0 is a fault, and not a loss" {
  (index, abbe, wavelength) = each((1.5168, 64.17, 0.0), (1.5, 0.0, d_line))
  (lens, ray) = (describe(singlet(Medium { index, abbe })), Ray { x: 0.0, y: 1.0 }.numbers())
  var machine = Machine.new(tracer())
  expect machine.run([lens, [wavelength], ray]) fails :division_by_zero
  expect loss_of(:division_by_zero) is none
}

test "a trap whose code isn't a cause is no loss" { expect loss_of(:trap(7, -2.0)) is none }

fn with_last_gap(lens: [Surface], gap: F64) -> List<Surface> {
  var changed = copy lens
  changed[lens.size - 1].gap = gap
  changed
}

test "a last gap that's infinite or isn't a number blocks a ray at the last surface" {
  gap = each(F64.nan(), F64.infinity(), -F64.infinity())
  (sample, phone) = (with_last_gap(sample_lens, gap), with_last_gap(phone_lens, gap))
  expect fate(sample, Ray { x: 0.0, y: 2.0, slope_y: 0.1 }) == lost_at(11, :blocked)
  expect fate(sample, Ray { x: 0.0, y: 12.0, slope_y: 0.1 }) == lost_at(2, :blocked)
  expect fate(phone, Ray { x: 0.0, y: 0.5 }) == lost_at(6, :blocked)
}

test "no ray lands if any gap isn't finite, and one that's lost before that gap is lost in the same way" {
  var rng = random.new(14), general = Machine.new(tracer()), at_last = 0
  for round in 0..300 {
    lens = if round % 2 == 0 {
      random_mixed_lens(edit rng, 1 + round % 3)
    } else {
      List.filled_by(1 + round % 3, _ => random_surface(edit rng))
    }

    var broken = copy lens
    at = rng.below(lens.size)
    broken[at].gap = [F64.nan(), F64.infinity(), -F64.infinity()][rng.below(3)]
    numbers = describe(broken)
    var known = Machine.new(specialiser.specialise(tracer(), [numbers, [d_line], none]).program)
    for _ in 0..20 {
      ray = random_ray(edit rng, 6.0, 0.5)
      (sound, actual) =
        (trace_ray(edit general, lens, d_line, ray), trace_ray(edit general, broken, d_line, ray))
      if sound is :lost(loss) and loss.surface <= at {
        expect (round, actual) == (round, sound)
      } else if at == lens.size - 1 {
        expect (round, actual) == (round, lost_at(at, :blocked))
        at_last += 1
      } else {
        expect (round, actual is :lost(_)) == (round, true)
      }

      expect outcome(edit known, [ray.numbers()])
        == outcome(edit general, [numbers, [d_line], ray.numbers()])
    }
  }

  expect at_last > 1000
}
