import random { Rng }
import ./specialiser { Machine }
import ./tests/lenses {
  Designer, aimed_at, asphere, glass, random_asphere, random_dome, random_mixed_lens, random_ray,
  random_surface, sample_with_nine_coefficients, with_passes, within,
}
import ./tests/plain_optics {
  Fate, Vector, distance_between, is_asphere, is_on, lost_at, plain_crossings, plain_fate,
  plain_rim, plain_sag, plus, point_on, scaled,
}
import ./tests/tracing { fate, outcome, steps_when_known, trace_ray }

test "the tracer agrees with plain geometry, on lenses that lose rays in every way" {
  var machine = Machine.new(tracer()), rng = random.new(1), causes = Set<Cause>(), landed = 0
  for round in 0..5000 {
    lens = List.filled_by(rng.below(5), _ => random_surface(edit rng))
    wavelength = 0.55 + within(edit rng, 0.15)
    ray = random_ray(edit rng, 6.0, 1.0)
    actual = trace_ray(edit machine, lens, wavelength, ray)
    expect (round, actual.is_near(plain_fate(lens, wavelength, ray))) == (round, true)
    if actual is :lost(loss) { causes.add(loss.cause) } else { landed += 1 }
  }

  expect causes == Set.of(Cause.all) and landed > 1000
}

test "one surface focuses where the textbook says" {
  // The focus is at radius * index / (index - 1).
  expect fate([glass(10.0, 1.5, 30.0)], Ray { x: 0.001, y: 0.0 }) is :lands(x, _)
    and x.abs() < 1e-11
}

test "blue light bends more than red" {
  (lens, ray) = ([glass(10.0, 1.5, 30.0)], Ray { x: 0.001, y: 0.0 })
  expect fate(lens, ray, f_line) is :lands(blue, _) and blue < 0.0
  expect fate(lens, ray, c_line) is :lands(red, _) and red > 0.0
}

test "the sample lens focuses at 50 mm, and its iris stops a wide ray" {
  expect sample_lens.size == 12
  ray = Ray { x: each(-6.0, 0.0, 6.0), y: each(-6.0, 0.0, 4.0), slope_y: 0.02 }
  expect fate(sample_lens, ray) is :lands(x, y) and x.hypot(y - 50.0 * 0.02) < 0.02
  expect fate(sample_lens, Ray { x: 9.5, y: 0.0 }) == :lost(Loss { cause: :blocked, surface: 6 })
}

test "a ray that isn't a number is lost" {
  expect fate(sample_lens, Ray { x: F64.nan(), y: 0.0 })
    == :lost(Loss { cause: :missed, surface: 0 })
}

test "the specialised tracer gives the general one's bits and losses, in far fewer steps" {
  var rng = random.new(2)
  for round in 0..40 {
    var tracers = Tracers.new(
      if round == 0 {
        sample_lens
      } else {
        List.filled_by(round % 6, _ => random_surface(edit rng))
      }
    )
    for _ in 0..100 {
      tracers.compare(random_ray(edit rng, 9.0, 0.3))
      if round == 0 {
        expect 100 * tracers.for_lens.steps < 75 * tracers.general.steps
          and 100 * tracers.for_blue.steps < 65 * tracers.general.steps
      }
    }
  }
}

test "the default budget covers a lens of two hundred surfaces" {
  lens = describe(List.filled_by(200, at => sample_lens[at % 12]))
  expect not specialiser.specialise(tracer(), [lens, none, none]).fell_back
}

test "with no lens to unroll, the tracer keeps its loop" {
  special = specialiser.specialise(tracer(), [none, [f_line], none])
  expect not special.fell_back
    and special.program.instruction_count() < 3 * tracer().instruction_count()

  (lens, ray) = (describe(sample_lens), Ray { x: 1.0, y: 2.0 }.numbers())
  var general = Machine.new(tracer()), for_blue = Machine.new(special.program)
  expect outcome(edit for_blue, [lens, ray]) == outcome(edit general, [lens, [f_line], ray])
}

// Specialised for a lens, and for the F line too, to be compared with the general tracer.
type Tracers { lens: List<F64>, general: Machine, for_lens: Machine, for_blue: Machine }

fn Tracers.new(surfaces: [Surface]) -> Tracers {
  (general, lens) = (tracer(), describe(surfaces))
  any_colour = specialiser.specialise(general, [lens, none, none])
  blue = specialiser.specialise(general, [lens, [f_line], none])
  expect not any_colour.fell_back and not blue.fell_back
  Tracers {
    lens,
    general: Machine.new(general),
    for_lens: Machine.new(any_colour.program),
    for_blue: Machine.new(blue.program),
  }
}

// Expects all three to give a blue ray the same outcome, and returns that.
fn Tracers.compare(edit self, ray: Ray) -> ignorable Text {
  numbers = ray.numbers()
  expected = outcome(edit @general, [@lens, [f_line], numbers])
  expect outcome(edit @for_lens, [[f_line], numbers]) == expected
    and outcome(edit @for_blue, [numbers]) == expected
  expected
}

// A hash of what some rays did, in order.
type Digest { value: u64 = 0 }

fn Digest.add(edit self, text: Str) {
  for byte in text.bytes { @value = (@value ^ u64(byte)) *% 0x100_0000_01b3 }
}

// The steps that some rays took in the two specialised tracers.
data Steps { for_lens: Int = 0, for_blue: Int = 0 }

fn Steps.add(edit self, tracers: Tracers) {
  @for_lens += tracers.for_lens.steps
  @for_blue += tracers.for_blue.steps
}

test "lenses with no asphere keep their recorded bits and losses, and their steps once known" {
  var rng = random.new(3), digest = Digest {}, steps = Steps {}
  for round in 0..200 {
    var tracers = Tracers.new(List.filled_by(round % 6, _ => random_surface(edit rng)))
    for _ in 0..50 {
      digest.add(tracers.compare(random_ray(edit rng, 6.0, 1.0)))
      steps.add(tracers)
    }
  }

  expect digest.value == 17114524064828478393
  expect steps.for_lens <= 969_363 and steps.for_blue <= 863_735
}

test "an ellipsoid focuses perfectly, and ends before its aperture" {
  lens = [asphere(10.0, -4.0 / 9.0, [], 20.0, 30.0)]
  expect fate(lens, Ray { x: 0.0, y: each(0.0, 1.0, 11.0, 13.0, 13.416) }).is_at(0.0, 0.0)
  expect fate(lens, Ray { x: 0.0, y: each(13.417, 14.0) }) == lost_at(0, :blocked)
}

test "a corrector plate takes a ray just at its aperture, whatever the aperture's sign" {
  lens = [asphere(0.0, 0.0, [0.0001], each(10.0, -10.0), 100.0)]
  expect fate(lens, Ray { x: 0.0, y: 10.0 }).is_at(0.0, -2.974256298)
  expect fate(lens, Ray { x: 0.0, y: 10.001 }) == lost_at(0, :blocked)
}

test "an asphere takes a ray that misses the sphere beneath it" {
  (inner, outer) = (Ray { x: 0.0, y: 4.0, slope_y: 0.5 }, Ray { x: 0.0, y: 5.0, slope_y: 1.0 })
  lens = [asphere(5.0, 0.0, [-0.006], 4.5, 10.0)]
  expect fate(lens, inner).is_at(0.0, 8.076703698) and fate(lens, outer) == lost_at(0, :blocked)
  expect fate([asphere(5.0, 0.0, [0.0], 4.5, 10.0)], each(inner, outer)) == lost_at(0, :missed)
}

test "the aperture applies where the ray crosses, even if that's behind it" {
  lens = [asphere(-10.0, -1.0, [], 8.0, 20.0)]
  expect fate(lens, Ray { x: 0.0, y: 9.0, slope_y: 0.5 }).is_at(0.0, 20.824543812)
  expect fate(lens, Ray { x: 0.0, y: 7.5, slope_y: -0.5 }) == lost_at(0, :blocked)
}

test "an asphere blocks a ray if the ray or any term isn't a number" {
  var numbers = [0.0, 1.0, 0.0, 0.0, 0.0, 0.0001, 0.0]
  numbers[each(0..7)] = F64.nan()
  [x, y, slope_x, slope_y, conic, a4, a6] = numbers
  lens = [asphere(each(0.0, 20.0), conic, [a4, a6], 10.0, 100.0)]
  expect fate(lens, Ray { x, y, slope_x, slope_y }) == lost_at(0, :blocked)
}

test "terms that are all 0 leave a sphere as it was" {
  zero = each(0.0, -0.0)
  lens = sample_lens.map(surface => Surface { ..surface, conic: zero, coefficients: [zero; 3] })
  expect describe(lens) == describe(sample_lens)
}

test "aspheres agree with plain geometry, among spheres and however often they're crossed" {
  var machine = Machine.new(tracer()), rng = random.new(4), causes = Set<Cause>(), landed = 0
  var designer = Designer { gives_passes: each(false, true) }
  for round in 0..5000 {
    lens = random_mixed_lens(edit rng, 1 + rng.below(3)).map(surface => designer.revise(surface))
    wavelength = 0.55 + within(edit rng, 0.15)
    (x, y, steepest) = (within(edit rng, 6.0), within(edit rng, 6.0), 0.3 * F64(1 << rng.below(5)))
    ray = Ray { x, y, slope_x: within(edit rng, steepest), slope_y: within(edit rng, steepest) }
    actual = trace_ray(edit machine, lens, wavelength, ray)
    is_allowed = any choice in 0..27 { actual.is_near(plain_fate(lens, wavelength, ray, choice)) }
    expect (round, is_allowed) == (round, true)
    if actual is :lost(loss) { causes.add(loss.cause) } else { landed += 1 }
  }

  expect causes == Set.of(Cause.all) and landed > 1000
}

// Takes one asphere and a ray, and outputs the point at which the tracer would bend it, and then
// the curvature and normal_z of the hit.
fn crossing_finder() -> Machine {
  var code = Builder.new()
  lens = code.input()
  ray = launch(edit code, code.input())
  (radius, aperture, count) = (code.load(lens, 0.0), code.load(lens, 1.0), code.load(lens, 5.0))
  curvature = curvature_of(edit code, radius)
  shape = read_asphere(edit code, lens, code.move(6.0), count, curvature, aperture)
  hit = Hit { curvature, normal_z: code.move(0.0), cosine: code.move(0.0) }
  meet_asphere(edit code, ray, shape, hit, code.move(0.0))
  for number in [ray.x, ray.y, ray.z, hit.curvature, hit.normal_z] { code.output(number) }
  Machine.new(code.build() catch e { panic("{e}") })
}

// Returns none if the ray is blocked. It panics at any other fault, if the search doesn't end, and
// if the normal isn't a unit vector.
fn crossing(edit finder: Machine, surface: Surface, ray: Ray) -> Vector? {
  point = finder.run([describe([surface]), ray.numbers()], max_steps: 1_000_000) catch e {
    if e is Fault(fault) and loss_of(fault) == Loss { cause: :blocked, surface: 0 } { return none }
    panic("{e}")
  }

  [x, y, z, curvature, normal_z] = point else panic("it outputs five numbers")
  length = (curvature * x.hypot(y)).hypot(normal_z)
  if not ((length - 1.0).abs() < 1e-9) { panic("the normal's length is {length}") }
  [x, y, z]
}

test "a single crossing is found to 1e-9 mm, however steep the ray or near the rim" {
  set_time_limit(120s)

  // A steep ray grazes a shallow surface, and so is close to it long before it crosses.
  shallowness = each(1.0, 1e5)
  var finder = crossing_finder(), rng = random.new(5), steep = 0
  var designer = Designer { gives_passes: each(false, true) }
  for round in 0..10_000 {
    deep = designer.revise(random_asphere(edit rng))
    surface = Surface {
      ..deep,
      radius: deep.radius * shallowness,
      coefficients: deep.coefficients.map(coefficient => coefficient / shallowness),
    }

    r = plain_rim(surface) * (1.0 - 10.0.pow(-6.0 * rng.float().powi(2)))
    angle = within(edit rng, 3.14)
    point: Vector = [r * angle.cos(), r * angle.sin(), plain_sag(surface, r).0]
    steepest = shallowness * 10.0.pow(within(edit rng, 4.0))
    ray = aimed_at(point, within(edit rng, steepest), within(edit rng, steepest))
    [only] = plain_crossings(surface, point, [ray.slope_x, ray.slope_y, 1.0]) else continue

    // The walk can step over a pair of crossings, and then it finds some other than the target.
    if not only.is_front_to_back or distance_between(only.point, point) > 1e-6 { continue }
    found = crossing(edit finder, surface, ray) else panic("round {round} is blocked")
    expect (round, distance_between(found, point) < 1e-9) == (round, true)
    if steepest > 100.0 * shallowness { steep += 1 }
  }

  expect steep > 100
}

test "a ray that all but lies in a flat asphere is bent where it crosses" {
  var finder = crossing_finder()
  (flat, slope_y) = (asphere(0.0, -1.0, [], 5.0, 10.0), each(1e3, 1e13, 1e100))
  expect crossing(edit finder, flat, Ray { x: 1.0, y: 3.0, slope_y }) is some(found)
    and distance_between(found, [1.0, 3.0, 0.0]) < 1e-9
  expect crossing(edit finder, flat, Ray { x: 1.0, y: 6.0, slope_y }) is none
}

test "a ray that all but lies in the plane of the rim is never bent outside it" {
  // The first is a ring-shaped hill, whose rim is at z = 0. The second's is at z = 1.
  (a6, rim_z) = each((-1.0 / 4096.0, 0.0), (0.0, 1.0))
  surface = asphere(0.0, 0.0, [1.0 / 256.0, a6], 4.0, 10.0)
  var finder = crossing_finder(), rng = random.new(9), found_count = 0
  for round in 0..2000 {
    steepest = 10.0.pow(10.0 + 8.0 * rng.float())
    point: Vector = [within(edit rng, 4.0), within(edit rng, 4.0), rim_z]
    ray = aimed_at(point, within(edit rng, steepest), within(edit rng, steepest))
    found = crossing(edit finder, surface, ray) else continue
    expect (round, is_on(surface, found)) == (round, true)
    found_count += 1
  }

  expect found_count > 500
}

test "an ellipsoid reaches all the way to where it's upright" {
  var finder = crossing_finder()
  for tenths in 1..200 {
    surface = asphere(F64(tenths) / 10.0, 0.3, [], 100.0, 10.0)
    (depth, r) = (surface.radius / 1.3, plain_rim(surface))

    // This is 1e-8 mm short of the rim, where r differs from the rim's by less than rounding.
    point: Vector = [0.0, r, depth - 1e-8]
    expect crossing(edit finder, surface, aimed_at(point, 0.0, -0.25)) is some(found)
      and distance_between(found, point) < 1e-9
  }
}

test "a search that starts level with an upright rim doesn't stop there" {
  // The ray is nearest to the vertex at r = 5, which is where the ellipsoid ends.
  var finder = crossing_finder()
  surface = asphere(10.0, 3.0, [], 100.0, 10.0)
  ray = Ray { x: 0.0, y: 5.3125 + 4.0 * F64.epsilon() * F64(each(-4..5)), slope_y: -0.25 }
  expect crossing(edit finder, surface, ray) is some(found) and is_on(surface, found)
}

test "an aperture can be as wide as you like" {
  aperture = each(1e3, 1e30, 1e300, F64.infinity())
  plate = asphere(0.0, 0.0, [0.0001], aperture, 100.0)
  expect fate([plate], Ray { x: 0.0, y: 10.0 }).is_at(0.0, -2.974256298)

  (narrow, ray) = (asphere(10.0, -3.0, [], 20.0, 30.0), Ray { x: 1.0, y: 2.0, slope_y: 0.4 })
  expect fate([Surface { ..narrow, aperture }], ray).is_near(plain_fate([narrow], d_line, ray))
}

// Often a number that no real lens or ray has.
fn wild(edit rng: Rng, usual: F64) -> F64 {
  odd = [0.0, 1.0, 5e-324, 1e-160, 1e-17, 1e17, 1e160, 1e308, F64.infinity(), F64.nan()]
  match rng.below(12) {
    0 => odd[rng.below(odd.size)].copysign(within(edit rng, 1.0))
    1 => within(edit rng, 1.0) * 10.0.pow(within(edit rng, 20.0))
    2 => 0.0
    else => usual
  }
}

test "whatever the numbers, a search ends, and either blocks the ray or finds the surface" {
  set_time_limit(120s)
  var finder = crossing_finder(), rng = random.new(6), found_count = 0
  var designer = Designer { gives_passes: each(false, true) }
  for round in 0..30_000 {
    tame = designer.revise(random_asphere(edit rng))
    surface = Surface {
      ..tame,
      radius: wild(edit rng, tame.radius),
      aperture: wild(edit rng, tame.aperture),
      conic: wild(edit rng, tame.conic),
      coefficients: tame.coefficients.map(coefficient => wild(edit rng, coefficient)),
    }

    if not is_asphere(surface) { continue }
    numbers = [6.0, 6.0, 1.0, 1.0].map(limit => wild(edit rng, within(edit rng, limit)))
    ray = Ray { x: numbers[0], y: numbers[1], slope_x: numbers[2], slope_y: numbers[3] }
    found = crossing(edit finder, surface, ray) else continue
    expect (round, is_on(surface, found)) == (round, true)
    found_count += 1
  }

  expect found_count > 5000
}

test "the phone lens lands rays at their known spots, and loses steep ones" {
  expect fate(phone_lens, Ray { x: 0.0, y: 0.5 }).is_at(0.0, 0.000647313)
  expect fate(phone_lens, Ray { x: 0.3, y: -0.4, slope_x: 0.2, slope_y: 0.4 })
    .is_at(0.799698730, 1.603090200)
  expect fate(phone_lens, Ray { x: 0.0, y: 0.6, slope_y: 0.55 }, f_line).is_at(0.0, 2.188126033)
  expect fate(phone_lens, Ray { x: 0.0, y: 0.0, slope_y: 0.7 }) == lost_at(5, :blocked)
  expect fate(phone_lens, Ray { x: 0.0, y: 0.0, slope_y: 0.8 }) == lost_at(4, :reflected)
}

test "twelve surfaces can have nine coefficients each" {
  expect fate(sample_with_nine_coefficients(), Ray { x: 1.0, y: 2.0, slope_y: 0.1 })
    .is_at(-0.000957291, 4.992151632)
}

// `run_each` is only fast if nearly all rays take the same path, apart from where they're lost.
test "known aspheres take a quarter fewer steps, and 99% of the rays that land take the same number" {
  var rng = random.new(7)
  is_phone = each(true, false)
  lens = describe(if is_phone { phone_lens } else { sample_with_nine_coefficients() })
  special = specialiser.specialise(tracer(), [lens, [d_line], none])
  expect not special.fell_back
    and not specialiser.specialise(tracer(), [lens, none, none]).fell_back

  var general = Machine.new(tracer()), known = Machine.new(special.program)
  var landed = List<Int>(), general_steps = 0, known_steps = 0
  for _ in 0..2000 {
    ray = if is_phone {
      Ray { x: within(edit rng, 0.7), y: within(edit rng, 0.7), slope_y: 0.55 * rng.float() }
    } else {
      Ray { x: within(edit rng, 8.0), y: within(edit rng, 8.0) - 2.0, slope_y: 0.1 }
    }

    expect outcome(edit known, [ray.numbers()])
      == outcome(edit general, [lens, [d_line], ray.numbers()])
    general_steps += general.steps
    known_steps += known.steps
    if not known.outputs.is_empty() { landed.push(known.steps) }
  }

  expect 4 * known_steps <= 3 * general_steps and landed.size > 1400
  expect 100 * landed.count(steps => steps == landed.min()) >= 99 * landed.size
}

fn outcomes_together(machine: Machine, common: [[F64]], rays: [[F64; 4]]) -> List<Text> {
  var outcomes = List<Text>()
  machine.run_each(common, rays, run => {
    spot = run.answers() catch Fault(fault) { return outcomes.push("{fault}") }
    outcomes.push("{spot.map(x => x.bits())}")
  })

  outcomes
}

test "aspheres give the same bits and losses at any budget, and one by one or many at once" {
  set_time_limit(120s)
  var rng = random.new(8), general = Machine.new(tracer()), fell_back = 0
  var designer = Designer { gives_passes: each(false, true) }
  for round in 0..200 {
    (surfaces, width) = if round % 10 == 0 {
      (phone_lens, 0.7)
    } else {
      (random_mixed_lens(edit rng, 1 + round % 4), 6.0)
    }

    (lens, blue) = (describe(surfaces.map(surface => designer.revise(surface))), [f_line])
    rays = List.filled_by(70, _ => random_ray(edit rng, width, 0.6).numbers())
    expected = rays.map(ray => outcome(edit general, [lens, blue, ray]))
    expect outcomes_together(general, [lens, blue], rays) == expected

    for budget in [rng.below(3000), specialiser.default_budget] {
      for_blue = specialiser.specialise(tracer(), [lens, blue, none], budget)
      var machine = Machine.new(for_blue.program)
      expect rays.map(ray => outcome(edit machine, [ray])) == expected
      expect outcomes_together(machine, [], rays) == expected

      for_lens = specialiser.specialise(tracer(), [lens, none, none], budget)
      expect outcomes_together(Machine.new(for_lens.program), [blue], rays) == expected
      if for_blue.fell_back { fell_back += 1 }
    }
  }

  expect 50 < fell_back < 200
}

// Rays that an asphere blocks are counted apart, since a search in vain takes so many steps.
test "aspheric lenses keep their recorded bits and losses, and their steps once known" {
  set_time_limit(120s)
  var rng = random.new(10), digest = Digest {}, blocked = Steps {}, others = Steps {}
  for round in 0..200 {
    lens = random_mixed_lens(edit rng, 1 + round % 4)
    var tracers = Tracers.new(lens)
    for _ in 0..50 {
      ray = random_ray(edit rng, 6.0, 1.0)
      digest.add(tracers.compare(ray))
      if trace_ray(edit tracers.general, lens, f_line, ray) is :lost(loss)
          and loss.cause == :blocked
          and is_asphere(lens[loss.surface]) {
        blocked.add(tracers)
      } else {
        others.add(tracers)
      }
    }
  }

  expect digest.value == 7364917722147009625
  expect others.for_lens <= 3_715_352 and others.for_blue <= 3_625_689
  expect blocked.for_lens <= 9_548_633 and blocked.for_blue <= 9_522_203
}

// A long lens that needed more of the budget could fall back, and its rays would take more steps.
test "each sample needs no more of the budget than is recorded" {
  lenses = [sample_lens, phone_lens, sample_with_nine_coefficients()]
  spent =
    lenses.map(lens => specialiser.specialise(tracer(), [describe(lens), [d_line], none]).spent)
  expect spent[0] <= 2313 and spent[1] <= 5539 and spent[2] <= 14_347
}

test "four passes are enough for mild aspheres" {
  lens = with_passes(sample_with_nine_coefficients(), 4)
  expect fate(lens, Ray { x: 1.0, y: 2.0, slope_y: 0.1 }).is_at(-0.000957291, 4.992151632)
}

test "two passes are enough for a ray that's parallel to the axis" {
  lens = with_passes([asphere(10.0, -4.0 / 9.0, [], 20.0, 30.0)], 2)
  ray = Ray { x: 0.0, y: each(1.0, 11.0, 13.0) }
  expect fate(lens, ray).is_at(0.0, 0.0) and steps_when_known(lens, ray) <= 170
  expect fate(lens, Ray { x: 0.0, y: 14.0 }) == lost_at(0, :blocked)
}

test "one pass is enough for a ray through the vertex, and each further one costs the same" {
  (plate, ray) = ([asphere(0.0, 0.0, [0.0001], 10.0, 100.0)], Ray { x: 0.0, y: 0.0, slope_y: 0.3 })
  (for_one, for_five) = (steps_when_known(with_passes(plate, 1), ray), steps_when_known(plate, ray))
  expect for_one <= 134 and for_one < for_five <= 310

  passes = each(1..=12)
  lens = with_passes(plate, passes)
  expect fate(lens, ray).is_at(0.0, 19.518001459)
  expect 4 * (steps_when_known(lens, ray) - for_one) == (passes - 1) * (for_five - for_one)
}

test "a ray that hasn't settled when its passes are up searches on, and lands where it should" {
  passes = each(1..=12)
  plate = with_passes([asphere(0.0, 0.0, [0.0001], 10.0, 100.0)], passes)
  edge = Ray { x: 0.0, y: 10.0 }
  expect fate(plate, edge).is_at(0.0, -2.974256298)

  // This ray needs two passes, and finding that it hasn't settled after one takes six steps.
  if passes == 1 {
    expect steps_when_known(plate, edge) == steps_when_known(with_passes(plate, 2), edge) + 6
  }

  slanted = Ray { x: 0.3, y: -0.4, slope_x: 0.2, slope_y: 0.4 }
  expect fate(with_passes(phone_lens, passes), slanted).is_at(0.799698730, 1.603090200)
}

test "a lens can mix surfaces that give their passes with ones that don't" {
  var lens = copy phone_lens
  lens[1].passes = 12
  lens[6].passes = 4
  level = Ray { x: 0.0, y: 0.5 }
  expect fate(lens, level).is_at(0.0, 0.000647313)
  expect fate(lens, Ray { x: 0.3, y: -0.4, slope_x: 0.2, slope_y: 0.4 })
    .is_at(0.799698730, 1.603090200)
  expect fate(lens, Ray { x: 0.0, y: 0.0, slope_y: 0.7 }) == lost_at(5, :blocked)
  expect fate(lens, Ray { x: 0.0, y: 0.0, slope_y: 0.8 }) == lost_at(4, :reflected)

  // Seven more passes and one fewer cost what one more at each of the six aspheres does.
  expect steps_when_known(lens, level) == steps_when_known(with_passes(phone_lens, 6), level)
}

test "passes leave a sphere or a flat as it was" {
  expect describe(with_passes(sample_lens, each(1..=12))) == describe(sample_lens)
}

test "a trace ends even if its passes didn't come from describe" {
  var lens = describe([asphere(0.0, 0.0, [0.0001], 10.0, 100.0)]), machine = Machine.new(tracer())
  lens[6] = each(-1.0, 2.5, 1e300, F64.infinity(), F64.nan())
  spot = machine.run([lens, [d_line], Ray { x: 0.0, y: 10.0 }.numbers()], max_steps: 2000)
  expect Fate.lands(spot[0], spot[1]).is_at(0.0, -2.974256298)
}

test "a caller can test a number of passes before giving it" {
  expect Passes.of(each(0, 13)) is none and Passes.of(1) == 1 and Passes.of(12) == 12
}

test "a ray whose line crosses a steep asphere twice is bent where it goes from front to back" {
  (dome, bowl) = (asphere(10.0, -1e-9, [], 10.0, 30.0), asphere(-10.0, -1e-9, [], 10.0, 30.0))
  expect fate([dome], Ray { x: 0.0, y: 5.5, slope_y: 0.5 }).is_at(0.0, 4.678533140)
  expect fate([bowl], Ray { x: 0.0, y: -5.5, slope_y: 0.5 }).is_at(0.0, -9.486103516)

  ellipsoid = asphere(10.0, -4.0 / 9.0, [], 13.0, 30.0)
  (y, spot) = each((5.0, 7.406493065), (6.0, 5.531935370), (4.5, 8.040843771))
  expect fate([ellipsoid], Ray { x: 0.0, y, slope_y: 0.6 }).is_at(0.0, spot)
}

test "a condenser takes a ray that nearly grazes it, and blocks one that passes by" {
  lens = with_passes([asphere(8.8, -1.0, [0.00009], 12.0, 14.0)], each(1, 5, 12))
  expect fate(lens, Ray { x: 2.0, y: 3.0, slope_x: 0.2, slope_y: 1.0 })
    .is_at(1.635666180, 6.811513343)
  expect fate(lens, Ray { x: 0.0, y: 4.0, slope_y: 1.0 }).is_at(0.0, 6.843399222)
  expect fate(lens, Ray { x: 0.0, y: 4.5, slope_y: 1.0 }) == lost_at(0, :blocked)
}

test "a generous aperture loses no slanted ray" {
  plate = asphere(0.0, 0.0, [0.0001], each(10.0, 100.0, 1e30, F64.infinity()), 100.0)
  expect fate([plate], Ray { x: 0.0, y: 1.0, slope_y: 0.02 }).is_at(0.0, 2.319847109)
}

// Many of these are close to the rim.
fn random_distance(edit rng: Rng, surface: Surface) -> F64 {
  plain_rim(surface) * (1.0 - 10.0.pow(-6.0 * rng.float().powi(4)))
}

test "a dome or a bowl takes a ray through any two of its points, however wide its aperture" {
  set_time_limit(120s)
  var finder = crossing_finder(), rng = random.new(12)
  var designer = Designer { gives_passes: each(false, true) }
  for round in 0..5000 {
    surface = designer.revise(random_dome(edit rng))
    (a, b) = (
      point_on(surface, random_distance(edit rng, surface), within(edit rng, 3.14)),
      point_on(surface, random_distance(edit rng, surface), within(edit rng, 3.14)),
    )

    // Between the points, the line is behind a dome and in front of a bowl.
    is_dome = a[2] > 0.0
    entry = if (a[2] < b[2]) == is_dome { a } else { b }
    ray = aimed_at(entry, (b[0] - a[0]) / (b[2] - a[2]), (b[1] - a[1]) / (b[2] - a[2]))
    aperture = surface.aperture * [1.0, 1.0, 10.0, F64.infinity()][round % 4]
    found = crossing(edit finder, Surface { ..surface, aperture }, ray)
      else panic("round {round} is blocked")
    expect (round, distance_between(found, entry) < 1e-9) == (round, true)
  }
}

test "a ray that dips into a dome or a bowl by a hair is taken, and one that clears it is blocked" {
  set_time_limit(120s)
  var finder = crossing_finder(), rng = random.new(13)
  var designer = Designer { gives_passes: each(false, true) }
  for round in 0..3000 {
    surface = designer.revise(random_dome(edit rng))
    r = plain_rim(surface) * (0.05 + 0.94 * rng.float())
    (angle, turn) = (within(edit rng, 3.14), within(edit rng, 1.5))

    // A line with these slopes touches the surface at the point.
    point = point_on(surface, r, angle)
    slope = 1.0 / (plain_sag(surface, r).1 * turn.cos())
    (slope_x, slope_y) = (slope * (angle + turn).cos(), slope * (angle + turn).sin())
    inward: Vector = [0.0, 0.0, point[2] * 10.0.pow(-3.0 - 9.0 * rng.float())]
    clear = aimed_at(plus(point, scaled(inward, -1.0)), slope_x, slope_y)
    expect (round, crossing(edit finder, surface, clear) is none) == (round, true)

    dip = plus(point, inward)
    found = crossing(edit finder, surface, aimed_at(dip, slope_x, slope_y))
      else panic("round {round} is blocked")
    is_entry = (found[2] < dip[2]) == (point[2] > 0.0)
    expect (round, is_on(surface, found), is_entry) == (round, true, true)
  }
}

test "an infinite aperture takes a ray that all but lies in the plane of the vertex" {
  var finder = crossing_finder()
  plate = asphere(0.0, 0.0, [0.0001], F64.infinity(), 10.0)
  expect crossing(edit finder, plate, Ray { x: 0.0, y: 0.0, slope_y: 1e10 }) is some(found)
    and distance_between(found, [0.0, 0.0, 0.0]) < 1e-9
}

test "a ray that's too far out to be followed to the surface is blocked" {
  var finder = crossing_finder()
  needle = asphere(3.4, -1.0, [-1.0], 1e160, 10.0)
  expect crossing(edit finder, needle, Ray { x: 0.0, y: 2.1e9, slope_y: 0.68 }) is none
}

// A ray that searched in vain would part from the rest in `run_each`.
test "a shallow ray that passes outside the rim is blocked without a search" {
  lens = [asphere(each(10.0, -10.0), -4.0 / 9.0, [], each(10.0, 20.0), 30.0)]
  ray = Ray { x: 0.0, y: 14.0, slope_y: if lens[0].aperture == 10.0 { 0.3 } else { 0.0 } }
  expect fate(lens, ray) == lost_at(0, :blocked) and steps_when_known(lens, ray) < 50
}

test "a ray that only bisecting can place takes no more steps than is recorded" {
  lens = [asphere(10.0, 3.0, [], 100.0, 10.0)]
  expect steps_when_known(lens, aimed_at([0.0, 5.0, 2.5 - 1e-8], 0.0, -0.25)) <= 3215
}

fn with_last_gap(lens: [Surface], gap: F64) -> List<Surface> {
  var changed = copy lens
  changed[lens.size - 1].gap = gap
  changed
}

test "a last gap that's infinite or isn't a number blocks a ray at the last surface" {
  gap = each(F64.nan(), F64.infinity(), -F64.infinity())
  (sample, phone) = (with_last_gap(sample_lens, gap), with_last_gap(phone_lens, gap))
  expect fate(sample, Ray { x: 0.0, y: 2.0, slope_y: 0.1 }) == lost_at(11, :blocked)
  expect fate(sample, Ray { x: 0.0, y: 12.0, slope_y: 0.1 }) == lost_at(2, :blocked)
  expect fate(phone, Ray { x: 0.0, y: 0.5 }) == lost_at(6, :blocked)
}

test "no ray lands if any gap isn't finite, and one that's lost before that gap is lost in the same way" {
  var rng = random.new(14), general = Machine.new(tracer()), at_last = 0
  for round in 0..300 {
    lens = if round % 2 == 0 {
      random_mixed_lens(edit rng, 1 + round % 3)
    } else {
      List.filled_by(1 + round % 3, _ => random_surface(edit rng))
    }

    var broken = copy lens
    at = rng.below(lens.size)
    broken[at].gap = [F64.nan(), F64.infinity(), -F64.infinity()][rng.below(3)]
    numbers = describe(broken)
    var known = Machine.new(specialiser.specialise(tracer(), [numbers, [d_line], none]).program)
    for _ in 0..20 {
      ray = random_ray(edit rng, 6.0, 0.5)
      (sound, actual) =
        (trace_ray(edit general, lens, d_line, ray), trace_ray(edit general, broken, d_line, ray))
      if sound is :lost(loss) and loss.surface <= at {
        expect (round, actual) == (round, sound)
      } else if at == lens.size - 1 {
        expect (round, actual) == (round, lost_at(at, :blocked))
        at_last += 1
      } else {
        expect (round, actual is :lost(_)) == (round, true)
      }

      expect outcome(edit known, [ray.numbers()])
        == outcome(edit general, [numbers, [d_line], ray.numbers()])
    }
  }

  expect at_last > 1000
}

fn singlet(medium: Medium) -> List<Surface> {
  [
    Surface { radius: 50.0, aperture: 10.0, medium, gap: 4.0 },
    Surface { radius: 0.0, aperture: 10.0, medium: air, gap: 94.0 },
  ]
}

test "a singlet brings rays near its focus, and blocks one just outside its aperture" {
  lens = singlet(Medium { index: 1.5168, abbe: 64.17 })
  expect fate(lens, Ray { x: 0.0, y: 1.0 }).is_at(0.0, 0.001042489)
  expect fate(lens, Ray { x: 0.0, y: 5.0 }).is_at(0.0, -0.008829196)
  expect fate(lens, Ray { x: 0.0, y: 10.001 }) == lost_at(0, :blocked)
}

test "an index of 1 is air whatever the Abbe number, and a ray just at the aperture gets through" {
  medium = Medium { index: 1.0, abbe: 0.0 }
  lens = [Surface { radius: 0.0, aperture: 5.0, medium, gap: 10.0 }]
  expect fate(lens, Ray { x: 3.0, y: 4.0, slope_x: 0.5 }).is_at(8.0, 4.0)
  expect fate(lens, Ray { x: 3.0, y: 4.001, slope_x: 0.5 }) == lost_at(0, :blocked)
}

test "a wavelength or a glass's Abbe number of 0 is a fault, and not a loss" {
  (index, abbe, wavelength) = each((1.5168, 64.17, 0.0), (1.5, 0.0, d_line))
  (lens, ray) = (describe(singlet(Medium { index, abbe })), Ray { x: 0.0, y: 1.0 }.numbers())
  var machine = Machine.new(tracer())
  expect machine.run([lens, [wavelength], ray]) fails :division_by_zero
  expect loss_of(:division_by_zero) is none
}

test "a trap whose code isn't a cause is no loss" { expect loss_of(:trap(7, -2.0)) is none }
