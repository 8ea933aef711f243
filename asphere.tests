// Checks where a ray crosses an asphere, by whole traces and then by the search alone.

import random { Rng }
import ./specialiser { Machine }
import ./tests/lenses {
  Designer, aimed_at, asphere, random_asphere, random_dome, random_mixed_lens, with_passes, within,
}
import ./tests/plain_optics {
  Vector, distance_between, is_asphere, is_on, lost_at, plain_crossings, plain_fate, plain_rim,
  plain_sag, plus, point_on, scaled,
}
import ./tests/tracing { fate, trace_ray }

test "aspheres agree with plain geometry, among spheres and however often they're crossed" {
  var machine = Machine.new(tracer()), rng = random.new(4), causes = Set<Cause>(), landed = 0
  var designer = Designer { gives_passes: each(false, true) }
  for round in 0..5000 {
    lens = random_mixed_lens(edit rng, 1 + rng.below(3)).map(surface => designer.revise(surface))
    wavelength = 0.55 + within(edit rng, 0.15)
    (x, y, steepest) = (within(edit rng, 6.0), within(edit rng, 6.0), 0.3 * F64(1 << rng.below(5)))
    ray = Ray { x, y, slope_x: within(edit rng, steepest), slope_y: within(edit rng, steepest) }
    actual = trace_ray(edit machine, lens, wavelength, ray)
    is_allowed = any choice in 0..27 { actual.is_near(plain_fate(lens, wavelength, ray, choice)) }
    expect (round, is_allowed) == (round, true)
    if actual is :lost(loss) { causes.add(loss.cause) } else { landed += 1 }
  }

  expect causes == Set.of(Cause.all) and landed > 1000
}

test "an ellipsoid focuses perfectly, and ends before its aperture" {
  lens = [asphere(10.0, -4.0 / 9.0, [], 20.0, 30.0)]
  expect fate(lens, Ray { x: 0.0, y: each(0.0, 1.0, 11.0, 13.0, 13.416) }).is_at(0.0, 0.0)
  expect fate(lens, Ray { x: 0.0, y: each(13.417, 14.0) }) == lost_at(0, :blocked)
}

test "a corrector plate takes a ray just at its aperture, whatever the aperture's sign" {
  lens = [asphere(0.0, 0.0, [0.0001], each(10.0, -10.0), 100.0)]
  expect fate(lens, Ray { x: 0.0, y: 10.0 }).is_at(0.0, -2.974256298)
  expect fate(lens, Ray { x: 0.0, y: 10.001 }) == lost_at(0, :blocked)
}

test "an asphere takes a ray that misses the sphere beneath it" {
  (inner, outer) = (Ray { x: 0.0, y: 4.0, slope_y: 0.5 }, Ray { x: 0.0, y: 5.0, slope_y: 1.0 })
  lens = [asphere(5.0, 0.0, [-0.006], 4.5, 10.0)]
  expect fate(lens, inner).is_at(0.0, 8.076703698) and fate(lens, outer) == lost_at(0, :blocked)
  expect fate([asphere(5.0, 0.0, [0.0], 4.5, 10.0)], each(inner, outer)) == lost_at(0, :missed)
}

test "the aperture applies where the ray crosses, even if that's behind it" {
  lens = [asphere(-10.0, -1.0, [], 8.0, 20.0)]
  expect fate(lens, Ray { x: 0.0, y: 9.0, slope_y: 0.5 }).is_at(0.0, 20.824543812)
  expect fate(lens, Ray { x: 0.0, y: 7.5, slope_y: -0.5 }) == lost_at(0, :blocked)
}

test "an aperture can be as wide as you like" {
  aperture = each(1e3, 1e30, 1e300, F64.infinity())
  plate = asphere(0.0, 0.0, [0.0001], aperture, 100.0)
  expect fate([plate], Ray { x: 0.0, y: 10.0 }).is_at(0.0, -2.974256298)

  (narrow, ray) = (asphere(10.0, -3.0, [], 20.0, 30.0), Ray { x: 1.0, y: 2.0, slope_y: 0.4 })
  expect fate([Surface { ..narrow, aperture }], ray).is_near(plain_fate([narrow], d_line, ray))
}

test "a generous aperture loses no slanted ray" {
  plate = asphere(0.0, 0.0, [0.0001], each(10.0, 100.0, 1e30, F64.infinity()), 100.0)
  expect fate([plate], Ray { x: 0.0, y: 1.0, slope_y: 0.02 }).is_at(0.0, 2.319847109)
}

test "a ray whose line crosses a steep asphere twice is bent where it goes from front to back" {
  (dome, bowl) = (asphere(10.0, -1e-9, [], 10.0, 30.0), asphere(-10.0, -1e-9, [], 10.0, 30.0))
  expect fate([dome], Ray { x: 0.0, y: 5.5, slope_y: 0.5 }).is_at(0.0, 4.678533140)
  expect fate([bowl], Ray { x: 0.0, y: -5.5, slope_y: 0.5 }).is_at(0.0, -9.486103516)

  ellipsoid = asphere(10.0, -4.0 / 9.0, [], 13.0, 30.0)
  (y, spot) = each((5.0, 7.406493065), (6.0, 5.531935370), (4.5, 8.040843771))
  expect fate([ellipsoid], Ray { x: 0.0, y, slope_y: 0.6 }).is_at(0.0, spot)
}

test "a condenser takes a ray that nearly grazes it, and blocks one that passes by" {
  lens = with_passes([asphere(8.8, -1.0, [0.00009], 12.0, 14.0)], each(1, 5, 12))
  expect fate(lens, Ray { x: 2.0, y: 3.0, slope_x: 0.2, slope_y: 1.0 })
    .is_at(1.635666180, 6.811513343)
  expect fate(lens, Ray { x: 0.0, y: 4.0, slope_y: 1.0 }).is_at(0.0, 6.843399222)
  expect fate(lens, Ray { x: 0.0, y: 4.5, slope_y: 1.0 }) == lost_at(0, :blocked)
}

test "an asphere blocks a ray if the ray or any term isn't a number" {
  var numbers = [0.0, 1.0, 0.0, 0.0, 0.0, 0.0001, 0.0]
  numbers[each(0..7)] = F64.nan()
  [x, y, slope_x, slope_y, conic, a4, a6] = numbers
  lens = [asphere(each(0.0, 20.0), conic, [a4, a6], 10.0, 100.0)]
  expect fate(lens, Ray { x, y, slope_x, slope_y }) == lost_at(0, :blocked)
}

test "terms that are all 0 leave a sphere as it was" {
  zero = each(0.0, -0.0)
  lens = sample_lens.map(surface => Surface { ..surface, conic: zero, coefficients: [zero; 3] })
  expect describe(lens) == describe(sample_lens)
}

// Takes one asphere and a ray, and outputs the point at which the tracer would bend it, and then
// the tilt and normal_z of the hit.
fn crossing_finder() -> Machine {
  var code = Builder.new()
  lens = code.input()
  ray = launch(edit code, code.input())
  (radius, aperture, count) = (code.load(lens, 0.0), code.load(lens, 1.0), code.load(lens, 5.0))
  curvature = curvature_of(edit code, radius)
  shape = read_asphere(edit code, lens, code.move(6.0), count, curvature, aperture)
  hit = Hit.new(edit code, curvature)
  meet_asphere(edit code, ray, shape, hit, code.move(0.0))
  for number in [ray.x, ray.y, ray.z, hit.tilt, hit.normal_z] { code.output(number) }
  Machine.new(code.build() catch e { panic("{e}") })
}

// Returns none if the ray is blocked. It panics at any other fault, if the search doesn't end, and
// if the normal isn't a unit vector.
fn crossing(edit finder: Machine, surface: Surface, ray: Ray) -> Vector? {
  point = finder.run([describe([surface]), ray.numbers()], max_steps: 1_000_000) catch e {
    if e is Fault(fault) and loss_of(fault) == Loss { cause: :blocked, surface: 0 } { return none }
    panic("{e}")
  }

  [x, y, z, tilt, normal_z] = point else panic("it outputs five numbers")
  length = (tilt * x.hypot(y)).hypot(normal_z)
  if not ((length - 1.0).abs() < 1e-9) { panic("the normal's length is {length}") }
  [x, y, z]
}

test "a single crossing is found to 1e-9 mm, however steep the ray or near the rim" {
  set_time_limit(120s)

  // A steep ray grazes a shallow surface, and so is close to it long before it crosses.
  shallowness = each(1.0, 1e5)
  var finder = crossing_finder(), rng = random.new(5), steep = 0
  var designer = Designer { gives_passes: each(false, true) }
  for round in 0..10_000 {
    deep = designer.revise(random_asphere(edit rng))
    surface = Surface {
      ..deep,
      radius: deep.radius * shallowness,
      coefficients: deep.coefficients.map(coefficient => coefficient / shallowness),
    }

    r = plain_rim(surface) * (1.0 - 10.0.pow(-6.0 * rng.float().powi(2)))
    angle = within(edit rng, 3.14)
    point: Vector = [r * angle.cos(), r * angle.sin(), plain_sag(surface, r).0]
    steepest = shallowness * 10.0.pow(within(edit rng, 4.0))
    ray = aimed_at(point, within(edit rng, steepest), within(edit rng, steepest))
    [only] = plain_crossings(surface, point, [ray.slope_x, ray.slope_y, 1.0]) else continue

    // The walk can step over a pair of crossings, and then it finds some other than the target.
    if not only.is_front_to_back or distance_between(only.point, point) > 1e-6 { continue }
    found = crossing(edit finder, surface, ray) else panic("round {round} is blocked")
    expect (round, distance_between(found, point) < 1e-9) == (round, true)
    if steepest > 100.0 * shallowness { steep += 1 }
  }

  expect steep > 100
}

// Many of these are close to the rim.
fn random_distance(edit rng: Rng, surface: Surface) -> F64 {
  plain_rim(surface) * (1.0 - 10.0.pow(-6.0 * rng.float().powi(4)))
}

test "a dome or a bowl takes a ray through any two of its points, however wide its aperture" {
  set_time_limit(120s)
  var finder = crossing_finder(), rng = random.new(12)
  var designer = Designer { gives_passes: each(false, true) }
  for round in 0..5000 {
    surface = designer.revise(random_dome(edit rng))
    (a, b) = (
      point_on(surface, random_distance(edit rng, surface), within(edit rng, 3.14)),
      point_on(surface, random_distance(edit rng, surface), within(edit rng, 3.14)),
    )

    // Between the points, the line is behind a dome and in front of a bowl.
    is_dome = a[2] > 0.0
    entry = if (a[2] < b[2]) == is_dome { a } else { b }
    ray = aimed_at(entry, (b[0] - a[0]) / (b[2] - a[2]), (b[1] - a[1]) / (b[2] - a[2]))
    aperture = surface.aperture * [1.0, 1.0, 10.0, F64.infinity()][round % 4]
    found = crossing(edit finder, Surface { ..surface, aperture }, ray)
      else panic("round {round} is blocked")
    expect (round, distance_between(found, entry) < 1e-9) == (round, true)
  }
}

test "a ray that dips into a dome or a bowl by a hair is taken, and one that clears it is blocked" {
  set_time_limit(120s)
  var finder = crossing_finder(), rng = random.new(13)
  var designer = Designer { gives_passes: each(false, true) }
  for round in 0..3000 {
    surface = designer.revise(random_dome(edit rng))
    r = plain_rim(surface) * (0.05 + 0.94 * rng.float())
    (angle, turn) = (within(edit rng, 3.14), within(edit rng, 1.5))

    // A line with these slopes touches the surface at the point.
    point = point_on(surface, r, angle)
    slope = 1.0 / (plain_sag(surface, r).1 * turn.cos())
    (slope_x, slope_y) = (slope * (angle + turn).cos(), slope * (angle + turn).sin())
    inward: Vector = [0.0, 0.0, point[2] * 10.0.pow(-3.0 - 9.0 * rng.float())]
    clear = aimed_at(plus(point, scaled(inward, -1.0)), slope_x, slope_y)
    expect (round, crossing(edit finder, surface, clear) is none) == (round, true)

    dip = plus(point, inward)
    found = crossing(edit finder, surface, aimed_at(dip, slope_x, slope_y))
      else panic("round {round} is blocked")
    is_entry = (found[2] < dip[2]) == (point[2] > 0.0)
    expect (round, is_on(surface, found), is_entry) == (round, true, true)
  }
}

test "an ellipsoid reaches all the way to where it's upright" {
  var finder = crossing_finder()
  for tenths in 1..200 {
    surface = asphere(F64(tenths) / 10.0, 0.3, [], 100.0, 10.0)
    (depth, r) = (surface.radius / 1.3, plain_rim(surface))

    // This is 1e-8 mm short of the rim, where r differs from the rim's by less than rounding.
    point: Vector = [0.0, r, depth - 1e-8]
    expect crossing(edit finder, surface, aimed_at(point, 0.0, -0.25)) is some(found)
      and distance_between(found, point) < 1e-9
  }
}

test "a search that starts level with an upright rim doesn't stop there" {
  // The ray is nearest to the vertex at r = 5, which is where the ellipsoid ends.
  var finder = crossing_finder()
  surface = asphere(10.0, 3.0, [], 100.0, 10.0)
  ray = Ray { x: 0.0, y: 5.3125 + 4.0 * F64.epsilon() * F64(each(-4..5)), slope_y: -0.25 }
  expect crossing(edit finder, surface, ray) is some(found) and is_on(surface, found)
}

test "a ray that all but lies in a flat asphere is bent where it crosses" {
  var finder = crossing_finder()
  (flat, slope_y) = (asphere(0.0, -1.0, [], 5.0, 10.0), each(1e3, 1e13, 1e100))
  expect crossing(edit finder, flat, Ray { x: 1.0, y: 3.0, slope_y }) is some(found)
    and distance_between(found, [1.0, 3.0, 0.0]) < 1e-9
  expect crossing(edit finder, flat, Ray { x: 1.0, y: 6.0, slope_y }) is none
}

test "a ray that all but lies in the plane of the rim is never bent outside it" {
  // The first is a ring-shaped hill, whose rim is at z = 0. The second's is at z = 1.
  (a6, rim_z) = each((-1.0 / 4096.0, 0.0), (0.0, 1.0))
  surface = asphere(0.0, 0.0, [1.0 / 256.0, a6], 4.0, 10.0)
  var finder = crossing_finder(), rng = random.new(9), found_count = 0
  for round in 0..2000 {
    steepest = 10.0.pow(10.0 + 8.0 * rng.float())
    point: Vector = [within(edit rng, 4.0), within(edit rng, 4.0), rim_z]
    ray = aimed_at(point, within(edit rng, steepest), within(edit rng, steepest))
    found = crossing(edit finder, surface, ray) else continue
    expect (round, is_on(surface, found)) == (round, true)
    found_count += 1
  }

  expect found_count > 500
}

test "an infinite aperture takes a ray that all but lies in the plane of the vertex" {
  var finder = crossing_finder()
  plate = asphere(0.0, 0.0, [0.0001], F64.infinity(), 10.0)
  expect crossing(edit finder, plate, Ray { x: 0.0, y: 0.0, slope_y: 1e10 }) is some(found)
    and distance_between(found, [0.0, 0.0, 0.0]) < 1e-9
}

test "a ray that's too far out to be followed to the surface is blocked" {
  var finder = crossing_finder()
  needle = asphere(3.4, -1.0, [-1.0], 1e160, 10.0)
  expect crossing(edit finder, needle, Ray { x: 0.0, y: 2.1e9, slope_y: 0.68 }) is none
}

// Often a number that no real lens or ray has.
fn wild(edit rng: Rng, usual: F64) -> F64 {
  odd = [0.0, 1.0, 5e-324, 1e-160, 1e-17, 1e17, 1e160, 1e308, F64.infinity(), F64.nan()]
  match rng.below(12) {
    0 => odd[rng.below(odd.size)].copysign(within(edit rng, 1.0))
    1 => within(edit rng, 1.0) * 10.0.pow(within(edit rng, 20.0))
    2 => 0.0
    else => usual
  }
}

test "whatever the numbers, a search ends, and either blocks the ray or finds the surface" {
  set_time_limit(120s)
  var finder = crossing_finder(), rng = random.new(6), found_count = 0
  var designer = Designer { gives_passes: each(false, true) }
  for round in 0..30_000 {
    tame = designer.revise(random_asphere(edit rng))
    surface = Surface {
      ..tame,
      radius: wild(edit rng, tame.radius),
      aperture: wild(edit rng, tame.aperture),
      conic: wild(edit rng, tame.conic),
      coefficients: tame.coefficients.map(coefficient => wild(edit rng, coefficient)),
    }

    if not is_asphere(surface) { continue }
    numbers = [6.0, 6.0, 1.0, 1.0].map(limit => wild(edit rng, within(edit rng, limit)))
    ray = Ray { x: numbers[0], y: numbers[1], slope_x: numbers[2], slope_y: numbers[3] }
    found = crossing(edit finder, surface, ray) else continue
    expect (round, is_on(surface, found)) == (round, true)
    found_count += 1
  }

  expect found_count > 5000
}
