// The tracer's physics by another route: spheres about their centres, aspheres by walking along the
// ray, and Snell's law as the scaling of the part of a direction that lies along the surface. It
// uses only the package's types, so that a slip in the tracer can't change both.

import ../optics { Cause, Loss, Medium, Ray, Surface }

// Where a ray lands, or how it's lost.
pub type Fate = lands(F64, F64) | lost(Loss)

pub fn lost_at(surface: Int, cause: Cause) -> Fate { :lost(Loss { cause, surface }) }

pub fn Fate.is_at(self, x: F64, y: F64) -> Bool {
  self is :lands(spot_x, spot_y) and (spot_x - x).hypot(spot_y - y) < 1e-8
}

pub fn Fate.is_near(self, other: Fate) -> Bool {
  (:lands(x, y), :lands(other_x, other_y)) = (self, other) else return self == other
  (x - other_x).hypot(y - other_y) < 1e-9 * (1.0 + other_x.hypot(other_y))
}

// Where aspheres allow a ray several fates, the digits of `choice` pick one.
pub fn plain_fate(lens: [Surface], wavelength: F64, ray: Ray, choice: Int = 0) -> Fate {
  slopes: Vector = [ray.slope_x, ray.slope_y, 1.0]
  var point: Vector = [ray.x, ray.y, 0.0]
  var heading = scaled(slopes, 1.0 / dot(slopes, slopes).sqrt())
  var vertex = 0.0, index = 1.0, digits = choice
  for at, surface in lens {
    var normal: Vector = [0.0, 0.0, 1.0]
    if is_asphere(surface) {
      crossings = plain_crossings(surface, plus(point, [0.0, 0.0, -vertex]), heading)
      allowed = allowed_points(surface, crossings)
      met = allowed[digits % allowed.size] else return :lost(Loss { cause: :blocked, surface: at })
      digits /= allowed.size
      point = plus(met, [0.0, 0.0, vertex])
      r = met[0].hypot(met[1])
      slope = plain_sag(surface, r).1
      normal = scaled([-slope * met[0] / r, -slope * met[1] / r, 1.0], 1.0 / slope.hypot(1.0))
    } else if surface.radius == 0.0 {
      point = plus(point, scaled(heading, (vertex - point[2]) / heading[2]))
    } else {
      from_centre = plus(point, [0.0, 0.0, -vertex - surface.radius])
      nearest = -dot(from_centre, heading)
      half_chord = (surface.radius.powi(2) - dot(from_centre, from_centre) + nearest.powi(2)).sqrt()
      step = scaled(heading, nearest - half_chord.copysign(surface.radius))
      point = plus(point, step)
      normal = scaled(plus(from_centre, step), -1.0 / surface.radius)
      if half_chord.is_nan() or normal[2] <= 0.0 {
        return :lost(Loss { cause: :missed, surface: at })
      }
    }

    if point[0].hypot(point[1]) > surface.aperture {
      return :lost(Loss { cause: :blocked, surface: at })
    }

    next_index = plain_index(surface.medium, wavelength)
    along = scaled(plus(heading, scaled(normal, -dot(heading, normal))), index / next_index)
    if dot(along, along) > 1.0 { return :lost(Loss { cause: :reflected, surface: at }) }
    heading = plus(along, scaled(normal, (1.0 - dot(along, along)).sqrt()))
    if heading[2] <= 0.0 { return :lost(Loss { cause: :turned_back, surface: at }) }
    index = next_index
    vertex += surface.gap
  }

  point = plus(point, scaled(heading, (vertex - point[2]) / heading[2]))
  :lands(point[0], point[1])
}

fn plain_index(medium: Medium, wavelength: F64) -> F64 {
  b = (medium.index - 1.0) / medium.abbe / (0.4861.powi(-2) - 0.6563.powi(-2))
  medium.index - b * 0.5876.powi(-2) + b * wavelength.powi(-2)
}

// Returns where an asphere may take a ray. None means that it may block it.
fn allowed_points(surface: Surface, crossings: [Crossing]) -> List<Vector?> {
  var allowed = List<Vector?>()
  for crossing in crossings {
    if crossing.is_front_to_back { allowed.push(crossing.point) }
  }

  if allowed.is_empty() or (crossings.size > 1 and waves(surface)) { allowed.push(none) }
  allowed
}

pub data Crossing { point: Vector, is_front_to_back: Bool }

// Walks along the part of a slanted line that's within an asphere's rim, in small steps.
pub fn plain_crossings(surface: Surface, point: Vector, heading: Vector) -> List<Crossing> {
  sideways = heading[0].powi(2) + heading[1].powi(2)
  nearest =
    plus(point, scaled(heading, -(point[0] * heading[0] + point[1] * heading[1]) / sideways))
  half_chord =
    ((plain_rim(surface).powi(2) - nearest[0].powi(2) - nearest[1].powi(2)) / sideways).sqrt()
  if half_chord.is_nan() { return [] }

  stops =
    List.filled_by(401, at => plus(nearest, scaled(heading, half_chord * F64(at - 200) / 200.0)))
  sides = stops.map(stop => is_behind(surface, stop))
  var crossings = List<Crossing>()
  for at in 1..stops.size {
    if sides[at - 1] == sides[at] { continue }
    var before = stops[at - 1], after = stops[at]
    for _ in 0..70 {
      middle = scaled(plus(before, after), 0.5)
      if is_behind(surface, middle) == sides[at] { after = middle } else { before = middle }
    }

    crossings.push(Crossing { point: after, is_front_to_back: sides[at] })
  }

  crossings
}

pub fn is_asphere(surface: Surface) -> Bool {
  surface.conic != 0.0 or surface.coefficients.any(coefficient => coefficient != 0.0)
}

fn plain_curvature(surface: Surface) -> F64 {
  if surface.radius == 0.0 { 0.0 } else { 1.0 / surface.radius }
}

// Returns an asphere's z at this distance from the axis, and its dz/dr there.
pub fn plain_sag(surface: Surface, r: F64) -> (F64, F64) {
  c = plain_curvature(surface)
  root = max(1.0 - (1.0 + surface.conic) * (c * r).powi(2), 0.0).sqrt()
  var z = c * r * r / (1.0 + root), slope = c * r / root
  for at, coefficient in surface.coefficients {
    z += coefficient * r.powi(4 + 2 * at)
    slope += F64(4 + 2 * at) * coefficient * r.powi(3 + 2 * at)
  }

  (z, slope)
}

// Returns how far from the axis an asphere ends.
pub fn plain_rim(surface: Surface) -> F64 {
  conic_end = 1.0 / (plain_curvature(surface).abs() * (1.0 + surface.conic).sqrt())
  if conic_end < surface.aperture.abs() { conic_end } else { surface.aperture.abs() }
}

// Whether its slope both rises and falls between its axis and its rim.
fn waves(surface: Surface) -> Bool {
  slopes = List.filled_by(100, at => plain_sag(surface, plain_rim(surface) * F64(at) / 99.001).1)
  not slopes.is_sorted() and not slopes.reversed().is_sorted()
}

fn is_behind(surface: Surface, point: Vector) -> Bool {
  point[2] >= plain_sag(surface, point[0].hypot(point[1])).0
}

pub fn point_on(surface: Surface, r: F64, angle: F64) -> Vector {
  [r * angle.cos(), r * angle.sin(), plain_sag(surface, r).0]
}

// Whether the point is inside the rim, and the surface passes it within 1e-9 mm and rounding. That
// grows with the distance from the vertex, since places on the ray are measured from near there.
pub fn is_on(surface: Surface, point: Vector) -> Bool {
  (r, rim) = (point[0].hypot(point[1]), plain_rim(surface))
  (across, along) = (1e-9 + 1e-14 * r, 1e-9 + 1e-14 * r.hypot(point[2]))
  sags = [max(r - across, 0.0), r, r + across].map(near => plain_sag(surface, near).0)
  r <= rim + across
    and sags.any(z => z <= point[2] + along)
    and sags.any(z => z >= point[2] - along)
}

pub type Vector = [F64; 3]

fn dot(a: Vector, b: Vector) -> F64 { a[0] * b[0] + a[1] * b[1] + a[2] * b[2] }
pub fn scaled(a: Vector, k: F64) -> Vector { [a[0] * k, a[1] * k, a[2] * k] }
pub fn plus(a: Vector, b: Vector) -> Vector { [a[0] + b[0], a[1] + b[1], a[2] + b[2]] }

pub fn distance_between(a: Vector, b: Vector) -> F64 {
  apart = plus(a, scaled(b, -1.0))
  dot(apart, apart).sqrt()
}
