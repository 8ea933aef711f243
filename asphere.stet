// The tracer's code for finding where a ray crosses an asphere.
//
// With c for its curvature, at a distance r from the axis an asphere lies at
//
//   z = c r² / (1 + √(1 − (1 + k) c² r²)) + A4 r⁴ + A6 r⁶ + …
//
// Its rim is a circle. A line that passes through that circle goes from the front of the surface to
// the back, so it has a crossing that a search can't fail to find. Any other line ends on the side
// that it started on, so it only crosses if it strays to the far side on the way. At a dome or a
// bowl it can do that just once, and its slope says which way to look.

part of optics

// How far a point may be from the true crossing, in millimetres.
const tolerance = 1e-11

// A ray that hasn't settled by now is left to bisection, which takes about 55.
const most_passes = 12.0

// These stand in for an infinite r² at the rim and an infinite distance to its plane, since
// infinity times 0 isn't a number.
const widest_rim_squared = 1e200
const farthest_rim = 1e300

// Places on a ray are measured from its nearest point to the vertex. If that's further from the
// axis than this, they may be too far apart to find the surface by.
const farthest_start = 1e6

data Asphere {
  curvature: Register,

  // (1 + k) c².
  closing: Register,

  // The r² at which it ends.
  rim_squared: Register,

  // Every ray makes at least this many passes of Newton's method. Those that have settled by then
  // take the same path, so `run_each` can keep them side by side.
  fewest_passes: Register,

  // Where its coefficients are, from A4 up.
  lens: ArrayId,
  start: Register,
  end: Register,
}

// An asphere's z at some distance from the axis. The normal there is along (-tilt x, -tilt y,
// root), where `root` is the one in the formula. That stays finite even where the surface is
// upright.
data Profile { z: Register, tilt: Register, root: Register }

// What the search for one crossing starts from, and what steers its bisection.
data Search {
  // A 0 that the specialiser can't know, so that the search stays a loop. From known values, the
  // specialiser would make code for each way that it could go.
  zero: Register,

  // Positive if the line is leaving the axis when it meets the plane of the rim, and so was in
  // front of that plane as it passed.
  leaving: Register,

  // At most 0 once the line is sure to cross. That's so from the start if it passes through the
  // rim, and otherwise once bisection has found a point on the far side.
  doubt: Register,

  // Negative if bisection should look further along the ray than its latest probe.
  side: Register,
}

// Reads an asphere's passes and terms, and leaves the cursor after them.
fn read_asphere(
  edit code: Builder,
  lens: ArrayId,
  cursor: Register,
  term_count: Register,
  curvature: Register,
  aperture: Register,
) -> Asphere {
  // `describe` never gives more than the most, but a trace has to end whoever wrote the numbers.
  fewest_passes = code.min(read_next(edit code, lens, cursor), most_passes)
  (conic, start) = (code.load(lens, cursor), code.add(cursor, 1.0))
  end = code.add(cursor, term_count, into: cursor)
  closing = code.multiply(code.add(conic, 1.0), code.multiply(curvature, curvature))
  rim_squared = code.min(code.multiply(aperture, aperture), widest_rim_squared)

  // An ellipsoid ends where the root is 0. That's rounded up, since a root that was left at 1e-8
  // would cut off a visible band of the surface.
  done = code.label()
  code.jump_unless(closing, :greater, 0.0, done)
  code.min(rim_squared, code.divide(1.0 + F64.epsilon(), closing), into: rim_squared)
  code.place(done)
  Asphere { curvature, closing, rim_squared, fewest_passes, lens, start, end }
}

// Moves the ray to a point where it crosses the asphere from front to back inside its rim, and
// fills in the hit.
fn meet_asphere(edit code: Builder, ray: RayState, asphere: Asphere, hit: Hit, surface: Register) {
  search = start_search(edit code, ray, asphere, surface)

  // Distances are measured from the ray's nearest point to the vertex, which keeps them small.
  beyond = code.add(outward_at(edit code, ray, ray.x, ray.y), code.multiply(ray.dz, ray.z))
  for (position, heading) in [(ray.x, ray.dx), (ray.y, ray.dy), (ray.z, ray.dz)] {
    code.subtract(position, code.multiply(heading, beyond), into: position)
  }

  (probe, found) = (Probe.new(edit code), code.label())
  try_newton(edit code, ray, asphere, search, probe, found)
  bisect(edit code, ray, asphere, search, probe, surface)

  code.place(found)
  for (position, probed) in [(ray.x, probe.x), (ray.y, probe.y), (ray.z, probe.z)] {
    code.move(probed, into: position)
  }

  // Only absurd terms can make the normal overflow or vanish.
  Profile { tilt, root, .. } = probe.profile
  sideways = code.multiply(code.multiply(tilt, probe.from_axis), tilt)
  length = code.sqrt(code.add(sideways, code.multiply(root, root)))
  lose_unless(edit code, length, :greater, 0.0, :blocked, surface)
  lose_unless(edit code, length, :less, F64.infinity(), :blocked, surface)
  scale = code.divide(1.0, length)
  code.multiply(tilt, scale, into: hit.tilt)
  code.multiply(root, scale, into: hit.normal_z)
  code.multiply(probe.facing, scale, into: hit.cosine)
}

// Finds where the ray's line meets the plane of the rim. It blocks the ray if that's outside the
// rim, and the line is too shallow to have crossed a dome or a bowl. That spares most lost rays the
// search, in which they would part from the rest.
fn start_search(edit code: Builder, ray: RayState, asphere: Asphere, surface: Register) -> Search {
  rim = Profile.new(edit code)
  find_profile(edit code, asphere, asphere.rim_squared, rim)

  lose_unless(edit code, ray.dz, :greater, 0.0, :blocked, surface)
  to_plane = code.divide(code.subtract(rim.z, ray.z), ray.dz)
  distance = code.min(code.max(to_plane, -farthest_rim), farthest_rim)
  x = code.add(ray.x, code.multiply(ray.dx, distance))
  y = code.add(ray.y, code.multiply(ray.dy, distance))
  from_axis = sum_of_squares(edit code, x, y)
  excess = code.subtract(from_axis, asphere.rim_squared)

  // A line that crosses twice faces away from the surface at one crossing, and more so from there
  // to the plane. The root is kept above 0 so that a ray along the axis faces an upright rim.
  outward = outward_at(edit code, ray, x, y)
  facing = facing_at(edit code, ray, Profile { ..rim, root: code.max(rim.root, 1e-100) }, outward)

  // A very wide rim can give a good ray a NaN here, so those are left to the search.
  kept = code.label()
  code.jump_unless(code.min(excess, facing), :greater, 0.0, kept)
  code.trap(Int(Cause.blocked), surface)
  code.place(kept)
  Search {
    zero: code.multiply(distance, 0.0),
    leaving: outward,
    doubt: excess,
    side: code.move(0.0),
  }
}

// Jumps to `found` if Newton's method settles on a crossing from front to back, with the probe
// there. Otherwise it goes on to the code that follows.
fn try_newton(
  edit code: Builder,
  ray: RayState,
  asphere: Asphere,
  search: Search,
  probe: Probe,
  found: Label,
) {
  (distance, passes) = (code.move(search.zero), code.move(search.zero))
  (again, step, settled, give_up) = (code.label(), code.label(), code.label(), code.label())

  code.place(again)
  take_probe(edit code, ray, asphere, distance, probe)
  depth = depth_of(edit code, probe)
  code.jump_if(code.add(passes, 1.0, into: passes), :less, asphere.fewest_passes, step)

  // Both the depth and the next step have to be small. The step alone is 0 wherever the surface is
  // upright, and the depth alone is small along a ray that grazes it. This also fails unless the
  // ray faces the surface.
  error = code.multiply(code.abs(depth), code.max(probe.profile.root, probe.facing))
  code.jump_if(error, :less, code.multiply(probe.facing, tolerance), settled)
  code.jump_unless(passes, :less, most_passes, give_up)

  // Along the ray, the depth grows at facing / root. If it doesn't, the step is merely wasted.
  code.place(step)
  rate = code.max(probe.facing, 1e-300)
  overshoot = code.divide(code.multiply(depth, probe.profile.root), rate)
  code.subtract(distance, overshoot, into: distance)
  code.jump(again)

  code.place(settled)
  code.jump_if(probe.from_axis, :less_or_equal, asphere.rim_squared, found)
  code.place(give_up)
}

// Leaves the probe at a crossing from front to back. It strides out until it has a point in front
// of the surface and a later one behind it, and then halves the gap until rounding stops it.
//
// Each stride doubles, so one that finds nothing soon overflows, and then the ray is blocked.
fn bisect(
  edit code: Builder,
  ray: RayState,
  asphere: Asphere,
  search: Search,
  probe: Probe,
  surface: Register,
) {
  Search { zero, doubt, side, .. } = search
  distance = code.move(zero)
  (front, back) = (code.subtract(zero, F64.infinity()), code.add(zero, F64.infinity()))
  (again, behind, narrowed) = (code.label(), code.label(), code.label())

  code.place(again)
  take_probe(edit code, ray, asphere, distance, probe)
  choose_side(edit code, ray, asphere, search, probe, surface)
  code.jump_if(side, :greater_or_equal, 0.0, behind)
  lose_unless(edit code, side, :less, 0.0, :blocked, surface)
  code.move(distance, into: front)
  code.jump(narrowed)
  code.place(behind)
  code.move(distance, into: back)

  code.place(narrowed)
  stride = code.add(code.abs(distance), 1.0)
  middle = code.multiply(code.add(front, back), 0.5)
  (lowest, highest) = (code.subtract(distance, stride), code.add(distance, stride))
  code.min(code.max(middle, lowest), highest, into: distance)
  code.jump_if(code.subtract(back, front), :greater, code.multiply(stride, F64.epsilon()), again)

  // A ray that's sure to cross can only end up outside the rim by rounding.
  lose_unless(edit code, doubt, :less_or_equal, 0.0, :blocked, surface)
  outside = code.subtract(code.sqrt(probe.from_axis), code.sqrt(asphere.rim_squared))
  lose_unless(edit code, outside, :less_or_equal, tolerance, :blocked, surface)
}

// Sets the search's side. If the line is sure to cross, that's the probe's depth. Until then it
// leads in toward the rim, and on to where the line comes closest to the far side. A probe on that
// side clears the doubt.
fn choose_side(
  edit code: Builder,
  ray: RayState,
  asphere: Asphere,
  search: Search,
  probe: Probe,
  surface: Register,
) {
  Search { zero, leaving, doubt, side } = search
  depth_of(edit code, probe, into: side)
  (outside, on_far_side, done) = (code.label(), code.label(), code.label())
  code.jump_if(doubt, :less_or_equal, 0.0, done)
  code.jump_unless(probe.from_axis, :less_or_equal, asphere.rim_squared, outside)
  code.jump_if(code.multiply(leaving, side), :greater, 0.0, on_far_side)
  code.negate(code.multiply(leaving, probe.facing), into: side)
  code.jump(done)

  code.place(outside)
  code.move(outward_at(edit code, ray, probe.x, probe.y), into: side)
  code.jump(done)

  code.place(on_far_side)
  start = code.max(code.abs(ray.x), code.abs(ray.y))
  lose_unless(edit code, start, :less, farthest_start, :blocked, surface)
  code.move(zero, into: doubt)
  code.place(done)
}

// A point on the ray, and what the surface is like at that distance from the axis.
data Probe {
  x: Register,
  y: Register,
  z: Register,

  // The point's r².
  from_axis: Register,
  profile: Profile,

  // The dot product of the ray's direction and the profile's normal.
  facing: Register,
}

fn Probe.new(edit code: Builder) -> Probe {
  (x, y, z) = (code.move(0.0), code.move(0.0), code.move(0.0))
  (from_axis, facing) = (code.move(0.0), code.move(0.0))
  Probe { x, y, z, from_axis, profile: Profile.new(edit code), facing }
}

fn Profile.new(edit code: Builder) -> Profile {
  Profile { z: code.move(0.0), tilt: code.move(0.0), root: code.move(0.0) }
}

// Puts the probe this far along the ray. Beyond the rim, the surface is taken to go on as a flat.
// That gives every point a side, and adds no crossing to a line that passes through the rim.
fn take_probe(
  edit code: Builder,
  ray: RayState,
  asphere: Asphere,
  distance: Register,
  probe: Probe,
) {
  Probe { x, y, z, from_axis, profile, facing } = probe
  code.add(ray.x, code.multiply(ray.dx, distance), into: x)
  code.add(ray.y, code.multiply(ray.dy, distance), into: y)
  code.add(ray.z, code.multiply(ray.dz, distance), into: z)
  sum_of_squares(edit code, x, y, into: from_axis)
  find_profile(edit code, asphere, code.min(from_axis, asphere.rim_squared), profile)
  facing_at(edit code, ray, profile, outward_at(edit code, ray, x, y), into: facing)
}

// How far the probe is behind the surface, along the axis.
fn depth_of(edit code: Builder, probe: Probe, into: Register? = none) -> ignorable Register {
  code.subtract(probe.z, probe.profile.z, into)
}

// The dot product of the ray's direction and the profile's normal, at a point where `outward_at`
// gives this number. It's positive if the ray faces the surface there.
fn facing_at(
  edit code: Builder,
  ray: RayState,
  profile: Profile,
  outward: Register,
  into: Register? = none,
) -> ignorable Register {
  code.subtract(code.multiply(profile.root, ray.dz), code.multiply(profile.tilt, outward), into)
}

// Fills in the profile at an r² that's within the rim.
fn find_profile(edit code: Builder, asphere: Asphere, from_axis: Register, profile: Profile) {
  // Horner's rule gives A4 + A6 r² + …, and its derivative with respect to r².
  (sum, derivative, at) = (code.move(0.0), code.move(0.0), code.move(asphere.end))
  (again, done) = (code.label(), code.label())
  code.jump_unless(at, :greater, asphere.start, done)
  code.place(again)
  coefficient = code.load(asphere.lens, code.subtract(at, 1.0, into: at))
  code.add(sum, code.multiply(derivative, from_axis), into: derivative)
  code.add(coefficient, code.multiply(sum, from_axis), into: sum)
  code.jump_if(at, :greater, asphere.start, again)
  code.place(done)

  // At an ellipsoid's rim, rounding can take this just below 0.
  root_squared = code.subtract(1.0, code.multiply(asphere.closing, from_axis))
  root = code.sqrt(code.max(root_squared, 0.0), into: profile.root)
  conic_part = code.divide(asphere.curvature, code.add(root, 1.0))
  code.multiply(code.add(conic_part, code.multiply(sum, from_axis)), from_axis, into: profile.z)

  // dz/dr is r (c / root + 2 rise), where `rise` is the derivative of A4 r⁴ + … with respect to r².
  doubled = code.add(sum, sum)
  rise = code.multiply(code.add(doubled, code.multiply(derivative, from_axis)), from_axis)
  code.add(asphere.curvature, code.multiply(code.add(root, root), rise), into: profile.tilt)
}
