// The sample: a general ray tracer in bytecode, and a lens to specialise it for.
//
// A lens is a row of flat, spherical or aspheric surfaces on the z axis, and light travels toward
// +z. Lengths are in millimetres, and wavelengths in micrometres.

pub module

part asphere

import ./specialiser { ArrayId, Builder, Comparison, Fault, Label, Program, Register }
import ./vm/builder { new_register }

// The refractive index at the d line, and the Abbe number, as in a glass catalogue.
pub data Medium { index: F64, abbe: F64 }

pub const air: Medium = Medium { index: 1.0, abbe: F64.infinity() }

// The standard blue, yellow and red lines, by which a Medium is measured.
pub const f_line = 0.4861
pub const d_line = 0.5876
pub const c_line = 0.6563

pub type Passes = Int where 1 <= it <= 12

pub data Surface {
  // Positive if the centre of curvature is behind the surface, and 0 if it's flat.
  radius: F64,

  // How far from the axis a ray may cross it.
  aperture: F64,

  // What's behind it, and how far along the axis the next surface or the sensor is.
  medium: Medium,
  gap: F64,

  // An asphere's k, and its A4, A6, A8 and so on. If they're all 0, it's a sphere or a flat.
  conic: F64 = 0.0,
  coefficients: List<F64> = [],

  // How many passes a ray makes in searching for an asphere. One that hasn't settled by then makes
  // more. Five is enough for nearly all, and a sphere or a flat needs no search.
  passes: Passes = 5,
}

// Where a ray crosses the plane that touches the first surface, and its dx/dz and dy/dz there.
pub data Ray { x: F64, y: F64, slope_x: F64 = 0.0, slope_y: F64 = 0.0 }

// Why a ray didn't reach the sensor. The tracer traps with the case's position as its code.
pub type Cause = missed | blocked | reflected | turned_back

// Surfaces are counted from 0.
pub data Loss { cause: Cause, surface: Int }

// A made-up 50 mm lens of the double Gauss kind.
pub const sample_lens: List<Surface> = [
  Surface { radius: 30.37, aperture: 13.5, medium: Medium { index: 1.69, abbe: 54.0 }, gap: 4.0 },
  Surface { radius: 129.2, aperture: 13.0, medium: air, gap: 0.3 },
  Surface { radius: 20.44, aperture: 11.5, medium: Medium { index: 1.72, abbe: 50.0 }, gap: 4.5 },
  Surface { radius: 29.75, aperture: 9.5, medium: air, gap: 1.2 },
  Surface { radius: 45.36, aperture: 9.0, medium: Medium { index: 1.67, abbe: 32.0 }, gap: 1.6 },
  Surface { radius: 13.8, aperture: 7.5, medium: air, gap: 7.0 },
  Surface { radius: 0.0, aperture: 5.8, medium: air, gap: 7.0 },  // The iris.
  Surface { radius: -15.88, aperture: 8.5, medium: Medium { index: 1.65, abbe: 34.0 }, gap: 1.6 },
  Surface { radius: 53.9, aperture: 11.0, medium: Medium { index: 1.69, abbe: 54.0 }, gap: 6.0 },
  Surface { radius: -20.74, aperture: 11.5, medium: air, gap: 0.3 },
  Surface { radius: 103.35, aperture: 13.5, medium: Medium { index: 1.74, abbe: 45.0 }, gap: 4.0 },
  Surface { radius: -54.46, aperture: 13.5, medium: air, gap: 34.23 },
]

// A made-up 4 mm lens for a phone: a stop, and then three plastic elements with aspheres on both
// sides.
pub const phone_lens: List<Surface> = [
  Surface { radius: 0.0, aperture: 0.7, medium: air, gap: 0.05 },
  Surface {
    radius: 1.337,
    aperture: 1.05,
    medium: Medium { index: 1.535, abbe: 56.0 },
    gap: 0.621,
    conic: -0.467,
    coefficients: [0.0424, -0.0379, 0.0651, -0.0149],
  },
  Surface {
    radius: 5.513,
    aperture: 1.0,
    medium: air,
    gap: 0.518,
    coefficients: [-0.0182, -0.0268, 0.0276, -0.049],
  },
  Surface {
    radius: -1.0524,
    aperture: 0.9,
    medium: Medium { index: 1.632, abbe: 23.0 },
    gap: 0.3,
    conic: -1.167,
    coefficients: [0.0914, 0.1311, 0.1618, -0.3847],
  },
  Surface {
    radius: -1.4739,
    aperture: 1.0,
    medium: air,
    gap: 0.505,
    conic: -1.606,
    coefficients: [0.1139, 0.1981, 0.0698, -0.0909],
  },
  Surface {
    radius: 4.206,
    aperture: 1.85,
    medium: Medium { index: 1.535, abbe: 56.0 },
    gap: 1.789,
    conic: -5.49,
    coefficients: [-0.03295, 0.01938, -0.002588, 0.000024],
  },
  Surface {
    radius: 3.749,
    aperture: 2.15,
    medium: air,
    gap: 0.967,
    conic: -7.61,
    coefficients: [-0.01607, 0.00307, -0.000979, 0.000161],
  },
]

// The tracer's first input. Each surface has five numbers and a count of its aspheric terms. An
// asphere then has its passes, and those terms.
pub fn describe(lens: [Surface]) -> List<F64> {
  var numbers = List<F64>()
  for surface in lens {
    terms = surface.aspheric_terms()
    Medium { index, abbe } = surface.medium
    numbers.extend([surface.radius, surface.aperture, index, abbe, surface.gap, F64(terms.size)])
    if not terms.is_empty() { numbers.push(F64(surface.passes)) }
    numbers.extend(terms)
  }

  numbers
}

// Returns k and the coefficients, without any zeros at the end. So a sphere or a flat has none.
fn Surface.aspheric_terms(self) -> List<F64> {
  var terms: List<F64> = [@conic]
  terms.extend(@coefficients)
  while terms.last() is some(term) and term == 0.0 { _ = terms.pop() }
  terms
}

// The tracer's third input.
pub fn Ray.numbers(self) -> [F64; 4] { [@x, @y, @slope_x, @slope_y] }

// Says how the tracer lost a ray. Any other fault comes from an input that makes no sense, such as
// a wavelength of 0.
pub fn loss_of(fault: Fault) -> Loss? {
  :trap(code, surface) = fault else return none
  Loss { cause: try Cause.all.get(code), surface: try surface.to_int() }
}

// Returns the general tracer. Its inputs are `describe(lens)`, `[wavelength]` and `ray.numbers()`,
// and it outputs the x and y at which the ray meets the sensor.
pub fn tracer() -> Program {
  var code = Builder.new()
  lens = code.input()
  wavelength = code.input()
  ray = launch(edit code, code.input())
  colour = relative_colour(edit code, code.load(wavelength, 0.0))
  (surface, cursor, gap) = (code.move(0.0), code.move(0.0), code.move(0.0))
  (next_surface, sensor) = (code.label(), code.label())

  // Reading the size each time spares the budget, which would pay to keep it in every block.
  code.place(next_surface)
  code.jump_unless(cursor, :less, code.size(lens), sensor)
  radius = read_next(edit code, lens, cursor)
  aperture = read_next(edit code, lens, cursor)
  index = read_next(edit code, lens, cursor)
  abbe = read_next(edit code, lens, cursor)
  read_next(edit code, lens, cursor, into: gap)
  term_count = read_next(edit code, lens, cursor)
  disperse(edit code, index, abbe, colour)

  curvature = curvature_of(edit code, radius)
  (hit, aspheric, met) = (Hit.new(edit code, curvature), code.label(), code.label())
  code.jump_if(term_count, :greater, 0.0, aspheric)
  meet_sphere(edit code, ray, curvature, aperture, hit, surface)
  code.jump(met)

  code.place(aspheric)
  asphere = read_asphere(edit code, lens, cursor, term_count, curvature, aperture)
  meet_asphere(edit code, ray, asphere, hit, surface)

  code.place(met)
  refract(edit code, ray, hit, index, surface)

  code.subtract(ray.z, gap, into: ray.z)
  code.add(surface, 1.0, into: surface)
  code.jump(next_surface)

  code.place(sensor)
  advance_to_plane(edit code, ray)

  // After any other gap that isn't finite, the next surface loses the ray.
  last = code.subtract(surface, 1.0)
  lose_unless(edit code, code.abs(gap), :less, F64.infinity(), :blocked, last)
  code.output(ray.x)
  code.output(ray.y)
  code.build() catch e { panic("the tracer's code is wrong: {e}") }
}

// The registers that hold a ray: its position, measured from where the next surface meets the axis,
// its direction as a unit vector, and the refractive index of what it's in.
data RayState {
  x: Register,
  y: Register,
  z: Register,
  dx: Register,
  dy: Register,
  dz: Register,
  index: Register,
}

// A ray's meeting with a surface. The unit normal there is (-tilt x, -tilt y, normal_z), and the
// cosine is of the angle between that and the ray.
data Hit { tilt: Register, normal_z: Register, cosine: Register }

// A sphere's tilt is its curvature, so they share a register, which saves each ray a move. An
// asphere overwrites it, once it has no more need of its curvature.
fn Hit.new(edit code: Builder, curvature: Register) -> Hit {
  Hit { tilt: curvature, normal_z: new_register(edit code), cosine: new_register(edit code) }
}

fn launch(edit code: Builder, input: ArrayId) -> RayState {
  (x, y) = (code.load(input, 0.0), code.load(input, 1.0))
  (slope_x, slope_y) = (code.load(input, 2.0), code.load(input, 3.0))
  sideways = sum_of_squares(edit code, slope_x, slope_y)
  dz = code.divide(1.0, code.sqrt(code.add(sideways, 1.0)))
  (dx, dy) = (code.multiply(slope_x, dz), code.multiply(slope_y, dz))
  RayState { x, y, z: code.move(0.0), dx, dy, dz, index: code.move(air.index) }
}

fn read_next(
  edit code: Builder,
  array: ArrayId,
  cursor: Register,
  into: Register? = none,
) -> ignorable Register {
  item = code.load(array, cursor, into)
  code.add(cursor, 1.0, into: cursor)
  item
}

// In Cauchy's model, an index is linear in 1 / wavelength². This measures that from the d line, in
// units of the span from the C line to the F line.
fn relative_colour(edit code: Builder, wavelength: Register) -> Register {
  inverse_square = code.divide(1.0, code.multiply(wavelength, wavelength))
  span = 1.0 / (f_line * f_line) - 1.0 / (c_line * c_line)
  code.divide(code.subtract(inverse_square, 1.0 / (d_line * d_line)), span)
}

// Changes a medium's index from the one at the d line to the one for this colour.
fn disperse(edit code: Builder, index: Register, abbe: Register, colour: Register) {
  done = code.label()
  code.jump_if(index, :equal, air.index, done)
  dispersion = code.divide(code.subtract(index, 1.0), abbe)
  code.add(index, code.multiply(dispersion, colour), into: index)
  code.place(done)
}

// A flat's 0 comes from its radius. With the lens unknown, a constant would have the specialiser
// make a second copy of the code for aspheres.
fn curvature_of(edit code: Builder, radius: Register) -> Register {
  (curvature, done) = (code.abs(radius), code.label())
  code.jump_if(radius, :equal, 0.0, done)
  code.divide(1.0, radius, into: curvature)
  code.place(done)
  curvature
}

// Moves x and y along the ray to where z is 0.
fn advance_to_plane(edit code: Builder, ray: RayState) {
  beyond = code.divide(ray.z, ray.dz)
  code.subtract(ray.x, code.multiply(ray.dx, beyond), into: ray.x)
  code.subtract(ray.y, code.multiply(ray.dy, beyond), into: ray.y)
}

// Moves the ray to where it crosses a sphere or a flat inside its aperture, and fills in the hit.
// The formulas, with their f and g, are from Welford's Aberrations of Optical Systems, and stay
// accurate as a surface flattens.
fn meet_sphere(
  edit code: Builder,
  ray: RayState,
  curvature: Register,
  aperture: Register,
  hit: Hit,
  surface: Register,
) {
  advance_to_plane(edit code, ray)
  code.move(1.0, into: hit.normal_z)
  code.move(ray.dz, into: hit.cosine)
  code.move(0.0, into: ray.z)
  crossed = code.label()
  code.jump_if(curvature, :equal, 0.0, crossed)

  f = code.multiply(curvature, sum_of_squares(edit code, ray.x, ray.y))
  outward = outward_at(edit code, ray, ray.x, ray.y)
  g = code.subtract(ray.dz, code.multiply(curvature, outward))
  cosine_squared = code.subtract(code.multiply(g, g), code.multiply(curvature, f))
  lose_unless(edit code, cosine_squared, :greater_or_equal, 0.0, :missed, surface)
  code.sqrt(cosine_squared, into: hit.cosine)

  distance = code.divide(f, code.add(g, hit.cosine))
  code.add(ray.x, code.multiply(ray.dx, distance), into: ray.x)
  code.add(ray.y, code.multiply(ray.dy, distance), into: ray.y)
  code.multiply(ray.dz, distance, into: ray.z)

  // A steep ray can meet the far half of the sphere, where there's no glass.
  code.subtract(1.0, code.multiply(curvature, ray.z), into: hit.normal_z)
  lose_unless(edit code, hit.normal_z, :greater, 0.0, :missed, surface)

  code.place(crossed)
  from_axis = sum_of_squares(edit code, ray.x, ray.y)
  widest = code.multiply(aperture, aperture)
  lose_unless(edit code, from_axis, :less_or_equal, widest, :blocked, surface)
}

// Bends the ray by Snell's law, as it enters a medium of this index.
fn refract(edit code: Builder, ray: RayState, hit: Hit, index: Register, surface: Register) {
  done = code.label()
  code.jump_if(index, :equal, ray.index, done)
  ratio = code.divide(ray.index, index)
  code.move(index, into: ray.index)

  sine_squared = code.subtract(1.0, code.multiply(hit.cosine, hit.cosine))
  cosine_squared = code.subtract(1.0, code.multiply(code.multiply(ratio, ratio), sine_squared))
  lose_unless(edit code, cosine_squared, :greater_or_equal, 0.0, :reflected, surface)
  along_normal = code.subtract(code.sqrt(cosine_squared), code.multiply(ratio, hit.cosine))

  inward = code.multiply(along_normal, hit.tilt)
  code.subtract(code.multiply(ratio, ray.dx), code.multiply(inward, ray.x), into: ray.dx)
  code.subtract(code.multiply(ratio, ray.dy), code.multiply(inward, ray.y), into: ray.dy)
  code.add(code.multiply(ratio, ray.dz), code.multiply(along_normal, hit.normal_z), into: ray.dz)
  lose_unless(edit code, ray.dz, :greater, 0.0, :turned_back, surface)
  code.place(done)
}

fn sum_of_squares(
  edit code: Builder,
  x: Register,
  y: Register,
  into: Register? = none,
) -> ignorable Register {
  code.add(code.multiply(x, x), code.multiply(y, y), into)
}

// The dot product of the ray's direction and (x, y, 0). It's positive if the ray is moving away
// from the axis there.
fn outward_at(edit code: Builder, ray: RayState, x: Register, y: Register) -> Register {
  code.add(code.multiply(ray.dx, x), code.multiply(ray.dy, y))
}

// The test is for what a good ray does, so that a NaN is lost too.
fn lose_unless(
  edit code: Builder,
  x: Register,
  comparison: Comparison,
  y: any specialiser.Value,
  cause: Cause,
  surface: Register,
) {
  kept = code.label()
  code.jump_if(x, comparison, y, kept)
  code.trap(Int(cause), surface)
  code.place(kept)
}
