// Makes lenses and rays for the tracer's tests, by hand and at random.

import random { Rng }
import ../optics { Medium, Passes, Ray, Surface, air, sample_lens }
import ./plain_optics { Vector }

pub fn glass(radius: F64, index: F64, gap: F64) -> Surface {
  Surface { radius, aperture: 100.0, medium: Medium { index, abbe: 50.0 }, gap }
}

pub fn asphere(radius: F64, conic: F64, coefficients: [F64], aperture: F64, gap: F64) -> Surface {
  Surface { ..glass(radius, 1.5, gap), aperture, conic, coefficients }
}

pub fn with_passes(lens: [Surface], passes: Passes) -> List<Surface> {
  lens.map(surface => Surface { ..surface, passes })
}

pub fn sample_with_nine_coefficients() -> List<Surface> {
  coefficients = [1e-7, 1e-10, 1e-13, 1e-16, 1e-19, 1e-22, 1e-25, 1e-28, 1e-31]
  sample_lens.map(surface => Surface { ..surface, conic: -0.01, coefficients: coefficients.list() })
}

pub fn aimed_at(point: Vector, slope_x: F64, slope_y: F64) -> Ray {
  Ray { x: point[0] - slope_x * point[2], y: point[1] - slope_y * point[2], slope_x, slope_y }
}

pub fn within(edit rng: Rng, limit: F64) -> F64 { (rng.float() * 2.0 - 1.0) * limit }

pub fn random_ray(edit rng: Rng, widest: F64, steepest: F64) -> Ray {
  (x, y) = (within(edit rng, widest), within(edit rng, widest))
  Ray { x, y, slope_x: within(edit rng, steepest), slope_y: within(edit rng, steepest) }
}

pub fn random_surface(edit rng: Rng) -> Surface {
  Surface {
    radius: if rng.below(5) == 0 { 0.0 } else { within(edit rng, 30.0) },
    aperture: 5.0 + 15.0 * rng.float(),
    medium: if rng.below(2) == 0 { air } else { Medium { index: 1.4 + rng.float(), abbe: 40.0 } },
    gap: 5.0 * rng.float(),
  }
}

// Each term moves the edge by up to a few millimetres, so many of these have hills and valleys.
pub fn random_asphere(edit rng: Rng) -> Surface {
  surface = random_surface(edit rng)
  Surface {
    ..surface,
    conic: if rng.below(4) == 0 { -1.0 } else { within(edit rng, 3.0) },
    coefficients: List.filled_by(
      rng.below(5),
      at => within(edit rng, 8.0) / surface.aperture.powi(4 + 2 * at),
    ),
  }
}

// A dome or a bowl. Its coefficients all bend it the way that its radius does.
pub fn random_dome(edit rng: Rng) -> Surface {
  surface = random_asphere(edit rng)
  way = within(edit rng, 1.0)
  coefficients = surface.coefficients.map(coefficient => coefficient.copysign(way))
  radius = if surface.radius == 0.0 and coefficients.is_empty() { 10.0 } else { surface.radius }
  Surface { ..surface, radius: radius.copysign(way), coefficients }
}

pub fn random_mixed_lens(edit rng: Rng, size: Size) -> List<Surface> {
  List.filled_by(size, _ => if rng.below(4) == 0 {
    random_surface(edit rng)
  } else {
    random_asphere(edit rng)
  })
}

// Gives each surface its own passes, often too few, or else leaves them as they are. It has its own
// generator, so that a test draws the same lenses and rays either way.
pub data Designer { gives_passes: Bool, rng: Rng = random.new(11) }

pub fn Designer.revise(edit self, surface: Surface) -> Surface {
  if not @gives_passes { return surface }
  most = if @rng.below(2) == 0 { 3 } else { 12 }
  Surface { ..surface, passes: 1 + @rng.below(most) }
}
