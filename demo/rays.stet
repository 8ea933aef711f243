// The rays that the demo traces through each sample lens.

import random
import specialiser/optics { Ray }

const columns = 400
const rows = 250

// These come from one distant point, in a grid that's a little wider than the lens lets through.
pub fn sample_rays() -> List<Ray> {
  List.filled_by(columns * rows, at => Ray {
    x: 16.0 * (F64(at % columns) / F64(columns - 1) - 0.5),
    y: 16.0 * (F64(at / columns) / F64(rows - 1) - 0.5) - 2.0,
    slope_y: 0.1,
  })
}

// These come from all over the picture, in no order, and fill a square around the phone's stop.
pub fn phone_rays() -> List<Ray> {
  var rng = random.new(1)
  List.filled_by(columns * rows, _ => Ray {
    x: 1.4 * (rng.float() - 0.5),
    y: 1.4 * (rng.float() - 0.5),
    slope_y: 0.55 * rng.float(),
  })
}
