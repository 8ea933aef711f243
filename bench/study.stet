// An optician's tolerance study, which is the load that the package is tuned on.
//
// It specialises the tracer for 1,000 slightly different lenses at three wavelengths, scores each
// lens by 300 rays, and then traces 100,000 rays through each of the ten best.
// Usage: study [ROUNDS [one_by_one]]

import random { Rng }
import specialiser { Fault, Machine, Program }
import specialiser/optics { Medium, Ray, Surface }

const wavelengths = [optics.f_line, optics.d_line, optics.c_line]

data Plan { lenses: Size, quick_rays: Size, finalists: Size, full_rays: Size }

const full_plan = Plan { lenses: 1000, quick_rays: 300, finalists: 10, full_rays: 100_000 }

// The rays come from ten points, from the centre of a 36 by 24 mm picture to its corner.
const field_count = 10

// Each is aimed at a random spot near the iris, and about a fifth of them are blocked.
fn spread_rays(edit rng: Rng, count: Size) -> List<[F64; 4]> {
  List.filled_by(count, at => {
    field = F64(at % field_count) / F64(field_count - 1)
    (slope_x, slope_y) = (0.36 * field, 0.24 * field)
    (x, y) = (within(edit rng, 7.75) - 19.0 * slope_x, within(edit rng, 7.75) - 19.0 * slope_y)
    Ray { x, y, slope_x, slope_y }.numbers()
  })
}

fn within(edit rng: Rng, limit: F64) -> F64 { (rng.float() * 2.0 - 1.0) * limit }

// Returns the sample lens as a workshop might make it.
fn imperfect_lens(edit rng: Rng) -> List<Surface> {
  optics.sample_lens.map(surface => Surface {
    ..surface,
    radius: surface.radius * (1.0 + within(edit rng, 0.002)),
    gap: surface.gap + within(edit rng, 0.02),
    medium: if surface.medium == optics.air {
      optics.air
    } else {
      Medium { ..surface.medium, index: surface.medium.index + within(edit rng, 0.0005) }
    },
  })
}

// The sums that give the size of one point's image.
data Spot { count: Int = 0, x: F64 = 0.0, y: F64 = 0.0, squares: F64 = 0.0 }

fn Spot.add(edit self, x: F64, y: F64) {
  @count += 1
  @x += x
  @y += y
  @squares += x * x + y * y
}

// Returns the sum of the squared distances from the spot's centre.
fn Spot.scatter(self) -> F64 {
  if @count == 0 { 0.0 } else { @squares - (@x * @x + @y * @y) / F64(@count) }
}

data Score { blur: F64, lost: Int, steps: Int }

// How the rays are given to a machine.
type Calls = together | one_by_one

fn score(tracers: [Program], rays: [[F64; 4]], calls: Calls) -> Score {
  var spots = [Spot {}; field_count], lost = 0, steps = 0
  for tracer in tracers {
    var machine = Machine.new(tracer)
    match calls {
      :together => machine.run_each([], rays, run => {
        steps += run.steps
        landed = run.answers() catch Fault(_) {
          lost += 1
          return
        }

        spots[run.index % field_count].add(landed[0], landed[1])
      })
      :one_by_one => for at, ray in rays {
        landed = machine.run([ray]) catch Fault(_) {
          lost += 1
          steps += machine.steps
          continue
        }

        spots[at % field_count].add(landed[0], landed[1])
        steps += machine.steps
      }
    }
  }

  variance = spots.sum(spot => spot.scatter()) / F64(spots.sum(spot => spot.count))
  Score { blur: variance.sqrt(), lost, steps }
}

data Candidate { number: Int, blur: F64, tracers: List<Program> }

// Returns a line for each of the best lenses.
fn study(plan: Plan, seed: u64, calls: Calls) -> List<Text> {
  var rng = random.new(seed), best = List<Candidate>()
  general = optics.tracer()
  quick_rays = spread_rays(edit rng, plan.quick_rays)
  for number in 0..plan.lenses {
    lens = optics.describe(imperfect_lens(edit rng))
    tracers = wavelengths.map(
      wavelength => specialiser.specialise(general, [lens, [wavelength], none]).program
    )
    blur = score(tracers, quick_rays, calls).blur
    best.insert(best.partition_point(other => other.blur <= blur), Candidate {
      number,
      blur,
      tracers,
    })

    best.truncate(plan.finalists)
  }

  full_rays = spread_rays(edit rng, plan.full_rays)
  best.map(candidate => {
    Score { blur, lost, steps } = score(candidate.tracers, full_rays, calls)
    "lens {candidate.number}: blur {blur} mm, {lost} rays lost, {steps} steps"
  })
}

fn main() {
  args = Env.args()
  rounds = args.first()?.to_int() else 1
  calls: Calls = if args.has("one_by_one") { :one_by_one } else { :together }
  for round in 0..rounds {
    for line in study(full_plan, u64(round), calls) { Console.print(line) }
  }
}
