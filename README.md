# specialiser
This package traces rays of light through a camera lens, and makes a faster tracer for each lens that you give it. It's for an optician who sends a great many rays through the same few surfaces.

The tracer is a program for a small bytecode machine. The specialiser, which is an online partial evaluator, takes such a program and some of its inputs. It computes what it can, unrolls the loops whose control is known, and emits code for the rest. The result gives the original's answers and faults, bit for bit. You can build and specialise programs of your own too.

## Trace rays through a lens
Start a project, and add the package to it:
```sh
stet new . tool empty
stet add PATH_TO_THIS_FOLDER lenses/specialiser
```
Put this in src/main.stet. It describes a lens of one piece of glass, specialises the tracer for it, and traces four rays.
```stet
import lenses/specialiser { Fault, Machine }
import lenses/specialiser/optics { Medium, Ray, Surface }

fn main() {
  // The glass is 4 mm thick, with a curved front and a flat back. The sensor is 94 mm behind it.
  glass = Medium { index: 1.5168, abbe: 64.17 }
  lens = [
    Surface { radius: 50.0, aperture: 10.0, medium: glass, gap: 4.0 },
    Surface { radius: 0.0, aperture: 10.0, medium: optics.air, gap: 94.0 },
  ]

  // The tracer's inputs are a lens, a wavelength and a ray. Here the first two are known.
  special = specialiser.specialise(optics.tracer(), [optics.describe(lens), [optics.d_line], none])

  rays = [
    Ray { x: 0.0, y: 1.0 },
    Ray { x: 0.0, y: 5.0 },
    Ray { x: 0.0, y: 0.0, slope_x: 0.05 },
    Ray { x: 0.0, y: 10.001 },
  ]

  Machine.new(special.program).run_each([], rays.map(ray => ray.numbers()), run => {
    spot = run.answers() catch Fault(fault) {
      loss = optics.loss_of(fault) else fail fault
      Console.print("ray {run.index} is lost at surface {loss.surface}: {loss.cause.name}")
      return
    }

    Console.print("ray {run.index} lands at ({spot[0].to_fixed(4)}, {spot[1].to_fixed(4)}) mm")
  })
}
```
`stet run src/main.stet` then prints this:
```text
ray 0 lands at (0.0000, 0.0010) mm
ray 1 lands at (0.0000, -0.0088) mm
ray 2 lands at (4.8318, 0.0000) mm
ray 3 is lost at surface 0: blocked
```
The first two rays are parallel to the axis, so they come together near the middle of the sensor. The third is slanted, and the fourth passes just outside the glass. `stet run` doesn't optimise, so use `stet build` for real work.

### The lens
A lens is a list of surfaces, in the order that light meets them. They're centred on the z axis, and light travels toward +z. Lengths are in millimetres. Each `Surface` has these fields:

| Field | What it means |
|-|-|
| `radius` | This is the radius of curvature. It's positive if the centre is on the sensor's side, and 0 for a flat. |
| `aperture` | A ray gets through if it crosses at most this far from the axis, so it's half the diameter. |
| `medium` | This is what lies behind the surface: `optics.air`, or a glass with its refractive `index` at the d line and its `abbe` number, as a catalogue gives them. |
| `gap` | This is the distance along the axis to the next surface, or from the last one to the sensor. |

An iris is a flat with air on both sides. A surface can also be [an asphere](#aspheres). There are two lenses to try: `optics.sample_lens` is a 50 mm lens with twelve flat or spherical surfaces, and `optics.phone_lens` is a 4 mm lens with a stop and six aspheres.

The tracer doesn't check that a lens could be made. It visits the surfaces in order, even if they cross, and it ignores an aperture's sign. Any medium whose index is exactly 1 counts as air.

### The wavelength and the rays
A wavelength is in micrometres. `optics.f_line`, `d_line` and `c_line` are the standard blue, yellow and red, at 0.4861, 0.5876 and 0.6563. The tracer works out a glass's index at other colours from its Abbe number, by Cauchy's formula.

A ray starts in air. Its `x` and `y` say where it crosses the plane that touches the first surface on the axis. Its `slope_x` and `slope_y` say how far it moves sideways for each millimetre along the axis, so each is the tangent of an angle, and they're 0 if you leave them out. A run's two answers are the x and y at which the ray meets the sensor.

### Lost rays
If a ray doesn't reach the sensor, its run ends with a fault. `optics.loss_of` turns that into the surface that lost the ray, counted from 0, and one of four causes:

| Cause | What happened |
|-|-|
| `missed` | The ray's line doesn't meet a spherical surface, or would enter it on the far half of the sphere, where there's no glass. |
| `blocked` | The ray crosses outside the aperture, or has no crossing of an asphere that the tracer can use. |
| `reflected` | The ray meets the surface too obliquely to get out of the denser medium, which is total internal reflection. |
| `turned_back` | The ray gets through, but is bent so far that it no longer travels toward the sensor. |

If the last gap is infinite or isn't a number, a ray that gets through the last surface is `blocked` there. `loss_of` returns none for any other fault. Those come from inputs that make no sense, such as a wavelength of 0, or a glass with an Abbe number of 0.

### Many rays at once
`run_each(common, items, visit)` makes one run for each item, which is that run's last input. `common` has any inputs before it, so if you specialise for the lens alone, it's `[[wavelength]]`. The runs are passed to `visit` in order, with just the answers, faults and steps that `machine.run([ray.numbers()])` gives for one ray. But `run_each` makes 32 at a time in vector lanes, and uses every core for more than 512 items, so give it all the rays that you have. `visit` can't wait for input or a timer.

It makes up to 16,384 runs ahead of `visit`, and keeps their outputs until then, with no limit on their size. So pass fewer items at a time if each run outputs thousands of numbers. And give it `max_steps` if any item's run might not end, since that would hold up the visits to earlier items too.

## Aspheres
A `Surface` may have a conic constant k, as in `conic: -0.467`, and any number of coefficients from A4 up, as in `coefficients: [0.0424, -0.0379]`. With c = 1 / radius, or 0 for a radius of 0, at a distance r from the axis it lies at

z = c r² / (1 + √(1 − (1 + k) c² r²)) + A4 r⁴ + A6 r⁶ + …

Its rim is at its aperture, or sooner where that root would be of a negative number. If k and the coefficients are all 0, as they are when left out, it's a sphere or a flat. Otherwise it's an asphere, and the ray's whole line counts, behind it too:
- **A ray that crosses it just once, from front to back,** is refracted there, even if it's steep or misses the sphere beneath. The crossing is right to 1e-9 mm, as far as rounding allows.
- **So is one that crosses a dome or a bowl twice,** at its crossing from front to back, however nearly it grazes. That's any asphere that curves only one way from its axis to its rim, as every plain conic does.
- **A ray with no such crossing** is `blocked`, and never `missed`. So is any ray if it, k or a coefficient isn't a number.
- **If the asphere waves, a ray that crosses it several times may be taken at any crossing from front to back, or be blocked.** So give such an asphere its real aperture: a generous one adds steep walls that slanted rays cross a second time.

The tracer tries Newton's method, and bisects if that doesn't settle in 12 passes. By default every ray makes at least five, so that nearly all take the same path and `run_each` can keep them side by side. A ray that needs more is traced by itself, and bisecting takes about ten times as long as five passes. A ray that passes outside the rim is blocked at once, unless it's steep enough that it might have crossed twice. Finding that it didn't takes a whole search.

### Choosing the passes
A `Surface` may give its own number in place of five, from 1 to 12, as in `Surface { ..surface, passes: 4 }`. It has no effect on a sphere or a flat. On any surface, a literal outside that range doesn't compile, and a computed number panics as the surface is made. `optics.Passes.of(n)` tests one first.

**The number isn't a limit.** A ray that has settled after that many passes is bent and goes on. One that hasn't searches on, since it would otherwise be bent at a point that isn't on the surface. So too few passes cost no accuracy, but the rays take different paths, and `run_each` slows down. Give the fewest that nearly all your rays need.

Here are [the demo's](#speed) 100,000 rays through the 50 mm sample, with k = −0.01 and A4 = 1e-7, A6 = 1e-10 and so on to A20 on all twelve surfaces, and with the lens and wavelength known. Four passes save a sixth of the instructions, and still keep the rays together:

| Passes | Instructions a ray | All the rays, one by one | By `run_each`, on one core |
|-|-:|-:|-:|
| 5, or none given | 5,021 | 507 ms | 48 ms |
| 4 | 4,175 | 419 ms | 40 ms |
| 3, which is too few | 3,557 | 352 ms | 76 ms |

## Speed
These times are the best of many, measured in January 2027 on a machine with four cores and AVX-512. Its times vary by a third from one run to the next.

The demo traces 100,000 rays through each sample lens with three tracers, and compares the answers. Run it in this folder with `stet build demo/main.stet -o tmp/demo && tmp/demo`. On one core, the tracing took this long:

| Tracer | 50 mm: instructions a ray | All the rays | Phone: instructions a ray | All the rays |
|-|-:|-:|-:|-:|
| General, one by one | 960 | 130 ms | 2,585 | 342 ms |
| Lens known, one by one | 637 | 65 ms | 1,707 | 183 ms |
| Lens and wavelength known, one by one | 583 | 53 ms | 1,680 | 175 ms |
| The same, by `run_each` | 583 | 10 ms | 1,680 | 26 ms |

Nearly all that's left is arithmetic on the ray, which can't be regrouped without changing its rounding.

bench/study.stet is a tolerance study. It specialises the tracer for 1,000 lenses at three wavelengths, traces 300 rays with each result, and then 100,000 with each result for the ten best lenses. Run it with `stet build bench/study.stet -o tmp/study && tmp/study 10`, for ten rounds. A round took this long:

| The rays are traced by | Time | Peak memory |
|-|-:|-:|
| `run_each` | 0.33 s | 8.4 MB |
| `run_each`, on one core | 0.45 s | 6.8 MB |
| `run`, one by one | 2.4 s | 5.9 MB |

Specialising the 50 mm sample takes about 35 µs, and making its machine 9 µs. A ray then takes about 500 ns by `run`, or 70 ns of one core by `run_each`. Specialising the phone lens takes about 66 µs. Nothing in the package is shared between calls, so a study can also give each core its own lenses, with `parallel.map`.

- `run_each` gains only while most runs take the same path, apart from branches straight to a trap. A run that parts from the rest starts again by itself, so runs that all branch differently take about as long as they do with `run`.
- For every 512 items, `run_each` sets up 256 bytes for each register that's in use at once or across traces. Constants beyond the first 200 or so cost it no memory.
- An instruction is fastest when its operands are among the first 200 or so constants and long-lived registers. Beyond those, each operand costs about as much as another instruction.

## Build a program of your own
This builds a loop, and specialises it for the number of times that it goes round.
```stet
import lenses/specialiser { Builder, Machine }

fn main() {
  // Raises x to the power n, for the inputs [n] and [x].
  var code = Builder.new()
  (n, x) = (code.load(code.input(), 0.0), code.load(code.input(), 0.0))
  (product, count) = (code.move(1.0), code.move(0.0))
  (again, done) = (code.label(), code.label())
  code.place(again)
  code.jump_unless(count, :less, n, done)
  code.multiply(product, x, into: product)
  code.add(count, 1.0, into: count)
  code.jump(again)
  code.place(done)
  code.output(product)

  fifth_power = specialiser.specialise(code.build(), [[5.0], none]).program
  var machine = Machine.new(fifth_power)
  answers = machine.run([[2.0]], max_steps: 1000)
  Console.print("{answers[0]} in {machine.steps} steps")
}
```
It prints this:
```text
32 in 8 steps
```
Every value is an F64, and an operand is a register or a constant. A program reads arrays of numbers, and its only writable memory is its registers, which start each run at 0. A call that computes returns a new register, unless it's given one as `into`.

| Builder's calls | What they do |
|-|-|
| `input`, `table` | Declare an array that each run supplies, or one of constants |
| `load`, `size` | Read an array. An index that isn't a whole number inside it faults with `:bad_index` |
| `move`, `negate`, `abs`, `floor`, `sqrt` | The root of a negative number faults with `:negative_root` |
| `add`, `subtract`, `multiply`, `divide`, `min`, `max` | Dividing by zero faults with `:division_by_zero` |
| `output` | Appends a number to the answers |
| `label`, `place`, `jump`, `jump_if`, `jump_unless` | Control flow, with IEEE 754's six comparisons |
| `trap`, `finish` | End the run, with a `:trap` fault or without one |

`Machine.run` returns the answers, or fails with a `Fault`. Either way, `machine.outputs` and `machine.steps` say what the run did. Give it `max_steps` if the program might not end, and it fails with `OutOfSteps` there. That's the caller's limit and not a fault, so a specialised program may finish within a limit that stops its original.

## What's proved, and what's tested
The proofs are about the specialiser and the machine. That the tracer puts a ray in the right place is only tested. Your own project doesn't have to prove anything again, though `stet prove deps` does.

These are proved for every program, input and budget:
- **A specialised program does just what its original does.** It gives the same answers, bit for bit and in order, and then finishes, has the same fault or runs forever, as the original does. That holds when the budget runs out too. See `specialise` in specialiser.stet.
- **A block is reused only when the known values it relies on match,** bit for bit.
- **Specialising ends,** and the cost that it reports is within the budget.
- **`Machine.run` gives the program's answers, fault and steps,** whatever the machine has run before. Given the right number of inputs, it doesn't panic.
- **A run stops at `max_steps`.** It fails with `OutOfSteps` just when the program needs more, and then has the outputs that were made in time. The default is 2^56 steps, so without a limit of yours, an endless program runs for years.
- **Machines for a program and for its specialised form give the same answers and fault,** unless `max_steps` stops one. See proved.stet.
- **`run_each` has one run for each item, in order,** unless `visit` fails. Each has the answers, fault and steps that `run` would give it, under its own `max_steps`. Making the runs ends, and doesn't panic. See vm/reporter.stet.

The proofs stop short in these places:
- `run_each` is proved for items of 1, 3, 4 and 16 numbers, and a ray has 4. The code is the same for every size.
- That a whole call of `run_each` ends without a panic, visits and all, is proved only for items of 1, 3 and 16 numbers, and with a `visit` that does nothing. For rays it's only tested.
- The last step of `run_each`, which hands each run to `visit`, is only tested. So is that nothing else calls `visit`.
- The proofs take it that the compiler's vector code and threads do what the source says, and that memory doesn't run out. test/large.stet tries the built code on the cores and vectors that it finds.

Three things are checked at run time, with a panic. A call has to have the right number of inputs, a surface's `passes` has to be from 1 to 12, and a new machine's code may name only the arrays, locations, traps and targets that it has.

The rest is only tested:
- **The tracer** is compared with plain geometry. For aspheres, that covers steep rays, rays near the rim, rays that cross several times, and rays that cross a dome or a bowl twice or all but touch it. Random absurd numbers test that a search ends, gives no other fault, and only finds points that are on the surface and inside its rim. Those tests run both with the default passes and with random ones. The tracer checks on every ray that its search has settled.
- **The tracer's results** are compared with recorded ones. Lenses with and without aspheres have to give the same bits and losses, in no more steps once the lens is known.
- **Specialising helps,** though the proofs would allow a result that's just the original. Tests show that known loops are unrolled, even if they share their start with an unknown one. A loop that known values don't steer stays a loop, and such loops in a row cost in proportion to their number. States share code when they differ only in dead values, and a specialised run takes no more steps than the original, apart from one jump if it falls back. Thousands of random programs are specialised at random budgets, and each result has to be exactly what a plain specialiser returns.
- **The budget** limits the work that's really done, and a result's `spent` and `fell_back` are right. Memory is in proportion to the program and the budget, and the code grows within the limit that's given below.
- **`specialise` and `Machine.new` don't panic,** and `Machine.new` ends. What's proved of their results covers the calls that return.
- **Each instruction does what this page says.** The specialiser and the machine are proved against the definitions in vm/meaning.stet, which call none of the package's code, and are tested against a separate plain interpreter.
- **The builder** is tested by examples. Only its last step, which removes jumps, is proved.
- **`run_each` keeps rays together.** The samples' rays mostly take one path, and it doesn't start a run again for a trap, however large the program. The times on this page are measured by hand.

## How it specialises
You don't need this section to trace rays. It says what the specialiser will do with a program of your own, and where it gives up.

### The memo
A block is specialised once for each set of known values that it's reached with. Values that no path from there reads are left out, and the rest are compared by their bits.

### Loops
A loop is unrolled for as long as known values decide one of each pass's tests for leaving, or any of its branches if it makes no such test. Otherwise the rest stays a loop, and what the loop doesn't change stays known.
- A test of a known flag inside an unknown loop can keep it unrolling until the budget runs out.
- A register that nothing has written isn't known, though it holds 0. So a loop whose counter is read before anything writes it may stay a loop.
- Loops that start at the same instruction are told apart by their tests, so a known loop is unrolled though its body starts with an unknown one. The other way round, a known loop needs a start of its own, which setting its counter gives it.
- Unknown loops in a row add code and cost in proportion to their number, even if they break, or a test in front may skip them. The specialiser looks through a pass first, and if known values can't decide those tests, it forgets what the loop changes from the start.
- That look doesn't follow values, so it counts a test that a known flag would skip, and it gives up in very deep nests. Then the first pass is still unrolled, and the code after the loop may be made twice. That code is also made for each set of known values that other branches leave, such as a flag that's set on the way out after a break.

### The budget
`specialise` takes a budget as its third argument, and the default is 100,000. Each instruction that's examined costs 1, and so does each known value that a block starts with. The 50 mm sample needs about 2,300, the phone lens 5,500, and twelve aspheres of nine coefficients 14,000.

When the budget runs out, the unfinished paths store their known values and jump into a copy of the general code, and the result's `fell_back` is true. Its answers are still right.

A unit takes from 0.01 µs to about 0.1 µs in a very large result, needs about 40 bytes, and adds at most three instructions. The budget doesn't cover these costs:
- The original is analysed once. That costs about its size, plus at most its blocks times the registers that are in use across them.
- Those registers are looked through, 64 at a time, as each block is specialised.
- Loops are looked through, though that's limited to eight times the rest of the work.

## How it runs
A machine compiles its program into traces, which are paths that are only entered at the top. It drops results that nothing reads, unless they might fault, and does a sum and its products in one operation, still rounding after each. `steps` counts the program's own instructions all the same.
