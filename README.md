# specialiser
A small bytecode machine, and an online partial evaluator for it. Given a program and some of its inputs, the evaluator computes what it can, unrolls the loops whose control is known, and emits code for the rest. The result gives the original's answers and faults, bit for bit. The sample is a general ray tracer, which becomes a faster program for each camera lens.

Add the package to your project with `stet add PATH_TO_THIS_FOLDER lenses/specialiser`.

## Specialise the tracer for a lens
```stet
import lenses/specialiser { Machine }
import lenses/specialiser/optics { Ray }

fn main() {
  // The tracer's inputs are a lens, a wavelength and a ray. Here the first two are known.
  lens = optics.describe(optics.sample_lens)
  special = specialiser.specialise(optics.tracer(), [lens, [optics.d_line], none])

  rays = [2.0, 12.0].map(height => Ray { x: 0.0, y: height, slope_y: 0.1 }.numbers())
  Machine.new(special.program).run_each([], rays, run => {
    spot = run.answers() catch specialiser.Fault(fault) {
      loss = optics.loss_of(fault) else fail fault
      Console.print("ray {run.index} is {loss.cause.name} at surface {loss.surface}")
      return
    }

    Console.print("ray {run.index} lands at y = {spot[1].to_fixed(2)} mm")
  })
}
```
A lens is a list of flat, spherical or aspheric surfaces, each with an aperture, a glass and a gap to the next. optics.stet has the details. The tracer doesn't check that a lens could be made. It visits the surfaces in order, even if they cross, and it ignores an aperture's sign. But if the last gap is infinite or isn't a number, a ray that gets through the last surface is `blocked` there.

`run_each(common, items, visit)` makes one run for each item, which is that run's last input. `common` has any inputs before it. It passes the runs to `visit` in order, with just the answers, faults and steps that `machine.run([ray])` gives for one ray. But it makes 32 at a time in vector lanes, and uses every core for more than 512 items, so give it all the rays that you have. `visit` can't wait for input or a timer.

It makes up to 16,384 runs ahead of `visit`, and keeps their outputs until then, with no limit on their size. So pass fewer items at a time if each run outputs thousands of numbers. And give it `max_steps` if any item's run might not end, since that would hold up the visits to earlier items too.

The demo traces 100,000 rays through each of two samples with three tracers, and compares the answers. `sample_lens` is a 50 mm lens with twelve flat or spherical surfaces, and `phone_lens` is a 4 mm lens with a stop and six aspheres. Run it with `stet build demo/main.stet -o tmp/demo && tmp/demo`. On one core of one machine, the tracing took this at best:

| Tracer | 50 mm: instructions a ray | All the rays | Phone: instructions a ray | All the rays |
|-|-:|-:|-:|-:|
| General, one by one | 960 | 144 ms | 2,585 | 386 ms |
| Lens known, one by one | 637 | 73 ms | 1,707 | 197 ms |
| Lens and wavelength known, one by one | 583 | 60 ms | 1,680 | 186 ms |
| The same, by `run_each` | 583 | 11 ms | 1,680 | 28 ms |

Nearly all that's left is arithmetic on the ray, which can't be regrouped without changing its rounding.

## Aspheres
A `Surface` may have a conic constant k, as in `conic: -0.467`, and any number of coefficients from A4 up, as in `coefficients: [0.0424, -0.0379]`. With c = 1 / radius, or 0 for a radius of 0, at a distance r from the axis it lies at

z = c r² / (1 + √(1 − (1 + k) c² r²)) + A4 r⁴ + A6 r⁶ + …

Its rim is at its aperture, or sooner where that root would be of a negative number. If k and the coefficients are all 0, as they are when left out, it's a sphere or a flat. Otherwise it's an asphere, and the ray's whole line counts, behind it too:
- **A ray that crosses it just once, from front to back,** is refracted there, even if it's steep or misses the sphere beneath. The crossing is right to 1e-9 mm, as far as rounding allows.
- **So is one that crosses a dome or a bowl twice,** at its crossing from front to back, however nearly it grazes. That's any asphere that curves only one way from its axis to its rim, as every plain conic does.
- **A ray with no such crossing** is `blocked`, and never `missed`. So is any ray if it, k or a coefficient isn't a number.
- **If the asphere waves, a ray that crosses it several times may be taken at any crossing from front to back, or be blocked.** So give such an asphere its real aperture: a generous one adds steep walls that slanted rays cross a second time.

The tracer tries Newton's method, and bisects if that doesn't settle in 12 passes. By default every ray makes at least five, so that nearly all take the same path and `run_each` can keep them side by side. A ray that needs more is traced by itself, and bisecting takes about ten times as long as five passes. A ray that passes outside the rim is blocked at once, unless it's steep enough that it might have crossed twice. Finding that it didn't takes a whole search.

### Choosing the passes
A `Surface` may give its own number in place of five, from 1 to 12, as in `Surface { ..surface, passes: 4 }`. It has no effect on a sphere or a flat. On any surface, a literal outside that range doesn't compile, and a computed number panics as the surface is made. `optics.Passes.of(n)` tests one first.

**The number isn't a limit.** A ray that has settled after that many passes is bent and goes on. One that hasn't searches on, since it would otherwise be bent at a point that isn't on the surface. So too few passes cost no accuracy, but the rays take different paths, and `run_each` slows down. Give the fewest that nearly all your rays need.

Here are the demo's rays through the 50 mm sample, with k = −0.01 and A4 = 1e-7, A6 = 1e-10 and so on to A20 on all twelve surfaces, and with the lens and wavelength known. Four passes save a sixth of the instructions, and still keep the rays together:

| Passes | Instructions a ray | All the rays, one by one | By `run_each`, on one core |
|-|-:|-:|-:|
| 5, or none given | 5,021 | 485 ms | 49 ms |
| 4 | 4,175 | 433 ms | 42 ms |
| 3, which is too few | 3,557 | 363 ms | 78 ms |

## Speed
bench/study.stet is a tolerance study. It specialises the tracer for 1,000 lenses at three wavelengths, traces 300 rays with each result, and then 100,000 with each result for the ten best lenses. Run it with `stet build bench/study.stet -o tmp/study && tmp/study 10`, for ten rounds. On a machine with four cores and AVX-512, whose times vary by a third, a round took this at best:

| The rays are traced by | Time | Peak memory |
|-|-:|-:|
| `run_each` | 0.40 s | 7.7 MB |
| `run_each`, on one core | 0.53 s | 6.5 MB |
| `run`, one by one | 2.4 s | 5.5 MB |

Specialising the 50 mm sample takes about 36 µs, and making its machine 11 µs. A ray then takes about 600 ns by `run`, or 85 ns of one core by `run_each`. Specialising the phone lens takes about 70 µs. Nothing in the package is shared between calls, so a study can also give each core its own lenses, with `parallel.map`.

- `run_each` gains only while most runs take the same path, apart from branches straight to a trap. A run that parts from the rest starts again by itself, so runs that all branch differently take about as long as they do with `run`.
- For every 512 items, `run_each` sets up 256 bytes for each register that's in use at once or across traces. Constants beyond the first 200 or so cost it no memory.
- An instruction is fastest when its operands are among the first 200 or so constants and long-lived registers. Beyond those, each operand costs about as much as another instruction.

## Build a program of your own
```stet
import lenses/specialiser { Builder, Machine }

fn main() {
  // Raises x to the power n, for the inputs [n] and [x].
  var code = Builder.new()
  (n, x) = (code.load(code.input(), 0.0), code.load(code.input(), 0.0))
  (product, count) = (code.move(1.0), code.move(0.0))
  (again, done) = (code.label(), code.label())
  code.place(again)
  code.jump_unless(count, :less, n, done)
  code.multiply(product, x, into: product)
  code.add(count, 1.0, into: count)
  code.jump(again)
  code.place(done)
  code.output(product)

  fifth_power = specialiser.specialise(code.build(), [[5.0], none]).program
  var machine = Machine.new(fifth_power)
  answers = machine.run([[2.0]], max_steps: 1000)
  Console.print("{answers[0]} in {machine.steps} steps")  // 32 in 8 steps
}
```
Every value is an F64, and an operand is a register or a constant. A program reads arrays of numbers, and its only writable memory is its registers, which start each run at 0. A call that computes returns a new register, unless it's given one as `into`.

| Builder's calls | What they do |
|-|-|
| `input`, `table` | Declare an array that each run supplies, or one of constants |
| `load`, `size` | Read an array. An index that isn't a whole number inside it faults with `:bad_index` |
| `move`, `negate`, `abs`, `floor`, `sqrt` | The root of a negative number faults with `:negative_root` |
| `add`, `subtract`, `multiply`, `divide`, `min`, `max` | Dividing by zero faults with `:division_by_zero` |
| `output` | Appends a number to the answers |
| `label`, `place`, `jump`, `jump_if`, `jump_unless` | Control flow, with IEEE 754's six comparisons |
| `trap`, `finish` | End the run, with a `:trap` fault or without one |

`Machine.run` returns the answers, or fails with a `Fault`. Either way, `machine.outputs` and `machine.steps` say what the run did. Give it `max_steps` if the program might not end, and it fails with `OutOfSteps` there. That's the caller's limit and not a fault, so a specialised program may finish within a limit that stops its original.

## How it specialises
- **The memo.** A block is specialised once for each set of known values that it's reached with. Values that no path from there reads are left out, and the rest are compared by their bits.
- **Loops.** A loop is unrolled for as long as known values decide one of each pass's tests for leaving, or any of its branches if it makes no such test. Otherwise the rest stays a loop, and what the loop doesn't change stays known. So a test of a known flag inside an unknown loop can keep it unrolling until the budget runs out. A register that nothing has written isn't known, though it holds 0, so a loop whose counter is read before anything writes it may stay a loop.
- **Loops that start at the same instruction** are told apart by their tests, so a known loop is unrolled though its body starts with an unknown one. The other way round, a known loop needs a start of its own, which setting its counter gives it.
- **Unknown loops in a row** add code and cost in proportion to their number, even if they break, or a test in front may skip them. The specialiser looks through a pass first, and if known values can't decide those tests, it forgets what the loop changes from the start. That look doesn't follow values, so it counts a test that a known flag would skip, and it gives up in very deep nests. Then the first pass is still unrolled, and the code after the loop may be made twice. It's also made for each set of known values that other branches leave, such as a flag that's set on the way out after a break.
- **The budget.** Each instruction that's examined costs 1, and so does each known value that a block starts with. The default is 100,000, and the 50 mm sample needs about 2,300, the phone lens 5,500, and twelve aspheres of nine coefficients 14,000. When it runs out, the unfinished paths store their known values and jump into a copy of the general code, and the result's `fell_back` is true. A unit takes from 0.01 µs to 0.1 µs in a very large result, needs about 40 bytes, and adds at most three instructions. The budget doesn't cover one analysis of the original, whose cost is about its size, plus at most its blocks times the registers that are in use across them, or looking through those registers, 64 at a time, as each block is specialised. Looking through loops isn't counted either, but is limited to eight times the rest of the work.

## How it runs
A machine compiles its program into traces, which are paths that are only entered at the top. It drops results that nothing reads, unless they might fault, and does a sum and its products in one operation, still rounding after each. `steps` counts the program's own instructions all the same.

## What's proved, and what's tested
The proofs are about the specialiser and the machine. That the tracer puts a ray in the right place is only tested. Your own project doesn't have to prove anything again, though `stet prove deps` does.

Proved, for every program, input and budget:
- **A specialised program does just what its original does.** It gives the same answers, bit for bit and in order, and then finishes, has the same fault or runs forever, as the original does. That holds when the budget runs out too. See `specialise` in specialiser.stet.
- **A block is reused only when the known values it relies on match,** bit for bit.
- **Specialising ends,** and the cost that it reports is within the budget.
- **`Machine.run` gives the program's answers, fault and steps,** whatever the machine has run before. Given the right number of inputs, it doesn't panic.
- **A run stops at `max_steps`.** It fails with `OutOfSteps` just when the program needs more, and then has the outputs that were made in time. The default is 2^56 steps, so without a limit of yours, an endless program runs for years.
- **Machines for a program and for its specialised form give the same answers and fault,** unless `max_steps` stops one. See proved.stet.
- **`run_each` has one run for each item, in order,** unless `visit` fails. Each has the answers, fault and steps that `run` would give it, under its own `max_steps`. Making the runs ends, and doesn't panic. See vm/reporter.stet.

Where the proofs stop:
- `run_each` is proved for items of 1, 3, 4 and 16 numbers, and a ray has 4. The code is the same for every size.
- That a whole call of `run_each` ends without a panic, visits and all, is proved only for items of 1, 3 and 16 numbers, and with a `visit` that does nothing. For rays it's only tested.
- The last step of `run_each`, which hands each run to `visit`, is only tested. So is that nothing else calls `visit`.
- The proofs take it that the compiler's vector code and threads do what the source says, and that memory doesn't run out. test/large.stet tries the built code on the cores and vectors that it finds.

Checked at run time, with a panic:
- That a call has the right number of inputs.
- That a surface's `passes` is from 1 to 12.
- That a new machine's code names only the arrays, locations, traps and targets that it has.

Only tested:
- That specialising helps, since the proofs would allow a result that's just the original. Tests cover unrolling, that a loop which known values don't steer stays a loop, that such loops in a row cost in proportion to their number, that loops may share their start, that memory is in proportion to the program and the budget, that states share code when they differ only in dead values, that a specialised run takes no more steps than the original, apart from one jump if it falls back, and that the code's growth is within the limit above. Thousands of random programs are specialised at random budgets, and each result has to be exactly what a plain specialiser returns.
- That the budget limits the work that's really done, and that a result's `spent` and `fell_back` are right.
- That `specialise` and `Machine.new` don't panic, and that `Machine.new` ends. What's proved of their results covers the calls that return.
- That each instruction does what this page says. The specialiser and the machine are proved against the definitions in vm/meaning.stet, which call none of the package's code, and are tested against a separate plain interpreter.
- The builder, by examples. Only its last step, which removes jumps, is proved.
- The tracer, against plain geometry. For aspheres, that covers steep rays, rays near the rim, rays that cross several times, and rays that cross a dome or a bowl twice or all but touch it. Random absurd numbers test that a search ends, gives no other fault, and only finds points that are on the surface and inside its rim. Those tests run both with the default passes and with random ones. The tracer checks on every ray that its search has settled.
- That a lens with no asphere gives the bits and losses that it did before there were aspheres, that one which gives no `passes` keeps its recorded bits, losses and steps, that the samples' rays mostly take one path, and that `run_each` doesn't start a run again for a trap, however large the program. The times above are measured by hand.
