# specialiser
A small bytecode machine, and an online partial evaluator for it. Given a program and some of its inputs, the evaluator computes what it can, unrolls the loops whose control is known, and emits code for the rest. The result gives the original's answers and faults, bit for bit. The sample is a general ray tracer, which becomes a faster program for each camera lens.

Add the package to your project with `stet add PATH_TO_THIS_FOLDER lenses/specialiser`.

## Specialise the tracer for a lens
```stet
import lenses/specialiser { Machine }
import lenses/specialiser/optics { Ray }

fn main() {
  // The tracer's inputs are a lens, a wavelength and a ray. Here the first two are known.
  lens = optics.describe(optics.sample_lens)
  special = specialiser.specialise(optics.tracer(), [lens, [optics.d_line], none])

  rays = [2.0, 12.0].map(height => Ray { x: 0.0, y: height, slope_y: 0.1 }.numbers())
  Machine.new(special.program).run_each([], rays, run => {
    spot = run.answers() catch specialiser.Fault(fault) {
      loss = optics.loss_of(fault) else fail fault
      Console.print("ray {run.index} is {loss.cause.name} at surface {loss.surface}")
      return
    }

    Console.print("ray {run.index} lands at y = {spot[1].to_fixed(2)} mm")
  })
}
```
A lens is a list of flat or spherical surfaces, each with an aperture, a glass and a gap to the next. optics.stet has the details.

`run_each(common, items, visit)` makes one run for each item, which is that run's last input. `common` has any inputs before it. It passes the runs to `visit` in order, with just the answers, faults and steps that `machine.run([ray])` gives for one ray. But it makes 32 at a time in vector lanes, and uses every core for more than 512 items, so give it all the rays that you have. It may make runs ahead of `visit`, which can't wait for input or a timer.

The demo traces 100,000 rays, one by one, through the sample's twelve surfaces in three ways, and compares the answers. Run it with `stet build demo/main.stet -o tmp/demo && tmp/demo`. On one machine, the tracing took this at best:

| Tracer | Instructions a ray | All the rays |
|-|-:|-:|
| General | 911 | 133 ms |
| Lens known | 637 | 74 ms |
| Lens and wavelength known | 583 | 59 ms |

Nearly all that's left is arithmetic on the ray, which can't be regrouped without changing its rounding.

## Speed
bench/study.stet is a tolerance study. It specialises the tracer for 1,000 lenses at three wavelengths, traces 300 rays with each result, and then 100,000 with each result for the ten best lenses. Run it with `stet build bench/study.stet -o tmp/study && tmp/study 10`, for ten rounds. On a machine with four cores and AVX-512, whose times vary by a third, a round took this at best:

| The rays are traced by | Time | Peak memory |
|-|-:|-:|
| `run_each` | 0.31 s | 6.8 MB |
| `run_each`, on one core | 0.48 s | 6.4 MB |
| `run`, one by one | 2.3 s | 5.5 MB |

Specialising the sample takes about 21 µs, and making its machine 8 µs. A ray then takes about 500 ns by `run`, or 75 ns of one core by `run_each`. Nothing in the package is shared between calls, so a study can also give each core its own lenses, with `parallel.map`.

- `run_each` gains only while most runs take the same path, apart from traps. A run that parts from the rest starts again by itself, so runs that all branch differently take about as long as they do with `run`.
- An instruction is fastest when its operands are among the first 200 or so constants and long-lived registers. Beyond those, each operand costs about as much as another instruction.

## Build a program of your own
```stet
import lenses/specialiser { Builder, Machine }

fn main() {
  // Raises x to the power n, for the inputs [n] and [x].
  var code = Builder.new()
  (n, x) = (code.load(code.input(), 0.0), code.load(code.input(), 0.0))
  (product, count) = (code.move(1.0), code.move(0.0))
  (again, done) = (code.label(), code.label())
  code.place(again)
  code.jump_unless(count, :less, n, done)
  code.multiply(product, x, into: product)
  code.add(count, 1.0, into: count)
  code.jump(again)
  code.place(done)
  code.output(product)

  fifth_power = specialiser.specialise(code.build(), [[5.0], none]).program
  var machine = Machine.new(fifth_power)
  answers = machine.run([[2.0]], max_steps: 1000)
  Console.print("{answers[0]} in {machine.steps} steps")  // 32 in 8 steps
}
```
Every value is an F64, and an operand is a register or a constant. A program reads arrays of numbers, and its only writable memory is its registers. A call that computes returns a new register, unless it's given one as `into`.

| Builder's calls | What they do |
|-|-|
| `input`, `table` | Declare an array that each run supplies, or one of constants |
| `load`, `size` | Read an array. An index that isn't a whole number inside it faults with `:bad_index` |
| `move`, `negate`, `abs`, `floor`, `sqrt` | The root of a negative number faults with `:negative_root` |
| `add`, `subtract`, `multiply`, `divide`, `min`, `max` | Dividing by zero faults with `:division_by_zero` |
| `output` | Appends a number to the answers |
| `label`, `place`, `jump`, `jump_if`, `jump_unless` | Control flow, with IEEE 754's six comparisons |
| `trap`, `finish` | End the run, with a `:trap` fault or without one |

`Machine.run` returns the answers, or fails with a `Fault`. Either way, `machine.outputs` and `machine.steps` say what the run did. Give it `max_steps` if the program might not end, and it fails with `OutOfSteps` there.

## How it specialises
- **The memo.** A block is specialised once for each set of known values that it's reached with. Values that no path from there reads are left out, and the rest are compared by their bits.
- **Loops.** A loop is unrolled for as long as known values decide one of its tests for leaving. Once a pass makes only unknown tests, the rest stays a loop, and what the loop doesn't change stays known.
- **The budget.** Each instruction that's examined costs 1, and so does each known value that a block starts with. The default is 100,000, and the sample lens needs about 2,300. When it runs out, the unfinished paths store their known values and jump into a copy of the general code, and the result's `fell_back` is true. A unit takes from 0.01 µs to 0.1 µs in a very large result, needs about 40 bytes, and adds at most three instructions. The budget doesn't cover one analysis of the original, whose cost is at most about its blocks times the registers that are in use across them, or looking through those registers, 64 at a time, as each block is specialised.

## How it runs
A machine compiles its program into traces, which are paths that are only entered at the top. It drops results that nothing reads, unless they might fault, and does a sum and its products in one operation, still rounding after each. `steps` counts the program's own instructions all the same.

## What's proved, and what's tested
Proved:
- `specialise` ends, for every program and input, and the cost that it reports is within the budget. `Machine.run` ends, and counts no more than `max_steps`.
- Whatever is folded or emitted for one instruction has just that instruction's effect: the same bits, output or fault. A specialised exit goes the same way as the original.
- The memo returns a block only for the same position, and never changes a block's key once it has one.

Only tested:
- That the memo's key has exactly the known values of the live registers, so 0 never stands in for -0, and that a block starts with just those values.
- That those pieces add up to a whole program with the original's answers and faults. That includes finding which registers a block relies on, closing loops, falling back and removing jumps. Thousands of random programs are specialised at random budgets, and compared with their originals in a plain interpreter. Each result also has to be exactly what a plain specialiser returns.
- That a specialised run takes no more steps than the original, apart from one jump if it falls back, and that the code's growth is within the limit above.
- The machine's answers, faults and steps, from both `run` and `run_each`, against that same interpreter. That `run_each` ends is only tested too.
- The builder, by examples.
- The tracer, against plain geometry.
- That the package doesn't panic. Passing the wrong number of inputs is checked at run time, and does panic.
