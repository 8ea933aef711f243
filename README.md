# specialiser
A small bytecode machine, and an online partial evaluator for it. Given a program and some of its inputs, the evaluator computes what it can, unrolls the loops whose control is known, and emits code for the rest. The result gives the original's answers and faults, bit for bit. The sample is a general ray tracer, which becomes a faster program for each camera lens.

Add the package to your project with `stet add PATH_TO_THIS_FOLDER lenses/specialiser`.

## Specialise the tracer for a lens
```stet
import lenses/specialiser { Machine }
import lenses/specialiser/optics { Ray }

fn main() {
  // The tracer's inputs are a lens, a wavelength and a ray. Here the first two are known.
  lens = optics.describe(optics.sample_lens)
  special = specialiser.specialise(optics.tracer(), [lens, [optics.d_line], none])

  var machine = Machine.new(special.program)
  for height in [2.0, 12.0] {
    spot = machine.run([Ray { x: 0.0, y: height, slope_y: 0.1 }.numbers()]) catch specialiser.Fault(fault) {
      loss = optics.loss_of(fault) else fail fault
      Console.print("{loss.cause.name} at surface {loss.surface}")
      continue
    }

    Console.print("lands at y = {spot[1].to_fixed(2)} mm")
  }
}
```
A lens is a list of flat or spherical surfaces, each with an aperture, a glass and a gap to the next. optics.stet has the details.

The demo traces 100,000 rays through the sample's twelve surfaces in three ways, and compares the answers. Run it with `stet build demo/main.stet -o tmp/demo && tmp/demo`. On one machine, each specialisation took 0.2 ms, and the tracing took this at best:

| Tracer | Instructions a ray | All the rays |
|-|-:|-:|
| General | 911 | 142 ms |
| Lens known | 637 | 96 ms |
| Lens and wavelength known | 583 | 90 ms |

Nearly all that's left is arithmetic on the ray, which can't be regrouped without changing its rounding.

## Build a program of your own
```stet
import lenses/specialiser { Builder, Machine }

fn main() {
  // Raises x to the power n, for the inputs [n] and [x].
  var code = Builder.new()
  (n, x) = (code.load(code.input(), 0.0), code.load(code.input(), 0.0))
  (product, count) = (code.move(1.0), code.move(0.0))
  (again, done) = (code.label(), code.label())
  code.place(again)
  code.jump_unless(count, :less, n, done)
  code.multiply(product, x, into: product)
  code.add(count, 1.0, into: count)
  code.jump(again)
  code.place(done)
  code.output(product)

  fifth_power = specialiser.specialise(code.build(), [[5.0], none]).program
  var machine = Machine.new(fifth_power)
  answers = machine.run([[2.0]], max_steps: 1000)
  Console.print("{answers[0]} in {machine.steps} steps")  // 32 in 8 steps
}
```
Every value is an F64, and an operand is a register or a constant. A program reads arrays of numbers, and its only writable memory is its registers. A call that computes returns a new register, unless it's given one as `into`.

| Builder's calls | What they do |
|-|-|
| `input`, `table` | Declare an array that each run supplies, or one of constants |
| `load`, `size` | Read an array. An index that isn't a whole number inside it faults with `:bad_index` |
| `move`, `negate`, `abs`, `floor`, `sqrt` | The root of a negative number faults with `:negative_root` |
| `add`, `subtract`, `multiply`, `divide`, `min`, `max` | Dividing by zero faults with `:division_by_zero` |
| `output` | Appends a number to the answers |
| `label`, `place`, `jump`, `jump_if`, `jump_unless` | Control flow, with IEEE 754's six comparisons |
| `trap`, `finish` | End the run, with a `:trap` fault or without one |

`Machine.run` returns the answers, or fails with a `Fault`. Either way, `machine.outputs` and `machine.steps` say what the run did. Give it `max_steps` if the program might not end, and it fails with `OutOfSteps` there.

## How it specialises
- **The memo.** A block is specialised once for each set of known values that it's reached with. Values that no path from there reads are left out, and the rest are compared by their bits.
- **Loops.** A loop is unrolled for as long as known values decide one of its tests for leaving. Once a pass makes only unknown tests, the rest stays a loop, and what the loop doesn't change stays known.
- **The budget.** Each instruction that's examined costs 1, and so does each known value that a block starts with. The default is 100,000, and the sample lens needs about 2,300. When it runs out, the unfinished paths store their known values and jump into a copy of the general code, and the result's `fell_back` is true. A unit takes roughly 0.2 µs and 70 bytes, and adds at most three instructions. The budget doesn't cover one analysis of the original, whose cost is about its blocks times the registers that are in use across them.

## What's proved, and what's tested
Proved:
- `specialise` ends, for every program and input, and the cost that it reports is within the budget. `Machine.run` ends, and counts no more than `max_steps`.
- Whatever is folded or emitted for one instruction has just that instruction's effect: the same bits, output or fault. A specialised exit goes the same way as the original.
- The memo returns a block only for the same position and the same key. A key keeps exactly the known values of the registers that it's asked for, so 0 never stands in for -0.

Only tested:
- That those pieces add up to a whole program with the original's answers and faults. That includes finding which registers a block relies on, closing loops, falling back and removing jumps. Thousands of random programs are specialised at random budgets, and compared with their originals in a plain interpreter.
- That a specialised run takes no more steps than the original, apart from one jump if it falls back, and that the code's growth is within the limit above.
- The machine, against that same interpreter, and the builder, by examples.
- The tracer, against plain geometry.
- That the package doesn't panic. Passing the wrong number of inputs is checked at run time, and does panic.
