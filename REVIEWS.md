# Reviews

## 2027-01-06, at 96e7d78
I found one bug, which costs speed and changes no answer.

### What I tried
All of it ran in built code, from a separate project that imports the package.
- 200,000 rays through 2,500 random lenses, from 0.001 mm to 10 m in scale, with slopes up to 30 and random passes, against a reference written apart from the tracer. They differed only where a ray crosses an asphere several times. The general tracer, the specialised one at five budgets and `run_each` always agreed.
- 10,000 rays through the phone lens at each number of passes, and 6,000 rays exactly at an aperture. All were right.
- Rules 10 and 11, each with 100,000 rays through random lenses, against the commit before its ticket. Both held.
- Zero, infinite and NaN numbers in a lens or a ray, an empty lens, 200 aspheres, every choice of known inputs, and specialising in two stages.
- 60,000 random programs from the builder, with NaN, -0 and up to 400 registers, at random budgets and step limits. Their 2.5 million runs that ended matched a separate interpreter. `run_each` matched `run` on up to 16,385 items of 2 numbers, a size that isn't proved.

### The bug: a known loop isn't unrolled if its body starts with an unknown loop
Specialise this with 100 factors of 1.9 known, and run the result with x = 100:
```stet
var code = Builder.new()
(factors, x, i) = (code.input(), code.load(code.input(), 0.0), code.move(0.0))
(outer, inner) = (code.label(), code.label())
code.place(outer)
code.place(inner)
code.jump_if(code.multiply(x, 0.5, into: x), :greater, 1.0, inner)
code.multiply(x, code.load(factors, i), into: x)
code.jump_if(code.add(i, 1.0, into: i), :less, code.size(factors), outer)
code.output(x)
```
**The right answer** has the outer loop unrolled, with its counter and loads gone. SPEC.md says that loops whose control is known are unrolled, and known values decide this one's only test for leaving, as README.md asks.

**What it did:** it left the loop in place, having spent 15 of a budget of 100,000, and `fell_back` was false. The run takes 616 steps. With a useless `code.move(0.0)` between the two `place` calls, the loop is unrolled, and the run takes 415 steps and about half the time. An inner loop that tests at its top shows it too, with 801 steps against 600. The sample tracer isn't affected.

### For the owner to decide
README.md or NOTES.md names each of these gaps, and each could hurt a user. Rays are (x, y, slope x, slope y). A lens given by its numbers is one surface, with index 1.5 and Abbe number 50 behind it.
1. **Should a ray that crosses an asphere twice be blocked?** Good rays are lost, and it looks like vignetting. Giving the real aperture, as README.md advises, doesn't prevent it.
   - With radius 10, k = −4/9 and aperture 13, 4% of the rays that meet the front at 30° are blocked, and 9% at 40°.
   - With radius 10, aperture 10 and gap 30, (0, 5.5, 0, 0.5) lands at y = 4.679. With k = −1e-9, it's blocked.
   - With radius 0, A4 = 0.0001 and gap 100, (0, 1, 0, 0.02) lands at y = 2.320 if the aperture is 10, and is blocked if it's 100.
2. **Should a ray that crosses three times be bent at the first crossing?** Today it may give another spot, with no warning. With radius 2, k = −1, A4 = −0.2, A6 = 0.03, aperture 2 and gap 10, (0, −1, 0, 3) lands at y = 8.304, where its first crossing gives 3.973. No ray through the phone lens met this gap or the one above.
3. **Should `passes` be a limit, as its ticket says?** That's the open question in NOTES.md. My rays through the phone lens took 1,263 instructions on average with 1 pass, and 1,212 with 3. Their spots were right.
4. **Should a test of a known flag unroll an unknown loop?** It turned a program of 9 instructions into one of 30,006, and used up the budget. Without the test, the result has 7.
5. **Should the tracer refuse a gap that isn't a number?** If the last gap is a NaN, a ray counts as landed, at (NaN, NaN).

The owner has already accepted how far `run_each` runs ahead. Its costs are as before: 20,000 runs of 10,000 outputs took 1.3 GB, and without `max_steps`, an endless second item kept the first from being visited.

## 2027-01-07, at 3804ffe
I found two more bugs, which cost speed and change no answer. The code hasn't changed since the review above, so its bug and questions stand.

### What I tried
All of it ran in built code, from a separate project that imports the package.
- 100,000 random programs made without the builder, with registers numbered up to 2^56, dead blocks and loops back to the first block. On 40 items each, `run` and `run_each` matched the tests' plain interpreter. So did the specialised program, on the 2.4 million runs that ended, and its growth was within README.md's limit.
- 2,000 of those programs, sums, `min`, `max` and `floor` of odd numbers, and 25,000 rays through the phone lens, in other builds: without AVX-512, on one core, for development, for JavaScript and for Wasm. The bits were always the same.
- `run_each` with no items, with items of 0 and 1,000 numbers, inside its own `visit` and inside `parallel.map`. A `visit` that failed at item 0, 511, 512, 8,191, 8,192, 16,383, 16,384 or the last was always the last one made.
- 100,000 random nests of known and unknown loops, with `break`, `continue` and traps. Every known loop was unrolled, and no unknown one used up a budget of 1,000,000. None of them had the shape of the bug above.
- Known answers. 200,000 rays through ellipsoids and hyperboloids that focus perfectly, some from 1e10 mm away, all landed within 1e-9 mm of the focus. Turning a ray about the axis turned its spot, and three colours gave back the glass's Abbe number. The single rays of the ticket's cases 1, 2, 3 and 5 were right.

### Bug 1: with a large lens, lost rays make the specialised tracer slower than the general one
Specialise the tracer for ten aspheres and a stop, at the d line, and give these rays to `run_each`. The stop blocks half of them.
```stet
var lens = List.filled_by(10, at => {
  n = F64(at)
  Surface {
    radius: 10_000.0 + n,
    aperture: 20.0 + n / 100.0,
    medium: if at % 2 == 0 { Medium { index: 1.5 + n / 1000.0, abbe: 50.0 } } else { optics.air },
    gap: 1.0 + n / 1000.0,
    coefficients: List.filled_by(9, k => (1.0 + n / 100.0) * 1e-7 * (0.001).powi(k)),
  }
})
lens.push(Surface { radius: 0.0, aperture: 4.5, medium: optics.air, gap: 1.0 })
rays = List.filled_by(100_000, at => [0.0, F64(at % 10), 0.0, 0.0])
```
**The right answer** takes about 50 ms on one core, as it does when the stop is wide open. Every ray takes the same path until it traps or lands, and README.md says that `run_each` gains "while most runs take the same path, apart from traps". It allows an operand beyond the first 200 or so only the cost of one more instruction. SPEC.md asks for a faster program for each lens.

**What it did:** it took 394 ms, which is four times as long as the general tracer. `fell_back` was false, and every ray that landed took the same number of steps. These are the best of nine times, on one core:

| Surfaces before the stop | General | Specialised | Specialised, with a stop of 20 that blocks none |
|-|-:|-:|-:|
| 9 aspheres | 89 ms | 43 ms | 45 ms |
| 10 aspheres | 101 ms | **394 ms** | 51 ms |
| 32 spheres (no coefficients) | 38 ms | 28 ms | 21 ms |
| 34 spheres | 44 ms | **108 ms** | 22 ms |

On four cores, the ten aspheres took 88 ms against the general tracer's 24. It also showed with 14 aspheres and with each count of spheres that I tried from 34 to 200, but not with 12 aspheres.

### Bug 2: a known loop isn't unrolled if its counter starts at a register's own 0
This raises x to a power. Its first input is n, and then optionally the count to start from. Specialise it with `[5.0]` known, and run the result with x = 2:
```stet
var code = Builder.new()
(known, x) = (code.input(), code.load(code.input(), 0.0))
(n, product) = (code.load(known, 0.0), code.move(1.0))
(again, done) = (code.label(), code.label())
code.jump_if(code.size(known), :less, 2.0, again)
count = code.load(known, 1.0)
code.place(again)
code.jump_unless(count, :less, n, done)
code.multiply(product, x, into: product)
code.add(count, 1.0, into: count)
code.jump(again)
code.place(done)
code.output(product)
```
**The right answer** is unrolled, and takes 8 steps, as it does with `[5.0, 0.0]` known. NOTES.md says that a register starts each run at 0, so the known input alone decides this loop, and SPEC.md says that such a loop is unrolled.

**What it did:** it left the loop in place, having spent 24 of the budget, and the run takes 24 steps. Even with x known too, the result has 12 instructions where 2 would do. This one is minor, since a `code.move(0.0)` avoids it, and the sample tracer isn't affected.

### For the owner to decide
README.md allows both of these, and each could hurt a user.
1. **Should unknown loops in a row double the code after them?** My program makes some sums, each from 0 in a loop of unknown length. It then runs a known loop of 100 passes, and outputs the sums. With 4 sums, specialising cut a run from 552 steps to 138. With 8 it used up the default budget. With 12 it turned 141 instructions into 39,593, and cut a run only from 648 steps to 624.
2. **Should the budget limit the analysis too?** My program loads some numbers, tests each one with a trap, and then outputs them all. With a budget of 0, specialising it took 69 MB for 10,000 numbers, and 968 MB and 1.1 s for 40,000. So a caller can't use the budget to limit memory.
