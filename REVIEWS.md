# Reviews

## 2027-01-06, at 96e7d78
I found one bug, which costs speed and changes no answer.

### What I tried
All of it ran in built code, from a separate project that imports the package.
- 200,000 rays through 2,500 random lenses, from 0.001 mm to 10 m in scale, with slopes up to 30 and random passes, against a reference written apart from the tracer. They differed only where a ray crosses an asphere several times. The general tracer, the specialised one at five budgets and `run_each` always agreed.
- 10,000 rays through the phone lens at each number of passes, and 6,000 rays exactly at an aperture. All were right.
- Rules 10 and 11, each with 100,000 rays through random lenses, against the commit before its ticket. Both held.
- Zero, infinite and NaN numbers in a lens or a ray, an empty lens, 200 aspheres, every choice of known inputs, and specialising in two stages.
- 60,000 random programs from the builder, with NaN, -0 and up to 400 registers, at random budgets and step limits. Their 2.5 million runs that ended matched a separate interpreter. `run_each` matched `run` on up to 16,385 items of 2 numbers, a size that isn't proved.

### The bug: a known loop isn't unrolled if its body starts with an unknown loop
Specialise this with 100 factors of 1.9 known, and run the result with x = 100:
```stet
var code = Builder.new()
(factors, x, i) = (code.input(), code.load(code.input(), 0.0), code.move(0.0))
(outer, inner) = (code.label(), code.label())
code.place(outer)
code.place(inner)
code.jump_if(code.multiply(x, 0.5, into: x), :greater, 1.0, inner)
code.multiply(x, code.load(factors, i), into: x)
code.jump_if(code.add(i, 1.0, into: i), :less, code.size(factors), outer)
code.output(x)
```
**The right answer** has the outer loop unrolled, with its counter and loads gone. SPEC.md says that loops whose control is known are unrolled, and known values decide this one's only test for leaving, as README.md asks.

**What it did:** it left the loop in place, having spent 15 of a budget of 100,000, and `fell_back` was false. The run takes 616 steps. With a useless `code.move(0.0)` between the two `place` calls, the loop is unrolled, and the run takes 415 steps and about half the time. An inner loop that tests at its top shows it too, with 801 steps against 600. The sample tracer isn't affected.

### For the owner to decide
README.md or NOTES.md names each of these gaps, and each could hurt a user. Rays are (x, y, slope x, slope y). A lens given by its numbers is one surface, with index 1.5 and Abbe number 50 behind it.
1. **Should a ray that crosses an asphere twice be blocked?** Good rays are lost, and it looks like vignetting. Giving the real aperture, as README.md advises, doesn't prevent it.
   - With radius 10, k = −4/9 and aperture 13, 4% of the rays that meet the front at 30° are blocked, and 9% at 40°.
   - With radius 10, aperture 10 and gap 30, (0, 5.5, 0, 0.5) lands at y = 4.679. With k = −1e-9, it's blocked.
   - With radius 0, A4 = 0.0001 and gap 100, (0, 1, 0, 0.02) lands at y = 2.320 if the aperture is 10, and is blocked if it's 100.
2. **Should a ray that crosses three times be bent at the first crossing?** Today it may give another spot, with no warning. With radius 2, k = −1, A4 = −0.2, A6 = 0.03, aperture 2 and gap 10, (0, −1, 0, 3) lands at y = 8.304, where its first crossing gives 3.973. No ray through the phone lens met this gap or the one above.
3. **Should `passes` be a limit, as its ticket says?** That's the open question in NOTES.md. My rays through the phone lens took 1,263 instructions on average with 1 pass, and 1,212 with 3. Their spots were right.
4. **Should a test of a known flag unroll an unknown loop?** It turned a program of 9 instructions into one of 30,006, and used up the budget. Without the test, the result has 7.
5. **Should the tracer refuse a gap that isn't a number?** If the last gap is a NaN, a ray counts as landed, at (NaN, NaN).

The owner has already accepted how far `run_each` runs ahead. Its costs are as before: 20,000 runs of 10,000 outputs took 1.3 GB, and without `max_steps`, an endless second item kept the first from being visited.
