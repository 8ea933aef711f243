# Notes

## Open questions
- SPEC.md asks for "exactly the original's answers and faults" and also for fewer instructions, so the two programs can't reach a limit on steps at the same point. Running out of steps is therefore the caller's limit and not a fault of the program.
- Should `run_each` limit how far it runs ahead of `visit`? It keeps the outputs of up to 16,384 runs, so 20,000 runs of 10,000 outputs each take 1.3 GB, where `run` takes a few megabytes. A limit would bound that, but would leave cores and lanes idle for such programs.
- Should the tracer refuse a lens that can't be made? If two surfaces cross inside their apertures, it follows the ray backward to the second and gives an answer with no warning. It also reads a negative aperture as a positive one. Refusing the first would rule out a negative gap too, which designers use on purpose.

## Rules that must always hold
1. A specialised program gives the answers that the original gives, bit for bit and in the same order.
2. It faults exactly when the original does, with the same fault, after the same answers. A fault on a path that a run doesn't take harms neither that run nor the specialiser.
3. Code that was made for some known values is never used for others, even ones that compare equal, as 0 and -0 do. States that differ only in values that are never read again share their code.
4. Specialising always ends, whatever the program does. When the budget runs out, the result is still right.
5. A run never depends on the runs before it or beside it. `run_each` gives each item the answers, fault and steps that `run` would, on any processor and any number of cores.
6. The sample tracer puts a ray where the laws of optics put it, or says which surface lost it.

## Other rules
- A NaN's sign and payload can't be observed, so all NaNs count as the same value.
- `min` and `max` return a NaN if either operand is one, and count -0 as less than 0.
- A register starts each run at 0.
- `max_steps` limits each of `run_each`'s runs separately. If `visit` fails, no later run is reported, though some may have been made.
- Code that runs off its end finishes.
- A builder refuses a label that's jumped to but never placed, a label that's placed twice, and an array that it didn't declare.
- A fault doesn't name the instruction that raised it. A bad index names its array by the same number in a specialised program.
- The tracer starts each ray in air, and treats any medium whose index is exactly 1 as air. A ray that crosses a surface exactly at its aperture gets through.
- The tracer doesn't check that a lens could be made. It visits the surfaces in order, even if they overlap.
