# Notes

## Rules that must always hold
1. A specialised program gives the answers that the original gives, bit for bit and in the same order.
2. It faults exactly when the original does, with the same fault, after the same answers. A fault on a path that a run doesn't take harms neither that run nor the specialiser.
3. Code that was made for some known values is never used for others, even ones that compare equal, as 0 and -0 do. States that differ only in values that are never read again share their code.
4. Specialising always ends, whatever the program does. When the budget runs out, the result is still right.
5. A run never depends on the runs before it or beside it. `run_each` gives each item the answers, fault and steps that `run` would, on any processor and any number of cores.
6. The sample tracer puts a ray where the laws of optics put it, or says which surface lost it.
7. Every trace ends, and the search at an asphere either bends the ray at a point that's really on the surface, inside its aperture, or blocks it. It gives no other fault, and never yields a spot if it hasn't settled. With sensible numbers, a dome or a bowl never blocks a ray that crosses it from front to back inside its rim, whatever its passes.

## Other rules
- A NaN's sign and payload can't be observed, so all NaNs count as the same value.
- `min` and `max` return a NaN if either operand is one, and count -0 as less than 0.
- If `run_each`'s `visit` fails, no later run is reported, though some may have been made.
- Code that runs off its end finishes.
- A builder refuses a label that's jumped to but never placed, a label that's placed twice, and an array that it didn't declare.
- A fault doesn't name the instruction that raised it. A bad index names its array by the same number in a specialised program.
- An asphere blocks a ray whose numbers overflow: one with a slope above about 1e154, or one that meets it where its own slope is that large. An aperture above 1e100 mm counts as 1e100 mm.
- A ray that crosses an asphere twice may be blocked if its nearest point to the vertex is a kilometre or more from the axis, since rounding could then put it off the surface.
