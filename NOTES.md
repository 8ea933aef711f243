# Notes

## Open questions
- SPEC.md asks for "exactly the original's answers and faults" and also for fewer instructions, so the two programs can't reach a limit on steps at the same point. Running out of steps is therefore the caller's limit and not a fault of the program.

## Rules that must always hold
1. A specialised program gives the answers that the original gives, bit for bit and in the same order.
2. It faults exactly when the original does, with the same fault, after the same answers. A fault on a path that a run doesn't take harms neither that run nor the specialiser.
3. Code that was made for some known values is never used for others, even ones that compare equal, as 0 and -0 do. States that differ only in values that are never read again share their code.
4. Specialising always ends, whatever the program does. When the budget runs out, the result is still right.
5. A run never depends on the runs before it.
6. The sample tracer puts a ray where the laws of optics put it, or says which surface lost it.
