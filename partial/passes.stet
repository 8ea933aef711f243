// Decides which loops are worth unrolling. Its answers affect only how large and fast the
// specialised program is, and never what that does.
//
// A loop's control is unknown if a pass tests whether to leave it, and known values decide none of
// those tests. Unrolling such a loop for the sake of a known counter would never reach its end.
//
// A pass may also go round without such a test, as an interpreter's does once it has found an
// instruction's handler. Then its control is unknown if known values decide none of its branches.

import ../vm/bytecode { Exit }
import ./loops { Loops, Rank, Span }

// Where some branches could have gone, for those that known values decided and for the rest. One of
// them was a test for leaving a loop if its span sticks out of the loop's.
data Tests { decided: Span = Span.empty(), undecided: Span = Span.empty() }

inline fn Tests.plus(self, other: Tests) -> Tests {
  Tests { decided: @decided.hull(other.decided), undecided: @undecided.hull(other.undecided) }
}

// The passes that one path is making: the innermost one's position in a PassLog, and its tests so
// far. Those count for the outer passes too.
pub type Passes { innermost: Size, tests: Tests }

pub fn Passes.new() -> Passes { Passes { innermost: 0, tests: Tests {} } }

inline fn Passes.plus(self, tests: Tests) -> Passes { Passes { ..self, tests: @tests.plus(tests) } }

// The start of a pass of a loop.
data Pass {
  body: Span,

  // The other passes, as they were when this one started.
  outer: Passes,

  // The same, `distance` passes out. The distances are those of a skew-binary list, so that getting
  // out of n loops takes about log n steps.
  far: Passes,
  distance: Size,
}

// Holds every path's passes. Paths share their outer ones, so a block costs the same memory however
// many loops it's in. The first entry stands for the whole program.
pub type PassLog { entries: List<Pass> }

pub fn PassLog.new() -> PassLog {
  everything = Span { start: 0, end: Rank.max_value() }
  PassLog {
    entries: [Pass { body: everything, outer: Passes.new(), far: Passes.new(), distance: 0 }],
  }
}

// Moves a path on through a block. That may be outside some of its loops, and may start a new pass
// of one.
pub inline fn PassLog.after(
  edit self,
  before: Passes,
  position: Size,
  exit: Exit,
  is_decided: Bool,
  loops: Loops,
) -> Passes {
  var passes = @around(before, loops.rank_of(position))
  if loops.body_of(position) is some(body) { passes = @start_pass(passes, body) }

  :branch(branch) = exit else return passes
  targets = Span.of(loops.rank_of(branch.yes)).hull(Span.of(loops.rank_of(branch.no)))
  passes.plus(if is_decided { Tests { decided: targets } } else { Tests { undecided: targets } })
}

// Whether going to this block would repeat a loop whose control is unknown.
pub inline fn PassLog.has_unknown_control(
  self,
  passes: Passes,
  header: Size,
  loops: Loops,
) -> Bool {
  body = loops.body_of(header) else return false
  Passes { innermost, tests } = @around(passes, loops.rank_of(header))
  @entries[innermost].body == body
    and body.covers(tests.decided)
    and (tests.decided.is_empty() or not body.covers(tests.undecided))
}

// Whether known values have decided any branch of the pass that going to this header would end.
pub fn PassLog.has_decided(self, passes: Passes, header: Size, loops: Loops) -> Bool {
  not @around(passes, loops.rank_of(header)).tests.decided.is_empty()
}

// Leaves the loops that don't have this rank.
inline fn PassLog.around(self, passes: Passes, rank: Rank) -> Passes {
  var left = passes
  for _ in 0..@entries.size {
    pass = @entries[left.innermost]
    if pass.body.has(rank) { break }
    goes_far = not @entries[pass.far.innermost].body.has(rank)
    left = (if goes_far { pass.far } else { pass.outer }).plus(left.tests)
  }

  left
}

// Starts a pass of a loop, in place of any that the path was making.
fn PassLog.start_pass(edit self, passes: Passes, body: Span) -> Passes {
  latest = @entries[passes.innermost]
  outer = if latest.body == body { latest.outer.plus(passes.tests) } else { passes }

  // After its first pass or two, a loop's passes all start alike.
  if latest.body == body and latest.outer == outer { return Passes { ..passes, tests: Tests {} } }

  first = @entries[outer.innermost]
  second = @entries[first.far.innermost]
  (far, distance) = if first.distance == second.distance {
    (second.far.plus(first.far.tests).plus(outer.tests), 1 + first.distance + second.distance)
  } else {
    (outer, 1)
  }

  @entries.push(Pass { body, outer, far, distance })
  Passes { innermost: @entries.size - 1, tests: Tests {} }
}
