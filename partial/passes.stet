// Decides which loops are worth unrolling. Its answers affect only how large and fast the
// specialised program is, and never what that does.
//
// A loop's control is unknown if a pass tests whether to leave it, and known values decide none of
// those tests. Unrolling such a loop for the sake of a known counter would never reach its end.
//
// A pass may also go round without such a test, as an interpreter's does once it has found an
// instruction's handler. Then its control is unknown if known values decide none of its branches.

import ../vm/bytecode { Exit }
import ./loops { Loops }

// A pass is `steered` if it has made no test for leaving, but known values decided another branch.
type Control = untested | steered | unknown | known

// A loop that a path is in, and the control of the pass that it's making.
data Pass { header: Size, control: Control }

// The loops that one path is in, as a part of a PassLog.
pub type Passes { start: Size, end: Size }

pub fn Passes.new() -> Passes { Passes { start: 0, end: 0 } }

// Holds every path's Passes. Most blocks don't change theirs, and then nothing is added.
pub type PassLog { entries: List<Pass> }

pub fn PassLog.new() -> PassLog { PassLog { entries: [] } }

// Moves a path on through a block. That may be outside some of its loops, and may start a new pass
// of one. Its exit is a test of each loop that it may leave.
pub inline fn PassLog.after(
  edit self,
  before: Passes,
  position: Size,
  exit: Exit,
  is_decided: Bool,
  loops: Loops,
) -> Passes {
  start = @entries.size
  var has_changed = loops.body_of(position) is not none
  if has_changed {
    @entries.push(
      after_exit(Pass { header: position, control: :untested }, exit, is_decided, loops)
    )
  }

  for at in before.start..before.end {
    pass = copy @entries[at]
    if pass.header == position or not is_in_loop(loops, position, pass.header) {
      has_changed = true
    } else {
      next = after_exit(pass, exit, is_decided, loops)
      has_changed = has_changed or next.control != pass.control
      @entries.push(next)
    }
  }

  if has_changed { return Passes { start, end: @entries.size } }
  @entries.truncate(start)
  before
}

inline fn after_exit(pass: Pass, exit: Exit, is_decided: Bool, loops: Loops) -> Pass {
  if pass.control is :known { return pass }
  :branch(branch) = exit else return pass
  if is_in_loop(loops, branch.yes, pass.header) and is_in_loop(loops, branch.no, pass.header) {
    return if is_decided and pass.control is :untested {
      Pass { ..pass, control: :steered }
    } else {
      pass
    }
  }

  Pass { ..pass, control: if is_decided { :known } else { :unknown } }
}

// Whether going to this block would repeat a loop whose control is unknown.
pub inline fn PassLog.has_unknown_control(self, passes: Passes, header: Size) -> Bool {
  @entries[passes.start..passes.end].any(
    pass => pass.header == header and pass.control is :untested | :unknown
  )
}

inline fn is_in_loop(loops: Loops, position: Size, header: Size) -> Bool {
  loops.body_of(header) is some(body) and body.has(loops.rank_of(position))
}
