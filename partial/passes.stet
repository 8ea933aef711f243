// Decides which loops are worth unrolling. Its answers affect only how large and fast the
// specialised program is, and never what that does.
//
// A loop's control is unknown if a pass tests whether to leave it, and known values decide none of
// those tests. Unrolling such a loop for the sake of a known counter would never reach its end.

import ../vm/bytecode { Exit }
import ./flow { Loop }

type Control = untested | unknown | known

// The loops that a path is in, by their headers, and the control of the pass that each is making.
pub type Passes { controls: Map<Size, Control> }

pub fn Passes.new() -> Passes { Passes { controls: Map() } }

// Moves on to a block, which may be outside some of the loops, and may start a new pass of one.
pub fn Passes.enter(edit self, position: Size, loops: Map<Size, Loop>) {
  @controls.retain((header, _) => loops[header].body.has(position))
  if loops.has(position) { @controls[position] = :untested }
}

// Notes the block's exit, which is a test of each loop that it may leave.
pub fn Passes.note_exit(edit self, exit: Exit, is_decided: Bool, loops: Map<Size, Loop>) {
  :branch(branch) = exit else return
  for header, edit control in @controls {
    if loops[header].body.has(branch.yes) and loops[header].body.has(branch.no) { continue }
    control = if is_decided or control is :known { :known } else { :unknown }
  }
}

// Whether going to this block would repeat a loop whose control is unknown.
pub fn Passes.has_unknown_control(self, header: Size) -> Bool { @controls.get(header) == :unknown }
