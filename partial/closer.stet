// Decides where to stop unrolling a loop, and which known values to forget there. Forgetting what a
// loop changes closes it, since each later pass then reaches the same version of its header. These
// answers affect only how large and fast the specialised program is.
//
// A loop is best closed before its first pass, if the scout foresees that known values can't steer
// it. Otherwise it's closed once a pass has shown that they didn't. Each function that says what to
// forget returns none if no loop is to be closed.

import ../vm/bytecode { Block, Branch, Exit, Register }
import ./known { Fact, Known }
import ./memo { Memo, Version }
import ./passes { PassLog, Passes }
import ./scout { Scout, Verdict }
import ./terrain { Terrain }

pub type Closer {
  log: PassLog = PassLog.new(),
  scout: Scout,

  // The loops that were unsteered when a run last came to their start, by their headers. What they
  // change is forgotten at their joins too.
  closed_early: Set<Size> = Set(),
}

pub fn Closer.new(general: [Block], register_limit: Size) -> Closer {
  Closer { scout: Scout.new(general, register_limit) }
}

// Tells it of work that the specialiser has done, which pays for looking ahead.
pub inline fn Closer.earn(edit self, work: Int) { @scout.earn(work) }

// Returns what to forget as a block starts, if it's the join of a loop that was closed early. So
// the code after the loop is made once, however a run gets there.
pub inline fn Closer.at_join(
  self,
  terrain: Terrain,
  position: Size,
  known: Known,
) -> List<Register>? {
  header = try terrain.flow.loops.joined_at(position)
  if @closed_early.has(header) { changed_by(terrain, header, position, known) } else { none }
}

// Returns what to forget as a version starts, if its block is a loop's header.
pub inline fn Closer.before_pass(
  edit self,
  terrain: Terrain,
  memo: Memo,
  version: Version,
  known: Known,
) -> List<Register>? {
  (header, loops) = (version.position, terrain.flow.loops)
  if loops.body_of(header) is none { return none }
  if not loops.leads_to_join(header)
      and not memo.facts_of(version).any(fact => loops.writes(header, fact.register)) {
    return none
  }

  verdict = @scout.judge(terrain, header, header, known)
  @note_for_joins(header, verdict)
  to_forget(terrain, header, verdict, :before_pass, known)
}

// Moves a path on through a block, whose exit has become this one, and returns its passes there.
pub inline fn Closer.follow(
  edit self,
  terrain: Terrain,
  before: Passes,
  position: Size,
  exit: Exit,
  known: Known,
) -> Passes {
  original = terrain.general[position].exit
  passes = @log.after(before, position, original, exit is :jump(_), terrain.flow.loops)
  if exit is :branch(branch) { @look_past_guard(terrain, position, branch, known) }
  passes
}

// Returns what to forget as the block `from` goes to a target, if that repeats a loop whose control
// is unknown.
pub inline fn Closer.after_pass(
  edit self,
  terrain: Terrain,
  from: Size,
  target: Size,
  passes: Passes,
  known: Known,
) -> List<Register>? {
  loops = terrain.flow.loops
  if not @log.has_unknown_control(passes, target, loops) { return none }

  // The scout's allowance isn't spent on a loop that's closed already.
  if changed_by(terrain, target, target, known).is_empty() { return none }
  verdict = @scout.judge(terrain, target, target, known)
  pass = PassEnd { last_block: from, has_decided: @log.has_decided(passes, target, loops) }
  to_forget(terrain, target, verdict, :after(pass), known)
}

// When a loop may be closed: before any pass, or after one that showed its control to be unknown.
type Occasion = before_pass | after(PassEnd)

// The block that went back to the header, and whether known values decided any branch on the way.
data PassEnd { last_block: Size, has_decided: Bool }

// Returns what to forget at a loop's header. If only an inner loop that starts there has to be
// closed, the outer ones' counters stay known.
fn to_forget(
  terrain: Terrain,
  header: Size,
  verdict: Verdict,
  occasion: Occasion,
  known: Known,
) -> List<Register>? {
  if verdict is :steered and occasion is :before_pass { return none }

  var changed = changed_by(terrain, header, header, known)
  :starts_with(inner) = verdict else return changed
  if occasion is :after(pass) and not inner.unsteered.has(pass.last_block) {
    // A known inner loop's pass can look unknown, since its test isn't one for leaving the outer.
    is_known_inner = inner.blocks.has(pass.last_block) and pass.has_decided
    return if is_known_inner { none } else { changed }
  }

  changed.retain(register => inner.unsteered_writes.has(register))
  changed
}

// Returns the known registers that the loop writes, of those that are live at `position`.
fn changed_by(terrain: Terrain, header: Size, position: Size, known: Known) -> List<Register> {
  var facts = List<Fact>()
  known.list_facts(terrain.flow.live_at(position), edit facts)
  facts.filter_map(fact => if terrain.flow.loops.writes(header, fact.register) {
    some(fact.register)
  } else {
    none
  })
}

// Judges the loop that a branch guards, if one side enters it and the other skips to its join. That
// may be specialised before the header is.
inline fn Closer.look_past_guard(
  edit self,
  terrain: Terrain,
  guard: Size,
  branch: Branch,
  known: Known,
) {
  loops = terrain.flow.loops
  for (entry, join) in [(branch.yes, branch.no), (branch.no, branch.yes)] {
    header = loops.joined_at(join) else continue
    if loops.body_of(header) is some(body)
        and not body.has(loops.rank_of(guard))
        and (entry == header or terrain.general[entry].exit == :jump(header)) {
      verdict = @scout.judge(terrain, entry, header, known)
      @note_for_joins(header, verdict)
    }
  }
}

fn Closer.note_for_joins(edit self, header: Size, verdict: Verdict) {
  if verdict is :unsteered { @closed_early.add(header) } else { @closed_early.swap_remove(header) }
}
