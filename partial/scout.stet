// Looks through a pass of a loop before it's specialised, to see whether known values could steer
// it. That only affects how large and fast the specialised program is.
//
// If they can't, what the loop changes is best forgotten at once. Otherwise a run could leave after
// the first pass with other values known than after the rest, and all that follows would be made
// twice.
//
// Loops that start at the same block are found as one. If known values steer only some of the ways
// round, the others are an inner loop, and only what that changes has to be forgotten.
//
// It goes by the rule in passes.stet. But it follows only which registers may be known, and not
// their values, so it can be wrong. It then takes a loop to be steered when it isn't.

import ../vm/bytecode { Block, Exit, Expression, Operand, Register, Source }
import ./groups { Groups }
import ./known { Known }
import ./terrain { Terrain }
import ./words { Word, bit_of, word_of }

// Known values may steer every way round a loop, or none, or only some, and then the rest belong to
// inner loops that start at its header too.
pub type Verdict = steered | unsteered | starts_with(Frozen<Inner>)

pub data Inner {
  // The blocks of all the inner loops.
  blocks: Set<Size>,

  // The blocks of the innermost one, which known values can't steer, and the registers that they
  // write.
  unsteered: Set<Size>,
  unsteered_writes: Set<Register>,
}

pub type Scout {
  // How much more it may examine. A nest of loops would otherwise cost its size times its depth.
  allowance: Int,

  // By the header, the block that the look started at, and which of its live registers were known.
  verdicts: Map<List<u64>, Verdict> = Map(),

  // Only `judge` uses this, to look up a verdict without allocating.
  key: List<u64> = [],

  // A bit for each register that may be known, at the point that a look has got to.
  flags: List<u64>,

  // For each block that the look has reached, the bits of its live registers that are known on some
  // way there, and where in the list those begin.
  seen: List<u64> = [],
  places: List<Size>,
}

// What it may examine for each of the program's instructions, and each unit of work that the
// specialiser does. Only deep nests of loops need more.
const allowance_per_unit = 8

pub fn Scout.new(general: [Block], register_limit: Size) -> Scout {
  size = general.sum(block => block.instructions.size + 1)
  Scout {
    allowance: allowance_per_unit * size,
    flags: List.filled(register_limit.ceil_div(64), u64(0)),
    places: List<Size>.filled(general.size, 0),
  }
}

pub inline fn Scout.earn(edit self, work: Int) { @allowance += allowance_per_unit * work }

// Judges a loop for a run that's at `start`, which is its header or a block that jumps there.
pub fn Scout.judge(
  edit self,
  terrain: Terrain,
  start: Size,
  header: Size,
  known: Known,
) -> Verdict {
  @key.clear()
  @key.extend([u64(header), u64(start)])
  for word in terrain.flow.live_at(start) { @key.push(known.bits_in(word)) }

  if @verdicts.get(@key) is some(verdict) { return verdict }
  if @allowance <= 0 { return :steered }

  verdict: Verdict = if @survey(terrain, start, header, known) is some(survey) {
    @narrow(survey, terrain.general)
  } else {
    :steered
  }

  @verdicts[@key] = verdict
  verdict
}

// Drops the ways round that may be steered, until none of those that are left can be.
fn Scout.narrow(edit self, take whole: Survey, general: [Block]) -> Verdict {
  var survey = take whole, steering = survey.steering(general), blocks = Set<Size>()
  if steering.is_empty() { return :unsteered }
  while not steering.is_empty() {
    decreases @allowance

    @allowance -= survey.body.size + 1
    survey.drop_after(steering, general)
    if blocks.is_empty() { blocks = survey.body }
    if blocks.is_empty() or @allowance < 0 { return :steered }
    steering = survey.steering(general)
  }

  unsteered_writes = Set.of(survey.body.keys().flat_map(at => general[at].writes()))
  :starts_with(Frozen.of(Inner { blocks, unsteered: take survey.body, unsteered_writes }))
}

// A loop's blocks, and those whose branches known values may decide.
data Survey { header: Size, body: Set<Size>, decidable: Set<Size> }

// Returns none if the header's own test steers the loop, or if the allowance runs out.
fn Scout.survey(edit self, terrain: Terrain, start: Size, header: Size, known: Known) -> Survey? {
  Terrain { general, arrays, flow } = terrain
  span = try flow.loops.body_of(header)

  var body = Set<Size>.of([start]), pending = Deque<Size>(), decidable = Set<Size>()
  @seen.clear()
  for word in flow.live_at(start) { @seen.push(known.bits_in(word)) }
  @places[start] = 0
  pending.push_back(start)
  while pending.pop_front() is some(at) {
    decreases @allowance

    (block, live, first) = (general[at], flow.live_at(at), @places[at])
    @allowance -= block.instructions.size + 1 + live.size
    if @allowance < 0 { return none }

    for i, word in live { @flags[word.index] = @seen[first + i] }
    if @may_decide(block, arrays) {
      if at == header and may_go(block.exit, to => not span.has(flow.loops.rank_of(to))) {
        return none
      }

      decidable.add(at)
    }

    block.exit.each_target(to => {
      if not span.has(flow.loops.rank_of(to)) or (to == header and body.has(header)) { return }
      is_first = body.add(to)
      if @arrive(to, flow.live_at(to), is_first) or is_first { pending.push_back(to) }
    })
  }

  if not span.has(flow.loops.rank_of(start)) { body.swap_remove(start) }
  Survey { header, body, decidable }
}

// Adds the flags to what's been seen at a block, and returns whether that grew.
inline fn Scout.arrive(edit self, at: Size, live: [Word], is_first: Bool) -> Bool {
  if is_first {
    @places[at] = @seen.size
    @seen.grow_by(live.size, 0)
  }

  var gained: u64 = 0
  for i, word in live {
    edit bits = @seen[@places[at] + i]
    gained |= word.bits & @flags[word.index] & ~bits
    bits |= word.bits & @flags[word.index]
  }

  gained != 0
}

// Moves the flags on through a block, and returns whether it ends in a branch that may be decided.
fn Scout.may_decide(edit self, block: Block, arrays: [Source]) -> Bool {
  for instruction in block.instructions {
    :assign(to, expression) = instruction else continue
    if @may_fold(expression, arrays) {
      @flags[word_of(to)] |= bit_of(to)
    } else {
      @flags[word_of(to)] &= ~bit_of(to)
    }
  }

  block.exit is :branch(branch) and @may_know(branch.left) and @may_know(branch.right)
}

fn Scout.may_fold(self, expression: Expression, arrays: [Source]) -> Bool {
  match expression {
    :unary(_, x) => @may_know(x)
    :binary(_, x, y) => @may_know(x) and @may_know(y)
    :load(array, index) => arrays[array.number] is :table(_) and @may_know(index)
    :size(array) => arrays[array.number] is :table(_)
  }
}

fn Scout.may_know(self, operand: Operand) -> Bool {
  :register(register) = operand else return true
  @flags[word_of(register)] & bit_of(register) != 0
}

// Returns the blocks whose branches may steer the loop. Those are its decidable tests for leaving.
// If it has none, but a pass can go round with no such test, they're any that come before one.
fn Survey.steering(self, general: [Block]) -> List<Size> {
  tests = @decidable.filter(at => @is_test(general[at].exit))
  if not tests.is_empty() { return tests.keys() }

  early = @after([@header], general, exit => not @is_test(exit))
  goes_round = early.any(
    at => not @is_test(general[at].exit) and may_go(general[at].exit, to => to == @header)
  )
  if goes_round { early.intersection(@decidable).keys() } else { [] }
}

// Keeps just the blocks that lead back to the header by an edge that none of these comes before.
fn Survey.drop_after(edit self, steering: [Size], general: [Block]) {
  steered = @after(steering, general, _ => true)
  var kept =
    @body.filter(at => not steered.has(at) and may_go(general[at].exit, to => to == @header))
  if not kept.is_empty() {
    var edges = List<(Size, Size)>()
    for from in @body {
      general[from].exit.each_target(to => {
        if to != @header and @body.position(to) is some(group) { edges.push((group, from)) }
      })
    }

    before = Groups.of(@body.size, edges)
    for done in 0..@body.size {
      if done == kept.size { break }
      kept.extend(before.at(@body.position(kept.key_at(done)) else panic("it came from the body")))
    }
  }

  @decidable.retain_all(kept)
  @body = kept
}

fn Survey.is_test(self, exit: Exit) -> Bool { may_go(exit, to => not @body.has(to)) }

// Returns the starts, and the blocks that they lead to in the same pass by the open exits.
fn Survey.after(self, starts: [Size], general: [Block], is_open: fn(Exit) -> Bool) -> Set<Size> {
  var found = Set.of(starts)
  for done in 0..@body.size {
    if done == found.size { break }
    exit = general[found.key_at(done)].exit
    if is_open(exit) {
      exit.each_target(to => if to != @header and @body.has(to) { found.add(to) })
    }
  }

  found
}

inline fn may_go(exit: Exit, is_wanted: fn(Size) -> Bool) -> Bool {
  var goes = false
  exit.each_target(to => { goes = goes or is_wanted(to) })
  goes
}
