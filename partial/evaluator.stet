// The online partial evaluator.
//
// It makes a version of a block for each set of known values that the block is reached with. A
// loop is unrolled because each pass reaches its blocks with new values, and it closes when a pass
// reaches a version that's already been made.

import ../vm/bytecode { Block, Instruction, Program, Register, Source }
import ../vm/tidy { tidy }
import ./flow { Loop }
import ./known { Fact, Known }
import ./passes { Passes }

pub data Specialised {
  // Takes only the inputs that weren't known, in their original order.
  program: Program,

  // How much of the budget was used.
  spent: Size,

  // Whether the budget ran out, so that some runs end in a copy of the general code.
  fell_back: Bool,
}

pub fn specialise(program: Program, inputs: [[F64]?], budget: Size) -> Specialised {
  require inputs.size == program.input_count()

  arrays = bind_inputs(program.arrays, inputs)
  var evaluator = Evaluator {
    live: flow.live_registers(program.blocks),
    loops: flow.loops(program.blocks),
  }

  var blocks = List<Block>(), remaining = budget
  _ = evaluator.request(0, Known.of([]), Passes.new())

  // Versions are made in the order they were requested, so one endless path can't starve the rest.
  while blocks.size < evaluator.versions.size {
    version = copy evaluator.versions.key_at(blocks.size)
    block = program.blocks[version.position]
    cost = cost_of(block, version)
    if cost > remaining { break }
    remaining -= cost
    blocks.push(evaluator.make(block, version, arrays))
  }

  fell_back = blocks.size < evaluator.versions.size
  if fell_back {
    fall_back(edit blocks, evaluator.versions.keys(), program.blocks)
  }

  Specialised { program: tidy(Program { arrays, blocks }), spent: budget - remaining, fell_back }
}

// A block of the original, and what's known as it starts. Values that no path from there reads are
// left out, so that states which differ only in those share their code.
data Version { position: Size, facts: List<Fact> }

type Evaluator {
  live: List<Set<Register>>,
  loops: Map<Size, Loop>,

  // The memo. A version's position in it is the position of its block in the specialised program.
  // Each has the loops that it was in when it was first requested.
  versions: Map<Version, Passes> = Map(),
}

// Known values are charged for as well as instructions, so that the budget limits the memo's size
// too, and the code that falling back emits.
fn cost_of(block: Block, version: Version) -> Int {
  block.instructions.size + 1 + version.facts.size
}

// A known input becomes a table, which code can still index by a number that isn't known.
fn bind_inputs(arrays: [Source], inputs: [[F64]?]) -> List<Source> {
  var bound = copy arrays, next = 0
  for edit source in bound {
    if source is not :input { continue }
    if inputs[next] is some(items) { source = :table(copy items) }
    next += 1
  }

  bound
}

// Returns where the version of a block for these values is, or will be once it's made.
fn Evaluator.request(edit self, position: Size, known: Known, passes: Passes) -> Size {
  claim result < @versions.size and @versions.key_at(result).position == position
  claim @versions.key_at(result).facts == known.facts(@live[position])

  // A later request never moves a version that code already jumps to.
  claim (old @versions).keys().is_prefix_of(@versions.keys())

  version = Version { position, facts: known.facts(@live[position]) }
  @versions.position_or_insert(version, passes)
}

fn Evaluator.make(edit self, block: Block, version: Version, arrays: [Source]) -> Block {
  var known = Known.of(version.facts), instructions = List<Instruction>()
  for instruction in block.instructions {
    match known.step(instruction, arrays) {
      :nothing => {}
      :run(rest) => instructions.push(rest)
      // No run gets as far as this exit.
      :fault(last) => return Block { instructions: instructions + [last], exit: :finish }
    }
  }

  exit = known.decide(block.exit)
  var passes = copy @versions[version]
  passes.enter(version.position, @loops)
  passes.note_exit(block.exit, exit is :jump(_), @loops)
  for target in exit.targets() {
    if passes.has_unknown_control(target) { @stop_unrolling(target, edit known, edit instructions) }
  }

  Block { instructions, exit: exit.retarget(target => @request(target, known, passes)) }
}

// Hands the registers that a loop changes over to the run, so that each later pass reaches the same
// version of its header. What the loop doesn't change stays known.
fn Evaluator.stop_unrolling(
  self,
  header: Size,
  edit known: Known,
  edit instructions: List<Instruction>,
) {
  for fact in known.facts(@live[header]) {
    if @loops[header].writes.has(fact.register) {
      instructions.push(fact.store())
      known.forget(fact.register)
    }
  }
}

// Finishes the program with a copy of the general code. Each version that's still owed stores what
// was known in its registers, and jumps there.
fn fall_back(edit blocks: List<Block>, versions: [Version], general: [Block]) {
  start = versions.size
  for version in versions[blocks.size..] {
    blocks.push(Block {
      instructions: version.facts.map(fact => fact.store()),
      exit: :jump(start + version.position),
    })
  }

  for block in general {
    blocks.push(Block { ..block, exit: block.exit.retarget(target => start + target) })
  }
}
