// The online partial evaluator.
//
// It makes a version of a block for each set of known values that the block is reached with. A
// loop is unrolled because each pass reaches its blocks with new values, and it closes when a pass
// reaches a version that's already been made.

import ../vm/bytecode { Block, Instruction, Program, Register, Source }
import ../vm/tidy { tidy }
import ../vm/numbering
import ./flow { Flow }
import ./known { Fact, Known }
import ./passes { PassLog, Passes }

pub data Specialised {
  // Takes only the inputs that weren't known, in their original order.
  program: Program,

  // How much of the budget was used.
  spent: Size,

  // Whether the budget ran out, so that some runs end in a copy of the general code.
  fell_back: Bool,
}

pub fn specialise(program: Program, inputs: [[F64]?], budget: Size) -> Specialised {
  require inputs.size == program.input_count()

  arrays = bind_inputs(program.arrays, inputs)
  if numbering.register_limit(program.blocks) is some(limit) {
    return evaluate(arrays, program.blocks, limit, budget)
  }

  (blocks, originals) = numbering.close_up(program.blocks)
  special = evaluate(arrays, blocks, originals.size, budget)
  renamed = numbering.rename(special.program.blocks, register => originals[register.number])
  Specialised { ..special, program: Program { ..special.program, blocks: renamed } }
}

fn evaluate(
  take arrays: List<Source>,
  general: [Block],
  register_limit: Size,
  budget: Size,
) -> Specialised {
  var evaluator = Evaluator {
    flow: Flow.of(general, register_limit),
    known: Known.new(register_limit),
  }

  var blocks = List<Block>(), remaining = budget
  _ = evaluator.request(0, Passes.new())

  // Versions are made in the order they were requested, so one endless path can't starve the rest.
  while blocks.size < evaluator.versions.size {
    version = copy evaluator.versions.key_at(blocks.size)
    block = general[version.position]
    cost = cost_of(block, version)
    if cost > remaining { break }
    remaining -= cost
    blocks.push(evaluator.make(general, version, arrays))
  }

  fell_back = blocks.size < evaluator.versions.size
  if fell_back { fall_back(edit blocks, evaluator.versions.keys(), general) }

  Specialised { program: tidy(Program { arrays, blocks }), spent: budget - remaining, fell_back }
}

// A block of the original, and what's known as it starts. Values that no path from there reads are
// left out, so that states which differ only in those share their code.
data Version { position: Size, facts: List<Fact> }

type Evaluator {
  flow: Flow,
  known: Known,
  passes: PassLog = PassLog.new(),

  // The registers that each loop writes, by its header. A loop is added when it first stays a loop.
  loop_writes: Map<Size, Set<Register>> = Map(),

  // The memo. A version's position in it is the position of its block in the specialised program.
  // Each has the loops that it was in when it was first requested.
  versions: Map<Version, Passes> = Map(),
}

// Known values are charged for as well as instructions, so that the budget limits the memo's size
// too, and the code that falling back emits.
fn cost_of(block: Block, version: Version) -> Int {
  block.instructions.size + 1 + version.facts.size
}

// A known input becomes a table, which code can still index by a number that isn't known.
fn bind_inputs(arrays: [Source], inputs: [[F64]?]) -> List<Source> {
  var bound = copy arrays, next = 0
  for edit source in bound {
    if source is not :input { continue }
    if inputs[next] is some(items) { source = :table(copy items) }
    next += 1
  }

  bound
}

// Returns where the version of a block for these values is, or will be once it's made.
fn Evaluator.request(edit self, position: Size, passes: Passes) -> Size {
  @versions.position_or_insert(Version { position, facts: @facts_at(position) }, passes)
}

fn Evaluator.facts_at(self, position: Size) -> List<Fact> {
  var facts = List<Fact>()
  @known.each_fact(@flow.live_at(position), fact => facts.push(fact))
  facts
}

fn Evaluator.make(edit self, general: [Block], version: Version, arrays: [Source]) -> Block {
  block = general[version.position]
  var instructions = List<Instruction>()
  @known.restart(@flow.live_at(version.position), version.facts)
  for instruction in block.instructions {
    match @known.step(instruction, arrays) {
      :nothing => {}
      :run(rest) => instructions.push(rest)
      // No run gets as far as this exit.
      :fault(last) => return Block { instructions: instructions + [last], exit: :finish }
    }
  }

  exit = @known.decide(block.exit)
  passes = @passes.after(@versions[version], version.position, block.exit, exit is :jump(_), @flow)
  exit.each_target(target => {
    if @passes.has_unknown_control(passes, target) {
      @stop_unrolling(general, target, edit instructions)
    }
  })

  Block { instructions, exit: exit.retarget(target => @request(target, passes)) }
}

// Hands the registers that a loop changes over to the run, so that each later pass reaches the same
// version of its header. What the loop doesn't change stays known.
fn Evaluator.stop_unrolling(
  edit self,
  general: [Block],
  header: Size,
  edit instructions: List<Instruction>,
) {
  if not @loop_writes.has(header) {
    @loop_writes[header] = Set.of(@flow.body_of(header).flat_map(at => general[at].writes()))
  }

  for fact in @facts_at(header) {
    if @loop_writes[header].has(fact.register) {
      instructions.push(fact.store())
      @known.forget(fact.register)
    }
  }
}

// Finishes the program with a copy of the general code. Each version that's still owed stores what
// was known in its registers, and jumps there.
fn fall_back(edit blocks: List<Block>, versions: [Version], general: [Block]) {
  start = versions.size
  for version in versions[blocks.size..] {
    blocks.push(Block {
      instructions: version.facts.map(fact => fact.store()),
      exit: :jump(start + version.position),
    })
  }

  for block in general {
    blocks.push(Block { ..block, exit: block.exit.retarget(target => start + target) })
  }
}
