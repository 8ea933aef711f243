// The online partial evaluator.
//
// It makes a version of a block for each set of known values that the block is reached with. A
// loop is unrolled because each pass reaches its blocks with new values, and it closes when a pass
// reaches a version that's already been made.

import ../vm/bytecode { Block, Branch, Program, Register, Source }
import ../vm/tidy { Draft }
import ../vm/numbering
import ./flow { Flow }
import ./known { Fact, Known }
import ./memo { Memo, Version }
import ./passes { PassLog, Passes }

pub data Specialised {
  // Takes only the inputs that weren't known, in their original order.
  program: Program,

  // How much of the budget was used.
  spent: Size,

  // Whether the budget ran out, so that some runs end in a copy of the general code.
  fell_back: Bool,
}

pub fn specialise(program: Program, inputs: [[F64]?], budget: Size) -> Specialised {
  require inputs.size == program.input_count()

  arrays = bind_inputs(program.arrays, inputs)
  if numbering.register_limit(program.blocks) is some(limit) {
    return evaluate(arrays, program.blocks, limit, budget)
  }

  (blocks, originals) = numbering.close_up(program.blocks)
  special = evaluate(arrays, blocks, originals.size, budget)
  renamed = numbering.rename(special.program.blocks, register => originals[register.number])
  Specialised { ..special, program: Program { ..special.program, blocks: renamed } }
}

fn evaluate(
  take arrays: List<Source>,
  general: [Block],
  register_limit: Size,
  budget: Size,
) -> Specialised {
  // These only save the lists from growing. Most programs unroll a few times over.
  expected_blocks = min(8 * general.size, min(budget, 256))
  var evaluator = Evaluator {
    flow: Flow.of(general, register_limit),
    known: Known.new(register_limit),
    memo: Memo.new(expected_blocks),
    draft: Draft.new(expected_blocks, 4 * expected_blocks),
  }

  var remaining = budget
  _ = evaluator.request(0, Passes.new())

  // Versions are made in the order they were requested, so one endless path can't starve the rest.
  while evaluator.draft.block_count() < evaluator.memo.count() {
    invariant evaluator.draft.is_valid()
    decreases remaining

    version = evaluator.memo.version(evaluator.draft.block_count())
    cost = cost_of(general[version.position], evaluator.memo.facts_of(version))
    if cost > remaining { break }
    remaining -= cost
    evaluator.make(general, version, arrays)
  }

  fell_back = evaluator.draft.block_count() < evaluator.memo.count()
  if fell_back { evaluator.fall_back(general) }

  var draft = evaluator.into_draft()
  Specialised {
    program: Program { arrays, blocks: draft.tidy() },
    spent: budget - remaining,
    fell_back,
  }
}

type Evaluator {
  flow: Flow,
  known: Known,
  passes: PassLog = PassLog.new(),

  // The registers that each loop writes, by its header. A loop is added when it first stays a loop.
  loop_writes: Map<Size, Set<Register>> = Map(),

  // A version's number in the memo is the position of its block in the draft.
  memo: Memo,
  draft: Draft,
}

// Frees the rest, so that it isn't in memory along with the finished program.
fn Evaluator.into_draft(take self) -> Draft { take @draft }

// Known values are charged for as well as instructions, so that the budget limits the memo's size
// too, and the code that falling back emits.
fn cost_of(block: Block, facts: [Fact]) -> Int { block.instructions.size + 1 + facts.size }

// A known input becomes a table, which code can still index by a number that isn't known.
fn bind_inputs(arrays: [Source], inputs: [[F64]?]) -> List<Source> {
  var bound = copy arrays, next = 0
  for edit source in bound {
    if source is not :input { continue }
    if inputs[next] is some(items) { source = :table(copy items) }
    next += 1
  }

  bound
}

// Adds a version's block to the draft.
fn Evaluator.make(edit self, general: [Block], version: Version, arrays: [Source]) {
  proved require @draft.is_valid()
  claim @draft.is_valid()

  block = general[version.position]
  @known.restart(@flow.live_at(version.position), @memo.facts_of(version))
  for instruction in block.instructions {
    if not @known.step(instruction, arrays, edit @draft.instructions) {
      // No run gets as far as this exit.
      return @draft.end_block(:finish)
    }
  }

  exit = @known.decide(block.exit)
  passes = @passes.after(version.passes, version.position, block.exit, exit is :jump(_), @flow)
  exit.each_target(target => {
    if @passes.has_unknown_control(passes, target) { @stop_unrolling(general, target) }
  })

  match exit {
    :jump(target) => {
      next = @request(target, passes)
      @draft.end_block(:jump(next))
    }
    :branch(branch) => {
      (yes, no) = (@request(branch.yes, passes), @request(branch.no, passes))
      @draft.end_block(:branch(Branch { ..branch, yes, no }))
    }
    :trap(_, _) | :finish => @draft.end_block(exit)
  }
}

// Returns where the version of a block for what's known now is, or will be once it's made.
fn Evaluator.request(edit self, position: Size, passes: Passes) -> Size {
  @memo.request(position, @flow.live_at(position), @known, passes)
}

// Hands the registers that a loop changes over to the run, so that each later pass reaches the same
// version of its header. What the loop doesn't change stays known.
fn Evaluator.stop_unrolling(edit self, general: [Block], header: Size) {
  claim @draft.extends(old @draft)

  if not @loop_writes.has(header) {
    @loop_writes[header] = Set.of(@flow.body_of(header).flat_map(at => general[at].writes()))
  }

  var facts = List<Fact>()
  @known.list_facts(@flow.live_at(header), edit facts)
  for fact in facts {
    if @loop_writes[header].has(fact.register) {
      @draft.instructions.push(fact.store())
      @known.forget(fact.register)
    }
  }
}

// Finishes the program with a copy of the general code. Each version that's still owed stores what
// was known in its registers, and jumps there.
fn Evaluator.fall_back(edit self, general: [Block]) {
  proved require @draft.is_valid()
  claim @draft.is_valid()

  start = @memo.count()
  for number in @draft.block_count()..start {
    version = @memo.version(number)
    for fact in @memo.facts_of(version) { @draft.instructions.push(fact.store()) }
    @draft.end_block(:jump(start + version.position))
  }

  for block in general {
    @draft.add_block(block.instructions, block.exit.retarget(target => start + target))
  }
}
