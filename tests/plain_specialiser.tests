// The specialiser as it would be written with no thought for speed. The real one has to return
// exactly the same program, and spend the same budget.

import ../specialiser { Specialised }
import ../vm/bytecode {
  Block, Branch, Exit, Expression, Fault, Instruction, Operand, Program, Register, Source,
}
import ./plain_flow { Loop }
import ./plain_scout

pub fn specialise(program: Program, inputs: [[F64]?], budget: Size) -> Specialised {
  require inputs.size == program.input_count()

  arrays = bind_inputs(program.arrays, inputs)
  loops = plain_flow.loops(program.blocks)
  var evaluator = Evaluator {
    general: program.blocks,
    live: plain_flow.live_registers(program.blocks),
    loops,
    joins: plain_flow.joins(program.blocks, loops),
  }

  var blocks = List<Block>(), remaining = budget
  _ = evaluator.request(0, Known.of([]), Passes.new())

  // Versions are made in the order they were requested, so one endless path can't starve the rest.
  while blocks.size < evaluator.versions.size {
    version = copy evaluator.versions.key_at(blocks.size)
    block = program.blocks[version.position]
    cost = cost_of(block, version)
    if cost > remaining { break }
    remaining -= cost
    blocks.push(evaluator.make(block, version, arrays))
  }

  fell_back = blocks.size < evaluator.versions.size
  if fell_back {
    fall_back(edit blocks, evaluator.versions.keys(), program.blocks)
  }

  Specialised { program: tidy(Program { arrays, blocks }), spent: budget - remaining, fell_back }
}

// A block of the original, and what's known as it starts. Values that no path from there reads are
// left out, so that states which differ only in those share their code.
data Version { position: Size, facts: List<Fact> }

type Evaluator {
  general: List<Block>,
  live: List<Set<Register>>,
  loops: Map<Size, Loop>,
  joins: Map<Size, Size>,

  // For each loop, whether it was unknown at the latest look.
  is_unknown: Map<Size, Bool> = Map(),

  // The memo. A version's position in it is the position of its block in the specialised program.
  // Each has the loops that it was in when it was first requested.
  versions: Map<Version, Passes> = Map(),
}

// Known values are charged for as well as instructions, so that the budget limits the memo's size
// too, and the code that falling back emits.
fn cost_of(block: Block, version: Version) -> Int {
  block.instructions.size + 1 + version.facts.size
}

// A known input becomes a table, which code can still index by a number that isn't known.
fn bind_inputs(arrays: [Source], inputs: [[F64]?]) -> List<Source> {
  var bound = copy arrays, next = 0
  for edit source in bound {
    if source is not :input { continue }
    if inputs[next] is some(items) { source = :table(copy items) }
    next += 1
  }

  bound
}

// Returns where the version of a block for these values is, or will be once it's made.
fn Evaluator.request(edit self, position: Size, known: Known, passes: Passes) -> Size {
  version = Version { position, facts: known.facts(@live[position]) }
  @versions.position_or_insert(version, passes)
}

fn Evaluator.make(edit self, block: Block, version: Version, arrays: [Source]) -> Block {
  var known = Known.of(version.facts), instructions = List<Instruction>()
  position = version.position
  if @joins.get(position) is some(header) and @is_unknown.get(header) == true {
    stop_unrolling(@loops[header].writes, @live[position], edit known, edit instructions)
  }

  if @loops.has(position) {
    body = @look(position, position, known, arrays)
    stop_unrolling(@writes_of(body), @live[position], edit known, edit instructions)
  }

  for instruction in block.instructions {
    match known.step(instruction, arrays) {
      :nothing => {}
      :run(rest) => instructions.push(rest)
      // No run gets as far as this exit.
      :fault(last) => return Block { instructions: instructions + [last], exit: :finish }
    }
  }

  exit = known.decide(block.exit)
  var passes = copy @versions[version]
  passes.enter(version.position, @loops)
  passes.note_exit(block.exit, exit is :jump(_), @loops)
  if exit is :branch(branch) {
    @look_past_guard(position, branch.yes, branch.no, known, arrays)
    @look_past_guard(position, branch.no, branch.yes, known, arrays)
  }

  for target in exit.targets() {
    if passes.has_unknown_control(target) {
      nest = @nest(target, target, known, arrays)
      inner = nest[nest.size - 1]
      is_known_inner = not inner.has(position) and nest[1].has(position)
      if is_known_inner and passes.tests[target].any(test => test.is_decided) { continue }
      writes = if inner.has(position) { @writes_of(inner) } else { copy @loops[target].writes }
      stop_unrolling(writes, @live[target], edit known, edit instructions)
    }
  }

  Block { instructions, exit: exit.retarget(target => @request(target, known, passes)) }
}

fn Evaluator.nest(
  self,
  start: Size,
  header: Size,
  known: Known,
  arrays: [Source],
) -> List<Set<Size>> {
  registers = Set.of(known.values.keys())
  plain_scout.nest(@general, arrays, start, header, @loops[header].body, registers)
}

fn Evaluator.look(
  edit self,
  start: Size,
  header: Size,
  known: Known,
  arrays: [Source],
) -> ignorable Set<Size> {
  nest = @nest(start, header, known, arrays)
  body = copy nest[nest.size - 1]
  @is_unknown[header] = body == @loops[header].body
  body
}

fn Evaluator.writes_of(self, body: Set<Size>) -> Set<Register> {
  Set.of(body.keys().flat_map(at => @general[at].writes()))
}

fn Evaluator.look_past_guard(
  edit self,
  guard: Size,
  entry: Size,
  join: Size,
  known: Known,
  arrays: [Source],
) {
  header = copy @joins.get(join) else return
  if @loops[header].body.has(guard) { return }
  if entry == header or @general[entry].exit == :jump(header) {
    @look(entry, header, known, arrays)
  }
}

// Hands the registers that a loop changes over to the run, so that each later pass reaches the same
// version of its header. What the loop doesn't change stays known.
fn stop_unrolling(
  writes: Set<Register>,
  live: Set<Register>,
  edit known: Known,
  edit instructions: List<Instruction>,
) {
  for fact in known.facts(live) {
    if writes.has(fact.register) {
      instructions.push(fact.store())
      known.forget(fact.register)
    }
  }
}

// Finishes the program with a copy of the general code. Each version that's still owed stores what
// was known in its registers, and jumps there.
fn fall_back(edit blocks: List<Block>, versions: [Version], general: [Block]) {
  start = versions.size
  for version in versions[blocks.size..] {
    blocks.push(Block {
      instructions: version.facts.map(fact => fact.store()),
      exit: :jump(start + version.position),
    })
  }

  for block in general {
    blocks.push(Block { ..block, exit: block.exit.retarget(target => start + target) })
  }
}

type Known { values: Map<Register, F64> = Map() }

// A Known in a form that can be a Map's key. It has bits and not floats, since 0 == -0 although
// they give different answers, and a NaN isn't equal to itself.
data Fact { register: Register, bits: u64 }

fn Known.of(facts: [Fact]) -> Known {
  Known { values: Map.of(facts, fact => (fact.register, F64.from_bits(fact.bits))) }
}

// Returns what's known of these registers. It's sorted, so that it doesn't matter in which order
// the values were learned.
fn Known.facts(self, wanted: Set<Register>) -> List<Fact> {
  var facts = @values.map((register, value) => Fact { register, bits: value.bits() })
  facts.retain(fact => wanted.has(fact.register))
  facts.sort_by(fact => fact.register.number)
  facts
}

fn Known.forget(edit self, register: Register) { @values.swap_remove(register) }

// Returns the instruction that makes a register hold its known value at run time.
fn Fact.store(self) -> Instruction {
  :assign(@register, :unary(:move, :constant(F64.from_bits(@bits))))
}

fn Known.resolve(self, operand: Operand) -> Operand {
  if operand is :register(register) and @values.get(register) is some(value) {
    :constant(value)
  } else {
    operand
  }
}

// What a run still has to do for an instruction. One that's sure to fault is left for the run,
// which may never reach it.
type Remainder = nothing | run(Instruction) | fault(Instruction)

// Does as much of an instruction as can be done now.
fn Known.step(edit self, instruction: Instruction, arrays: [Source]) -> Remainder {
  match instruction {
    :output(x) => :run(:output(@resolve(x)))
    :assign(to, original) => {
      expression = @substitute(original)
      folded = fold(expression, arrays) catch _ { return :fault(:assign(to, expression)) }
      if folded is some(value) {
        @values[to] = value
        :nothing
      } else {
        @forget(to)
        :run(:assign(to, expression))
      }
    }
  }
}

// Puts the known values into an exit. A branch on known values becomes a jump.
fn Known.decide(self, exit: Exit) -> Exit {
  match exit {
    :branch(branch) => match (@resolve(branch.left), @resolve(branch.right)) {
      (:constant(x), :constant(y)) =>
        :jump(if branch.comparison.holds(x, y) { branch.yes } else { branch.no })
      (left, right) => :branch(Branch { ..branch, left, right })
    }
    :trap(code, detail) => :trap(code, @resolve(detail))
    :jump(_) | :finish => exit
  }
}

fn Known.substitute(self, expression: Expression) -> Expression {
  match expression {
    :unary(operation, x) => :unary(operation, @resolve(x))
    :binary(operation, x, y) => :binary(operation, @resolve(x), @resolve(y))
    :load(array, index) => :load(array, @resolve(index))
    :size(_) => expression
  }
}

// Returns an expression's value, if all that it reads is known. There's no algebra here, since in
// floating point x * 0 needn't be 0, x + 0 needn't be x, and (x + a) + b needn't be x + (a + b).
fn fold(expression: Expression, arrays: [Source]) -> F64? fails Fault {
  match expression {
    :unary(operation, :constant(x)) => operation.apply(x)
    :binary(operation, :constant(x), :constant(y)) => operation.apply(x, y)
    :load(array, :constant(index)) if arrays[array.number] is :table(items) =>
      bytecode.load(array, items, index)
    :size(array) if arrays[array.number] is :table(items) => F64(items.size)
    else => none
  }
}

// For each of a pass's branches, whether it may leave the loop and whether known values decided it.
data Test { may_leave: Bool, is_decided: Bool }

// The loops that a path is in, by their headers, and the tests of the pass that each is making.
pub type Passes { tests: Map<Size, List<Test>> }

pub fn Passes.new() -> Passes { Passes { tests: Map() } }

// Moves on to a block, which may be outside some of the loops, and may start a new pass of one.
pub fn Passes.enter(edit self, position: Size, loops: Map<Size, Loop>) {
  @tests.retain((header, _) => loops[header].body.has(position))
  if loops.has(position) { @tests[position] = [] }
}

pub fn Passes.note_exit(edit self, exit: Exit, is_decided: Bool, loops: Map<Size, Loop>) {
  if exit is not :branch(_) { return }
  for header, edit tests in @tests {
    may_leave = not exit.targets().all(target => loops[header].body.has(target))
    _ = tests.push_unique(Test { may_leave, is_decided })
  }
}

// Whether going to this block would repeat a loop whose control is unknown. The tests for leaving
// settle that, if there are any.
pub fn Passes.has_unknown_control(self, header: Size) -> Bool {
  tests = @tests.get(header) else return false
  leaving = tests.filter(test => test.may_leave)
  not (if leaving.is_empty() { tests[..] } else { leaving[..] }).any(test => test.is_decided)
}

fn tidy(take program: Program) -> Program {
  Program { arrays, blocks } = take program
  var threaded = take blocks
  skip_empty_blocks(edit threaded)
  Program { arrays, blocks: join_chains(threaded) }
}

// Points each exit past the blocks that only jump. One pass, from the end, skips any chain that
// runs forward, and can't be caught in an empty loop.
fn skip_empty_blocks(edit blocks: [Block]) {
  var destinations = List<Size>.filled_by(blocks.size, at => at)
  for at, block in reverse blocks {
    if block.instructions.is_empty() and block.exit is :jump(target) {
      destinations[at] = destinations[target]
    }
  }

  for edit block in blocks {
    block.exit = block.exit.retarget(target => destinations[target])
  }
}

// Appends each block that's only entered by one jump to the block that jumps to it, and drops those
// that are never entered.
fn join_chains(blocks: [Block]) -> List<Block> {
  var entries = count_reachable_entries(blocks)
  var heads = Set<Size>.of([0]), joined = List<Block>()
  while joined.size < heads.size {
    var block = copy blocks[heads.key_at(joined.size)]
    while block.exit is :jump(target) and entries[target] == 1 {
      entries[target] = 0
      block.instructions.extend(blocks[target].instructions)
      block.exit = blocks[target].exit
    }

    heads.extend(block.exit.targets())
    block.exit =
      block.exit.retarget(target => heads.position(target) else panic("it was just added"))
    joined.push(block)
  }

  joined
}

// Counts the ways into each block from code that can be reached. The start of a run is one.
fn count_reachable_entries(blocks: [Block]) -> List<Size> {
  var entries = List<Size>.filled(blocks.size, 0), pending: List<Size> = [0]
  while pending.pop() is some(at) {
    entries[at] += 1
    if entries[at] == 1 { pending.append(blocks[at].exit.targets()) }
  }

  entries
}
