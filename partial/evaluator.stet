// The online partial evaluator.
//
// It makes a version of a block for each set of known values that the block is reached with. A
// loop is unrolled because each pass reaches its blocks with new values, and it closes when a pass
// reaches a version that's already been made.

import ../vm/bytecode { Block, Branch, Exit, Program, Register, Source }
import ../vm/faithful { retraces, retraces_twice }
import ../vm/meaning { has_tables, inputs_before }
import ../vm/numbering
import ../vm/renaming { renaming_is_faithful }
import ../vm/tidy { Draft, appending_keeps_blocks }
import ../vm/usage { leads_to, stays_inside }
import ./closer { Closer }
import ./flow { Flow }
import ./known { Fact, Known, is_key }
import ./memo { Key, Memo, Version }
import ./passes { Passes }
import ./terrain { Terrain }
import ./versions {
  Setting, end_in_exit, end_in_fault, end_is_live, hand_over_more, hand_over_one, hands_over,
  more_keys, hand_over_first, start_block, step_block,
}
import ./whole { falls_back, has_copy, stores_of, whole_is_faithful }

pub data Specialised {
  // Takes only the inputs that weren't known, in their original order.
  program: Program,

  // How much of the budget was used.
  spent: Size,

  // Whether the budget ran out, so that some runs end in a copy of the general code.
  fell_back: Bool,
}

pub fn specialise(program: Program, inputs: [[F64]?], budget: Size) -> Specialised {
  require inputs.size == program.input_count()
  claim are_bound(result.program.arrays, program.arrays, inputs)
  claim every items: List<List<F64>> {
    if has_tables(items, result.program.arrays) {
      retraces(result.program.blocks, program.blocks, items, 1)
    }
  }

  arrays = bind_inputs(program.arrays, inputs)
  if numbering.register_limit(program.blocks) is some(limit) {
    return evaluate(arrays, program.blocks, limit, budget)
  }

  (blocks, originals) = numbering.close_up(program.blocks)
  special = evaluate(arrays, blocks, originals.size, budget)
  renamed = numbering.open_out(special.program.blocks, originals)
  prove every items: List<List<F64>> {
    if has_tables(items, special.program.arrays) { retraces(renamed, program.blocks, items, 1) }
  } by {
    renaming_is_faithful(blocks, program.blocks, originals, items)

    // The registers are renamed both ways, and neither changes what a run does.
    renaming_is_faithful(special.program.blocks, renamed, originals, items)
    retraces_twice(special.program.blocks, blocks, program.blocks, items, 1, 0)
    retraces_twice(renamed, special.program.blocks, program.blocks, items, 0, 1)
  }

  Specialised { ..special, program: Program { ..special.program, blocks: renamed } }
}

fn evaluate(
  take arrays: List<Source>,
  general: [Block],
  register_limit: Size,
  budget: Size,
) -> Specialised {
  proved require not general.is_empty() and stays_inside(general)
  claim identical(result.program.arrays, arrays)
  claim every items: List<List<F64>> {
    if has_tables(items, arrays) { retraces(result.program.blocks, general, items, 1) }
  }

  // These only save the lists from growing. Most programs unroll a few times over.
  expected_blocks = min(8 * general.size, min(budget, 256))
  var evaluator = Evaluator {
    terrain: Terrain { general, arrays, flow: Flow.of(general, register_limit) },
    known: Known.new(register_limit),
    closer: Closer.new(general, register_limit),
    memo: Memo.new(expected_blocks),
    draft: Draft.new(expected_blocks, 4 * expected_blocks),
  }

  var remaining = budget
  spec setting = evaluator.setting()
  _ = evaluator.request(0, Passes.new(), proof_only(setting))

  // Versions are made in the order they were requested, so one endless path can't starve the rest.
  while evaluator.draft.block_count() < evaluator.memo.count() {
    invariant evaluator.is_sound(setting)
      and evaluator.memo.keys().first() == Key { position: 0, facts: [] }
    decreases remaining

    version = evaluator.memo.version(evaluator.draft.block_count())
    cost = cost_of(general[version.position], evaluator.memo.facts_of(version))
    if cost > remaining { break }
    remaining -= cost
    evaluator.closer.earn(cost + evaluator.terrain.flow.live_at(version.position).size)
    evaluator.make(version)
  }

  fell_back = evaluator.draft.block_count() < evaluator.memo.count()
  if fell_back { evaluator.fall_back(general) }

  spec (keys, untidy) = (evaluator.memo.keys(), evaluator.draft.blocks())
  var draft = evaluator.into_draft()
  blocks = draft.tidy()
  prove every items: List<List<F64>> {
    if has_tables(items, arrays) { retraces(blocks, general, items, 1) }
  } by {
    whole_is_faithful(setting, keys, untidy, items)
    retraces_twice(blocks, untidy, general, items, 0, 1)
  }

  Specialised { program: Program { arrays, blocks }, spent: budget - remaining, fell_back }
}

type Evaluator {
  terrain: Terrain,
  known: Known,
  closer: Closer,

  // A version's number in the memo is the position of its block in the draft.
  memo: Memo,
  draft: Draft,
}

// Frees the rest, so that it isn't in memory along with the finished program.
fn Evaluator.into_draft(take self) -> Draft { take @draft }

// Known values are charged for as well as instructions, so that the budget limits the memo's size
// too, and the code that falling back emits.
fn cost_of(block: Block, facts: [Fact]) -> Int { block.instructions.size + 1 + facts.size }

// A known input becomes a table, which code can still index by a number that isn't known.
fn bind_inputs(arrays: [Source], inputs: [[F64]?]) -> List<Source> {
  claim are_bound(result, arrays, inputs)

  var bound = copy arrays, next = 0
  for at, edit source in bound {
    invariant next == inputs_before(arrays, at) and are_bound(bound[..at], arrays[..at], inputs)

    if source is not :input { continue }
    if inputs[next] is some(items) { source = :table(copy items) }
    next += 1
  }

  bound
}

// Adds the next version's block to the draft.
fn Evaluator.make(edit self, version: Version) {
  spec setting = (old self).setting()
  proved require @is_sound(setting)
    and @memo.keys().get(@draft.blocks().size) == @memo.key_of(version)
  claim @is_sound(setting) and (old @memo).keys().is_prefix_of(@memo.keys())

  spec key = @memo.key_of(version)
  @add_version(version)
  prove every number, block in (old @draft).blocks() {
    setting.is_version(@memo.keys(), @memo.keys()[number], block)
  } by {
    more_keys(setting, (old @memo).keys(), @memo.keys(), (old @memo).keys()[number], block)
  }
}

inline fn Evaluator.add_version(edit self, version: Version) {
  spec setting = (old self).setting()
  spec key = (old @memo).key_of(version)
  proved require setting.is_sound() and are_keys(setting, @memo.keys()) and suits(setting, key)
  proved require @draft.has(@draft.blocks(), [])
  claim are_keys(setting, @memo.keys()) and (old @memo).keys().is_prefix_of(@memo.keys())
  claim @draft.has(@draft.blocks(), []) and (old @draft).blocks().is_prefix_of(@draft.blocks())
  claim @draft.blocks().size == (old @draft).blocks().size + 1
  claim setting.is_version(@memo.keys(), key, @draft.blocks()[@draft.blocks().size - 1])

  block = @terrain.general[version.position]
  @known.restart(@terrain.flow.live_at(version.position), @memo.facts_of(version))

  // Only the live registers have to be right. What's left in the others is never read.
  proof start_block(setting, key, @known)
  spec (start, at_start) = (@draft.instructions.size, @known)
  @close_at_start(version)
  proof hand_over_first(setting, key, at_start, @draft.instructions[start..], @known)
  for at, instruction in block.instructions {
    invariant setting.tracks(key, block.instructions[..at], @draft.instructions[start..], @known)

    spec (before, size) = (@known, @draft.instructions.size)
    spec code = @draft.instructions[start..]
    goes_on = @known.step(instruction, @terrain.arrays, edit @draft.instructions)
    proof step_block(
      setting,
      key,
      block.instructions,
      at,
      code,
      before,
      @draft.instructions[size..],
      @known,
      goes_on,
    )
    if not goes_on {
      // No run gets as far as this exit.
      proof appending_keeps_blocks(old @draft, @draft)
      @draft.end_block(:finish)
      proof end_in_fault(
        setting,
        @memo.keys(),
        key,
        at + 1,
        @draft.blocks()[@draft.blocks().size - 1],
        @known,
      )
      return
    }
  }

  exit = @known.decide(block.exit)
  passes = @closer.follow(@terrain, version.passes, version.position, exit, @known)

  spec (before, size) = (@known, @draft.instructions.size)
  spec code = @draft.instructions[start..]
  proof end_is_live(setting, key.position)

  @close_at_exit(version.position, exit, passes)
  spec stores = @draft.instructions[size..]
  proof appending_keeps_blocks(old @draft, @draft)

  @end_version(exit, passes, proof_only(setting))
  proof end_in_exit(
    setting,
    @memo.keys(),
    key,
    code,
    before,
    exit,
    stores,
    @known,
    @draft.blocks()[@draft.blocks().size - 1],
  )
}

// Closes the loop that the version is a join of, and then the one that it starts a pass of, if
// their control is unknown.
inline fn Evaluator.close_at_start(edit self, version: Version) {
  claim @has_handed_over(old self)

  if @closer.at_join(@terrain, version.position, @known) is some(changed) { @hand_over(changed) }

  spec middle = self
  if @closer.before_pass(@terrain, @memo, version, @known) is some(changed) { @hand_over(changed) }

  proof hand_over_twice(old self, middle, self)
}

// Closes each loop that the exit of the block `from` repeats, if its control is unknown.
inline fn Evaluator.close_at_exit(edit self, from: Size, exit: Exit, passes: Passes) {
  claim @has_handed_over(old self)

  exit.each_target(target => {
    spec before = self
    if @closer.after_pass(@terrain, from, target, passes, @known) is some(changed) {
      @hand_over(changed)
    }

    proof hand_over_twice(old self, before, self)
  })
}

// Ends the block with this exit, which then leads to its targets' versions for what's known now.
inline fn Evaluator.end_version(
  edit self,
  exit: Exit,
  passes: Passes,
  setting: ProofOnly<Setting>,
) {
  proved require setting.is_sound()
    and identical(setting.live, @terrain.flow.live)
    and are_keys(setting, @memo.keys())
  proved require @draft.is_valid()
    and every target: Size { not leads_to(exit, target) or setting.has_position(target) }
  claim are_keys(setting, @memo.keys()) and (old @memo).keys().is_prefix_of(@memo.keys())
  claim @draft.blocks().last() is some(block)
    and @draft.has((old @draft).blocks() + [block], [])
    and identical(block.instructions, (old @draft).open_code())
    and setting.is_linked(@memo.keys(), @known, exit, block.exit)

  match exit {
    :jump(target) => {
      next = @request(target, passes, setting)
      @draft.end_block(:jump(next))
    }
    :branch(branch) => {
      (yes, no) = (@request(branch.yes, passes, setting), @request(branch.no, passes, setting))
      @draft.end_block(:branch(Branch { ..branch, yes, no }))
    }
    :trap(_, _) | :finish => @draft.end_block(exit)
  }
}

// Returns where the version of a block for what's known now is, or will be once it's made.
fn Evaluator.request(
  edit self,
  position: Size,
  passes: Passes,
  setting: ProofOnly<Setting>,
) -> Size {
  proved require setting.is_sound()
    and identical(setting.live, @terrain.flow.live)
    and are_keys(setting, @memo.keys())
  proved require setting.has_position(position)
  claim are_keys(setting, @memo.keys()) and (old @memo).keys().is_prefix_of(@memo.keys())
  claim setting.is_version_for(@memo.keys(), @known, position, result)
  claim result <= (old @memo).keys().size

  @memo.request(position, @terrain.flow.live_at(position), @known, passes)
}

// Has the run store what's known of these registers, and forgets it.
fn Evaluator.hand_over(edit self, registers: [Register]) {
  claim @has_handed_over(old self)

  for register in registers {
    fact = @known.fact_of(register) else continue
    spec before = self
    @draft.instructions.push(fact.store())
    @known.forget(register)
    proof {
      hand_over_one(before.known, fact, @known)
      hand_over_twice(old self, before, self)
    }
  }
}

// Finishes the program with a copy of the general code. Each version that's still owed stores what
// was known in its registers, and jumps there.
fn Evaluator.fall_back(edit self, general: [Block]) {
  spec keys = (old @memo).keys()
  spec made = (old @draft).blocks()
  proved require @draft.has(made, []) and made.size <= keys.size
  claim @draft.is_valid()
    and made.is_prefix_of(@draft.blocks())
    and has_copy(@draft.blocks(), keys.size, general)
  claim every number in made.size..keys.size {
    falls_back(@draft.blocks()[number], keys[number], keys.size)
  }

  start = @memo.count()
  for number in @draft.block_count()..start {
    invariant @draft.has(@draft.blocks(), [])
      and @draft.blocks().size == number
      and made.is_prefix_of(@draft.blocks())
    invariant every earlier in made.size..number {
      falls_back(@draft.blocks()[earlier], keys[earlier], start)
    }

    version = @memo.version(number)
    add_stores(@memo.facts_of(version), start + version.position, edit @draft)
  }

  spec stubs = @draft.blocks()
  for at, block in general {
    invariant @draft.has(@draft.blocks(), [])
      and @draft.blocks().size == start + at
      and stubs.is_prefix_of(@draft.blocks())

    @draft.add_block(block.instructions, block.exit.retarget(target => start + target))
  }
}

// Adds a block that stores these values, and then jumps.
fn add_stores(facts: [Fact], target: Size, edit draft: Draft) {
  proved require draft.has(draft.blocks(), [])
  claim draft.blocks().last() is some(block)
    and draft.has((old draft).blocks() + [block], [])
    and identical(block.instructions, stores_of(facts))
    and block.exit is :jump(to)
    and to == target

  for fact in facts { draft.instructions.push(fact.store()) }

  draft.end_block(:jump(target))
}

// The claims above are written in terms of these definitions.

// Whether each known input has become a table of its items, and the other arrays are as they were.
pub spec fn are_bound(bound: [Source], arrays: [Source], inputs: [[F64]?]) -> Bool {
  bound.size == arrays.size and every at, source in arrays {
    if source is :input and inputs.get(inputs_before(arrays, at)) is some(some(known)) {
      bound[at] is :table(items) and identical(items, known)
    } else {
      identical(bound[at], source)
    }
  }
}

spec fn Evaluator.setting(self) -> Setting {
  Setting { general: @terrain.general, live: @terrain.flow.live, arrays: @terrain.arrays }
}

// Whether each block of the draft is a right version for its key.
spec fn Evaluator.is_sound(self, setting: Setting) -> Bool {
  (keys, blocks) = (@memo.keys(), @draft.blocks())
  setting.is_sound()
    and identical(setting, @setting())
    and are_keys(setting, keys)
    and @draft.has(blocks, [])
    and blocks.size <= keys.size
    and every number, block in blocks { setting.is_version(keys, keys[number], block) }
}

spec fn are_keys(setting: Setting, keys: [Key]) -> Bool {
  every key in keys { suits(setting, key) }
}

spec fn suits(setting: Setting, key: Key) -> Bool {
  setting.has_position(key.position) and is_key(key.facts, setting.live.list(key.position))
}

spec fn Evaluator.has_handed_over(self, before: Evaluator) -> Bool {
  @draft.extends(before.draft)
    and hands_over(before.known, @draft.instructions[before.draft.instructions.size..], @known)
}

proof fn hand_over_twice(first: Evaluator, middle: Evaluator, last: Evaluator) {
  require middle.has_handed_over(first), last.has_handed_over(middle)
  claim last.has_handed_over(first)

  (start, size) = (first.draft.instructions.size, middle.draft.instructions.size)
  (code, more) = (middle.draft.instructions[start..], last.draft.instructions[size..])
  hand_over_more(first.known, code, middle.known, more, last.known)
}
