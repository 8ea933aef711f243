// Why the versions, and the general code that they may fall back on, add up to a faithful program.
// It's all proof.

import ../vm/bytecode { Block, Branch, Instruction, Register }
import ../vm/faithful { is_matched, look_alike, retraces }
import ../vm/meaning { Count, State, effect_of, has_tables, run }
import ../vm/usage { any_writes, leads_to, reads, writes }
import ./known { Fact, mentions, store_of }
import ./memo { Key }
import ./versions { Setting, end_is_live, exits_alike, read_is_live }

// Whether a run starts with nothing known, and each key has its version or else falls back.
pub spec fn is_complete(setting: Setting, keys: [Key], blocks: [Block]) -> Bool {
  setting.is_sound()
    and keys.first() == Key { position: 0, facts: [] }
    and keys.size <= blocks.size
    and every number, key in keys {
      setting.has_position(key.position)
        and (setting.is_version(keys, key, blocks[number])
          or (falls_back(blocks[number], key, keys.size)
            and has_copy(blocks, keys.size, setting.general)))
    }
}

// Whether the block stores the key's values, and jumps to its place in the copy at `start`.
pub spec fn falls_back(block: Block, key: Key, start: Int) -> Bool {
  identical(block.instructions, stores_of(key.facts))
    and block.exit is :jump(target)
    and target == start + key.position
}

pub spec fn stores_of(facts: [Fact]) -> [Instruction] {
  last = facts.last() else return []
  stores_of(facts[..facts.size - 1]) + [store_of(last)]
}

pub spec fn has_copy(blocks: [Block], start: Int, general: [Block]) -> Bool {
  start >= 0
    and blocks.size == start + general.size
    and every at, block in general { is_moved(blocks[start + at], block, start) }
}

pub spec fn is_moved(new: Block, block: Block, start: Int) -> Bool {
  identical(new.instructions, block.instructions) and match (new.exit, block.exit) {
    (:jump(to), :jump(from)) => to == start + from
    (:branch(to), :branch(from)) => identical(to, Branch { ..from, yes: to.yes, no: to.no })
      and to.yes == start + from.yes
      and to.no == start + from.no
    (:jump(_) | :branch(_), _) => false
    else => identical(new.exit, block.exit)
  }
}

// Falling back takes a block that the original doesn't have, which is the lag.
pub proof fn whole_is_faithful(
  setting: Setting,
  keys: [Key],
  blocks: [Block],
  arrays: [List<F64>],
) {
  require is_complete(setting, keys, blocks), has_tables(arrays, setting.arrays)
  claim retraces(blocks, setting.general, arrays, 1)

  prove every count: Count {
    is_matched(run(blocks, arrays, count.blocks), setting.general, arrays, count.blocks - 1)
  } by {
    stays_in_step(setting, keys, blocks, arrays, count.blocks)
  }
}

proof fn stays_in_step(
  setting: Setting,
  keys: [Key],
  blocks: [Block],
  arrays: [List<F64>],
  count: Int,
) {
  require is_complete(setting, keys, blocks), has_tables(arrays, setting.arrays)

  spec special = run(blocks, arrays, count)
  claim setting.are_in_step(keys, run(setting.general, arrays, count), special)
    or (count > 0
      and has_copy(blocks, keys.size, setting.general)
      and has_fallen_back(setting, keys.size, run(setting.general, arrays, count - 1), special))

  if count <= 0 { return }
  stays_in_step(setting, keys, blocks, arrays, count - 1)
  (original, before) = (run(setting.general, arrays, count - 1), run(blocks, arrays, count - 1))
  if not setting.are_in_step(keys, original, before) {
    run_copy(setting, blocks, keys.size, run(setting.general, arrays, count - 2), before)
  } else if before.place is :block(number) {
    if setting.is_version(keys, keys[number], blocks[number]) {} else {
      fall_back(setting, keys[number], blocks[number], keys.size, original, before)
    }
  }
}

// Whether the two runs have ended alike, or the second is at the same block of the copy, with the
// same values in the live registers.
spec fn has_fallen_back(setting: Setting, start: Int, original: State, special: State) -> Bool {
  look_alike(original, special)
    and if original.place is :block(at) {
      setting.has_position(at)
        and special.is_at(start + at)
        and identical(original.arrays, special.arrays)
        and have_same_values(setting, at, [], original, special)
    } else {
      true
    }
}

spec fn have_same_values(
  setting: Setting,
  position: Int,
  done: [Instruction],
  original: State,
  special: State,
) -> Bool {
  every register: Register {
    if setting.is_live(position, register) or any_writes(done, register) {
      identical(original.value(register), special.value(register))
    }
  }
}

proof fn fall_back(
  setting: Setting,
  key: Key,
  block: Block,
  start: Int,
  original: State,
  special: State,
) {
  require setting.has_position(key.position),
    falls_back(block, key, start),
    setting.enters(key, original, special)
  claim has_fallen_back(setting, start, original, special.after_block(block))

  store_facts(key.facts, original, special)
}

proof fn store_facts(facts: [Fact], original: State, special: State) {
  require special.is_running(),
    every fact in facts {
      identical(original.value(fact.register), F64.from_bits(fact.bits))
    }

  spec after = special.after_all(stores_of(facts))
  claim look_alike(special, after)
  claim every register: Register {
    identical(
      after.value(register),
      if mentions(facts, register) { original.value(register) } else { special.value(register) },
    )
  }

  if facts.last() is some(last) {
    earlier = facts[..facts.size - 1]
    store_facts(earlier, original, special)
  }
}

proof fn run_copy(setting: Setting, blocks: [Block], start: Int, original: State, special: State) {
  require setting.is_sound(),
    has_copy(blocks, start, setting.general),
    has_fallen_back(setting, start, original, special)
  claim has_fallen_back(setting, start, original.next(setting.general), special.next(blocks))

  if original.place is :block(at) {
    block = setting.general[at]
    run_same_code(setting, at, block.instructions.size, original, special)
    (a, b) = (original.after_all(block.instructions), special.after_all(block.instructions))
    if a.is_running() { take_same_exit(setting, at, blocks[start + at], start, a, b) }
  }
}

proof fn take_same_exit(
  setting: Setting,
  at: Int,
  new: Block,
  start: Int,
  original: State,
  special: State,
) {
  require setting.is_sound(), setting.has_position(at), is_moved(new, setting.general[at], start)
  require original.is_running(),
    look_alike(original, special),
    identical(original.arrays, special.arrays)
  require have_same_values(setting, at, setting.general[at].instructions, original, special)
  claim has_fallen_back(
    setting,
    start,
    original.after_exit(setting.general[at].exit),
    special.after_exit(new.exit),
  )
}

proof fn run_same_code(setting: Setting, at: Int, count: Int, original: State, special: State) {
  require setting.is_sound(),
    setting.has_position(at),
    0 <= count <= setting.general[at].instructions.size
  require look_alike(original, special),
    identical(original.arrays, special.arrays),
    have_same_values(setting, at, [], original, special)

  spec done = setting.general[at].instructions[..count]
  claim look_alike(original.after_all(done), special.after_all(done))
  claim not original.after_all(done).is_running()
    or have_same_values(setting, at, done, original.after_all(done), special.after_all(done))

  if count == 0 { return }
  run_same_code(setting, at, count - 1, original, special)
  (earlier, last) =
    (setting.general[at].instructions[..count - 1], setting.general[at].instructions[count - 1])
  (a, b) = (original.after_all(earlier), special.after_all(earlier))
  prove identical(original.after_all(done), a.after(last))
    and identical(special.after_all(done), b.after(last))
  if a.is_running() {
    prove every register: Register {
      not reads(last, register) or identical(a.value(register), b.value(register))
    } by {
      read_is_live(setting, at, count - 1, register)
    }

    effects_alike(last, a, b)
  }
}

proof fn effects_alike(instruction: Instruction, a: State, b: State) {
  require identical(a.arrays, b.arrays)
  require every register: Register {
    not reads(instruction, register) or identical(a.value(register), b.value(register))
  }

  claim identical(
    effect_of(instruction, a.registers, a.arrays),
    effect_of(instruction, b.registers, b.arrays),
  )
}
