// Why each version of a block does what the original block does. It's all proof.

import ../vm/bytecode { Block, Branch, Exit, Instruction, Register, Source }
import ../vm/faithful { code_adds_up, look_alike }
import ../vm/meaning { State, next_after }
import ../vm/usage { any_writes, exit_reads, leads_to, needs, reads, reads_first, stays_inside }
import ./groups { Groups }
import ./known { Fact, Known, are_running_alike, is_faithful_step, is_key, mentions, store_of }
import ./liveness { covers_reads }
import ./memo { Key }
import ./words { Word, has_register }

// What stays the same while one program is specialised.
pub spec data Setting { general: List<Block>, live: Groups<Word>, arrays: List<Source> }

pub spec fn Setting.is_sound(self) -> Bool {
  opaque
  stays_inside(@general) and covers_reads(@live, @general)
}

pub spec fn Setting.has_position(self, position: Int) -> Bool { 0 <= position < @general.size }

pub spec fn Setting.is_live(self, position: Int, register: Register) -> Bool {
  has_register(@live.list(position), register)
}

// Whether a run of the original may be stood in for by one that's starting this key's version: it's
// at that block, it has the key's values, and the two runs have the same in the other live
// registers.
pub spec fn Setting.enters(self, key: Key, original: State, special: State) -> Bool {
  original.is_at(key.position)
    and are_running_alike(original, special, @arrays)
    and (every fact in key.facts {
      identical(original.value(fact.register), F64.from_bits(fact.bits))
    })
    and every register: Register {
      if @is_live(key.position, register) and not mentions(key.facts, register) {
        identical(original.value(register), special.value(register))
      }
    }
}

// Whether the two runs have ended alike, or the second is at a version that suits the first. So a
// version is only ever used for the known values that it was made for.
pub spec fn Setting.are_in_step(self, keys: [Key], original: State, special: State) -> Bool {
  if special.place is :block(number) {
    keys.get(number) is some(key) and @enters(key, original, special)
  } else {
    look_alike(original, special)
  }
}

// Whether this block is a right version for the key, where `keys` says what its targets expect.
pub spec fn Setting.is_version(self, keys: [Key], key: Key, block: Block) -> Bool {
  opaque
  every original: State, special: State {
    if @enters(key, original, special) {
      @are_in_step(keys, original.next(@general), special.after_block(block))
    }
  }
}

// Whether the code and what's known have done the work of these first instructions of a key's
// block.
pub spec fn Setting.tracks(
  self,
  key: Key,
  done: [Instruction],
  code: [Instruction],
  known: Known,
) -> Bool {
  opaque
  every original: State, special: State {
    if @enters(key, original, special) {
      @are_tracked(key.position, done, known, original.after_all(done), special.after_all(code))
    }
  }
}

spec fn Setting.are_tracked(
  self,
  position: Int,
  done: [Instruction],
  known: Known,
  original: State,
  special: State,
) -> Bool {
  look_alike(original, special)
    and (not original.is_running() or every register: Register {
      if @is_live(position, register) or any_writes(done, register) {
        known.agrees(original, special, register)
      }
    })
}

// Whether the code only moves values from what's known to the run's registers.
pub spec fn hands_over(before: Known, code: [Instruction], after: Known) -> Bool {
  opaque
  (every register: Register {
    before.lookup(register) is not none or after.lookup(register) is none
  })
    and every state: State {
      if state.is_running() {
        look_alike(state, state.after_all(code)) and every register: Register {
          identical(
            after.value_in(state.after_all(code), register),
            before.value_in(state, register),
          )
        }
      }
    }
}

// Whether the new exit is the decided one, with each target's version for what's known.
pub spec fn Setting.is_linked(self, keys: [Key], known: Known, decided: Exit, new: Exit) -> Bool {
  match (new, decided) {
    (:jump(to), :jump(from)) => @is_version_for(keys, known, from, to)
    (:branch(to), :branch(from)) => identical(to, Branch { ..from, yes: to.yes, no: to.no })
      and @is_version_for(keys, known, from.yes, to.yes)
      and @is_version_for(keys, known, from.no, to.no)
    (:jump(_) | :branch(_), _) => false
    else => identical(new, decided)
  }
}

pub spec fn Setting.is_version_for(
  self,
  keys: [Key],
  known: Known,
  position: Int,
  number: Int,
) -> Bool {
  keys.get(number) is some(key)
    and key.position == position
    and is_key(key.facts, @live.list(position))
    and known.has_key(key.facts, @live.list(position))
}

pub proof fn start_block(setting: Setting, key: Key, known: Known) {
  require known.has_key(key.facts, setting.live.list(key.position))
  claim setting.tracks(key, [], [], known)
}

pub proof fn hand_over_first(
  setting: Setting,
  key: Key,
  before: Known,
  stores: [Instruction],
  after: Known,
) {
  require setting.tracks(key, [], [], before), hands_over(before, stores, after)
  claim setting.tracks(key, [], stores, after)
}

pub proof fn step_block(
  setting: Setting,
  key: Key,
  all: [Instruction],
  at: Int,
  code: [Instruction],
  before: Known,
  emitted: [Instruction],
  after: Known,
  goes_on: Bool,
) {
  require setting.is_sound(),
    setting.has_position(key.position),
    identical(all, setting.general[key.position].instructions)
  require 0 <= at < all.size, setting.tracks(key, all[..at], code, before)
  require is_faithful_step(before, all[at], setting.arrays, after, emitted, goes_on)
  claim setting.tracks(key, all[..at + 1], code + emitted, after)
  claim goes_on or setting.is_sure_to_fault(key, all[..at + 1])

  prove every register: Register {
    not reads(all[at], register)
      or setting.is_live(key.position, register)
      or any_writes(all[..at], register)
  }

  prove every original: State, special: State {
    if setting.enters(key, original, special) {
      setting.are_tracked(
        key.position,
        all[..at + 1],
        after,
        original.after_all(all[..at + 1]),
        special.after_all(code + emitted),
      ) and (goes_on or not original.after_all(all[..at + 1]).is_running())
    }
  } by {
    (a, b) = (original.after_all(all[..at]), special.after_all(code))

    code_adds_up(special, code, emitted)
    prove identical(original.after_all(all[..at + 1]), a.after(all[at]))
    if a.is_running() {
      prove are_running_alike(a, b, setting.arrays) and before.agrees_on_reads(a, b, all[at])
    }
  }
}

pub spec fn Setting.is_sure_to_fault(self, key: Key, done: [Instruction]) -> Bool {
  opaque
  every original: State, special: State {
    not @enters(key, original, special) or not original.after_all(done).is_running()
  }
}

pub proof fn read_is_live(setting: Setting, position: Int, at: Int, register: Register) {
  require setting.is_sound(),
    setting.has_position(position),
    0 <= at < setting.general[position].instructions.size

  spec all = setting.general[position].instructions
  claim not reads(all[at], register)
    or setting.is_live(position, register)
    or any_writes(all[..at], register)
}

// What a block's exit reads, and what's live after it, was live at its start or has been written.
pub proof fn end_is_live(setting: Setting, position: Int) {
  require setting.is_sound(), setting.has_position(position)

  spec block = setting.general[position]
  claim every register: Register {
    not exit_reads(block.exit, register)
      or setting.is_live(position, register)
      or any_writes(block.instructions, register)
  }

  claim every target: Size {
    if leads_to(block.exit, target) {
      setting.has_position(target) and every register: Register {
        not setting.is_live(target, register)
          or setting.is_live(position, register)
          or any_writes(block.instructions, register)
      }
    }
  }
}

// A block that's sure to fault may end in any way.
pub proof fn end_in_fault(
  setting: Setting,
  keys: [Key],
  key: Key,
  count: Int,
  block: Block,
  known: Known,
) {
  require setting.has_position(key.position),
    0 <= count <= setting.general[key.position].instructions.size
  require setting.tracks(
    key,
    setting.general[key.position].instructions[..count],
    block.instructions,
    known,
  )
  require setting.is_sure_to_fault(key, setting.general[key.position].instructions[..count])
  claim setting.is_version(keys, key, block)

  all = setting.general[key.position].instructions
  prove every original: State, special: State {
    if setting.enters(key, original, special) {
      setting.are_in_step(keys, original.next(setting.general), special.after_block(block))
    }
  } by {
    code_adds_up(original, all[..count], all[count..])
  }
}

pub proof fn end_in_exit(
  setting: Setting,
  keys: [Key],
  key: Key,
  code: [Instruction],
  before: Known,
  decided: Exit,
  stores: [Instruction],
  after: Known,
  block: Block,
) {
  require setting.is_sound(), setting.has_position(key.position)
  require setting.tracks(key, setting.general[key.position].instructions, code, before)
  require before.is_faithful_exit(setting.general[key.position].exit, decided),
    hands_over(before, stores, after)
  require identical(block.instructions, code + stores),
    setting.is_linked(keys, after, decided, block.exit)
  claim setting.is_version(keys, key, block)

  general = setting.general[key.position]
  prove every original: State, special: State {
    if setting.enters(key, original, special) {
      setting.are_in_step(keys, original.next(setting.general), special.after_block(block))
    }
  } by {
    (a, b) = (original.after_all(general.instructions), special.after_all(code))
    prove setting.are_tracked(key.position, general.instructions, before, a, b)

    code_adds_up(special, code, stores)
    if a.is_running() {
      c = b.after_all(stores)
      prove setting.are_tracked(key.position, general.instructions, after, a, c)
        and every register: Register {
          not exit_reads(decided, register) or identical(b.value(register), c.value(register))
        }

      prove identical(next_after(decided, b.registers), next_after(general.exit, a.registers)) by {
        end_is_live(setting, key.position)
      }

      exits_alike(decided, b, c)
      take_exit(setting, keys, key.position, after, decided, block.exit, a, c)
    }
  }
}

pub proof fn exits_alike(exit: Exit, a: State, b: State) {
  require every register: Register {
    not exit_reads(exit, register) or identical(a.value(register), b.value(register))
  }

  claim identical(next_after(exit, a.registers), next_after(exit, b.registers))
}

proof fn take_exit(
  setting: Setting,
  keys: [Key],
  position: Int,
  known: Known,
  decided: Exit,
  new: Exit,
  original: State,
  special: State,
) {
  require setting.is_sound(),
    setting.has_position(position),
    are_running_alike(original, special, setting.arrays)
  require setting.are_tracked(
    position,
    setting.general[position].instructions,
    known,
    original,
    special,
  )
  require identical(
    next_after(decided, special.registers),
    next_after(setting.general[position].exit, original.registers),
  )
  require setting.is_linked(keys, known, decided, new)
  claim setting.are_in_step(
    keys,
    original.after_exit(setting.general[position].exit),
    special.after_exit(new),
  )

  exit = setting.general[position].exit
  (a, b) = (original.after_exit(exit), special.after_exit(new))
  if a.place is :block(target) and b.place is :block(number) {
    prove leads_to(exit, target) and setting.is_version_for(keys, known, target, number)
  }
}

pub proof fn hand_over_one(before: Known, fact: Fact, after: Known) {
  require before.knows(fact)
  require every other: Register {
    after.bits_of(other) == if other == fact.register { none } else { before.bits_of(other) }
  }

  claim hands_over(before, [store_of(fact)], after)
}

pub proof fn hand_over_more(
  first: Known,
  code: [Instruction],
  middle: Known,
  more: [Instruction],
  last: Known,
) {
  require hands_over(first, code, middle), hands_over(middle, more, last)
  claim hands_over(first, code + more, last)

  prove every state: State {
    identical(state.after_all(code).after_all(more), state.after_all(code + more))
  } by {
    code_adds_up(state, code, more)
  }
}

pub proof fn more_keys(setting: Setting, keys: [Key], more: [Key], key: Key, block: Block) {
  require setting.is_version(keys, key, block), keys.is_prefix_of(more)
  claim setting.is_version(more, key, block)
}
