// What each block does with the registers, 64 of them at a time.

import ../vm/bytecode { Block, Operand, Register }
import ../vm/usage { any_writes, is_named, needs, reads_first }
import ./groups { Groups, members }
import ./words { Word, bit_of, word_of }

// What one block does with the registers of one Word. `reads` has those that it reads before it has
// written them.
pub data Use { block: Size, reads: u64 = 0, writes: u64 = 0 }

// Returns each Word's Uses, in the order of their blocks.
pub fn uses_by_word(blocks: [Block], word_count: Size) -> Groups<Use> {
  claim every index in 0..word_count { are_uses_of(result.list(index), index, blocks) }
  claim every block in blocks {
    every register: Register {
      register.number / 64 < word_count or not needs(block, register)
    }
  }

  var uses = Uses { latest: List<Size?>.filled(word_count, none) }
  uses.found.reserve(2 * blocks.size)
  for at, block in blocks {
    invariant uses.latest.size == word_count and uses.is_up_to(at - 1)
    invariant every earlier in 0..at { uses.describes(earlier, blocks[earlier]) }

    uses.add_block(at, block)
  }

  prove every index in 0..word_count { are_uses_of(members(uses.found, index), index, blocks) } by {
    group_uses(uses.found, index)
  }

  Groups.of(word_count, uses.found)
}

// Each Use has the index of its Word, and `latest` says where each Word's newest one is.
type Uses { found: List<(Size, Use)> = [], latest: List<Size?> }
  claim every index, newest in @latest {
    if newest is some(at) { at < @found.size and @found[at].0 == index }
  }
  claim every at, entry in @found { @latest.get(entry.0) is some(some(newest)) and at <= newest }
  claim are_by_block(@found)

inline fn Uses.add_block(edit self, at: Size, block: Block) {
  proved require @is_up_to(at - 1)
  claim @extends(old self, at) and @describes(at, block)

  for done, instruction in block.instructions {
    invariant @extends(old self, at)
    invariant every register: Register {
      @has_read(at, register) == reads_first(block.instructions[..done], register)
    }

    invariant every register: Register {
      @has_written(at, register) == any_writes(block.instructions[..done], register)
    }

    instruction.each_operand(operand => @read(at, operand))
    if instruction is :assign(to, _) { @write(at, to) }
  }

  block.exit.each_operand(operand => @read(at, operand))
}

inline fn Uses.read(edit self, block: Size, operand: Operand) {
  proved require @is_up_to(block)
  claim @extends(old self, block)
  claim every other: Register {
    @has_written(block, other) == (old self).has_written(block, other)
  }

  claim every other: Register {
    @has_read(block, other)
      == ((old self).has_read(block, other)
        or (is_named(operand, other) and not @has_written(block, other)))
  }

  :register(register) = operand else return
  at = @position_of(block, register)
  edit use = @found[at].1
  use.reads |= bit_of(register) & ~use.writes
}

inline fn Uses.write(edit self, block: Size, register: Register) {
  proved require @is_up_to(block)
  claim @extends(old self, block)
  claim every other: Register { @has_read(block, other) == (old self).has_read(block, other) }
  claim every other: Register {
    @has_written(block, other) == ((old self).has_written(block, other) or other == register)
  }

  at = @position_of(block, register)
  @found[at].1.writes |= bit_of(register)
}

// Returns where this block's Use of the register's Word is, and adds one if there's none.
inline fn Uses.position_of(edit self, block: Size, register: Register) -> Size {
  proved require @is_up_to(block)
  claim result < @found.size
    and @found[result].0 == register.number / 64
    and @found[result].1.block == block
  claim @found == old @found or @found == old @found + [(word_of(register), Use { block })]
  claim @latest.size == old @latest.size

  index = word_of(register)
  if @latest[index] is some(at) and @found[at].1.block == block { return at }
  @latest[index] = @found.size
  @found.push((index, Use { block }))
  @found.size - 1
}

// The claims above are written in terms of these definitions.

pub spec fn are_uses_of(uses: [Use], index: Size, blocks: [Block]) -> Bool {
  (every j in 0..uses.size {
    every i in 0..j { uses[i].block < uses[j].block }
  })
    and (every use in uses {
      use.block < blocks.size and every register: Register {
        (not Word { index, bits: use.reads }.has(register) or needs(blocks[use.block], register))
          and (not Word { index, bits: use.writes }.has(register)
            or any_writes(blocks[use.block].instructions, register))
      }
    })
    and every at, block in blocks {
      every register: Register {
        if register.number / 64 == index {
          (not needs(block, register) or any use in uses {
            use.block == at and Word { index, bits: use.reads }.has(register)
          })
            and (not any_writes(block.instructions, register) or any use in uses {
              use.block == at and Word { index, bits: use.writes }.has(register)
            })
        }
      }
    }
}

spec fn are_by_block(found: [(Size, Use)]) -> Bool {
  every j in 0..found.size {
    every i in 0..j {
      found[i].0 != found[j].0 or found[i].1.block < found[j].1.block
    }
  }
}

spec fn Uses.is_up_to(self, block: Int) -> Bool {
  every entry in @found { entry.1.block <= block }
}

// Whether only this block's Uses have changed.
spec fn Uses.extends(self, before: Uses, block: Int) -> Bool {
  @is_up_to(block)
    and @latest.size == before.latest.size
    and before.found.size <= @found.size
    and every at, entry in @found {
      if at < before.found.size and before.found[at].1.block != block {
        entry == before.found[at]
      } else {
        entry.1.block == block
      }
    }
}

spec fn Uses.has_read(self, block: Int, register: Register) -> Bool {
  any entry in @found {
    entry.1.block == block and Word { index: entry.0, bits: entry.1.reads }.has(register)
  }
}

spec fn Uses.has_written(self, block: Int, register: Register) -> Bool {
  any entry in @found {
    entry.1.block == block and Word { index: entry.0, bits: entry.1.writes }.has(register)
  }
}

spec fn Uses.describes(self, at: Int, block: Block) -> Bool {
  every register: Register {
    @has_read(at, register) == needs(block, register)
      and @has_written(at, register) == any_writes(block.instructions, register)
  }
}

proof fn group_uses(found: [(Size, Use)], index: Size) {
  require are_by_block(found)

  spec uses = members(found, index)
  claim every use in uses { found.has((index, use)) }
  claim every entry in found { entry.0 != index or uses.has(entry.1) }
  claim every j in 0..uses.size {
    every i in 0..j { uses[i].block < uses[j].block }
  }

  if not found.is_empty() { group_uses(found[..found.size - 1], index) }
}
