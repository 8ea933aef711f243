// Sets of registers, kept as bits.

import ../vm/bytecode { Register }

// A set of registers is a list of Words, in order. Each has a bit for each of 64 registers, and a
// Word that would be empty is left out.
pub data Word { index: Size, bits: u64 }

pub inline fn word_of(register: Register) -> Size { register.number >> 6 }
pub inline fn bit_of(register: Register) -> u64 { u64(1) << (register.number & 63) }

pub spec fn Word.has(self, register: Register) -> Bool {
  @index == register.number / 64 and has_bit(@bits, register.number % 64)
}

pub spec fn has_register(words: [Word], register: Register) -> Bool {
  any word in words { word.has(register) }
}

pub spec fn are_in_order(words: [Word]) -> Bool {
  every j in 0..words.size {
    every i in 0..j { words[i].index < words[j].index }
  }
}
