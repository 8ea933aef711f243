// What the specialiser knows about the registers at one point, and what it can work out from that.
//
// Specialised code doesn't write a value that's known, so that register may hold anything at run
// time. Each read of it is replaced by the value, and it's only written when it's forgotten.

import ../vm/bytecode { Branch, Exit, Expression, Fault, Instruction, Operand, Register, Source }
import ../vm/meaning { Registers, effect_of, next_after, outcome_of, value_of }
import ./words { Word, are_in_order, bit_of, has_register, word_of }

// A register is known if its bit in `flags` is set, and then `values` has its value's bits.
pub type Known { flags: List<u64>, values: List<u64> }

// It has bits and not a float, since 0 == -0 although they give different answers, and a NaN isn't
// equal to itself.
pub data Fact { register: Register, bits: u64 }

// Knows nothing yet of the registers below the limit.
pub fn Known.new(register_limit: Size) -> Known {
  Known {
    flags: List.filled(register_limit.ceil_div(64), u64(0)),
    values: List.filled(register_limit, u64(0)),
  }
}

// Makes these facts all that's known of the live registers. What's left of the others does no harm,
// since they're written before they're read.
pub inline fn Known.restart(edit self, live: [Word], facts: [Fact]) {
  claim if is_key(facts, live) { @has_key(facts, live) }

  for at, word in live {
    invariant every i in 0..at { @flags.get(live[i].index) == 0 }

    @flags[word.index] = 0
  }

  // The facts are in order, so each word of flags is made without reading it back.
  var index = 0, bits: u64 = 0
  for at, fact in facts {
    invariant if at == 0 {
      bits == 0
    } else {
      index == facts[at - 1].register.number / 64 and @flags.get(index) == bits
    }

    invariant if is_key(facts, live) { @has_key(facts[..at], live) }

    spec before = self
    bits = bit_of(fact.register) | (if word_of(fact.register) == index { bits } else { 0 })
    index = word_of(fact.register)
    @flags[index] = bits
    @values[fact.register.number] = fact.bits
    prove @knows(fact)
    prove if is_key(facts, live) {
      every other: Register {
        if other != fact.register and has_register(live, other) {
          @bits_of(other) == before.bits_of(other)
        }
      }
    }
  }
}

// Appends what's known of these registers. It goes in their order, so that it doesn't matter in
// which order the values were learned.
pub inline fn Known.list_facts(self, wanted: [Word], edit facts: List<Fact>) {
  claim (old facts).is_prefix_of(facts)
  claim if are_in_order(wanted) {
    is_key(facts[old facts.size..], wanted) and @has_key(facts[old facts.size..], wanted)
  }

  spec start = facts.size
  for at, word in wanted {
    invariant (old facts).is_prefix_of(facts)
    invariant if are_in_order(wanted) {
      @lists(facts[start..], wanted, if at == 0 { 0 } else { 64 * wanted[at - 1].index + 64 })
    }

    var left = word.bits & @flags[word.index]
    spec var done = 0
    while left != 0 {
      invariant (old facts).is_prefix_of(facts)
      invariant 0 <= done <= 64
      invariant every k in 0..64 {
        has_bit(left, k) == (k >= done and has_bit(word.bits, k) and has_bit(@flags[word.index], k))
      }

      invariant if are_in_order(wanted) { @lists(facts[start..], wanted, 64 * word.index + done) }
      decreases left

      number = 64 * word.index + left.trailing_zeros()
      facts.push(Fact { register: Register { number }, bits: @values[number] })
      spec done = left.trailing_zeros() + 1
      proof lowest_bit(left)
      left &= left - 1
    }
  }
}

proof fn lowest_bit(word: u64) {
  require word != 0
  claim word.trailing_zeros() < 64 and has_bit(word, word.trailing_zeros())
  claim every k in 0..64 {
    if k < word.trailing_zeros() { not has_bit(word, k) }
  }

  claim every k in 0..64 {
    has_bit(word & (word - 1), k) == (has_bit(word, k) and k != word.trailing_zeros())
  }
}

spec fn Known.lists(self, facts: [Fact], wanted: [Word], limit: Int) -> Bool {
  is_key(facts, wanted)
    and (every fact in facts { fact.register.number < limit and @knows(fact) })
    and every register: Register {
      if register.number < limit
          and has_register(wanted, register)
          and @bits_of(register) is not none {
        mentions(facts, register)
      }
    }
}

inline fn Known.get(self, register: Register) -> F64? {
  claim identical(result, @lookup(register))

  if @flags[word_of(register)] & bit_of(register) == 0 { return none }
  F64.from_bits(@values[register.number])
}

inline fn Known.learn(edit self, register: Register, bits: u64) {
  claim every other: Register {
    identical(
      @lookup(other),
      if other == register { some(F64.from_bits(bits)) } else { (old self).lookup(other) },
    )
  }

  @flags[word_of(register)] |= bit_of(register)
  @values[register.number] = bits
}

pub inline fn Known.forget(edit self, register: Register) {
  claim every other: Register {
    identical(@lookup(other), if other == register { none } else { (old self).lookup(other) })
  }

  @flags[word_of(register)] &= ~bit_of(register)
}

// Returns the instruction that makes a register hold its known value at run time.
pub fn Fact.store(self) -> Instruction {
  :assign(@register, :unary(:move, :constant(F64.from_bits(@bits))))
}

inline fn Known.value(self, operand: Operand) -> F64? {
  match operand {
    :constant(value) => value
    :register(register) => @get(register)
  }
}

inline fn Known.resolve(self, operand: Operand) -> Operand {
  match operand {
    :constant(value) => :constant(value)
    :register(register) => if @get(register) is some(value) {
      :constant(value)
    } else {
      :register(register)
    }
  }
}

// Does as much of an instruction as can be done now, and appends what a run still has to do to the
// code. Returns false if that's sure to fault. It's still left for the run, which may never reach
// it.
//
// There's no algebra here, since in floating point x * 0 needn't be 0, x + 0 needn't be x, and
// (x + a) + b needn't be x + (a + b).
pub inline fn Known.step(
  edit self,
  instruction: Instruction,
  arrays: [Source],
  edit code: List<Instruction>,
) -> Bool {
  // The two runs do the same, and are still in step afterward.
  claim (old code).is_prefix_of(code) and code.size <= old code.size + 1
  claim result or code.size > old code.size
  claim every original: Registers, specialised: Registers, items: List<List<F64>> {
    if (old self).relates(original, specialised) and has_tables(items, arrays) {
      remainder = remainder_of(code[old code.size..], result)
      @accounts_for(
        effect_of(instruction, original, items),
        remainder,
        original,
        specialised,
        items,
      )
    }
  }

  folded = @fold(instruction, arrays) catch _ {
    @emit(instruction, edit code)
    return false
  }

  if folded is none { @emit(instruction, edit code) }
  if instruction is :assign(to, _) {
    if folded is some(value) { @learn(to, value.bits()) } else { @forget(to) }
  }

  true
}

// Returns the value that an instruction assigns, if all that it reads is known.
inline fn Known.fold(self, instruction: Instruction, arrays: [Source]) -> F64? fails Fault {
  match instruction {
    :assign(_, :binary(operation, x, y)) => operation.apply(try @value(x), try @value(y))
    :assign(_, :unary(operation, x)) => operation.apply(try @value(x))
    :assign(_, :load(array, index)) if arrays[array.number] is :table(items) =>
      bytecode.load(array, items, try @value(index))
    :assign(_, :size(array)) if arrays[array.number] is :table(items) => F64(items.size)
    else => none
  }
}

// Each case is built where it ends up, which is much faster than building it and then moving it.
inline fn Known.emit(self, instruction: Instruction, edit code: List<Instruction>) {
  match instruction {
    :assign(to, :binary(operation, x, y)) =>
      code.push(:assign(to, :binary(operation, @resolve(x), @resolve(y))))
    :assign(to, :unary(operation, x)) => code.push(:assign(to, :unary(operation, @resolve(x))))
    :assign(to, :load(array, index)) => code.push(:assign(to, :load(array, @resolve(index))))
    :assign(_, :size(_)) => code.push(instruction)
    :output(x) => code.push(:output(@resolve(x)))
  }
}

// Puts the known values into an exit. A branch on known values becomes a jump.
pub inline fn Known.decide(self, exit: Exit) -> Exit {
  claim every original: Registers, specialised: Registers {
    if @relates(original, specialised) {
      identical(next_after(result, specialised), next_after(exit, original))
    }
  }

  match exit {
    :branch(branch) => match (@resolve(branch.left), @resolve(branch.right)) {
      (:constant(x), :constant(y)) =>
        :jump(if branch.comparison.holds(x, y) { branch.yes } else { branch.no })
      (left, right) => :branch(Branch { ..branch, left, right })
    }
    :trap(code, detail) => :trap(code, @resolve(detail))
    :jump(target) => :jump(target)
    :finish => :finish
  }
}

// The claims above are written in terms of these definitions.

// Unlike `get`, this has an answer for every register.
pub spec fn Known.lookup(self, register: Register) -> F64? {
  if @bits_of(register) is some(bits) { F64.from_bits(bits) } else { none }
}

pub spec fn Known.bits_of(self, register: Register) -> u64? {
  if @flags.get(register.number / 64) is some(word)
      and has_bit(word, register.number % 64)
      and @values.get(register.number) is some(bits) {
    bits
  } else {
    none
  }
}

pub spec fn Known.knows(self, fact: Fact) -> Bool { @bits_of(fact.register) == fact.bits }

pub spec fn mentions(facts: [Fact], register: Register) -> Bool {
  any fact in facts { fact.register == register }
}

// Whether the facts are about live registers alone, in order and once each.
pub spec fn is_key(facts: [Fact], live: [Word]) -> Bool {
  (every fact in facts { has_register(live, fact.register) }) and every j in 0..facts.size {
    every i in 0..j { facts[i].register.number < facts[j].register.number }
  }
}

// Whether each fact is known, bit for bit, and nothing else is known of the live registers.
pub spec fn Known.has_key(self, facts: [Fact], live: [Word]) -> Bool {
  (every fact in facts { @knows(fact) }) and every register: Register {
    if has_register(live, register) and @bits_of(register) is not none { mentions(facts, register) }
  }
}

// Whether a run of the original and a run of the specialised code are in step: each of the
// original's registers has the known value, or if there's none, what the specialised run's has.
pub spec fn Known.relates(self, original: Registers, specialised: Registers) -> Bool {
  every register: Register {
    identical(
      original.get(register) else 0.0,
      @lookup(register) else (specialised.get(register) else 0.0),
    )
  }
}

// Whether a run's arrays are the known ones, wherever those are known.
pub spec fn has_tables(items: [List<F64>], arrays: [Source]) -> Bool {
  items.size == arrays.size and every at, source in arrays {
    if source is :table(known) { identical(items[at], known) }
  }
}

// What a run still has to do for an instruction.
pub spec type Remainder = nothing | run(Instruction) | fault(Instruction)

pub spec fn remainder_of(emitted: [Instruction], goes_on: Bool) -> Remainder {
  if emitted.is_empty() {
    :nothing
  } else if goes_on {
    :run(emitted[0])
  } else {
    :fault(emitted[0])
  }
}

// Whether this knowledge and the remainder, between them, have an instruction's effect.
pub spec fn Known.accounts_for(
  self,
  effect: meaning.Effect,
  remainder: Remainder,
  original: Registers,
  specialised: Registers,
  items: [List<F64>],
) -> Bool {
  match remainder {
    :nothing =>
      effect is :write(to, value) and @relates(original.with_entry(to, value), specialised)
    :fault(rest) => effect is :fault(_) and identical(effect_of(rest, specialised, items), effect)
    :run(rest) => identical(effect_of(rest, specialised, items), effect) and match effect {
      :write(to, value) =>
        @relates(original.with_entry(to, value), specialised.with_entry(to, value))
      :output(_) => @relates(original, specialised)
      :fault(_) => true
    }
  }
}
