// What the specialiser knows about the registers at one point, and what it can work out from that.
//
// Specialised code doesn't write a value that's known, so that register may hold anything at run
// time. Each read of it is replaced by the value, and it's only written when it's forgotten.

import ../vm/bytecode { Branch, Exit, Expression, Fault, Instruction, Operand, Register, Source }
import ../vm/faithful { look_alike }
import ../vm/meaning { State, effect_of, has_tables, next_after }
import ../vm/usage { exit_reads, leads_to, reads, writes }
import ./words { Word, are_in_order, bit_of, has_register, word_of }

// A register is known if its bit in `flags` is set, and then `values` has its value's bits.
pub type Known { flags: List<u64>, values: List<u64> }

// It has bits and not a float, since 0 == -0 although they give different answers, and a NaN isn't
// equal to itself.
pub data Fact { register: Register, bits: u64 }

// Knows nothing yet of the registers below the limit.
pub fn Known.new(register_limit: Size) -> Known {
  claim every register: Register { result.bits_of(register) is none }

  Known {
    flags: List.filled(register_limit.ceil_div(64), u64(0)),
    values: List.filled(register_limit, u64(0)),
  }
}

// Makes these facts all that's known of the live registers. What's left of the others does no harm,
// since they're written before they're read.
pub inline fn Known.restart(edit self, live: [Word], facts: [Fact]) {
  claim if is_key(facts, live) { @has_key(facts, live) }

  for at, word in live {
    invariant every i in 0..at { @flags.get(live[i].index) == 0 }

    @flags[word.index] = 0
  }

  // The facts are in order, so each word of flags is made without reading it back.
  var index = 0, bits: u64 = 0
  for at, fact in facts {
    invariant if at == 0 {
      bits == 0
    } else {
      index == facts[at - 1].register.number / 64 and @flags.get(index) == bits
    }

    invariant if is_key(facts, live) { @has_key(facts[..at], live) }

    bits = bit_of(fact.register) | (if word_of(fact.register) == index { bits } else { 0 })
    index = word_of(fact.register)
    @flags[index] = bits
    @values[fact.register.number] = fact.bits
  }
}

// Appends what's known of these registers. It goes in their order, so that it doesn't matter in
// which order the values were learned.
pub inline fn Known.list_facts(self, wanted: [Word], edit facts: List<Fact>) {
  claim (old facts).is_prefix_of(facts)
  claim if are_in_order(wanted) {
    is_key(facts[old facts.size..], wanted) and @has_key(facts[old facts.size..], wanted)
  }

  spec start = facts.size
  for at, word in wanted {
    invariant if are_in_order(wanted) {
      @lists(facts[start..], wanted, if at == 0 { 0 } else { 64 * wanted[at - 1].index + 64 })
    }

    var left = word.bits & @flags[word.index]
    spec var done = 0
    while left != 0 {
      invariant 0 <= done <= 64
      invariant every k in 0..64 {
        has_bit(left, k) == (k >= done and has_bit(word.bits, k) and has_bit(@flags[word.index], k))
      }

      invariant if are_in_order(wanted) { @lists(facts[start..], wanted, 64 * word.index + done) }
      decreases left

      number = 64 * word.index + left.trailing_zeros()
      facts.push(Fact { register: Register { number }, bits: @values[number] })
      spec done = left.trailing_zeros() + 1
      left &= left - 1
    }
  }
}

spec fn Known.lists(self, facts: [Fact], wanted: [Word], limit: Int) -> Bool {
  is_key(facts, wanted)
    and (every fact in facts { fact.register.number < limit and @knows(fact) })
    and every register: Register {
      if register.number < limit
          and has_register(wanted, register)
          and @bits_of(register) is not none {
        mentions(facts, register)
      }
    }
}

// Returns the bits of those of these registers that are known.
pub inline fn Known.bits_in(self, word: Word) -> u64 { word.bits & @flags[word.index] }

pub inline fn Known.fact_of(self, register: Register) -> Fact? {
  claim if result is some(fact) { fact.register == register and @knows(fact) }

  if @flags[word_of(register)] & bit_of(register) == 0 { return none }
  Fact { register, bits: @values[register.number] }
}

inline fn Known.get(self, register: Register) -> F64? {
  claim identical(result, @lookup(register))

  if @flags[word_of(register)] & bit_of(register) == 0 { return none }
  F64.from_bits(@values[register.number])
}

inline fn Known.learn(edit self, register: Register, bits: u64) {
  claim every other: Register {
    identical(
      @lookup(other),
      if other == register { some(F64.from_bits(bits)) } else { (old self).lookup(other) },
    )
  }

  @flags[word_of(register)] |= bit_of(register)
  @values[register.number] = bits
}

pub inline fn Known.forget(edit self, register: Register) {
  claim every other: Register {
    @bits_of(other) == if other == register { none } else { (old self).bits_of(other) }
  }

  @flags[word_of(register)] &= ~bit_of(register)
}

// Returns the instruction that makes a register hold its known value at run time.
pub fn Fact.store(self) -> Instruction {
  claim identical(result, store_of(self))

  :assign(@register, :unary(:move, :constant(F64.from_bits(@bits))))
}

inline fn Known.value(self, operand: Operand) -> F64? {
  match operand {
    :constant(value) => value
    :register(register) => @get(register)
  }
}

inline fn Known.resolve(self, operand: Operand) -> Operand {
  match operand {
    :constant(value) => :constant(value)
    :register(register) => if @get(register) is some(value) {
      :constant(value)
    } else {
      :register(register)
    }
  }
}

// Does as much of an instruction as can be done now, and appends what a run still has to do to the
// code. Returns false if that's sure to fault. It's still left for the run, which may never reach
// it.
//
// There's no algebra here, since in floating point x * 0 needn't be 0, x + 0 needn't be x, and
// (x + a) + b needn't be x + (a + b).
pub inline fn Known.step(
  edit self,
  instruction: Instruction,
  arrays: [Source],
  edit code: List<Instruction>,
) -> Bool {
  claim (old code).is_prefix_of(code) and code.size <= old code.size + 1
  claim result or code.size > old code.size
  claim is_faithful_step(old self, instruction, arrays, self, code[old code.size..], result)

  folded = @fold(instruction, arrays) catch _ {
    @emit(instruction, edit code)
    proof left_step(self, instruction, arrays, self, code[code.size - 1], false)
    return false
  }

  if folded is none { @emit(instruction, edit code) }
  if instruction is :assign(to, _) {
    if folded is some(value) { @learn(to, value.bits()) } else { @forget(to) }
  }

  proof if folded is some(value) {
    folded_step(old self, instruction, arrays, self, value)
  } else {
    left_step(old self, instruction, arrays, self, code[code.size - 1], true)
  }

  true
}

// Returns the value that an instruction assigns, if all that it reads is known.
inline fn Known.fold(self, instruction: Instruction, arrays: [Source]) -> F64? fails Fault {
  claim if fails { @is_sure_to_fault(instruction, arrays) }
  claim if succeeds and result is some(value) { @is_sure_to_give(instruction, arrays, value) }

  match instruction {
    :assign(_, :binary(operation, x, y)) => operation.apply(try @value(x), try @value(y))
    :assign(_, :unary(operation, x)) => operation.apply(try @value(x))
    :assign(_, :load(array, index)) if arrays[array.number] is :table(items) =>
      bytecode.load(array, items, try @value(index))
    :assign(_, :size(array)) if arrays[array.number] is :table(items) => F64(items.size)
    else => none
  }
}

// Each case is built where it ends up, which is much faster than building it and then moving it.
inline fn Known.emit(self, instruction: Instruction, edit code: List<Instruction>) {
  claim code.size == old code.size + 1 and (old code).is_prefix_of(code)
  claim @is_resolved(instruction, code[code.size - 1])

  match instruction {
    :assign(to, :binary(operation, x, y)) =>
      code.push(:assign(to, :binary(operation, @resolve(x), @resolve(y))))
    :assign(to, :unary(operation, x)) => code.push(:assign(to, :unary(operation, @resolve(x))))
    :assign(to, :load(array, index)) => code.push(:assign(to, :load(array, @resolve(index))))
    :assign(_, :size(_)) => code.push(instruction)
    :output(x) => code.push(:output(@resolve(x)))
  }
}

// Puts the known values into an exit. A branch on known values becomes a jump.
pub inline fn Known.decide(self, exit: Exit) -> Exit {
  claim @is_faithful_exit(exit, result)

  match exit {
    :branch(branch) => match (@resolve(branch.left), @resolve(branch.right)) {
      (:constant(x), :constant(y)) =>
        :jump(if branch.comparison.holds(x, y) { branch.yes } else { branch.no })
      (left, right) => :branch(Branch { ..branch, left, right })
    }
    :trap(code, detail) => :trap(code, @resolve(detail))
    :jump(target) => :jump(target)
    :finish => :finish
  }
}

// The claims above are written in terms of these definitions.

// Unlike `get`, this has an answer for every register.
pub spec fn Known.lookup(self, register: Register) -> F64? {
  if @bits_of(register) is some(bits) { F64.from_bits(bits) } else { none }
}

pub spec fn Known.bits_of(self, register: Register) -> u64? {
  if @flags.get(register.number / 64) is some(word)
      and has_bit(word, register.number % 64)
      and @values.get(register.number) is some(bits) {
    bits
  } else {
    none
  }
}

pub spec fn Known.knows(self, fact: Fact) -> Bool { @bits_of(fact.register) == fact.bits }

pub spec fn store_of(fact: Fact) -> Instruction {
  :assign(fact.register, :unary(:move, :constant(F64.from_bits(fact.bits))))
}

pub spec fn mentions(facts: [Fact], register: Register) -> Bool {
  any fact in facts { fact.register == register }
}

// Whether the facts are about live registers alone, in order and once each.
pub spec fn is_key(facts: [Fact], live: [Word]) -> Bool {
  (every fact in facts { has_register(live, fact.register) }) and every j in 0..facts.size {
    every i in 0..j { facts[i].register.number < facts[j].register.number }
  }
}

// Whether each fact is known, bit for bit, and nothing else is known of the live registers.
pub spec fn Known.has_key(self, facts: [Fact], live: [Word]) -> Bool {
  (every fact in facts { @knows(fact) }) and every register: Register {
    if has_register(live, register) and @bits_of(register) is not none { mentions(facts, register) }
  }
}

// What a register holds as far as specialised code is concerned.
pub spec fn Known.value_in(self, special: State, register: Register) -> F64 {
  @lookup(register) else special.value(register)
}

// Whether a run of the original and a run of specialised code are in step on this register.
pub spec fn Known.agrees(self, original: State, special: State, register: Register) -> Bool {
  identical(original.value(register), @value_in(special, register))
}

// Whether both runs have the known arrays and have done the same so far.
pub spec fn are_running_alike(original: State, special: State, arrays: [Source]) -> Bool {
  original.is_running()
    and look_alike(original, special)
    and identical(original.arrays, special.arrays)
    and has_tables(original.arrays, arrays)
}

// Whether two runs that are in step on what an instruction reads go on to do the same, if the
// second runs the emitted code instead. Nothing is assumed of any other register.
pub spec fn is_faithful_step(
  before: Known,
  instruction: Instruction,
  arrays: [Source],
  after: Known,
  emitted: [Instruction],
  goes_on: Bool,
) -> Bool {
  opaque
  every original: State, special: State {
    if are_running_alike(original, special, arrays)
        and before.agrees_on_reads(original, special, instruction) {
      (a, b) = (original.after(instruction), special.after_all(emitted))
      look_alike(a, b)
        and (not a.is_running()
          or goes_on and every register: Register {
            if writes(instruction, register) or before.agrees(original, special, register) {
              after.agrees(a, b, register)
            }
          })
    }
  }
}

pub spec fn Known.agrees_on_reads(
  self,
  original: State,
  special: State,
  instruction: Instruction,
) -> Bool {
  every register: Register {
    not reads(instruction, register) or @agrees(original, special, register)
  }
}

// The same for an exit. The decided one reads only registers that aren't known.
pub spec fn Known.is_faithful_exit(self, exit: Exit, decided: Exit) -> Bool {
  (every register: Register {
    not exit_reads(decided, register) or @lookup(register) is none
  })
    and (every target: Size { not leads_to(decided, target) or leads_to(exit, target) })
    and every original: State, special: State {
      if every register: Register {
        not exit_reads(exit, register) or @agrees(original, special, register)
      } {
        identical(next_after(decided, special.registers), next_after(exit, original.registers))
      }
    }
}

spec fn Known.resolved(self, operand: Operand) -> Operand {
  if operand is :register(register) and @lookup(register) is some(value) {
    :constant(value)
  } else {
    operand
  }
}

spec fn Known.is_resolved(self, instruction: Instruction, emitted: Instruction) -> Bool {
  identical(emitted, match instruction {
    :assign(to, :binary(operation, x, y)) =>
      :assign(to, :binary(operation, @resolved(x), @resolved(y)))
    :assign(to, :unary(operation, x)) => :assign(to, :unary(operation, @resolved(x)))
    :assign(to, :load(array, index)) => :assign(to, :load(array, @resolved(index)))
    :assign(_, :size(_)) => instruction
    :output(x) => :output(@resolved(x))
  })
}

// Whether a run has the known arrays, and what's known of the registers that an instruction reads.
spec fn Known.is_true_of(self, state: State, instruction: Instruction, arrays: [Source]) -> Bool {
  has_tables(state.arrays, arrays) and every register: Register {
    not reads(instruction, register) or @agrees(state, state, register)
  }
}

spec fn Known.is_sure_to_fault(self, instruction: Instruction, arrays: [Source]) -> Bool {
  every state: State {
    if @is_true_of(state, instruction, arrays) {
      effect_of(instruction, state.registers, state.arrays) is :fault(_)
    }
  }
}

spec fn Known.is_sure_to_give(
  self,
  instruction: Instruction,
  arrays: [Source],
  value: F64,
) -> Bool {
  instruction is :assign(to, _) and every state: State {
    if @is_true_of(state, instruction, arrays) {
      identical(effect_of(instruction, state.registers, state.arrays), :write(to, value))
    }
  }
}

proof fn folded_step(
  before: Known,
  instruction: Instruction,
  arrays: [Source],
  after: Known,
  value: F64,
) {
  require before.is_sure_to_give(instruction, arrays, value)
  require every register: Register {
    identical(
      after.lookup(register),
      if writes(instruction, register) { some(value) } else { before.lookup(register) },
    )
  }

  claim is_faithful_step(before, instruction, arrays, after, [], true)
}

proof fn left_step(
  before: Known,
  instruction: Instruction,
  arrays: [Source],
  after: Known,
  emitted: Instruction,
  goes_on: Bool,
) {
  require before.is_resolved(instruction, emitted)
  require goes_on or before.is_sure_to_fault(instruction, arrays)
  require not goes_on or every register: Register {
    identical(
      after.lookup(register),
      if writes(instruction, register) { none } else { before.lookup(register) },
    )
  }

  claim is_faithful_step(before, instruction, arrays, after, [emitted], goes_on)

  prove every original: State, special: State {
    if are_running_alike(original, special, arrays)
        and before.agrees_on_reads(original, special, instruction) {
      before.is_true_of(original, instruction, arrays)
        and identical(special.after_all([emitted]), special.after(emitted))
        and identical(
          effect_of(emitted, special.registers, special.arrays),
          effect_of(instruction, original.registers, original.arrays),
        )
    }
  }
}
