import random
import ../tests/tangled

// Returns the Words for these registers, which are in order.
fn words_of(registers: [Register]) -> List<Word> {
  registers.chunks_by(register => register.number / 64).map(group => Word {
    index: group[0].number / 64,
    bits: group.sum(register => u64(1) << (register.number % 64)),
  })
}

fn listed(known: Known, wanted: [Word]) -> List<Fact> {
  var facts = List<Fact>()
  known.list_facts(wanted, edit facts)
  facts
}

// A block is made from its facts alone, in a Known that other blocks have used before.
test "a block starts with exactly the wanted values of the state that requested it" {
  var reused = Known.new(200)
  for seed in 0..500 {
    var rng = random.new(u64(seed)), known = Known.new(200), model = Map<Register, u64>()
    for _ in 0..rng.below(300) {
      (register, bits) = (Register { number: rng.below(200) }, tangled.number(edit rng).bits())
      if rng.below(3) == 0 {
        known.forget(register)
        model.swap_remove(register)
      } else {
        known.learn(register, bits)
        model[register] = bits
      }
    }

    odds = 1 + rng.below(60)
    wanted = List.filled_by(200, number => Register { number }).filter(_ => rng.below(odds) == 0)
    facts = listed(known, words_of(wanted))
    expect facts
      == wanted.filter_map(register => model.get(register).map(bits => Fact { register, bits }))

    reused.restart(words_of(wanted), facts)
    for register in wanted {
      expect reused.get(register).map(value => value.bits())
        == model.get(register).map(bits => bits)
    }
  }
}
