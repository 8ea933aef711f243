import ../vm/bytecode { Register }

fn fact(number: Size, value: Int) -> Fact {
  Fact { register: Register { number }, bits: F64(value).bits() }
}

// The proofs only say that a version is never shared wrongly, and not that it's found again.
test "a key gets the same version each time, however much the memo has grown" {
  var memo = Memo.new(0), known = Known.new(2)
  live = [Word { index: 0, bits: 1 }]
  for round in 0..2 {
    for number in 0..3000 {
      // Register 0 is known for all but the first three keys. Register 1 isn't live.
      facts = [fact(0, number / 3), fact(1, round)]
      known.restart(live, if number < 3 { facts[1..] } else { facts })
      expect memo.request(number % 3, live, known, Passes.new()) == number
    }
  }

  expect memo.count() == 3000
}
