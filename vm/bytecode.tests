test "dividing by either zero is a fault, but overflowing isn't" {
  expect Binary.divide.apply(1.0, each(0.0, -0.0)) fails :division_by_zero
  expect Binary.divide.apply(1e300, 1e-300) == F64.infinity()
}

test "only a number below zero has no square root" {
  expect Unary.sqrt.apply(-1e-300) fails :negative_root
  expect Unary.sqrt.apply(-0.0).bits() == (-0.0).bits()
  expect Unary.sqrt.apply(F64.nan()).is_nan()
}

test "only not_equal holds of a NaN" {
  expect Comparison.all.filter(comparison => comparison.holds(F64.nan(), 1.0)) == [:not_equal]
}

test "an index is a whole number inside the array" {
  array = ArrayId { number: 3 }
  expect load(array, [5.0, 6.0], 1.0) == 6.0 and load(array, [5.0, 6.0], -0.0) == 5.0

  index = each(-1.0, -0.5, 0.5, 2.0, 1e300, F64.infinity(), F64.nan())
  expect load(array, [5.0, 6.0], index) fails :bad_index(ArrayId { number: 3 }, _)
}

test "code can't name a block or an array that doesn't exist" {
  expect not is_well_formed(0, [])
  expect is_well_formed(0, [Block { instructions: [], exit: :jump(0) }])
  expect not is_well_formed(0, [Block { instructions: [], exit: :jump(1) }])

  measure = Instruction.assign(Register { number: 0 }, :size(ArrayId { number: 1 }))
  expect is_well_formed(2, [Block { instructions: [measure], exit: :finish }])
  expect not is_well_formed(1, [Block { instructions: [measure], exit: :finish }])
}
