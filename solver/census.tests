// Two single steps of a dial of 4 undo a double one.
test "a switch is needed if no move can take its count to 0" {
  dial = Matrix.new(4, 1, [matrix.terms_of([2]), matrix.terms_of([1])])
  plan = Plan.new(dial, [1, 1], [Move { spare: 1, stride: 2, presses: matrix.terms_of([1, 2]) }])
  expect solution_count(dial, plan).to_u64() == 2
  expect needed_switches(dial, plan, [1, 1]) == [1]
  expect needed_switches(dial, plan, [1, 2]) == []
}

test "a product is the same by halves as one factor at a time" (factors: List<Divisor>) {
  var expected = big.Nat.from_u64(1)
  for factor in factors { expected = expected.mul(big.Nat.from_u64(u64(factor))) }
  expect product(factors) == expected
}

expect product([2, 2, 2, 3, 3, 3]).to_u64() == 216
