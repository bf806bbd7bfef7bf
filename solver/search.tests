// Three steps of a dial of 12 can be traded for one press of the first switch, whose period is 4.
test "the search goes by a move's stride, and wraps each count at its period" {
  dial = Matrix.new(12, 1, [matrix.terms_of([3]), matrix.terms_of([1])])
  trade = Move { spare: 1, stride: 3, presses: matrix.terms_of([3, 3]) }
  found = cheapest(Plan.new(dial, [1, 1], [trade]), dial, [1, 1], [3, 11], 1000)
  expect found.is_finished and found.presses == [2, 2]
}
