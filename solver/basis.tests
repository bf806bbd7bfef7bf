import ./modular { Divisor, Residue }

// Each of the three switches advances the only indicator by one step.
fn triplets() -> Matrix { Matrix.new(3, 1, List.filled(3, matrix.terms_of([1]))) }

fn move(spare: Size, presses: [(Size, Residue)], stride: Divisor = 1) -> Move {
  Move { spare, stride, presses: presses.map(((index, amount)) => Term { index, amount }) }
}

test "sound moves pass the check" {
  expect are_sound(triplets(), [move(1, [(0, 2), (1, 1)]), move(2, [(0, 2), (2, 1)])])
}

test "the check catches each way for a move to be wrong" {
  good = move(1, [(0, 2), (1, 1)])
  expect not are_sound(triplets(), [good, move(2, [(0, 1), (2, 1)])])  // It doesn't cancel out.

  // It presses its spare twice.
  expect not are_sound(triplets(), [good, move(2, [(0, 1), (2, 2)])])
  expect not are_sound(triplets(), [good, move(2, [(1, 2), (2, 1)])])  // It presses another spare.
  expect not are_sound(triplets(), [good, good])
}

test "a move may press the spare of a later one, but no switch as often as its period" {
  dial = Matrix.new(4, 1, [matrix.terms_of([2]), matrix.terms_of([1]), matrix.terms_of([1])])
  (single, double) = (move(2, [(1, 3), (2, 1)]), move(1, [(0, 1), (1, 2)], stride: 2))
  expect are_sound(dial, [single, double])
  expect not are_sound(dial, [double, single])
  expect not are_sound(dial, [move(1, [(0, 3), (1, 2)], stride: 2)])
}

test "a stride has to divide its switch's period" {
  expect not are_sound(triplets(), [move(1, [(0, 1), (1, 2)], stride: 2)])
}
