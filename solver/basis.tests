import ./modular { Residue }

// Each of the three switches advances the only indicator by one step.
fn triplets() -> Matrix { Matrix.new(3, 1, List.filled(3, matrix.terms_of([1]))) }

fn move(spare: Size, presses: [(Size, Residue)]) -> Move {
  Move { spare, presses: presses.map(((index, amount)) => Term { index, amount }) }
}

test "sound moves pass the check" {
  expect are_sound(triplets(), [move(1, [(0, 2), (1, 1)]), move(2, [(0, 2), (2, 1)])])
}

test "the check catches each way for a move to be wrong" {
  good = move(1, [(0, 2), (1, 1)])
  expect not are_sound(triplets(), [good, move(2, [(0, 1), (2, 1)])])  // It doesn't cancel out.

  // It presses its spare twice.
  expect not are_sound(triplets(), [good, move(2, [(0, 1), (2, 2)])])
  expect not are_sound(triplets(), [good, move(2, [(1, 2), (2, 1)])])  // It presses another spare.
  expect not are_sound(triplets(), [good, good])
}
