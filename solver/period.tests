type Indicator = Int where 0 <= it < 3

test "the period is what pressing again and again shows" (effects: List<(Indicator, Residue)>) {
  modulus: Modulus = each(2, 4, 7, 12, 36)
  column = effects.map(((index, amount)) => Term { index, amount: amount % modulus })
  var readings = List.filled(3, Residue(0)), presses = 0
  while presses == 0 or readings != [0, 0, 0] {
    matrix.add_multiple(edit readings, column, 1, modulus)
    presses += 1
  }

  expect period_of(column, modulus) == if presses == 1 { modulus } else { presses }
}

expect period_of(matrix.terms_of([6, 4]), 12) == 6
expect period_of(matrix.terms_of([1, 2]) + matrix.terms_of([3]), 4) == 2
