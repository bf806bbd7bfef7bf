// Why a recipe can be turned into presses. Each pivot is its switch's column plus a sum of earlier
// pivots, so the last pivot in a sum can be traded for presses of its switch.

part of elimination

// Each pivot's entry for this indicator.
spec fn pivot_row(pivots: [Pivot], indicator: Int) -> [Int] {
  pivots.map(pivot => amount_at([pivot.lead], indicator) + amount_at(pivot.tail, indicator))
}

// Whether a column plus the multiples of pivots in `recipe` equals `rest`.
spec fn is_recipe(
  column: [Term],
  recipe: [Term],
  rest: [Term],
  pivots: [Pivot],
  height: Int,
  modulus: Int,
) -> Bool {
  opaque
  every i in 0..height {
    vanishes(amount_at(column, i) + dot(recipe, pivot_row(pivots, i)) - amount_at(rest, i), modulus)
  }
}

spec fn Echelon.leaves(self, column: [Term], recipe: [Term], rest: [Term]) -> Bool {
  fits(recipe, @pivots.size, @modulus)
    and is_recipe(column, recipe, rest, @pivots, @pivot_at.size, @modulus)
}

// The same, while what's left is still a dense vector.
spec fn Echelon.leaves_totals(self, column: [Term], recipe: [Term], totals: [Int]) -> Bool {
  totals.size == @pivot_at.size and every i in 0..totals.size {
    vanishes(amount_at(column, i) + dot(recipe, pivot_row(@pivots, i)) - totals[i], @modulus)
  }
}

spec fn are_made_from(matrix: Matrix, pivots: [Pivot], spares: [Spare]) -> Bool {
  (every pivot in pivots {
    is_made_from(matrix, pivots, pivot.switch, pivot.recipe, [pivot.lead] + pivot.tail)
  }) and every spare in spares { is_made_from(matrix, pivots, spare.switch, spare.recipe, []) }
}

spec fn is_made_from(
  matrix: Matrix,
  pivots: [Pivot],
  switch: Size,
  recipe: [Term],
  rest: [Term],
) -> Bool {
  switch < matrix.columns.size
    and fits(recipe, pivots.size, matrix.modulus)
    and is_recipe(matrix.columns[switch], recipe, rest, pivots, matrix.height, matrix.modulus)
}

proof fn recipe_is_kept(
  matrix: Matrix,
  pivots: [Pivot],
  added: Pivot,
  switch: Size,
  recipe: [Term],
  rest: [Term],
) {
  require is_made_from(matrix, pivots, switch, recipe, rest)
  claim is_made_from(matrix, pivots + [added], switch, recipe, rest)

  prove every i in 0..matrix.height {
    dot(recipe, pivot_row(pivots + [added], i)) == dot(recipe, pivot_row(pivots, i))
  } by {
    same_dot(recipe, pivot_row(pivots + [added], i), pivot_row(pivots, i))
  }
}

proof fn recipes_are_kept(matrix: Matrix, pivots: [Pivot], spares: [Spare], added: Pivot) {
  require are_made_from(matrix, pivots, spares)
  require is_made_from(matrix, pivots, added.switch, added.recipe, [added.lead] + added.tail)
  claim are_made_from(matrix, pivots + [added], spares)

  prove every pivot in pivots + [added] {
    is_made_from(matrix, pivots + [added], pivot.switch, pivot.recipe, [pivot.lead] + pivot.tail)
  } by {
    recipe_is_kept(matrix, pivots, added, pivot.switch, pivot.recipe, [pivot.lead] + pivot.tail)
  }

  prove every spare in spares {
    is_made_from(matrix, pivots + [added], spare.switch, spare.recipe, [])
  } by {
    recipe_is_kept(matrix, pivots, added, spare.switch, spare.recipe, [])
  }
}

proof fn recipe_grows(
  echelon: Echelon,
  column: [Term],
  recipe: [Term],
  whole: [Int],
  others: [Int],
  after: [Int],
  first: Term,
  added: Term,
) {
  spec modulus = echelon.modulus

  require added.index < echelon.pivots.size

  spec pivot = echelon.pivots[added.index]

  require echelon.leaves_totals(column, recipe, whole), first.index == pivot.lead.index
  require is_added(others, whole, [first], 1, modulus),
    is_added(others, after, pivot.tail, added.amount, modulus)
  require vanishes(first.amount * pivot.minus_inverse - added.amount, modulus)

  claim echelon.leaves_totals(column, recipe + [added], after)

  prove every i in 0..whole.size {
    vanishes(
      whole[i] + added.amount * entry(pivot_row(echelon.pivots, i), added.index) - after[i],
      modulus,
    )
  }
}

// Whether some presses, and the sum of pivots in `totals`, together do what the recipe does.
spec fn Echelon.is_traded(self, recipe: [Term], presses: [Term], totals: [Int]) -> Bool {
  totals.size == @pivots.size and every i in 0..@matrix.height {
    vanishes(
      dot(presses, @matrix.row(i))
        + inner(totals, pivot_row(@pivots, i), totals.size)
        - dot(recipe, pivot_row(@pivots, i)),
      @modulus,
    )
  }
}

proof fn recipe_is_loaded(echelon: Echelon, recipe: [Term], zeros: [Int], totals: [Int]) {
  require is_added(zeros, totals, recipe, 1, echelon.modulus), every zero in zeros { zero == 0 }
  require zeros.size == echelon.pivots.size, fits(recipe, zeros.size, echelon.modulus)
  claim echelon.is_traded(recipe, [], totals)

  prove every i in 0..echelon.matrix.height {
    vanishes(
      inner(totals, pivot_row(echelon.pivots, i), totals.size)
        - dot(recipe, pivot_row(echelon.pivots, i)),
      echelon.modulus,
    )
  } by {
    inner_of_added(zeros, totals, recipe, 1, pivot_row(echelon.pivots, i), echelon.modulus)
    inner_of_zeros(zeros, pivot_row(echelon.pivots, i), zeros.size)
  }
}

proof fn last_is_traded(
  echelon: Echelon,
  recipe: [Term],
  presses: [Term],
  whole: [Int],
  others: [Int],
  after: [Int],
  last: Term,
) {
  spec modulus = echelon.modulus

  require last.index < echelon.pivots.size, echelon.is_traded(recipe, presses, whole)

  spec pivot = echelon.pivots[last.index]

  require is_added(others, whole, [last], 1, modulus),
    is_added(others, after, pivot.recipe, last.amount, modulus)

  claim echelon.is_traded(
    recipe,
    presses + [Term { index: pivot.switch, amount: last.amount }],
    after,
  )

  size = whole.size
  prove every i in 0..echelon.matrix.height {
    vanishes(
      last.amount * entry(echelon.matrix.row(i), pivot.switch)
        + inner(after, pivot_row(echelon.pivots, i), size)
        - inner(whole, pivot_row(echelon.pivots, i), size),
      modulus,
    )
  } by {
    row = pivot_row(echelon.pivots, i)
    rest = [pivot.lead] + pivot.tail
    prove entry(row, last.index) == amount_at(rest, i)
    prove vanishes(
      amount_at(echelon.matrix.columns[pivot.switch], i)
        + dot(pivot.recipe, row)
        - amount_at(rest, i),
      modulus,
    )
    inner_of_added(others, whole, [last], 1, row, modulus)
    inner_of_added(others, after, pivot.recipe, last.amount, row, modulus)
  }
}

proof fn all_is_traded(
  echelon: Echelon,
  column: [Term],
  recipe: [Term],
  presses: [Term],
  totals: [Int],
  zeros: [Int],
) {
  require echelon.leaves(column, recipe, []), echelon.is_traded(recipe, presses, totals)
  require is_added(zeros, totals, [], 1, echelon.modulus), every zero in zeros { zero == 0 }
  claim echelon.matrix.undoes(presses, column)

  prove every i in 0..echelon.matrix.height {
    vanishes(inner(totals, pivot_row(echelon.pivots, i), totals.size), echelon.modulus)
  } by {
    inner_of_added(zeros, totals, [], 1, pivot_row(echelon.pivots, i), echelon.modulus)
    inner_of_zeros(zeros, pivot_row(echelon.pivots, i), zeros.size)
  }
}

spec fn Echelon.lacks(self, switch: Size) -> Bool {
  (every pivot in @pivots { pivot.switch != switch })
    and every spare in @spares { spare.switch != switch }
}

// Whether no switch is among these twice.
spec fn are_apart(pivots: [Pivot], spares: [Spare]) -> Bool {
  pivots.all_distinct(pivot => pivot.switch)
    and spares.all_distinct(spare => spare.switch)
    and every pivot in pivots {
      every spare in spares { pivot.switch != spare.switch }
    }
}

// Whether each term really presses a different switch, and none of those is spare.
spec fn Echelon.are_pivot_presses(self, presses: [Term]) -> Bool {
  fits(presses, @matrix.columns.size, @modulus)
    and presses.all_distinct(term => term.index)
    and every term in presses {
      term.amount > 0 and every spare in @spares { spare.switch != term.index }
    }
}

spec fn Echelon.is_move_of(self, number: Int, move: Move) -> Bool {
  is_move(@matrix, move) and is_tidy(move) and every other, spare in @spares {
    touches(move, spare.switch) == (other == number)
      and (other != number or move.spare == spare.switch)
  }
}

proof fn move_is_made(echelon: Echelon, number: Int, undoing: [Term], move: Move) {
  require 0 <= number < echelon.spares.size, move.spare == echelon.spares[number].switch
  require move.presses == undoing + [Term { index: move.spare, amount: 1 }]
  require echelon.are_pivot_presses(undoing)
  require echelon.matrix.undoes(undoing, echelon.matrix.columns[move.spare])
  claim echelon.is_move_of(number, move)
}
