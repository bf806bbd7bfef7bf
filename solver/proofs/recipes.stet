// Why a recipe can be turned into presses. Each pivot is a multiple of its switch's column plus a
// sum of earlier pivots, so the last pivot in a sum can be traded for presses of its switch.

part of elimination

// Whether the sum of pivots in `before` does the same as some presses and the sum in `after`.
spec fn Echelon.trades(self, before: [Int], presses: [Term], after: [Int]) -> Bool {
  opaque
  every i in 0..@matrix.height {
    vanishes(
      dot(presses, @matrix.row(i))
        + inner(after, pivot_row(@pivots, i), @pivots.size)
        - inner(before, pivot_row(@pivots, i), @pivots.size),
      @modulus,
    )
  }
}

proof fn trades_add_up(
  echelon: Echelon,
  first: [Int],
  presses: [Term],
  middle: [Int],
  pressed: Term,
  last: [Int],
) {
  require echelon.trades(first, presses, middle), echelon.trades(middle, [pressed], last)
  claim echelon.trades(first, if pressed.amount > 0 { presses + [pressed] } else { presses }, last)
}

proof fn counts_add_up(
  echelon: Echelon,
  first: [Int],
  middle: [Int],
  last: [Int],
  index: Size,
  a: Residue,
  b: Residue,
) {
  require echelon.trades(first, [Term { index, amount: a }], middle)
  require echelon.trades(middle, [Term { index, amount: b }], last)
  claim echelon.trades(first, [Term { index, amount: (a + b) % echelon.modulus }], last)
}

// Whether this is a multiple of a pivot, and the rest of the sum comes before it.
spec fn Echelon.can_trade(self, term: Term, sum: Accumulator) -> Bool {
  term.index < @pivots.size
    and term.amount < @modulus
    and sum.modulus == @modulus
    and sum.totals.size == @pivots.size
    and sum.is_clear_from(term.index)
}

// Whether `trade_pivot` could have turned one sum into the other, and returned this count.
spec fn Echelon.expands(self, term: Term, count: Int, before: [Int], after: [Int]) -> Bool {
  term.index < @pivots.size
    and before.size == @pivots.size
    and is_added(before, after, @pivots[term.index].recipe, term.amount, @modulus)
    and vanishes(term.amount * @pivots[term.index].times - count, @modulus)
}

proof fn pivot_is_traded(
  echelon: Echelon,
  whole: [Int],
  others: [Int],
  after: [Int],
  term: Term,
  count: Residue,
) {
  require is_added(others, whole, [term], 1, echelon.modulus),
    echelon.expands(term, count, others, after)

  spec pivot = echelon.pivots[term.index]
  claim echelon.trades(whole, [Term { index: pivot.source.switch, amount: count }], after)

  (size, modulus) = (echelon.pivots.size, echelon.modulus)
  prove is_pivot(echelon.matrix, echelon.pivots, term.index, pivot)
  prove every i in 0..echelon.matrix.height {
    vanishes(
      count * entry(echelon.matrix.row(i), pivot.source.switch)
        + inner(after, pivot_row(echelon.pivots, i), size)
        - inner(whole, pivot_row(echelon.pivots, i), size),
      modulus,
    )
  } by {
    row = pivot_row(echelon.pivots, i)
    prove dot([term], row) == term.amount * pivot.entry(i)
    prove vanishes(
      pivot.times * entry(echelon.matrix.row(i), pivot.source.switch)
        + dot(pivot.recipe, row)
        - pivot.entry(i),
      modulus,
    )
    inner_of_added(others, whole, [term], 1, row, modulus)
    inner_of_added(others, after, pivot.recipe, term.amount, row, modulus)
  }
}

// Whole strides can be traded back for earlier pivots.
proof fn strides_are_carried(
  echelon: Echelon,
  source: Relation,
  count: Residue,
  whole: [Int],
  before: [Int],
  after: [Int],
) {
  spec (size, modulus) = (echelon.pivots.size, echelon.modulus)

  require is_relation(echelon.matrix, echelon.pivots, source), before.size == size
  require echelon.trades(whole, [Term { index: source.switch, amount: count }], before)
  require is_added(before, after, source.recipe, modulus - count / source.stride, modulus)

  claim echelon.trades(whole, [Term { index: source.switch, amount: count % source.stride }], after)

  prove every i in 0..echelon.matrix.height {
    vanishes(
      count % source.stride * entry(echelon.matrix.row(i), source.switch)
        + inner(after, pivot_row(echelon.pivots, i), size)
        - inner(whole, pivot_row(echelon.pivots, i), size),
      modulus,
    )
  } by {
    (row, own) = (pivot_row(echelon.pivots, i), entry(echelon.matrix.row(i), source.switch))
    prove vanishes(source.stride * own + dot(source.recipe, row), modulus)
    prove vanishes(count * own + inner(before, row, size) - inner(whole, row, size), modulus)
    inner_of_added(before, after, source.recipe, modulus - count / source.stride, row, modulus)
  }
}

// Whether some presses do the same as a sum of pivots.
spec fn Echelon.match_recipe(self, presses: [Term], recipe: [Term]) -> Bool {
  every i in 0..@matrix.height {
    vanishes(dot(presses, @matrix.row(i)) - dot(recipe, pivot_row(@pivots, i)), @modulus)
  }
}

proof fn all_is_traded(
  echelon: Echelon,
  recipe: [Term],
  presses: [Term],
  zeros: [Int],
  first: [Int],
  last: [Int],
) {
  require zeros.size == echelon.pivots.size, every zero in zeros { zero == 0 }
  require fits(recipe, zeros.size, echelon.modulus),
    is_added(zeros, first, recipe, 1, echelon.modulus)
  require echelon.trades(first, presses, last), is_added(zeros, last, [], 1, echelon.modulus)
  claim echelon.match_recipe(presses, recipe)

  prove every i in 0..echelon.matrix.height {
    vanishes(
      dot(presses, echelon.matrix.row(i)) - dot(recipe, pivot_row(echelon.pivots, i)),
      echelon.modulus,
    )
  } by {
    row = pivot_row(echelon.pivots, i)
    inner_of_added(zeros, first, recipe, 1, row, echelon.modulus)
    inner_of_added(zeros, last, [], 1, row, echelon.modulus)
    prove vanishes(
      dot(presses, echelon.matrix.row(i))
        + inner(last, row, zeros.size)
        - inner(first, row, zeros.size),
      echelon.modulus,
    )
  }
}

// Whether each term really presses a different switch, which has a pivot before `end`.
spec fn Echelon.are_pivot_presses(self, presses: [Term], end: Int) -> Bool {
  end <= @pivots.size
    and @matrix.allows_terms(presses)
    and presses.all_distinct(term => term.index)
    and every term in presses {
      term.amount > 0 and any number in 0..end { @pivots[number].source.switch == term.index }
    }
}

spec fn Echelon.is_move_of(self, number: Int, move: Move) -> Bool {
  0 <= number < @spares.size
    and move.spare == @spares[number].switch
    and move.stride == @spares[number].stride
    and is_move(@matrix, move)
    and is_tidy(move)
    and every later in number + 1..@spares.size { not touches(move, @spares[later].switch) }
}

proof fn move_is_made(echelon: Echelon, number: Int, undoing: [Term], own: Term, move: Move) {
  require 0 <= number < echelon.spares.size

  spec spare = echelon.spares[number]

  require move.spare == spare.switch, move.stride == spare.stride, move.presses == undoing + [own]
  require own.index == spare.switch, own.amount == spare.stride
  require echelon.are_pivot_presses(undoing, spare.first_pivot),
    echelon.match_recipe(undoing, spare.recipe)

  claim echelon.is_move_of(number, move)

  prove is_relation(echelon.matrix, echelon.pivots, spare)
  prove every later in number..echelon.spares.size {
    every term in undoing { term.index != echelon.spares[later].switch }
  } by {
    prove spare.first_pivot <= echelon.spares[later].first_pivot
  }

  prove every i in 0..echelon.matrix.height {
    vanishes(dot(move.presses, echelon.matrix.row(i)), echelon.modulus)
  } by {
    prove vanishes(
      spare.stride * amount_at(echelon.matrix.columns[spare.switch], i)
        + dot(spare.recipe, pivot_row(echelon.pivots, i)),
      echelon.modulus,
    )
  }
}

proof fn moves_are_basis(echelon: Echelon, moves: [Move]) {
  require echelon.is_complete(), moves.size == echelon.spares.size
  require every number, move in moves { echelon.is_move_of(moves.size - 1 - number, move) }
  claim is_basis(echelon.matrix, moves)

  (matrix, spares) = (echelon.matrix, echelon.spares)
  prove every a: List<Int> {
    every b: List<Int> {
      if matrix.are_alike(a, b) and agree_on(a, b, moves.map(move => move.spare)) { a == b }
    }
  }

  prove every a: List<Int> {
    every b: List<Int> {
      every number, move in moves {
        if matrix.are_alike(a, b) and basis.agree_before(a, b, moves, number) {
          vanishes(entry(a, move.spare) - entry(b, move.spare), move.stride)
        }
      }
    }
  } by {
    prove agree_from(a, b, spares, moves.size - number) and part_by_strides(a, b, spares)
  }
}
