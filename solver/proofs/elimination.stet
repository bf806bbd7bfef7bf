// Why clearing a vector's first entries only adds a sum of pivots to it, which its recipe records.

part of elimination

spec fn row_of(pivots: [Pivot], number: Size?, modulus: Modulus) -> Row {
  if number is some(at) and at < pivots.size {
    Row { lead: pivots[at].lead, tail: pivots[at].tail }
  } else {
    Row { lead: modulus, tail: [] }
  }
}

spec fn span_of(pivots: [Pivot], pivot_at: [Size?], modulus: Modulus) -> Span {
  opaque

  claim result.modulus == modulus and result.rows.size == pivot_at.size
  claim every i, row in result.rows { row == row_of(pivots, pivot_at[i], modulus) }

  Span { modulus, rows: pivot_at.map(number => row_of(pivots, number, modulus)) }
}

spec fn Echelon.span(self) -> Span { span_of(@pivots, @pivot_at, @modulus) }

// Each pivot's entry for this indicator.
spec fn pivot_row(pivots: [Pivot], indicator: Int) -> [Int] {
  pivots.map(pivot => pivot.entry(indicator))
}

spec fn Pivot.entry(self, indicator: Int) -> Int {
  amount_at(@tail, indicator) + if indicator == @indicator { @lead } else { 0 }
}

// Whether a multiple of a column, plus the multiples of pivots in `recipe`, equals `rest`.
spec fn is_recipe(
  matrix: Matrix,
  pivots: [Pivot],
  column: [Term],
  times: Int,
  recipe: [Term],
  rest: [Term],
) -> Bool {
  opaque
  every i in 0..matrix.height {
    vanishes(
      times * amount_at(column, i) + dot(recipe, pivot_row(pivots, i)) - amount_at(rest, i),
      matrix.modulus,
    )
  }
}

spec fn is_reduced(matrix: Matrix, pivots: [Pivot], column: [Term], reduced: Reduced) -> Bool {
  fits(reduced.recipe, pivots.size, matrix.modulus)
    and is_recipe(matrix, pivots, column, reduced.times, reduced.recipe, reduced.rest)
}

// The same, while what's left is still a dense vector.
spec fn Echelon.leaves_totals(
  self,
  column: [Term],
  times: Int,
  recipe: [Term],
  totals: [Int],
) -> Bool {
  totals.size == @pivot_at.size and every i in 0..totals.size {
    vanishes(
      times * amount_at(column, i) + dot(recipe, pivot_row(@pivots, i)) - totals[i],
      @modulus,
    )
  }
}

// Whether a dense vector differs from a multiple of a column by a sum of pivots.
spec fn Span.is_left_of(self, column: [Term], times: Int, totals: [Int]) -> Bool {
  every weights: List<Residue> {
    if @ignores(weights, 0) {
      vanishes(times * dot(column, weights) - inner(totals, weights, totals.size), @modulus)
    }
  }
}

proof fn column_is_loaded(span: Span, column: [Term], times: Int, zeros: [Int], totals: [Int]) {
  require is_added(zeros, totals, column, times, span.modulus), every zero in zeros { zero == 0 }
  require every term in column { term.index < zeros.size }
  claim span.is_left_of(column, times, totals)

  prove every weights: List<Residue> {
    vanishes(times * dot(column, weights) - inner(totals, weights, totals.size), span.modulus)
  } by {
    inner_of_added(zeros, totals, column, times, weights, span.modulus)
    inner_of_zeros(zeros, weights, zeros.size)
  }
}

proof fn rest_is_unloaded(
  echelon: Echelon,
  column: [Term],
  times: Int,
  recipe: [Term],
  totals: [Int],
  zeros: [Int],
  rest: [Term],
) {
  require echelon.span().is_left_of(column, times, totals),
    echelon.leaves_totals(column, times, recipe, totals)
  require is_added(zeros, totals, rest, 1, echelon.modulus), every zero in zeros { zero == 0 }
  require every term in rest { term.index < zeros.size }
  claim echelon.span().leaves(column, times, rest)
  claim is_recipe(echelon.matrix, echelon.pivots, column, times, recipe, rest)

  column_is_loaded(echelon.span(), rest, 1, zeros, totals)
}

// Whether adding a multiple of its row takes an entry to 0, and turns `whole` into `after`.
spec fn Span.clears(
  self,
  first: Term,
  amount: Int,
  whole: [Int],
  others: [Int],
  after: [Int],
) -> Bool {
  first.index < @rows.size
    and whole.size == @rows.size
    and vanishes(first.amount + amount * @rows[first.index].lead, @modulus)
    and is_added(others, whole, [first], 1, @modulus)
    and is_added(others, after, @rows[first.index].tail, amount, @modulus)
}

proof fn first_is_cleared(
  span: Span,
  column: [Term],
  times: Int,
  whole: [Int],
  others: [Int],
  after: [Int],
  first: Term,
  amount: Int,
) {
  require span.is_triangular(),
    span.is_left_of(column, times, whole),
    span.clears(first, amount, whole, others, after)
  claim span.is_left_of(column, times, after)

  row = span.rows[first.index]
  prove every weights: List<Residue> {
    if span.ignores(weights, 0) {
      vanishes(inner(whole, weights, whole.size) - inner(after, weights, after.size), span.modulus)
    }
  } by {
    inner_of_added(others, whole, [first], 1, weights, span.modulus)
    inner_of_added(others, after, row.tail, amount, weights, span.modulus)
    prove vanishes(row.lead * weights[first.index] + dot(row.tail, weights), span.modulus)
  }
}

proof fn recipe_grows(
  echelon: Echelon,
  column: [Term],
  times: Int,
  recipe: [Term],
  whole: [Int],
  others: [Int],
  after: [Int],
  first: Term,
  added: Term,
) {
  require echelon.span().clears(first, added.amount, whole, others, after)
  require echelon.pivot_at[first.index] == added.index,
    echelon.leaves_totals(column, times, recipe, whole)
  claim echelon.leaves_totals(column, times, recipe + [added], after)

  prove every i in 0..whole.size {
    vanishes(
      whole[i] + added.amount * entry(pivot_row(echelon.pivots, i), added.index) - after[i],
      echelon.modulus,
    )
  }
}

// Whether the relation is true, and its switch has no pivot before its first.
spec fn is_relation(matrix: Matrix, pivots: [Pivot], relation: Relation) -> Bool {
  relation.switch < matrix.columns.size
    and relation.stride <= entry(matrix.periods, relation.switch)
    and vanishes(entry(matrix.periods, relation.switch), relation.stride)
    and relation.first_pivot <= pivots.size
    and (every number in 0..relation.first_pivot {
      pivots[number].source.switch != relation.switch
    })
    and fits(relation.recipe, relation.first_pivot, matrix.modulus)
    and is_recipe(
      matrix,
      pivots,
      matrix.columns[relation.switch],
      relation.stride,
      relation.recipe,
      [],
    )
}

// Whether the pivots from this relation's first up to `end` all come from its switch.
spec fn is_source_until(pivots: [Pivot], relation: Relation, end: Int) -> Bool {
  relation.first_pivot <= end <= pivots.size and every number in relation.first_pivot..end {
    pivots[number].source.switch == relation.switch
  }
}

spec fn is_made_as_told(matrix: Matrix, pivots: [Pivot], pivot: Pivot) -> Bool {
  opaque
  every i in 0..matrix.height {
    vanishes(
      pivot.times * entry(matrix.row(i), pivot.source.switch)
        + dot(pivot.recipe, pivot_row(pivots, i))
        - pivot.entry(i),
      matrix.modulus,
    )
  }
}

// Whether a pivot can have this number.
spec fn is_pivot(matrix: Matrix, pivots: [Pivot], number: Int, pivot: Pivot) -> Bool {
  is_relation(matrix, pivots, pivot.source)
    and is_source_until(pivots, pivot.source, number)
    and fits(pivot.recipe, number, matrix.modulus)
    and is_made_as_told(matrix, pivots, pivot)
}

spec fn are_pivots(matrix: Matrix, pivots: [Pivot]) -> Bool {
  every number, pivot in pivots { is_pivot(matrix, pivots, number, pivot) }
}

spec fn are_spares(matrix: Matrix, pivots: [Pivot], spares: [Relation]) -> Bool {
  every number, spare in spares {
    is_relation(matrix, pivots, spare)
      and spare.stride < entry(matrix.periods, spare.switch)
      and every earlier in 0..number {
        spares[earlier].switch != spare.switch and spares[earlier].first_pivot <= spare.first_pivot
      }
  }
}

spec fn Echelon.lacks(self, switch: Size) -> Bool {
  (every pivot in @pivots { pivot.source.switch != switch })
    and every spare in @spares { spare.switch != switch }
}

proof fn sums_are_kept(matrix: Matrix, before: [Pivot], after: [Pivot], recipe: [Term]) {
  require before.is_prefix_of(after), fits(recipe, before.size, matrix.modulus)
  claim every i in 0..matrix.height {
    dot(recipe, pivot_row(after, i)) == dot(recipe, pivot_row(before, i))
  }
}

proof fn reduced_is_kept(
  matrix: Matrix,
  before: [Pivot],
  after: [Pivot],
  column: [Term],
  reduced: Reduced,
) {
  require before.is_prefix_of(after), is_reduced(matrix, before, column, reduced)
  claim is_reduced(matrix, after, column, reduced)

  sums_are_kept(matrix, before, after, reduced.recipe)
}

proof fn relation_is_kept(matrix: Matrix, before: [Pivot], after: [Pivot], relation: Relation) {
  require before.is_prefix_of(after), is_relation(matrix, before, relation)
  claim is_relation(matrix, after, relation)

  sums_are_kept(matrix, before, after, relation.recipe)
}

proof fn pivot_is_kept(matrix: Matrix, before: [Pivot], after: [Pivot], number: Int, pivot: Pivot) {
  require before.is_prefix_of(after), is_pivot(matrix, before, number, pivot)
  claim is_pivot(matrix, after, number, pivot)

  sums_are_kept(matrix, before, after, pivot.recipe)
  relation_is_kept(matrix, before, after, pivot.source)
}

proof fn recipes_are_kept(matrix: Matrix, pivots: [Pivot], spares: [Relation], added: Pivot) {
  require are_pivots(matrix, pivots),
    are_spares(matrix, pivots, spares),
    is_pivot(matrix, pivots, pivots.size, added)

  spec after = pivots + [added]
  claim are_pivots(matrix, after) and are_spares(matrix, after, spares)

  prove every number, pivot in after { is_pivot(matrix, after, number, pivot) } by {
    pivot_is_kept(matrix, pivots, after, number, pivot)
  }

  prove every spare in spares { is_relation(matrix, after, spare) } by {
    relation_is_kept(matrix, pivots, after, spare)
  }
}

// The new pivot's recipe is the same mix of the leftover's and of the pivot that it replaces.
proof fn merger_is_made(
  echelon: Echelon,
  leftover: Reduced,
  scaled: [Term],
  amount: Residue,
  pivot: Pivot,
) {
  spec matrix = echelon.matrix
  spec modulus = echelon.modulus
  spec rest = leftover.rest

  require echelon.span().is_stuck(rest), pivot.indicator == rest[0].index
  require pivot.source.switch < matrix.columns.size

  spec row = echelon.span().rows[pivot.indicator]
  spec factor = modular.gcd(rest[0].amount, row.lead).factor
  spec other = cofactor(rest[0].amount, row.lead)
  spec column = matrix.columns[pivot.source.switch]

  require is_reduced(matrix, echelon.pivots, column, leftover)
  require is_merger(Row { lead: pivot.lead, tail: pivot.tail }, row, rest, matrix.height, modulus)
  require is_scaled(scaled, leftover.recipe, factor, modulus),
    vanishes(leftover.times * factor - pivot.times, modulus)
  require vanishes(other - amount, modulus)
  require pivot.recipe
    == if echelon.pivot_at[pivot.indicator] is some(index) {
      scaled + [Term { index, amount }]
    } else {
      scaled
    }

  claim is_made_as_told(matrix, echelon.pivots, pivot)

  quotients_are_coprime(rest[0].amount, row.lead)
  prove every i in 0..matrix.height {
    vanishes(
      pivot.times * entry(matrix.row(i), pivot.source.switch)
        + dot(pivot.recipe, pivot_row(echelon.pivots, i))
        - pivot.entry(i),
      modulus,
    )
  } by {
    entries = pivot_row(echelon.pivots, i)
    replaced = amount_at(row.tail, i) + if i == pivot.indicator { row.lead } else { 0 }
    dot_of_scaled(scaled, leftover.recipe, factor, entries, modulus)
    prove vanishes(
      leftover.times * amount_at(column, i) + dot(leftover.recipe, entries) - amount_at(rest, i),
      modulus,
    )
    prove vanishes(
      dot(scaled, entries) + other * replaced - dot(pivot.recipe, entries),
      modulus,
    ) by {
      if echelon.pivot_at[pivot.indicator] is some(index) {
        prove entry(entries, index) == replaced
        prove dot(pivot.recipe, entries) == dot(scaled, entries) + amount * replaced
      }
    }

    prove amount_at(rest, i)
      == amount_at(rest[1..], i) + if i == pivot.indicator { rest[0].amount } else { 0 }
    prove vanishes(factor * amount_at(rest, i) + other * replaced - pivot.entry(i), modulus)
  }
}

// What `find_stride` hands on to `add_pivots`.
spec fn Echelon.can_add(self, source: Relation, leftovers: [Reduced]) -> Bool {
  if not is_relation(@matrix, @pivots, source) { return false }
  column = @matrix.columns[source.switch]
  source.first_pivot == @pivots.size
    and @span().has(column, source.stride)
    and @span().is_chain(column, leftovers, source.stride)
    and every leftover in leftovers { is_reduced(@matrix, @pivots, column, leftover) }
}

spec fn Echelon.can_merge(self, source: Relation, leftover: Reduced) -> Bool {
  is_relation(@matrix, @pivots, source)
    and is_source_until(@pivots, source, @pivots.size)
    and is_reduced(@matrix, @pivots, @matrix.columns[source.switch], leftover)
    and @span().is_stuck(leftover.rest)
}

// Whether all that has changed is that there may be more pivots from this source.
spec fn Echelon.extends(self, before: Echelon, source: Relation) -> Bool {
  @matrix == before.matrix
    and @spares == before.spares
    and before.pivots.is_prefix_of(@pivots)
    and is_relation(@matrix, @pivots, source)
    and is_source_until(@pivots, source, @pivots.size)
    and @span().includes(before.span())
}
