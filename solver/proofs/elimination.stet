// Why the spare switches decide all the others. When a switch becomes a pivot, there's a weighted
// sum of the indicators that it changes and no earlier switch does. So two solutions that agree on
// the later switches have to agree on that one too.

part of elimination

spec fn is_pivot(pivot: Pivot, height: Int, modulus: Int) -> Bool {
  pivot.lead.index < height
    and vanishes(pivot.lead.amount * pivot.minus_inverse + 1, modulus)
    and fits(pivot.tail, height, modulus)
    and every term in pivot.tail { pivot.lead.index < term.index < height }
}

// Whether a vector is empty, or could become a pivot.
spec fn Echelon.is_rest(self, rest: [Term]) -> Bool {
  if rest.size == 0 { return true }
  lead = rest[0]
  0 < lead.amount < @modulus
    and lead.index < @pivot_at.size
    and @pivot_at[lead.index] is none
    and fits(rest, @pivot_at.size, @modulus)
    and every term in rest[1..] { lead.index < term.index < @pivot_at.size }
}

spec fn Echelon.extends(self, before: Echelon, rest: [Term]) -> Bool {
  @modulus == before.modulus
    and @pivot_at.size == before.pivot_at.size
    and @spares == before.spares
    and @pivots.size == before.pivots.size + 1
    and @pivots[..before.pivots.size] == before.pivots
    and [@pivots[before.pivots.size].lead] + @pivots[before.pivots.size].tail == rest
}

spec fn pivot_sum(pivot: Pivot, weights: [Int]) -> Int {
  pivot.lead.amount * entry(weights, pivot.lead.index) + dot(pivot.tail, weights)
}

// Whether every pivot's weighted sum is 0.
spec fn ignores(weights: [Int], pivots: [Pivot], modulus: Int) -> Bool {
  every pivot in pivots { vanishes(pivot_sum(pivot, weights), modulus) }
}

spec fn differ_by_pivots(a: [Term], b: [Term], pivots: [Pivot], modulus: Int) -> Bool {
  every weights: List<Int> {
    if ignores(weights, pivots, modulus) { vanishes(dot(a, weights) - dot(b, weights), modulus) }
  }
}

// Whether a dense vector differs from a column by a sum of pivots.
spec fn Echelon.is_left_of(self, column: [Term], totals: [Int]) -> Bool {
  every weights: List<Int> {
    if ignores(weights, @pivots, @modulus) {
      vanishes(dot(column, weights) - inner(totals, weights, totals.size), @modulus)
    }
  }
}

proof fn column_is_loaded(echelon: Echelon, column: [Term], zeros: [Int], totals: [Int]) {
  require is_added(zeros, totals, column, 1, echelon.modulus), every zero in zeros { zero == 0 }
  require every term in column { term.index < zeros.size }
  claim echelon.is_left_of(column, totals)

  prove every weights: List<Int> {
    vanishes(dot(column, weights) - inner(totals, weights, totals.size), echelon.modulus)
  } by {
    inner_of_added(zeros, totals, column, 1, weights, echelon.modulus)
    inner_of_zeros(zeros, weights, zeros.size)
  }
}

proof fn rest_is_unloaded(
  echelon: Echelon,
  column: [Term],
  totals: [Int],
  zeros: [Int],
  rest: [Term],
) {
  require echelon.is_left_of(column, totals), is_added(zeros, totals, rest, 1, echelon.modulus)
  require every zero in zeros { zero == 0 }
  require every term in rest { term.index < zeros.size }
  claim differ_by_pivots(column, rest, echelon.pivots, echelon.modulus)

  prove every weights: List<Int> {
    vanishes(dot(rest, weights) - inner(totals, weights, totals.size), echelon.modulus)
  } by {
    inner_of_added(zeros, totals, rest, 1, weights, echelon.modulus)
    inner_of_zeros(zeros, weights, zeros.size)
  }
}

proof fn first_is_cleared(
  echelon: Echelon,
  column: [Term],
  whole: [Int],
  others: [Int],
  after: [Int],
  first: Term,
  number: Size,
  times: Int,
) {
  spec modulus = echelon.modulus

  require number < echelon.pivots.size, whole.size == echelon.pivot_at.size

  spec pivot = echelon.pivots[number]

  require echelon.is_left_of(column, whole), first.index == pivot.lead.index
  require is_added(others, whole, [first], 1, modulus),
    is_added(others, after, pivot.tail, times, modulus)
  require vanishes(first.amount * pivot.minus_inverse - times, modulus)

  claim echelon.is_left_of(column, after)

  lead_is_cleared(pivot.lead.amount, pivot.minus_inverse, first.amount, times, modulus)
  prove every weights: List<Int> {
    if ignores(weights, echelon.pivots, modulus) {
      vanishes(inner(whole, weights, whole.size) - inner(after, weights, after.size), modulus)
    }
  } by {
    inner_of_added(others, whole, [first], 1, weights, modulus)
    inner_of_added(others, after, pivot.tail, times, weights, modulus)
    modular.combination_vanishes(
      times * pivot_sum(pivot, weights),
      0,
      times,
      pivot_sum(pivot, weights),
      modulus,
    )
  }
}

// Whether these switches' columns are all sums of pivots.
spec fn covers(matrix: Matrix, pivots: [Pivot], switches: [Size]) -> Bool {
  every switch in switches {
    switch < matrix.columns.size
      and differ_by_pivots(matrix.columns[switch], [], pivots, matrix.modulus)
  }
}

// Whether two solutions are the same if they agree on the spares and on the switches to come.
spec fn decide(matrix: Matrix, spares: [Size], done: [Size]) -> Bool {
  every a: List<Int> {
    every b: List<Int> {
      if matrix.are_alike(a, b) and agree_on(a, b, spares) and agree_outside(a, b, done) { a == b }
    }
  }
}

spec fn agree_outside(a: [Int], b: [Int], switches: [Size]) -> Bool {
  every i in 0..a.size {
    entry(a, i) == entry(b, i) or any switch in switches { switch == i }
  }
}

// The weights that `weights_ending_at` has worked out when it has come down to `from`.
spec fn separator(echelon: Echelon, last: Int, from: Int) -> [Int] {
  require 0 <= from <= last < echelon.pivot_at.size
  decreases last - from
  claim result.size == echelon.pivot_at.size and are_below(result, echelon.modulus)

  if from == last {
    return range_list(0, echelon.pivot_at.size).map(i => if i == last { 1 } else { 0 })
  }

  later = separator(echelon, last, from + 1)
  number = echelon.pivot_at[from] else return later
  pivot = echelon.pivots[number]
  later.with_item_at(
    from,
    modular.wrapped(dot(pivot.tail, later) * pivot.minus_inverse, echelon.modulus),
  )
}

proof fn separator_separates(echelon: Echelon, last: Int, from: Int) {
  require 0 <= from <= last < echelon.pivot_at.size, echelon.pivot_at[last] is none
  decreases last - from

  spec weights = separator(echelon, last, from)
  claim weights[last] == 1 and every i in last + 1..weights.size { weights[i] == 0 }
  claim every pivot in echelon.pivots {
    if pivot.lead.index >= from { vanishes(pivot_sum(pivot, weights), echelon.modulus) }
  }

  if from < last {
    later = separator(echelon, last, from + 1)
    separator_separates(echelon, last, from + 1)
    prove every pivot in echelon.pivots {
      if pivot.lead.index >= from { vanishes(pivot_sum(pivot, weights), echelon.modulus) }
    } by {
      same_dot(pivot.tail, weights, later)
    }
  }
}

// Some weighted sum is 0 for every pivot, and not for what's left of a column.
proof fn rest_is_separated(echelon: Echelon, rest: [Term]) {
  require rest.size > 0, echelon.is_rest(rest)

  spec weights = separator(echelon, rest[0].index, 0)
  claim ignores(weights, echelon.pivots, echelon.modulus) and dot(rest, weights) == rest[0].amount

  separator_separates(echelon, rest[0].index, 0)
}

proof fn same_dot(terms: [Term], a: [Int], b: [Int]) {
  require every term in terms { entry(a, term.index) == entry(b, term.index) }
  claim dot(terms, a) == dot(terms, b)
}

proof fn lead_is_cleared(lead: Int, minus_inverse: Int, value: Int, times: Int, modulus: Int) {
  require vanishes(lead * minus_inverse + 1, modulus),
    vanishes(value * minus_inverse - times, modulus)
  claim vanishes(lead * times + value, modulus)
}

proof fn spare_is_added(
  matrix: Matrix,
  before: Echelon,
  after: Echelon,
  done: [Size],
  switch: Size,
) {
  require after.spare_switches() == before.spare_switches() + [switch]
  require decide(matrix, before.spare_switches(), done)
  claim decide(matrix, after.spare_switches(), done + [switch])
}

proof fn pivot_is_added(
  matrix: Matrix,
  before: Echelon,
  after: Echelon,
  done: [Size],
  switch: Size,
  rest: [Term],
) {
  require matrix.is_valid(), before.modulus == matrix.modulus, before.pivot_at.size == matrix.height
  require switch < matrix.columns.size,
    rest.size > 0,
    before.is_rest(rest),
    after.extends(before, rest)
  require differ_by_pivots(matrix.columns[switch], rest, before.pivots, matrix.modulus)
  require covers(matrix, before.pivots, done), decide(matrix, before.spare_switches(), done)
  claim covers(matrix, after.pivots, done + [switch])
  claim decide(matrix, after.spare_switches(), done + [switch])

  modulus = matrix.modulus
  added = after.pivots[before.pivots.size]
  prove every weights: List<Int> {
    if ignores(weights, after.pivots, modulus) {
      ignores(weights, before.pivots, modulus) and vanishes(dot(rest, weights), modulus)
    }
  } by {
    prove dot(rest, weights) == pivot_sum(added, weights)
  }

  weights = separator(before, added.lead.index, 0)
  rest_is_separated(before, rest)
  gain = dot(matrix.columns[switch], weights)
  prove vanishes(gain - added.lead.amount, modulus)
  prove every earlier in done { vanishes(dot(matrix.columns[earlier], weights), modulus) }
  prove every a: List<Int> {
    every b: List<Int> {
      if matrix.are_alike(a, b) and agree_outside(a, b, done + [switch]) {
        agree_outside(a, b, done)
      }
    }
  } by {
    lone_difference_vanishes(matrix, a, b, weights, switch)
    factor_cancels(a[switch] - b[switch], gain, added.lead.amount, added.minus_inverse, modulus)
  }
}

proof fn factor_cancels(value: Int, gain: Int, lead: Int, minus_inverse: Int, modulus: Int) {
  require vanishes(value * gain, modulus), vanishes(gain - lead, modulus)
  require vanishes(lead * minus_inverse + 1, modulus)
  claim vanishes(value, modulus)
}
