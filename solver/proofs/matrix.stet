part of matrix

// A sparse vector's weighted sum, over just its first `size` entries.
spec fn partial_dot(terms: [Term], weights: [Int], size: Int) -> Int {
  terms.sum(term => if term.index < size { term.amount * entry(weights, term.index) } else { 0 })
}

proof fn partial_dot_grows(terms: [Term], weights: [Int], size: Int) {
  claim partial_dot(terms, weights, size + 1)
    == partial_dot(terms, weights, size) + amount_at(terms, size) * entry(weights, size)

  if terms.size > 0 { partial_dot_grows(terms[..terms.size - 1], weights, size) }
}

proof fn partial_inner_of_added(
  before: [Int],
  after: [Int],
  terms: [Term],
  times: Int,
  weights: [Int],
  size: Int,
  modulus: Int,
) {
  require is_added(before, after, terms, times, modulus), 0 <= size <= before.size, modulus > 1
  claim vanishes(
    inner(before, weights, size)
      + times * partial_dot(terms, weights, size)
      - inner(after, weights, size),
    modulus,
  )

  if size > 0 {
    last = size - 1
    partial_inner_of_added(before, after, terms, times, weights, last, modulus)
    partial_dot_grows(terms, weights, last)
    modular.combination_vanishes(
      inner(before, weights, size)
        + times * partial_dot(terms, weights, size)
        - inner(after, weights, size),
      inner(before, weights, last)
        + times * partial_dot(terms, weights, last)
        - inner(after, weights, last),
      entry(weights, last),
      before[last] + times * amount_at(terms, last) - after[last],
      modulus,
    )
  }
}

// Adding a sparse vector to a dense one adds their weighted sums.
pub proof fn inner_of_added(
  before: [Int],
  after: [Int],
  terms: [Term],
  times: Int,
  weights: [Int],
  modulus: Int,
) {
  require is_added(before, after, terms, times, modulus), modulus > 1
  require every term in terms { term.index < before.size }
  claim vanishes(
    inner(before, weights, before.size)
      + times * dot(terms, weights)
      - inner(after, weights, before.size),
    modulus,
  )

  partial_inner_of_added(before, after, terms, times, weights, before.size, modulus)
}

pub proof fn inner_of_zeros(zeros: [Int], weights: [Int], size: Int) {
  require every zero in zeros { zero == 0 }
  claim inner(zeros, weights, size) == 0
}

// How much one press of each switch adds to a weighted sum of the indicators.
pub spec fn Matrix.gains(self, weights: [Int]) -> [Int] {
  @columns.map(column => dot(column, weights))
}

// The weighted sum of how far the first `switches` advance the first `indicators`.
spec fn Matrix.weighted_effect(
  self,
  presses: [Int],
  weights: [Int],
  switches: Int,
  indicators: Int,
) -> Int {
  if indicators <= 0 { return 0 }
  @weighted_effect(presses, weights, switches, indicators - 1)
    + inner(presses, @row(indicators - 1), switches) * entry(weights, indicators - 1)
}

proof fn weighted_effect_grows(
  matrix: Matrix,
  presses: [Int],
  weights: [Int],
  switch: Int,
  indicators: Int,
) {
  require 0 <= switch < matrix.columns.size, indicators >= 0
  claim matrix.weighted_effect(presses, weights, switch + 1, indicators)
    == matrix.weighted_effect(presses, weights, switch, indicators)
      + entry(presses, switch) * partial_dot(matrix.columns[switch], weights, indicators)

  if indicators > 0 {
    weighted_effect_grows(matrix, presses, weights, switch, indicators - 1)
    partial_dot_grows(matrix.columns[switch], weights, indicators - 1)
  }
}

// The effect on a weighted sum can be added up by indicators, or by switches.
proof fn weighted_effect_by_switches(
  matrix: Matrix,
  presses: [Int],
  weights: [Int],
  switches: Int,
) {
  require matrix.is_valid(), 0 <= switches <= matrix.columns.size
  claim matrix.weighted_effect(presses, weights, switches, matrix.height)
    == inner(presses, matrix.gains(weights), switches)

  if switches > 0 {
    weighted_effect_by_switches(matrix, presses, weights, switches - 1)
    weighted_effect_grows(matrix, presses, weights, switches - 1, matrix.height)
  }
}

proof fn weighted_sum_after(
  matrix: Matrix,
  start: [Int],
  presses: [Int],
  target: [Int],
  weights: [Int],
  size: Int,
) {
  require matrix.reaches(start, presses, target), 0 <= size <= matrix.height

  spec switches = matrix.columns.size
  claim vanishes(
    inner(start, weights, size)
      + matrix.weighted_effect(presses, weights, switches, size)
      - inner(target, weights, size),
    matrix.modulus,
  )

  if size > 0 {
    last = size - 1
    weighted_sum_after(matrix, start, presses, target, weights, last)
    modular.combination_vanishes(
      inner(start, weights, size)
        + matrix.weighted_effect(presses, weights, switches, size)
        - inner(target, weights, size),
      inner(start, weights, last)
        + matrix.weighted_effect(presses, weights, switches, last)
        - inner(target, weights, last),
      entry(weights, last),
      entry(start, last) + matrix.effect(presses, last) - entry(target, last),
      matrix.modulus,
    )
  }
}

proof fn inner_vanishes(values: [Int], weights: [Int], size: Int, modulus: Int) {
  require modulus > 1, every i in 0..size { vanishes(entry(weights, i), modulus) }
  claim vanishes(inner(values, weights, size), modulus)

  if size > 0 { inner_vanishes(values, weights, size - 1, modulus) }
}

// If no switch changes a weighted sum, then it's the same at the start and at any target that can
// be reached.
pub proof fn conserved_sum_is_kept(
  matrix: Matrix,
  start: [Int],
  presses: [Int],
  target: [Int],
  weights: [Int],
) {
  require matrix.is_valid(), matrix.reaches(start, presses, target)
  require every column in matrix.columns { vanishes(dot(column, weights), matrix.modulus) }
  claim vanishes(
    inner(start, weights, matrix.height) - inner(target, weights, matrix.height),
    matrix.modulus,
  )

  weighted_sum_after(matrix, start, presses, target, weights, matrix.height)
  weighted_effect_by_switches(matrix, presses, weights, matrix.columns.size)
  inner_vanishes(presses, matrix.gains(weights), matrix.columns.size, matrix.modulus)
}

proof fn weighted_effects_match(matrix: Matrix, a: [Int], b: [Int], weights: [Int], size: Int) {
  require matrix.are_alike(a, b), 0 <= size <= matrix.height

  spec switches = matrix.columns.size
  claim vanishes(
    matrix.weighted_effect(a, weights, switches, size)
      - matrix.weighted_effect(b, weights, switches, size),
    matrix.modulus,
  )

  if size > 0 {
    last = size - 1
    weighted_effects_match(matrix, a, b, weights, last)
    modular.combination_vanishes(
      matrix.weighted_effect(a, weights, switches, size)
        - matrix.weighted_effect(b, weights, switches, size),
      matrix.weighted_effect(a, weights, switches, last)
        - matrix.weighted_effect(b, weights, switches, last),
      entry(weights, last),
      matrix.effect(a, last) - matrix.effect(b, last),
      matrix.modulus,
    )
  }
}

proof fn one_difference_counts(
  a: [Int],
  b: [Int],
  gains: [Int],
  switch: Int,
  size: Int,
  modulus: Int,
) {
  require modulus > 1, switch >= 0
  require every i in 0..size {
    i == switch or entry(a, i) == entry(b, i) or vanishes(entry(gains, i), modulus)
  }

  spec own = if switch < size {
    (entry(a, switch) - entry(b, switch)) * entry(gains, switch)
  } else {
    0
  }

  claim vanishes(inner(a, gains, size) - inner(b, gains, size) - own, modulus)

  if size > 0 {
    last = size - 1
    one_difference_counts(a, b, gains, switch, last, modulus)
    if last != switch and entry(a, last) != entry(b, last) {
      modular.combination_vanishes(
        inner(a, gains, size) - inner(b, gains, size) - own,
        inner(a, gains, last) - inner(b, gains, last) - own,
        entry(a, last) - entry(b, last),
        entry(gains, last),
        modulus,
      )
    }
  }
}

// If two solutions differ at a switch, and some weighted sum isn't changed by any of their other
// differences, then it isn't changed by that one either.
pub proof fn lone_difference_vanishes(
  matrix: Matrix,
  a: [Int],
  b: [Int],
  weights: [Int],
  switch: Int,
) {
  require matrix.is_valid(), matrix.are_alike(a, b), 0 <= switch < matrix.columns.size
  require every i, column in matrix.columns {
    i == switch or a[i] == b[i] or vanishes(dot(column, weights), matrix.modulus)
  }

  claim vanishes((a[switch] - b[switch]) * dot(matrix.columns[switch], weights), matrix.modulus)

  switches = matrix.columns.size
  weighted_effects_match(matrix, a, b, weights, matrix.height)
  weighted_effect_by_switches(matrix, a, weights, switches)
  weighted_effect_by_switches(matrix, b, weights, switches)
  one_difference_counts(a, b, matrix.gains(weights), switch, switches, matrix.modulus)
}

pub proof fn term_is_alone(terms: [Term], at: Int) {
  require terms.all_distinct(term => term.index), 0 <= at < terms.size
  claim amount_at(terms, terms[at].index) == terms[at].amount
}

// A weighted sum that isn't 0 for the excess differs between the start and the target.
pub proof fn sums_differ(
  start: [Residue],
  target: [Residue],
  change: [Term],
  weights: [Residue],
  modulus: Modulus,
) {
  require is_added(target, start, change, 1, modulus), fits(change, start.size, modulus)
  require not vanishes(dot(change, weights), modulus)
  claim not vanishes(
    inner(start, weights, start.size) - inner(target, weights, start.size),
    modulus,
  )

  inner_of_added(target, start, change, 1, weights, modulus)
  modular.vanish_together(
    inner(start, weights, start.size) - inner(target, weights, start.size),
    dot(change, weights),
    modulus,
  )
}

// Presses that undo the excess reach the target.
pub proof fn undoing_reaches(
  matrix: Matrix,
  start: [Int],
  target: [Int],
  change: [Term],
  terms: [Term],
  zeros: [Int],
  presses: [Int],
) {
  require start.size == matrix.height, is_added(target, start, change, 1, matrix.modulus)
  require matrix.undoes(terms, change), matrix.is_valid(), matrix.allows_terms(terms)
  require matrix.allows(presses),
    matrix.allows(zeros),
    matrix.adds_presses(zeros, presses, terms, 1)
  require every zero in zeros { zero == 0 }
  claim matrix.reaches(start, presses, target)

  prove every i in 0..matrix.height {
    vanishes(dot(terms, matrix.row(i)) - matrix.effect(presses, i), matrix.modulus)
  } by {
    effect_of_added(matrix, zeros, presses, terms, 1, i)
    inner_of_zeros(zeros, matrix.row(i), zeros.size)
  }
}

proof fn inners_match(a: [Int], b: [Int], weights: [Int], size: Int, modulus: Modulus) {
  require every i in 0..size {
    vanishes((entry(a, i) - entry(b, i)) * entry(weights, i), modulus)
  }

  claim vanishes(inner(a, weights, size) - inner(b, weights, size), modulus)

  if size > 0 { inners_match(a, b, weights, size - 1, modulus) }
}

// Whole periods make no difference to what added presses do.
pub proof fn effect_of_added(
  matrix: Matrix,
  before: [Int],
  after: [Int],
  presses: [Term],
  times: Int,
  indicator: Size,
) {
  require matrix.is_valid(), matrix.allows(before), matrix.allows_terms(presses)
  require matrix.adds_presses(before, after, presses, times)
  claim vanishes(
    matrix.effect(before, indicator)
      + times * dot(presses, matrix.row(indicator))
      - matrix.effect(after, indicator),
    matrix.modulus,
  )

  row = matrix.row(indicator)
  unwrapped = range_list(0, before.size).map(i => entry(before, i) + times * amount_at(presses, i))
  inner_of_added(before, unwrapped, presses, times, row, matrix.modulus)
  prove every i in 0..before.size {
    vanishes((entry(unwrapped, i) - entry(after, i)) * entry(row, i), matrix.modulus)
  } by {
    (lost, period) = (entry(unwrapped, i) - entry(after, i), matrix.periods[i])
    prove is_idle(matrix.columns[i], period, matrix.modulus)
  }

  inners_match(unwrapped, after, row, before.size, matrix.modulus)
}

pub proof fn dot_of_scaled(
  multiple: [Term],
  terms: [Term],
  times: Int,
  weights: [Int],
  modulus: Modulus,
) {
  require is_scaled(multiple, terms, times, modulus)
  claim vanishes(times * dot(terms, weights) - dot(multiple, weights), modulus)

  last = terms.size - 1
  if last >= 0 {
    dot_of_scaled(multiple[..last], terms[..last], times, weights, modulus)
  }
}

pub proof fn amount_of_scaled(
  multiple: [Term],
  terms: [Term],
  times: Int,
  index: Int,
  modulus: Modulus,
) {
  require is_scaled(multiple, terms, times, modulus)
  claim vanishes(times * amount_at(terms, index) - amount_at(multiple, index), modulus)

  last = terms.size - 1
  if last >= 0 {
    amount_of_scaled(multiple[..last], terms[..last], times, index, modulus)
  }
}

proof fn partial_dot_of_mix(
  mix: [Term],
  a: [Term],
  a_times: Int,
  b: [Term],
  b_times: Int,
  weights: [Int],
  size: Int,
  modulus: Modulus,
) {
  require is_mix(mix, a, a_times, b, b_times, weights.size, modulus), 0 <= size <= weights.size
  claim vanishes(
    a_times * partial_dot(a, weights, size)
      + b_times * partial_dot(b, weights, size)
      - partial_dot(mix, weights, size),
    modulus,
  )

  if size > 0 {
    partial_dot_of_mix(mix, a, a_times, b, b_times, weights, size - 1, modulus)
    partial_dot_grows(a, weights, size - 1)
    partial_dot_grows(b, weights, size - 1)
    partial_dot_grows(mix, weights, size - 1)
    prove vanishes(
      a_times * amount_at(a, size - 1)
        + b_times * amount_at(b, size - 1)
        - amount_at(mix, size - 1),
      modulus,
    )
  }
}

pub proof fn dot_of_mix(
  mix: [Term],
  a: [Term],
  a_times: Int,
  b: [Term],
  b_times: Int,
  weights: [Int],
  modulus: Modulus,
) {
  require is_mix(mix, a, a_times, b, b_times, weights.size, modulus)
  claim vanishes(a_times * dot(a, weights) + b_times * dot(b, weights) - dot(mix, weights), modulus)

  partial_dot_of_mix(mix, a, a_times, b, b_times, weights, weights.size, modulus)
}

pub proof fn same_dot(terms: [Term], a: [Int], b: [Int]) {
  require every term in terms { entry(a, term.index) == entry(b, term.index) }
  claim dot(terms, a) == dot(terms, b)
}

pub proof fn mix_of_scaled(
  mix: [Term],
  multiple: [Term],
  a: [Term],
  a_times: Int,
  b: [Term],
  wrapped: Int,
  b_times: Int,
  size: Int,
  modulus: Modulus,
) {
  require is_mix(mix, multiple, 1, b, wrapped, size, modulus), vanishes(b_times - wrapped, modulus)
  require is_scaled(multiple, a, a_times, modulus), fits(a, size, modulus)
  claim is_mix(mix, a, a_times, b, b_times, size, modulus)

  prove every i in 0..size {
    vanishes(a_times * amount_at(a, i) + b_times * amount_at(b, i) - amount_at(mix, i), modulus)
  } by {
    amount_of_scaled(multiple, a, a_times, i, modulus)
  }
}
