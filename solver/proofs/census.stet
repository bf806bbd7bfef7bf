part of census

proof fn product_splits(factors: [Int], at: Int) {
  require 0 <= at <= factors.size
  claim product_of(factors) == product_of(factors[..at]) * product_of(factors[at..])

  if at > 0 { product_splits(factors[1..], at - 1) }
}

proof fn equal_factors_make_power(factors: [Int]) {
  claim if every factor in factors { factor == entry(factors, 0) } {
    product_of(factors) == big.power(entry(factors, 0), factors.size)
  }

  if factors.size > 0 { equal_factors_make_power(factors[1..]) }
}

proof fn product_exceeds_one(factors: [Int]) {
  require every factor in factors { factor > 1 }
  claim product_of(factors) > min(factors.size, 1)

  if factors.size > 0 { product_exceeds_one(factors[1..]) }
}

// Whether any count of this switch that's a multiple of the spacing can be taken to 0.
spec fn is_reached(matrix: Matrix, switch: Int, spacing: Int) -> Bool {
  opaque
  every presses: List<Int> {
    if matrix.allows(presses) and vanishes(entry(presses, switch), spacing) {
      matrix.can_avoid(switch, presses)
    }
  }
}

spec fn are_reached(matrix: Matrix, spacings: [Int]) -> Bool {
  spacings.size == matrix.periods.size and every switch, spacing in spacings {
    vanishes(matrix.periods[switch], spacing) and is_reached(matrix, switch, spacing)
  }
}

// Whether each switch is pressed a multiple of its spacing times.
spec fn are_spaced(presses: [Term], spacings: [Int]) -> Bool {
  every term in presses { vanishes(term.amount, entry(spacings, term.index)) }
}

// A move takes any multiple of the greatest common divisor to a multiple of the wider spacing.
proof fn divisor_is_avoided(matrix: Matrix, move: Move, at: Int, wider: Divisor, presses: [Int]) {
  require matrix.is_valid(), is_move(matrix, move), is_tidy(move), 0 <= at < move.presses.size

  spec term = move.presses[at]
  spec gcd = modular.gcd(term.amount, wider)

  require vanishes(matrix.periods[term.index], wider), is_reached(matrix, term.index, wider)
  require matrix.allows(presses), vanishes(entry(presses, term.index), gcd.divisor)

  claim matrix.can_avoid(term.index, presses)

  count = presses[term.index]
  times = -(count / gcd.divisor) * gcd.factor
  closer = basis.moved(matrix, presses, move, times)
  basis.moved_is_alike(matrix, presses, move, times)
  term_is_alone(move.presses, at)
  modular.quotient_is_exact(count, gcd.divisor)
  modular.vanishes_by_divisor(
    count + times * term.amount - closer[term.index],
    matrix.periods[term.index],
    wider,
  )
  prove vanishes(entry(closer, term.index), wider)
  prove matrix.can_avoid(term.index, closer)
  prove every other: List<Int> {
    if matrix.are_alike(other, closer) { matrix.are_alike(other, presses) }
  }
}

proof fn spacing_is_narrowed(
  matrix: Matrix,
  move: Move,
  at: Int,
  before: [Divisor],
  after: [Divisor],
) {
  require matrix.is_valid(), is_move(matrix, move), is_tidy(move), 0 <= at < move.presses.size
  require are_reached(matrix, before)

  spec switch = move.presses[at].index
  spec spacing = modular.gcd(move.presses[at].amount, before[switch]).divisor

  require after == before.with_item_at(switch, spacing)

  claim are_reached(matrix, after)
  claim every presses: List<Term> {
    if are_spaced(presses, before) { are_spaced(presses, after) }
  }

  prove every presses: List<Int> {
    if matrix.allows(presses) and vanishes(entry(presses, switch), spacing) {
      matrix.can_avoid(switch, presses)
    }
  } by {
    divisor_is_avoided(matrix, move, at, before[switch], presses)
  }
}

proof fn spacing_decides(
  matrix: Matrix,
  moves: [Move],
  spacings: [Divisor],
  presses: [Residue],
  switch: Int,
) {
  require is_basis(matrix, moves), matrix.allows(presses), 0 <= switch < presses.size
  require are_reached(matrix, spacings), every move in moves { are_spaced(move.presses, spacings) }
  claim matrix.can_avoid(switch, presses) == (presses[switch] % spacings[switch] == 0)

  spacing = spacings[switch]
  prove every move in moves { vanishes(amount_at(move.presses, switch), spacing) } by {
    if move.presses.find_where(term => term.index == switch) is some(at) {
      term_is_alone(move.presses, at)
    }
  }

  prove every other: List<Int> {
    if matrix.are_alike(other, presses) {
      vanishes(entry(other, switch) - entry(presses, switch), spacing)
    }
  } by {
    basis.spares_decide_switch(matrix, moves, other, presses, [], switch, spacing, 0)
  }

  prove is_reached(matrix, switch, spacing)
  prove matrix.can_avoid(switch, presses) == vanishes(entry(presses, switch), spacing)
}
