// Why each move multiplies the number of solutions by the strides in its spare's period. The
// solutions are listed by giving each spare in turn every count that the ones before it allow.

part of basis

pub spec fn choices(matrix: Matrix, move: Move) -> Int {
  claim result >= 0

  entry(matrix.periods, move.spare) / move.stride
}

pub spec fn product_of(factors: [Int]) -> Int {
  if factors.size == 0 { 1 } else { factors[0] * product_of(factors[1..]) }
}

// The solutions that agree with `base` on the spares of the first `fixed` moves.
spec fn is_variant(matrix: Matrix, moves: [Move], base: [Int], fixed: Int, presses: [Int]) -> Bool {
  matrix.are_alike(presses, base) and agree_before(presses, base, moves, fixed)
}

// How many whole strides the count of a move's spare has.
spec fn strides_in(presses: [Int], move: Move) -> Int { entry(presses, move.spare) / move.stride }

spec fn with_strides(matrix: Matrix, base: [Int], move: Move, strides: Int) -> [Int] {
  opaque
  with_spare(matrix, base, move, entry(base, move.spare) % move.stride + strides * move.stride)
}

// Lists the variants in which the next spare has fewer than `limit` strides.
spec fn variants(matrix: Matrix, moves: [Move], base: [Int], fixed: Int, limit: Int) -> [[Int]] {
  require 0 <= fixed <= moves.size
  decreases (moves.size - fixed, limit)

  if fixed == moves.size { return [base] }
  if limit <= 0 { return [] }
  turned = with_strides(matrix, base, moves[fixed], limit - 1)
  variants(matrix, moves, base, fixed, limit - 1)
    + variants(matrix, moves, turned, fixed + 1, choices_at(matrix, moves, fixed + 1))
}

spec fn choices_at(matrix: Matrix, moves: [Move], number: Int) -> Int {
  if 0 <= number < moves.size { choices(matrix, moves[number]) } else { 1 }
}

proof fn variants_are_counted(matrix: Matrix, moves: [Move], base: [Int], fixed: Int, limit: Int) {
  require 0 <= fixed <= moves.size, limit >= 0
  decreases (moves.size - fixed, limit)

  spec factors = moves.map(move => choices(matrix, move))
  claim variants(matrix, moves, base, fixed, limit).size
    == if fixed == moves.size { 1 } else { limit * product_of(factors[fixed + 1..]) }

  if fixed < moves.size and limit > 0 {
    turned = with_strides(matrix, base, moves[fixed], limit - 1)
    variants_are_counted(matrix, moves, base, fixed, limit - 1)
    variants_are_counted(matrix, moves, turned, fixed + 1, choices_at(matrix, moves, fixed + 1))
  }
}

proof fn strides_are_set(matrix: Matrix, moves: [Move], base: [Int], fixed: Int, strides: Int) {
  require is_basis(matrix, moves), matrix.allows(base)
  require 0 <= fixed < moves.size, 0 <= strides < choices(matrix, moves[fixed])

  spec move = moves[fixed]
  spec turned = with_strides(matrix, base, move, strides)
  claim is_variant(matrix, moves, base, fixed, turned) and strides_in(turned, move) == strides

  lowest = entry(base, move.spare) % move.stride
  index_splits(strides, lowest, move.stride)
  spare_is_set(matrix, base, move, lowest + strides * move.stride)
  prove turned == with_spare(matrix, base, move, lowest + strides * move.stride)
}

// The variants of a variant are those that have as many strides for the next spare.
proof fn variant_is_narrowed(
  matrix: Matrix,
  moves: [Move],
  base: [Int],
  fixed: Int,
  turned: [Int],
  presses: [Int],
) {
  require is_basis(matrix, moves),
    0 <= fixed < moves.size,
    is_variant(matrix, moves, base, fixed, turned)

  spec move = moves[fixed]
  claim is_variant(matrix, moves, turned, fixed + 1, presses)
    == (is_variant(matrix, moves, base, fixed, presses)
      and strides_in(presses, move) == strides_in(turned, move))

  prove matrix.are_alike(presses, base) == matrix.are_alike(presses, turned)
}

proof fn variant_is_listed(
  matrix: Matrix,
  moves: [Move],
  base: [Int],
  fixed: Int,
  limit: Int,
  presses: [Int],
) {
  require is_basis(matrix, moves), matrix.allows(base)
  require 0 <= fixed <= moves.size, 0 <= limit <= choices_at(matrix, moves, fixed)
  decreases (moves.size - fixed, limit)
  claim variants(matrix, moves, base, fixed, limit).has(presses)
    == (is_variant(matrix, moves, base, fixed, presses)
      and (fixed == moves.size or strides_in(presses, moves[fixed]) < limit))

  if fixed < moves.size and limit > 0 {
    turned = with_strides(matrix, base, moves[fixed], limit - 1)
    strides_are_set(matrix, moves, base, fixed, limit - 1)
    variant_is_listed(matrix, moves, base, fixed, limit - 1, presses)
    variant_is_listed(
      matrix,
      moves,
      turned,
      fixed + 1,
      choices_at(matrix, moves, fixed + 1),
      presses,
    )
    variant_is_narrowed(matrix, moves, base, fixed, turned, presses)
    strides_are_few(matrix, moves, fixed + 1, presses)
  }
}

proof fn strides_are_few(matrix: Matrix, moves: [Move], number: Int, presses: [Int]) {
  require are_moves(matrix, moves), number >= 0
  claim if number < moves.size and matrix.allows(presses) {
    strides_in(presses, moves[number]) < choices(matrix, moves[number])
  }
}

proof fn variants_differ(matrix: Matrix, moves: [Move], base: [Int], fixed: Int, limit: Int) {
  require is_basis(matrix, moves), matrix.allows(base)
  require 0 <= fixed <= moves.size, 0 <= limit <= choices_at(matrix, moves, fixed)
  decreases (moves.size - fixed, limit)
  claim variants(matrix, moves, base, fixed, limit).all_distinct(presses => presses)

  if fixed < moves.size and limit > 0 {
    turned = with_strides(matrix, base, moves[fixed], limit - 1)
    next = choices_at(matrix, moves, fixed + 1)
    strides_are_set(matrix, moves, base, fixed, limit - 1)
    variants_differ(matrix, moves, base, fixed, limit - 1)
    variants_differ(matrix, moves, turned, fixed + 1, next)
    prove every presses in variants(matrix, moves, turned, fixed + 1, next) {
      not variants(matrix, moves, base, fixed, limit - 1).has(presses)
    } by {
      variant_is_listed(matrix, moves, base, fixed, limit - 1, presses)
      variant_is_listed(matrix, moves, turned, fixed + 1, next, presses)
    }
  }
}

pub spec fn all_solutions(matrix: Matrix, moves: [Move], base: [Int]) -> [[Int]] {
  variants(matrix, moves, base, 0, choices_at(matrix, moves, 0))
}

pub proof fn solutions_are_counted(matrix: Matrix, moves: [Move], base: [Int]) {
  require is_basis(matrix, moves), matrix.allows(base)

  spec all = all_solutions(matrix, moves, base)
  spec limit = choices_at(matrix, moves, 0)
  claim all.size == product_of(moves.map(move => choices(matrix, move)))
  claim all.all_distinct(presses => presses)
  claim every presses in all { matrix.are_alike(presses, base) } by {
    variant_is_listed(matrix, moves, base, 0, limit, presses)
  }

  claim every presses: List<Int> {
    if matrix.are_alike(presses, base) { all.has(presses) }
  } by {
    variant_is_listed(matrix, moves, base, 0, limit, presses)
    strides_are_few(matrix, moves, 0, presses)
  }

  variants_are_counted(matrix, moves, base, 0, limit)
  variants_differ(matrix, moves, base, 0, limit)
}
