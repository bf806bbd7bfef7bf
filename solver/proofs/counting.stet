// Why each move multiplies the number of solutions by the modulus. The solutions are listed by
// giving the spare switches every combination of counts.

part of basis

// The solutions that agree with `base` on the spares of the moves from `free` on.
spec fn is_variant(matrix: Matrix, moves: [Move], base: [Int], free: Int, presses: [Int]) -> Bool {
  matrix.are_alike(presses, base) and every number, move in moves {
    number < free or entry(presses, move.spare) == entry(base, move.spare)
  }
}

// Lists the variants that press the last free spare fewer than `limit` times.
spec fn variants(modulus: Int, moves: [Move], base: [Int], free: Int, limit: Int) -> [[Int]] {
  require modulus > 0, free <= moves.size
  decreases (free, limit)

  if free <= 0 { return [base] }
  if limit <= 0 { return [] }
  turned = with_spare(base, moves[free - 1], limit - 1, modulus)
  variants(modulus, moves, base, free, limit - 1)
    + variants(modulus, moves, turned, free - 1, modulus)
}

proof fn variants_are_counted(modulus: Int, moves: [Move], base: [Int], free: Int, limit: Int) {
  require modulus > 0, 0 <= free <= moves.size, limit >= 0
  decreases (free, limit)
  claim variants(modulus, moves, base, free, limit).size
    == if free == 0 { 1 } else { limit * big.power(modulus, free - 1) }

  if free > 0 and limit > 0 {
    turned = with_spare(base, moves[free - 1], limit - 1, modulus)
    variants_are_counted(modulus, moves, base, free, limit - 1)
    variants_are_counted(modulus, moves, turned, free - 1, modulus)
  }
}

proof fn variant_is_listed(
  matrix: Matrix,
  moves: [Move],
  base: [Int],
  free: Int,
  limit: Int,
  presses: [Int],
) {
  require is_basis(matrix, moves), matrix.allows(base)
  require 0 <= free <= moves.size, 0 <= limit <= matrix.modulus
  decreases (free, limit)
  claim variants(matrix.modulus, moves, base, free, limit).has(presses)
    == (is_variant(matrix, moves, base, free, presses)
      and (free == 0 or entry(presses, moves[free - 1].spare) < limit))

  if free > 0 and limit > 0 {
    turned = with_spare(base, moves[free - 1], limit - 1, matrix.modulus)
    spare_is_set(matrix, base, moves[free - 1], limit - 1)
    variant_is_listed(matrix, moves, base, free, limit - 1, presses)
    variant_is_listed(matrix, moves, turned, free - 1, matrix.modulus, presses)
    prove matrix.are_alike(presses, base) == matrix.are_alike(presses, turned)
  }
}

proof fn variants_differ(matrix: Matrix, moves: [Move], base: [Int], free: Int, limit: Int) {
  require is_basis(matrix, moves), matrix.allows(base)
  require 0 <= free <= moves.size, 0 <= limit <= matrix.modulus
  decreases (free, limit)
  claim variants(matrix.modulus, moves, base, free, limit).all_distinct(presses => presses)

  if free > 0 and limit > 0 {
    turned = with_spare(base, moves[free - 1], limit - 1, matrix.modulus)
    variants_differ(matrix, moves, base, free, limit - 1)
    variants_differ(matrix, moves, turned, free - 1, matrix.modulus)
    prove every presses in variants(matrix.modulus, moves, turned, free - 1, matrix.modulus) {
      not variants(matrix.modulus, moves, base, free, limit - 1).has(presses)
    } by {
      variant_is_listed(matrix, moves, base, free, limit - 1, presses)
      variant_is_listed(matrix, moves, turned, free - 1, matrix.modulus, presses)
    }
  }
}

pub spec fn all_solutions(matrix: Matrix, moves: [Move], base: [Int]) -> [[Int]] {
  variants(matrix.modulus, moves, base, moves.size, matrix.modulus)
}

pub proof fn solutions_are_counted(matrix: Matrix, moves: [Move], base: [Int]) {
  require is_basis(matrix, moves), matrix.allows(base)

  spec all = all_solutions(matrix, moves, base)
  claim all.size == big.power(matrix.modulus, moves.size) and all.all_distinct(presses => presses)
  claim every presses in all { matrix.are_alike(presses, base) } by {
    variant_is_listed(matrix, moves, base, moves.size, matrix.modulus, presses)
  }

  claim every presses: List<Int> {
    if matrix.are_alike(presses, base) { all.has(presses) }
  } by {
    variant_is_listed(matrix, moves, base, moves.size, matrix.modulus, presses)
  }

  variants_are_counted(matrix.modulus, moves, base, moves.size, matrix.modulus)
  variants_differ(matrix, moves, base, moves.size, matrix.modulus)
}
