// Why what the elimination finds for a renumbered matrix is true of the original. Both have the
// same rows, in different places.

part of indicator_order

proof fn row_is_kept(numbering: Numbering, matrix: Matrix, renumbered: Matrix, index: Int) {
  require numbering.turns_matrix(matrix, renumbered), 0 <= index < matrix.height
  claim renumbered.row(numbering.places[index]) == matrix.row(index)
}

proof fn periods_carry_over(numbering: Numbering, matrix: Matrix, renumbered: Matrix) {
  require numbering.turns_matrix(matrix, renumbered), matrix.is_valid()
  claim renumbered.is_valid()

  prove every switch, column in renumbered.columns {
    every place: Int {
      vanishes(matrix.periods[switch] * amount_at(column, place), matrix.modulus)
    }
  } by {
    if numbering.places.find_where(each => each == place) is some(i) {
      row_is_kept(numbering, matrix, renumbered, i)
    }
  }
}

proof fn dot_is_kept(numbering: Numbering, terms: [Term], renumbered: [Term], weights: [Int]) {
  require numbering.turns(terms, renumbered)
  claim dot(renumbered, weights) == dot(terms, numbering.places.map(place => entry(weights, place)))

  last = terms.size - 1
  if last >= 0 {
    dot_is_kept(numbering, terms[..last], renumbered[..last], weights)
  }
}

pub proof fn weights_carry_over(
  numbering: Numbering,
  matrix: Matrix,
  renumbered: Matrix,
  change: [Term],
  renumbered_change: [Term],
  weights: [Int],
) {
  require numbering.turns_matrix(matrix, renumbered), numbering.turns(change, renumbered_change)
  require every column in renumbered.columns { vanishes(dot(column, weights), matrix.modulus) }

  spec restored = numbering.places.map(place => entry(weights, place))
  claim dot(change, restored) == dot(renumbered_change, weights)
  claim every switch, column in matrix.columns {
    vanishes(dot(column, restored), matrix.modulus)
  } by {
    dot_is_kept(numbering, column, renumbered.columns[switch], weights)
  }
}

pub proof fn presses_carry_over(
  numbering: Numbering,
  matrix: Matrix,
  renumbered: Matrix,
  change: [Term],
  renumbered_change: [Term],
  presses: [Term],
) {
  require numbering.turns_matrix(matrix, renumbered), numbering.turns(change, renumbered_change)
  require renumbered.undoes(presses, renumbered_change)
  claim matrix.undoes(presses, change)

  prove every i in 0..matrix.height {
    vanishes(amount_at(change, i) + dot(presses, matrix.row(i)), matrix.modulus)
  } by {
    row_is_kept(numbering, matrix, renumbered, i)
  }
}

pub proof fn moves_carry_over(
  numbering: Numbering,
  matrix: Matrix,
  renumbered: Matrix,
  moves: [Move],
) {
  require numbering.turns_matrix(matrix, renumbered), is_basis(renumbered, moves), matrix.is_valid()
  claim is_basis(matrix, moves)

  prove every a: List<Int> {
    every b: List<Int> {
      every place in 0..matrix.height {
        if matrix.are_alike(a, b) {
          vanishes(renumbered.effect(a, place) - renumbered.effect(b, place), matrix.modulus)
        }
      }
    }
  } by {
    if numbering.places.find(place) is some(i) { row_is_kept(numbering, matrix, renumbered, i) }
  }
}
