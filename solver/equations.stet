// Solves a panel's equations, which is the work that comes before the search. It orders the
// indicators and then the switches, eliminates, and answers in the caller's own numbering.

import ./basis { is_basis }
import ./elimination { Echelon, Move }
import ./indicator_order { Numbering, moves_carry_over, presses_carry_over, weights_carry_over }
import ./matrix { Matrix, are_below, dot, excess, inner, sums_differ, undoing_reaches }
import ./modular { Residue, vanishes }
import ./switch_order

// Each solution is these presses plus a sum of the moves.
pub data Solutions { presses: List<Residue>, moves: List<Move> }

// If the target can't be reached, this has a weight for each indicator that shows why.
pub type Answer = solutions(Solutions) | weights(List<Residue>)

// The costs only guide the order of the work, so these presses needn't be the cheapest.
pub fn solve(matrix: Matrix, costs: [Int], start: [Residue], target: [Residue]) -> Answer {
  proved require matrix.is_valid(), costs.size == matrix.columns.size
  proved require start.size == matrix.height, are_below(start, matrix.modulus)
  proved require target.size == matrix.height, are_below(target, matrix.modulus)
  claim if result is :solutions(Solutions { presses, moves }) {
    matrix.reaches(start, presses, target) and is_basis(matrix, moves)
  }

  claim if result is :weights(weights) { rules_out(matrix, weights, start, target) }
  claim never panics
  claim terminates

  change = excess(start, target, matrix.modulus)
  numbering = Numbering.new(matrix, costs)
  (renumbered, renumbered_change) = (numbering.of_matrix(matrix), numbering.of_terms(change))
  echelon = Echelon.new(renumbered, switch_order.cheapest_first(renumbered, costs))
  match echelon.undo(renumbered_change) {
    :weights(renumbered_weights) => {
      weights = numbering.restore(renumbered_weights)
      proof weights_carry_over(
        numbering, matrix, renumbered, change, renumbered_change, renumbered_weights,
      )
      proof sums_differ(start, target, change, weights, matrix.modulus)
      if not matrix.conserves(weights) { panic("a switch changes the weighted sum") }
      :weights(weights)
    }
    :presses(terms) => {
      var presses = List.filled(costs.size, Residue(0))
      spec zeros = presses
      matrix.add_presses(edit presses, terms, 1)
      proof presses_carry_over(numbering, matrix, renumbered, change, renumbered_change, terms)
      proof undoing_reaches(matrix, start, target, change, terms, zeros, presses)
      moves = echelon.moves()
      proof moves_carry_over(numbering, matrix, renumbered, moves)
      :solutions(Solutions { presses, moves })
    }
  }
}

// Whether no switch changes this weighted sum, and it differs between the start and the target.
pub spec fn rules_out(matrix: Matrix, weights: [Int], start: [Int], target: [Int]) -> Bool {
  size = matrix.height
  weights.size == size
    and (every column in matrix.columns { vanishes(dot(column, weights), matrix.modulus) })
    and not vanishes(inner(start, weights, size) - inner(target, weights, size), matrix.modulus)
}
