// Checks the moves that the elimination found. The search is only proved for moves that pass.

part proofs/basis, proofs/counting

import big
import ./accumulator { Accumulator }
import ./elimination { Move }
import ./matrix {
  Matrix, Term, agree_on, amount_at, are_below, dot, entry, fits, inner_of_added, is_added,
}
import ./modular { vanishes }

// Whether each move cancels out, presses its spare switch once, and presses no other move's.
pub fn are_sound(matrix: Matrix, moves: [Move]) -> Bool {
  proved require matrix.is_valid()
  claim if result { are_moves(matrix, moves) }

  var owner = List<Size?>.filled(matrix.columns.size, none)
  for number, move in moves { owner[move.spare] = number }

  var scratch = Accumulator.new(matrix.height, matrix.modulus)
  for number, move in moves {
    invariant every done in 0..number {
      is_move(matrix, moves[done]) and owns(owner, done, moves[done])
    }

    if not is_owner(owner, number, move) or not cancels(matrix, move.presses, edit scratch) {
      return false
    }
  }

  true
}

// Whether the move ends with one press of a switch that it owns, and nothing owns its others.
fn is_owner(owner: [Size?], number: Size, move: Move) -> Bool {
  claim if result {
    owns(owner, number, move) and amount_at(move.presses, move.spare) == 1
  }

  move.presses.last() == Term { index: move.spare, amount: 1 }
    and owner[move.spare] == number
    and move.presses[..move.presses.size - 1].all(term => owner[term.index] is none)
}

fn cancels(matrix: Matrix, presses: [Term], edit scratch: Accumulator) -> Bool {
  proved require scratch.modulus == matrix.modulus, scratch.totals.size == matrix.height
  proved require scratch.is_clear(), matrix.is_valid()
  claim scratch.modulus == matrix.modulus and scratch.totals.size == matrix.height
  claim if result { scratch.is_clear() and changes_nothing(matrix, presses) }

  for at, term in presses {
    invariant fits(presses[..at], matrix.columns.size, matrix.modulus)
    invariant every i in 0..matrix.height {
      vanishes(dot(presses[..at], matrix.row(i)) - scratch.totals[i], matrix.modulus)
    }

    if term.amount >= matrix.modulus { return false }
    scratch.add(matrix.columns[term.index], term.amount)
  }

  scratch.pop_first() is none
}

// The claims are written in terms of these definitions, which are never compiled.

pub spec fn changes_nothing(matrix: Matrix, presses: [Term]) -> Bool {
  fits(presses, matrix.columns.size, matrix.modulus)
    and every i in 0..matrix.height { vanishes(dot(presses, matrix.row(i)), matrix.modulus) }
}

pub spec fn is_move(matrix: Matrix, move: Move) -> Bool {
  changes_nothing(matrix, move.presses)
    and move.spare < matrix.columns.size
    and amount_at(move.presses, move.spare) == 1
}

pub spec fn touches(move: Move, switch: Int) -> Bool {
  any term in move.presses { term.index == switch }
}

pub spec fn are_moves(matrix: Matrix, moves: [Move]) -> Bool {
  every a, move in moves {
    is_move(matrix, move) and every b, other in moves { touches(move, other.spare) == (a == b) }
  }
}

// Whether every solution is any other one plus a sum of these moves.
pub spec fn is_basis(matrix: Matrix, moves: [Move]) -> Bool {
  are_moves(matrix, moves) and matrix.is_decided_by(moves.map(move => move.spare))
}
