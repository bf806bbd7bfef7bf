// Defines a *basis*, which is a list of moves such that every solution is any other one plus a sum
// of them. The elimination is proved to find one, and the plan, the search and the census rely on
// it.
//
// It also checks the moves on every call that finds a solution. They're proved to pass, so the
// check only fails if the solver has been changed and not yet proved again.

part proofs/basis, proofs/counting

import ./accumulator { Accumulator }
import ./elimination { Move }
import ./matrix { Matrix, Term, agree_on, amount_at, are_below, dot, entry, fits, effect_of_added }
import ./modular { vanishes }

// Whether each move cancels out, ends with its stride, and leaves the spares before it alone.
pub fn are_sound(matrix: Matrix, moves: [Move]) -> Bool {
  proved require matrix.is_valid()
  proved require every move in moves { is_in_range(move, matrix.columns.size) }

  spec are_good = are_moves(matrix, moves) and every move in moves { is_tidy(move) }

  claim if result { are_moves(matrix, moves) }
  claim if are_good { result }
  claim never panics

  var is_spare = List.filled(matrix.columns.size, false)
  var scratch = Accumulator.new(matrix.height, matrix.modulus)
  for number, move in moves {
    invariant are_moves(matrix, moves[..number]) and is_spare.size == matrix.columns.size
    invariant every switch, is_marked in is_spare {
      is_marked == any done in 0..number { moves[done].spare == switch }
    }

    if replace(edit is_spare[move.spare], true)
        or not has_shape(matrix, move, is_spare)
        or not cancels(matrix, move.presses, edit scratch) {
      return false
    }
  }

  true
}

// Whether the move stays below the periods, and presses none of these spares until its last term.
// That has to be its own stride, which has to divide the period.
fn has_shape(matrix: Matrix, move: Move, is_spare: [Bool]) -> Bool {
  proved require is_in_range(move, is_spare.size), is_spare.size == matrix.periods.size
  proved require is_spare[move.spare]
  claim never panics
  claim if result { amount_at(move.presses, move.spare) == move.stride }

  last = move.presses.last() else return false
  last.index == move.spare
    and last.amount == move.stride
    and matrix.periods[move.spare] % move.stride == 0
    and move.presses.all(term => term.amount < matrix.periods[term.index])
    and move.presses[..move.presses.size - 1].all(term => not is_spare[term.index])
}

fn cancels(matrix: Matrix, presses: [Term], edit scratch: Accumulator) -> Bool {
  proved require scratch.modulus == matrix.modulus, scratch.totals.size == matrix.height
  proved require scratch.is_clear(), matrix.is_valid()
  proved require every term in presses { term.index < matrix.columns.size }
  claim never panics
  claim scratch.modulus == matrix.modulus and scratch.totals.size == matrix.height
  claim result == changes_nothing(matrix, presses)
  claim if result { scratch.is_clear() }

  for at, term in presses {
    invariant fits(presses[..at], matrix.columns.size, matrix.modulus)
    invariant every i in 0..matrix.height {
      vanishes(dot(presses[..at], matrix.row(i)) - scratch.totals[i], matrix.modulus)
    }

    if term.amount >= matrix.modulus { return false }
    scratch.add(matrix.columns[term.index], term.amount)
  }

  left = scratch.pop_first()
  prove if left is some(term) {
    not vanishes(dot(presses, matrix.row(term.index)), matrix.modulus)
  }

  left is none
}

// The claims are written in terms of these definitions, which are never compiled.

pub spec fn changes_nothing(matrix: Matrix, presses: [Term]) -> Bool {
  fits(presses, matrix.columns.size, matrix.modulus)
    and every i in 0..matrix.height { vanishes(dot(presses, matrix.row(i)), matrix.modulus) }
}

pub spec fn is_move(matrix: Matrix, move: Move) -> Bool {
  changes_nothing(matrix, move.presses)
    and matrix.allows_terms(move.presses)
    and move.spare < matrix.periods.size
    and move.stride < matrix.periods[move.spare]
    and vanishes(matrix.periods[move.spare], move.stride)
    and amount_at(move.presses, move.spare) == move.stride
}

// Whether a move lists each switch that it presses once, with its spare last, and lists no others.
pub spec fn is_tidy(move: Move) -> Bool {
  move.presses.last() is some(last)
    and last.index == move.spare
    and last.amount == move.stride
    and move.presses.all_distinct(term => term.index)
    and every term in move.presses { term.amount > 0 }
}

pub spec fn is_in_range(move: Move, switch_count: Int) -> Bool {
  move.spare < switch_count and every term in move.presses { term.index < switch_count }
}

pub spec fn touches(move: Move, switch: Int) -> Bool {
  any term in move.presses { term.index == switch }
}

pub spec fn are_moves(matrix: Matrix, moves: [Move]) -> Bool {
  are_in_order(moves) and every move in moves { is_move(matrix, move) }
}

// Whether no move presses the spare of one before it.
pub spec fn are_in_order(moves: [Move]) -> Bool {
  every number, move in moves {
    every earlier in 0..number { not touches(move, moves[earlier].spare) }
  }
}

// Whether every solution is any other one plus a sum of these moves.
pub spec fn is_basis(matrix: Matrix, moves: [Move]) -> Bool {
  matrix.is_valid()
    and are_moves(matrix, moves)
    and (every move in moves { is_tidy(move) })
    and matrix.is_decided_by(moves.map(move => move.spare))
    and keep_strides(matrix, moves)
}

pub spec fn agree_before(a: [Int], b: [Int], moves: [Move], end: Int) -> Bool {
  every number, move in moves {
    number >= end or entry(a, move.spare) == entry(b, move.spare)
  }
}

// Whether solutions that agree on the spares before a move are whole strides apart on its own.
pub spec fn keep_strides(matrix: Matrix, moves: [Move]) -> Bool {
  opaque
  every a: List<Int> {
    every b: List<Int> {
      every number, move in moves {
        if matrix.are_alike(a, b) and agree_before(a, b, moves, number) {
          vanishes(entry(a, move.spare) - entry(b, move.spare), move.stride)
        }
      }
    }
  }
}
