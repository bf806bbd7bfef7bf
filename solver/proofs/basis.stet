part of basis

// The moves are as good in any order.
pub proof fn order_is_ignored(matrix: Matrix, before: [Move], after: [Move]) {
  require is_permutation(after, before), is_basis(matrix, before)
  claim is_basis(matrix, after)

  // This says which spares a move presses without using the moves' positions.
  prove every move in before {
    every other in before { touches(move, other.spare) == (move.spare == other.spare) }
  }

  prove matrix.is_decided_by(after.map(move => move.spare)) by {
    unfold matrix.is_decided_by(before.map(move => move.spare))
  }
}

// Making a move turns a solution into a solution.
pub proof fn move_keeps_effect(
  matrix: Matrix,
  before: [Int],
  after: [Int],
  presses: [Term],
  times: Int,
) {
  require matrix.allows(before), matrix.allows(after), changes_nothing(matrix, presses)
  require is_added(before, after, presses, times, matrix.modulus)
  claim matrix.are_alike(before, after)

  prove every i in 0..matrix.height {
    vanishes(matrix.effect(before, i) - matrix.effect(after, i), matrix.modulus)
  } by {
    inner_of_added(before, after, presses, times, matrix.row(i), matrix.modulus)
  }
}

pub proof fn alike_is_transitive(matrix: Matrix, a: [Int], b: [Int], c: [Int]) {
  require matrix.are_alike(a, b), matrix.are_alike(b, c)
  claim matrix.are_alike(a, c) and matrix.are_alike(c, a)
}

pub proof fn alike_is_shared(matrix: Matrix, a: [Int], b: [Int], c: [Int]) {
  require matrix.are_alike(a, b), matrix.are_alike(a, c)
  claim matrix.are_alike(b, c)
}

spec fn moved(values: [Int], presses: [Term], times: Int, modulus: Int) -> [Int] {
  opaque

  require modulus > 0
  claim is_added(values, result, presses, times, modulus) and are_below(result, modulus)

  range_list(0, values.size)
    .map(i => modular.wrapped(values[i] + times * amount_at(presses, i), modulus))
}

// The presses after a move has been made until its spare switch has this count.
pub spec fn with_spare(presses: [Int], move: Move, count: Int, modulus: Int) -> [Int] {
  require modulus > 0

  moved(presses, move.presses, count - entry(presses, move.spare), modulus)
}

pub proof fn spare_is_set(matrix: Matrix, before: [Int], move: Move, count: Int) {
  require matrix.allows(before), is_move(matrix, move), 0 <= count < matrix.modulus

  spec after = with_spare(before, move, count, matrix.modulus)
  claim matrix.are_alike(before, after) and after[move.spare] == count
  claim every switch in 0..before.size { touches(move, switch) or after[switch] == before[switch] }

  move_keeps_effect(matrix, before, after, move.presses, count - before[move.spare])
}

// Two solutions press a switch equally often if they agree on the spares of all the moves that
// touch it. To see why, make moves until they agree on the other spares too. They already agree on
// the first `done`.
pub proof fn spares_decide_switch(
  matrix: Matrix,
  moves: [Move],
  a: [Int],
  b: [Int],
  switch: Int,
  done: Int,
) {
  require is_basis(matrix, moves), matrix.are_alike(a, b), 0 <= done <= moves.size
  require every number, move in moves {
    if number < done or touches(move, switch) { entry(a, move.spare) == entry(b, move.spare) }
  }

  decreases moves.size - done
  claim entry(a, switch) == entry(b, switch)

  if done < moves.size {
    move = moves[done]
    if entry(a, move.spare) == entry(b, move.spare) {
      spares_decide_switch(matrix, moves, a, b, switch, done + 1)
    } else {
      times = a[move.spare] - b[move.spare]
      closer = moved(b, move.presses, times, matrix.modulus)
      move_keeps_effect(matrix, b, closer, move.presses, times)
      alike_is_transitive(matrix, a, b, closer)
      spares_decide_switch(matrix, moves, a, closer, switch, done + 1)
    }
  }
}

// If a move presses a switch, then some solution does without it.
pub proof fn switch_is_avoided(matrix: Matrix, presses: [Int], move: Move, at: Int) {
  require matrix.is_valid(), matrix.allows(presses), is_move(matrix, move), is_tidy(move)
  require 0 <= at < move.presses.size
  claim matrix.can_avoid(move.presses[at].index, presses)

  term = move.presses[at]
  count = presses[term.index]
  inverse = modular.gcd(term.amount, matrix.modulus).factor
  other = moved(presses, move.presses, -count * inverse, matrix.modulus)
  move_keeps_effect(matrix, presses, other, move.presses, -count * inverse)
  term_is_alone(move.presses, at)
  modular.combination_vanishes(
    count - count * inverse * term.amount,
    0,
    -count,
    term.amount * inverse - 1,
    matrix.modulus,
  )
  prove matrix.are_alike(other, presses) and entry(other, term.index) == 0
}
