part of basis

// The moves are as good in any order in which none presses the spare of one before it.
pub proof fn order_is_ignored(matrix: Matrix, before: [Move], after: [Move]) {
  require is_permutation(after, before), is_basis(matrix, before), are_in_order(after)
  claim is_basis(matrix, after)

  prove every a: List<Int> {
    every b: List<Int> {
      every number, move in after {
        if matrix.are_alike(a, b) and agree_before(a, b, after, number) {
          vanishes(entry(a, move.spare) - entry(b, move.spare), move.stride)
        }
      }
    }
  } by {
    stride_is_kept(matrix, before, after, a, b, number)
  }

  prove matrix.is_decided_by(after.map(move => move.spare))
}

proof fn stride_is_kept(
  matrix: Matrix,
  before: [Move],
  after: [Move],
  a: [Int],
  b: [Int],
  number: Int,
) {
  require is_permutation(after, before), is_basis(matrix, before), are_in_order(after)
  require 0 <= number < after.size, matrix.are_alike(a, b), agree_before(a, b, after, number)

  spec own = after[number]
  claim vanishes(entry(a, own.spare) - entry(b, own.spare), own.stride)

  held = after[..number].map(move => move.spare)

  spares_decide_switch(matrix, before, a, b, held, own.spare, own.stride, 0)
}

// Making a move turns a solution into a solution.
pub proof fn move_keeps_effect(
  matrix: Matrix,
  before: [Int],
  after: [Int],
  presses: [Term],
  times: Int,
) {
  require matrix.allows(before), matrix.allows(after), changes_nothing(matrix, presses)
  require matrix.is_valid(), matrix.allows_terms(presses)
  require matrix.adds_presses(before, after, presses, times)
  claim matrix.are_alike(before, after)

  prove every i in 0..matrix.height {
    vanishes(matrix.effect(before, i) - matrix.effect(after, i), matrix.modulus)
  } by {
    effect_of_added(matrix, before, after, presses, times, i)
  }
}

pub proof fn alike_is_transitive(matrix: Matrix, a: [Int], b: [Int], c: [Int]) {
  require matrix.are_alike(a, b), matrix.are_alike(b, c)
  claim matrix.are_alike(a, c) and matrix.are_alike(c, a)
}

pub proof fn alike_is_shared(matrix: Matrix, a: [Int], b: [Int], c: [Int]) {
  require matrix.are_alike(a, b), matrix.are_alike(a, c)
  claim matrix.are_alike(b, c)
}

// The presses after a move has been made a number of times.
pub spec fn moved(matrix: Matrix, presses: [Int], move: Move, times: Int) -> [Int] {
  opaque

  claim result.size == matrix.periods.size
    and matrix.adds_presses(presses, result, move.presses, times)
  claim every switch, count in result { 0 <= count < entry(matrix.periods, switch) }

  range_list(0, matrix.periods.size).map(switch => {
    modular.wrapped(
      entry(presses, switch) + times * amount_at(move.presses, switch),
      max(entry(matrix.periods, switch), 1),
    )
  })
}

pub proof fn moved_is_alike(matrix: Matrix, before: [Int], move: Move, times: Int) {
  require matrix.is_valid(), matrix.allows(before), is_move(matrix, move)

  spec after = moved(matrix, before, move, times)
  claim matrix.are_alike(before, after)
  claim every switch in 0..before.size { touches(move, switch) or after[switch] == before[switch] }

  move_keeps_effect(matrix, before, after, move.presses, times)
}

// The presses after a move has been made until its spare switch has this count.
pub spec fn with_spare(matrix: Matrix, presses: [Int], move: Move, count: Int) -> [Int] {
  moved(matrix, presses, move, (count - entry(presses, move.spare)) / move.stride)
}

pub proof fn spare_is_set(matrix: Matrix, before: [Int], move: Move, count: Int) {
  require matrix.is_valid(), matrix.allows(before), is_move(matrix, move)
  require 0 <= count < matrix.periods[move.spare],
    vanishes(count - entry(before, move.spare), move.stride)

  spec after = with_spare(matrix, before, move, count)
  claim matrix.are_alike(before, after) and after[move.spare] == count
  claim every switch in 0..before.size { touches(move, switch) or after[switch] == before[switch] }

  moved_is_alike(matrix, before, move, (count - entry(before, move.spare)) / move.stride)
}

// Whether a move's spare is held, or else the move leaves the held switches alone, and only changes
// this switch by a multiple of the spacing.
pub spec fn is_harmless(move: Move, held: [Size], switch: Int, spacing: Int) -> Bool {
  held.has(move.spare)
    or (vanishes(amount_at(move.presses, switch), spacing)
      and every other in held { not touches(move, other) })
}

// If all the moves are harmless, solutions that agree on the held switches are a multiple of the
// spacing apart on this one. To see why, make moves until they agree on all the spares. They
// already agree on the first `done`.
pub proof fn spares_decide_switch(
  matrix: Matrix,
  moves: [Move],
  a: [Int],
  b: [Int],
  held: [Size],
  switch: Int,
  spacing: Int,
  done: Int,
) {
  require is_basis(matrix, moves), matrix.are_alike(a, b), 0 <= done <= moves.size
  require agree_on(a, b, held), agree_before(a, b, moves, done)
  require 0 <= switch < matrix.periods.size, vanishes(matrix.periods[switch], spacing)
  require every move in moves { is_harmless(move, held, switch, spacing) }
  decreases moves.size - done
  claim vanishes(entry(a, switch) - entry(b, switch), spacing)

  if done == moves.size {
    prove a == b
  } else {
    move = moves[done]
    if a[move.spare] == b[move.spare] {
      spares_decide_switch(matrix, moves, a, b, held, switch, spacing, done + 1)
    } else {
      prove vanishes(entry(a, move.spare) - entry(b, move.spare), move.stride)
      times = (a[move.spare] - b[move.spare]) / move.stride
      closer = with_spare(matrix, b, move, a[move.spare])
      spare_is_set(matrix, b, move, a[move.spare])
      spares_decide_switch(matrix, moves, a, closer, held, switch, spacing, done + 1)
      modular.vanishes_by_divisor(
        b[switch] + times * amount_at(move.presses, switch) - closer[switch],
        matrix.periods[switch],
        spacing,
      )
    }
  }
}
