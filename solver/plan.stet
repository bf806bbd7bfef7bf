// Arranges the moves for the search, which decides on them one at a time.

import ./basis
import ./elimination { Move }
import ./matrix { Matrix }
import ./ordering

// Once the search has decided on this move, no later one changes the switches that it `settles`.
pub data Level { move: Move, settles: List<Size> }

// The levels are split into groups that have no switch in common, so each can be searched alone.
pub data Plan { levels: List<Level>, group_ends: List<Size> }

pub fn Plan.new(matrix: Matrix, take moves: List<Move>) -> Plan {
  switch_count = matrix.columns.size
  ordering.arrange(edit moves, switch_count)
  if not basis.are_sound(matrix, moves) { panic("the elimination gave a bad move") }
  last_move = last_moves(moves, switch_count)
  group_ends = ends_of_groups(moves, last_move)
  var settles = List.filled(moves.size, List<Size>())
  for switch, last in last_move {
    if last is some(number) { settles[number].push(switch) }
  }

  var levels = List<Level>()
  for number, move in take moves { levels.push(Level { move, settles: settles[number] }) }
  Plan { levels, group_ends }
}

// Returns the last move that presses each switch.
fn last_moves(moves: [Move], switch_count: Size) -> List<Size?> {
  var last_move = List<Size?>.filled(switch_count, none)
  for number, move in moves {
    for term in move.presses { last_move[term.index] = number }
  }

  last_move
}

// A group ends wherever no later move presses a switch that the moves so far do.
fn ends_of_groups(moves: [Move], last_move: [Size?]) -> List<Size> {
  var ends = List<Size>(), reach: Size = 0
  for number, move in moves {
    for term in move.presses {
      if last_move[term.index] is some(last) { reach = max(reach, last) }
    }

    if reach <= number { ends.push(number + 1) }
  }

  ends
}
