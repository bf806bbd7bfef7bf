// Arranges the moves for the search, which decides on them one at a time.

import ./elimination { Move }

// Once the search has decided on this move, no later one changes the switches that it `settles`.
pub data Level { move: Move, settles: List<Size> }

pub data Plan { levels: List<Level> }

pub fn Plan.new(take moves: List<Move>, switch_count: Size) -> Plan {
  last_move = last_moves(moves, switch_count)
  var settles = List.filled(moves.size, List<Size>())
  for switch, last in last_move {
    if last is some(number) { settles[number].push(switch) }
  }

  var levels = List<Level>()
  for number, move in take moves { levels.push(Level { move, settles: settles[number] }) }
  Plan { levels }
}

// Returns the last move that presses each switch.
fn last_moves(moves: [Move], switch_count: Size) -> List<Size?> {
  var last_move = List<Size?>.filled(switch_count, none)
  for number, move in moves {
    for term in move.presses { last_move[term.index] = number }
  }

  last_move
}
