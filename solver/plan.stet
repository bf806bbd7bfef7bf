// Arranges the moves for the search, which decides on them one at a time.

part proofs/plan

import ./basis { is_basis, is_harmless, is_move, touches }
import ./elimination { Move }
import ./matrix { Matrix, agree_on, amount_at, entry, inner }
import ./modular { vanishes }
import ./move_order

// Once the search has decided on this move, no later one changes the switches that it `settles`.
pub data Level { move: Move, settles: List<Size> }

// The levels are split into groups that have no switch in common, so each can be searched alone.
pub data Plan {
  levels: List<Level>,
  group_ends: List<Size>,
  settled_by: ProofOnly<List<Size?>>,  // Each switch's level, or none if no move presses it.
}

pub fn Plan.new(matrix: Matrix, costs: [Int], take moves: List<Move>) -> Plan {
  proved require matrix.is_valid(), is_basis(matrix, moves), costs.size == matrix.columns.size
  claim result.suits(matrix)
  claim never panics
  claim terminates

  move_order.arrange(edit moves, costs)
  if not basis.are_sound(matrix, moves) { panic("the elimination gave a bad move") }
  proof basis.order_is_ignored(matrix, old moves, moves)
  settled_by = settling_levels(moves, matrix.columns.size)
  group_ends = ends_of_groups(moves, settled_by)
  Plan { levels: levels_of(moves, settled_by), group_ends, settled_by: proof_only(settled_by) }
}

// Returns the number of a group's first level.
pub fn Plan.group_start(self, number: Size) -> Size {
  require number <= @group_ends.size

  if number == 0 { 0 } else { @group_ends[number - 1] }
}

fn levels_of(take moves: List<Move>, settled_by: [Size?]) -> List<Level> {
  proved require are_last(settled_by, moves)
  claim never panics
  claim result.map(level => level.move) == old moves
  claim every number, level in result {
    level.settles == settled_at(settled_by, number, settled_by.size)
  }

  var levels = List<Level>()
  for move in take moves { levels.push(Level { move, settles: [] }) }
  for switch, last in settled_by {
    invariant every number, level in levels {
      level.settles == settled_at(settled_by, number, switch)
    }

    if last is some(number) { levels[number].settles.push(switch) }
  }

  levels
}

// Returns the level that settles each switch, which is that of the last move to press it.
fn settling_levels(moves: [Move], switch_count: Size) -> List<Size?> {
  proved require every move in moves { basis.is_in_range(move, switch_count) }
  claim never panics
  claim result.size == switch_count and are_last(result, moves)

  var settled_by = List<Size?>.filled(switch_count, none)
  for number, move in moves {
    for term in move.presses { settled_by[term.index] = number }
  }

  settled_by
}

// A group ends wherever no later move presses a switch that the moves so far do.
fn ends_of_groups(moves: [Move], settled_by: [Size?]) -> List<Size> {
  proved require are_last(settled_by, moves)
  claim are_ends(result, moves, settled_by)

  var ends = List<Size>(), reach: Size = 0
  for number, move in moves {
    invariant (reach == 0 or reach < moves.size)
      and are_settled_before(reach + 1, moves[..number], settled_by)

    for term in move.presses {
      if settled_by[term.index] is some(last) { reach = max(reach, last) }
    }

    if reach <= number { ends.push(number + 1) }
  }

  ends
}

// The claims are written in terms of these definitions, which are never compiled.

pub spec fn Plan.moves(self) -> [Move] { @levels.map(level => level.move) }

pub spec fn Plan.suits(self, matrix: Matrix) -> Bool {
  is_basis(matrix, @moves())
    and @settled_by.size == matrix.columns.size
    and are_last(@settled_by, @moves())
    and are_ends(@group_ends, @moves(), @settled_by)
    and every number, level in @levels {
      level.settles == settled_at(@settled_by, number, @settled_by.size)
    }
}

// Whether these are the last moves that press each switch.
spec fn are_last(settled_by: [Size?], moves: [Move]) -> Bool {
  (every switch, last in settled_by {
    if last is some(number) { number < moves.size and touches(moves[number], switch) }
  })
    and every number, move in moves {
      every term in move.presses {
        term.index < settled_by.size and settled_by[term.index] is some(last) and last >= number
      }
    }
}

// The switches below `limit` that a level settles.
spec fn settled_at(settled_by: [Size?], level: Int, limit: Int) -> [Int] {
  require limit <= settled_by.size
  claim result.all_distinct(switch => switch)
  claim every switch in result {
    0 <= switch < limit and settled_by[switch] is some(last) and last == level
  }

  claim every switch in 0..limit {
    if settled_by[switch] is some(last) and last == level { result.has(switch) }
  }

  if limit <= 0 { return [] }
  earlier = settled_at(settled_by, level, limit - 1)
  if settled_by[limit - 1] is some(last) and last == level {
    earlier + [limit - 1]
  } else {
    earlier
  }
}

spec fn are_settled_before(end: Int, moves: [Move], settled_by: [Size?]) -> Bool {
  every move in moves {
    every term in move.presses {
      term.index < settled_by.size and settled_by[term.index] is some(last) and last < end
    }
  }
}

// Whether these split all the moves into groups that have no switch in common.
spec fn are_ends(ends: [Size], moves: [Move], settled_by: [Size?]) -> Bool {
  (ends.last() else 0) == moves.size and every at, end in ends {
    (if at == 0 { 0 } else { ends[at - 1] }) < end <= moves.size
      and are_settled_before(end, moves[..end], settled_by)
  }
}

// Whether these levels can be searched alone, from the first to the last.
pub spec fn is_group(matrix: Matrix, levels: [Level]) -> Bool {
  matrix.is_valid()
    and levels.size > 0
    and are_settled_in_order(matrix, levels)
    and go_by_strides(matrix, levels)
    and every depth, level in levels {
      is_move(matrix, level.move)
        and basis.is_tidy(level.move)
        and level.settles.all_distinct(switch => switch)
        and level.settles.has(level.move.spare)
        and (every switch in level.settles { touches(level.move, switch) })
        and (every term in level.move.presses { is_settled(levels, term.index) })
        and every earlier in 0..depth {
          every switch in levels[earlier].settles { not touches(level.move, switch) }
        }
    }
}

pub spec fn is_settled(levels: [Level], switch: Size) -> Bool {
  opaque
  any level in levels { level.settles.has(switch) }
}

pub spec fn agree_above(a: [Int], b: [Int], levels: [Level], depth: Int) -> Bool {
  every at, level in levels {
    at >= depth or entry(a, level.move.spare) == entry(b, level.move.spare)
  }
}

// Whether the spares down to each level decide the switches that it settles.
pub spec fn are_settled_in_order(matrix: Matrix, levels: [Level]) -> Bool {
  opaque
  every a: List<Int> {
    every b: List<Int> {
      every depth, level in levels {
        if matrix.are_alike(a, b) and agree_above(a, b, levels, depth + 1) {
          agree_on(a, b, level.settles)
        }
      }
    }
  }
}

// Whether the spares above each level decide its own, give or take whole strides.
pub spec fn go_by_strides(matrix: Matrix, levels: [Level]) -> Bool {
  opaque
  every a: List<Int> {
    every b: List<Int> {
      every depth, level in levels {
        if matrix.are_alike(a, b) and agree_above(a, b, levels, depth) {
          vanishes(entry(a, level.move.spare) - entry(b, level.move.spare), level.move.stride)
        }
      }
    }
  }
}

pub spec fn switch_costs(switches: [Int], costs: [Int], presses: [Int]) -> Int {
  switches.sum(switch => entry(costs, switch) * entry(presses, switch))
}

// The cost of the switches that these levels settle.
pub spec fn level_costs(levels: [Level], costs: [Int], presses: [Int]) -> Int {
  levels.sum(level => switch_costs(level.settles, costs, presses))
}
