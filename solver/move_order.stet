// Puts the moves in an order that makes the search quick. Any order gives the right answer, so long
// as a move stays ahead of those whose spares it presses.
//
// This is the last of the solver's three orders. The moves come from the elimination, in the
// reverse of the order that switch_order.stet gave their spares, and plan.stet makes a level of
// each.

import ./basis { are_in_order, is_in_range, touches }
import ./elimination { Move }
import ./matrix { are_below }

// Moves that are linked by the switches that they share stay together, so that they can be searched
// apart from the rest. The smallest such sets come first, and leave their unused steps to the
// larger ones. Within a set, neighbors are close, so that switches are settled early.
//
// A set's free moves come last. They change no cost, so the search would otherwise try all their
// sums before it reached a move that does.
pub fn arrange(edit moves: [Move], costs: [Int]) {
  proved require every move in moves { is_in_range(move, costs.size) }
  proved require are_in_order(moves)
  claim is_permutation(moves, old moves) and are_in_order(moves)
  claim never panics
  claim terminates

  var rank = List.filled(costs.size, MoveRank {})
  for set_number, set in linked_sets(moves, costs.size).sorted_by(set => set.size) {
    for place_in_set, number in set {
      is_free = moves[number].presses.all(term => costs[term.index] == 0)
      rank[moves[number].spare] = MoveRank { set_number, is_free, place_in_set }
    }
  }

  pass_ranks_on(edit rank, moves)
  moves.sort_by(move => rank[move.spare])
}

// The fields are compared in this order, and the lowest rank goes first.
type MoveRank { set_number: Int = 0, is_free: Bool = false, place_in_set: Int = 0 }

MoveRank is Ordered

// Ranks each switch no earlier than the moves that press it. The sort keeps ties in order.
fn pass_ranks_on(edit rank: [MoveRank], moves: [Move]) {
  proved require are_in_order(moves), every move in moves { is_in_range(move, rank.size) }
  claim every move in moves { is_passed_on(rank, move) }
  claim never panics

  for move in moves {
    least = rank[move.spare]
    spec before = rank
    for term in move.presses {
      invariant every switch, own in rank {
        own == before[switch] or (before[switch] < own and own == least and touches(move, switch))
      }

      if rank[term.index] < least { rank[term.index] = least }
    }
  }
}

// Returns the numbers of the moves in each set, breadth first. It starts from the last move,
// whose spare is the cheapest.
fn linked_sets(moves: [Move], switch_count: Size) -> List<List<Size>> {
  proved require every move in moves { is_in_range(move, switch_count) }
  claim are_all_below(result, moves.size)
  claim never panics
  claim terminates

  var pressed_by = List.filled(switch_count, List<Size>())
  for number, move in reverse moves {
    invariant are_all_below(pressed_by, moves.size)

    for term in move.presses { pressed_by[term.index].push(number) }
  }

  var sets = List<List<Size>>(), is_seen = List.filled(moves.size, false)
  for first in reverse 0..moves.size {
    invariant are_all_below(pressed_by, moves.size)

    if replace(edit is_seen[first], true) { continue }
    var set: List<Size> = [first], visited = 0
    while set.get(visited) is some(number) {
      decreases set.size - visited + unseen(is_seen)

      spec most = set.size + unseen(is_seen)
      for term in moves[number].presses {
        for neighbor in replace(edit pressed_by[term.index], []) {
          invariant set.size + unseen(is_seen) == most

          if not replace(edit is_seen[neighbor], true) { set.push(neighbor) }
        }
      }

      visited += 1
    }

    sets.push(set)
  }

  sets
}

spec fn are_all_below(lists: [List<Size>], limit: Int) -> Bool {
  every list in lists { are_below(list, limit) }
}

spec fn unseen(is_seen: [Bool]) -> Int { is_seen.count(seen => not seen) }

spec fn is_passed_on(rank: [MoveRank], move: Move) -> Bool {
  is_in_range(move, rank.size)
    and every term in move.presses { rank[move.spare] <= rank[term.index] }
}
