// Chooses the order in which the elimination takes the switches. Any order gives the right answer,
// but a bad one takes quadratic memory, and the order that they were listed in can be a bad one.
//
// This is the second of the solver's three orders. It takes the matrix that indicator_order.stet
// renumbered, and decides which switches are spare, and so which moves go to move_order.stet.
//
// The first answer and the moves are made from the switches that come early. Cheap ones give a
// cheaper start, and among equals, those with few effects keep the moves short.
//
// A switch *starts* at the first indicator that it affects, and the cheapest to start at each one
// is its *leader*. On a large panel, leaders go before the others of their cost, since they mostly
// become pivots just as they are. The others go backward, so that what's left of one doesn't become
// the pivot where the next one starts.

import random
import ./elimination { is_order }
import ./matrix { Matrix, Term }

// A panel is *small* if its switches times its indicators are no more than this. It's then quick in
// any order, so ties stay as they were listed.
const max_small_panel = 1 << 20

// This is fixed, so that the same call always gives the same answer.
const seed = 0x746f_6767_6c65

// What's left of a cheaper switch may be the pivot where a leader starts. Each leader in a row
// would then pass a copy of it on to the next, so one in this many is held back to cut the rows
// short.
const hold_back_one_in = 16

pub fn cheapest_first(matrix: Matrix, costs: [Int]) -> List<Size> {
  proved require matrix.is_valid(), costs.size == matrix.columns.size
  claim is_order(result, costs.size)
  claim never panics
  claim terminates

  var ranks = List.filled_by(costs.size, switch => SwitchRank {
    cost: costs[switch],
    effects: matrix.columns[switch].size,
  })

  if i128(costs.size) * matrix.height > max_small_panel { rank_by_shape(edit ranks, matrix) }
  List.filled_by(costs.size, switch => Size(switch)).sorted_by(switch => ranks[switch])
}

// The fields are compared in this order, and the lowest rank goes first.
type SwitchRank {
  cost: Int,
  is_late: Bool = false,  // It isn't a leader, or it was held back.
  effects: Size,
  is_in_second_half: Bool = false,
  distance: Int = 0,  // How far its start is from the first indicator, or if it's late, the last.
}

SwitchRank is Ordered

fn rank_by_shape(edit ranks: [SwitchRank], matrix: Matrix) {
  proved require matrix.is_valid(), ranks.size == matrix.columns.size
  claim never panics

  var rng = random.new(seed)
  leaders = leaders_of(matrix, ranks, edit rng)
  lowest_cost = ranks.min_by(rank => rank.cost)?.cost
  for switch, edit rank in ranks {
    start = start_of(matrix.columns[switch]) else continue
    is_held_back = rank.cost != lowest_cost and rng.next() % hold_back_one_in == 0
    rank.is_late = leaders[start] != switch or is_held_back
    if rank.is_late {
      rank.distance = matrix.height - 1 - start
    } else {
      // The leaders go forward, in two random halves. That keeps a mixed board's moves near their
      // spares. One pass makes them cross the board, and a full shuffle is slower to eliminate.
      rank.is_in_second_half = rng.next() % 2 == 1
      rank.distance = start
    }
  }
}

// Returns the switch with the lowest rank that starts at each indicator. Ties are broken at random,
// since the same choice all over a board would join its cells in long lines for the moves to
// follow.
fn leaders_of(matrix: Matrix, ranks: [SwitchRank], edit rng: random.Rng) -> List<Size?> {
  proved require matrix.is_valid(), ranks.size == matrix.columns.size
  claim result.size == matrix.height
  claim never panics

  lots = List.filled_by(ranks.size, _ => rng.next())
  var leaders = List<Size?>.filled(matrix.height, none)
  for switch, column in matrix.columns {
    start = start_of(column) else continue
    rival = leaders[start] else switch
    if (ranks[switch], lots[switch]) <= (ranks[rival], lots[rival]) { leaders[start] = switch }
  }

  leaders
}

fn start_of(column: [Term]) -> Size? { column.min_by(term => term.index)?.index }
