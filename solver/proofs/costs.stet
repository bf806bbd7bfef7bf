// Why no cost overflows. Each sum that the search works out has a switch at most once, so it's no
// more than the cost of pressing them all `modulus - 1` times.

part of search

// The cost of pressing each of these once.
spec fn price(switches: [Size], costs: [Int]) -> Int {
  switches.sum(switch => entry(costs, switch))
}

proof fn price_is_bounded(switches: [Size], costs: [Int]) {
  require switches.all_distinct(switch => switch), are_natural(costs)
  decreases switches.size
  claim price(switches, costs) <= costs.sum()

  if switches.last() is some(last) {
    others = switches[..switches.size - 1]
    unpaid = if last < costs.size { costs.with_item_at(last, 0) } else { costs }
    price_is_bounded(others, unpaid)
  }
}

proof fn switches_cost_at_most(switches: [Size], costs: [Int], presses: [Int], most: Int) {
  require are_natural(costs), every switch in switches { entry(presses, switch) <= most }
  claim switch_costs(switches, costs, presses) <= most * price(switches, costs)

  if switches.size > 0 {
    switches_cost_at_most(switches[..switches.size - 1], costs, presses, most)
  }
}

// The switches that the levels above this one settle.
spec fn settled_above(levels: [Level], depth: Int) -> [Size] {
  require depth <= levels.size

  if depth <= 0 { [] } else { settled_above(levels, depth - 1) + levels[depth - 1].settles }
}

proof fn settled_once(matrix: Matrix, levels: [Level], depth: Int) {
  require is_group(matrix, levels), 0 <= depth <= levels.size
  claim settled_above(levels, depth).all_distinct(switch => switch)
  claim every switch in settled_above(levels, depth) {
    every later in depth..levels.size { not touches(levels[later].move, switch) }
  }

  if depth > 0 { settled_once(matrix, levels, depth - 1) }
}

proof fn settled_above_costs(levels: [Level], costs: [Int], presses: [Int], depth: Int) {
  require 0 <= depth <= levels.size
  claim level_costs(levels[..depth], costs, presses)
    == switch_costs(settled_above(levels, depth), costs, presses)

  if depth > 0 { settled_above_costs(levels, costs, presses, depth - 1) }
}

// The cost of the levels above this one leaves room for any counts of its own switches.
proof fn level_is_affordable(
  matrix: Matrix,
  costs: [Int],
  levels: [Level],
  presses: [Int],
  depth: Int,
) {
  require is_group(matrix, levels), are_costs(matrix, costs), matrix.allows(presses)
  require 0 <= depth < levels.size

  spec most = matrix.modulus - 1
  spec own = levels[depth].settles
  spec above = level_costs(levels[..depth], costs, presses)
  claim above >= 0 and are_below(own, costs.size)
  claim above + switch_costs(own, costs, presses)
    == level_costs(levels[..depth + 1], costs, presses)
  claim above + switch_costs(own, costs, presses) <= Int.max_value()
  claim above + most * costs[levels[depth].move.spare] <= Int.max_value()

  earlier = settled_above(levels, depth)
  settled_once(matrix, levels, depth + 1)
  settled_above_costs(levels, costs, presses, depth)
  price_is_bounded(earlier + own, costs)
  switches_cost_at_most(earlier, costs, presses, most)
  switches_cost_at_most(own, costs, presses, most)
  prove price(earlier, costs) + price(own, costs) <= costs.sum()
  prove costs[levels[depth].move.spare] <= price(own, costs)
}

proof fn move_is_affordable(matrix: Matrix, costs: [Int], presses: [Term]) {
  require are_costs(matrix, costs), presses.all_distinct(term => term.index)
  claim (matrix.modulus - 1) * price_of_terms(presses, costs) <= Int.max_value()

  price_is_bounded(presses.map(term => term.index), costs)
}

spec fn price_of_terms(presses: [Term], costs: [Int]) -> Int {
  presses.sum(term => entry(costs, term.index))
}
