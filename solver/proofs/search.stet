// Why a search that finishes has missed nothing. A *rival* is any other solution, and the counts of
// its spare switches are a reading of the odometer. No rival that the odometer has passed costs
// less than the bound.

part of search

// Whether the levels' moves press every switch where two lists differ.
spec fn keeps_others(levels: [Level], before: [Int], after: [Int]) -> Bool {
  after.size == before.size and every switch in 0..before.size {
    after[switch] == before[switch] or any level in levels { touches(level.move, switch) }
  }
}

// What each stage of the search leaves alone.
spec fn Search.follows(self, before: Search, levels: [Level]) -> Bool {
  @matrix == before.matrix
    and @costs == before.costs
    and @steps_left <= before.steps_left
    and @matrix.are_alike(@trial, before.trial)
    and keeps_others(levels, before.best, @best)
}

spec fn is_floor(
  matrix: Matrix,
  costs: [Int],
  levels: [Level],
  solution: [Int],
  bound: Int,
) -> Bool {
  every rival: List<Int> {
    if matrix.are_alike(rival, solution) { level_costs(levels, costs, rival) >= bound }
  }
}

spec fn is_cheapest(
  matrix: Matrix,
  costs: [Int],
  levels: [Level],
  solution: [Int],
  best: [Int],
) -> Bool {
  is_floor(matrix, costs, levels, solution, level_costs(levels, costs, best))
}

spec fn are_spent(spent: [Int], levels: [Level], costs: [Int], trial: [Int], depth: Int) -> Bool {
  depth < spent.size
    and depth < levels.size
    and every at in 0..depth + 1 { spent[at] == level_costs(levels[..at], costs, trial) }
}

// Whether the bound holds for the rivals that part from the trial at this level, below `count`.
spec fn is_covered(
  matrix: Matrix,
  costs: [Int],
  levels: [Level],
  trial: [Int],
  depth: Int,
  count: Int,
  bound: Int,
) -> Bool {
  0 <= depth < levels.size and every rival: List<Int> {
    if matrix.are_alike(rival, trial)
        and agree_above(rival, trial, levels, depth)
        and entry(rival, levels[depth].move.spare) < count {
      level_costs(levels, costs, rival) >= bound
    }
  }
}

spec fn has_reached(
  matrix: Matrix,
  costs: [Int],
  levels: [Level],
  trial: [Int],
  depth: Int,
  count: Int,
  bound: Int,
) -> Bool {
  is_covered(matrix, costs, levels, trial, depth, count, bound) and every above in 0..depth {
    is_covered(matrix, costs, levels, trial, above, entry(trial, levels[above].move.spare), bound)
  }
}

proof fn same_level_costs(levels: [Level], costs: [Int], a: [Int], b: [Int]) {
  require every level in levels { agree_on(a, b, level.settles) }
  claim level_costs(levels, costs, a) == level_costs(levels, costs, b)

  if levels.size > 0 { same_level_costs(levels[..levels.size - 1], costs, a, b) }
}

spec fn are_natural(values: [Int]) -> Bool {
  every value in values { value >= 0 }
}

proof fn switches_cost_at_least(switches: [Size], costs: [Int], presses: [Int]) {
  require are_natural(costs), are_natural(presses)
  claim switch_costs(switches, costs, presses) >= 0
  claim every switch in switches {
    switch_costs(switches, costs, presses) >= entry(costs, switch) * entry(presses, switch)
  }

  if switches.size > 0 {
    switches_cost_at_least(switches[..switches.size - 1], costs, presses)
  }
}

proof fn levels_cost_at_least(levels: [Level], costs: [Int], presses: [Int], depth: Int) {
  require are_natural(costs), are_natural(presses), 0 <= depth <= levels.size
  decreases levels.size - depth
  claim level_costs(levels, costs, presses) >= level_costs(levels[..depth], costs, presses)

  if depth < levels.size { levels_cost_at_least(levels, costs, presses, depth + 1) }
}

proof fn same_costs_above(
  matrix: Matrix,
  costs: [Int],
  levels: [Level],
  a: [Int],
  b: [Int],
  depth: Int,
) {
  require is_group(matrix, levels), matrix.are_alike(a, b), agree_above(a, b, levels, depth)
  require 0 <= depth <= levels.size
  claim level_costs(levels[..depth], costs, a) == level_costs(levels[..depth], costs, b)

  same_level_costs(levels[..depth], costs, a, b)
}

// No rival parts from the trial by less than a stride.
proof fn stride_is_skipped(matrix: Matrix, levels: [Level], trial: [Int], depth: Int) {
  require is_group(matrix, levels), 0 <= depth < levels.size

  spec move = levels[depth].move
  claim every rival: List<Int> {
    if matrix.are_alike(rival, trial) and agree_above(rival, trial, levels, depth) {
      not (0 < entry(rival, move.spare) - entry(trial, move.spare) < move.stride)
    }
  }
}

// No rival has a lower count than the one that a level starts from.
proof fn level_is_begun(
  matrix: Matrix,
  costs: [Int],
  levels: [Level],
  trial: [Int],
  depth: Int,
  count: Int,
  bound: Int,
) {
  require is_group(matrix, levels), matrix.allows(trial), 0 <= depth < levels.size

  spec move = levels[depth].move

  require count == entry(trial, move.spare) % move.stride

  claim is_covered(matrix, costs, levels, trial, depth, count, bound)
  claim 0 <= count < matrix.modulus and vanishes(count - entry(trial, move.spare), move.stride)

  prove vanishes(count - entry(trial, move.spare), move.stride)
  prove every rival: List<Int> {
    if matrix.are_alike(rival, trial) and agree_above(rival, trial, levels, depth) {
      entry(rival, move.spare) >= count
    }
  } by {
    prove vanishes(entry(rival, move.spare) - entry(trial, move.spare), move.stride)
  }
}

// If the spare switch alone would reach the bound, so would any higher count of it.
proof fn level_is_exhausted(
  matrix: Matrix,
  costs: [Int],
  levels: [Level],
  trial: [Int],
  depth: Int,
  count: Int,
  bound: Int,
) {
  require is_group(matrix, levels), are_natural(costs)
  require has_reached(matrix, costs, levels, trial, depth, count, bound)

  spec spare = levels[depth].move.spare

  require count >= entry(matrix.periods, spare)
    or level_costs(levels[..depth], costs, trial) + count * entry(costs, spare) >= bound

  claim if depth == 0 {
    is_floor(matrix, costs, levels, trial, bound)
  } else {
    has_reached(
      matrix,
      costs,
      levels,
      trial,
      depth - 1,
      entry(trial, levels[depth - 1].move.spare) + levels[depth - 1].move.stride,
      bound,
    )
  }

  prove every rival: List<Int> {
    if matrix.are_alike(rival, trial) and agree_above(rival, trial, levels, depth) {
      level_costs(levels, costs, rival) >= bound
    }
  } by {
    same_costs_above(matrix, costs, levels, rival, trial, depth)
    levels_cost_at_least(levels, costs, rival, depth + 1)
    switches_cost_at_least(levels[depth].settles, costs, rival)
  }

  if depth > 0 { stride_is_skipped(matrix, levels, trial, depth - 1) }
}

// If what's settled so far reaches the bound, no later move can help.
proof fn count_is_ruled_out(
  matrix: Matrix,
  costs: [Int],
  levels: [Level],
  trial: [Int],
  depth: Int,
  bound: Int,
  new_bound: Int,
) {
  require is_group(matrix, levels), are_natural(costs), 0 <= depth < levels.size

  spec count = entry(trial, levels[depth].move.spare)

  require has_reached(matrix, costs, levels, trial, depth, count, bound)
  require new_bound <= bound, new_bound <= level_costs(levels[..depth + 1], costs, trial)

  claim has_reached(
    matrix,
    costs,
    levels,
    trial,
    depth,
    count + levels[depth].move.stride,
    new_bound,
  )

  stride_is_skipped(matrix, levels, trial, depth)
  prove every rival: List<Int> {
    if matrix.are_alike(rival, trial) and agree_above(rival, trial, levels, depth + 1) {
      level_costs(levels, costs, rival) >= new_bound
    }
  } by {
    same_costs_above(matrix, costs, levels, rival, trial, depth + 1)
    levels_cost_at_least(levels, costs, rival, depth + 1)
  }
}

// A level's move changes nothing that the levels above it have settled.
proof fn trial_is_moved(
  matrix: Matrix,
  costs: [Int],
  levels: [Level],
  before: [Int],
  after: [Int],
  spent: [Int],
  depth: Int,
  count: Int,
  bound: Int,
) {
  require is_group(matrix, levels), matrix.are_alike(before, after)
  require has_reached(matrix, costs, levels, before, depth, count, bound)
  require are_spent(spent, levels, costs, before, depth)
  require every switch in 0..after.size {
    touches(levels[depth].move, switch) or after[switch] == before[switch]
  }

  claim has_reached(matrix, costs, levels, after, depth, count, bound)
  claim are_spent(spent, levels, costs, after, depth)

  prove agree_above(before, after, levels, depth)
  prove every at in 0..depth + 1 {
    level_costs(levels[..at], costs, before) == level_costs(levels[..at], costs, after)
  } by {
    same_costs_above(matrix, costs, levels, before, after, at)
  }

  prove every rival: List<Int> {
    if matrix.are_alike(rival, after) { matrix.are_alike(rival, before) }
  }
}

// A solution is still one when a group's switches take their counts from the trial. To see why,
// make the group's moves until its spares agree with the trial's. Those above `depth` already do.
proof fn splice_is_alike(
  matrix: Matrix,
  levels: [Level],
  trial: [Int],
  solution: [Int],
  splice: [Int],
  depth: Int,
) {
  require is_group(matrix, levels), matrix.are_alike(solution, trial), 0 <= depth <= levels.size
  require agree_above(solution, trial, levels, depth), keeps_others(levels, solution, splice)
  require every level in levels { agree_on(splice, trial, level.settles) }
  decreases levels.size - depth
  claim matrix.are_alike(splice, trial)

  if depth < levels.size {
    move = levels[depth].move

    // The two are whole strides apart here, so the move can close the gap.
    prove vanishes(entry(solution, move.spare) - entry(trial, move.spare), move.stride)
    closer = basis.with_spare(matrix, solution, move, trial[move.spare])
    basis.spare_is_set(matrix, solution, move, trial[move.spare])
    splice_is_alike(matrix, levels, trial, closer, splice, depth + 1)
  } else {
    prove every level in levels { agree_on(solution, trial, level.settles) }
    prove every level in levels {
      every term in level.move.presses { solution[term.index] == splice[term.index] }
    }
  }
}

spec fn group_of(plan: Plan, number: Int) -> [Level] {
  (from, to) = (entry(plan.group_ends, number - 1), entry(plan.group_ends, number))
  if 0 <= from <= to <= plan.levels.size { plan.levels[from..to] } else { [] }
}

// Whether `best` is a solution that's the cheapest in every group but these.
spec fn Search.has_finished_all_but(self, plan: Plan, groups: [Size], first: [Int]) -> Bool {
  @matrix.are_alike(@trial, first)
    and are_below(groups, plan.group_ends.size)
    and every number in 0..plan.group_ends.size {
      groups.has(number) or is_cheapest(@matrix, @costs, group_of(plan, number), first, @best)
    }
}

// Groups have no switch in common, so searching one leaves the others' costs alone.
proof fn other_group_is_kept(
  plan: Plan,
  matrix: Matrix,
  costs: [Int],
  before: [Int],
  after: [Int],
  number: Int,
  other: Int,
) {
  require plan.suits(matrix), keeps_others(group_of(plan, number), before, after)
  require 0 <= number < plan.group_ends.size, 0 <= other < plan.group_ends.size, other != number
  claim level_costs(group_of(plan, other), costs, before)
    == level_costs(group_of(plan, other), costs, after)

  ends_ascend(plan, matrix, min(number, other), max(number, other) - 1)
  same_level_costs(group_of(plan, other), costs, before, after)
}

proof fn ends_ascend(plan: Plan, matrix: Matrix, low: Int, high: Int) {
  require plan.suits(matrix), 0 <= low <= high < plan.group_ends.size
  decreases high
  claim plan.group_ends[low] <= plan.group_ends[high]

  if low < high { ends_ascend(plan, matrix, low, high - 1) }
}

proof fn group_is_improved(
  plan: Plan,
  before: Search,
  after: Search,
  first: [Int],
  number: Size,
  were_unfinished: [Size],
  unfinished: [Size],
) {
  spec matrix = before.matrix
  spec costs = before.costs
  spec group = group_of(plan, number)

  require plan.suits(matrix), before.has_finished_all_but(plan, were_unfinished, first)
  require number < plan.group_ends.size, after.follows(before, group)
  require are_below(unfinished, plan.group_ends.size)
  require every other in were_unfinished { other == number or unfinished.has(other) }
  require unfinished.has(number) or is_cheapest(matrix, costs, group, after.trial, after.best)

  claim after.has_finished_all_but(plan, unfinished, first)

  basis.alike_is_transitive(matrix, after.trial, before.trial, first)
  prove every other in 0..plan.group_ends.size {
    unfinished.has(other) or is_cheapest(matrix, costs, group_of(plan, other), first, after.best)
  } by {
    if other != number {
      other_group_is_kept(plan, matrix, costs, before.best, after.best, number, other)
    }
  }
}

// The cheapest of each group add up to the cheapest of them all.
proof fn groups_add_up(plan: Plan, search: Search, first: [Int], count: Int) {
  require plan.suits(search.matrix), search.has_finished_all_but(plan, [], first)
  require 0 <= count <= plan.group_ends.size

  spec levels = plan.levels[..entry(plan.group_ends, count - 1)]
  claim is_cheapest(search.matrix, search.costs, levels, first, search.best)

  if count > 0 { groups_add_up(plan, search, first, count - 1) }
}

proof fn all_groups_are_done(plan: Plan, search: Search, first: [Int]) {
  spec matrix = search.matrix
  spec costs = search.costs

  require plan.suits(matrix), search.has_finished_all_but(plan, [], first)

  claim every rival: List<Int> {
    if matrix.are_alike(rival, first) {
      inner(rival, costs, first.size) >= inner(search.best, costs, first.size)
    }
  } by {
    groups_add_up(plan, search, first, plan.group_ends.size)
    basis.alike_is_transitive(matrix, search.best, search.trial, first)
    unsettled_is_fixed(plan, matrix, search.best, first)
    unsettled_is_fixed(plan, matrix, rival, first)
    levels_make_the_difference(plan, matrix, costs, rival, search.best)
  }
}
