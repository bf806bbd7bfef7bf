part of plan

// A switch that no move presses has the same count in every solution.
pub proof fn unsettled_is_fixed(plan: Plan, matrix: Matrix, a: [Int], b: [Int]) {
  require plan.suits(matrix), matrix.are_alike(a, b)
  claim every switch, level in plan.settled_by { level is not none or a[switch] == b[switch] }

  prove every switch, level in plan.settled_by {
    if level is none { a[switch] == b[switch] }
  } by {
    basis.spares_decide_switch(matrix, plan.moves(), a, b, [], switch, matrix.periods[switch], 0)
  }
}

// If solutions agree on the first spares of a group, only its later moves set them apart there.
proof fn later_levels_decide(
  plan: Plan,
  matrix: Matrix,
  from: Int,
  to: Int,
  switch: Int,
  spacing: Int,
  a: [Int],
  b: [Int],
) {
  spec moves = plan.moves()

  require plan.suits(matrix), matrix.are_alike(a, b), 0 <= from <= to <= moves.size
  require are_settled_before(from, moves[..from], plan.settled_by)
  require 0 <= switch < plan.settled_by.size, plan.settled_by[switch] is some(last) and last >= from
  require every at in from..to { entry(a, moves[at].spare) == entry(b, moves[at].spare) }
  require vanishes(matrix.periods[switch], spacing)
  require every at in to..moves.size { vanishes(amount_at(moves[at].presses, switch), spacing) }

  claim vanishes(entry(a, switch) - entry(b, switch), spacing)

  held = moves[from..to].map(move => move.spare)

  basis.spares_decide_switch(matrix, moves, a, b, held, switch, spacing, 0)
}

proof fn group_goes_by_strides(plan: Plan, matrix: Matrix, from: Int, to: Int) {
  require plan.suits(matrix), 0 <= from <= to <= plan.levels.size
  require are_settled_before(from, plan.moves()[..from], plan.settled_by)
  claim go_by_strides(matrix, plan.levels[from..to])

  levels = plan.levels[from..to]
  prove every a: List<Int> {
    every b: List<Int> {
      every depth, level in levels {
        if matrix.are_alike(a, b) and agree_above(a, b, levels, depth) {
          vanishes(entry(a, level.move.spare) - entry(b, level.move.spare), level.move.stride)
        }
      }
    }
  } by {
    prove touches(plan.moves()[from + depth], level.move.spare)
    later_levels_decide(plan, matrix, from, from + depth, level.move.spare, level.move.stride, a, b)
  }
}

proof fn group_decides_switch(
  plan: Plan,
  matrix: Matrix,
  from: Int,
  level: Int,
  switch: Int,
  a: [Int],
  b: [Int],
) {
  require plan.suits(matrix), matrix.are_alike(a, b), 0 <= from <= level < plan.levels.size
  require are_settled_before(from, plan.moves()[..from], plan.settled_by)
  require 0 <= switch < plan.settled_by.size,
    plan.settled_by[switch] is some(last) and last == level
  require every at in from..level + 1 {
    entry(a, plan.levels[at].move.spare) == entry(b, plan.levels[at].move.spare)
  }

  claim entry(a, switch) == entry(b, switch)

  later_levels_decide(plan, matrix, from, level + 1, switch, matrix.periods[switch], a, b)
}

pub proof fn ends_make_groups(plan: Plan, matrix: Matrix, number: Int, from: Int, to: Int) {
  require plan.suits(matrix), 0 <= number < plan.group_ends.size, to == plan.group_ends[number]
  require from == if number == 0 { 0 } else { plan.group_ends[number - 1] }
  claim 0 <= from < to <= plan.levels.size and is_group(matrix, plan.levels[from..to])

  group_goes_by_strides(plan, matrix, from, to)
  levels = plan.levels[from..to]
  prove every a: List<Int> {
    every b: List<Int> {
      every depth, level in levels {
        every switch in level.settles {
          if matrix.are_alike(a, b) and agree_above(a, b, levels, depth + 1) {
            entry(a, switch) == entry(b, switch)
          }
        }
      }
    }
  } by {
    group_decides_switch(plan, matrix, from, from + depth, switch, a, b)
  }

  prove every at in from..to {
    every term in plan.moves()[at].presses { is_settled(levels, term.index) }
  } by {
    if plan.settled_by[term.index] is some(last) {
      prove levels[last - from].settles.has(term.index)
    }
  }

  prove every at in from..to { plan.levels[at].settles.has(plan.levels[at].move.spare) }
}

// The cost of the switches below `limit` that no move presses.
spec fn fixed_costs(settled_by: [Size?], costs: [Int], presses: [Int], limit: Int) -> Int {
  require limit <= settled_by.size

  if limit <= 0 { return 0 }
  own = if settled_by[limit - 1] is none {
    entry(costs, limit - 1) * entry(presses, limit - 1)
  } else {
    0
  }

  fixed_costs(settled_by, costs, presses, limit - 1) + own
}

// The cost of the switches below `limit` that the first levels settle.
spec fn settled_costs(
  settled_by: [Size?],
  costs: [Int],
  presses: [Int],
  levels: Int,
  limit: Int,
) -> Int {
  require limit <= settled_by.size

  if levels <= 0 { return 0 }
  settled_costs(settled_by, costs, presses, levels - 1, limit)
    + switch_costs(settled_at(settled_by, levels - 1, limit), costs, presses)
}

proof fn settled_costs_grow(
  settled_by: [Size?],
  costs: [Int],
  presses: [Int],
  levels: Int,
  switch: Int,
) {
  require 0 <= switch < settled_by.size

  spec own = if settled_by[switch] is some(level) and level < levels {
    entry(costs, switch) * entry(presses, switch)
  } else {
    0
  }

  claim settled_costs(settled_by, costs, presses, levels, switch + 1)
    == settled_costs(settled_by, costs, presses, levels, switch) + own

  if levels > 0 {
    settled_costs_grow(settled_by, costs, presses, levels - 1, switch)
  }
}

proof fn first_costs_split(
  settled_by: [Size?],
  costs: [Int],
  presses: [Int],
  levels: Int,
  limit: Int,
) {
  require 0 <= limit <= settled_by.size
  require every last in settled_by {
    if last is some(level) { level < levels }
  }

  claim inner(presses, costs, limit)
    == fixed_costs(settled_by, costs, presses, limit)
      + settled_costs(settled_by, costs, presses, levels, limit)

  if limit > 0 {
    first_costs_split(settled_by, costs, presses, levels, limit - 1)
    settled_costs_grow(settled_by, costs, presses, levels, limit - 1)
  }
}

proof fn levels_are_settled_costs(
  levels: [Level],
  settled_by: [Size?],
  costs: [Int],
  presses: [Int],
) {
  require every number, level in levels {
    level.settles == settled_at(settled_by, number, settled_by.size)
  }

  claim level_costs(levels, costs, presses)
    == settled_costs(settled_by, costs, presses, levels.size, settled_by.size)

  if levels.size > 0 {
    levels_are_settled_costs(levels[..levels.size - 1], settled_by, costs, presses)
  }
}

proof fn same_fixed_costs(settled_by: [Size?], costs: [Int], a: [Int], b: [Int], limit: Int) {
  require limit <= settled_by.size
  require every switch, level in settled_by {
    level is not none or entry(a, switch) == entry(b, switch)
  }

  claim fixed_costs(settled_by, costs, a, limit) == fixed_costs(settled_by, costs, b, limit)
}

// If two lists of presses agree where no move presses, only the levels make their costs differ.
pub proof fn levels_make_the_difference(
  plan: Plan,
  matrix: Matrix,
  costs: [Int],
  a: [Int],
  b: [Int],
) {
  require plan.suits(matrix)
  require every switch, level in plan.settled_by {
    level is not none or entry(a, switch) == entry(b, switch)
  }

  spec size = matrix.columns.size
  claim inner(a, costs, size) - inner(b, costs, size)
    == level_costs(plan.levels, costs, a) - level_costs(plan.levels, costs, b)

  first_costs_split(plan.settled_by, costs, a, plan.levels.size, size)
  first_costs_split(plan.settled_by, costs, b, plan.levels.size, size)
  levels_are_settled_costs(plan.levels, plan.settled_by, costs, a)
  levels_are_settled_costs(plan.levels, plan.settled_by, costs, b)
  same_fixed_costs(plan.settled_by, costs, a, b, size)
}
