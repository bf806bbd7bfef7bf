// Searches the sums of moves for the cheapest solution, by branch and bound.

part proofs/costs, proofs/search

import ./basis { is_move, touches }
import ./elimination { Move }
import ./matrix { Matrix, Term, agree_on, are_below, entry, fits, inner }
import ./modular { Residue, vanishes }
import ./plan {
  Level, Plan, agree_above, ends_make_groups, is_group, is_settled, level_costs,
  levels_make_the_difference, switch_costs, unsettled_is_fixed,
}

// An amount of work. One step is about a look at a switch's count, or a change to it.
pub type Steps = Int where it >= 0

// Each turn of the odometer takes about this many steps, on top of the counts that it reads and
// changes. If the moves are short, that's most of the time.
const steps_per_turn = 3

pub data Found { presses: List<Residue>, is_finished: Bool, steps_left: Steps }

// The odometer turns `trial`, and `best` is the cheapest solution so far.
type Search {
  matrix: read Matrix,
  costs: [Int],
  trial: List<Residue>,
  best: List<Residue>,
  steps_left: Steps,
}
  claim @matrix.are_alike(@best, @trial)
  claim @matrix.is_valid() and are_costs(@matrix, @costs)

// Starts from any solution.
pub fn cheapest(
  plan: Plan,
  matrix: Matrix,
  costs: [Int],
  first: [Residue],
  max_steps: Steps,
) -> Found {
  proved require plan.suits(matrix), matrix.allows(first), are_costs(matrix, costs)
  claim never panics
  claim matrix.are_alike(result.presses, first)
  claim if result.is_finished {
    every rival: List<Int> {
      if matrix.are_alike(rival, first) {
        inner(rival, costs, first.size) >= inner(result.presses, costs, first.size)
      }
    }
  }

  claim result.is_finished or plan.levels.size > 0
  claim result.is_finished or result.steps_left == 0
  claim moves_tried() <= max_steps - result.steps_left

  var search = Search { matrix, costs, trial: copy first, best: copy first, steps_left: max_steps }
  var unfinished = List.filled_by(plan.group_ends.size, number => Size(number))

  // If a round leaves steps over, the groups that ran short start again with those.
  loop {
    decreases unfinished.size

    unfinished = search.improve_each(plan, unfinished, proof_only(first))
    if unfinished.is_empty() or search.steps_left == 0 { break }
  }

  is_finished = unfinished.is_empty()
  proof if is_finished { all_groups_are_done(plan, search, first) }
  Found { presses: take search.best, is_finished, steps_left: search.steps_left }
}

// Gives each of these groups a share of the steps, so that a hard one doesn't starve those after
// it. Returns the ones that didn't finish.
fn Search.improve_each(
  edit self,
  plan: Plan,
  groups: [Size],
  first: ProofOnly<List<Residue>>,
) -> List<Size> {
  proved require plan.suits(@matrix), @has_finished_all_but(plan, groups, first)
  claim @matrix == old @matrix and @costs == old @costs
  claim @has_finished_all_but(plan, result, first)
  claim result.is_empty() or result.size < groups.size or @steps_left == 0
  claim moves_tried() <= old @steps_left - @steps_left
  claim never panics

  var unfinished = List<Size>()
  for done, number in groups {
    // A group that has finished stays the cheapest while the others are searched.
    invariant @has_finished_all_but(plan, unfinished + groups[done..], first)

    // The last group's share is all that's left, so it either finishes or uses that up.
    invariant done == 0 or done < groups.size or unfinished.size < done or @steps_left == 0

    spec before = self
    spec were_unfinished = unfinished + groups[done..]
    (from, to) = (plan.group_start(number), plan.group_ends[number])
    proof ends_make_groups(plan, @matrix, number, from, to)
    share = @steps_left / (groups.size - done)
    if not @improve(plan.levels[from..to], share) { unfinished.push(number) }
    proof group_is_improved(
      plan,
      before,
      self,
      first,
      number,
      were_unfinished,
      unfinished + groups[done + 1..],
    )
  }

  unfinished
}

// Makes `best` as cheap as it can in one group, and returns true if the search finished.
//
// The full search starts with its last few levels, and in a large group it never gets further. So
// two quicker ones go first, with an eighth of the steps and a quarter.
fn Search.improve(edit self, levels: [Level], max_steps: Steps) -> Bool {
  proved require is_group(@matrix, levels), max_steps <= @steps_left
  claim @follows(old self, levels)
  claim if result { is_cheapest(@matrix, @costs, levels, @trial, @best) }
  claim result or old @steps_left - @steps_left >= max_steps
  claim moves_tried() <= old @steps_left - @steps_left

  reserve = @steps_left - max_steps
  @descend(levels, @steps_left - max_steps / 8)
  @look_for_bargain(levels, max(@steps_left - max_steps / 4, 0))
    or @explore(levels, Int.max_value(), reserve)
}

// Makes or undoes one move at a time, for as long as that saves anything.
fn Search.descend(edit self, levels: [Level], reserve: Steps) {
  proved require is_group(@matrix, levels)
  claim @follows(old self, levels)
  claim moves_tried() <= old @steps_left - @steps_left
  claim never panics

  var has_improved = true
  while replace(edit has_improved, false) {
    decreases @steps_left + Int(has_improved)

    spec left = @steps_left
    for level in levels {
      invariant @steps_left + Int(has_improved) <= left
      invariant moves_tried() <= old @steps_left - @steps_left

      for times in [1, @matrix.modulus - 1][..min(2, @matrix.modulus - 1)] {
        invariant moves_tried() <= old @steps_left - @steps_left

        if @steps_left <= reserve { return }
        presses = level.move.presses
        spend(edit @steps_left, presses.size)
        if @change_in_cost(presses, times) < 0 {
          spec dearer = @best
          @matrix.add_presses(edit @best, presses, times)
          proof basis.move_keeps_effect(@matrix, dearer, @best, presses, times)
          proof basis.alike_is_shared(@matrix, dearer, @best, @trial)
          spend(edit @steps_left, presses.size)
          has_improved = true
        }
      }
    }
  }
}

fn Search.change_in_cost(self, presses: [Term], times: Residue) -> Int {
  proved require fits(presses, @best.size, @matrix.modulus),
    presses.all_distinct(term => term.index)
  claim never panics

  var change = 0
  for at, term in presses {
    invariant change.abs() <= (@matrix.modulus - 1) * price_of_terms(presses[..at], @costs)

    proof move_is_affordable(@matrix, @costs, presses[..at + 1])
    (count, period) = (@best[term.index], @matrix.periods[term.index])
    change += @costs[term.index] * ((count + times * term.amount) % period - count)
  }

  change
}

// Searches under a low ceiling, which is quick, and raises it by half each time. Returns true if a
// search finished with a solution under its ceiling, since that one is then the cheapest.
fn Search.look_for_bargain(edit self, levels: [Level], reserve: Steps) -> Bool {
  proved require is_group(@matrix, levels)
  claim @follows(old self, levels)
  claim if result { is_cheapest(@matrix, @costs, levels, @trial, @best) }
  claim moves_tried() <= old @steps_left - @steps_left

  var ceiling = 1
  while @steps_left > reserve and ceiling < @best_cost(levels) / 2 {
    decreases Int.max_value() - ceiling

    if not @explore(levels, ceiling, reserve) { break }
    if @best_cost(levels) <= ceiling { return true }
    ceiling += max(ceiling / 2, 1)
  }

  false
}

fn Search.best_cost(edit self, levels: [Level]) -> Int {
  proved require is_group(@matrix, levels)
  claim result == level_costs(levels, @costs, @best)
  claim @trial == old @trial and @best == old @best and @follows(old self, levels)
  claim never panics
  claim @steps_left == max(old @steps_left - settled_count(levels), 0)

  var cost = 0
  for depth, level in levels {
    proof level_is_affordable(@matrix, @costs, levels, @best, depth)
    cost += cost_of(level.settles, @costs, @best)
    spend(edit @steps_left, level.settles.size)
  }

  cost
}

// Tries the counts of each level's spare switch in ascending order, like an odometer, and skips
// those that already cost as much as the best, or the ceiling. Returns false if it ran out of
// steps, which is when only `reserve` are left.
//
// It doesn't recurse, since there can be more levels than a stack holds.
fn Search.explore(edit self, levels: [Level], ceiling: Int, reserve: Steps) -> Bool {
  proved require is_group(@matrix, levels)
  claim @follows(old self, levels)
  claim if result {
    is_floor(@matrix, @costs, levels, @trial, min(ceiling, level_costs(levels, @costs, @best)))
  }

  claim level_costs(levels, @costs, @best) <= Int.max_value()
  claim never panics
  claim result or @steps_left <= reserve
  claim moves_tried() <= old @steps_left - @steps_left

  var bound = min(@best_cost(levels), ceiling)
  var spent = List.filled(levels.size, 0)  // The cost of what the levels above each one settle.
  var depth: Size = 0, count: Int = lowest_count(levels[0].move, @trial)
  proof level_is_begun(@matrix, @costs, levels, @trial, 0, count, bound)
  loop {
    decreases (@steps_left, depth)
    invariant moves_tried() <= old @steps_left - @steps_left
    invariant @follows(old self, levels)
      and bound == min(ceiling, level_costs(levels, @costs, @best))
    invariant are_spent(spent, levels, @costs, @trial, depth)
    invariant spent.size == levels.size and 0 <= count < 2 * @matrix.modulus
    invariant vanishes(count - entry(@trial, levels[depth].move.spare), levels[depth].move.stride)

    // No solution that the odometer has passed costs less than the bound.
    invariant has_reached(@matrix, @costs, levels, @trial, depth, count, bound)

    level = levels[depth]
    proof level_is_affordable(@matrix, @costs, levels, @trial, depth)
    spare = level.move.spare
    if count >= @matrix.periods[spare] or spent[depth] + count * @costs[spare] >= bound {
      proof level_is_exhausted(@matrix, @costs, levels, @trial, depth, count, bound)
      if depth == 0 { return true }
      depth -= 1
      count = @trial[levels[depth].move.spare] + levels[depth].move.stride
      continue
    }

    if @steps_left <= reserve { return false }
    spec earlier = @trial
    @set_spare(level.move, count)
    proof trial_is_moved(@matrix, @costs, levels, earlier, @trial, spent, depth, count, bound)
    spend(edit @steps_left, steps_per_turn + level.settles.size)
    proof level_is_affordable(@matrix, @costs, levels, @trial, depth)
    cost = spent[depth] + cost_of(level.settles, @costs, @trial)
    if cost >= bound {
      proof count_is_ruled_out(@matrix, @costs, levels, @trial, depth, bound, bound)
      count += level.move.stride
    } else if depth + 1 < levels.size {
      depth += 1
      spent[depth] = cost
      count = lowest_count(levels[depth].move, @trial)
      proof level_is_begun(@matrix, @costs, levels, @trial, depth, count, bound)
    } else {
      proof count_is_ruled_out(@matrix, @costs, levels, @trial, depth, bound, cost)
      @keep_trial(levels)
      proof same_level_costs(levels, @costs, @best, @trial)
      bound = cost
      count += level.move.stride
    }
  }
}

// Returns the lowest count that a move can bring its spare switch to. Most strides are 1, and the
// odometer would be slower if it divided by those.
inline fn lowest_count(move: Move, presses: [Residue]) -> Residue {
  if move.stride == 1 { 0 } else { presses[move.spare] % move.stride }
}

// Makes a move as often as it takes to bring its spare switch to this count.
fn Search.set_spare(edit self, move: Move, count: Residue) {
  proved require @matrix.is_valid(), is_move(@matrix, move), count < @matrix.periods[move.spare]
  proved require vanishes(count - entry(@trial, move.spare), move.stride)
  claim never panics
  claim @matrix.are_alike(old @trial, @trial) and @trial[move.spare] == count
  claim every switch in 0..@trial.size {
    touches(move, switch) or @trial[switch] == (old @trial)[switch]
  }

  claim @steps_left <= old @steps_left
  claim @trial == old @trial or @steps_left == max(old @steps_left - move.presses.size, 0)

  distance = modular.distance(@trial[move.spare], count, @matrix.periods[move.spare])
  if distance == 0 { return }
  proof modular.quotient_is_exact(distance, move.stride)
  times: Residue = if distance == move.stride { 1 } else { distance / move.stride }
  @matrix.add_presses(edit @trial, move.presses, times)
  proof basis.move_keeps_effect(@matrix, old @trial, @trial, move.presses, times)
  proof basis.alike_is_transitive(@matrix, @best, old @trial, @trial)
  spend(edit @steps_left, move.presses.size)
}

fn Search.keep_trial(edit self, levels: [Level]) {
  proved require is_group(@matrix, levels)
  claim never panics
  claim @trial == old @trial and @follows(old self, levels)
  claim every level in levels { agree_on(@best, @trial, level.settles) }
  claim @steps_left == max(old @steps_left - settled_count(levels), 0)

  for level in levels {
    for switch in level.settles { @best[switch] = @trial[switch] }

    spend(edit @steps_left, level.settles.size)
  }

  proof splice_is_alike(@matrix, levels, @trial, old @best, @best, 0)
}

// Work that has begun is finished, so the last of it may take more steps than were left.
inline fn spend(edit steps_left: Steps, steps: Steps) { steps_left = max(steps_left - steps, 0) }

fn cost_of(switches: [Size], costs: [Int], presses: [Residue]) -> Int {
  proved require presses.size == costs.size, are_below(switches, costs.size), are_natural(costs)
  proved require switch_costs(switches, costs, presses) <= Int.max_value()
  claim result == switch_costs(switches, costs, presses)
  claim never panics

  var cost = 0
  for at, switch in switches {
    invariant cost >= 0 and cost == switch_costs(switches[..at], costs, presses)

    proof switches_cost_at_least(switches[at + 1..], costs, presses)
    prove switch_costs(switches[..at + 1], costs, presses) <= Int.max_value()
    cost += costs[switch] * presses[switch]
  }

  cost
}

// The claims are written in terms of these definitions, which are never compiled.

// Whether each switch has a cost, and the dearest presses of all cost no more than an Int holds.
pub spec fn are_costs(matrix: Matrix, costs: [Int]) -> Bool {
  costs.size == matrix.columns.size
    and (every cost in costs { cost >= 0 })
    and (matrix.modulus - 1) * costs.sum() <= Int.max_value()
}

// How many moves have been priced, or set on the odometer.
spec fn moves_tried() -> Int {
  Search.change_in_cost.calls.size + Search.set_spare.calls.size
}

spec fn settled_count(levels: [Level]) -> Int { levels.sum(level => level.settles.size) }
