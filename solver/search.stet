// Searches the sums of moves for the cheapest solution, by branch and bound.

import ./elimination { Move }
import ./matrix { Term }
import ./modular { Modulus, Residue }
import ./plan { Level, Plan }

pub data Found { presses: List<Residue>, is_finished: Bool }

// `trial` and `best` are both solutions.
type Search {
  modulus: Modulus,
  costs: [Int],
  trial: List<Residue>,
  best: List<Residue>,
  steps_left: Int,
}

// Starts from any solution. A step is one look at a switch's count, or one change to it.
pub fn cheapest(
  plan: Plan,
  modulus: Modulus,
  costs: [Int],
  first: [Residue],
  max_steps: Int,
) -> Found {
  var search = Search { modulus, costs, trial: copy first, best: copy first, steps_left: max_steps }
  var is_finished = true, from: Size = 0
  for number, to in plan.group_ends {
    // Each group gets a share of the steps, so that a hard one doesn't starve those after it.
    share = search.steps_left / (plan.group_ends.size - number)
    if not search.improve(plan.levels[from..to], share) { is_finished = false }
    from = to
  }

  Found { presses: take search.best, is_finished }
}

// Makes `best` as cheap as it can in one group, and returns true if the search finished.
//
// The full search starts with its last few levels, and in a large group it never gets further. So
// two quicker ones go first, with an eighth of the steps and a quarter.
fn Search.improve(edit self, levels: [Level], max_steps: Int) -> Bool {
  reserve = @steps_left - max_steps
  @descend(levels, @steps_left - max_steps / 8)
  @look_for_bargain(levels, @steps_left - max_steps / 4)
    or @explore(levels, Int.max_value(), reserve)
}

// Makes or undoes one move at a time, for as long as that saves anything.
fn Search.descend(edit self, levels: [Level], reserve: Int) {
  var has_improved = true
  while replace(edit has_improved, false) {
    for level in levels {
      for times in [1, @modulus - 1][..min(2, @modulus - 1)] {
        if @steps_left <= reserve { return }
        presses = level.move.presses
        @steps_left -= presses.size
        if @change_in_cost(presses, times) < 0 {
          matrix.add_multiple(edit @best, presses, times, @modulus)
          has_improved = true
        }
      }
    }
  }
}

fn Search.change_in_cost(self, presses: [Term], times: Residue) -> Int {
  presses.sum(term => {
    count = @best[term.index]
    @costs[term.index] * ((count + times * term.amount) % @modulus - count)
  })
}

// Searches under a low ceiling, which is quick, and raises it by half each time. Returns true if a
// search finished with a solution under its ceiling, since that one is then the cheapest.
fn Search.look_for_bargain(edit self, levels: [Level], reserve: Int) -> Bool {
  var ceiling = 1
  while ceiling < @best_cost(levels) / 2 and @explore(levels, ceiling, reserve) {
    if @best_cost(levels) <= ceiling { return true }
    ceiling += max(ceiling / 2, 1)
  }

  false
}

fn Search.best_cost(self, levels: [Level]) -> Int {
  levels.sum(level => cost_of(level.settles, @costs, @best))
}

// Tries the counts of each level's spare switch in ascending order, like an odometer, and skips
// those that already cost as much as the best, or the ceiling. Returns false if it ran out of
// steps, which is when only `reserve` are left.
//
// It doesn't recurse, since there can be more levels than a stack holds.
fn Search.explore(edit self, levels: [Level], ceiling: Int, reserve: Int) -> Bool {
  var bound = min(@best_cost(levels), ceiling)
  var spent = List.filled(levels.size, 0)  // The cost of what the levels above each one settle.
  var depth: Size = 0, count = 0
  loop {
    level = levels[depth]
    if count == @modulus or spent[depth] + count * @costs[level.move.spare] >= bound {
      if depth == 0 { return true }
      depth -= 1
      count = @trial[levels[depth].move.spare] + 1
      continue
    }

    if @steps_left <= reserve { return false }
    @set_spare(level.move, count)
    @steps_left -= level.settles.size
    cost = spent[depth] + cost_of(level.settles, @costs, @trial)
    if cost >= bound {
      count += 1
    } else if depth + 1 < levels.size {
      depth += 1
      spent[depth] = cost
      count = 0
    } else {
      @keep_trial(levels)
      bound = cost
      count += 1
    }
  }
}

// Makes a move as often as it takes to bring its spare switch to this count.
fn Search.set_spare(edit self, move: Move, count: Residue) {
  times = modular.distance(@trial[move.spare], count, @modulus)
  if times == 0 { return }
  matrix.add_multiple(edit @trial, move.presses, times, @modulus)
  @steps_left -= move.presses.size
}

fn Search.keep_trial(edit self, levels: [Level]) {
  for level in levels {
    for switch in level.settles { @best[switch] = @trial[switch] }
    @steps_left -= level.settles.size
  }
}

fn cost_of(switches: [Size], costs: [Int], presses: [Residue]) -> Int {
  switches.sum(switch => costs[switch] * presses[switch])
}
