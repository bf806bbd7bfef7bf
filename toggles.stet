// Finds which switches to press to reach a target, when each switch flips or cycles several
// indicators at once. Switches and indicators are numbered from 0.

pub module

part indicators, panel, proofs/scaling, proofs/solution

import big
import ./solver/basis
import ./solver/census
import ./solver/equations { Solutions }
import ./solver/matrix { Matrix, Term, amount_at, are_below, entry, inner }
import ./solver/modular { Divisor, Modulus, Residue, vanishes }
import ./solver/period
import ./solver/plan { Plan }
import ./solver/search

// A limit on the search. One step is about a look at a switch's count, or a change to it, and this
// many take a second or two, or up to 20 if a million switches are linked.
pub const default_max_steps = 1_000_000_000

// The first two are only for presses that cost no more than the budget.
pub type Outcome =
  | cheapest(Solution)    // The search finished, so no solution costs less.
  | best_found(Solution)  // The search was cut short, so a cheaper one may exist.
  | impossible(Obstacle)
  | over_budget(OverBudget)           // The search finished, so no solution fits the budget.
  | best_found_over_budget(Solution)  // The search was cut short, so one that fits may exist.

// Only the presses and their cost depend on how far the search got.
pub data Solution {
  presses: List<Int>,  // How often to press each switch, which is less than its period.
  cost: Int,
  solution_count: big.Nat,  // How many such lists of presses reach the target, at any cost.
  needed: List<Int>,        // The switches that all of those press, in ascending order.
}

// The cheapest solution, and the least that the budget has to rise by for any solution to fit.
pub data OverBudget { solution: Solution, shortfall: Int }

// Why a target can't be reached. Multiply each reading by its weight, and add them up modulo the
// cycle. No switch changes that sum, and nor does wrapping around, but it differs between the start
// and the target.
pub data Obstacle { weights: List<Int>, start_sum: Int, target_sum: Int }

// Finds presses that turn the starting readings into the target, or shows that there are none.
//
// Finding the cheapest can take time that's exponential in the number of switches, so that search
// stops after about `max_steps`. The elimination that comes before it always runs to its end.
//
// The budget is the most that the presses may cost, and no presses cost more than its default. It
// decides the kind of outcome, and has no effect on the search.
pub fn Panel.solve(
  self,
  start: [Int],
  target: [Int],
  max_steps: Int = default_max_steps,
  budget: Int = Int.max_value(),
) -> Outcome fails InputError {
  claim succeeds == (@accepts(start) and @accepts(target) and max_steps >= 0 and budget >= 0)
  claim if fails error {
    @is_fault_of(error, :start, start, @indicators.count)
      or @is_fault_of(error, :target, target, @indicators.count)
      or (error == :negative_max_steps(max_steps) and max_steps < 0)
      or (error == :negative_budget(budget) and budget < 0)
  }

  // Any other refusal comes before the budget's.
  claim if fails :negative_budget(_) { @accepts(start) and @accepts(target) and max_steps >= 0 }

  // The presses stay below the periods, and give exactly the target, at the cost that's stated.
  claim if succeeds and result.solution() is some(solution) {
    @reaches(start, solution.presses, target) and solution.cost == @cost_of(solution.presses)
  }

  // No solution costs less than one that's called cheapest.
  claim if succeeds and result is :cheapest(solution) | :over_budget(OverBudget { solution, .. }) {
    every presses: List<Int> {
      if @reaches(start, presses, target) { @cost_of(presses) >= solution.cost }
    }
  }

  // The kind of outcome says whether the presses cost more than the budget.
  claim if succeeds and result.solution() is some(solution) {
    (@cost_of(solution.presses) > budget)
      == (result is :over_budget(_) | :best_found_over_budget(_))
  }

  // The shortfall is enough to pay for the presses, and with any less no solution fits.
  claim if succeeds and result is :over_budget(over) {
    @cost_of(over.solution.presses) == budget + over.shortfall and every presses: List<Int> {
      if @reaches(start, presses, target) { @cost_of(presses) >= budget + over.shortfall }
    }
  }

  // A switch is listed as needed exactly when every solution presses it.
  claim if succeeds and result.solution() is some(solution) {
    @needs(solution.needed, start, target)
  }

  // The number of solutions is exact.
  claim if succeeds and result.solution() is some(solution) {
    @has_solutions(solution.solution_count.value(), start, target)
  }

  // A lone solution is called cheapest, whatever the limit.
  claim if succeeds and result is :best_found(solution) | :best_found_over_budget(solution) {
    solution.solution_count.value() > 1
  }

  // An obstacle is what it says it is, and no presses get past it.
  claim if succeeds and result is :impossible(obstacle) {
    @is_obstacle(obstacle, start, target)
      and every presses: List<Int> { not @reaches(start, presses, target) }
  }

  // It always returns or fails. The only recursion is in multiplying out the count, by halves.
  claim never panics except ["deep recursion"]
  claim terminates

  // There's at most one search, and it has the caller's limit.
  claim search.cheapest.calls.size <= 1
  claim before search.cheapest(max_steps: limit) { limit == max_steps }

  // It never settles for the best so far while there are steps left.
  claim if succeeds and result is :best_found(_) | :best_found_over_budget(_) {
    search.cheapest returned search.Found { steps_left: 0, .. }
  }

  @check_readings(:start, start)
  @check_readings(:target, target)
  if max_steps < 0 { fail :negative_max_steps(max_steps) }
  if budget < 0 { fail :negative_budget(budget) }

  (scaled_start, scaled_target) = (@indicators.all_scaled(start), @indicators.all_scaled(target))
  match take equations.solve(@matrix, @costs, scaled_start, scaled_target) {
    :weights(solver_weights) => {
      weights = @indicators.all_scaled(solver_weights)
      proof weights_are_scaled(
        self, start, scaled_start, target, scaled_target, solver_weights, weights,
      )
      :impossible(@checked_obstacle(start, target, weights))
    }
    :solutions(Solutions { presses, moves }) => {
      plan = Plan.new(@matrix, @costs, moves)
      proof solution_is_unscaled(self, start, scaled_start, target, scaled_target, presses)
      found = search.cheapest(plan, @matrix, @costs, presses, max_steps)
      proof solution_is_unscaled(self, start, scaled_start, target, scaled_target, found.presses)
      solution = @checked_solution(start, target, found.presses, plan)
      outcome_of(solution, found.is_finished, budget)
    }
  }
}

fn outcome_of(take solution: Solution, is_finished: Bool, budget: Int) -> Outcome {
  proved require budget >= 0

  if solution.cost <= budget {
    if is_finished { :cheapest(solution) } else { :best_found(solution) }
  } else if is_finished {
    shortfall = solution.cost - budget
    :over_budget(OverBudget { solution, shortfall })
  } else {
    :best_found_over_budget(solution)
  }
}

// The checks from here on are proved to pass. They let the tests catch a slip in the solver while
// it's being changed, before it has been proved again.

fn Panel.checked_obstacle(self, start: [Int], target: [Int], weights: [Residue]) -> Obstacle {
  proved require @accepts(start), @accepts(target)
  proved require @rules_out(weights, start, target)
  claim never panics
  claim @is_obstacle(result, start, target)

  start_sum = matrix.weigh_all(start, weights, @cycle())
  target_sum = matrix.weigh_all(target, weights, @cycle())
  if start_sum == target_sum { panic("the weights don't rule out the target") }
  Obstacle { weights: copy weights, start_sum, target_sum }
}

fn Panel.confirm_reaches(self, start: [Int], target: [Int], presses: [Residue]) {
  proved require @accepts(start), @accepts(target), @reaches(start, presses, target)
  claim never panics

  is_too_often = any switch, count in presses { count >= @matrix.periods[switch] }
  if is_too_often or @readings_after(start, presses) != target {
    panic("the presses don't reach the target")
  }
}

fn Panel.checked_solution(
  self,
  start: [Int],
  target: [Int],
  presses: [Residue],
  plan: Plan,
) -> Solution {
  proved require @accepts(start), @accepts(target), plan.suits(@matrix)
  proved require @is_solved_by(presses, start, target)
  claim @needs(result.needed, start, target)
  claim @has_solutions(result.solution_count.value(), start, target)
  claim plan.levels.size == 0 or result.solution_count.value() > 1
  claim result.presses == presses and result.cost == @cost_of(presses)

  @confirm_reaches(start, target, presses)
  var cost = 0
  for switch, count in presses {
    invariant 0 <= cost <= (@cycle() - 1) * @costs[..switch].sum()

    prove @costs[..switch + 1].sum() <= @costs.sum()
    cost += count * @costs[switch]
  }

  proof needed_is_exact(self, start, target, presses)
  proof count_is_exact(self, start, target, presses, plan)
  Solution {
    presses: copy presses,
    cost,
    solution_count: census.solution_count(@matrix, plan),
    needed: census.needed_switches(@matrix, plan, presses),
  }
}

pub spec fn Outcome.solution(self) -> Solution? {
  match self {
    :cheapest(solution) | :best_found(solution) | :best_found_over_budget(solution) => solution
    :over_budget(over) => over.solution
    :impossible(_) => none
  }
}

pub spec fn Panel.is_obstacle(self, obstacle: Obstacle, start: [Int], target: [Int]) -> Bool {
  weights = obstacle.weights
  @rules_out(weights, start, target)
    and obstacle.start_sum == inner(start, weights, start.size) % @cycle()
    and obstacle.target_sum == inner(target, weights, target.size) % @cycle()
}

// Whether no press or wrap changes this weighted sum, and it differs between the start and the
// target.
spec fn Panel.rules_out(self, weights: [Int], start: [Int], target: [Int]) -> Bool {
  cycle = @cycle()
  weights.size == @indicators.count
    and are_below(weights, cycle)
    and (every i, weight in weights { vanishes(weight * @states_of(i), cycle) })
    and (every switch in @switches { vanishes(weighted_steps(switch.effects, weights), cycle) })
    and inner(start, weights, start.size) % cycle != inner(target, weights, target.size) % cycle
}

spec fn weighted_steps(effects: [Effect], weights: [Int]) -> Int {
  effects.sum(effect => effect.steps * entry(weights, effect.indicator))
}

// Whether these are all the switches that every solution presses, in ascending order.
pub spec fn Panel.needs(self, switches: [Int], start: [Int], target: [Int]) -> Bool {
  are_below(switches, @costs.size)
    and (every at in 1..switches.size { switches[at - 1] < switches[at] })
    and every switch in 0..@costs.size {
      switches.has(switch) == @always_presses(switch, start, target)
    }
}

pub spec fn Panel.always_presses(self, switch: Int, start: [Int], target: [Int]) -> Bool {
  every presses: List<Int> {
    if @reaches(start, presses, target) { matrix.entry(presses, switch) > 0 }
  }
}

// A list in a spec type can be longer than one that fits in memory.
spec data Listing { solutions: List<List<Int>> }

// Whether a list of all the solutions, with each of them once, has this size.
pub spec fn Panel.has_solutions(self, count: Int, start: [Int], target: [Int]) -> Bool {
  any listing: Listing {
    @is_listing(listing, start, target) and listing.solutions.size == count
  }
}

spec fn Panel.is_listing(self, listing: Listing, start: [Int], target: [Int]) -> Bool {
  all = listing.solutions
  all.all_distinct(presses => presses)
    and (every presses in all { @reaches(start, presses, target) })
    and every presses: List<Int> {
      if @reaches(start, presses, target) { all.has(presses) }
    }
}
