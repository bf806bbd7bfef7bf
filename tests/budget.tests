// Small puzzles with a budget, whose answers were worked out by hand.

import toggles { OutOfRange, Outcome, OverBudget, Panel, Solution, Switch }
import ./helpers { lamp_and_dials, lock, solution_of, with_master }

fn over_by(shortfall: Int, solution: Solution) -> Outcome {
  :over_budget(OverBudget { solution, shortfall })
}

const zeros = [0, 0, 0, 0]
const code = [3, 7, 9, 5]

fn cheapest_opening() -> Solution { solution_of([3, 4, 5, 0], cost: 26, count: 10, needed: []) }

test "a budget that covers the cost, even exactly, changes nothing" {
  expect lock().solve(zeros, code) == :cheapest(cheapest_opening())
  expect lock().solve(zeros, code, budget: each(26, 1000, Int.max_value()))
    == :cheapest(cheapest_opening())
}

test "a smaller budget gets the cheapest solution and the shortfall" {
  expect lock().solve(zeros, code, budget: 25) == over_by(1, cheapest_opening())
  expect lock().solve(zeros, code, budget: 0) == over_by(26, cheapest_opening())
}

test "an impossible target is impossible at any budget" {
  outcome = lock().solve(zeros, [5, 0, 0, 0], budget: each(0, 1000))
  expect outcome is :impossible(obstacle) and obstacle.start_sum == 0 and obstacle.target_sum == 5
}

test "a mixed panel can be over budget" {
  expect lamp_and_dials().solve([0, 0, 0], [1, 3, 1], budget: 3)
    == over_by(1, solution_of([2, 1, 1], cost: 4, count: 2, needed: [1, 2]))
}

test "a budget of 0 covers free presses, and a lone solution's shortfall takes no steps" {
  lamps = Panel.new(2, 2, [Switch.advancing([0], cost: 0), Switch.advancing([1], cost: 5)])
  max_steps = each(0, toggles.default_max_steps)
  expect lamps.solve([0, 0], [1, 0], max_steps, budget: 0)
    == :cheapest(solution_of([1, 0], cost: 0, count: 1, needed: [0]))
  expect lamps.solve([0, 0], [1, 1], max_steps, budget: 0)
    == over_by(5, solution_of([1, 1], cost: 5, count: 1, needed: [0, 1]))
}

// The first answer presses the three single switches for 6, and the master switch alone costs 5.
test "a search that's cut short says that its presses cost too much, but not that all do" {
  panel = with_master(cost: 5)
  (off, on) = ([0, 0, 0], [1, 1, 1])
  first = solution_of([1, 1, 1, 0], cost: 6, count: 2, needed: [])
  expect panel.solve(off, on, max_steps: 0, budget: 6) == :best_found(first)
  expect panel.solve(off, on, max_steps: 0, budget: each(4, 5)) == :best_found_over_budget(first)

  best = solution_of([0, 0, 0, 1], cost: 5, count: 2, needed: [])
  expect panel.solve(off, on, budget: each(5, 6)) == :cheapest(best)
  expect panel.solve(off, on, budget: 4) == over_by(1, best)
}

test "the largest cost is within the largest budget, and over any other" {
  most = Int.max_value()
  lamp = Panel.new(2, 1, [Switch.advancing([0], cost: most)])
  solution = solution_of([1], cost: most, count: 1, needed: [0])
  expect lamp.solve([0], [1]) == :cheapest(solution)
  expect lamp.solve([0], [1], budget: most) == :cheapest(solution)
  expect lamp.solve([0], [1], budget: most - 1) == over_by(1, solution)
  expect lamp.solve([0], [1], budget: 0) == over_by(most, solution)
}

test "a negative budget is refused, whether or not the target can be reached" {
  number = each(-1, Int.min_value())
  expect lock().solve(zeros, each(code, [5, 0, 0, 0]), budget: number) fails :negative_budget(
    number
  )
}

test "the other refusals come before the budget's" {
  too_high = OutOfRange { input: :target, index: 0, value: 10 }
  expect lock().solve(zeros, [10, 0, 0, 0], budget: -1) fails :out_of_range(too_high)
  expect lock().solve([0], code, budget: -1) fails :wrong_size(_)
  expect lock().solve(zeros, code, max_steps: -1, budget: -1) fails :negative_max_steps(-1)
}
