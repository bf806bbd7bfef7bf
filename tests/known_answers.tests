// Puzzles that are too large for the model, but whose answers are known.

import big
import random
import toggles { Effect, Obstacle, OverBudget, Panel, Solution, Switch }
import /test/support/wiring { grid }
import ./helpers { all_off, all_on, cheapest, lights_out, solution_of }
import ./model { Puzzle }

// The fewest presses are sequence A075464 in the OEIS, and the numbers of solutions are A075462.
test "Lights Out has its published answers" {
  presses = [1, 4, 5, 4, 15, 28, 33, 40, 25, 44, 55, 72, 105, 56, 117, 104, 147, 188, 141, 224]
  counts = [1, 1, 1, 16, 4, 1, 1, 1, 256, 1, 64, 1, 1, 16, 1, 256, 4, 1, 65_536, 1]
  for side in 1..=20 {
    solution = cheapest(lights_out(side).solve(all_on(side * side), all_off(side * side)))
    expect solution.cost == presses[side - 1]
    expect solution.solution_count.to_u64() == u64(counts[side - 1])
  }
}

test "Lights Out on 5 by 5 has its known answers with 4 states and with 6" {
  (states, cost, count) = each((4, 39, 16), (6, 45, 108))
  panel = Panel.new(states, 25, grid(5))
  best = cheapest(panel.solve(all_off(25), all_on(25)))
  :best_found(first) = panel.solve(all_off(25), all_on(25), 0) else panic("it took no steps")
  expect best.cost == cost
  for solution in [first, best] {
    expect solution.solution_count.to_u64() == u64(count) and solution.needed == [6, 8, 12, 16, 18]
  }
}

test "Lights Out on 5 by 5 needs a budget of 15" {
  panel = lights_out(5)
  :over_budget(over) = panel.solve(all_off(25), all_on(25), budget: 10) else panic("it isn't over")
  expect over.shortfall == 5 and over.solution.cost == 15
  expect over.solution.solution_count.to_u64() == 4 and over.solution.needed == [6, 8, 12, 16, 18]
  expect cheapest(panel.solve(all_off(25), all_on(25), budget: 15)).cost == 15
}

test "one lit corner of Lights Out can't be turned off" {
  start = [1] + all_off(24)
  expect lights_out(5).solve(start, all_off(25)) is :impossible(obstacle)
    and obstacle.weights[0] == 1
    and obstacle.start_sum == 1
    and obstacle.target_sum == 0
}

// Each switch moves every indicator by a random number of steps.
fn dense_switches(
  edit rng: random.Rng,
  count: Size,
  indicators: Size,
  states: Int,
) -> List<Switch> {
  List.filled_by(count, _ => Switch {
    effects: List.filled_by(indicators, indicator => Effect {
      indicator,
      steps: rng.below(states),
    }),
  })
}

test "the largest prime gives exact presses and counts" {
  var rng = random.new(u64(each(0..5)))
  states = toggles.max_states
  switches = dense_switches(edit rng, 23, 20, states)
  target = List.filled_by(20, _ => Int(rng.below(states)))
  puzzle = Puzzle { cycle: states, states: [states; 20], switches, start: all_on(20), target }
  outcome = Panel.new(states, 20, switches).solve(puzzle.start, target, max_steps: 10_000)
  :best_found(solution) = outcome else panic("there's no solution, or the search finished")
  expect puzzle.readings_after(solution.presses) == target
  expect solution.cost == puzzle.cost_of(solution.presses)
  expect "{solution.solution_count}" == "9903520300447984150353281023"  // This is the prime, cubed.
}

test "the largest prime gives exact obstacles" {
  // Each switch advances one indicator by two steps, and turns the next back by one.
  switches = List.filled_by(31, first => Switch {
    effects: [Effect { indicator: first, steps: 2 }, Effect { indicator: first + 1, steps: -1 }],
  })

  // Any sum that's conserved has weights that double, and 2^31 wraps around to 1.
  outcome = Panel.new(toggles.max_states, 32, switches).solve(all_off(32), all_on(32))
  weights = List.filled_by(32, place => 1 << (place % 31))
  expect outcome == :impossible(Obstacle { weights, start_sum: 0, target_sum: 1 })
}

fn repeated(numbers: [Int], times: Size) -> List<Int> {
  List.filled_by(numbers.size * times, at => numbers[at % numbers.size])
}

test "400 copies of README's lamp and two dials each get its answer" {
  var switches = List<Switch>()
  for lamp in 0..1200 by 3 {
    switches.push(Switch.advancing([lamp, lamp + 1]))
    switches.push(Switch.advancing([lamp + 1, lamp + 2]))
    switches.push(Switch.advancing([lamp]))
  }

  panel = Panel.mixed(repeated([2, 4, 6], 400), switches)
  (start, target) = (all_off(1200), repeated([1, 3, 1], 400))
  solution = Solution {
    presses: repeated([2, 1, 1], 400),
    cost: 1600,
    solution_count: big.Nat.from_u64(2).pow(400),
    needed: List.filled_by(1200, switch => Int(switch)).filter(switch => switch % 3 != 0),
  }

  expect panel.solve(start, target) == :cheapest(solution)
  expect panel.solve(start, target, budget: 1600) == :cheapest(solution)
  expect panel.solve(start, target, budget: 1599)
    == :over_budget(OverBudget { solution, shortfall: 1 })
}

test "1,000 pairs of dials get their one solution, or an obstacle, without a step" {
  switches = List.filled_by(1000, pair => Switch.advancing([2 * pair, 2 * pair + 1]))
  panel = Panel.mixed(repeated([4, 6], 1000), switches)
  every_switch = List.filled_by(1000, switch => Int(switch))
  expect cheapest(panel.solve(all_off(2000), repeated([3, 1], 1000), max_steps: 0))
    == solution_of(List.filled(1000, 7), cost: 7000, count: 1, needed: every_switch)

  weights = List.filled(1998, 0) + [6, 6]
  expect panel.solve(all_off(2000), repeated([3, 1], 999) + [1, 0], max_steps: 0)
    == :impossible(Obstacle { weights, start_sum: 0, target_sum: 6 })
}
