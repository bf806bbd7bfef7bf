// Checks that cheap switches for many lamps at once take little time and memory.

import toggles { Obstacle, OverBudget }
import ./support/limits { Limit }
import ./support/workload { Workload }
import ./support/wiring { line, singles }

// With equal costs, 100,000 lamps take about 0.1 s and 60 MB.
const limit = Limit { time: 2s, megabytes: 150 }

fn lit(lamps: Size, from: Int, to: Int) -> List<Int> {
  List.filled_by(lamps, lamp => Int(from <= lamp < to))
}

fn check_cheapest(workload: Workload, pressed: [Int], cost: Int, solutions: u64) {
  :cheapest(solution) = workload.solve_within(limit) else panic("the search didn't finish")
  workload.check(
    solution.presses == List.filled_by(workload.switches.size, at => Int(pressed.has(at)))
  )
  workload.check(solution.cost == cost and solution.solution_count.to_u64() == solutions)
  workload.check(solution.needed.is_empty())
  over = workload.solve_within(limit, budget: 0)
  workload.check(over == :over_budget(OverBudget { solution, shortfall: cost }))
}

fn check_master(lamps: Size) {
  var workload = Workload {
    name: "a free master for {lamps} lamps",
    states: List.filled(lamps, 2),
    switches: singles(lamps, cost: 1) + [line(0, lamps, spacing: 1, cost: 0)],
    target: lit(lamps, 0, 1),
  }

  check_cheapest(workload, [0], cost: 1, solutions: 2)
  workload.target = lit(lamps, 1, lamps)
  check_cheapest(workload, [0, lamps], cost: 1, solutions: 2)

  // No switch flips this lamp.
  workload.states.push(2)
  workload.target = lit(lamps + 1, lamps, lamps + 1)
  obstacle = Obstacle { weights: workload.target, start_sum: 0, target_sum: 1 }
  workload.check(workload.solve_within(limit) == :impossible(obstacle))
}

fn check_floors(lamps: Size) {
  per_floor = lamps / 10
  floors = List.filled_by(10, floor => line(floor * per_floor, per_floor, spacing: 1, cost: 1))
  workload = Workload {
    name: "ten cheap floors of {per_floor} lamps",
    states: List.filled(lamps, 2),
    switches: singles(lamps, cost: 2) + floors,
    target: lit(lamps, 1, per_floor),
  }

  check_cheapest(workload, [0, lamps], cost: 3, solutions: 1024)
}

fn main() {
  // If memory is quadratic, the smaller size fails before the larger one can fill the machine.
  for lamps in [10_000, 100_000] {
    check_master(lamps)
    check_floors(lamps)
  }
}
