// Draws large boards that have many solutions. However their cells are numbered and their switches
// are listed, each has to take about the same time, and give the same count of solutions.

import random
import toggles { Switch }
import ./support/limits { Limit, check_times_are_close, measure }
import ./support/workload { Order, Workload, pick }
import ./support/wiring { grid, line }

// The hardest takes about 0.5 s and 70 MB.
const limit = Limit { time: 5s, megabytes: 120 }

type Pattern = checkered | striped | speckled | spotted

fn Pattern.is_marked(self, x: Int, y: Int, edit rng: random.Rng) -> Bool {
  match self {
    :checkered => (x + y) % 2 == 0
    :striped => x % 2 == 0
    :speckled => rng.below(2) == 0
    :spotted => rng.below(10) == 0
  }
}

fn mixed_board(pattern: Pattern, kinds: [Int], edit rng: random.Rng) -> Workload {
  side = rng.between(55, 70)
  states = List.filled_by(side * side, cell => {
    kinds[Int(pattern.is_marked(cell % side, cell / side, edit rng))]
  })

  Workload.of_one_press("side {side}, {pattern.name} with {kinds} states", states, grid(side))
}

// Each switch flips two neighbors.
fn dominoes(width: Size, height: Size) -> Workload {
  cells = width * height
  var switches = List<Switch>()
  for cell in 0..cells {
    if cell % width + 1 < width { switches.push(line(cell, 2, spacing: 1, cost: 1)) }
    if cell + width < cells { switches.push(line(cell, 2, spacing: width, cost: 1)) }
  }

  Workload.of_one_press("dominoes on {width} by {height}", List.filled(cells, 2), switches)
}

fn check_orders(board: Workload, edit rng: random.Rng) {
  runs = Order.all.map(listing => {
    workload = board.arranged(pick(Order.all, edit rng), listing)
    (outcome, used) = measure(() => workload.solve_within(limit, max_steps: 0))
    solution = match outcome {
      :best_found(found) => found
      // This takes no steps if no move has that press.
      :cheapest(found) if found.cost == 1 => found
      else => panic("one press solves it")
    }

    (used.time, solution.solution_count)
  })

  board.check(runs.all(((_, count)) => count == runs[0].1))
  check_times_are_close(board.name, runs.map(((time, _)) => time), slack: 300ms)
}

fn main() {
  var rng = random.new(1)
  for width in [2, 3, 10, 70] { check_orders(dominoes(width, 6000 / width), edit rng) }
  for pattern in Pattern.all {
    for kinds in [[2, 3], [2, 4], [4, 2], [4, 6], [3, 9]] {
      check_orders(mixed_board(pattern, kinds, edit rng), edit rng)
    }
  }
}
