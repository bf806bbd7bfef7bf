// The answers and panels that several test files use.

import big
import toggles { Outcome, Panel, Solution, Switch }
import /test/support/wiring { grid, singles }
import ./model { Kind, Puzzle }

pub fn cheapest(outcome: Outcome) -> Solution {
  :cheapest(solution) = outcome else panic("there's no cheapest solution")
  solution
}

pub fn solution_of(presses: [Int], cost: Int, count: u64, needed: [Int]) -> Solution {
  Solution { presses, cost, solution_count: big.Nat.from_u64(count), needed }
}

pub fn all_on(lights: Size) -> List<Int> { List.filled(lights, 1) }
pub fn all_off(lights: Size) -> List<Int> { List.filled(lights, 0) }

pub fn panel_of(kind: Kind, puzzle: Puzzle) -> Panel {
  if kind == :mixed { return Panel.mixed(puzzle.states, puzzle.switches) }
  Panel.new(puzzle.cycle, puzzle.states.size, puzzle.switches)
}

pub fn lights_out(side: Size) -> Panel { Panel.new(2, side * side, grid(side)) }

// Four dials of 10 in a ring, with a switch for each two neighbors.
pub fn lock() -> Panel { Panel.new(10, 4, lock_switches()) }

pub fn lock_switches() -> List<Switch> {
  [0, 1, 2, 3].map(dial => Switch.advancing([dial, (dial + 1) % 4], cost: dial + 1))
}

// Three switches have a light each, and a master switch flips them all.
pub fn with_master(cost: Int) -> Panel {
  Panel.new(2, 3, singles(3, cost: 2) + [Switch.advancing([0, 1, 2], cost)])
}

// This is the mixed panel in README.md.
pub fn lamp_and_dials() -> Panel {
  switches = [Switch.advancing([0, 1]), Switch.advancing([1, 2]), Switch.advancing([0])]
  Panel.mixed([2, 4, 6], switches)
}
