// Common layouts of switches, for the tests, the scripts and the benchmark.

import toggles { Switch }

// Returns a switch for some indicators that are evenly spaced.
pub fn line(first: Int, count: Size, spacing: Int, cost: Int) -> Switch {
  Switch.advancing(List.filled_by(count, at => first + at * spacing), cost)
}

// Returns a switch for each lamp.
pub fn singles(lamps: Size, cost: Int) -> List<Switch> {
  List.filled_by(lamps, lamp => Switch.advancing([lamp], cost))
}

// Returns the switches of Lights Out, row by row. Each advances its cell and the four beside it.
pub fn grid(side: Size, cost: Int = 1) -> List<Switch> {
  List.filled_by(side * side, cell => {
    (x, y) = (cell % side, cell / side)
    cells = [(x, y), (x - 1, y), (x + 1, y), (x, y - 1), (x, y + 1)]
      .filter(((column, row)) => 0 <= column < side and 0 <= row < side)
      .map(((column, row)) => row * side + column)
    Switch.advancing(cells, cost)
  })
}

// Each room has two lights with a switch each, and a switch for both that costs less than the two.
// The kinds of switch are listed apart, so nothing in their order shows the rooms.
pub fn rooms(count: Size) -> List<Switch> {
  singles(2 * count, cost: 2)
    + List.filled_by(count, room => Switch.advancing([room, count + room], cost: 3))
}

// Returns the same switches, for a panel on which each indicator i is renamed `numbers[i]`.
pub fn renumbered(take switches: List<Switch>, numbers: [Int]) -> List<Switch> {
  for edit switch in switches {
    for edit effect in switch.effects { effect.indicator = numbers[effect.indicator] }
  }

  switches
}
