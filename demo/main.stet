// Solves two boards of Lights Out, where pressing a light flips it and the four beside it.

import toggles { Panel, Switch }

const side = 5

fn lights_out() -> Panel {
  var switches = List<Switch>()
  for cell in 0..side * side {
    var lights: List<Int> = [cell]
    if cell % side > 0 { lights.push(cell - 1) }
    if cell % side < side - 1 { lights.push(cell + 1) }
    if cell / side > 0 { lights.push(cell - side) }
    if cell / side < side - 1 { lights.push(cell + side) }
    switches.push(Switch.advancing(lights))
  }

  Panel.new(states: 2, indicators: side * side, switches: switches)
}

fn draw(cells: [Int]) {
  for row in cells.chunks(side) {
    Console.print("  {row.map(cell => if cell == 0 { "." } else { "#" }).join(" ")}")
  }
}

fn turn_off(panel: Panel, lit: [Int]) {
  start = List.filled_by(side * side, cell => Int(lit.has(cell)))
  Console.print("To turn off")
  draw(start)
  match panel.solve(start, List.filled(side * side, 0)) {
    :cheapest(solution) => {
      Console.print("press these {solution.cost}, the fewest of {solution.solution_count} ways:")
      draw(solution.presses)
      Console.print("Every way presses the switches {solution.needed}.")
    }
    :best_found(solution) => {
      Console.print("press these {solution.cost}, though fewer may do:")
      draw(solution.presses)
    }
    :impossible(obstacle) => {
      Console.print("is impossible. An odd number of these are on, and no press changes that:")
      draw(obstacle.weights)
    }
    :over_budget(_) | :best_found_over_budget(_) => panic("there's no budget")
  }
}

fn main() {
  panel = lights_out()
  turn_off(panel, [0, 4, 12, 20, 24])
  Console.print("")
  turn_off(panel, [0])
}
