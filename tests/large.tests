// Puzzles that are too large for the model, but whose answers are known.

import random
import toggles { Outcome, Panel, Solution, Switch }

fn cheapest(outcome: Outcome) -> Solution {
  :cheapest(solution) = outcome else panic("there's no cheapest solution")
  solution
}

fn all_on(lights: Size) -> List<Int> { List.filled(lights, 1) }
fn all_off(lights: Size) -> List<Int> { List.filled(lights, 0) }

// Each switch flips its own light and the four beside it.
fn lights_out(side: Size) -> Panel {
  switches = List.filled_by(side * side, cell => {
    (x, y) = (cell % side, cell / side)
    Switch.advancing(
      [(x, y), (x - 1, y), (x + 1, y), (x, y - 1), (x, y + 1)]
        .filter(((column, row)) => 0 <= column < side and 0 <= row < side)
        .map(((column, row)) => row * side + column)
    )
  })

  Panel.new(2, side * side, switches)
}

// The fewest presses are sequence A075464 in the OEIS, and the numbers of solutions are A075462.
test "Lights Out has its published answers" {
  presses = [1, 4, 5, 4, 15, 28, 33, 40, 25, 44, 55, 72, 105, 56, 117, 104, 147, 188, 141, 224]
  counts = [1, 1, 1, 16, 4, 1, 1, 1, 256, 1, 64, 1, 1, 16, 1, 256, 4, 1, 65_536, 1]
  for side in 1..=20 {
    solution = cheapest(lights_out(side).solve(all_on(side * side), all_off(side * side)))
    expect solution.cost == presses[side - 1]
    expect solution.solution_count.to_u64() == u64(counts[side - 1])
  }
}

// Each room has two lights with a switch each, and a switch for both that costs less than the two.
// The kinds of switch are listed apart, so nothing in their order shows the rooms.
fn rooms(count: Size) -> List<Switch> {
  List.filled_by(2 * count, light => Switch.advancing([light], cost: 2))
    + List.filled_by(count, room => Switch.advancing([room, count + room], cost: 3))
}

test "unrelated parts of a panel are searched apart" {
  solution = cheapest(Panel.new(2, 200, rooms(100)).solve(all_off(200), all_on(200), 10_000))
  expect solution.cost == 300 and solution.needed == []
  expect "{solution.solution_count}" == "1267650600228229401496703205376"  // This is 2^100.
}

test "a search that's cut short in one part isn't finished" {
  outcome = lights_out(19).solve(all_on(361), all_off(361), max_steps: 100_000)
  expect outcome is :best_found(solution) and solution.solution_count.to_u64() == 65_536
}

test "two presses are found among hundreds of switches" {
  var rng = random.new(1)
  lights = List.filled_by(100, light => Int(light))
  switches = List.filled_by(300, _ => Switch.advancing(lights.filter(_ => rng.below(2) == 0)))
  panel = Panel.new(2, 100, switches)

  // The switches with the most effects are spare, so the first answer doesn't press them.
  widest = List.filled_by(300, number => Int(number)).sorted_by(n => -switches[n].effects.size)
  presses = List.filled_by(300, number => Int(widest[..2].has(number)))
  target = panel.press(all_off(100), presses)
  expect cheapest(panel.solve(all_off(100), target, max_steps: 20_000_000)).presses == presses
}

test "a search that can't finish still takes the easy savings" {
  // Each light has a switch, and so does each pair of neighbors.
  switches = List.filled_by(1000, light => Switch.advancing([light]))
    + List.filled_by(999, light => Switch.advancing([light, light + 1]))
  outcome = Panel.new(2, 1000, switches).solve(all_off(1000), all_on(1000), max_steps: 100_000)
  expect outcome is :best_found(solution) and solution.cost == 500
}
