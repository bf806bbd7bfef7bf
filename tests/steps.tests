// How the search spends its steps, and what it returns when they run out.

import big
import random
import toggles { Effect, Panel, Switch }
import /test/support/wiring { grid, renumbered, rooms }
import ./helpers { all_off, all_on, cheapest, lights_out }

test "a dial beside Lights Out doesn't make the lamps harder" {
  panel = Panel.mixed(List.filled(361, 2) + [3], grid(19) + [Switch.advancing([361])])
  expect panel.cycle() == 6 and panel.periods() == List.filled(361, 2) + [3]
  max_steps = each(40_000_000, toggles.default_max_steps)
  solution = cheapest(panel.solve(all_off(362), all_on(361) + [2], max_steps))
  expect solution.cost == 143 and solution.solution_count.to_u64() == 65_536
}

test "unrelated parts of a panel are searched apart" {
  solution = cheapest(Panel.new(2, 200, rooms(100)).solve(all_off(200), all_on(200), 10_000))
  expect solution.cost == 300 and solution.needed == []
  expect "{solution.solution_count}" == "1267650600228229401496703205376"  // This is 2^100.
}

test "a search that's cut short in one part isn't finished" {
  outcome = lights_out(19).solve(all_on(361), all_off(361), max_steps: 100_000)
  expect outcome is :best_found(solution) and solution.solution_count.to_u64() == 65_536
}

// Each of the other lights has 18 switches of its own, and is already as it should be.
test "a hard part gets the steps that easy ones leave unused" {
  others = List.filled_by(18 * 1000, number => Switch.advancing([361 + number / 18]))
  panel = Panel.new(2, 1361, grid(19) + others)
  expect cheapest(panel.solve(all_on(361) + all_off(1000), all_off(1361))).cost == 141
}

// The board takes nearly 30,000 steps alone. It has 8 moves, so the easy parts come before it if
// they have 2 switches each, and after it if they have 12.
test "easy parts at most double the steps that a hard one needs" {
  (parts, switches) = (each(0, 1, 2, 3, 10, 100), each(2, 12))
  others = List.filled_by(switches * parts, number => Switch.advancing([81 + number / switches]))
  panel = Panel.new(2, 81 + parts, grid(9) + others)
  max_steps = if parts == 0 { 30_000 } else { 60_000 + 10 * others.size }
  expect cheapest(panel.solve(all_on(81) + all_off(parts), all_off(81 + parts), max_steps)).cost
    == 25
}

test "the largest limit lets a search finish, in one part or in many" {
  no_limit = Int.max_value()
  expect cheapest(lights_out(19).solve(all_on(361), all_off(361), no_limit)).cost == 141
  house = Panel.new(2, 200, rooms(100))
  expect cheapest(house.solve(all_off(200), all_on(200), no_limit)).cost == 300
}

// README.md warns of these two.
test "a few more steps can give a worse answer" {
  dials = Panel.new(4, 81, grid(9))
  for (max_steps, cost) in [(900, 93), (1000, 109)] {
    expect dials.solve(all_off(81), all_on(81), max_steps) is :best_found(solution)
      and solution.cost == cost
  }

  lamps = lights_out(11)
  target = lamps.press(all_off(121), [1] + all_off(120))
  expect lamps.solve(all_off(121), target, max_steps: 390) is :cheapest(_)
  expect lamps.solve(all_off(121), target, max_steps: 395) is :best_found(_)
}

test "a puzzle with one solution is called cheapest without a step" {
  expect cheapest(lights_out(20).solve(all_on(400), all_off(400), max_steps: 0)).cost == 224
}

test "free switches don't use up the steps" {
  switches = List.filled(40, Switch.advancing([0], cost: 0))
    + [Switch.advancing([0, 1], cost: 3), Switch.advancing([1], cost: 5)]
  solution = cheapest(Panel.new(2, 2, switches).solve([0, 0], [0, 1], max_steps: 10_000))
  expect solution.cost == 3 and solution.needed == []
  expect solution.solution_count.to_u64() == 1 << 40
}

test "nor do free switches whose moves press each other's spares" {
  free = [4, 2].map(steps => Switch { effects: [Effect { indicator: 0, steps }], cost: 0 })
  switches = free
    + List.filled(40, Switch.advancing([0], cost: 0))
    + [Switch.advancing([0, 1], cost: 3), Switch.advancing([1, 1], cost: 5)]
  expect cheapest(Panel.new(8, 2, switches).solve([0, 0], [0, 3], max_steps: 10_000)).cost == 8
}

// Nothing rules out any sum of the 12 moves, so the search makes about 2^13 turns. They take 6
// steps on average, and half of that is for the turn itself.
test "short turns are charged for the time that they take" {
  switches = List.filled(12, Switch.advancing([0]))
    + [Switch.advancing([0, 1], cost: 300), Switch.advancing([1], cost: 500)]
  panel = Panel.new(2, 2, switches)
  expect panel.solve([0, 0], [0, 1], max_steps: 48_000) is :best_found(_)
  expect cheapest(panel.solve([0, 0], [0, 1], max_steps: 50_000)).cost == 301
}

// There are 2^16 solutions to try, and getting to each one reads or changes hundreds of counts.
test "long moves are charged for each switch" {
  panel = lights_out(19)
  expect panel.solve(all_on(361), all_off(361), max_steps: 30_000_000) is :best_found(_)
  expect cheapest(panel.solve(all_on(361), all_off(361), max_steps: 40_000_000)).cost == 141
}

test "two presses are found among hundreds of switches" {
  var rng = random.new(1)
  lights = List.filled_by(100, light => Int(light))
  switches = List.filled_by(300, _ => Switch.advancing(lights.filter(_ => rng.below(2) == 0)))
  panel = Panel.new(2, 100, switches)

  // The switches with the most effects are spare, so the first answer doesn't press them.
  widest = List.filled_by(300, number => Int(number)).sorted_by(n => -switches[n].effects.size)
  presses = List.filled_by(300, number => Int(widest[..2].has(number)))
  target = panel.press(all_off(100), presses)
  expect cheapest(panel.solve(all_off(100), target, max_steps: 20_000_000)).presses == presses

  // One move takes more steps than this, and nothing may run on after it.
  expect panel.solve(all_off(100), target, max_steps: 16) is :best_found(_)
}

test "a search that can't finish still takes the easy savings" {
  // Each light has a switch, and so does each pair of neighbors.
  switches = List.filled_by(1000, light => Switch.advancing([light]))
    + List.filled_by(999, light => Switch.advancing([light, light + 1]))
  outcome = Panel.new(2, 1000, switches).solve(all_off(1000), all_on(1000), max_steps: 100_000)
  expect outcome is :best_found(solution) and solution.cost == 500
}

test "a cut-short answer is the same on each call, but can change with the numbering" {
  states = List.filled_by(1600, cell => 2 + (cell % 40 + cell / 40) % 2)
  (start, target) = (all_off(1600), all_on(1600))
  board = Panel.mixed(states, grid(40))
  :best_found(solution) = board.solve(start, target, max_steps: 0) else panic("it took no steps")
  expect solution.cost == 1776
  expect board.solve(start, target, max_steps: 0) == :best_found(solution)

  backward = List.filled_by(1600, cell => 1599 - cell)
  renamed = Panel.mixed(states.reversed(), renumbered(grid(40), backward))
  :best_found(other) = renamed.solve(start, target, max_steps: 0) else panic("it took no steps")
  expect other.cost == 1727
  expect other.solution_count == solution.solution_count and other.needed == solution.needed
}

test "identical switches use up the steps, so a budget gets no shortfall" {
  dial = Panel.new(101, 1, List.filled(10, Switch.advancing([0])))
  max_steps = 1_000_000
  :best_found(solution) = dial.solve([0], [50], max_steps) else panic("the search finished")
  expect solution.cost == 50 and solution.needed == []
  expect solution.solution_count == big.Nat.from_u64(101).pow(9)
  expect dial.solve([0], [50], max_steps, budget: 49) == :best_found_over_budget(solution)
}
