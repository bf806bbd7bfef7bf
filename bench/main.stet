// Times the solver on large puzzles of several shapes.

import random
import toggles { Effect, Panel, Switch }
import /test/support/wiring { grid, rooms }

// Solves for the readings that these presses give, so their cost is one to match or beat.
fn time(name: Str, states: Int, indicators: Size, switches: [Switch], presses: [Int]) {
  panel = Panel.new(states, indicators, switches)
  start = List.filled(indicators, 0)
  target = panel.press(start, presses)
  var known = 0
  for number, switch in switches { known += switch.cost * presses[number] }

  began = Clock.monotonic()
  verdict = match panel.solve(start, target) {
    :cheapest(solution) => "cheapest is {solution.cost}"
    :best_found(solution) => "best found is {solution.cost}"
    :impossible(_) => panic("the target was made by pressing switches")
    :over_budget(_) | :best_found_over_budget(_) => panic("there's no budget")
  }

  seconds = (Clock.monotonic() - began).float_seconds().to_fixed(2)
  Console.print("{name.pad_end(46)} {seconds.pad_start(6)} s  {verdict}, made with {known}")
  _ = Stdout.flush()
}

// Makes the target by pressing some switches, which are chosen at random.
fn time_scrambled(name: Str, states: Int, indicators: Size, switches: [Switch], pressed: Size) {
  var rng = random.new(1), presses = List.filled(switches.size, 0)
  for number in 0..pressed { presses[number] = 1 + rng.below(states - 1) }
  rng.shuffle(edit presses)
  time(name, states, indicators, switches, presses)
}

fn wired_at_random(count: Size, indicators: Size, effects: Size, states: Int) -> List<Switch> {
  var rng = random.new(2)
  List.filled_by(count, _ => Switch {
    effects: List.filled_by(effects, _ => Effect {
      indicator: rng.below(indicators),
      steps: 1 + rng.below(states - 1),
    }),
  })
}

fn priced(switches: [Switch]) -> List<Switch> {
  var rng = random.new(3)
  switches.map(switch => Switch { ..switch, cost: 1 + rng.below(100) })
}

// Each switch flips one light, two neighbors or three.
fn strip(lights: Size) -> List<Switch> {
  List.filled_by(3 * lights, number => {
    first = number / 3
    Switch.advancing(List.filled_by(min(number % 3 + 1, lights - first), offset => first + offset))
  })
}

// Many switches move one indicator, and only two dear ones move the other. The moves are as short
// as they can be, and unless the many are free, the search tries all their sums and runs out of
// steps.
fn time_crowd(states: Int, cost: Int) {
  dear = 100 * states
  switches = List.filled(40, Switch.advancing([0], cost))
    + [Switch.advancing([0, 1], dear), Switch.advancing([1], 2 * dear)]
  presses = List.filled(41, 0) + [1]
  time("a crowd of cost {cost}, {states} states", states, 2, switches, presses)
}

fn main() {
  for side in [19, 30, 39, 100, 200] {
    time_scrambled("Lights Out, {side} by {side}", 2, side * side, grid(side), side * side / 2)
  }

  time_scrambled("39 by 39, a few presses", 2, 1521, grid(39), 12)
  time_scrambled("100 by 100, 3 states, priced", 3, 10_000, priced(grid(100)), 5000)
  for states in [4, 6] {
    time_scrambled("100 by 100, {states} states", states, 10_000, grid(100), 5000)
  }

  time_scrambled("200 switches on 24 lights", 2, 24, wired_at_random(200, 24, 12, 2), 100)
  time_scrambled("the same, priced", 2, 24, priced(wired_at_random(200, 24, 12, 2)), 100)
  time_scrambled("1,000 on 200, two presses", 2, 200, wired_at_random(1000, 200, 100, 2), 2)
  time_scrambled("60 on 30, 3 states, five presses", 3, 30, wired_at_random(60, 30, 20, 3), 5)
  time_scrambled("5,000 on 5,000, 5 effects each", 2, 5000, wired_at_random(5000, 5000, 5, 2), 900)
  largest = toggles.max_states
  dense = wired_at_random(1000, 1000, 1000, largest)
  time_scrambled("1,000 on 1,000, dense, the largest prime", largest, 1000, dense, 1000)
  time_scrambled("1,000 on 1,000, dense, 2^30 states", 1 << 30, 1000, dense, 1000)
  time_scrambled("a strip of 100,000 lights", 2, 100_000, strip(100_000), 20_000)
  house = rooms(100_000)
  time_scrambled("100,000 rooms, with lights numbered far apart", 2, 200_000, house, 150_000)
  twins = List.filled_by(200_000, number => Switch.advancing([number / 2]))
  time_scrambled("100,000 pairs of twins", 5, 100_000, priced(twins), 100_000)
  time_crowd(states: 2, cost: 0)
  for states in [2, 3, 101, 65_537] { time_crowd(states, cost: 1) }
  for states in [3, 7, largest] {
    time_scrambled(
      "200 on 100, {states} states",
      states,
      100,
      wired_at_random(200, 100, 100, states),
      200,
    )
  }
}
