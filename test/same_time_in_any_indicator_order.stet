// Checks that how a large puzzle's indicators are numbered makes little difference to its time.

import random
import toggles { Panel, Switch }
import ./support/limits { check_times_are_close, measure }
import ./support/workload { Order }

const side = 100
const lights = side * side

// For each switch, the lights that it flips.
type Wiring = List<List<Int>>

fn shapes() -> List<(Text, Wiring)> {
  var rng = random.new(1)
  star = Wiring.filled_by(lights - 1, switch => [0, switch + 1])
  tree = Wiring.filled_by(lights - 1, switch => [switch / 2, switch + 1])

  // Each switch flips its own light, and three later ones.
  cascade = Wiring.filled_by(lights - 1, light => {
    [Int(light)] + List.filled_by(3, _ => light + 1 + rng.below(lights - 1 - light))
  })

  // This is like Lights Out, except that the end of each row is next to the start of the one below.
  coil = Wiring.filled_by(lights, light => {
    [0, 1, -1, side, -side].map(offset => light + offset).filter(other => 0 <= other < lights)
  })

  [("a star", star), ("a tree", tree), ("a cascade", cascade), ("a coil", coil)]
}

// Takes the best of three runs, since the machine may be busy.
fn time(wiring: Wiring, numbers: [Int]) -> Duration {
  switches = wiring.map(flipped => Switch.advancing(flipped.map(light => numbers[light])))
  panel = Panel.new(2, lights, switches)
  start = List.filled(lights, 0)
  target = panel.press(start, List.filled(switches.size, 1))
  var best = 1h
  for _ in 0..3 {
    (outcome, used) = measure(() => panel.solve(start, target, max_steps: 0))
    if outcome is :impossible(_) { panic("there's a solution") }
    best = min(best, used.time)
  }

  best
}

fn main() {
  var rng = random.new(2)
  numberings = [Order.forward, :reversed, :shuffled].map(order => order.numbers(lights, edit rng))
  for (name, wiring) in shapes() {
    times = numberings.map(numbers => time(wiring, numbers))
    check_times_are_close("{name}, forward, reversed and shuffled", times, slack: 200ms)
  }
}
