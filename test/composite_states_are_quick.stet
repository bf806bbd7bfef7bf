// Checks that a large board of Lights Out is quick to solve when its states aren't prime.

import toggles { Panel }
import ./support/limits { Limit }
import ./support/wiring { grid }

const side = 100
const lights = side * side

// Each board takes under a second. The rest is room for a slow machine.
const limit = Limit { time: 10s }

fn main() {
  start = List.filled(lights, 0)
  for states in [4, 6, 1 << 30, 2 * 3 * 5 * 7 * 11 * 13 * 17 * 19 * 23] {
    outcome = limit.enforce("{states} states", () => {
      panel = Panel.new(states, lights, grid(side))
      target = panel.press(start, List.filled_by(lights, switch => switch % 3))
      panel.solve(start, target, max_steps: 0)
    })

    if outcome is :impossible(_) { panic("there's a solution") }
  }
}
