// Checks that how a large puzzle's indicators are numbered makes little difference to its time.

import random
import toggles { Panel, Switch }

const side = 100
const lights = side * side

// For each switch, the lights that it flips.
type Wiring = List<List<Int>>

fn shapes() -> List<(Text, Wiring)> {
  var rng = random.new(1)
  star = Wiring.filled_by(lights - 1, switch => [0, switch + 1])
  tree = Wiring.filled_by(lights - 1, switch => [switch / 2, switch + 1])

  // Each switch flips its own light, and three later ones.
  cascade = Wiring.filled_by(lights - 1, light => {
    [Int(light)] + List.filled_by(3, _ => light + 1 + rng.below(lights - 1 - light))
  })

  grid = Wiring.filled_by(lights, light => {
    [0, 1, -1, side, -side].map(offset => light + offset).filter(other => 0 <= other < lights)
  })

  [("a star", star), ("a tree", tree), ("a cascade", cascade), ("a grid", grid)]
}

// Takes the best of three runs, since the machine may be busy.
fn time(wiring: Wiring, numbers: [Int]) -> Duration {
  switches = wiring.map(flipped => Switch.advancing(flipped.map(light => numbers[light])))
  panel = Panel.new(2, lights, switches)
  start = List.filled(lights, 0)
  target = panel.press(start, List.filled(switches.size, 1))
  var best = 1h
  for _ in 0..3 {
    began = Clock.monotonic()
    if panel.solve(start, target, max_steps: 0) is :impossible(_) { panic("there's a solution") }
    best = min(best, Clock.monotonic() - began)
  }

  best
}

fn main() -> u8 {
  ascending = List.filled_by(lights, light => Int(light))
  var rng = random.new(2), shuffled = copy ascending
  rng.shuffle(edit shuffled)
  numberings = [ascending, ascending.reversed(), shuffled]

  var are_close = true
  for (name, wiring) in shapes() {
    times = numberings.map(numbers => time(wiring, numbers))
    Console.print("{name} took {times[0]}, {times[1]} in reverse and {times[2]} shuffled")
    ranked = times.sorted()
    if ranked[2] > ranked[0] * 4 + 200ms { are_close = false }
  }

  if are_close { 0 } else { 1 }
}
