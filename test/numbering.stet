// Checks that how a large puzzle's indicators are numbered makes little difference to its time.

import toggles { Panel, Switch }

const lights = 10_000

// Each switch flips its own light, and one that they all share.
fn star(shared_light: Int) -> List<Switch> {
  List
    .filled_by(lights, light => Int(light))
    .filter(light => light != shared_light)
    .map(light => Switch.advancing([shared_light, light]))
}

// Takes the best of three runs, since the machine may be busy.
fn time(switches: [Switch]) -> Duration {
  panel = Panel.new(2, lights, switches)
  start = List.filled(lights, 0)
  target = panel.press(start, List.filled(switches.size, 1))
  var best = 1h
  for _ in 0..3 {
    began = Clock.monotonic()
    if panel.solve(start, target, max_steps: 0) is :impossible(_) { panic("there's a solution") }
    best = min(best, Clock.monotonic() - began)
  }

  best
}

fn main() -> u8 {
  (first, last) = (time(star(0)), time(star(lights - 1)))
  Console.print("a star took {first} with its shared light first, and {last} with it last")
  if first <= last * 4 + 200ms { 0 } else { 1 }
}
