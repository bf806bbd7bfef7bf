// Runs the built package to the end of its default limit, on a puzzle whose steps are the slowest.

import toggles { Panel, Switch }

// As a script, it takes about two seconds. The rest is room for a slow or busy machine.
const time_limit = 15s

fn main() -> u8 {
  switches = List.filled(40, Switch.advancing([0]))
    + [Switch.advancing([0, 1], cost: 300), Switch.advancing([1], cost: 500)]
  began = Clock.monotonic()
  outcome = Panel.new(2, 2, switches).solve([0, 0], [0, 1])
  took = Clock.monotonic() - began
  if outcome is not :best_found(_) {
    Log.line("the search didn't reach its limit, so this needs a harder puzzle")
    return 1
  }

  Console.print("the default limit took {took}, of the {time_limit} allowed")
  if took <= time_limit { 0 } else { 1 }
}
