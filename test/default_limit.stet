// Runs the built package to the end of its default limit, on puzzles whose steps are the slowest.

import random
import toggles { Panel, Switch }

// Many switches flip lamp 0, and only the two dear ones flip lamp 1.
fn ends_in_time(costs: [Int], both: Int, second: Int, time_limit: Duration) -> Bool {
  switches = costs.map(cost => Switch.advancing([0], cost))
    + [Switch.advancing([0, 1], cost: both), Switch.advancing([1], cost: second)]
  began = Clock.monotonic()
  outcome = Panel.new(2, 2, switches).solve([0, 0], [0, 1])
  took = Clock.monotonic() - began
  if outcome is not :best_found(_) {
    Log.line("the search didn't reach its limit, so this needs a harder puzzle")
    return false
  }

  Console.print("{costs.size} switches took {took}, of the {time_limit} allowed")
  took <= time_limit
}

// These take about two seconds and six. The rest is room for a slow or busy machine.
fn main() -> u8 {
  var rng = random.new(1)
  million = List.filled_by(1_000_000, _ => rng.between(1, 100))
  are_quick = ends_in_time(List.filled(40, 1), both: 300, second: 500, time_limit: 15s)
    and ends_in_time(million, both: 1_000_000_000, second: 2_000_000_000, time_limit: 45s)
  if are_quick { 0 } else { 1 }
}
