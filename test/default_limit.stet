// Runs the built package to the end of its default limit, on puzzles whose steps are the slowest.

import random
import toggles { Panel, Switch }
import ./support/limits { Fault, Limit }

// Many switches flip lamp 0, and only the two dear ones flip lamp 1.
fn check_crowd(costs: [Int], both: Int, second: Int, limit: Limit) {
  switches = costs.map(cost => Switch.advancing([0], cost))
    + [Switch.advancing([0, 1], cost: both), Switch.advancing([1], cost: second)]
  name = "{costs.size} switches"
  outcome = limit.enforce(name, () => Panel.new(2, 2, switches).solve([0, 0], [0, 1]))
  if outcome is not :best_found(_) {
    fail Fault {
      report: "{name}: the search didn't reach its limit, so this needs a harder puzzle",
    }
  }
}

// These take about two seconds and six. The rest is room for a slow machine.
fn main() {
  check_crowd(List.filled(40, 1), both: 300, second: 500, limit: Limit { time: 15s })

  var rng = random.new(1)
  million = List.filled_by(1_000_000, _ => rng.between(1, 100))
  check_crowd(million, both: 1_000_000_000, second: 2_000_000_000, limit: Limit { time: 45s })
}
