# toggles
Finds which switches to press to reach a target, when each switch flips or cycles several indicators at once, and searches for the cheapest way. Lights Out is one such puzzle, and so is a lock whose dials are geared together.

Add it to a Stet program with `stet add PATH/TO/toggles local/toggles`.

```stet
import local/toggles { Panel, Switch }

fn main() {
  // Three dials, each with the readings 0, 1 and 2.
  panel = Panel.new(states: 3, indicators: 3, switches: [
    Switch.advancing([0, 1]),
    Switch.advancing([1, 2]),
    Switch.advancing([2], cost: 2),
    Switch.advancing([0, 2]),
  ])

  match panel.solve(start: [0, 0, 0], target: [1, 0, 0]) {
    :cheapest(solution) => Console.print("press {solution.presses}, for {solution.cost}")
    :best_found(solution) => Console.print("press {solution.presses}, though it may not be cheapest")
    :impossible(obstacle) => Console.print("no switch changes the sum with weights {obstacle.weights}")
  }
}
```
demo/main.stet solves two boards of Lights Out, and draws the answers.

## Describing a panel
Switches and indicators are numbered from 0. Every indicator has the same number of states, which is a prime of at most 2^31 - 1, and shows a reading from 0 to `states - 1`.

| Call | What it does |
|-|-|
| `Switch.advancing(indicators, cost = 1)` | Makes a switch that advances each of these indicators by one step. |
| `Switch { effects: [Effect { indicator: 2, steps: -1 }], cost: 5 }` | Makes one that moves them by any number of steps. The cost is paid for each press, and may be 0. |
| `Panel.new(states, indicators, switches)` | Checks the description, or fails with a `PanelError`. |
| `panel.solve(start, target, max_steps = default_max_steps)` | Returns an `Outcome`, or fails with an `InputError` if the readings don't suit the panel. |
| `panel.press(start, presses)` | Returns the readings after those presses. |

## What you get
`:cheapest` and `:best_found` both hold a `Solution`. The second means that the search ran out of steps, so a cheaper answer may exist. Only the first two fields depend on that.

| Field | What it is |
|-|-|
| `presses` | How often to press each switch, from 0 to `states - 1` times, in any order. |
| `cost` | What those presses cost. |
| `solution_count` | How many such lists of presses reach the target, as a `big.Nat`. |
| `needed` | The switches that every one of those presses. |

`:impossible` holds an `Obstacle`. Multiply each reading by its entry in `weights`, and add them up modulo the number of states. No switch changes that sum, but it's `start_sum` at the start and `target_sum` at the target.
