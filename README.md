# toggles
Finds which switches to press to reach a target, when each switch flips or cycles several indicators at once, and searches for the cheapest way. Lights Out is one such puzzle, and so is a lock whose dials are geared together.

Add it to a Stet program with `stet add PATH/TO/toggles local/toggles`.

```stet
import local/toggles { Panel, Switch }

fn main() {
  // Three dials, each with the readings 0, 1 and 2.
  panel = Panel.new(states: 3, indicators: 3, switches: [
    Switch.advancing([0, 1]),
    Switch.advancing([1, 2]),
    Switch.advancing([2], cost: 2),
    Switch.advancing([0, 2]),
  ])

  match panel.solve(start: [0, 0, 0], target: [1, 0, 0]) {
    :cheapest(solution) => Console.print("press {solution.presses}, for {solution.cost}")
    :best_found(solution) => Console.print("press {solution.presses}, though it may not be cheapest")
    :impossible(obstacle) => Console.print("no switch changes the sum with weights {obstacle.weights}")
  }
}
```
That prints `press [2, 1, 0, 2], for 5`. demo/main.stet solves two boards of Lights Out, and draws the answers.

## Describing a panel
Switches and indicators are numbered from 0. Every indicator has the same number of states, which is a prime of at most 2^31 - 1, and shows a reading from 0 to `states - 1`.

| Call | What it does |
|-|-|
| `Switch.advancing(indicators, cost = 1)` | Makes a switch that advances each of these indicators by one step. |
| `Switch { effects: [Effect { indicator: 2, steps: -1 }], cost: 5 }` | Makes one that moves them by any number of steps. The cost is paid for each press, and may be 0. |
| `Panel.new(states, indicators, switches)` | Checks the description, or fails with a `PanelError`. |
| `panel.solve(start, target, max_steps = default_max_steps)` | Returns an `Outcome`, or fails with an `InputError` if the readings don't suit the panel or `max_steps` is negative. |
| `panel.press(start, presses)` | Returns the readings after those presses. |

## What you get
`:cheapest` and `:best_found` both hold a `Solution`. The second means that the search ran out of steps, so a cheaper answer may exist. Only the first two fields depend on that.

| Field | What it is |
|-|-|
| `presses` | How often to press each switch, from 0 to `states - 1` times, in any order. |
| `cost` | What those presses cost. |
| `solution_count` | How many such lists of presses reach the target, as a `big.Nat`. |
| `needed` | The switches that every one of those presses, in ascending order. |

`:impossible` holds an `Obstacle`. Multiply each reading by its entry in `weights`, and add them up modulo the number of states. No switch changes that sum, but it's `start_sum` at the start and `target_sum` at the target.

## Speed
Finding a solution or an obstacle takes polynomial time. Finding the cheapest is NP-hard, so that search stops after about `max_steps`. The default of a billion takes 0.9 to 1.5 seconds on the benchmark's puzzles, and over 3 if a million switches are linked. `Int.max_value()` lets it run to the end. Unrelated parts of a panel each get a share of the steps. A part that runs short starts again with those that the others leave unused, so it may take twice as many as it would alone. The same call always gives the same answer.

These times are from bench/main.stet, with the default limit.

| Puzzle | Seconds | Outcome |
|-|-:|-|
| Lights Out, 19 by 19, with 2^16 solutions | 0.03 | cheapest |
| Lights Out, 30 by 30, with 2^20 solutions | 0.9 | best found |
| Lights Out, 200 by 200, with one solution | 0.7 | cheapest |
| 200 switches on 24 lights | 0.8 | cheapest |
| 40 free switches on one light, and two dear ones | 0.00 | cheapest |
| The same, when the 40 cost 1 each | 1.3 | best found |
| 1,000 switches that each move most of 1,000 indicators, with 2^31 - 1 states | 0.5 | cheapest |
| 100,000 unrelated rooms of three switches | 0.4 | cheapest |

`max_steps` doesn't limit the elimination. You needn't number the indicators to suit it, but at worst it takes cubic time and quadratic memory, even if each switch has few effects. So limit the size of a panel that comes from someone you don't trust.

## What's proved
These hold for every input.
- `Panel.new`, `solve` and `press` always end, and never panic or overflow. That leaves out running out of memory, or of stack while `big` multiplies out the count.
- `Panel.new` accepts exactly the valid descriptions, and the panel's switches cost and do what was described. `solve` and `press` fail exactly when a list has the wrong size or a number that's out of range, or `max_steps` is negative. The reason in a refusal is true of what was passed.
- The returned presses give exactly the target, and `cost` is what they cost.
- No solution costs less than one that's called cheapest. If there's only one solution, it's called cheapest, whatever `max_steps` is.
- `solution_count` is exact, and `needed` has just the switches that every solution presses, even if the search was cut short.
- No switch changes an obstacle's sum, it differs between the start and the target, and so no presses reach the target.
- An answer is only `:best_found` if the search has no steps left. That it spent them well is only tested.
- The search tries at most `max_steps` moves, where a move is a combination of presses that cancels out. That doesn't limit finding and ordering the moves, or working out `solution_count`.

`solve` also checks its presses, its weights and those combinations on every call. The checks are proved to pass. The proofs assume that `big` and Stet's standard library do what they say.

## What's only tested
- The search finishes if it has enough steps, as it does with `Int.max_value()`, and easy parts of a panel at most double the steps that a hard one needs.
- How good a `:best_found` answer is.
- That each move is charged for all its work, and how long a step takes. Tests fix the steps that a puzzle of short moves and one of long moves need, and test/default_limit.stet fails if the default takes 15 seconds. Only the benchmark shows a smaller slowdown.
- That the numbering of the indicators makes little difference to the time. test/numbering.stet tries four shapes.
- The text of each refusal.

The tests also compare the answers with a solver that tries every list of presses, on small puzzles and on ones of 700 switches that are joined from those, and with the published answers for Lights Out.
