# toggles
This Stet package finds which switches to press to reach a target, when each switch flips or cycles several indicators at once. Lights Out is one such puzzle, and so is a lock whose dials are geared together. You describe the switches and what they cost, and it searches for the cheapest presses, or shows why the target can't be reached.

## Solving a puzzle
Create a program, and add the package to it.

```sh
stet new dials tool empty
cd dials
stet add PATH/TO/toggles local/toggles
```

Put this in src/main.stet, and run it with `stet run`.

```stet
import local/toggles { Panel, Switch }

fn main() {
  // Three dials, each with the readings 0, 1 and 2.
  panel = Panel.new(states: 3, indicators: 3, switches: [
    Switch.advancing([0, 1]),
    Switch.advancing([1, 2]),
    Switch.advancing([2], cost: 2),
    Switch.advancing([0, 2]),
  ])

  match panel.solve(start: [0, 0, 0], target: [1, 0, 0]) {
    :cheapest(solution) => Console.print("press {solution.presses}, for {solution.cost}")
    :best_found(solution) => Console.print("press {solution.presses}, though it may not be cheapest")
    :impossible(obstacle) => Console.print("no switch changes the sum with weights {obstacle.weights}")
    :over_budget(_) | :best_found_over_budget(_) => panic("there's no budget")
  }
}
```
That prints `press [2, 1, 0, 2], for 5`. So you press switch 0 twice, switch 1 once and switch 3 twice, in any order, and that costs 5.

The indicators needn't all have the same number of states. You can also give a *budget*, which is the most that the presses may cost. This program does both.

```stet
import local/toggles { Panel, Switch }

fn main() {
  // A lamp, a dial of 4 and a dial of 6.
  panel = Panel.mixed(states: [2, 4, 6], switches: [
    Switch.advancing([0, 1]),
    Switch.advancing([1, 2]),
    Switch.advancing([0]),
  ])

  match panel.solve(start: [0, 0, 0], target: [1, 3, 1], budget: 3) {
    :cheapest(solution) | :best_found(solution) => Console.print("press {solution.presses}")
    :over_budget(over) => Console.print("raise the budget by {over.shortfall}")
    :best_found_over_budget(solution) => Console.print("{solution.cost} is enough, and less may be")
    :impossible(_) => Console.print("no budget is enough")
  }
}
```
That prints `raise the budget by 1`. With a budget of 4, it prints `press [2, 1, 1]`.

To see two boards of Lights Out solved and drawn, run `stet run demo/main.stet` in the package's folder.

## Describing a panel
Switches and indicators are numbered from 0. An indicator has from 2 to 2^31 - 1 states. Its readings start at 0, and it wraps around at its own number. A reading that's out of range is refused, and not wrapped.

A panel's *cycle* is its one number of states, or the least common multiple of its list, and can't be more than 2^31 - 1. A switch's *period* is the fewest presses, one or more, that leave every reading as it was, except that a switch which changes nothing has the cycle as its period. The lamp and dials above have a cycle of 12, and their switches have periods of 4, 12 and 2.

| Call | What it does |
|-|-|
| `Switch.advancing(indicators, cost = 1)` | Makes a switch that advances each of these indicators by one step. |
| `Switch { effects: [Effect { indicator: 2, steps: -1 }], cost: 5 }` | Makes one that moves them by any number of steps. The cost is paid for each press, and may be 0. |
| `Panel.new(states, indicators, switches)` | Makes a panel with one number of states for all its indicators, or fails with a `PanelError`. |
| `Panel.mixed(states, switches)` | Does the same from a list that has a number for each indicator. The list can't be empty. |
| `panel.cycle()`, `panel.periods()` | Return the cycle, and each switch's period. |
| `panel.solve(start, target, max_steps = default_max_steps, budget = Int.max_value())` | Returns an `Outcome`, or fails with an `InputError` if the readings don't suit the panel, or `max_steps` or `budget` is negative. |
| `panel.press(start, presses)` | Returns the readings after those presses. Each count may be from 0 to `cycle - 1`. |

## What you get
If the target can be reached, the kind of outcome says whether the search finished, and whether the presses fit your budget. A cost that equals the budget fits it, and every cost fits the default. The budget has no effect on the search.

| | The presses fit | They cost more |
|-|-|-|
| The search finished | `:cheapest` | `:over_budget` |
| It ran out of steps, so a cheaper answer may exist | `:best_found` | `:best_found_over_budget` |

Each holds a `Solution`, except that `:over_budget` holds an `OverBudget`, which has the cheapest `solution` and the `shortfall`. That's the least that the budget has to rise by for any solution to fit. `:best_found_over_budget` has no shortfall, since a solution that fits may still exist. To find out, allow more steps.

A `Solution` has four fields. Only the first two depend on how far the search got, and none depends on the budget.

| Field | What it is |
|-|-|
| `presses` | How often to press each switch, in any order. Each count is less than its switch's period. |
| `cost` | What those presses cost. |
| `solution_count` | How many such lists of presses reach the target, as a `big.Nat`. |
| `needed` | The switches that every one of those presses, however often, in ascending order. |

`:impossible` holds an `Obstacle`. Multiply each reading by its entry in `weights`, and add them up modulo the cycle. No switch changes that sum, but it's `start_sum` at the start and `target_sum` at the target. Each weight is from 0 to `cycle - 1`, and times its indicator's number of states it's a multiple of the cycle, so wrapping around doesn't change the sum either.

## When the search is cut short
Finding the cheapest presses can take a very long time, so the search stops after about `max_steps`. The default is a billion, which usually takes a second or two, and `Int.max_value()` lets it run to the end. The same call always gives the same answer.

**More steps can give a worse answer,** because the limit also decides how the search spends them. Lights Out on 9 by 9, with 4 states and the target all 1, costs 93 with 900 steps and 109 with 1,000. On 11 by 11, with 2 states, one press of switch 0 is called cheapest with 390 steps but not with 395. So raise the limit by doubling it or more, which makes this less likely, and keep the best answer that you've had.

**A cut-short answer on a large mixed board can be far from the cheapest,** because the order of work that keeps such a board quick gives the search a poor start. On a 60 by 60 board with 2 to 10 states at random, two targets that were each made by 1,800 presses got answers of 34,601 and 39,123 presses with the default limit.

## What's proved
Stet's prover has checked that these hold for every input, whether the numbers of states are prime, composite or mixed. They assume that memory and stack don't run out, and none of them limits the time or the memory that a call takes.
- `Panel.new`, `Panel.mixed`, `solve` and `press` always end, and never panic or overflow.
- `Panel.new` and `Panel.mixed` accept exactly the valid descriptions, and the panel's switches cost and do what was described.
- `solve` and `press` fail exactly when a list has the wrong size or a number that's out of range, or `max_steps` or `budget` is negative.
- The reason in a refusal is true of what was passed. A negative budget is given as the reason only if nothing else is wrong.
- The cycle and the periods are as they're defined above, and `press` wraps each indicator at its own number.
- The returned presses give exactly the target, no switch is pressed as often as its period, and `cost` is what they cost.
- No solution costs less than the one in `:cheapest` or `:over_budget`. If there's only one solution, you get one of those two, whatever `max_steps` is.
- You get `:over_budget` or `:best_found_over_budget` exactly when the returned presses cost more than the budget.
- With `:over_budget`, no solution fits the budget, and the shortfall is the least that it has to rise by. With `:best_found_over_budget`, another solution may still fit.
- A budget never changes which solution or obstacle you get, and an answer that fits is just the one that you'd get without a budget.
- `solution_count` is exact, and `needed` has just the switches that every solution presses, even if the search was cut short.
- With `:impossible`, no presses reach the target. The obstacle's sum differs between the start and the target, neither a press nor a wrap changes it, and its weights are below the cycle.
- You only get `:best_found` or `:best_found_over_budget` if the search has no steps left, by its own count. That it counts them fairly and spends them well is only tested.
- The search tries at most `max_steps` moves, where a move is a combination of presses that cancels out. That doesn't limit the work before and after the search, such as solving the equations and counting the solutions.

`solve` also checks its presses, its weights and those combinations on every call. The checks are proved to pass. The proofs assume that `big`, `random` and Stet's standard library do what they say.

## What's only tested
These have been checked on examples, and aren't proved for every input.
- The search finishes if it has enough steps, as it does with `Int.max_value()`, and easy parts of a panel at most double the steps that a hard one needs.
- A search that's cut short still takes the easy savings. Nothing limits how far its answer is from the cheapest.
- Each move is charged for all its work, so the default limit ends a search in seconds.
- The work before the search doesn't try the states one by one, even with a cycle of 2^30 or more.
- The numbering of the indicators and the order of the switches make little difference to the time and memory, and a few cheap, wide switches add little.
- The text of each refusal says what's wrong.

The tests compare the answers with a solver that tries every list of presses, on small puzzles and on ones of 700 switches that are joined from those, with prime, composite and mixed states. Budgets are compared on the small ones. The tests also check the published answers for Lights Out.

In the package's folder, `stet prove` checks the proofs, and `stet test --scripts` runs the tests. test/README.md lists their limits on time and memory.

## Speed
Finding a solution or an obstacle takes polynomial time. Finding the cheapest is NP-hard. The default limit of a billion steps takes 1 to 2 seconds on the benchmark's puzzles. A step is slower when many switches are linked, so for a million of them, plan on 20 seconds. A million on one lamp, at random costs, take 5 to 9 on most runs, and have taken 17. Unrelated parts of a panel each get a share of the steps. A part that runs short starts again with those that the others leave unused, so it may take twice as many as it would alone.

These times are from bench/main.stet, with the default limit.

| Puzzle | Seconds | Outcome |
|-|-:|-|
| Lights Out, 19 by 19, with 2^16 solutions | 0.03 | cheapest |
| Lights Out, 30 by 30, with 2^20 solutions | 0.9 | best found |
| Lights Out, 200 by 200, with one solution | 0.2 | cheapest |
| Lights Out, 100 by 100, with 4 states or with 6 | 0.04 | cheapest |
| 200 switches on 24 lights | 0.8 | cheapest |
| 40 free switches on one light, and two dear ones | 0.00 | cheapest |
| The same, when the 40 cost 1 each | 1.3 | best found |
| 1,000 switches that each move most of 1,000 indicators, with 2^31 - 1 states | 0.5 | cheapest |
| The same, with 2^30 states | 1.1 | cheapest |
| 100,000 unrelated rooms of three switches | 0.2 | cheapest |

`max_steps` doesn't limit the elimination, which comes before the search. You needn't number the indicators or list the switches to suit it, though their order can change which presses you get. These panels take about this much with a limit of 0 steps, whether their indicators and switches are in order, reversed or shuffled.

| Panel | Seconds | GB |
|-|-:|-:|
| 100,000 lamps with a switch each, and a free master switch or ten cheap ones for floors | 0.1 | 0.05 |
| Lights Out, 200 by 200, with cheaper switches for each row and column | 3 | 0.5 |
| A checkerboard of 2 and 4 states, 200 by 200 | 1 | 0.2 |
| A checkerboard of 2 and 3 states, 100 by 100 | 0.1 | 0.02 |
| A board of 2, 4 and 6 states at random, 150 by 150 | 0.8 | 0.1 |

### What can still be slow or large
At worst the elimination takes cubic time and quadratic memory, even if each switch has few effects. No panel is refused for that, so limit the size of one that comes from someone you don't trust.
- **Many long combinations of presses that cancel out.** A row of 10,000 lamps, with a switch for every two neighbors and every three, takes 5 seconds and 2.9 GB, and twice the lamps take four times that. So does a row with a switch for every two neighbors and a dearer one for each lamp.
- **A cycle that isn't prime.** Each switch may be reduced once for each of the cycle's prime factors, counting repeats. With one number of states, the benchmark's puzzles take about twice as long as with a prime. A mixed board also has far more solutions, so those above take 3 to 12 times as long as a board of their size with 2 states, and others take much longer. A 100 by 100 board whose cells have random powers of two up to 2^30 takes a minute and 0.7 GB.
- **Many different costs on a board with many solutions.** The elimination takes cheap switches first, and only chooses the order of those that cost the same. If the cells' switches have 100 costs at random, the board with rows and columns takes 11 seconds, and the larger checkerboard takes 30, and 0.9 GB.
