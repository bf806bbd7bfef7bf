// Claims about a caller of the package.

import ./toggles { Effect, Outcome, Panel, Switch }

// The package's own claims begin after its arguments have been checked against their types. This
// one shows that those checks can't panic either, whatever numbers a program has read.
pub fn solve_unchecked(
  states: Int,
  indicators: Int,
  effect: (Int, Int),
  cost: Int,
  start: [Int],
  presses: [Int],
  target: [Int],
  max_steps: Int,
  budget: Int,
) -> Outcome {
  claim never panics except ["deep recursion"]

  (indicator, steps) = effect
  panel = Panel.new(states, indicators, [
    Switch { effects: [Effect { indicator, steps }], cost },
    Switch.advancing([indicator], cost),
  ])

  _ = panel.press(start, presses)
  panel.solve(start, target, max_steps, budget)
}

// The same, for a panel whose indicators each have their own number of states.
pub fn solve_mixed_unchecked(
  states: [Int],
  switches: [Switch],
  start: [Int],
  presses: [Int],
  target: [Int],
  max_steps: Int,
  budget: Int,
) -> Outcome {
  claim never panics except ["deep recursion"]

  panel = Panel.mixed(states, switches)
  _ = (panel.cycle(), panel.periods(), panel.press(start, presses))
  panel.solve(start, target, max_steps, budget)
}
