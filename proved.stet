// Claims about a caller of the package.

import ./toggles { Effect, Outcome, Panel, Switch }

// The package's own claims begin after its arguments have been checked against their types. This
// one shows that those checks can't panic either, whatever numbers a program has read.
pub fn solve_unchecked(
  states: Int,
  indicators: Int,
  effect: (Int, Int),
  cost: Int,
  start: [Int],
  presses: [Int],
  target: [Int],
  max_steps: Int,
) -> Outcome {
  claim never panics except ["deep recursion"]

  (indicator, steps) = effect
  panel = Panel.new(states, indicators, [
    Switch { effects: [Effect { indicator, steps }], cost },
    Switch.advancing([indicator], cost),
  ])

  _ = panel.press(start, presses)
  panel.solve(start, target, max_steps)
}
