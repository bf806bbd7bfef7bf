// Claims about a caller of the package.

import ./toggles { Effect, Outcome, Panel, Switch }

// The package's own claims begin after its arguments have been checked against their types. This
// one shows that those checks can't panic either, whatever numbers a program has read.
pub fn solve_unchecked(
  states: Int,
  indicators: Int,
  effect: (Int, Int),
  cost: Int,
  start: [Int],
  presses: [Int],
  target: [Int],
  max_steps: Int,
  budget: Int,
) -> Outcome {
  claim never panics except ["deep recursion"]

  (indicator, steps) = effect
  panel = Panel.new(states, indicators, [
    Switch { effects: [Effect { indicator, steps }], cost },
    Switch.advancing([indicator], cost),
  ])

  _ = panel.press(start, presses)
  panel.solve(start, target, max_steps, budget)
}

// The same, for a panel whose indicators each have their own number of states.
pub fn solve_mixed_unchecked(
  states: [Int],
  switches: [Switch],
  start: [Int],
  presses: [Int],
  target: [Int],
  max_steps: Int,
  budget: Int,
) -> Outcome {
  claim never panics except ["deep recursion"]

  panel = Panel.mixed(states, switches)
  _ = (panel.cycle(), panel.periods(), panel.press(start, presses))
  panel.solve(start, target, max_steps, budget)
}

// A budget never changes which solution or obstacle is found, and an answer that fits is just the
// one that's given without a budget.
pub proof fn budget_only_changes_the_kind(
  panel: Panel,
  start: [Int],
  target: [Int],
  max_steps: Int,
  budget: Int,
) {
  require panel.accepts(start), panel.accepts(target), max_steps >= 0, budget >= 0

  spec plain = panel.solve(start, target, max_steps)
  spec outcome = panel.solve(start, target, max_steps, budget)
  claim outcome.solution() == plain.solution()
  claim outcome == plain or (plain.solution() is some(solution) and solution.cost > budget)
}
