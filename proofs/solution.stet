// Restates what the solver proves about presses that are alike, in terms of a start and a target.

part of toggles

// Whether these presses are a solution, and the others are just those that do the same.
spec fn Panel.is_solved_by(self, presses: [Int], start: [Int], target: [Int]) -> Bool {
  @reaches(start, presses, target) and every other: List<Int> {
    @reaches(start, other, target) == @matrix.are_alike(other, presses)
  }
}

proof fn solution_is_unscaled(
  panel: Panel,
  start: [Int],
  scaled_start: [Int],
  target: [Int],
  scaled_target: [Int],
  presses: [Int],
) {
  require panel.indicators.scales_all(start, scaled_start),
    panel.indicators.scales_all(target, scaled_target)
  require panel.matrix.reaches(scaled_start, presses, scaled_target)
  claim panel.is_solved_by(presses, start, target)

  prove every other: List<Int> {
    panel.reaches(start, other, target) == panel.matrix.are_alike(other, presses)
  } by {
    reach_together(panel, start, scaled_start, target, scaled_target, other)
  }
}

proof fn needed_is_exact(panel: Panel, start: [Int], target: [Int], presses: [Int]) {
  require panel.is_solved_by(presses, start, target)
  claim every switch in 0..presses.size {
    panel.always_presses(switch, start, target) == not panel.matrix.can_avoid(switch, presses)
  }
}

proof fn count_is_exact(panel: Panel, start: [Int], target: [Int], presses: [Int], plan: Plan) {
  require panel.is_solved_by(presses, start, target), plan.suits(panel.matrix)
  claim panel.has_solutions(
    basis.product_of(plan.moves().map(move => basis.choices(panel.matrix, move))),
    start,
    target,
  )

  basis.solutions_are_counted(panel.matrix, plan.moves(), presses)
  listing = Listing { solutions: basis.all_solutions(panel.matrix, plan.moves(), presses) }
  prove panel.is_listing(listing, start, target)
}
