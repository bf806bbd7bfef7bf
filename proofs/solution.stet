// Restates what the solver proves about presses that are alike, in terms of a start and a target.

part of toggles

proof fn count_is_exact(panel: Panel, start: [Int], target: [Int], presses: [Int], plan: Plan) {
  require panel.reaches(start, presses, target), plan.suits(panel.matrix)
  claim panel.has_solutions(
    basis.product_of(plan.moves().map(move => basis.choices(panel.matrix, move))),
    start,
    target,
  )

  matrix.solutions_are_alike(panel.matrix, start, presses, target)
  basis.solutions_are_counted(panel.matrix, plan.moves(), presses)
  listing = Listing { solutions: basis.all_solutions(panel.matrix, plan.moves(), presses) }
  prove panel.is_listing(listing, start, target)
}
