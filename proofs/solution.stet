// Restates what the solver proves about presses that are alike, in terms of a start and a target.

part of toggles

proof fn count_is_exact(panel: Panel, start: [Int], target: [Int], presses: [Int], plan: Plan) {
  require panel.reaches(start, presses, target), plan.suits(panel.matrix)
  claim panel.has_solutions(big.power(panel.matrix.modulus, plan.levels.size), start, target)

  matrix.solutions_are_alike(panel.matrix, start, presses, target)
  basis.solutions_are_counted(panel.matrix, plan.moves(), presses)
  listing = Listing { solutions: basis.all_solutions(panel.matrix, plan.moves(), presses) }
  prove panel.is_listing(listing, start, target)
}

proof fn needed_is_exact(
  panel: Panel,
  start: [Int],
  target: [Int],
  presses: [Residue],
  plan: Plan,
  switch: Int,
) {
  require panel.reaches(start, presses, target),
    plan.suits(panel.matrix),
    0 <= switch < presses.size
  claim panel.always_presses(switch, start, target)
    == (presses[switch] != 0 and plan.settled_by[switch] is none)

  settled_is_avoided(plan, panel.matrix, presses, switch)
  matrix.solutions_are_alike(panel.matrix, start, presses, target)
  prove every other: List<Int> {
    if panel.reaches(start, other, target) and plan.settled_by[switch] is none {
      other[switch] == presses[switch]
    }
  } by {
    unsettled_is_fixed(plan, panel.matrix, other, presses)
  }
}
