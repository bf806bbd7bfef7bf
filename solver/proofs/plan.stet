part of plan

proof fn order_is_ignored(matrix: Matrix, before: [Move], after: [Move]) {
  require is_permutation(after, before), matrix.is_decided_by(before.map(move => move.spare))
  claim matrix.is_decided_by(after.map(move => move.spare))

  unfold matrix.is_decided_by(before.map(move => move.spare))
  unfold matrix.is_decided_by(after.map(move => move.spare))
  prove every move in before { after.has(move) }
}

// A switch that no move presses has the same count in every solution.
pub proof fn unsettled_is_fixed(plan: Plan, matrix: Matrix, a: [Int], b: [Int]) {
  require plan.suits(matrix), matrix.are_alike(a, b)
  claim every switch, level in plan.settled_by { level is not none or a[switch] == b[switch] }

  prove every switch, level in plan.settled_by {
    if level is none { a[switch] == b[switch] }
  } by {
    basis.spares_decide_switch(matrix, plan.moves(), a, b, switch, 0)
  }
}
