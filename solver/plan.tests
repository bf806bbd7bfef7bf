import ./matrix { Term }

fn move(spare: Size, others: [Size]) -> Move {
  Move { spare, stride: 1, presses: (others + [spare]).map(index => Term { index, amount: 1 }) }
}

test "linked moves are put together, and each switch is settled by the last that presses it" {
  idle = Matrix.new(2, 0, List.filled(8, List<Term>()))
  plan = Plan.new(idle, [1; 8], [move(7, [0, 2]), move(6, [2]), move(5, [1]), move(4, [0])])
  expect plan.levels.map(level => level.move.spare) == [5, 4, 7, 6]
  expect plan.levels.map(level => level.settles) == [[1, 5], [4], [0, 7], [2, 6]]
  expect plan.group_ends == [1, 4]
}

test "a free move comes last among those that it's linked to" {
  idle = Matrix.new(2, 0, List.filled(6, List<Term>()))
  costs = [0, 1, 0, 1, 1, 1]
  plan = Plan.new(idle, costs, [move(5, [1]), move(4, [1]), move(3, [0]), move(2, [0])])
  expect plan.levels.map(level => level.move.spare) == [3, 2, 4, 5] and plan.group_ends == [2, 4]
}

test "a move stays ahead of one whose spare it presses" {
  idle = Matrix.new(2, 0, List.filled(5, List<Term>()))
  plan = Plan.new(idle, [1; 5], [move(4, [0]), move(3, [0, 2]), move(2, [0, 1]), move(1, [0])])
  expect plan.levels.map(level => level.move.spare) == [3, 2, 1, 4]
}
