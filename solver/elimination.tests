fn column(amounts: [Residue]) -> List<Term> { matrix.terms_of(amounts) }

// The third switch does what the first two do together, and no switch changes the sum of the first
// indicator and the last minus the one between them.
fn chain() -> Matrix {
  Matrix.new(5, 3, [column([1, 1, 0]), column([0, 2, 2]), column([1, 3, 2])])
}

fn dense(terms: [Term]) -> List<Residue> {
  var values = List.filled(3, Residue(0))
  matrix.add_multiple(edit values, terms, 1, 5)
  values
}

test "the switch that comes last is the spare one" {
  forward = Echelon.new(chain(), [0, 1, 2]).moves()
  expect forward.map(move => (move.spare, dense(move.presses))) == [(2, [4, 4, 1])]
  backward = Echelon.new(chain(), [2, 1, 0]).moves()
  expect backward.map(move => (move.spare, dense(move.presses))) == [(0, [1, 1, 4])]
}

test "a change is undone without the spare switch" {
  expect Echelon.new(chain(), [0, 1, 2]).undo(column([1, 0, 4])) is :presses(presses)
    and dense(presses) == [4, 3, 0]
}

test "a change that can't be undone gets weights" {
  expect Echelon.new(chain(), [0, 1, 2]).undo(column([0, 1, 0])) == :weights([1, 4, 1])
}

test "a switch is spare if earlier ones can undo several presses of it" {
  dial = Matrix.new(8, 1, [column([4]), column([2]), column([1])])
  echelon = Echelon.new(dial, [0, 1, 2])
  expect echelon.moves().map(move => (move.spare, move.stride, dense(move.presses)))
    == [(2, 2, [1, 1, 2]), (1, 2, [1, 2, 0])]
  expect echelon.undo(column([3])) is :presses(presses) and dense(presses) == [1, 0, 1]
}

test "presses that wrap one indicator around can still change a later one" {
  echelon = Echelon.new(Matrix.new(4, 2, [column([2, 1])]), [0])
  expect echelon.undo(column([0, 2])) == :presses(column([2]))
  expect echelon.undo(column([0, 1])) == :weights([1, 2])
}
