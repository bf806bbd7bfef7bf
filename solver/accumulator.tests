import ./modular

type Index = Int where 0 <= it < 4
type Step = add(Index, Residue, Residue) | pop_first | pop_last

test "it agrees with a plain list" (steps: List<Step>) {
  modulus: Modulus = each(2, 5, modular.max_modulus)
  var sum = Accumulator.new(4, modulus), model = [0; 4]
  for step in steps {
    match step {
      :add(index, amount, times) => {
        sum.add([Term { index, amount: amount % modulus }], times % modulus)
        model[index] = (model[index] + amount * times) % modulus
      }
      :pop_first => expect sum.pop_first() == removed(edit model, model.find_where(n => n != 0))
      :pop_last => expect sum.pop_last() == removed(edit model, model.find_last_where(n => n != 0))
    }
  }

  for term in sum.drain() {
    expect term == removed(edit model, model.find_where(n => n != 0))
  }

  expect model == [0; 4]
}

fn removed(edit model: [Int; 4], place: Size?) -> Term? {
  index = try place
  Term { index, amount: replace(edit model[index], 0) }
}
