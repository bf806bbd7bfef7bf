import ./modular

// These are at the edges of blocks, and one block has none of them.
const places: [Size] = [0, block_size - 1, block_size, 3 * block_size - 1, 4 * block_size]

type Place = Int where 0 <= it < 5
type Step = add(Place, Residue, Residue) | pop_first | pop_last | remove(Place)

test "it agrees with a plain list" (steps: List<Step>) {
  modulus: Modulus = each(2, 5, modular.max_modulus)
  var sum = Accumulator.new(4 * block_size + 1, modulus), model = [0; 5]
  for step in steps {
    match step {
      :add(place, amount, times) => {
        sum.add([Term { index: places[place], amount: amount % modulus }], times % modulus)
        model[place] = (model[place] + amount * times) % modulus
      }
      :remove(place) => expect sum.remove(places[place]) == removed(edit model, place)
      :pop_first => expect sum.pop_first() == removed(edit model, model.find_where(n => n != 0))
      :pop_last => expect sum.pop_last() == removed(edit model, model.find_last_where(n => n != 0))
    }
  }

  for term in sum.drain() {
    expect term == removed(edit model, model.find_where(n => n != 0))
  }

  expect model == [0; 5]
}

fn removed(edit model: [Int; 5], found: Size?) -> Term? {
  place = try found
  Term { index: places[place], amount: replace(edit model[place], 0) }
}

// Looking at each of the blocks between them in turn would overrun the time limit.
test "entries that are far apart are quick to find" {
  set_time_limit(30s)
  size = 1 << 22
  (first, last) = (Term { index: 0, amount: 1 }, Term { index: size - 1, amount: 1 })
  var sum = Accumulator.new(size, 2)
  for _ in 0..500_000 {
    sum.add([first, last], 1)
    expect sum.pop_first() == first and sum.pop_first() == last
    sum.add([first, last], 1)
    expect sum.pop_last() == last and sum.pop_last() == first
  }
}
