// A panel's equations, as a sparse matrix with a column for each switch and a row for each
// indicator.

import ./modular { Modulus, Residue }

// One entry of a sparse vector. Entries that have the same index add up.
pub data Term { index: Size, amount: Residue }

pub data Matrix { modulus: Modulus, height: Size, columns: List<List<Term>> }

// Returns the readings after each switch has been pressed as often as `presses` says.
pub fn Matrix.apply(self, start: [Residue], presses: [Residue]) -> List<Residue> {
  require start.size == @height, presses.size == @columns.size

  var readings = copy start
  for switch, column in @columns {
    add_multiple(edit readings, column, presses[switch], @modulus)
  }

  readings
}

// Adds a sparse vector to a dense one, a number of times.
pub fn add_multiple(edit values: [Residue], terms: [Term], times: Residue, modulus: Modulus) {
  // The search spends most of its time here, nearly always adding once, which needs no division.
  if times == 1 {
    for term in terms {
      sum = values[term.index] + term.amount
      values[term.index] = sum - modulus * Int(sum >= modulus)
    }

    return
  }

  for term in terms {
    values[term.index] = (values[term.index] + times * term.amount) % modulus
  }
}

// Returns a sparse vector's weighted sum.
pub fn weigh(terms: [Term], weights: [Residue], modulus: Modulus) -> Residue {
  var sum: Residue = 0
  for term in terms { sum = (sum + weights[term.index] * term.amount) % modulus }
  sum
}

// Returns a dense vector as a sparse one.
pub fn terms_of(values: [Residue]) -> List<Term> {
  List.filled_by(values.size, index => Term { index, amount: values[index] })
}

// Whether no switch changes this weighted sum of the indicators.
pub fn Matrix.conserves(self, weights: [Residue]) -> Bool {
  @columns.all(column => weigh(column, weights, @modulus) == 0)
}
