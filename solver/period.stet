// Works out how many presses of a switch bring the readings back to where they were.

import ./matrix { Term }
import ./modular { Divisor, Modulus, Residue }

// A switch that changes nothing has the modulus as its period.
pub fn period_of(column: [Term], modulus: Modulus) -> Modulus {
  fewest = fewest_idle_presses(column.sorted_by(term => term.index), modulus)
  if fewest == 1 { modulus } else { fewest }
}

// The terms are in order, so that those for one indicator can be added up first.
fn fewest_idle_presses(terms: [Term], modulus: Modulus) -> Divisor {
  var fewest: Divisor = 1, total: Residue = 0
  for at, term in terms {
    total = (total + term.amount) % modulus
    if at + 1 < terms.size and terms[at + 1].index == term.index { continue }
    fewest *= modular.order(fewest * total % modulus, modulus)
    if fewest == modulus { break }
    total = 0
  }

  fewest
}
