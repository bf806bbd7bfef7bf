// Works out how many presses of a switch bring the readings back to where they were.

part proofs/period

import ./matrix { Term, amount_at }
import ./modular { Divisor, Modulus, Residue, vanishes }

// A switch that changes nothing has the modulus as its period.
pub fn period_of(column: [Term], modulus: Modulus) -> Modulus {
  claim is_period(result, column, modulus)
  claim never panics
  claim terminates

  sorted = column.sorted_by(term => term.index)
  fewest = fewest_idle_presses(sorted, modulus)
  proof fewest_gives_period(column, sorted, fewest, modulus)
  if fewest == 1 { modulus } else { fewest }
}

// The terms are in order, so that those for one indicator can be added up first.
fn fewest_idle_presses(terms: [Term], modulus: Modulus) -> Divisor {
  proved require are_ascending(terms)
  claim idles_at_multiples(terms, result, modulus)
  claim never panics
  claim terminates

  var fewest: Divisor = 1, total: Residue = 0
  spec var from = 0
  for at, term in terms {
    invariant 0 <= from <= at and (at < terms.size or from == at)
    invariant from == terms.size or every i in 0..from { terms[i].index < terms[from].index }
    invariant total < modulus
      and vanishes(terms[from..at].sum(each => each.amount) - total, modulus)

    // `fewest` is right for the indicators whose terms have all been added up.
    invariant idles_at_multiples(terms[..from], fewest, modulus)

    total = (total + term.amount) % modulus
    if at + 1 < terms.size and terms[at + 1].index == term.index { continue }
    proof run_is_added(terms[..from], terms[from..at + 1], term.index, fewest, total, modulus)
    fewest *= modular.order(fewest * total % modulus, modulus)
    if fewest == modulus {
      proof rest_is_ignored(terms[..at + 1], terms[at + 1..], term.index, modulus)
      return fewest
    }

    total = 0
    spec from = at + 1
  }

  fewest
}

// The claims are written in terms of these definitions, which are never compiled.

// Whether this many presses leave every reading as it was.
pub spec fn is_idle(column: [Term], presses: Int, modulus: Int) -> Bool {
  every indicator: Int { vanishes(presses * amount_at(column, indicator), modulus) }
}

pub spec fn is_period(period: Int, column: [Term], modulus: Int) -> Bool {
  opaque
  period <= modulus
    and is_idle(column, period, modulus)
    and if is_idle(column, 1, modulus) {
      period == modulus
    } else {
      every fewer in 1..period { not is_idle(column, fewer, modulus) }
    }
}
