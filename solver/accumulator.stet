// Scratch space for adding up sparse vectors. It's read by removing entries from either end, so one
// sum takes time for the range that it touches, and leaves the space ready for the next.

import ./matrix { Term }
import ./modular { Modulus, Residue }

// The totals are only kept below the square of the modulus, so that adding needs no division.
type Total = Int where 0 <= it < 1 << 62

// Every total that's outside `low..high` is 0.
pub type Accumulator { modulus: Modulus, totals: List<Total>, low: Size, high: Size }

pub fn Accumulator.new(size: Size, modulus: Modulus) -> Accumulator {
  Accumulator { modulus, totals: List.filled(size, Total(0)), low: size, high: 0 }
}

// Adds a vector, a number of times.
pub fn Accumulator.add(edit self, terms: [Term], times: Residue) {
  square = @modulus * @modulus
  var low = @low, high = @high
  for term in terms {
    total = @totals[term.index] + times * term.amount
    @totals[term.index] = total - square * Int(total >= square)
    low = min(low, term.index)
    high = max(high, term.index + 1)
  }

  (@low, @high) = (low, high)
}

// Removes the first entry that isn't 0.
pub fn Accumulator.pop_first(edit self) -> Term? {
  while @low < @high {
    index = @low
    @low += 1
    amount = take_total(edit @totals, index, @modulus)
    if amount != 0 { return Term { index, amount } }
  }

  (@low, @high) = (@totals.size, 0)
  none
}

// Removes the last entry that isn't 0.
pub fn Accumulator.pop_last(edit self) -> Term? {
  while @low < @high {
    @high -= 1
    amount = take_total(edit @totals, @high, @modulus)
    if amount != 0 { return Term { index: @high, amount } }
  }

  (@low, @high) = (@totals.size, 0)
  none
}

// Removes all the entries that aren't 0, and returns them in order.
pub fn Accumulator.drain(edit self) -> List<Term> {
  var terms = List<Term>()
  while @pop_first() is some(term) { terms.push(term) }
  terms
}

inline fn take_total(edit totals: [Total], index: Size, modulus: Modulus) -> Residue {
  total = replace(edit totals[index], 0)
  if total == 0 { 0 } else { total % modulus }
}
