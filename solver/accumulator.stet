// Scratch space for adding up sparse vectors. It's read by removing entries from either end, so one
// sum takes time for the blocks that it touches, and leaves the space ready for the next.

import ./matrix { Term, fits, is_added }
import ./modular { Modulus, Residue, vanishes }

// The totals are only kept below the square of the modulus, so that adding needs no division.
type Total = Int where 0 <= it < 1 << 62

// Reading skips the blocks that nothing was added to, since a sum's entries may be far apart.
const block_size = 256

// A block's mark is a byte and not a Bool, since bytes are searched many at a time.
const unused: u8 = 0
const used: u8 = 1

pub type Accumulator {
  pub readonly modulus: Modulus,
  pub readonly totals: List<Total>,
  marks: List<u8>,  // For each block, whether it may have a total that isn't 0.
  low: Size,
  high: Size,
}
  claim every i, total in @totals { total == 0 or @low <= i < @high }
  claim @high <= @totals.size and are_marked(@totals, @marks)
  claim every pub method {
    @modulus == old @modulus and @totals.size == old @totals.size
  }

spec fn are_marked(totals: [Total], marks: [u8]) -> Bool {
  marks.size == totals.size / block_size + 1
    and every i, total in totals { total == 0 or marks[i / block_size] == used }
}

// Whether every entry before this index is 0.
pub spec fn Accumulator.is_clear_before(self, index: Int) -> Bool {
  every i, total in @totals { total == 0 or i >= index }
}

pub spec fn Accumulator.is_clear_from(self, index: Int) -> Bool {
  every i, total in @totals { total == 0 or i < index }
}

pub spec fn Accumulator.is_clear(self) -> Bool { @is_clear_before(@totals.size) }

// Whether it can start a new sum of this size.
pub spec fn Accumulator.is_ready(self, size: Int, modulus: Int) -> Bool {
  @modulus == modulus and @totals.size == size and @is_clear()
}

pub fn Accumulator.new(size: Size, modulus: Modulus) -> Accumulator {
  claim result.is_ready(size, modulus)

  marks = List.filled(size / block_size + 1, unused)
  Accumulator { modulus, totals: List.filled(size, Total(0)), marks, low: size, high: 0 }
}

// Adds a vector, a number of times.
pub fn Accumulator.add(edit self, terms: [Term], times: Residue) {
  proved require fits(terms, @totals.size, @modulus), times < @modulus
  claim never panics
  claim is_added(old @totals, @totals, terms, times, @modulus)
  claim every i, total in @totals {
    total == (old @totals)[i] or any term in terms { term.index == i }
  }

  square = @modulus * @modulus
  var low = @low, high = @high
  for at, term in terms {
    invariant is_added(old @totals, @totals, terms[..at], times, @modulus)

    total = @totals[term.index] + times * term.amount
    @totals[term.index] = total - square * Int(total >= square)
    @marks[term.index / block_size] = used
    low = min(low, term.index)
    high = max(high, term.index + 1)
  }

  (@low, @high) = (low, high)
}

// Removes the first entry that isn't 0.
pub fn Accumulator.pop_first(edit self) -> Term? {
  claim if result is some(term) {
    is_added(@totals, old @totals, [term], 1, @modulus)
      and 0 < term.amount < @modulus
      and term.index < @totals.size
      and (old @totals)[term.index] != 0
      and @is_clear_before(term.index + 1)
  } else {
    is_added(@totals, old @totals, [], 1, @modulus) and @is_clear()
  }

  while @low < @high {
    index = @low
    block = index / block_size
    if @marks[block] == unused {
      skipped = @marks[block..(@high - 1) / block_size + 1].find(used) else break
      @low = (block + skipped) * block_size
      continue
    }

    @low += 1
    if @low % block_size == 0 { @marks[block] = unused }
    amount = take_total(edit @totals, index, @modulus)
    if amount != 0 { return Term { index, amount } }
  }

  (@low, @high) = (@totals.size, 0)
  none
}

// Removes the last entry that isn't 0.
pub fn Accumulator.pop_last(edit self) -> Term? {
  claim if result is some(term) {
    is_added(@totals, old @totals, [term], 1, @modulus)
      and 0 < term.amount < @modulus
      and term.index < @totals.size
      and (old @totals)[term.index] != 0
      and @is_clear_from(term.index)
  } else {
    is_added(@totals, old @totals, [], 1, @modulus) and @is_clear()
  }

  while @low < @high {
    block = (@high - 1) / block_size
    if @marks[block] == unused {
      lowest = @low / block_size
      offset = @marks[lowest..block].find_last(used) else break
      @high = (lowest + offset + 1) * block_size
      continue
    }

    @high -= 1
    if @high % block_size == 0 { @marks[block] = unused }
    amount = take_total(edit @totals, @high, @modulus)
    if amount != 0 { return Term { index: @high, amount } }
  }

  (@low, @high) = (@totals.size, 0)
  none
}

// Removes one entry, which may be 0.
pub fn Accumulator.remove(edit self, index: Size) -> Term {
  require index < @totals.size
  claim result.index == index and result.amount < @modulus
  claim is_added(@totals, old @totals, [result], 1, @modulus)
  claim @totals == (old @totals).with_item_at(index, 0)

  Term { index, amount: take_total(edit @totals, index, @modulus) }
}

// Removes all the entries that aren't 0, and returns them in order.
pub fn Accumulator.drain(edit self) -> List<Term> {
  claim @is_clear() and is_added(@totals, old @totals, result, 1, @modulus)
  claim fits(result, @totals.size, @modulus)
  claim every term in result {
    term.index < @totals.size and not (old self).is_clear_before(term.index + 1)
  }

  var terms = List<Term>()
  spec var cleared = 0
  loop {
    decreases @totals.size - cleared
    invariant cleared <= @totals.size and @is_clear_before(cleared)
    invariant @modulus == old @modulus and is_added(@totals, old @totals, terms, 1, @modulus)

    invariant every i, total in @totals { total == 0 or not (old self).is_clear_before(i + 1) }

    terms.push(@pop_first() else return terms)
    spec cleared = terms[terms.size - 1].index + 1
  }
}

// Returns one vector plus a multiple of another, with each index once.
pub fn Accumulator.sum_of(edit self, a: [Term], b: [Term], times: Residue) -> List<Term> {
  proved require @is_clear(),
    fits(a, @totals.size, @modulus),
    fits(b, @totals.size, @modulus),
    times < @modulus
  claim @is_clear() and matrix.is_mix(result, a, 1, b, times, @totals.size, @modulus)
  claim every term in result {
    any other in a + b { other.index <= term.index }
  }

  claim never panics
  claim terminates

  @add(a, 1)
  @add(b, times)
  @drain()
}

inline fn take_total(edit totals: [Total], index: Size, modulus: Modulus) -> Residue {
  total = replace(edit totals[index], 0)
  if total == 0 { 0 } else { total % modulus }
}
