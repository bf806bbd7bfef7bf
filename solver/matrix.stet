// A panel's equations, as a sparse matrix with a column for each switch and a row for each
// indicator.

part proofs/matrix

import ./modular { Modulus, Residue, vanishes }
import ./period { is_idle, is_period, period_of }

// One entry of a sparse vector. Entries that have the same index add up.
pub data Term { index: Size, amount: Residue }

pub data Matrix {
  modulus: Modulus,
  height: Size,
  columns: List<List<Term>>,
  periods: List<Modulus>,  // Each switch's count of presses wraps around at its period.
}

pub fn Matrix.new(modulus: Modulus, height: Size, take columns: List<List<Term>>) -> Matrix {
  proved require every column in columns { fits(column, height, modulus) }
  claim result.is_valid()
  claim result.modulus == modulus and result.height == height and result.columns == old columns
  claim every switch, column in result.columns {
    is_period(result.periods[switch], column, modulus)
  }

  claim never panics
  claim terminates

  periods = columns.map(column => period_of(column, modulus))
  Matrix { modulus, height, columns, periods }
}

// Returns the readings after each switch has been pressed as often as `presses` says.
pub fn Matrix.apply(self, start: [Residue], presses: [Residue]) -> List<Residue> {
  require start.size == @height, presses.size == @columns.size
  proved require @is_valid(), are_below(start, @modulus)
  claim result.size == @height and are_below(result, @modulus)
  claim every i in 0..@height {
    vanishes(start[i] + @effect(presses, i) - result[i], @modulus)
  }

  var readings = copy start
  for switch, column in @columns {
    invariant every i in 0..@height {
      vanishes(start[i] + inner(presses, @row(i), switch) - readings[i], @modulus)
    }

    add_multiple(edit readings, column, presses[switch], @modulus)
  }

  readings
}

// Adds a sparse vector to a dense one, a number of times.
pub fn add_multiple(edit values: [Residue], terms: [Term], times: Residue, modulus: Modulus) {
  proved require are_below(values, modulus), fits(terms, values.size, modulus)
  claim never panics
  claim are_below(values, modulus)
  claim is_added(old values, values, terms, times, modulus)
  claim every i, value in values {
    value == (old values)[i] or any term in terms { term.index == i }
  }

  // Adding once needs no division.
  if times == 1 {
    for term in terms {
      sum = values[term.index] + term.amount
      values[term.index] = sum - modulus * Int(sum >= modulus)
    }

    return
  }

  for term in terms {
    values[term.index] = (values[term.index] + times * term.amount) % modulus
  }
}

// Adds some presses to a count for each switch, a number of times.
pub fn Matrix.add_presses(self, edit counts: [Residue], presses: [Term], times: Residue) {
  proved require @allows(counts), @allows_terms(presses)
  claim never panics
  claim @allows(counts) and @adds_presses(old counts, counts, presses, times)
  claim every switch, count in counts {
    count == (old counts)[switch] or any term in presses { term.index == switch }
  }

  periods = @periods[..counts.size]

  // The search spends most of its time here, nearly always adding once, which needs no division.
  if times == 1 {
    for term in presses {
      (sum, period) = (counts[term.index] + term.amount, periods[term.index])
      counts[term.index] = sum - period * Int(sum >= period)
    }

    return
  }

  for term in presses {
    counts[term.index] = (counts[term.index] + times * term.amount) % periods[term.index]
  }
}

// Returns a multiple of a sparse vector.
pub fn scaled(terms: [Term], times: Residue, modulus: Modulus) -> List<Term> {
  proved require every term in terms { term.amount < modulus }
  claim is_scaled(result, terms, times, modulus)
  claim every i: Int {
    vanishes(times * amount_at(terms, i) - amount_at(result, i), modulus)
  } by {
    amount_of_scaled(result, terms, times, i, modulus)
  }

  claim never panics

  if times == 1 { return copy terms }
  terms.map(term => Term { ..term, amount: modular.product(term.amount, times, modulus) })
}

// Returns a sparse vector's weighted sum.
pub fn weigh(terms: [Term], weights: [Residue], modulus: Modulus) -> Residue {
  claim result < modulus and vanishes(dot(terms, weights) - result, modulus)

  var sum: Residue = 0
  for at, term in terms {
    invariant sum < modulus and vanishes(dot(terms[..at], weights) - sum, modulus)

    sum = (sum + term.amount * weights[term.index]) % modulus
  }

  sum
}

// Returns a dense vector's weighted sum.
pub fn weigh_all(values: [Int], weights: [Residue], modulus: Modulus) -> Residue {
  require weights.size == values.size
  proved require are_below(values, modulus)
  claim result == inner(values, weights, values.size) % modulus

  var sum: Residue = 0
  for at, value in values { sum = (sum + value * weights[at]) % modulus }

  sum
}

// Returns a dense vector as a sparse one.
pub fn terms_of(values: [Residue]) -> List<Term> {
  claim result.size == values.size
  claim every index, term in result { term.index == index and term.amount == values[index] }

  List.filled_by(values.size, index => Term { index, amount: values[index] })
}

// Returns how far each reading is past its target.
pub fn excess(start: [Residue], target: [Residue], modulus: Modulus) -> List<Term> {
  proved require target.size == start.size, are_below(start, modulus), are_below(target, modulus)
  claim fits(result, start.size, modulus) and is_added(target, start, result, 1, modulus)
  claim never panics

  terms_of(List.filled_by(start.size, i => modular.distance(target[i], start[i], modulus)))
}

// Whether no switch changes this weighted sum of the indicators.
pub fn Matrix.conserves(self, weights: [Residue]) -> Bool {
  claim result == every column in @columns { vanishes(dot(column, weights), @modulus) }

  @columns.all(column => weigh(column, weights, @modulus) == 0)
}

// The claims are written in terms of these definitions, which are never compiled.

pub spec fn are_below(values: [Int], limit: Int) -> Bool {
  every value in values { 0 <= value < limit }
}

pub spec fn fits(terms: [Term], size: Int, modulus: Int) -> Bool {
  every term in terms { term.index < size and term.amount < modulus }
}

pub spec fn Matrix.is_valid(self) -> Bool {
  @periods.size == @columns.size
    and (every period in @periods { period <= @modulus })
    and (every column in @columns { fits(column, @height, @modulus) })
    and @idles_at_periods()
}

spec fn Matrix.idles_at_periods(self) -> Bool {
  opaque
  every switch, column in @columns { is_idle(column, entry(@periods, switch), @modulus) }
}

pub spec fn is_scaled(multiple: [Term], terms: [Term], times: Int, modulus: Int) -> Bool {
  multiple.size == terms.size and every at, term in multiple {
    term.index == terms[at].index
      and term.amount < modulus
      and vanishes(terms[at].amount * times - term.amount, modulus)
  }
}

// A dense vector's entry, which is 0 past its end.
pub spec fn entry(values: [Int], index: Int) -> Int {
  if 0 <= index < values.size { values[index] } else { 0 }
}

// A sparse vector's entry.
pub spec fn amount_at(terms: [Term], index: Int) -> Int {
  terms.sum(term => if term.index == index { term.amount } else { 0 })
}

// A sparse vector's weighted sum.
pub spec fn dot(terms: [Term], weights: [Int]) -> Int {
  terms.sum(term => term.amount * entry(weights, term.index))
}

// The weighted sum of a dense vector's first `size` entries.
pub spec fn inner(values: [Int], weights: [Int], size: Int) -> Int {
  if size <= 0 { return 0 }
  inner(values, weights, size - 1) + entry(values, size - 1) * entry(weights, size - 1)
}

// How far one press of each switch advances this indicator.
pub spec fn Matrix.row(self, indicator: Int) -> [Int] {
  @columns.map(column => amount_at(column, indicator))
}

// How far these presses advance an indicator, before it wraps around.
pub spec fn Matrix.effect(self, presses: [Int], indicator: Int) -> Int {
  inner(presses, @row(indicator), @columns.size)
}

// Whether these presses turn the starting readings into the target.
pub spec fn Matrix.reaches(self, start: [Int], presses: [Int], target: [Int]) -> Bool {
  @allows(presses) and every i in 0..@height {
    vanishes(entry(start, i) + @effect(presses, i) - entry(target, i), @modulus)
  }
}

// Whether a sparse list of presses undoes a change to the indicators.
pub spec fn Matrix.undoes(self, presses: [Term], change: [Term]) -> Bool {
  every i in 0..@height {
    vanishes(amount_at(change, i) + dot(presses, @row(i)), @modulus)
  }
}

// Whether `after` is `before` plus a multiple of a sparse vector.
pub spec fn is_added(before: [Int], after: [Int], terms: [Term], times: Int, modulus: Int) -> Bool {
  after.size == before.size and every i in 0..before.size {
    vanishes(before[i] + times * amount_at(terms, i) - after[i], modulus)
  }
}

// Whether this is a count for each switch, below its period.
pub spec fn Matrix.allows(self, presses: [Int]) -> Bool {
  presses.size == @columns.size
    and presses.size == @periods.size
    and every switch, count in presses { 0 <= count < @periods[switch] }
}

pub spec fn Matrix.allows_terms(self, presses: [Term]) -> Bool {
  every term in presses {
    term.index < @periods.size and term.amount < @periods[term.index]
  }
}

// Whether `after` is `before` plus a multiple of some presses, give or take whole periods.
pub spec fn Matrix.adds_presses(
  self,
  before: [Int],
  after: [Int],
  presses: [Term],
  times: Int,
) -> Bool {
  every switch, period in @periods {
    vanishes(
      entry(before, switch) + times * amount_at(presses, switch) - entry(after, switch),
      period,
    )
  }
}

// Whether two lists of presses do the same to every indicator.
pub spec fn Matrix.are_alike(self, a: [Int], b: [Int]) -> Bool {
  @allows(a)
    and @allows(b)
    and every i in 0..@height { vanishes(@effect(a, i) - @effect(b, i), @modulus) }
}

// Whether some presses do the same as these, and leave this switch alone.
pub spec fn Matrix.can_avoid(self, switch: Int, presses: [Int]) -> Bool {
  any other: List<Int> { @are_alike(other, presses) and entry(other, switch) == 0 }
}

pub spec fn agree_on(a: [Int], b: [Int], switches: [Size]) -> Bool {
  every switch in switches { entry(a, switch) == entry(b, switch) }
}

// Whether no target has two solutions that press each of these switches equally often.
pub spec fn Matrix.is_decided_by(self, switches: [Size]) -> Bool {
  opaque
  every a: List<Int> {
    every b: List<Int> {
      if @are_alike(a, b) and agree_on(a, b, switches) { a == b }
    }
  }
}

// Whether `mix` is a multiple of one sparse vector plus a multiple of another.
pub spec fn is_mix(
  mix: [Term],
  a: [Term],
  a_times: Int,
  b: [Term],
  b_times: Int,
  size: Int,
  modulus: Int,
) -> Bool {
  fits(mix, size, modulus)
    and fits(a, size, modulus)
    and fits(b, size, modulus)
    and every i in 0..size {
      vanishes(a_times * amount_at(a, i) + b_times * amount_at(b, i) - amount_at(mix, i), modulus)
    }
}
