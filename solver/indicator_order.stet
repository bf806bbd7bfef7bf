// Renumbers the indicators, so that the elimination stays sparse. It clears them from first to
// last, so if one that many switches share came early, each of those would be mixed with all the
// others.
//
// This is the first of the solver's three orders, and switch_order.stet works from the new numbers.
// So although any numbering gives a right answer, it can change which presses or weights are found,
// and what a cut-short answer costs.

part proofs/indicator_order

import ./basis { is_basis }
import ./elimination { Move, is_order }
import ./matrix { Matrix, Term, amount_at, are_below, dot, entry, fits }
import ./modular { Residue, vanishes }
import ./period { is_idle }

// This holds each indicator's new number.
pub type Numbering { pub readonly places: List<Size> }
  claim is_order(@places, @places.size)

pub fn Numbering.new(matrix: Matrix, costs: [Int]) -> Numbering {
  proved require matrix.is_valid(), costs.size == matrix.columns.size
  claim result.places.size == matrix.height
  claim never panics
  claim terminates

  order = sparsest_first(matrix, costs)
  Numbering {
    places: List.filled_by(order.size, place => Size(place)).sorted_by(place => order[place]),
  }
}

// Lists the indicators. Each is the one that the fewest switches affect, leaving out the switches
// of those before it.
fn sparsest_first(matrix: Matrix, costs: [Int]) -> List<Size> {
  proved require matrix.is_valid(), costs.size == matrix.columns.size
  claim result.size == matrix.height
  claim never panics
  claim terminates

  switches = switches_by_indicator(matrix)
  dearest = switches.map(list => list.map(switch => costs[switch]).max() else 0)
  var is_left_out = List.filled(matrix.columns.size, false)

  // An indicator is queued again each time that its count falls. Once it's listed, its count is 0.
  var counts = switches.map(list => Size(list.size))
  candidates = List.filled_by(counts.size, indicator => Candidate {
    indicator,
    count: counts[indicator],
    dearest: dearest[indicator],
  })

  var queue = Heap.of(candidates, is_sparser)
  var order = List.filled(matrix.height, Size(0)), listed: Size = 0
  while listed < order.size and queue.pop(is_sparser) is some(Candidate { indicator, count, .. }) {
    decreases queue.size + counts.sum()

    if count != counts[indicator] { continue }
    order[listed] = indicator
    listed += 1
    counts[indicator] = 0
    spec work = queue.size + counts.sum()
    for switch in switches[indicator] {
      invariant queue.size + counts.sum() == work
      invariant every candidate in queue.items() { candidate.indicator < matrix.height }

      if replace(edit is_left_out[switch], true) { continue }
      for term in matrix.columns[switch] {
        invariant queue.size + counts.sum() == work

        other = term.index
        if counts[other] == 0 { continue }
        counts[other] -= 1
        sparser = Candidate { indicator: other, count: counts[other], dearest: dearest[other] }
        queue.push(sparser, is_sparser)
      }
    }
  }

  order
}

type Candidate {
  indicator: Size,
  count: Size,   // How many of its switches were left when it was queued.
  dearest: Int,  // The cost of its dearest switch.
}

// A tie goes to the one with the dearer switch, which the elimination takes later. Otherwise what's
// left of a wide switch could be passed on through all of them, from the cheapest to the dearest.
fn is_sparser(a: Candidate, b: Candidate) -> Bool {
  if a.count != b.count { return a.count < b.count }
  if a.dearest != b.dearest { return a.dearest > b.dearest }
  a.indicator < b.indicator
}

fn switches_by_indicator(matrix: Matrix) -> List<List<Size>> {
  proved require matrix.is_valid()
  claim result.size == matrix.height
  claim every list in result { are_below(list, matrix.columns.size) }
  claim never panics

  var switches = List.filled(matrix.height, List<Size>())
  for switch, column in matrix.columns {
    for term in column { switches[term.index].push(switch) }
  }

  switches
}

pub fn Numbering.of_matrix(self, matrix: Matrix) -> Matrix {
  proved require matrix.is_valid(), matrix.height == @places.size
  claim result.is_valid() and @turns_matrix(matrix, result)
  claim never panics

  renumbered = Matrix { ..matrix, columns: matrix.columns.map(column => @of_terms(column)) }
  proof periods_carry_over(self, matrix, renumbered)
  renumbered
}

pub fn Numbering.of_terms(self, terms: [Term]) -> List<Term> {
  proved require every term in terms { term.index < @places.size }
  claim @turns(terms, result)
  claim never panics

  terms.map(term => Term { ..term, index: @places[term.index] })
}

// Puts weights for the renumbered indicators back in the caller's order.
pub fn Numbering.restore(self, weights: [Residue]) -> List<Residue> {
  proved require weights.size == @places.size
  claim result == @places.map(place => entry(weights, place))
  claim never panics

  @places.map(place => weights[place])
}

// The claims are written in terms of these definitions, which are never compiled.

// Whether renumbering turns one sparse vector into the other.
pub spec fn Numbering.turns(self, terms: [Term], renumbered: [Term]) -> Bool {
  renumbered.size == terms.size and every at, term in terms {
    term.index < @places.size
      and renumbered[at].index == @places[term.index]
      and renumbered[at].amount == term.amount
  }
}

pub spec fn Numbering.turns_matrix(self, matrix: Matrix, renumbered: Matrix) -> Bool {
  renumbered.modulus == matrix.modulus
    and renumbered.height == matrix.height
    and renumbered.periods == matrix.periods
    and matrix.height == @places.size
    and renumbered.columns.size == matrix.columns.size
    and every switch, column in matrix.columns { @turns(column, renumbered.columns[switch]) }
}
