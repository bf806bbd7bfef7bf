// Gaussian elimination, one switch at a time.
//
// Each switch's column is reduced by the pivots so far. If something is left, that becomes a new
// pivot. Otherwise earlier switches can undo this one, so it's *spare*, and gives a combination of
// presses that cancels out. A pivot never spans more indicators than the widest switch does, so a
// grid stays sparse in whatever order its switches come.

part proofs/elimination, proofs/recipes

import ./accumulator { Accumulator }
import ./basis { are_moves, is_move, is_tidy, touches }
import ./matrix {
  Matrix, Term, agree_on, amount_at, are_below, dot, entry, fits, inner, inner_of_added,
  inner_of_zeros, is_added, lone_difference_vanishes,
}
import ./modular { Divisor, Modulus, Residue, vanishes }

// Presses that change no indicator. They press the switch `spare`, `stride` times.
pub data Move { spare: Size, stride: Divisor, presses: List<Term> }

// What's left of a switch's column, which is `lead` and then `tail`, in order of their indexes.
type Pivot {
  switch: Size,
  lead: Term,
  tail: List<Term>,
  minus_inverse: Residue,  // This times the lead's amount is -1.
  recipe: List<Term>,      // The multiples of earlier pivots that were added to the column.
}

type Spare { switch: Size, recipe: List<Term> }

// A column plus the multiples of pivots in `recipe` equals `rest`.
type Reduced { recipe: List<Term>, rest: List<Term> }

pub type Echelon {
  modulus: Modulus,
  pivots: List<Pivot>,
  pivot_at: List<Size?>,  // For each indicator, the pivot that it leads.
  spares: List<Spare>,
  pub readonly matrix: ProofOnly<Matrix>,
}
  claim every indicator, number in @pivot_at {
    if number is some(at) { at < @pivots.size and @pivots[at].lead.index == indicator }
  }
  claim every number, pivot in @pivots {
    is_pivot(pivot, @pivot_at.size, @modulus) and @pivot_at[pivot.lead.index] == number
  }
  claim every number, pivot in @pivots { fits(pivot.recipe, number, @modulus) }
  claim are_made_from(@matrix, @pivots, @spares) and are_apart(@pivots, @spares)
  claim @matrix.is_valid() and @modulus == @matrix.modulus and @pivot_at.size == @matrix.height

// Presses that undo a change, or else a weight for each indicator that shows that none do.
pub type Undoing = presses(List<Term>) | weights(List<Residue>)

// Takes the switches in the given order, so that a switch is only spare if earlier ones can undo
// it.
pub fn Echelon.new(matrix: Matrix, order: [Size]) -> Echelon {
  proved require matrix.is_valid(), is_order(order, matrix.columns.size)
  claim result.matrix == matrix and result.is_complete()
  claim matrix.is_decided_by(result.spare_switches())
  claim never panics
  claim terminates

  pivot_at = List<Size?>.filled(matrix.height, none)
  var echelon = Echelon {
    modulus: matrix.modulus,
    pivots: [],
    pivot_at,
    spares: [],
    matrix: proof_only(matrix),
  }

  var scratch = Accumulator.new(matrix.height, matrix.modulus)
  for done, switch in order {
    invariant echelon.matrix == matrix and scratch.is_ready(matrix.height, matrix.modulus)
    invariant every later in done..order.size { echelon.lacks(order[later]) }

    // The columns so far are all sums of pivots.
    invariant covers(matrix, echelon.pivots, order[..done])
    invariant decide(matrix, echelon.spare_switches(), order[..done])

    spec before = echelon
    Reduced { recipe, rest } = echelon.reduce(matrix.columns[switch], edit scratch)
    if rest.is_empty() {
      echelon.spares.push(Spare { switch, recipe })
      proof spare_is_added(matrix, before, echelon, order[..done], switch)
    } else {
      echelon.add_pivot(switch, rest, recipe)
      proof pivot_is_added(matrix, before, echelon, order[..done], switch, rest)
    }
  }

  echelon
}

fn Echelon.add_pivot(edit self, switch: Size, rest: [Term], take recipe: List<Term>) {
  proved require rest.size > 0, @is_rest(rest), is_made_from(@matrix, @pivots, switch, recipe, rest)
  proved require @lacks(switch)
  claim @extends(old self, rest) and @pivots[old @pivots.size].switch == switch
  claim never panics
  claim terminates

  lead = rest[0]
  minus_inverse = @modulus - modular.gcd(lead.amount, @modulus).factor
  @pivot_at[lead.index] = @pivots.size
  @pivots.push(Pivot { switch, lead, tail: copy rest[1..], minus_inverse, recipe })
  proof recipes_are_kept(@matrix, old @pivots, @spares, @pivots[@pivots.size - 1])
}

// Clears a column's first entry again and again, until it's one that leads no pivot.
fn Echelon.reduce(self, column: [Term], edit scratch: Accumulator) -> Reduced {
  proved require scratch.is_ready(@pivot_at.size, @modulus), fits(column, @pivot_at.size, @modulus)
  claim scratch.is_ready(@pivot_at.size, @modulus) and @is_rest(result.rest)
  claim differ_by_pivots(column, result.rest, @pivots, @modulus)
  claim @leaves(column, result.recipe, result.rest)
  claim never panics
  claim terminates

  var recipe = List<Term>()
  scratch.add(column, 1)
  proof column_is_loaded(self, column, old scratch.totals, scratch.totals)
  spec var cleared = 0
  loop {
    decreases @pivot_at.size - cleared
    invariant cleared <= @pivot_at.size and scratch.is_clear_before(cleared)
    invariant scratch.modulus == @modulus and scratch.totals.size == @pivot_at.size
    invariant @is_left_of(column, scratch.totals) and @leaves_totals(column, recipe, scratch.totals)

    spec whole = scratch.totals
    first = scratch.pop_first() else {
      proof rest_is_unloaded(self, column, whole, scratch.totals, [])
      return Reduced { recipe, rest: [] }
    }

    spec others = scratch.totals
    number = @pivot_at[first.index] else {
      rest = [first] + scratch.drain()
      proof rest_is_unloaded(self, column, whole, scratch.totals, rest)
      return Reduced { recipe, rest }
    }

    pivot = @pivots[number]
    times = modular.product(first.amount, pivot.minus_inverse, @modulus)
    scratch.add(pivot.tail, times)
    added = Term { index: number, amount: times }
    proof recipe_grows(self, column, recipe, whole, others, scratch.totals, first, added)
    recipe.push(added)
    proof first_is_cleared(self, column, whole, others, scratch.totals, first, number, times)
    spec cleared = first.index + 1
  }
}

// Returns presses that undo a change to the indicators, using no spare switch.
pub fn Echelon.undo(self, change: [Term]) -> Undoing {
  require change.all(term => term.index < @pivot_at.size)
  proved require @is_complete(), fits(change, @pivot_at.size, @modulus)
  claim if result is :presses(presses) {
    fits(presses, @matrix.columns.size, @matrix.modulus) and @matrix.undoes(presses, change)
  }

  claim if result is :weights(weights) {
    weights.size == @matrix.height
      and (every column in @matrix.columns { vanishes(dot(column, weights), @matrix.modulus) })
      and not vanishes(dot(change, weights), @matrix.modulus)
  }

  claim never panics
  claim terminates

  var indicators = Accumulator.new(@pivot_at.size, @modulus)
  Reduced { recipe, rest } = @reduce(change, edit indicators)
  if rest.first() is some(stuck) {
    proof rest_is_separated(self, rest)
    return :weights(@weights_ending_at(stuck.index))
  }

  var scratch = Accumulator.new(@pivots.size, @modulus)
  :presses(@presses_for(proof_only(change), recipe, edit scratch))
}

// Returns a move for each spare switch, from the last to the first. Every set of presses that
// cancels out is a sum of these.
pub fn Echelon.moves(self) -> List<Move> {
  claim result.map(move => move.spare) == @spare_switches().reversed()
  claim are_moves(@matrix, result) and every move in result { is_tidy(move) }
  claim never panics
  claim terminates

  var scratch = Accumulator.new(@pivots.size, @modulus), moves = List<Move>()
  for done, spare in @spares {
    invariant moves.size == done and scratch.is_ready(@pivots.size, @modulus)
    invariant every number, move in moves { @is_move_of(number, move) }

    var presses =
      @presses_for(proof_only(@matrix.columns[spare.switch]), spare.recipe, edit scratch)
    spec undoing = presses
    presses.push(Term { index: spare.switch, amount: 1 })
    moves.push(Move { spare: spare.switch, stride: 1, presses })
    proof move_is_made(self, done, undoing, moves[done])
  }

  moves.reverse()
  moves
}

// Turns a sum of pivots that undoes a column into presses that do.
fn Echelon.presses_for(
  self,
  column: ProofOnly<List<Term>>,
  recipe: [Term],
  edit scratch: Accumulator,
) -> List<Term> {
  proved require scratch.is_ready(@pivots.size, @modulus), @leaves(column, recipe, [])
  claim scratch.is_ready(@pivots.size, @modulus)
  claim @are_pivot_presses(result) and @matrix.undoes(result, column)
  claim never panics
  claim terminates

  var presses = List<Term>()
  scratch.add(recipe, 1)
  proof recipe_is_loaded(self, recipe, old scratch.totals, scratch.totals)
  spec var left = @pivots.size
  loop {
    decreases left

    // The presses so far, and the pivots that are left, together do what the recipe does.
    invariant scratch.modulus == @modulus and @is_traded(recipe, presses, scratch.totals)
    invariant 0 <= left <= @pivots.size and scratch.is_clear_from(left)
    invariant every term in presses {
      every number in 0..left { @pivots[number].switch != term.index }
    }

    spec whole = scratch.totals
    last = scratch.pop_last() else {
      proof all_is_traded(self, column, recipe, presses, whole, scratch.totals)
      return presses
    }

    spec others = scratch.totals
    pivot = @pivots[last.index]
    scratch.add(pivot.recipe, last.amount)
    proof last_is_traded(self, recipe, presses, whole, others, scratch.totals, last)
    presses.push(Term { index: pivot.switch, amount: last.amount })
    spec left = last.index
  }
}

// Returns weights that give every pivot a sum of 0. They're 1 for `last`, which leads no pivot, and
// 0 for the indicators after it.
fn Echelon.weights_ending_at(self, last: Size) -> List<Residue> {
  proved require last < @pivot_at.size
  claim result == separator(self, last, 0)
  claim never panics

  var weights = List.filled(@pivot_at.size, Residue(0))
  weights[last] = 1
  for indicator in reverse 0..last {
    invariant weights == separator(self, last, indicator)

    pivot = @pivots[@pivot_at[indicator] else continue]
    tail_sum = matrix.weigh(pivot.tail, weights, @modulus)
    weights[indicator] = modular.product(tail_sum, pivot.minus_inverse, @modulus)
  }

  weights
}

// The claims are written in terms of these definitions, which are never compiled.

// Whether this has each of the switches once.
pub spec fn is_order(order: [Size], switch_count: Int) -> Bool {
  order.all_distinct(switch => switch)
    and are_below(order, switch_count)
    and every switch in 0..switch_count { order.has(switch) }
}

pub spec fn Echelon.spare_switches(self) -> [Size] { @spares.map(spare => spare.switch) }

// Whether every switch's column is a sum of pivots.
pub spec fn Echelon.is_complete(self) -> Bool {
  every column in @matrix.columns { differ_by_pivots(column, [], @pivots, @modulus) }
}
