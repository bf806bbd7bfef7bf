// Gaussian elimination, one switch at a time, for a modulus that needn't be prime.
//
// A switch's *stride* is the fewest presses of it that earlier switches can undo. If that's less
// than its period, the switch is *spare*, and gives a combination of presses that cancels out.
//
// To find the stride, its column is reduced by the pivots so far. A pivot can only clear multiples
// of its lead, so if something is left, that's tried again with enough presses to get past its
// first entry. Each leftover then becomes a new pivot. A pivot never spans more indicators than the
// widest switch does, so a grid stays sparse in whatever order its switches come.

import ./accumulator { Accumulator }
import ./basis { is_basis }
import ./matrix { Matrix, Term, are_below, dot, fits }
import ./modular { Divisor, Gcd, Modulus, Residue, vanishes }

// Presses that change no indicator. They press the switch `spare`, `stride` times.
pub data Move { spare: Size, stride: Divisor, presses: List<Term> }

// `stride` presses of a switch, plus the multiples of pivots in `recipe`, change nothing.
type Relation {
  switch: Size,
  stride: Divisor,
  recipe: List<Term>,
  first_pivot: Size,  // The pivots before this one come from earlier switches.
}

// A column, a number of times, plus the multiples of pivots in `recipe`, equals `rest`.
type Reduced { times: Residue, recipe: List<Term>, rest: List<Term> }

// A change that presses can make, which is `lead` for one indicator and `tail` for later ones.
type Pivot {
  indicator: Size,
  lead: Divisor,
  tail: List<Term>,

  // It's made from this many presses of the source's switch, and multiples of earlier pivots.
  times: Residue,
  source: Relation,
  recipe: List<Term>,
}

pub type Echelon {
  modulus: Modulus,
  pivots: List<Pivot>,    // A pivot stays here after it's replaced, since recipes may use it.
  pivot_at: List<Size?>,  // For each indicator, its latest pivot, which has the smallest lead.
  spares: List<Relation>,
  pub readonly matrix: ProofOnly<Matrix>,
}

// Presses that undo a change, or else a weight for each indicator that shows that none do.
pub type Undoing = presses(List<Term>) | weights(List<Residue>)

// Takes the switches in the given order, so that a switch is only spare if earlier ones can undo
// it.
pub fn Echelon.new(matrix: Matrix, order: [Size]) -> Echelon {
  proved require matrix.is_valid(), is_order(order, matrix.columns.size)
  claim result.matrix == matrix
  claim never panics
  claim terminates

  pivot_at = List<Size?>.filled(matrix.height, none)
  var echelon = Echelon {
    modulus: matrix.modulus,
    pivots: [],
    pivot_at,
    spares: [],
    matrix: proof_only(matrix),
  }

  var scratch = Accumulator.new(matrix.height, matrix.modulus)
  for switch in order { echelon.add_switch(matrix, switch, edit scratch) }

  echelon
}

fn Echelon.add_switch(edit self, matrix: Matrix, switch: Size, edit scratch: Accumulator) {
  (relation, leftovers) = @find_stride(matrix, switch, edit scratch)
  for leftover in reverse leftovers { @add_pivot(relation, leftover, edit scratch) }
  if relation.stride < matrix.periods[switch] { @spares.push(relation) }
}

// Returns a switch's relation, and what was left of the fewer presses that were tried on the way.
fn Echelon.find_stride(
  self,
  matrix: Matrix,
  switch: Size,
  edit scratch: Accumulator,
) -> (Relation, List<Reduced>) {
  var stride: Divisor = 1, recipe = List<Term>(), leftovers = List<Reduced>()

  // The stride at least doubles each time.
  while stride < matrix.periods[switch] {
    reduced = @reduce(matrix.columns[switch], stride, edit scratch)
    stuck = reduced.rest.first() else {
      recipe = take reduced.recipe
      break
    }

    stride *= modular.order(stuck.amount, @lead_at(stuck.index))
    leftovers.push(reduced)
  }

  (Relation { switch, stride, recipe, first_pivot: @pivots.size }, leftovers)
}

// An indicator with no pivot can only be cleared by wrapping around.
fn Echelon.lead_at(self, indicator: Size) -> Divisor {
  if @pivot_at[indicator] is some(number) { @pivots[number].lead } else { @modulus }
}

fn Echelon.add_pivot(edit self, source: Relation, leftover: Reduced, edit scratch: Accumulator) {
  pivot = @pivot_of(source, leftover, edit scratch)
  @pivot_at[pivot.indicator] = @pivots.size
  @pivots.push(pivot)
}

// Combines a leftover with any pivot that failed to clear it, so that the new lead is the greatest
// common divisor of theirs.
fn Echelon.pivot_of(self, source: Relation, leftover: Reduced, edit scratch: Accumulator) -> Pivot {
  stuck = leftover.rest[0]
  Gcd { divisor, factor } = modular.gcd(stuck.amount, @lead_at(stuck.index))
  var tail = matrix.scaled(leftover.rest[1..], factor, @modulus)
  var recipe = matrix.scaled(leftover.recipe, factor, @modulus)
  if @pivot_at[stuck.index] is some(number) {
    replaced = @pivots[number]
    amount = ((divisor - stuck.amount * factor) / replaced.lead).floor_mod(@modulus)
    scratch.add(tail, 1)
    scratch.add(replaced.tail, amount)
    tail = scratch.drain()
    recipe.push(Term { index: number, amount })
  }

  times = modular.product(leftover.times, factor, @modulus)
  Pivot { indicator: stuck.index, lead: divisor, tail, times, source, recipe }
}

// Starts from a multiple of a column, and clears its first entry for as long as a pivot can.
fn Echelon.reduce(self, column: [Term], times: Residue, edit scratch: Accumulator) -> Reduced {
  var recipe = List<Term>()
  scratch.add(column, times)
  loop {
    first = scratch.pop_first() else return Reduced { times, recipe, rest: [] }
    added = @clearing(first) else return Reduced { times, recipe, rest: [first] + scratch.drain() }
    scratch.add(@pivots[added.index].tail, added.amount)
    recipe.push(added)
  }
}

// Returns the multiple of a pivot that takes this entry to 0.
fn Echelon.clearing(self, term: Term) -> Term? {
  number = try @pivot_at[term.index]
  (quotient, remainder) = modular.divide(term.amount, @pivots[number].lead)
  if remainder != 0 { return none }
  Term { index: number, amount: @modulus - quotient }
}

// Returns presses that undo a change to the indicators. Each count is below its switch's stride.
pub fn Echelon.undo(self, change: [Term]) -> Undoing {
  require change.all(term => term.index < @pivot_at.size)
  proved require fits(change, @pivot_at.size, @modulus)
  claim if result is :presses(presses) {
    @matrix.allows_terms(presses) and @matrix.undoes(presses, change)
  }

  claim if result is :weights(weights) {
    weights.size == @matrix.height
      and (every column in @matrix.columns { vanishes(dot(column, weights), @matrix.modulus) })
      and not vanishes(dot(change, weights), @matrix.modulus)
  }

  claim never panics
  claim terminates

  var indicators = Accumulator.new(@pivot_at.size, @modulus)
  reduced = @reduce(change, 1, edit indicators)
  if reduced.rest.first() is some(stuck) { return :weights(@weights_ending_at(stuck.index)) }

  var scratch = Accumulator.new(@pivots.size, @modulus)
  :presses(@presses_for(reduced.recipe, edit scratch))
}

// Returns a move for each spare switch, from the last to the first. Every set of presses that
// cancels out is a sum of these.
pub fn Echelon.moves(self) -> List<Move> {
  claim is_basis(@matrix, result)
  claim never panics
  claim terminates

  var scratch = Accumulator.new(@pivots.size, @modulus), moves = List<Move>()
  for spare in reverse @spares {
    var presses = @presses_for(spare.recipe, edit scratch)
    presses.push(Term { index: spare.switch, amount: spare.stride })
    moves.push(Move { spare: spare.switch, stride: spare.stride, presses })
  }

  moves
}

// Turns a sum of pivots into presses that do the same, with each count below its switch's stride.
// Only one list of presses does that, so a move never strays into an unrelated part of the panel.
fn Echelon.presses_for(self, recipe: [Term], edit scratch: Accumulator) -> List<Term> {
  var presses = List<Term>()
  scratch.add(recipe, 1)
  loop {
    last = scratch.pop_last() else return presses
    pressed = @trade_switch(last, edit scratch)
    if pressed.amount > 0 { presses.push(pressed) }
  }
}

// Trades the last pivot of a sum, and the others that come from its switch, for presses.
fn Echelon.trade_switch(self, last: Term, edit scratch: Accumulator) -> Term {
  source = @pivots[last.index].source
  var count = @trade_pivot(last, edit scratch)
  for number in reverse source.first_pivot..last.index {
    count = (count + @trade_pivot(scratch.remove(number), edit scratch)) % @modulus
  }

  if count >= source.stride {
    scratch.add(source.recipe, @modulus - count / source.stride)
    count %= source.stride
  }

  Term { index: source.switch, amount: count }
}

// Adds the earlier pivots that a multiple of this one is made from, and returns its presses.
fn Echelon.trade_pivot(self, term: Term, edit scratch: Accumulator) -> Residue {
  pivot = @pivots[term.index]
  scratch.add(pivot.recipe, term.amount)
  modular.product(term.amount, pivot.times, @modulus)
}

// Returns weights that give every pivot a sum of 0. The one for `last` is the least that does,
// apart from 0, and those after it are 0.
fn Echelon.weights_ending_at(self, last: Size) -> List<Residue> {
  var weights = List.filled(@pivot_at.size, Residue(0))
  weights[last] = @modulus / @lead_at(last)
  for indicator in reverse 0..last {
    pivot = @pivots[@pivot_at[indicator] else continue]
    tail_sum = matrix.weigh(pivot.tail, weights, @modulus)
    weights[indicator] = modular.distance(tail_sum, 0, @modulus) / pivot.lead
  }

  weights
}

// The claims are written in terms of these definitions, which are never compiled.

// Whether this has each of the switches once.
pub spec fn is_order(order: [Size], switch_count: Int) -> Bool {
  order.all_distinct(switch => switch)
    and are_below(order, switch_count)
    and every switch in 0..switch_count { order.has(switch) }
}
