// Gaussian elimination, one switch at a time, for a modulus that needn't be prime.
//
// A switch's *stride* is the fewest presses of it that earlier switches can undo. If that's less
// than its period, the switch is *spare*, and gives a combination of presses that cancels out.
//
// To find the stride, its column is reduced by the pivots so far. A pivot can only clear multiples
// of its lead, so if something is left, that's tried again with enough presses to get past its
// first entry. Each leftover then becomes a new pivot. A pivot never spans more indicators than the
// widest switch does, so a grid stays sparse in whatever order its switches come.

part proofs/elimination, proofs/recipes, proofs/span, proofs/strides

import ./accumulator { Accumulator }
import ./basis { is_basis, is_move, is_tidy, touches }
import ./matrix {
  Matrix, Term, agree_on, amount_at, are_below, dot, dot_of_mix, dot_of_scaled, entry, fits, inner,
  inner_of_added, inner_of_zeros, is_added, is_mix, is_scaled, lone_difference_vanishes, same_dot,
}
import ./modular { Divisor, Gcd, Modulus, Residue, vanishes }
import ./period { is_idle }

// Presses that change no indicator. They press the switch `spare`, `stride` times.
pub data Move { spare: Size, stride: Divisor, presses: List<Term> }

// `stride` presses of a switch, plus the multiples of pivots in `recipe`, change nothing.
type Relation {
  switch: Size,
  stride: Divisor,
  recipe: List<Term>,
  first_pivot: Size,  // The pivots before this one come from earlier switches.
}

// A column, a number of times, plus the multiples of pivots in `recipe`, equals `rest`.
type Reduced { times: Residue, recipe: List<Term>, rest: List<Term> }

// A change that presses can make, which is `lead` for one indicator and `tail` for later ones.
type Pivot {
  indicator: Size,
  lead: Divisor,
  tail: List<Term>,

  // It's made from this many presses of the source's switch, and multiples of earlier pivots.
  times: Residue,
  source: Relation,
  recipe: List<Term>,
}

pub type Echelon {
  modulus: Modulus,
  pivots: List<Pivot>,    // A pivot stays here after it's replaced, since recipes may use it.
  pivot_at: List<Size?>,  // For each indicator, its latest pivot, which has the smallest lead.
  spares: List<Relation>,
  pub readonly matrix: ProofOnly<Matrix>,
}
  claim every indicator, number in @pivot_at {
    if number is some(at) { at < @pivots.size and @pivots[at].indicator == indicator }
  }
  claim span_of(@pivots, @pivot_at, @modulus).is_sound()
  claim are_pivots(@matrix, @pivots) and are_spares(@matrix, @pivots, @spares)
  claim @matrix.is_valid() and @modulus == @matrix.modulus and @pivot_at.size == @matrix.height

// Presses that undo a change, or else a weight for each indicator that shows that none do.
pub type Undoing = presses(List<Term>) | weights(List<Residue>)

// Takes the switches in the given order, so that a switch is only spare if earlier ones can undo
// it.
pub fn Echelon.new(matrix: Matrix, order: [Size]) -> Echelon {
  proved require matrix.is_valid(), is_order(order, matrix.columns.size)
  claim result.matrix == matrix and result.is_complete()
  claim never panics
  claim terminates

  pivot_at = List<Size?>.filled(matrix.height, none)
  var echelon = Echelon {
    modulus: matrix.modulus,
    pivots: [],
    pivot_at,
    spares: [],
    matrix: proof_only(matrix),
  }

  var scratch = Accumulator.new(matrix.height, matrix.modulus)
  for done, switch in order {
    invariant every later in done..order.size { echelon.lacks(order[later]) }

    // The columns so far are all sums of pivots.
    invariant echelon.span().covers(matrix, order[..done])
    invariant decide(matrix, echelon.spares, order[..done])

    spec before = echelon
    (relation, leftovers) = echelon.find_stride(matrix, switch, edit scratch)
    echelon.add_pivots(relation, leftovers, edit scratch)
    spec added = relation
    if relation.stride < matrix.periods[switch] { echelon.spares.push(relation) }
    proof switch_is_decided(
      matrix,
      before.span(),
      before.spares,
      echelon.spares,
      order[..done],
      added,
    )
  }

  echelon
}

// Returns a switch's relation, and what was left of the fewer presses that were tried on the way.
fn Echelon.find_stride(
  self,
  matrix: Matrix,
  switch: Size,
  edit scratch: Accumulator,
) -> (Relation, List<Reduced>) {
  proved require @matrix == matrix, switch < matrix.columns.size, @lacks(switch)
  proved require scratch.is_ready(@pivot_at.size, @modulus)

  spec column = matrix.columns[switch]
  claim scratch.is_ready(@pivot_at.size, @modulus)
  claim result.0.switch == switch and @span().needs(column, result.0.stride)
  claim @can_add(result.0, result.1)
  claim never panics
  claim terminates

  var stride: Divisor = 1, recipe = List<Term>(), leftovers = List<Reduced>()

  // The stride at least doubles each time.
  while stride < matrix.periods[switch] {
    decreases modular.max_modulus - stride
    invariant scratch.is_ready(@pivot_at.size, @modulus)
      and recipe.is_empty()
      and leftovers.size < stride
    invariant @span().needs(column, stride) and @span().is_chain(column, leftovers, stride)
    invariant every leftover in leftovers { is_reduced(matrix, @pivots, column, leftover) }

    reduced = @reduce(matrix.columns[switch], stride, edit scratch)
    stuck = reduced.rest.first() else {
      recipe = take reduced.recipe
      break
    }

    proof stride_grows(@span(), column, stride, reduced.rest)
    proof stride_divides_period(@span(), matrix, switch, stride * @span().gain(reduced.rest))
    stride *= modular.order(stuck.amount, @lead_at(stuck.index))
    leftovers.push(reduced)
  }

  proof stride_divides_period(@span(), matrix, switch, stride)
  prove is_idle(column, matrix.periods[switch], @modulus)
  (Relation { switch, stride, recipe, first_pivot: @pivots.size }, leftovers)
}

// An indicator with no pivot can only be cleared by wrapping around.
fn Echelon.lead_at(self, indicator: Size) -> Divisor {
  proved require indicator < @pivot_at.size
  claim result == @span().rows[indicator].lead

  if @pivot_at[indicator] is some(number) { @pivots[number].lead } else { @modulus }
}

// The last leftover goes first. Then whenever a pivot's lead wraps around to 0, later pivots can
// already clear what's left of its tail.
fn Echelon.add_pivots(
  edit self,
  source: Relation,
  leftovers: [Reduced],
  edit scratch: Accumulator,
) {
  proved require @can_add(source, leftovers), scratch.is_ready(@pivot_at.size, @modulus)

  spec column = (old @matrix).columns[source.switch]
  claim scratch.is_ready(@pivot_at.size, @modulus) and @extends(old self, source)
  claim @span().has(column, 1)
  claim never panics
  claim terminates

  for at, leftover in reverse leftovers {
    invariant scratch.is_ready(@pivot_at.size, @modulus) and @extends(old self, source)
    invariant @span().has(column, times_at(leftovers, at, source.stride))
    invariant @span().is_chain(column, leftovers[..at], times_at(leftovers, at, source.stride))

    spec before = @span()
    spec next = times_at(leftovers, at + 1, source.stride)
    prove leftovers[..at + 1][at] == leftover and before.is_leftover(column, leftover, next)
    proof reduced_is_kept(@matrix, old @pivots, @pivots, column, leftover)
    @add_pivot(source, leftover, edit scratch)
    proof chain_shortens(before, @span(), column, leftovers[..at + 1], next)
  }
}

fn Echelon.add_pivot(edit self, source: Relation, leftover: Reduced, edit scratch: Accumulator) {
  proved require @can_merge(source, leftover), scratch.is_ready(@pivot_at.size, @modulus)

  spec column = (old @matrix).columns[source.switch]

  proved require @span().leaves(column, leftover.times, leftover.rest)
  proved require @span().has(column, leftover.times * @span().gain(leftover.rest))

  claim scratch.is_ready(@pivot_at.size, @modulus) and @extends(old self, source)
  claim (old self).span().merges(leftover.rest, @span()) and @span().has(column, leftover.times)
  claim never panics
  claim terminates

  pivot = @pivot_of(source, leftover, edit scratch)
  spec before = @span()
  proof recipes_are_kept(@matrix, @pivots, @spares, pivot)
  @pivot_at[pivot.indicator] = @pivots.size
  @pivots.push(pivot)
  spec after = span_of(@pivots, @pivot_at, @modulus)
  proof leftover_is_merged(
    before,
    after,
    column,
    leftover,
    leftover.times * before.gain(leftover.rest),
  )
}

// Combines a leftover with any pivot that failed to clear it, so that the new lead is the greatest
// common divisor of theirs.
fn Echelon.pivot_of(self, source: Relation, leftover: Reduced, edit scratch: Accumulator) -> Pivot {
  proved require @can_merge(source, leftover), scratch.is_ready(@pivot_at.size, @modulus)
  claim scratch.is_ready(@pivot_at.size, @modulus)
  claim result.source == source and is_pivot(@matrix, @pivots, @pivots.size, result)
  claim result.indicator == leftover.rest[0].index
  claim is_merger(
    Row { lead: result.lead, tail: result.tail },
    @span().rows[result.indicator],
    leftover.rest,
    @pivot_at.size,
    @modulus,
  )
  claim never panics
  claim terminates

  stuck = leftover.rest[0]
  lead = @lead_at(stuck.index)
  Gcd { divisor, factor } = modular.gcd(stuck.amount, lead)
  var tail = matrix.scaled(leftover.rest[1..], factor, @modulus)
  var recipe = matrix.scaled(leftover.recipe, factor, @modulus)
  spec (scaled_tail, scaled) = (tail, recipe)
  spec other = cofactor(stuck.amount, lead)
  if @pivot_at[stuck.index] is some(number) {
    amount = ((divisor - stuck.amount * factor) / lead).floor_mod(@modulus)
    prove vanishes(other - amount, @modulus)
    tail = scratch.sum_of(tail, @pivots[number].tail, amount)
    proof matrix.mix_of_scaled(
      tail,
      scaled_tail,
      leftover.rest[1..],
      factor,
      @pivots[number].tail,
      amount,
      other,
      @pivot_at.size,
      @modulus,
    )
    recipe.push(Term { index: number, amount })
  }

  times = modular.product(leftover.times, factor, @modulus)
  pivot = Pivot { indicator: stuck.index, lead: divisor, tail, times, source, recipe }
  proof merger_is_made(self, leftover, scaled, other.floor_mod(@modulus), pivot)
  pivot
}

// Starts from a multiple of a column, and clears its first entry for as long as a pivot can.
fn Echelon.reduce(self, column: [Term], times: Residue, edit scratch: Accumulator) -> Reduced {
  proved require scratch.is_ready(@pivot_at.size, @modulus), fits(column, @pivot_at.size, @modulus)
  proved require times < @modulus
  claim scratch.is_ready(@pivot_at.size, @modulus) and result.times == times
  claim result.rest.is_empty() or @span().is_stuck(result.rest)
  claim @span().leaves(column, times, result.rest) and is_reduced(@matrix, @pivots, column, result)
  claim never panics
  claim terminates

  var recipe = List<Term>()
  scratch.add(column, times)
  proof column_is_loaded(@span(), column, times, old scratch.totals, scratch.totals)
  spec var cleared = 0
  loop {
    decreases @pivot_at.size - cleared
    invariant cleared <= @pivot_at.size and scratch.is_clear_before(cleared)
    invariant scratch.modulus == @modulus and scratch.totals.size == @pivot_at.size
    invariant @span().is_left_of(column, times, scratch.totals)
    invariant @leaves_totals(column, times, recipe, scratch.totals)
      and fits(recipe, @pivots.size, @modulus)

    spec whole = scratch.totals
    first = scratch.pop_first() else {
      proof rest_is_unloaded(self, column, times, recipe, whole, scratch.totals, [])
      return Reduced { times, recipe, rest: [] }
    }

    spec others = scratch.totals
    added = @clearing(first) else {
      rest = [first] + scratch.drain()
      proof rest_is_unloaded(self, column, times, recipe, whole, scratch.totals, rest)
      return Reduced { times, recipe, rest }
    }

    prove @span().rows[first.index].tail == @pivots[added.index].tail
    scratch.add(@pivots[added.index].tail, added.amount)
    spec after = scratch.totals
    proof recipe_grows(self, column, times, recipe, whole, others, after, first, added)
    recipe.push(added)
    proof first_is_cleared(@span(), column, times, whole, others, after, first, added.amount)
    spec cleared = first.index + 1
  }
}

// Returns the multiple of a pivot that takes this entry to 0.
fn Echelon.clearing(self, term: Term) -> Term? {
  proved require term.index < @pivot_at.size, 0 < term.amount < @modulus

  spec lead = @span().rows[term.index].lead
  claim if result is some(added) {
    @pivot_at[term.index] == added.index
      and added.amount < @modulus
      and vanishes(term.amount + added.amount * lead, @modulus)
  } else {
    not vanishes(term.amount, lead)
  }

  claim never panics

  number = try @pivot_at[term.index]
  (quotient, remainder) = modular.divide(term.amount, @pivots[number].lead)
  if remainder != 0 { return none }
  Term { index: number, amount: @modulus - quotient }
}

// Returns presses that undo a change to the indicators. Each count is below its switch's stride.
pub fn Echelon.undo(self, change: [Term]) -> Undoing {
  require change.all(term => term.index < @pivot_at.size)
  proved require @is_complete(), fits(change, @pivot_at.size, @modulus)
  claim if result is :presses(presses) {
    @matrix.allows_terms(presses) and @matrix.undoes(presses, change)
  }

  claim if result is :weights(weights) {
    weights.size == @matrix.height
      and (every column in @matrix.columns { vanishes(dot(column, weights), @matrix.modulus) })
      and not vanishes(dot(change, weights), @matrix.modulus)
  }

  claim never panics
  claim terminates

  var indicators = Accumulator.new(@pivot_at.size, @modulus)
  reduced = @reduce(change, 1, edit indicators)
  if reduced.rest.first() is some(stuck) {
    weights = @weights_ending_at(stuck.index)
    proof end_sees_lead(@span(), weights, reduced.rest, 1)
    return :weights(weights)
  }

  var scratch = Accumulator.new(@pivots.size, @modulus)
  :presses(@presses_for(reduced.recipe, proof_only(@pivots.size), edit scratch))
}

// Returns a move for each spare switch, from the last to the first. Every set of presses that
// cancels out is a sum of these.
pub fn Echelon.moves(self) -> List<Move> {
  proved require @is_complete()
  claim is_basis(@matrix, result)
  claim never panics
  claim terminates

  var scratch = Accumulator.new(@pivots.size, @modulus), moves = List<Move>()
  for number, spare in reverse @spares {
    invariant moves.size == @spares.size - number and scratch.is_ready(@pivots.size, @modulus)
    invariant every at, move in moves { @is_move_of(@spares.size - 1 - at, move) }

    var presses = @presses_for(spare.recipe, proof_only(spare.first_pivot), edit scratch)
    spec undoing = presses
    own = Term { index: spare.switch, amount: spare.stride }
    presses.push(own)
    moves.push(Move { spare: spare.switch, stride: spare.stride, presses })
    proof move_is_made(self, number, undoing, own, moves[moves.size - 1])
  }

  proof moves_are_basis(self, moves)
  moves
}

// Turns a sum of pivots into presses that do the same, with each count below its switch's stride.
// Only one list of presses does that, so a move never strays into an unrelated part of the panel.
fn Echelon.presses_for(
  self,
  recipe: [Term],
  end: ProofOnly<Size>,
  edit scratch: Accumulator,
) -> List<Term> {
  proved require scratch.is_ready(@pivots.size, @modulus),
    end <= @pivots.size,
    fits(recipe, end, @modulus)
  claim scratch.is_ready(@pivots.size, @modulus)
  claim @are_pivot_presses(result, end) and @match_recipe(result, recipe)
  claim never panics
  claim terminates

  var presses = List<Term>()
  scratch.add(recipe, 1)
  spec loaded = scratch.totals
  spec var left: Int = end
  loop {
    decreases left

    // The presses so far, and the pivots that are left, together do what the recipe does.
    invariant scratch.modulus == @modulus and @trades(loaded, presses, scratch.totals)
    invariant scratch.totals.size == @pivots.size
      and 0 <= left <= end
      and scratch.is_clear_from(left)
    invariant every term in presses {
      every number in 0..left { @pivots[number].source.switch != term.index }
    }

    spec whole = scratch.totals
    last = scratch.pop_last() else {
      proof all_is_traded(self, recipe, presses, old scratch.totals, loaded, whole)
      return presses
    }

    pressed = @trade_switch(last, proof_only(whole), edit scratch)
    proof trades_add_up(self, loaded, presses, whole, pressed, scratch.totals)
    if pressed.amount > 0 { presses.push(pressed) }
    spec left = @pivots[last.index].source.first_pivot
  }
}

// Trades the last pivot of a sum, and the others that come from its switch, for presses.
fn Echelon.trade_switch(
  self,
  last: Term,
  whole: ProofOnly<List<Int>>,
  edit scratch: Accumulator,
) -> Term {
  proved require @can_trade(last, scratch), is_added(scratch.totals, whole, [last], 1, @modulus)

  spec own = @pivots[last.index].source
  claim result.index == own.switch and result.amount < own.stride
  claim scratch.modulus == @modulus and scratch.totals.size == @pivots.size
  claim @trades(whole, [result], scratch.totals) and scratch.is_clear_from(own.first_pivot)
  claim never panics

  source = @pivots[last.index].source
  prove is_pivot(@matrix, @pivots, last.index, @pivots[last.index])
  var count = @trade_pivot(last, edit scratch)
  proof pivot_is_traded(self, whole, old scratch.totals, scratch.totals, last, count)
  for number in reverse source.first_pivot..last.index {
    spec before = scratch.totals
    term = scratch.remove(number)
    spec others = scratch.totals
    more = @trade_pivot(term, edit scratch)
    proof pivot_is_traded(self, before, others, scratch.totals, term, more)
    proof counts_add_up(self, whole, before, scratch.totals, source.switch, count, more)
    count = (count + more) % @modulus
  }

  if count >= source.stride {
    spec before = scratch.totals
    scratch.add(source.recipe, @modulus - count / source.stride)
    proof strides_are_carried(self, source, count, whole, before, scratch.totals)
    count %= source.stride
  }

  Term { index: source.switch, amount: count }
}

// Adds the earlier pivots that a multiple of this one is made from, and returns its presses.
fn Echelon.trade_pivot(self, term: Term, edit scratch: Accumulator) -> Residue {
  proved require @can_trade(term, scratch)
  claim @can_trade(term, scratch) and result < @modulus
  claim @expands(term, result, old scratch.totals, scratch.totals)
  claim never panics

  pivot = @pivots[term.index]
  scratch.add(pivot.recipe, term.amount)
  modular.product(term.amount, pivot.times, @modulus)
}

// Returns weights that give every pivot a sum of 0. The one for `last` is the least that does,
// apart from 0, and those after it are 0.
fn Echelon.weights_ending_at(self, last: Size) -> List<Residue> {
  proved require last < @pivot_at.size, @span().rows[last].lead > 1
  claim @span().ignores(result, 0) and @span().ends_at(result, last)
  claim never panics

  var weights = List.filled(@pivot_at.size, Residue(0))
  weights[last] = @modulus / @lead_at(last)
  proof end_is_ignored(@span(), weights, last)
  for indicator in reverse 0..last {
    invariant @span().ignores(weights, indicator) and @span().ends_at(weights, last)

    spec row = @span().rows[indicator]
    prove row == row_of(@pivots, @pivot_at[indicator], @modulus)
    pivot = @pivots[@pivot_at[indicator] else continue]
    lack = modular.distance(matrix.weigh(pivot.tail, weights, @modulus), 0, @modulus)
    proof lack_is_made_up(@span(), weights, indicator, lack)
    weights[indicator] = lack / pivot.lead
  }

  weights
}

// The claims are written in terms of these definitions, which are never compiled.

// Whether this has each of the switches once.
pub spec fn is_order(order: [Size], switch_count: Int) -> Bool {
  order.all_distinct(switch => switch)
    and are_below(order, switch_count)
    and every switch in 0..switch_count { order.has(switch) }
}

// Whether every switch's column is a sum of pivots, and the spares tell all solutions apart.
pub spec fn Echelon.is_complete(self) -> Bool {
  (every column in @matrix.columns { @span().has(column, 1) }) and every a: List<Int> {
    every b: List<Int> {
      if @matrix.are_alike(a, b) { part_by_strides(a, b, @spares) }
    }
  }
}
