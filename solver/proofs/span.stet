// Why a vector that the pivots can't clear isn't a sum of them.
//
// A vector counts as a sum of pivots if it's ignored by all the weights that ignore them. The
// pivots are kept *closed*, which means that weights that ignore the later ones can always be given
// one more that ignores the next. So wherever a vector gets stuck, there are weights that show it.

part of elimination

// An indicator's latest pivot. If it has none, the lead is the modulus, and the tail is empty.
spec data Row { lead: Divisor, tail: List<Term> }

spec data Span { modulus: Modulus, rows: List<Row> }

spec fn is_tail(tail: [Term], indicator: Int, height: Int, modulus: Int) -> Bool {
  fits(tail, height, modulus) and every term in tail { term.index > indicator }
}

// Whether each row from this one on has a weighted sum of 0.
spec fn Span.ignores(self, weights: [Residue], from: Int) -> Bool {
  weights.size == @rows.size and every i, row in @rows {
    i < from or vanishes(row.lead * weights[i] + dot(row.tail, weights), @modulus)
  }
}

spec fn Span.is_closed(self) -> Bool {
  opaque
  every weights: List<Residue> {
    every i, row in @rows {
      if @ignores(weights, i + 1) { vanishes(dot(row.tail, weights), row.lead) }
    }
  }
}

spec fn Span.is_triangular(self) -> Bool {
  @rows.size <= 1 << 48 and every i, row in @rows {
    vanishes(@modulus, row.lead) and is_tail(row.tail, i, @rows.size, @modulus)
  }
}

spec fn Span.is_sound(self) -> Bool { @is_triangular() and @is_closed() }

// Whether a multiple of a column differs from `rest` by a sum of pivots.
spec fn Span.leaves(self, column: [Term], times: Int, rest: [Term]) -> Bool {
  every weights: List<Residue> {
    if @ignores(weights, 0) {
      vanishes(times * dot(column, weights) - dot(rest, weights), @modulus)
    }
  }
}

// Whether a multiple of a column is a sum of pivots.
spec fn Span.has(self, column: [Term], times: Int) -> Bool {
  every weights: List<Residue> {
    if @ignores(weights, 0) { vanishes(times * dot(column, weights), @modulus) }
  }
}

spec fn Span.includes(self, other: Span) -> Bool {
  every weights: List<Residue> {
    if @ignores(weights, 0) { other.ignores(weights, 0) }
  }
}

// Whether a vector has a first entry, which no pivot can clear.
spec fn Span.is_stuck(self, rest: [Term]) -> Bool {
  rest.size > 0
    and rest[0].index < @rows.size
    and not vanishes(rest[0].amount, @rows[rest[0].index].lead)
    and is_tail(rest[1..], rest[0].index, @rows.size, @modulus)
}

proof fn row_is_balanced(span: Span, weights: [Residue], i: Int, weight: Residue) {
  require span.is_triangular(), span.ignores(weights, i + 1), 0 <= i < span.rows.size
  require vanishes(span.rows[i].lead * weight + dot(span.rows[i].tail, weights), span.modulus)

  spec after = weights.with_item_at(i, weight)
  claim span.ignores(after, i)
}

// The lead can always make up for what a tail's sum lacks.
proof fn lack_is_made_up(span: Span, weights: [Residue], i: Int, lack: Residue) {
  require span.is_sound(), span.ignores(weights, i + 1), 0 <= i < span.rows.size

  spec row = span.rows[i]

  require vanishes(dot(row.tail, weights) + lack, span.modulus)

  claim span.ignores(weights.with_item_at(i, lack / row.lead), i)

  modular.quotient_is_exact(lack, row.lead)
  row_is_balanced(span, weights, i, lack / row.lead)
}

// These weights, with the ones before `from` changed to ignore their rows.
spec fn Span.extended(self, weights: [Residue], from: Int) -> [Residue] {
  require from <= @rows.size, weights.size == @rows.size
  decreases from

  if from <= 0 { return weights }
  row = @rows[from - 1]
  lack = modular.wrapped(-dot(row.tail, weights), @modulus)
  @extended(weights.with_item_at(from - 1, lack / row.lead), from - 1)
}

proof fn extension_ignores(span: Span, weights: [Residue], from: Int) {
  require span.is_sound(), span.ignores(weights, from), 0 <= from <= span.rows.size
  decreases from

  spec whole = span.extended(weights, from)
  claim span.ignores(whole, 0) and every i in from..weights.size { whole[i] == weights[i] }

  if from > 0 {
    row = span.rows[from - 1]
    lack = modular.wrapped(-dot(row.tail, weights), span.modulus)
    lack_is_made_up(span, weights, from - 1, lack)
    extension_ignores(span, weights.with_item_at(from - 1, lack / row.lead), from - 1)
  }
}

// Whether the weights end with the least one that ignores this row's lead.
spec fn Span.ends_at(self, weights: [Residue], last: Size) -> Bool {
  weights.size == @rows.size
    and last < weights.size
    and weights[last] == @modulus / @rows[last].lead
    and every i in last + 1..weights.size { weights[i] == 0 }
}

proof fn end_is_ignored(span: Span, weights: [Residue], last: Size) {
  require span.is_triangular(), span.ends_at(weights, last)
  claim span.ignores(weights, last)
}

// Such weights only ignore the multiples of a stuck vector that its row can get past.
proof fn end_sees_lead(span: Span, weights: [Residue], rest: [Term], times: Int) {
  require span.is_triangular(), span.is_stuck(rest), span.ends_at(weights, rest[0].index)

  spec lead = span.rows[rest[0].index].lead
  claim vanishes(times * dot(rest, weights), span.modulus) == vanishes(times * rest[0].amount, lead)

  modular.scale_cancels(times * rest[0].amount, lead, span.modulus / lead)
}

spec fn Span.seed(self, last: Size) -> [Residue] {
  require last < @rows.size, @rows[last].lead > 1
  claim @ends_at(result, last)

  weight: Residue = @modulus / @rows[last].lead
  range_list(0, @rows.size).map(i => if i == last { weight } else { Residue(0) })
}

// Weights that ignore every pivot, but not this vector.
spec fn Span.separator(self, rest: [Term]) -> [Residue] {
  opaque

  require @is_sound(), @is_stuck(rest)
  claim @ignores(result, 0) and @ends_at(result, rest[0].index)

  last = rest[0].index
  proof end_is_ignored(self, @seed(last), last)
  proof extension_ignores(self, @seed(last), last)
  @extended(@seed(last), last)
}

// The fewest times that a stuck vector has to be added up for its row to get past it.
spec fn Span.gain(self, rest: [Term]) -> Int {
  require @is_stuck(rest)

  modular.order(rest[0].amount, @rows[rest[0].index].lead)
}

// Whether `after` has a stuck vector merged into its row, as `pivot_of` does it.
spec fn Span.merges(self, rest: [Term], after: Span) -> Bool {
  require @is_stuck(rest)

  (stuck, row) = (rest[0], @rows[rest[0].index])
  after.modulus == @modulus
    and after.rows.size == @rows.size
    and (every i, kept in @rows { i == stuck.index or after.rows[i] == kept })
    and is_merger(after.rows[stuck.index], row, rest, @rows.size, @modulus)
}

spec fn is_merger(merged: Row, row: Row, rest: [Term], height: Int, modulus: Int) -> Bool {
  require rest.size > 0

  gcd = modular.gcd(rest[0].amount, row.lead)
  merged.lead == gcd.divisor
    and is_tail(merged.tail, rest[0].index, height, modulus)
    and is_mix(
      merged.tail,
      rest[1..],
      gcd.factor,
      row.tail,
      cofactor(rest[0].amount, row.lead),
      height,
      modulus,
    )
}

// How many leads Euclid's algorithm adds to its multiple of an amount.
spec fn cofactor(amount: Residue, lead: Divisor) -> Int {
  gcd = modular.gcd(amount, lead)
  (gcd.divisor - amount * gcd.factor) / lead
}

proof fn quotients_are_coprime(amount: Residue, lead: Divisor) {
  spec gcd = modular.gcd(amount, lead)
  spec (a, b) = (amount / gcd.divisor, lead / gcd.divisor)
  claim amount == a * gcd.divisor and lead == b * gcd.divisor and b > 0
  claim gcd.factor * amount + cofactor(amount, lead) * lead == gcd.divisor
  claim gcd.factor * a + cofactor(amount, lead) * b == 1
}

// What's left when a row gets past a multiple of a stuck vector is a sum of the later rows.
proof fn tails_cancel(span: Span, rest: [Term], weights: [Residue]) {
  require span.is_sound(), span.is_stuck(rest), span.has(rest, span.gain(rest))
  require span.ignores(weights, rest[0].index + 1)

  spec row = span.rows[rest[0].index]
  spec divisor = modular.gcd(rest[0].amount, row.lead).divisor
  claim vanishes(
    row.lead / divisor * dot(rest[1..], weights)
      - rest[0].amount / divisor * dot(row.tail, weights),
    span.modulus,
  )

  i = rest[0].index
  whole = span.extended(weights, i + 1)
  extension_ignores(span, weights, i + 1)
  same_dot(rest[1..], whole, weights)
  same_dot(row.tail, whole, weights)
  quotients_are_coprime(rest[0].amount, row.lead)
  prove dot(rest, whole) == rest[0].amount * whole[i] + dot(rest[1..], whole)
  leads_cancel(
    rest[0].amount / divisor,
    row.lead / divisor,
    divisor * whole[i],
    dot(rest[1..], weights),
    dot(row.tail, weights),
    span.modulus,
  )
}

// In these two, one vector's weighted sum is `a * unit + x`, and the other's is `b * unit + y`.
proof fn leads_cancel(a: Int, b: Int, unit: Int, x: Int, y: Int, modulus: Int) {
  require vanishes(b * (a * unit + x), modulus), vanishes(b * unit + y, modulus)
  claim vanishes(b * x - a * y, modulus)
}

proof fn mix_gives_back(
  a: Int,
  b: Int,
  unit: Int,
  x: Int,
  y: Int,
  a_times: Int,
  b_times: Int,
  modulus: Int,
) {
  require a_times * a + b_times * b == 1, vanishes(b * x - a * y, modulus)
  require vanishes(unit + a_times * x + b_times * y, modulus)
  claim vanishes(a * unit + x, modulus) and vanishes(b * unit + y, modulus)
}

// The merged row is closed, and weights that ignore it ignore both of its parts.
proof fn merger_is_enough(span: Span, rest: [Term], merged: Row, weights: [Residue]) {
  require span.is_sound(), span.is_stuck(rest), span.has(rest, span.gain(rest))

  spec i = rest[0].index
  spec row = span.rows[i]

  require span.ignores(weights, i + 1), is_merger(merged, row, rest, span.rows.size, span.modulus)

  claim vanishes(dot(merged.tail, weights), merged.lead)
  claim if vanishes(merged.lead * weights[i] + dot(merged.tail, weights), span.modulus) {
    span.ignores(weights, i) and vanishes(dot(rest, weights), span.modulus)
  }

  Gcd { divisor, factor } = modular.gcd(rest[0].amount, row.lead)
  (a, b, other) = (rest[0].amount / divisor, row.lead / divisor, cofactor(rest[0].amount, row.lead))
  (x, y, z) = (dot(rest[1..], weights), dot(row.tail, weights), dot(merged.tail, weights))
  quotients_are_coprime(rest[0].amount, row.lead)
  tails_cancel(span, rest, weights)
  dot_of_mix(merged.tail, rest[1..], factor, row.tail, other, weights, span.modulus)

  prove vanishes(x, divisor) by {
    modular.vanishes_by_divisor(b * x - a * y, span.modulus, row.lead)
    modular.combination_vanishes(x * b, b * x - a * y, a, y, row.lead)
    modular.scale_cancels(x, divisor, b)
  }

  prove vanishes(z, divisor)

  if vanishes(divisor * weights[i] + z, span.modulus) {
    mix_gives_back(a, b, divisor * weights[i], x, y, factor, other, span.modulus)
    prove dot(rest, weights) == rest[0].amount * weights[i] + x
  }
}

proof fn merging_loses_nothing(
  span: Span,
  rest: [Term],
  after: Span,
  weights: [Residue],
  from: Int,
) {
  require span.is_sound(), span.is_stuck(rest), span.has(rest, span.gain(rest))
  require span.merges(rest, after), after.ignores(weights, from)
  claim span.ignores(weights, from)
  claim from > rest[0].index or vanishes(dot(rest, weights), span.modulus)

  if from <= rest[0].index {
    merger_is_enough(span, rest, after.rows[rest[0].index], weights)
  }
}

proof fn merging_is_sound(span: Span, rest: [Term], after: Span) {
  require span.is_sound(), span.is_stuck(rest), span.has(rest, span.gain(rest))
  require span.merges(rest, after)
  claim after.is_sound() and after.includes(span) and after.has(rest, 1)

  prove every weights: List<Residue> {
    every i, row in after.rows {
      if after.ignores(weights, i + 1) { vanishes(dot(row.tail, weights), row.lead) }
    }
  } by {
    merging_loses_nothing(span, rest, after, weights, i + 1)
    if i == rest[0].index { merger_is_enough(span, rest, row, weights) }
  }

  prove every weights: List<Residue> {
    if after.ignores(weights, 0) {
      span.ignores(weights, 0) and vanishes(dot(rest, weights), span.modulus)
    }
  } by {
    merging_loses_nothing(span, rest, after, weights, 0)
  }
}
