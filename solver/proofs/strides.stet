// Why a switch's stride is the fewest presses that earlier switches can undo, and why the spare
// switches then decide all the others.

part of elimination

// Whether a column only adds up to a sum of pivots in whole strides.
spec fn Span.needs(self, column: [Term], stride: Int) -> Bool {
  opaque
  every times: Int {
    if @has(column, times) { vanishes(times, stride) }
  }
}

// Whether this is what's left of a column, and `next` is the number of presses to try after it.
spec fn Span.is_leftover(self, column: [Term], leftover: Reduced, next: Int) -> Bool {
  @is_stuck(leftover.rest)
    and @leaves(column, leftover.times, leftover.rest)
    and next == leftover.times * @gain(leftover.rest)
}

spec fn times_at(leftovers: [Reduced], at: Int, stride: Int) -> Int {
  if 0 <= at < leftovers.size { leftovers[at].times } else { stride }
}

spec fn stuck_at(leftover: Reduced) -> Int {
  if leftover.rest.size > 0 { leftover.rest[0].index } else { 0 }
}

// Whether the leftovers lead from one press to `stride` of them.
spec fn Span.is_chain(self, column: [Term], leftovers: [Reduced], stride: Int) -> Bool {
  times_at(leftovers, 0, stride) == 1 and every at, leftover in leftovers {
    @is_leftover(column, leftover, times_at(leftovers, at + 1, stride))
  }
}

proof fn stride_divides_period(span: Span, matrix: Matrix, switch: Size, stride: Int) {
  require matrix.is_valid(),
    switch < matrix.columns.size,
    span.needs(matrix.columns[switch], stride)
  require span.modulus == matrix.modulus, span.rows.size == matrix.height

  spec column = matrix.columns[switch]
  spec period = matrix.periods[switch]
  claim span.has(column, period) and vanishes(period, stride) and stride <= period

  prove every weights: List<Residue> {
    if span.ignores(weights, 0) { vanishes(period * dot(column, weights), span.modulus) }
  } by {
    dot_of_mix([], column, period, [], 0, weights, span.modulus)
  }

  prove span.has(column, period)
}

proof fn stride_grows(span: Span, column: [Term], stride: Divisor, rest: [Term]) {
  require span.is_sound(),
    span.needs(column, stride),
    span.is_stuck(rest),
    span.leaves(column, stride, rest)
  claim span.needs(column, stride * span.gain(rest)) and span.gain(rest) > 1

  prove every times: Int {
    if span.has(column, times) { vanishes(times, stride * span.gain(rest)) }
  } by {
    modular.quotient_is_exact(times, stride)
    gain_is_needed(span, column, stride, rest, times / stride)
  }
}

proof fn gain_is_needed(span: Span, column: [Term], stride: Int, rest: [Term], strides: Int) {
  require span.is_sound(), span.is_stuck(rest), span.leaves(column, stride, rest)
  require span.has(column, strides * stride)
  claim vanishes(strides, span.gain(rest))

  weights = span.separator(rest)
  prove vanishes(strides * stride * dot(column, weights), span.modulus)
  end_sees_lead(span, weights, rest, strides)
  modular.order_decides(strides, rest[0].amount, span.rows[rest[0].index].lead)
}

// Each leftover gets further than the one before it.
proof fn leftover_advances(span: Span, column: [Term], first: Reduced, second: Reduced) {
  require span.is_sound(), span.is_leftover(column, first, second.times)
  require span.is_stuck(second.rest), span.leaves(column, second.times, second.rest)
  claim stuck_at(first) < stuck_at(second)

  (weights, gain) = (span.separator(second.rest), span.gain(first.rest))
  end_sees_lead(span, weights, second.rest, 1)
  prove vanishes(first.times * dot(column, weights) - dot(first.rest, weights), span.modulus)
  prove vanishes(
    first.times * gain * dot(column, weights) - dot(second.rest, weights),
    span.modulus,
  )
  modular.vanish_together(gain * dot(first.rest, weights), dot(second.rest, weights), span.modulus)
  if stuck_at(first) == stuck_at(second) {
    end_sees_lead(span, weights, first.rest, gain)
    modular.order_decides(gain, first.rest[0].amount, span.rows[stuck_at(first)].lead)
    prove vanishes(gain, gain)
  } else if stuck_at(first) > stuck_at(second) {
    prove dot(first.rest[1..], weights) == 0
    prove dot(first.rest, weights) == 0
  }
}

proof fn chain_advances(span: Span, column: [Term], leftovers: [Reduced], stride: Int, end: Int) {
  require span.is_sound(), span.is_chain(column, leftovers, stride), 0 <= end < leftovers.size
  claim every at in 0..end { stuck_at(leftovers[at]) < stuck_at(leftovers[end]) }

  if end > 0 {
    chain_advances(span, column, leftovers, stride, end - 1)
    leftover_advances(span, column, leftovers[end - 1], leftovers[end])
  }
}

// So the earlier ones are still stuck when the last has become a pivot.
proof fn chain_shortens(
  before: Span,
  after: Span,
  column: [Term],
  leftovers: [Reduced],
  stride: Int,
) {
  require before.is_sound(), before.is_chain(column, leftovers, stride), leftovers.size > 0

  spec last = leftovers.size - 1

  require before.merges(leftovers[last].rest, after), after.includes(before)

  claim after.is_chain(column, leftovers[..last], leftovers[last].times)

  chain_advances(before, column, leftovers, stride, last)
}

proof fn leftover_is_merged(
  before: Span,
  after: Span,
  column: [Term],
  leftover: Reduced,
  next: Int,
) {
  require before.is_sound(), before.is_leftover(column, leftover, next), before.has(column, next)
  require before.merges(leftover.rest, after)
  claim after.is_sound() and after.includes(before) and after.has(column, leftover.times)

  gain = before.gain(leftover.rest)
  prove every weights: List<Residue> {
    if before.ignores(weights, 0) { vanishes(gain * dot(leftover.rest, weights), before.modulus) }
  }

  merging_is_sound(before, leftover.rest, after)
}

// Whether these switches' columns are all sums of pivots.
spec fn Span.covers(self, matrix: Matrix, switches: [Size]) -> Bool {
  every switch in switches {
    switch < matrix.columns.size and @has(matrix.columns[switch], 1)
  }
}

spec fn agree_outside(a: [Int], b: [Int], switches: [Size]) -> Bool {
  every i in 0..a.size {
    entry(a, i) == entry(b, i) or any switch in switches { switch == i }
  }
}

spec fn agree_from(a: [Int], b: [Int], spares: [Relation], from: Int) -> Bool {
  every number, spare in spares {
    number < from or entry(a, spare.switch) == entry(b, spare.switch)
  }
}

// Whether two lists of presses are the same, or are whole strides apart on the last spare where
// they differ.
spec fn part_by_strides(a: [Int], b: [Int], spares: [Relation]) -> Bool {
  (a == b or not agree_from(a, b, spares, 0)) and every number, spare in spares {
    if agree_from(a, b, spares, number + 1) {
      vanishes(entry(a, spare.switch) - entry(b, spare.switch), spare.stride)
    }
  }
}

// Whether that's so of all solutions that agree on the switches to come.
spec fn decide(matrix: Matrix, spares: [Relation], done: [Size]) -> Bool {
  every a: List<Int> {
    every b: List<Int> {
      if matrix.are_alike(a, b) and agree_outside(a, b, done) { part_by_strides(a, b, spares) }
    }
  }
}

proof fn next_switch_keeps_stride(
  matrix: Matrix,
  span: Span,
  done: [Size],
  switch: Size,
  stride: Int,
  a: [Int],
  b: [Int],
) {
  require matrix.is_valid(), span.modulus == matrix.modulus, switch < matrix.columns.size
  require span.covers(matrix, done), span.needs(matrix.columns[switch], stride)
  require matrix.are_alike(a, b), agree_outside(a, b, done + [switch])
  claim vanishes(entry(a, switch) - entry(b, switch), stride)

  prove every weights: List<Residue> {
    if span.ignores(weights, 0) {
      vanishes((a[switch] - b[switch]) * dot(matrix.columns[switch], weights), span.modulus)
    }
  } by {
    lone_difference_vanishes(matrix, a, b, weights, switch)
  }
}

// Whether a switch has been put among the spares if its stride is less than its period.
spec fn is_sorted_out(
  matrix: Matrix,
  before: [Relation],
  after: [Relation],
  relation: Relation,
) -> Bool {
  if relation.stride == entry(matrix.periods, relation.switch) {
    after == before
  } else {
    after == before + [relation]
  }
}

proof fn switch_is_decided(
  matrix: Matrix,
  span: Span,
  before: [Relation],
  after: [Relation],
  done: [Size],
  relation: Relation,
) {
  require matrix.is_valid(), span.modulus == matrix.modulus, relation.switch < matrix.columns.size
  require span.covers(matrix, done), span.needs(matrix.columns[relation.switch], relation.stride)
  require decide(matrix, before, done), is_sorted_out(matrix, before, after, relation)
  claim decide(matrix, after, done + [relation.switch])

  prove every a: List<Int> {
    every b: List<Int> {
      if matrix.are_alike(a, b) and agree_outside(a, b, done + [relation.switch]) {
        part_by_strides(a, b, after)
      }
    }
  } by {
    next_switch_keeps_stride(matrix, span, done, relation.switch, relation.stride, a, b)
  }
}
