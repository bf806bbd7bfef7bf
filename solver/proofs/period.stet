part of period

spec fn are_ascending(terms: [Term]) -> Bool {
  every b, later in terms {
    every a in 0..b { terms[a].index <= later.index }
  }
}

// Whether the numbers of presses that change nothing are just the multiples of `fewest`.
spec fn idles_at_multiples(terms: [Term], fewest: Int, modulus: Int) -> Bool {
  every presses: Int {
    is_idle(terms, presses, modulus) == vanishes(presses, fewest)
  }
}

proof fn fewest_is_small(terms: [Term], fewest: Int, modulus: Modulus) {
  require idles_at_multiples(terms, fewest, modulus)
  claim fewest <= modulus

  prove is_idle(terms, modulus, modulus)
}

proof fn idle_splits(low: [Term], high: [Term], index: Int, presses: Int, modulus: Modulus) {
  require every term in low { term.index < index }
  require every term in high { term.index >= index }
  claim is_idle(low + high, presses, modulus)
    == (is_idle(low, presses, modulus) and is_idle(high, presses, modulus))

  prove every i: Int {
    if i < index {
      amount_at(high, i) == 0 and amount_at(low + high, i) == amount_at(low, i)
    } else {
      amount_at(low, i) == 0 and amount_at(low + high, i) == amount_at(high, i)
    }
  }
}

proof fn run_is_added(
  done: [Term],
  run: [Term],
  index: Size,
  fewest: Divisor,
  total: Residue,
  modulus: Modulus,
) {
  require idles_at_multiples(done, fewest, modulus), every term in done { term.index < index }
  require every term in run { term.index == index }
  require vanishes(run.sum(each => each.amount) - total, modulus)

  spec next = fewest * modular.order(fewest * total % modulus, modulus)
  claim idles_at_multiples(done + run, next, modulus) and next <= modulus

  prove amount_at(run, index) == run.sum(each => each.amount)
  prove every i: Int { i == index or amount_at(run, i) == 0 }
  prove every presses: Int {
    is_idle(done + run, presses, modulus) == vanishes(presses, next)
  } by {
    idle_splits(done, run, index, presses, modulus)
    modular.order_of_steps(presses, fewest, total, modulus)
    prove vanishes(presses * amount_at(run, index), modulus) == vanishes(presses * total, modulus)
  }

  fewest_is_small(done + run, next, modulus)
}

proof fn rest_is_ignored(done: [Term], rest: [Term], index: Int, modulus: Modulus) {
  require idles_at_multiples(done, modulus, modulus), every term in done { term.index <= index }
  require every term in rest { term.index > index }
  claim idles_at_multiples(done + rest, modulus, modulus)

  prove every presses: Int {
    is_idle(done + rest, presses, modulus) == vanishes(presses, modulus)
  } by {
    idle_splits(done, rest, index + 1, presses, modulus)
  }
}

proof fn fewest_gives_period(column: [Term], sorted: [Term], fewest: Divisor, modulus: Modulus) {
  require is_permutation(sorted, column), idles_at_multiples(sorted, fewest, modulus)
  claim is_period(if fewest == 1 { modulus } else { fewest }, column, modulus)

  prove every presses: Int {
    is_idle(column, presses, modulus) == is_idle(sorted, presses, modulus)
  }

  fewest_is_small(sorted, fewest, modulus)
}
