part of modular

pub proof fn combination_vanishes(goal: Int, a: Int, factor: Int, b: Int, modulus: Int) {
  require vanishes(a, modulus), vanishes(b, modulus), goal == a + factor * b
  claim vanishes(goal, modulus)
}

pub proof fn small_vanishes_if_zero(number: Int, modulus: Int) {
  about vanishes(number, modulus)
  claim if -modulus < number < modulus { vanishes(number, modulus) == (number == 0) }
}

// The residue that a number wraps around to.
pub spec fn wrapped(number: Int, modulus: Int) -> Int {
  opaque

  require modulus > 0
  claim 0 <= result < modulus and vanishes(number - result, modulus)

  if number % modulus < 0 { number % modulus + modulus } else { number % modulus }
}
