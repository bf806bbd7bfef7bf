// Arithmetic on numbers that wrap around after a prime.

part proofs/modular

// This prime is small enough that two products of residues can be added in an Int.
pub const max_modulus = (1 << 31) - 1

pub type Modulus = Int where 2 <= it <= max_modulus

// A number that's below some modulus.
pub type Residue = Int where 0 <= it < max_modulus

// Whether a number is a multiple of the modulus, and so wraps around to 0.
pub spec fn vanishes(number: Int, modulus: Int) -> Bool {
  opaque
  modulus > 0 and number % modulus == 0
}

pub spec fn has_no_divisor(number: Int) -> Bool {
  opaque
  every divisor in 2..number { number % divisor != 0 }
}

pub fn is_prime(number: Modulus) -> Bool {
  claim result == every divisor in 2..number { number % divisor != 0 }

  root = number.isqrt()
  for divisor in 2..root + 1 {
    if number % divisor == 0 { return false }
  }

  prove every divisor in root + 1..number { number % divisor != 0 } by {
    cofactor_is_small(number, divisor, root)
  }

  true
}

// Returns what has to be added to `from` to get `to`.
pub fn distance(from: Residue, to: Residue, modulus: Modulus) -> Residue {
  require from < modulus, to < modulus
  claim result < modulus and vanishes(from + result - to, modulus)

  if from <= to { to - from } else { to - from + modulus }
}

pub fn product(a: Residue, b: Residue, modulus: Modulus) -> Residue {
  claim result < modulus and vanishes(a * b - result, modulus)

  a * b % modulus
}

// Returns the residue whose product with this one is 1, by Euclid's algorithm.
pub fn inverse(value: Residue, prime: Modulus) -> Residue {
  require 0 < value < prime
  proved require has_no_divisor(prime)
  claim 0 < result < prime and vanishes(value * result - 1, prime)
  claim never panics
  claim terminates

  // Each remainder is `value` times its factor, modulo the prime.
  var larger: Int = prime, larger_factor: Residue = 0
  var smaller: Int = value, smaller_factor: Residue = 1
  while smaller > 1 {
    invariant 0 < smaller < larger and larger_factor < prime and smaller_factor < prime
    invariant vanishes(value * larger_factor - larger, prime)
    invariant vanishes(value * smaller_factor - smaller, prime)
    invariant 1 < larger <= prime and are_coprime(larger, smaller)

    factor = distance(larger / smaller * smaller_factor % prime, larger_factor, prime)
    (larger, smaller) = (smaller, larger % smaller)
    (larger_factor, smaller_factor) = (smaller_factor, factor)
  }

  if smaller == 0 { panic("the modulus isn't prime") }
  smaller_factor
}
