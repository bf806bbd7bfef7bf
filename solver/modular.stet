// Arithmetic on numbers that wrap around after a prime.

// The largest prime for which two products of residues can be added in an Int.
pub const max_modulus = (1 << 31) - 1

pub type Modulus = Int where 2 <= it <= max_modulus

// A number that's below some modulus.
pub type Residue = Int where 0 <= it < max_modulus

pub fn is_prime(number: Modulus) -> Bool {
  for divisor in 2..=number.isqrt() {
    if number % divisor == 0 { return false }
  }

  true
}

// Returns what has to be added to `from` to get `to`.
pub fn distance(from: Residue, to: Residue, modulus: Modulus) -> Residue {
  require from < modulus, to < modulus

  if from <= to { to - from } else { to - from + modulus }
}

pub fn product(a: Residue, b: Residue, modulus: Modulus) -> Residue { a * b % modulus }

// Returns the residue whose product with this one is 1, by Euclid's algorithm.
pub fn inverse(value: Residue, prime: Modulus) -> Residue {
  require 0 < value < prime

  // Each remainder is `value` times its factor, modulo the prime.
  var larger: Int = prime, larger_factor: Residue = 0
  var smaller: Int = value, smaller_factor: Residue = 1
  while smaller > 1 {
    factor = distance(larger / smaller * smaller_factor % prime, larger_factor, prime)
    (larger, smaller) = (smaller, larger % smaller)
    (larger_factor, smaller_factor) = (smaller_factor, factor)
  }

  if smaller == 0 { panic("the modulus isn't prime") }
  smaller_factor
}
