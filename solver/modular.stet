// Arithmetic on numbers that wrap around after a prime.

// The largest prime for which two products of residues can be added in an Int.
pub const max_modulus = (1 << 31) - 1

pub type Modulus = Int where 2 <= it <= max_modulus

// A number that's below some modulus.
pub type Residue = Int where 0 <= it < max_modulus

pub fn is_prime(number: Modulus) -> Bool {
  for divisor in 2..=number.isqrt() {
    if number % divisor == 0 { return false }
  }

  true
}

// Returns what has to be added to `from` to get `to`.
pub fn distance(from: Residue, to: Residue, modulus: Modulus) -> Residue {
  require from < modulus, to < modulus

  if from <= to { to - from } else { to - from + modulus }
}
