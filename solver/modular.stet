// Arithmetic on numbers that wrap around after a prime.

part proofs/modular

// This prime is small enough that two products of residues can be added in an Int.
pub const max_modulus = (1 << 31) - 1

pub type Modulus = Int where 2 <= it <= max_modulus

// A number that divides some modulus.
pub type Divisor = Int where 1 <= it <= max_modulus

// A number that's below some modulus.
pub type Residue = Int where 0 <= it < max_modulus

// Whether a number is a multiple of the modulus, and so wraps around to 0.
pub spec fn vanishes(number: Int, modulus: Int) -> Bool {
  opaque
  modulus > 0 and number % modulus == 0
}

pub spec fn has_no_divisor(number: Int) -> Bool {
  opaque
  every divisor in 2..number { number % divisor != 0 }
}

pub fn is_prime(number: Modulus) -> Bool {
  claim result == every divisor in 2..number { number % divisor != 0 }

  root = number.isqrt()
  for divisor in 2..root + 1 {
    if number % divisor == 0 { return false }
  }

  prove every divisor in root + 1..number { number % divisor != 0 } by {
    cofactor_is_small(number, divisor, root)
  }

  true
}

// Returns what has to be added to `from` to get `to`.
pub fn distance(from: Residue, to: Residue, modulus: Modulus) -> Residue {
  require from < modulus, to < modulus
  claim result < modulus and vanishes(from + result - to, modulus)

  if from <= to { to - from } else { to - from + modulus }
}

pub fn product(a: Residue, b: Residue, modulus: Modulus) -> Residue {
  claim result < modulus and vanishes(a * b - result, modulus)

  a * b % modulus
}

// The greatest common divisor of a value and a modulus. The value times `factor` wraps around to
// it.
pub data Gcd { divisor: Divisor, factor: Residue }

pub spec fn Gcd.is_of(self, value: Int, modulus: Int) -> Bool {
  @divisor <= modulus
    and vanishes(value, @divisor)
    and vanishes(modulus, @divisor)
    and vanishes(value * @factor - @divisor, modulus)
}

// This is Euclid's algorithm.
pub fn gcd(value: Residue, modulus: Divisor) -> Gcd {
  claim result.is_of(value, modulus)
  claim never panics
  claim terminates

  if modulus == 1 { return Gcd { divisor: 1, factor: 0 } }

  // Each remainder is `value` times its factor, after wrapping around.
  var larger: Divisor = modulus, larger_factor: Residue = 0
  var smaller: Residue = value % modulus, smaller_factor: Residue = 1
  while smaller > 0 {
    invariant smaller < larger <= modulus and larger_factor < modulus and smaller_factor < modulus
    invariant vanishes(value * larger_factor - larger, modulus)
    invariant vanishes(value * smaller_factor - smaller, modulus)

    factor = distance(larger / smaller * smaller_factor % modulus, larger_factor, modulus)
    (larger, smaller) = (smaller, larger % smaller)
    (larger_factor, smaller_factor) = (smaller_factor, factor)
  }

  Gcd { divisor: larger, factor: larger_factor }
}

// Returns the fewest times, one or more, that a value has to be added up to wrap around to 0.
pub fn order(value: Residue, modulus: Divisor) -> Divisor {
  claim never panics
  claim terminates

  modulus / gcd(value, modulus).divisor
}
