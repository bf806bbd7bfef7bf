// Arithmetic on numbers that wrap around.

part proofs/modular

// This is small enough that two products of residues can be added in an Int.
pub const max_modulus = (1 << 31) - 1

pub type Modulus = Int where 2 <= it <= max_modulus

// A number that divides some modulus.
pub type Divisor = Int where 1 <= it <= max_modulus

// A number that's below some modulus.
pub type Residue = Int where 0 <= it < max_modulus

// Whether a number is a multiple of the modulus, and so wraps around to 0.
pub spec fn vanishes(number: Int, modulus: Int) -> Bool {
  opaque
  modulus > 0 and number % modulus == 0
}

// Returns what has to be added to `from` to get `to`.
pub fn distance(from: Residue, to: Residue, modulus: Modulus) -> Residue {
  require from < modulus, to < modulus
  claim result < modulus and vanishes(from + result - to, modulus)

  if from <= to { to - from } else { to - from + modulus }
}

pub fn product(a: Residue, b: Residue, modulus: Modulus) -> Residue {
  claim result < modulus and vanishes(a * b - result, modulus)

  a * b % modulus
}

// Returns the quotient and the remainder. The divisor is usually 1, which is quicker to test for
// than to divide by.
pub inline fn divide(value: Residue, divisor: Divisor) -> (Residue, Residue) {
  if divisor == 1 { (value, 0) } else { (value / divisor, value % divisor) }
}

// The greatest common divisor of a value and a modulus. The value times `factor` wraps around to
// it.
pub data Gcd { divisor: Divisor, factor: Residue }

pub spec fn Gcd.is_of(self, value: Int, modulus: Int) -> Bool {
  @divisor <= modulus
    and @factor < modulus
    and vanishes(value, @divisor)
    and vanishes(modulus, @divisor)
    and vanishes(value * @factor - @divisor, modulus)
}

// This is Euclid's algorithm.
pub fn gcd(value: Residue, modulus: Divisor) -> Gcd {
  claim result.is_of(value, modulus)
  claim never panics
  claim terminates

  if modulus == 1 { return Gcd { divisor: 1, factor: 0 } }

  // Each remainder is `value` times its factor, after wrapping around.
  var larger: Divisor = modulus, larger_factor: Residue = 0
  var smaller: Residue = value % modulus, smaller_factor: Residue = 1
  while smaller > 0 {
    invariant smaller < larger <= modulus and larger_factor < modulus and smaller_factor < modulus
    invariant vanishes(value * larger_factor - larger, modulus)
    invariant vanishes(value * smaller_factor - smaller, modulus)
    invariant are_common_divisors(larger, smaller, value, modulus)

    proof remainder_keeps_divisors(larger, smaller, value, modulus)
    factor = distance(larger / smaller * smaller_factor % modulus, larger_factor, modulus)
    (larger, smaller) = (smaller, larger % smaller)
    (larger_factor, smaller_factor) = (smaller_factor, factor)
  }

  Gcd { divisor: larger, factor: larger_factor }
}

// Returns the fewest times, one or more, that a value has to be added up to wrap around to 0.
pub fn order(value: Residue, modulus: Divisor) -> Divisor {
  claim result == modulus / gcd(value, modulus).divisor
  claim never panics
  claim terminates

  proof gcds_agree(value, modulus)
  modulus / value.gcd(modulus)
}
