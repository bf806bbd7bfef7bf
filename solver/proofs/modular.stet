part of modular

pub proof fn combination_vanishes(goal: Int, a: Int, factor: Int, b: Int, modulus: Int) {
  require vanishes(a, modulus), vanishes(b, modulus), goal == a + factor * b
  claim vanishes(goal, modulus)
}

pub proof fn small_vanishes_if_zero(number: Int, modulus: Int) {
  about vanishes(number, modulus)
  claim if -modulus < number < modulus { vanishes(number, modulus) == (number == 0) }
}

// The residue that a number wraps around to.
pub spec fn wrapped(number: Int, modulus: Int) -> Int {
  opaque

  require modulus > 0
  claim 0 <= result < modulus and vanishes(number - result, modulus)

  if number % modulus < 0 { number % modulus + modulus } else { number % modulus }
}

pub proof fn quotient_is_exact(number: Int, divisor: Int) {
  require vanishes(number, divisor)
  claim divisor > 0 and number == number / divisor * divisor
  claim if number > 0 { 0 < number / divisor <= number and divisor <= number }
}

pub proof fn vanishes_by_divisor(number: Int, modulus: Int, divisor: Int) {
  claim if vanishes(number, modulus) and vanishes(modulus, divisor) { vanishes(number, divisor) }
}

pub proof fn scale_cancels(number: Int, modulus: Int, scale: Int) {
  require scale > 0, modulus > 0
  claim vanishes(number * scale, modulus * scale) == vanishes(number, modulus)
}

// Whether all that divides both `a` and `b` also divides the value and the modulus.
spec fn are_common_divisors(a: Int, b: Int, value: Int, modulus: Int) -> Bool {
  every divisor: Int {
    if vanishes(a, divisor) and vanishes(b, divisor) {
      vanishes(value, divisor) and vanishes(modulus, divisor)
    }
  }
}

proof fn remainder_keeps_divisors(a: Int, b: Int, value: Int, modulus: Int) {
  require a >= 0, b > 0, are_common_divisors(a, b, value, modulus)
  claim are_common_divisors(b, a % b, value, modulus)
}

proof fn gcds_agree(value: Residue, modulus: Divisor) {
  claim value.gcd(modulus) == gcd(value, modulus).divisor

  (found, other) = (gcd(value, modulus), value.gcd(modulus))
  quotient_is_exact(found.divisor, other)
}

// A value wraps around to 0 just when it's added up a multiple of its order times.
pub proof fn order_decides(times: Int, value: Residue, modulus: Divisor) {
  claim vanishes(times * value, modulus) == vanishes(times, order(value, modulus))

  Gcd { divisor, factor } = gcd(value, modulus)
  quotient_is_exact(modulus, divisor)
  quotient_is_exact(value, divisor)
  scale_cancels(times, modulus / divisor, divisor)
  if vanishes(times * value, modulus) {
    combination_vanishes(times * value * factor, 0, factor, times * value, modulus)
  }
}

// The same, if it's added up `step` times at once.
pub proof fn order_of_steps(times: Int, step: Divisor, value: Residue, modulus: Divisor) {
  spec steps = order(step * value % modulus, modulus)
  claim vanishes(times, step * steps)
    == (vanishes(times, step) and vanishes(times * value, modulus))

  if vanishes(times, step) {
    quotient_is_exact(times, step)
    order_decides(times / step, step * value % modulus, modulus)
    scale_cancels(times / step, steps, step)

    // Wrapping each step around first makes no difference to the total.
    vanish_together(times * value, times / step * (step * value % modulus), modulus)
  }
}

pub proof fn vanish_together(a: Int, b: Int, modulus: Int) {
  require vanishes(a - b, modulus)
  claim vanishes(a, modulus) == vanishes(b, modulus)
}
