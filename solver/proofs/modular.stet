part of modular

pub proof fn combination_vanishes(goal: Int, a: Int, factor: Int, b: Int, modulus: Int) {
  require vanishes(a, modulus), vanishes(b, modulus), goal == a + factor * b
  claim vanishes(goal, modulus)
}

pub proof fn small_vanishes_if_zero(number: Int, modulus: Int) {
  about vanishes(number, modulus)
  claim if -modulus < number < modulus { vanishes(number, modulus) == (number == 0) }
}

// The residue that a number wraps around to.
pub spec fn wrapped(number: Int, modulus: Int) -> Int {
  opaque

  require modulus > 0
  claim 0 <= result < modulus and vanishes(number - result, modulus)

  if number % modulus < 0 { number % modulus + modulus } else { number % modulus }
}

pub proof fn quotient_is_exact(number: Int, divisor: Int) {
  require vanishes(number, divisor)
  claim divisor > 0 and number == number / divisor * divisor
  claim if number > 0 { 0 < number / divisor <= number and divisor <= number }
}

pub proof fn vanishes_by_divisor(number: Int, modulus: Int, divisor: Int) {
  claim if vanishes(number, modulus) and vanishes(modulus, divisor) { vanishes(number, divisor) }

  if vanishes(number, modulus) and vanishes(modulus, divisor) {
    quotient_is_exact(number, modulus)
    combination_vanishes(number, 0, number / modulus, modulus, divisor)
  }
}

pub proof fn scale_cancels(number: Int, modulus: Int, scale: Int) {
  require scale > 0, modulus > 0
  claim vanishes(number * scale, modulus * scale) == vanishes(number, modulus)

  if vanishes(number, modulus) {
    quotient_is_exact(number, modulus)
    combination_vanishes(number * scale, 0, number / modulus, modulus * scale, modulus * scale)
  } else if vanishes(number * scale, modulus * scale) {
    quotient_is_exact(number * scale, modulus * scale)
    combination_vanishes(number, 0, number * scale / (modulus * scale), modulus, modulus)
  }
}

// Whether all that divides both `a` and `b` also divides the value and the modulus.
spec fn are_common_divisors(a: Int, b: Int, value: Int, modulus: Int) -> Bool {
  every divisor: Int {
    if vanishes(a, divisor) and vanishes(b, divisor) {
      vanishes(value, divisor) and vanishes(modulus, divisor)
    }
  }
}

proof fn remainder_keeps_divisors(a: Int, b: Int, value: Int, modulus: Int) {
  require a >= 0, b > 0, are_common_divisors(a, b, value, modulus)
  claim are_common_divisors(b, a % b, value, modulus)

  prove every divisor: Int {
    if vanishes(b, divisor) and vanishes(a % b, divisor) { vanishes(a, divisor) }
  } by {
    combination_vanishes(a, a % b, a / b, b, divisor)
  }
}

proof fn gcds_agree(value: Residue, modulus: Divisor) {
  claim value.gcd(modulus) == gcd(value, modulus).divisor

  (found, other) = (gcd(value, modulus), value.gcd(modulus))
  prove value % found.divisor == 0 and modulus % found.divisor == 0
  quotient_is_exact(other, found.divisor)
  vanishes_by_divisor(value * found.factor - found.divisor, modulus, other)
  prove vanishes(value, other)
  quotient_is_exact(found.divisor, other)
}

// A value wraps around to 0 just when it's added up a multiple of its order times.
pub proof fn order_decides(times: Int, value: Residue, modulus: Divisor) {
  claim vanishes(times * value, modulus) == vanishes(times, order(value, modulus))

  Gcd { divisor, factor } = gcd(value, modulus)
  quotient_is_exact(modulus, divisor)
  quotient_is_exact(value, divisor)
  scale_cancels(times, modulus / divisor, divisor)
  if vanishes(times * value, modulus) {
    combination_vanishes(times * value * factor, 0, factor, times * value, modulus)
    combination_vanishes(
      times * divisor,
      times * value * factor,
      -times,
      value * factor - divisor,
      modulus,
    )
  } else if vanishes(times * divisor, modulus) {
    combination_vanishes(times * value, 0, value / divisor, times * divisor, modulus)
  }
}

// The same, if it's added up `step` times at once.
pub proof fn order_of_steps(times: Int, step: Divisor, value: Residue, modulus: Divisor) {
  spec steps = order(step * value % modulus, modulus)
  claim vanishes(times, step * steps)
    == (vanishes(times, step) and vanishes(times * value, modulus))

  vanishes_by_divisor(times, step * steps, step)
  if vanishes(times, step) {
    quotient_is_exact(times, step)
    order_decides(times / step, step * value % modulus, modulus)
    scale_cancels(times / step, steps, step)
    prove vanishes(times * value - times / step * (step * value % modulus), modulus)
  }
}

pub proof fn vanish_together(a: Int, b: Int, modulus: Int) {
  require vanishes(a - b, modulus)
  claim vanishes(a, modulus) == vanishes(b, modulus)
}
