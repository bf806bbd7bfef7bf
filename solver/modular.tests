test "the primes below 50 are found" {
  var primes = List<Int>()
  for number in 2..50 {
    if is_prime(number) { primes.push(number) }
  }

  expect primes == [2, 3, 5, 7, 11, 13, 17, 19, 23, 29, 31, 37, 41, 43, 47]
}

expect is_prime(max_modulus)
expect not is_prime(46_337 * 46_337)  // This is the largest square of a prime that's in range.

expect distance(1, 4, 5) == 3 and distance(4, 1, 5) == 2 and distance(4, 4, 5) == 0

test "a residue times its inverse is 1" (number: Residue) {
  prime: Modulus = each(2, 3, 5, 7, 65_537, max_modulus)
  value = number % (prime - 1) + 1
  expect value * inverse(value, prime) % prime == 1
}
