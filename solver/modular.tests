expect distance(1, 4, 5) == 3 and distance(4, 1, 5) == 2 and distance(4, 4, 5) == 0

test "a residue times its factor is 1, if the modulus is prime" (number: Residue) {
  prime: Modulus = each(2, 3, 5, 7, 65_537, max_modulus)
  value = number % (prime - 1) + 1
  expect value * gcd(value, prime).factor % prime == 1
}

test "a value times its factor is the greatest common divisor" (value: Residue) {
  modulus: Divisor = each(1, 4, 6, 360, 1 << 30, max_modulus - 1)
  Gcd { divisor, factor } = gcd(value, modulus)
  expect divisor == value.gcd(modulus) and (value * factor - divisor) % modulus == 0
}

expect order(0, 12) == 1 and order(8, 12) == 3 and order(5, 12) == 12 and order(18, 12) == 2
