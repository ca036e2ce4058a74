test "multiplying by a factor gives the plain product" (a: Residue, b: Residue) {
  expect Int(multiply(a, to_factor(b))) == Int(a) * Int(b) % modulus
}

test "a number times its inverse is 1" (a: Residue) {
  if a != 0 { expect Int(a) * Int(inverse(a)) % modulus == 1 }
}

test "a root of unity has exactly the order that was asked for" {
  order = 1 << each(1..=27)
  expect power(root_of_unity(order), order / 2) == modulus - 1
}

expect to_signed(max_magnitude) == max_magnitude
expect to_signed(max_magnitude + 1) == -max_magnitude
