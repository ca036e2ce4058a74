fn Prime.agrees(self, a: Int, b: Int) -> Bool { (a - b).floor_mod(@value) == 0 }

fn choose(is_first: Bool) -> Prime {
  if is_first { first } else { second }
}

test "multiplying by a factor gives the plain product" (a: i16, b: i16, is_first: Bool) {
  prime = choose(is_first)
  expect prime.agrees(prime.times(a, prime.factor(b)), Int(a) * Int(b))
}

test "a factor for a product cancels Montgomery's division" (a: i16, b: Small, is_first: Bool) {
  prime = choose(is_first)
  product = prime.multiply(prime.times(a, prime.factor_for_product(1)), b)
  expect prime.agrees(product, Int(a) * Int(b))
}

test "every residue shrinks to an equal one" {
  prime = each(first, second)
  for a in -32_768..=32_767 {
    shrunk = prime.shrink(i16(a))
    expect prime.agrees(shrunk, a) and Int(shrunk).abs() < prime.value
  }
}

test "a number within the bound comes back from any of its residues" (a: i16, steps: u16) {
  // These are the numbers with a's residue that are nearest to each end of the range, and another.
  most = (max_magnitude - Int(a)).floor_div(first.value)
  least = -(max_magnitude + Int(a)).floor_div(first.value)
  for count in [least, most, least + Int(steps) % (most - least)] {
    n = Int(a) + count * first.value
    for shift in -2..=1 {
      expect combine(a, i16(n.floor_mod(second.value) + shift * second.value)) == n
    }
  }
}

test "a number's residue has its remainder" (n: i32, is_first: Bool) {
  prime = choose(is_first)
  expect prime.agrees(prime.residue(n >> 2, prime.factor(1 << 14)), n >> 2)
}

test "a root of unity has exactly the order that was asked for" {
  prime = each(first, second)
  order = 1 << each(1..=10)
  expect prime.power(prime.root_of_unity(order, 1), order / 2) == prime.value - 1
}
