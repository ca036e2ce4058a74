// The mathematics of a transform of 1,024 numbers, modulo a prime. None of it runs.
//
// A list stands for a polynomial, and its transform is that polynomial's value at each root of
// unity. This shows how to put such a value together from shorter ones, and that a product of two
// transforms turns back into a cyclic convolution.
import ./primes { Prime, same_products }

const size = primes.max_order

// The value at z of the polynomial with `count` coefficients, which are `step` apart in xs.
pub spec fn value_at(xs: [Int], from: Int, step: Int, count: Int, z: Int) -> Int {
  opaque
  if count <= 0 { return 0 }
  (xs.get(from) else 0) + z * value_at(xs, from + step, step, count - 1, z)
}

// Item k of the transform. With -k, it's the inverse transform, times the size.
pub spec fn transformed(prime: Prime, xs: [Int], k: Int) -> Int {
  value_at(xs, 0, 1, size, prime.root(k))
}

// Item n of the cyclic convolution, counting b's items from `from` on.
pub spec fn cyclic(a: [Int], b: [Int], n: Int, from: Int) -> Int {
  decreases max(size - from, 0)

  if from >= size { return 0 }
  (b.get(from) else 0) * (a.get((n - from).floor_mod(size)) else 0) + cyclic(a, b, n, from + 1)
}

// The value of a + bz + cz^2 + dz^3, where z is root k.
pub spec fn butterfly(prime: Prime, a: Int, b: Int, c: Int, d: Int, k: Int) -> Int {
  opaque
  a + c * prime.root(2 * k) + (b + d * prime.root(2 * k)) * prime.root(k)
}

pub proof fn same_terms(prime: Prime, a: Int, a2: Int, b: Int, b2: Int, c: Int, c2: Int) {
  require prime.is_used(), prime.same(a, a2), prime.same(b, b2), prime.same(c, c2)
  claim prime.same(a + b * c, a2 + b2 * c2)
}

proof fn same_values(prime: Prime, xs: [Int], from: Int, step: Int, count: Int, y: Int, z: Int) {
  require prime.is_used(), prime.same(y, z)
  claim prime.same(value_at(xs, from, step, count, y), value_at(xs, from, step, count, z))

  if count > 0 { same_values(prime, xs, from + step, step, count - 1, y, z) }
}

proof fn evens_and_odds(xs: [Int], from: Int, step: Int, count: Int, z: Int) {
  claim value_at(xs, from, step, 2 * count, z)
    == value_at(xs, from, 2 * step, count, z * z)
      + value_at(xs, from + step, 2 * step, count, z * z) * z

  if count > 0 { evens_and_odds(xs, from + 2 * step, step, count - 1, z) }
}

proof fn halves(prime: Prime, xs: [Int], from: Int, step: Int, count: Int, k: Int) {
  require prime.is_used()

  spec even = value_at(xs, from, 2 * step, count, prime.root(2 * k))
  spec odd = value_at(xs, from + step, 2 * step, count, prime.root(2 * k))
  claim prime.same(value_at(xs, from, step, 2 * count, prime.root(k)), even + odd * prime.root(k))

  spec z = prime.root(k)
  evens_and_odds(xs, from, step, count, z)
  primes.roots_multiply(prime, k, k)
  same_values(prime, xs, from, 2 * step, count, z * z, prime.root(2 * k))
  same_values(prime, xs, from + step, 2 * step, count, z * z, prime.root(2 * k))
}

// A butterfly puts a polynomial's value together from those of every fourth coefficient.
pub proof fn quarters(
  prime: Prime,
  xs: [Int],
  from: Int,
  step: Int,
  count: Int,
  k: Int,
  parts: [Int],
) {
  require prime.is_used(), parts.size == 4
  require every i in 0..4 {
    prime.same(parts[i], value_at(xs, from + i * step, 4 * step, count, prime.root(4 * k)))
  }

  claim prime.same(
    butterfly(prime, parts[0], parts[1], parts[2], parts[3], k),
    value_at(xs, from, step, 4 * count, prime.root(k)),
  )

  spec square = prime.root(2 * k)
  prove every i in 0..2 {
    prime.same(
      parts[i] + parts[i + 2] * square,
      value_at(xs, from + i * step, 2 * step, 2 * count, square),
    )
  } by {
    halves(prime, xs, from + i * step, 2 * step, count, 2 * k)
    same_terms(
      prime,
      parts[i],
      value_at(xs, from + i * step, 4 * step, count, prime.root(4 * k)),
      parts[i + 2],
      value_at(xs, from + (i + 2) * step, 4 * step, count, prime.root(4 * k)),
      square,
      square,
    )
  }

  halves(prime, xs, from, step, 2 * count, k)
  same_terms(
    prime,
    parts[0] + parts[2] * square,
    value_at(xs, from, 2 * step, 2 * count, square),
    parts[1] + parts[3] * square,
    value_at(xs, from + step, 2 * step, 2 * count, square),
    prime.root(k),
    prime.root(k),
  )
}

// Multiplies a transform by that of b's items from `from` on.
spec fn times(prime: Prime, spectrum: [Int], b: [Int], from: Int) -> [Int] {
  range_list(0, size)
    .map(k => (spectrum.get(k) else 0) * value_at(b, from, 1, size - from, prime.root(k)))
}

// The product of two transforms, divided by the size.
pub spec fn product(prime: Prime, a: [Int], b: [Int]) -> [Int] {
  opaque

  claim result.size == size
  claim every k in 0..size {
    result[k] == prime.over_max_order() * transformed(prime, a, k) * transformed(prime, b, k)
  }

  times(prime, times(prime, flat(prime), a, 0), b, 0)
}

// An impulse's transform, divided by the size.
spec fn flat(prime: Prime) -> [Int] { range_list(0, size).map(_ => prime.over_max_order()) }

// The convolution theorem.
pub proof fn product_inverts(prime: Prime, a: [Int], b: [Int], n: Int) {
  require prime.is_used(), a.size == size
  claim prime.same(transformed(prime, product(prime, a, b), -n), cyclic(a, b, n, 0))

  spec impulse = range_list(0, size).map(m => Int(m == 0))
  prove every m in 0..size { prime.same(transformed(prime, flat(prime), -m), impulse[m]) } by {
    flat_inverts(prime, m)
  }

  spec spectrum = times(prime, flat(prime), a, 0)
  prove every m in 0..size { prime.same(transformed(prime, spectrum, -m), a[m]) } by {
    times_convolves(prime, flat(prime), impulse, a, m, 0)
    impulse_changes_nothing(impulse, a, m, 0)
  }

  times_convolves(prime, spectrum, a, b, n, 0)
}

proof fn impulse_changes_nothing(impulse: [Int], a: [Int], n: Int, from: Int) {
  require impulse.size == size, a.size == size, 0 <= n < size, 0 <= from <= size
  require every m in 0..size { impulse[m] == Int(m == 0) }
  claim cyclic(impulse, a, n, from) == if from <= n { a[n] } else { 0 }
  decreases size - from

  if from < size { impulse_changes_nothing(impulse, a, n, from + 1) }
}

proof fn times_convolves(prime: Prime, spectrum: [Int], a: [Int], b: [Int], n: Int, from: Int) {
  require prime.is_used(), a.size == size, spectrum.size == size, 0 <= from <= size
  require every m in 0..size { prime.same(transformed(prime, spectrum, -m), a[m]) }
  claim prime.same(
    transformed(prime, times(prime, spectrum, b, from), from - n),
    cyclic(a, b, n, from),
  )
  decreases size - from

  spec whole = times(prime, spectrum, b, from)
  spec z = prime.root(from - n)
  if from == size {
    constant_value(whole, 0, 0, z)
  } else {
    spec rest = times(prime, spectrum, b, from + 1)
    spec first = b.get(from) else 0
    spec m = (n - from).floor_mod(size)
    times_convolves(prime, spectrum, a, b, n, from + 1)
    prove every k in 0..size {
      whole[k] == first * spectrum[k] + prime.root(1).power(k) * rest[k]
    }

    twisted_sum(whole, first, spectrum, prime.root(1), rest, z, 0)
    primes.roots_multiply(prime, from - n, 1)
    same_values(prime, rest, 0, 1, size, z * prime.root(1), prime.root(from + 1 - n))
    prove z == prime.root(-m)
    same_terms(
      prime,
      value_at(rest, 0, 1, size, z * prime.root(1)),
      cyclic(a, b, n, from + 1),
      first,
      first,
      transformed(prime, spectrum, -m),
      a[m],
    )
  }
}

// Multiplying each coefficient by its power of w is the same as multiplying z by w.
proof fn twisted_sum(sums: [Int], factor: Int, xs: [Int], w: Int, ys: [Int], z: Int, from: Int) {
  require sums.size == size, xs.size == size, ys.size == size, 0 <= from <= size
  require every k in 0..size { sums[k] == factor * xs[k] + w.power(k) * ys[k] }
  claim value_at(sums, from, 1, size - from, z)
    == factor * value_at(xs, from, 1, size - from, z)
      + w.power(from) * value_at(ys, from, 1, size - from, z * w)
  decreases size - from

  if from < size { twisted_sum(sums, factor, xs, w, ys, z, from + 1) }
}

// 1 + z + z^2 and so on.
spec fn series(z: Int, count: Int) -> Int {
  if count <= 0 { 0 } else { 1 + z * series(z, count - 1) }
}

proof fn constant_value(xs: [Int], x: Int, from: Int, z: Int) {
  require xs.size == size, 0 <= from <= size, every k in 0..size { xs[k] == x }
  claim value_at(xs, from, 1, size - from, z) == x * series(z, size - from)
  decreases size - from

  if from < size { constant_value(xs, x, from + 1, z) }
}

proof fn flat_inverts(prime: Prime, n: Int) {
  require prime.is_used(), 0 <= n < size
  claim prime.same(transformed(prime, flat(prime), -n), Int(n == 0))

  spec scale = prime.over_max_order()
  constant_value(flat(prime), scale, 0, prime.root(-n))
  if n == 0 { prove prime.root(-n) == 1 } else { roots_cancel(prime, -n, 10) }
}

proof fn series_in_pairs(z: Int, count: Int) {
  claim series(z, 2 * count) == (1 + z) * series(z * z, count)

  if count > 0 { series_in_pairs(z, count - 1) }
}

proof fn same_series(prime: Prime, y: Int, z: Int, count: Int) {
  require prime.is_used(), prime.same(y, z)
  claim prime.same(series(y, count), series(z, count))

  if count > 0 { same_series(prime, y, z, count - 1) }
}

// The powers of any root but 1 add up to nothing, since squaring it leads to -1 in the end.
proof fn roots_cancel(prime: Prime, k: Int, bits: Int) {
  require prime.is_used(),
    0 <= bits <= 10,
    k.floor_mod(size) != 0,
    (k * (1 << bits)).floor_mod(size) == 0
  claim prime.same(series(prime.root(k), 1 << bits), 0)
  decreases bits

  spec z = prime.root(k)
  spec half = 1 << (bits - 1)
  series_in_pairs(z, half)
  if k.floor_mod(size) == size / 2 {
    primes.half_turn_negates(prime, 0)
    primes.same_sums(prime, 1, 1, z, -1)
  } else {
    roots_cancel(prime, 2 * k, bits - 1)
    primes.roots_multiply(prime, k, k)
    same_series(prime, z * z, prime.root(2 * k), half)
  }
}
