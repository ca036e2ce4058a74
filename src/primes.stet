// Arithmetic modulo the two primes that the transforms work in.
//
// A number is carried as a residue for each prime, so the modulus is their product. A residue is
// any i16 with the right remainder, and nothing that works on one branches or divides. So a loop
// over these functions runs in 16-bit vector lanes, where a product takes only four instructions.

pub const radix = 1 << 16

// The product of `inverse` and `value` is 1, modulo the radix. The powers of `first_root` come
// back to 1 after `max_order` steps.
pub data Prime { value: PrimeValue, first_root: Int, inverse: i16 }
pub type PrimeValue = i16 where 12_289 <= it <= 13_313

// Both primes have roots of unity of this order.
pub const max_order = 1024

pub const first = Prime { value: 12_289, first_root: 10_302, inverse: -12_287 }
pub const second = Prime { value: 13_313, first_root: 10_076, inverse: -13_311 }

pub const modulus = Int(first.value) * Int(second.value)

// An integer can be recovered from its residues if it's no further from zero than this, which is a
// little under half the modulus.
pub const max_magnitude = 81_000_000

// A residue that's fresh from a multiplication, and so has room to be added to others.
pub type Small = i16 where -9985 <= it <= 9985

// A constant to multiply by, with the part of that work that can be done ahead.
pub data Factor { value: Least, quotient: i16 }
pub type Least = i16 where -6656 <= it <= 6656

pub spec fn Prime.is_used(self) -> Bool { self == first or self == second }

// Says that two numbers have the same remainder.
pub spec fn Prime.same(self, a: Int, b: Int) -> Bool { a.floor_mod(@value) == b.floor_mod(@value) }

// Says that `times` multiplies by n when it's given this factor.
pub spec fn Prime.is_factor(self, factor: Factor, n: Int) -> Bool {
  @same(factor.value, n * radix) and factor.quotient == factor.value *% @inverse
}

pub fn Prime.factor(self, n: Int) -> Factor {
  claim if @is_used() { @is_factor(result, n) }

  half = Int(@value) / 2
  value = Least((n * radix + half).floor_mod(@value) - half)
  Factor { value, quotient: value *% @inverse }
}

// Returns the factor that multiplies by n, and also cancels the division in `multiply`.
pub fn Prime.factor_for_product(self, n: Int) -> Factor { @factor(n * radix) }

// Multiplies by the number that the factor was made from.
pub inline fn Prime.times(self, a: i16, factor: Factor) -> Small {
  // This multiple of the prime has the same low half as the product, so only the high halves have
  // to be subtracted.
  high_half(a, factor.value) - high_half(a *% factor.quotient, @value)
}

// Montgomery's multiplication, which returns a * b / 2^16. Four of its results can be added up.
pub inline fn Prime.multiply(self, a: Small, b: Small) -> i16 {
  high_half(a, b) - high_half(a *% b *% @inverse, @value)
}

inline fn high_half(a: i16, b: i16) -> i16 { i16((i32(a) * i32(b)) >> 16) }

// Returns the same residue, but nearer to zero than the prime is.
pub inline fn Prime.shrink(self, a: i16) -> i16 { a - i16((i32(a) * 2 + 16_384) >> 15) * @value }

pub inline fn Prime.residue(self, n: i32, factor: Factor) -> i16 {
  claim if @is_used() and @is_factor(factor, 1 << 14) { @same(result, n) }

  proof times_is_exact(self, i16.wrap(n >> 14), factor, 1 << 14)
  i16(n & 0x3fff) + @times(i16(n >> 14), factor)
}

// This divides by the first prime, modulo the second.
const over_first = second.factor(13)

// Returns the integer that has these two residues, if one is within `max_magnitude` of zero.
pub inline fn combine(a: i16, b: i16) -> i32 {
  low = first.shrink(a)
  i32(low) + i32(second.times(second.shrink(b) - low, over_first)) * i32(first.value)
}

pub fn Prime.power(self, base: Int, exponent: Size) -> Int {
  proved require @is_used()
  claim @same(result, base.power(exponent))

  if exponent == 0 { return 1 }
  half = @power(base, exponent / 2)
  rest = if exponent % 2 == 1 { base } else { 1 }
  spec exact = base.power(exponent / 2)
  proof power_of_sum(base, exponent / 2, exponent / 2)
  prove base.power(exponent) == exact * exact * rest
  proof same_products(self, half * half, exact * exact, rest, rest)
  (half * half * rest).floor_mod(@value)
}

// Returns the number that undoes multiplying by `max_order`.
pub fn Prime.over_max_order(self) -> Int { (1 - Int(@value)) / max_order }

// A power of the root of unity whose order is `max_order`.
pub spec fn Prime.root(self, exponent: Int) -> Int {
  opaque
  @first_root.power(exponent.floor_mod(max_order))
}

// Returns a power of a number whose powers first come back to 1 after `order` steps.
pub fn Prime.root_of_unity(self, order: Size, exponent: Int) -> Int {
  require order > 0 and max_order % order == 0
  proved require @is_used()
  claim if order == max_order { @same(result, @root(exponent)) }

  @power(@first_root, max_order / order * exponent.floor_mod(order))
}

// A number within the bound comes back unchanged from any of its residues.
pub proof fn round_trip(n: Int, a: i16, b: i16) {
  require n.abs() <= max_magnitude, (n - a) % first.value == 0, (n - b) % second.value == 0
  claim combine(a, b) == n
  claim 2 * n.abs() < modulus
}

// The arithmetic agrees with plain integers, modulo either prime.
pub proof fn arithmetic_is_exact(prime: Prime, a: i16, x: Small, y: Small, factor: Factor) {
  require prime == first or prime == second, factor.quotient == factor.value *% prime.inverse
  claim (prime.shrink(a) - a) % prime.value == 0
  claim (prime.multiply(x, y) * radix - x * y) % prime.value == 0
  claim (prime.times(a, factor) * radix - a * factor.value) % prime.value == 0

  low_halves_agree(prime, x, y)
  low_halves_agree(prime, a, factor.value)
}

pub proof fn times_is_exact(prime: Prime, a: i16, factor: Factor, n: Int) {
  claim if prime.is_used() and prime.is_factor(factor, n) {
    prime.same(prime.times(a, factor), a * n)
  }

  if prime.is_used() and prime.is_factor(factor, n) {
    arithmetic_is_exact(prime, a, 0, 0, factor)
    radix_cancels(prime, prime.times(a, factor), a * n)
  }
}

pub proof fn roots_multiply(prime: Prime, a: Int, b: Int) {
  require prime.is_used()
  claim prime.same(prime.root(a) * prime.root(b), prime.root(a + b))

  spec w = prime.first_root
  power_of_sum(w, a.floor_mod(max_order), b.floor_mod(max_order))
  if a.floor_mod(max_order) + b.floor_mod(max_order) >= max_order {
    half_turn(prime)
    power_of_sum(w, max_order / 2, max_order / 2)
    power_of_sum(w, (a + b).floor_mod(max_order), max_order)
    same_products(prime, prime.root(a + b), prime.root(a + b), w.power(max_order), 1)
  }
}

pub proof fn half_turn_negates(prime: Prime, k: Int) {
  require prime.is_used()
  claim prime.same(prime.root(k + max_order / 2), -prime.root(k))

  half_turn(prime)
  roots_multiply(prime, k, max_order / 2)
}

// The build works these out, and the proof reads them.
const first_half_turn = first.power(first.first_root, max_order / 2)
const second_half_turn = second.power(second.first_root, max_order / 2)

proof fn half_turn(prime: Prime) {
  require prime.is_used()
  claim prime.same(prime.first_root.power(max_order / 2), -1)

  prove first_half_turn == first.value - 1 and second_half_turn == second.value - 1

  // The claim on `power` ties each constant to the exact power.
  prove first_half_turn == first.power(first.first_root, max_order / 2)
  prove second_half_turn == second.power(second.first_root, max_order / 2)
}

pub proof fn same_sums(prime: Prime, a: Int, b: Int, c: Int, d: Int) {
  require prime.is_used(), prime.same(a, b), prime.same(c, d)
  claim prime.same(a + c, b + d) and prime.same(a - c, b - d)
}

pub proof fn same_products(prime: Prime, a: Int, b: Int, c: Int, d: Int) {
  require prime.is_used(), prime.same(a, b), prime.same(c, d)
  claim prime.same(a * c, b * d)
}

pub proof fn radix_cancels(prime: Prime, a: Int, b: Int) {
  require prime.is_used(), prime.same(a * radix, b * radix)
  claim prime.same(a, b)
}

proof fn low_halves_agree(prime: Prime, a: i16, b: i16) {
  require prime == first or prime == second
  claim a *% (b *% prime.inverse) == a *% b *% prime.inverse by bits
  claim (high_half(a, b) - high_half(a *% b *% prime.inverse, prime.value)) * radix
    == a * b - (a *% b *% prime.inverse) * prime.value
}
