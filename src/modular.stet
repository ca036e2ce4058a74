// Arithmetic modulo the prime that the transforms work in.
//
// Nothing here branches or divides, so a loop over these functions runs in 32-bit vector lanes.

// This is 15 * 2^27 + 1. It has roots of unity for every size up to 2^27, and the sum of two
// residues still fits in a u32.
pub const modulus = 2_013_265_921

// An integer can be recovered from its residue if it's no further from zero than this.
pub const max_magnitude = (modulus - 1) / 2

const generator = 31
const radix = 1 << 32
const modulus_inverse: u32 = 2_281_701_377  // Its product with the modulus is 1, modulo the radix.

pub type Residue = u32 where it < modulus
pub type Signed = i32 where -max_magnitude <= it <= max_magnitude

pub inline fn from_signed(n: Signed) -> Residue {
  claim result == Int(n).floor_mod(modulus)

  u32(if n < 0 { n + modulus } else { n })
}

pub inline fn to_signed(a: Residue) -> Signed {
  claim Int(result).floor_mod(modulus) == a

  if a > max_magnitude { i32(a) - modulus } else { i32(a) }
}

pub inline fn add(a: Residue, b: Residue) -> Residue {
  claim result == (a + b) % modulus

  // If the sum is already in range, the subtraction wraps to something larger.
  min(a + b, (a + b) -% modulus)
}

pub inline fn subtract(a: Residue, b: Residue) -> Residue {
  claim result == (Int(a) - b).floor_mod(modulus)

  min(a -% b, a -% b +% modulus)
}

// Montgomery's multiplication, which returns a * b / 2^32. That's the plain product if either side
// came from `to_factor`.
pub inline fn multiply(a: Residue, b: Residue) -> Residue {
  claim (Int(result) * radix - Int(a) * b).floor_mod(modulus) == 0

  // This multiple of the modulus has the same low half as the product, so only the high halves
  // have to be subtracted.
  multiple = a *% b *% modulus_inverse
  subtract(high_half(a, b), high_half(multiple, modulus))
}

inline fn high_half(a: u32, b: u32) -> u32 { u32((u64(a) * u64(b)) >> 32) }

// Returns a * 2^32, which cancels the division in `multiply`.
pub fn to_factor(a: Residue) -> Residue { u32(Int(a) * radix % modulus) }

pub fn power(base: Residue, exponent: Size) -> Residue {
  var product: Residue = 1
  for bit in reverse 0..exponent.bit_width() {
    product = multiply(product, to_factor(product))
    if ((exponent >> bit) & 1) == 1 { product = multiply(product, to_factor(base)) }
  }

  product
}

pub fn inverse(a: Residue) -> Residue {
  require a != 0

  power(a, modulus - 2)
}

// Returns a number whose powers first come back to 1 after `order` steps.
pub fn root_of_unity(order: Size) -> Residue {
  require order > 0 and (modulus - 1) % order == 0

  power(generator, (modulus - 1) / order)
}

// A sum that's within the bound comes back unchanged from its residue.
pub proof fn signed_round_trip(n: Signed) { claim to_signed(from_signed(n)) == n }
