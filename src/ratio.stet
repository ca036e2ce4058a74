// Scales many numbers by one fraction, exactly as a division would, but in vector lanes.

pub data Ratio { numerator: Term, divisor: Int } where divisor > 0
pub type Term = Int where 0 <= it < 1 << 31

// Rounds toward zero.
pub fn Ratio.of(self, n: i32) -> Int { Int(n) * @numerator / @divisor }

pub simd fn Ratio.scale(self, edit numbers: [i32]) {
  tested claim numbers.size == old numbers.size
  tested claim every i, n in old numbers { numbers[i] == n * @numerator / @divisor }

  if not (@numerator < @divisor < 1 << 31) {
    for edit n in numbers { n = i32(@of(n)) }
    return
  }

  (numerator, divisor) = (u32(@numerator), u32(@divisor))
  reciprocal = u32((@numerator << 32) / @divisor)
  for edit n in numbers {
    // The estimate is right or one too small. So its remainder is less than twice the divisor, and
    // can be found from the low halves of the products.
    estimate = u32((u64(n.abs()) * u64(reciprocal)) >> 32)
    remainder = n.abs() *% numerator -% estimate *% divisor
    quotient = i32(if remainder >= divisor { estimate + 1 } else { estimate })
    n = if n < 0 { -quotient } else { quotient }
  }
}
