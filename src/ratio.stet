// Scales many numbers by one fraction, exactly as a division would, but in vector lanes.

const lanes = 16

pub data Ratio { numerator: Term, divisor: Int } where divisor > 0
pub type Term = Int where 0 <= it < 1 << 31

// Rounds toward zero.
pub fn Ratio.of(self, n: i32) -> Int { Int(n) * @numerator / @divisor }

pub simd fn Ratio.scale(self, edit numbers: [i32]) {
  tested claim numbers.size == old numbers.size
  tested claim every i, n in old numbers { numbers[i] == n * @numerator / @divisor }

  var at: Size = 0
  if @numerator < @divisor < 1 << 31 {
    (numerator, divisor) = (u32(@numerator), u32(@divisor))
    reciprocal = u32((@numerator << 32) / @divisor)
    while at + lanes <= numbers.size {
      var row = [i32(0); lanes]
      for k in 0..lanes {
        row[k] = scaled(numbers[at + k], numerator, divisor, reciprocal)
      }

      for k in 0..lanes { numbers[at + k] = row[k] }
      at += lanes
    }
  }

  for edit n in numbers[at..] { n = i32(@of(n)) }
}

inline fn scaled(n: i32, numerator: u32, divisor: u32, reciprocal: u32) -> i32 {
  // The estimate is right or one too small. So its remainder is less than twice the divisor, and
  // can be found from the low halves of the products.
  estimate = u32((u64(n.abs()) * u64(reciprocal)) >> 32)
  remainder = n.abs() *% numerator -% estimate *% divisor
  quotient = i32(if remainder >= divisor { estimate + 1 } else { estimate })
  if n < 0 { -quotient } else { quotient }
}
