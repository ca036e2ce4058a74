// Scales many numbers by one fraction, exactly as a division would, but in vector lanes.

const lanes = 16

pub data Ratio { numerator: Term, divisor: Int } where divisor > 0
pub type Term = Int where 0 <= it < 1 << 31

// Rounds toward zero.
pub fn Ratio.of(self, n: i32) -> Int { Int(n) * @numerator / @divisor }

pub simd fn Ratio.scale(self, edit numbers: [i32]) {
  claim numbers.size == old numbers.size
  claim every i, n in old numbers { numbers[i] == n * @numerator / @divisor }

  var at: Size = 0
  if @numerator < @divisor < 1 << 31 {
    (numerator, divisor) = (u32(@numerator), u32(@divisor))
    reciprocal = u32((@numerator << 32) / @divisor)
    while at + lanes <= numbers.size {
      invariant every i, n in old numbers {
        numbers[i] == if i < at { n * @numerator / @divisor } else { n }
      }

      var row = [i32(0); lanes]
      for k in 0..lanes {
        row[k] = scaled(numbers[at + k], numerator, divisor, reciprocal)
      }

      for k in 0..lanes { numbers[at + k] = row[k] }
      at += lanes
    }
  }

  for rest in at..numbers.size { numbers[rest] = i32(@of(numbers[rest])) }
}

inline fn scaled(n: i32, numerator: u32, divisor: u32, reciprocal: u32) -> i32 {
  proved require numerator < divisor < 1 << 31, reciprocal == (numerator << 32) / divisor
  claim result == n * numerator / divisor

  // The estimate is right or one too small. So its remainder is less than twice the divisor, and
  // can be found from the low halves of the products.
  estimate = u32((u64(n.abs()) * u64(reciprocal)) >> 32)
  remainder = n.abs() *% numerator -% estimate *% divisor
  proof estimate_is_close(n.abs(), numerator, divisor, reciprocal, estimate)
  quotient = i32(if remainder >= divisor { estimate + 1 } else { estimate })
  if n < 0 { -quotient } else { quotient }
}

proof fn estimate_is_close(n: Int, numerator: Int, divisor: Int, reciprocal: Int, estimate: Int) {
  require 0 <= n <= 1 << 32, divisor > 0
  require 0 <= (numerator << 32) - reciprocal * divisor < divisor
  require 0 <= n * reciprocal - (estimate << 32) < 1 << 32
  claim 0 <= n * numerator - estimate * divisor < 2 * divisor

  spec lost = (numerator << 32) - reciprocal * divisor
  prove 0 <= n * lost <= divisor << 32
}
