// The number-theoretic transform, which turns a cyclic convolution into a product at each index.
//
// It transforms 1,024 frames, for both ears at once, and once for each prime. A row is one vector:
// 16 frames, each with its left sample and then its right. Each of five passes combines the rows in
// fours. Two of them have to combine frames of the same row, so the rows are transposed for those.
import ./fourier
import ./passes
import ./primes { Factor, Least, Prime, Small }

pub const frames = primes.max_order
pub const lanes = 32
pub const rows = 2 * frames / lanes

pub type Row = [i16; lanes]
pub type Quad = [Row; 4]

// The frequencies are in a scrambled order.
pub type Spectrum { first: [[Small; lanes]; rows], second: [[Small; lanes]; rows] }

// The samples that an inverse transform leaves.
pub type Residues { first: [Row; rows], second: [Row; rows] }

// A product takes one spectrum of each kind. A divided one pays for the inverse transform's gain.
pub type Kind = plain | divided

// The three roots for each lane of a butterfly.
data Roots { values: [[Least; lanes]; 3], quotients: [Row; 3] }

// One prime's constants. Each list of passes has the roots for each of a pass's butterflies.
data Tables {
  prime: Prime,
  high_bits: Factor,
  plain: Factor,
  divided: Factor,
  quarter_turn: Factor,
  forward: List<List<Roots>>,
  inverse: List<List<Roots>>,
}

const first_tables = Tables.new(primes.first)
const second_tables = Tables.new(primes.second)

fn Tables.new(prime: Prime) -> Tables {
  proved require prime.is_used()

  Tables {
    prime,
    high_bits: prime.factor(1 << 14),
    plain: prime.factor(1),
    divided: prime.factor_for_product(prime.over_max_order()),
    quarter_turn: prime.factor(prime.root_of_unity(4, -1)),
    forward: [
      pass_roots(prime, 1, 1, (_, _) => 0),
      pass_roots(prime, 1, 4, (block, _) => bit_reversed(block)),
      pass_roots(prime, 1, 16, (block, _) => bit_reversed(block)),
      pass_roots(prime, 1, 16, (block, frame) => bit_reversed(4 * block + frame / 4)),
      pass_roots(prime, 1, 16, (block, frame) => bit_reversed(16 * block + frame)),
    ],
    inverse: [
      pass_roots(prime, -1, 1, (_, frame) => frame % 4 * 64),
      pass_roots(prime, -1, 1, (_, frame) => frame * 16),
      pass_roots(prime, -1, 4, (row, frame) => (16 * row + frame) * 4),
      pass_roots(prime, -1, 16, (row, frame) => 16 * row + frame),
    ],
  }
}

// `exponent` takes the number of a butterfly, and of a frame in its rows.
fn pass_roots(prime: Prime, sign: Int, count: Size, exponent: fn(Int, Int) -> Int) -> List<Roots> {
  proved require prime.is_used()

  List.filled_by(count, number => {
    var roots = Roots { values: [[0; lanes]; 3], quotients: [[0; lanes]; 3] }
    for lane in 0..lanes {
      power = exponent(number, lane / 2)
      for i, each_power in [2 * power, power, power + frames / 4] {
        factor = prime.factor(prime.root_of_unity(frames, sign * each_power))
        (roots.values[i][lane], roots.quotients[i][lane]) = (factor.value, factor.quotient)
      }
    }

    roots
  })
}

fn bit_reversed(block: Int) -> Int { u8(block).reverse_bits() }

pub fn Spectrum.silent() -> Spectrum {
  Spectrum { first: [[0; lanes]; rows], second: [[0; lanes]; rows] }
}

// Becomes the spectrum of these samples, which are in frames of two.
pub fn Spectrum.set(edit self, samples: [i32], kind: Kind) {
  require samples.size == 2 * frames

  forward(first_tables, samples, kind, edit @first)
  forward(second_tables, samples, kind, edit @second)
}

pub fn Residues.silent() -> Residues {
  Residues { first: [[0; lanes]; rows], second: [[0; lanes]; rows] }
}

// Becomes the cyclic convolution of the samples that these spectra came from.
pub fn Residues.convolve(edit self, plain: Spectrum, divided: Spectrum) {
  invert_product(first_tables, plain.first, divided.first, edit @first)
  invert_product(second_tables, plain.second, divided.second, edit @second)
}

// Adds the samples from `first_row` on, each of which has to be within `primes.max_magnitude`.
pub simd fn Residues.add_to(self, first_row: Size, edit sums: [i32]) {
  require first_row <= rows, sums.size == (rows - first_row) * lanes

  for row in first_row..rows {
    var samples = [i32(0); lanes]
    for k in 0..lanes { samples[k] = primes.combine(@first[row][k], @second[row][k]) }
    for k in 0..lanes { sums[(row - first_row) * lanes + k] += samples[k] }
  }
}

simd fn forward(tables: Tables, samples: [i32], kind: Kind, edit spectrum: [[Small; lanes]]) {
  require samples.size == rows * lanes, spectrum.size == rows

  prime = tables.prime
  var storage = [[i16(0); lanes]; rows]
  edit values = storage[..spectrum.size]
  for row in 0..values.size {
    for k in 0..lanes {
      values[row][k] = prime.residue(samples[row * lanes + k], tables.high_bits)
    }
  }

  pass(edit values, 16, (block, _, quad) => split(prime, quad, tables.forward[0][block]))
  pass(edit values, 4, (block, _, quad) => split(prime, quad, tables.forward[1][block]))
  pass(edit values, 1, (block, _, quad) => {
    transposed(split(prime, quad, tables.forward[2][block]), 4)
  })

  pass(edit values, 1, (block, _, quad) => {
    transposed(split(prime, quad, tables.forward[3][block]), 1)
  })

  pass(edit values, 1, (block, _, quad) => split(prime, quad, tables.forward[4][block]))

  scale = if kind == :plain { tables.plain } else { tables.divided }
  for row in 0..values.size {
    for k in 0..lanes { spectrum[row][k] = prime.times(values[row][k], scale) }
  }
}

// Each pass has a loop of its own, since a longer chain of steps leaves the multipliers idle.
simd fn invert_product(
  tables: Tables,
  x: [[Small; lanes]],
  y: [[Small; lanes]],
  edit values: [Row],
) {
  require x.size == rows, y.size == rows, values.size == rows

  // The first pass's roots are nearly all 1, and its inputs are small enough to add as they are.
  prime = tables.prime
  pass(edit values, 1, (block, _, _) => {
    var quad = [[i16(0); lanes]; 4]
    for k in 0..lanes {
      a = prime.multiply(x[4 * block][k], y[4 * block][k])
      b = prime.multiply(x[4 * block + 1][k], y[4 * block + 1][k])
      c = prime.multiply(x[4 * block + 2][k], y[4 * block + 2][k])
      d = prime.multiply(x[4 * block + 3][k], y[4 * block + 3][k])
      turned = prime.times(c - d, tables.quarter_turn)
      (quad[0][k], quad[2][k]) = (a + b + (c + d), a + b - (c + d))
      (quad[1][k], quad[3][k]) = (a - b + turned, a - b - turned)
    }

    transposed(quad, 1)
  })

  (second, third) = (tables.inverse[0][0], tables.inverse[1][0])
  pass(edit values, 1, (_, _, quad) => transposed(join(prime, quad, second), 4))
  pass(edit values, 1, (_, _, quad) => join(prime, quad, third))
  pass(edit values, 4, (_, row, quad) => join(prime, quad, tables.inverse[2][row]))
  pass(edit values, 16, (_, row, quad) => join(prime, quad, tables.inverse[3][row]))
}

// Replaces each four rows that are `stride` apart. `change` is told which block of 4 * stride rows
// they're in, and where in that block the first one is.
inline fn pass(edit values: [Row], stride: Size, change: fn(Size, Size, Quad) -> Quad) {
  require values.size == rows

  for number in 0..values.size / 4 {
    (block, row) = (number / stride, number % stride)
    at = 4 * stride * block + row
    quad = change(block, row, [
      values[at],
      values[at + stride],
      values[at + 2 * stride],
      values[at + 3 * stride],
    ])
    for i in 0..4 { values[at + i * stride] = quad[i] }
  }
}

// Two stages of butterflies, which join four transforms into one. Whatever the inputs, no sum
// overflows.
inline fn join(prime: Prime, quad: Quad, roots: Roots) -> Quad {
  var joined = [[i16(0); lanes]; 4]
  for k in 0..lanes {
    (a, b) = (prime.shrink(quad[0][k]), prime.times(quad[1][k], roots.at(0, k)))
    (c, d) = (prime.shrink(quad[2][k]), prime.times(quad[3][k], roots.at(0, k)))
    (even, odd) = (prime.times(c + d, roots.at(1, k)), prime.times(c - d, roots.at(2, k)))
    (joined[0][k], joined[2][k]) = (a + b + even, a + b - even)
    (joined[1][k], joined[3][k]) = (a - b + odd, a - b - odd)
  }

  joined
}

// The same two stages going forward, where the middle rows trade places.
inline fn split(prime: Prime, quad: Quad, roots: Roots) -> Quad {
  parts = join(prime, [quad[0], quad[2], quad[1], quad[3]], roots)
  [parts[0], parts[2], parts[1], parts[3]]
}

inline fn Roots.at(self, which: Size, lane: Size) -> Factor {
  Factor { value: @values[which][lane], quotient: @quotients[which][lane] }
}

// Transposes each square of four rows by four items, where an item is `width` frames.
inline fn transposed(quad: Quad, width: Size) -> Quad {
  (a, b) = traded(quad[0], quad[1], 2 * width)
  (c, d) = traded(quad[2], quad[3], 2 * width)
  (first, third) = traded(a, c, 4 * width)
  (second, fourth) = traded(b, d, 4 * width)
  [first, second, third, fourth]
}

// Trades the lanes of a whose numbers have this bit for the lanes of b whose numbers don't.
inline fn traded(a: Row, b: Row, bit: Size) -> (Row, Row) {
  var low = [i16(0); lanes], high = [i16(0); lanes]
  for k in 0..lanes {
    low[k] = if (k & bit) == 0 { a[k] } else { b[k ^ bit] }
  }

  for k in 0..lanes {
    high[k] = if (k & bit) == 0 { a[k ^ bit] } else { b[k] }
  }

  (low, high)
}
