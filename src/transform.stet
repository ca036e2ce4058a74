// The number-theoretic transform, which turns a cyclic convolution into a product at each index.
//
// It transforms 1,024 frames, for both ears at once, and once for each prime. A row is one vector:
// 16 frames, each with its left sample and then its right. Each of five passes combines the rows in
// fours. Two of them have to combine frames of the same row, so the rows are transposed for those.
part proofs/transform

import ./fourier
import ./passes { Pass, is_butterfly, is_pass, moved, quad_of }
import ./primes { Factor, Least, Prime, Small }

pub const frames = primes.max_order
pub const lanes = 32
pub const rows = 2 * frames / lanes

pub type Row = [i16; lanes]
pub type Quad = [Row; 4]

// The frequencies are in a scrambled order.
pub type Spectrum {
  first: [[Small; lanes]; rows],
  second: [[Small; lanes]; rows],
  pub readonly samples: ProofOnly<List<i32>> = proof_only([]),
}

// The samples that an inverse transform leaves.
pub type Residues { first: [Row; rows], second: [Row; rows] }

// A product takes one spectrum of each kind. A divided one pays for the inverse transform's gain.
pub type Kind = plain | divided

// The three roots for each lane of a butterfly.
data Roots { values: [[Least; lanes]; 3], quotients: [Row; 3] }

// One prime's constants. Each list of passes has the roots for each of a pass's butterflies.
type Tables {
  prime: Prime,
  high_bits: Factor,
  plain: Factor,
  divided: Factor,
  quarter_turn: Factor,
  forward: List<List<Roots>>,
  inverse: List<List<Roots>>,
}
  claim @prime.is_used() and @forward.size == 5 and @inverse.size == 4
  claim @prime.is_factor(@high_bits, 1 << 14) and @prime.is_factor(@quarter_turn, @prime.root(-256))
  claim @prime.is_factor(@plain, 1)
    and @prime.is_factor(@divided, @prime.over_max_order() * primes.radix)
  claim has_roots(@forward[0], @prime, 0, 1, 16) and has_roots(@forward[1], @prime, 1, 4, 4)
  claim every step in 2..5 { has_roots(@forward[step], @prime, step, 16, 1) }
  claim has_roots(@inverse[0], @prime, 6, 1, 1) and has_roots(@inverse[1], @prime, 7, 1, 1)
  claim has_roots(@inverse[2], @prime, 8, 4, 1) and has_roots(@inverse[3], @prime, 9, 16, 1)

const first_tables = Tables.new(primes.first)
const second_tables = Tables.new(primes.second)

fn Tables.new(prime: Prime) -> Tables {
  proved require prime.is_used()

  Tables {
    prime,
    high_bits: prime.factor(1 << 14),
    plain: prime.factor(1),
    divided: prime.factor_for_product(prime.over_max_order()),
    quarter_turn: prime.factor(prime.root_of_unity(frames, -frames / 4)),
    forward: [
      pass_roots(prime, 1, 1, (_, _) => 0),
      pass_roots(prime, 1, 4, (block, _) => bit_reversed(block)),
      pass_roots(prime, 1, 16, (block, _) => bit_reversed(block)),
      pass_roots(prime, 1, 16, (block, frame) => bit_reversed(4 * block + frame / 4)),
      pass_roots(prime, 1, 16, (block, frame) => bit_reversed(16 * block + frame)),
    ],
    inverse: [
      pass_roots(prime, -1, 1, (_, frame) => frame % 4 * 64),
      pass_roots(prime, -1, 1, (_, frame) => frame * 16),
      pass_roots(prime, -1, 4, (row, frame) => (16 * row + frame) * 4),
      pass_roots(prime, -1, 16, (row, frame) => 16 * row + frame),
    ],
  }
}

// `exponent` takes the number of a butterfly, and of a frame in its rows.
fn pass_roots(prime: Prime, sign: Int, count: Size, exponent: fn(Int, Int) -> Int) -> List<Roots> {
  proved require prime.is_used()
  claim result.size == count
  claim every number, roots in result {
    every lane in 0..lanes { roots.are(prime, lane, sign, exponent(number, lane / 2)) }
  }

  var list = List<Roots>()
  for number in 0..count {
    var roots = Roots { values: [[0; lanes]; 3], quotients: [[0; lanes]; 3] }
    for lane in 0..lanes {
      invariant every done in 0..lane { roots.are(prime, done, sign, exponent(number, done / 2)) }

      roots.set(prime, lane, sign, exponent(number, lane / 2))
    }

    list.push(roots)
  }

  list
}

fn Roots.set(edit self, prime: Prime, lane: Size, sign: Int, power: Int) {
  proved require prime.is_used()
  claim @are(prime, lane, sign, power)
  claim every other in 0..lanes {
    every i in 0..3 { other == lane or @at(i, other) == (old self).at(i, other) }
  }

  for i, each_power in [2 * power, power, power + frames / 4] {
    root = prime.root_of_unity(frames, sign * each_power)
    proof primes.same_products(
      prime,
      root,
      prime.root(sign * each_power),
      primes.radix,
      primes.radix,
    )
    factor = prime.factor(root)
    (@values[i][lane], @quotients[i][lane]) = (factor.value, factor.quotient)
  }
}

fn bit_reversed(block: Int) -> Int {
  claim result == passes.reversed(block)

  u8(block).reverse_bits()
}

pub fn Spectrum.silent() -> Spectrum {
  Spectrum { first: [[0; lanes]; rows], second: [[0; lanes]; rows] }
}

// Says that this is the spectrum of its samples.
pub spec fn Spectrum.is_ready(self, kind: Kind) -> Bool {
  opaque
  is_spectrum(primes.first, @samples, kind, @first)
    and is_spectrum(primes.second, @samples, kind, @second)
}

// Becomes the spectrum of these samples, which are in frames of two.
pub fn Spectrum.set(edit self, samples: [i32], kind: Kind) {
  require samples.size == 2 * frames
  claim @samples == samples and @is_ready(kind)

  @samples = proof_only(samples)
  forward(first_tables, samples, kind, edit @first)
  forward(second_tables, samples, kind, edit @second)
}

pub fn Residues.silent() -> Residues {
  Residues { first: [[0; lanes]; rows], second: [[0; lanes]; rows] }
}

pub spec fn channel(samples: [i32], side: Int) -> [Int] {
  range_list(0, frames).map(frame => Int(samples.get(2 * frame + side) else 0))
}

// The cyclic convolution of a and b in one ear and frame, in unlimited integers.
pub spec fn cyclic_sum(a: [i32], b: [i32], slot: Int) -> Int {
  opaque
  fourier.cyclic(channel(a, slot % 2), channel(b, slot % 2), slot / 2, 0)
}

pub spec fn Residues.sample(self, slot: Int) -> Int {
  opaque
  if not (0 <= slot < 2 * frames) { return 0 }
  primes.combine(@first[slot / lanes][slot % lanes], @second[slot / lanes][slot % lanes])
}

// Becomes the cyclic convolution of the samples that these spectra came from.
pub fn Residues.convolve(edit self, plain: Spectrum, divided: Spectrum) {
  // Every sum that doesn't wrap around the modulus is exact.
  claim every slot in 0..2 * frames {
    if plain.is_ready(:plain)
        and divided.is_ready(:divided)
        and cyclic_sum(plain.samples, divided.samples, slot).abs() <= primes.max_magnitude {
      @sample(slot) == cyclic_sum(plain.samples, divided.samples, slot)
    }
  } by {
    primes.round_trip(
      cyclic_sum(plain.samples, divided.samples, slot),
      @first[slot / lanes][slot % lanes],
      @second[slot / lanes][slot % lanes],
    )
  }

  invert_product(
    first_tables,
    plain.first,
    divided.first,
    edit @first,
    plain.samples,
    divided.samples,
  )
  invert_product(
    second_tables,
    plain.second,
    divided.second,
    edit @second,
    plain.samples,
    divided.samples,
  )
}

// Adds the samples from `first_row` on, each of which has to be within `primes.max_magnitude`.
pub simd fn Residues.add_to(self, first_row: Size, edit sums: [i32]) {
  require first_row <= rows, sums.size == (rows - first_row) * lanes
  claim every i, sum in sums { sum == (old sums)[i] + @sample(first_row * lanes + i) }

  for row in first_row..rows {
    var samples = [i32(0); lanes]
    for k in 0..lanes { samples[k] = primes.combine(@first[row][k], @second[row][k]) }
    for k in 0..lanes { sums[(row - first_row) * lanes + k] += samples[k] }
  }
}

simd fn forward(tables: Tables, samples: [i32], kind: Kind, edit spectrum: [[Small; lanes]]) {
  require samples.size == rows * lanes, spectrum.size == rows
  claim is_spectrum(tables.prime, samples, kind, spectrum)

  prime = tables.prime
  var storage = [[i16(0); lanes]; rows]
  edit values = storage[..spectrum.size]
  for row in 0..values.size {
    invariant every done in 0..row {
      every k in 0..lanes { prime.same(values[done][k], samples[done * lanes + k]) }
    }

    for k in 0..lanes {
      invariant every done in 0..k { prime.same(values[row][done], samples[row * lanes + done]) }

      values[row][k] = prime.residue(samples[row * lanes + k], tables.high_bits)
    }
  }

  spec start = values
  pass(edit values, 16, (block, _, quad) => split(prime, quad, tables.forward[0][block]))
  spec after_0 = values
  prove is_pass(prime, 0, start, after_0)

  pass(edit values, 4, (block, _, quad) => split(prime, quad, tables.forward[1][block]))
  spec after_1 = values
  prove is_pass(prime, 1, after_0, after_1)

  pass(edit values, 1, (block, _, quad) => {
    transposed(split(prime, quad, tables.forward[2][block]), 4)
  })

  spec after_2 = values
  prove is_pass(prime, 2, after_1, after_2)

  pass(edit values, 1, (block, _, quad) => {
    transposed(split(prime, quad, tables.forward[3][block]), 1)
  })

  spec after_3 = values
  prove is_pass(prime, 3, after_2, after_3)

  pass(edit values, 1, (block, _, quad) => split(prime, quad, tables.forward[4][block]))
  prove is_pass(prime, 4, after_3, values)

  scale = if kind == :plain { tables.plain } else { tables.divided }
  for row in 0..values.size {
    for k in 0..lanes { spectrum[row][k] = prime.times(values[row][k], scale) }
  }

  proof passes_make_spectrum(
    prime,
    samples,
    [start, after_0, after_1, after_2, after_3, values],
    kind,
    scale,
    spectrum,
  )
}

// Each pass has a loop of its own, since a longer chain of steps leaves the multipliers idle.
simd fn invert_product(
  tables: Tables,
  x: [[Small; lanes]],
  y: [[Small; lanes]],
  edit values: [Row],
  x_samples: ProofOnly<List<i32>>,
  y_samples: ProofOnly<List<i32>>,
) {
  require x.size == rows, y.size == rows, values.size == rows
  claim if is_spectrum(tables.prime, x_samples, :plain, x)
      and is_spectrum(tables.prime, y_samples, :divided, y) {
    is_cyclic(tables.prime, x_samples, y_samples, values)
  }

  prime = tables.prime
  spec start = products(prime, x, y)
  pass(edit values, 1, (block, _, _) => transposed(join_products(tables, x, y, block), 1))
  spec after_5 = values
  prove is_pass(prime, 5, start, after_5)

  (second, third) = (tables.inverse[0][0], tables.inverse[1][0])
  pass(edit values, 1, (_, _, quad) => transposed(join(prime, quad, second), 4))
  spec after_6 = values
  prove is_pass(prime, 6, after_5, after_6)

  pass(edit values, 1, (_, _, quad) => join(prime, quad, third))
  spec after_7 = values
  prove is_pass(prime, 7, after_6, after_7)

  pass(edit values, 4, (_, row, quad) => join(prime, quad, tables.inverse[2][row]))
  spec after_8 = values
  prove is_pass(prime, 8, after_7, after_8)

  pass(edit values, 16, (_, row, quad) => join(prime, quad, tables.inverse[3][row]))
  prove is_pass(prime, 9, after_8, values)
  proof passes_convolve(prime, x_samples, y_samples, x, y, [
    start,
    after_5,
    after_6,
    after_7,
    after_8,
    values,
  ])
}

// The first pass's roots are nearly all 1, and its inputs are small enough to add as they are.
inline fn join_products(
  tables: Tables,
  x: [[Small; lanes]],
  y: [[Small; lanes]],
  block: Size,
) -> Quad {
  require x.size == rows, y.size == rows, block < 16
  spec from = quad_of(products(tables.prime, x, y), 1, block)
  claim is_butterfly(tables.prime, 5, block, from, result, 0)

  prime = tables.prime
  var quad = [[i16(0); lanes]; 4]
  for k in 0..lanes {
    invariant every done in 0..k {
      is_joined(prime, lane_of(from, done), lane_of(quad, done), -1, 0)
    }

    a = prime.multiply(x[4 * block][k], y[4 * block][k])
    b = prime.multiply(x[4 * block + 1][k], y[4 * block + 1][k])
    c = prime.multiply(x[4 * block + 2][k], y[4 * block + 2][k])
    d = prime.multiply(x[4 * block + 3][k], y[4 * block + 3][k])
    turned = prime.times(c - d, tables.quarter_turn)
    (quad[0][k], quad[2][k]) = (a + b + (c + d), a + b - (c + d))
    (quad[1][k], quad[3][k]) = (a - b + turned, a - b - turned)
    prove is_joined(prime, lane_of(from, k), lane_of(quad, k), -1, 0) by {
      prove lane_of(from, k) == [a, b, c, d]
      prove prime.root(0) == 1
      primes.times_is_exact(prime, i16(c - d), tables.quarter_turn, prime.root(-256))
      two_stages(prime, [a, b, c, d], [a, b, c, d], c + d, turned, lane_of(quad, k), -1, 0)
    }
  }

  quad
}

// Replaces each four rows that are `stride` apart. `change` is told which block of 4 * stride rows
// they're in, and where in that block the first one is.
inline fn pass(edit values: [Row], stride: Size, change: fn(Size, Size, Quad) -> Quad) {
  require values.size == rows
  proved require stride is 1 | 4 | 16
  claim every number in 0..16 {
    quad_of(values, stride, number)
      == change(number / stride, number % stride, quad_of(old values, stride, number))
  }

  for number in 0..values.size / 4 {
    invariant every done in 0..number {
      quad_of(values, stride, done)
        == change(done / stride, done % stride, quad_of(old values, stride, done))
    }

    invariant every later in number..16 {
      quad_of(values, stride, later) == quad_of(old values, stride, later)
    }

    (block, row) = (number / stride, number % stride)
    at = 4 * stride * block + row
    quad = change(block, row, [
      values[at],
      values[at + stride],
      values[at + 2 * stride],
      values[at + 3 * stride],
    ])
    for i in 0..4 { values[at + i * stride] = quad[i] }
  }
}

// Two stages of butterflies, which join four transforms into one. Whatever the inputs, no sum
// overflows.
inline fn join(prime: Prime, quad: Quad, roots: Roots) -> Quad {
  claim every k in 0..lanes { joins(prime, roots, k, lane_of(quad, k), lane_of(result, k)) }
  claim does_butterflies(prime, 5, roots, quad, result) by {
    lanes_make_butterflies(prime, 5, roots, quad, result)
  }

  var joined = [[i16(0); lanes]; 4]
  for k in 0..lanes {
    lane = join_lane(prime, [quad[0][k], quad[1][k], quad[2][k], quad[3][k]], roots, k)
    (joined[0][k], joined[1][k], joined[2][k], joined[3][k]) = (lane[0], lane[1], lane[2], lane[3])
  }

  joined
}

inline fn join_lane(prime: Prime, lane: [i16; 4], roots: Roots, k: Size) -> [i16; 4] {
  claim joins(prime, roots, k, lane, result)

  (a, b) = (prime.shrink(lane[0]), prime.times(lane[1], roots.at(0, k)))
  (c, d) = (prime.shrink(lane[2]), prime.times(lane[3], roots.at(0, k)))
  (even, odd) = (prime.times(c + d, roots.at(1, k)), prime.times(c - d, roots.at(2, k)))
  joined = [a + b + even, a - b + odd, a + b - even, a - b - odd]
  prove every sign in -1..2 {
    every power in 0..256 {
      if prime.is_used() and sign != 0 and roots.are(prime, k, sign, power) {
        is_joined(prime, lane, joined, sign, power)
      }
    }
  } by {
    primes.times_is_exact(prime, lane[1], roots.at(0, k), prime.root(sign * 2 * power))
    primes.times_is_exact(prime, lane[3], roots.at(0, k), prime.root(sign * 2 * power))
    primes.times_is_exact(prime, i16(c + d), roots.at(1, k), prime.root(sign * power))
    primes.times_is_exact(prime, i16(c - d), roots.at(2, k), prime.root(sign * (power + 256)))
    two_stages(prime, lane, [a, b, c, d], even, odd, joined, sign, power)
  }

  joined
}

// The same two stages going forward, where the middle rows trade places.
inline fn split(prime: Prime, quad: Quad, roots: Roots) -> Quad {
  claim does_butterflies(prime, 0, roots, quad, result) by {
    lanes_make_butterflies(prime, 0, roots, quad, result)
  }

  parts = join(prime, [quad[0], quad[2], quad[1], quad[3]], roots)
  [parts[0], parts[2], parts[1], parts[3]]
}

inline fn Roots.at(self, which: Size, lane: Size) -> Factor {
  Factor { value: @values[which][lane], quotient: @quotients[which][lane] }
}

// Transposes each square of four rows by four items, where an item is `width` frames.
inline fn transposed(quad: Quad, width: Size) -> Quad {
  proved require width is 1 | 4
  claim passes.is_transposed(quad, result, width) by {
    prove every i in 0..4 {
      every k in 0..lanes { moved(result, width, i, k) == quad[i][k] }
    }
  }

  (a, b) = traded(quad[0], quad[1], 2 * width)
  (c, d) = traded(quad[2], quad[3], 2 * width)
  (first, third) = traded(a, c, 4 * width)
  (second, fourth) = traded(b, d, 4 * width)
  [first, second, third, fourth]
}

// Trades the lanes of a whose numbers have this bit for the lanes of b whose numbers don't.
inline fn traded(a: Row, b: Row, bit: Size) -> (Row, Row) {
  proved require bit is 2 | 4 | 8 | 16
  claim every k in 0..lanes {
    result.0[k] == if (k & bit) == 0 { a[k] } else { b[k ^ bit] }
  }

  claim every k in 0..lanes {
    result.1[k] == if (k & bit) == 0 { a[k ^ bit] } else { b[k] }
  }

  var low = [i16(0); lanes], high = [i16(0); lanes]
  for k in 0..lanes {
    low[k] = if (k & bit) == 0 { a[k] } else { b[k ^ bit] }
  }

  for k in 0..lanes {
    high[k] = if (k & bit) == 0 { a[k ^ bit] } else { b[k] }
  }

  (low, high)
}
