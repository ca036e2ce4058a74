// What each pass of a transform does to the rows, and why they add up to a transform. None of it
// runs. Passes 0 to 4 go forward, and passes 5 to 9 go back.
import ./fourier { butterfly, value_at }
import ./primes { Prime }
import ./transform { Quad, Row, frames, lanes, rows }

pub type Pass = Int where 0 <= it < 10

// How many rows apart a butterfly's are.
spec fn stride(pass: Pass) -> Int {
  match pass {
    0 | 9 => 16
    1 | 8 => 4
    else => 1
  }
}

// How many frames move together when the pass transposes its rows, or 0 if it doesn't.
spec fn width(pass: Pass) -> Int {
  match pass {
    2 | 6 => 4
    3 | 5 => 1
    else => 0
  }
}

pub spec fn sign(pass: Pass) -> Int {
  if pass < 5 { 1 } else { -1 }
}

// Which root one of a pass's 16 butterflies has in a frame.
pub spec fn exponent(pass: Pass, number: Int, frame: Int) -> Int {
  match pass {
    0 | 5 => 0
    1 => reversed(number / 4)
    2 => reversed(number)
    3 => reversed(4 * number + frame / 4)
    4 => reversed(16 * number + frame)
    6 => frame % 4 * 64
    7 => frame * 16
    8 => (16 * (number % 4) + frame) * 4
    else => 16 * number + frame
  }
}

// Reverses two bits.
pub spec fn swapped(digit: Int) -> Int {
  match digit {
    1 => 2
    2 => 1
    else => digit
  }
}

// Reverses eight bits.
pub spec fn reversed(n: Int) -> Int {
  64 * swapped(n % 4) + 16 * swapped(n / 4 % 4) + 4 * swapped(n / 16 % 4) + swapped(n / 64 % 4)
}

// The number that transposing moved from this row and lane.
pub spec fn moved(quad: Quad, by_frames: Int, row: Int, lane: Int) -> Int {
  require 0 <= row < 4, 0 <= lane < lanes

  match by_frames {
    1 => quad[lane / 2 % 4][lane / 8 * 8 + 2 * row + lane % 2]
    4 => quad[lane / 8][8 * row + lane % 8]
    else => quad[row][lane]
  }
}

pub spec fn is_transposed(from: Quad, to: Quad, by_frames: Int) -> Bool {
  opaque
  every i in 0..4 {
    every lane in 0..lanes { moved(to, by_frames, i, lane) == from[i][lane] }
  }
}

// Which row is a butterfly's i-th.
pub spec fn row_of(apart: Int, number: Int, i: Int) -> Int {
  match apart {
    16 => number + 16 * i
    4 => number / 4 * 16 + number % 4 + 4 * i
    else => 4 * number + i
  }
}

pub spec fn quad_of(values: [Row], apart: Int, number: Int) -> Quad {
  require values.size == rows, 0 <= number < 16

  [
    values[row_of(apart, number, 0)],
    values[row_of(apart, number, 1)],
    values[row_of(apart, number, 2)],
    values[row_of(apart, number, 3)],
  ]
}

// Which of a butterfly's rows has its i-th coefficient.
spec fn input(pass: Pass, i: Int) -> Int {
  if pass < 5 { i } else { swapped(i) }
}

// The root at which a butterfly's i-th result is taken.
spec fn output(pass: Pass, number: Int, frame: Int, i: Int) -> Int {
  opaque
  exponent(pass, number, frame) + 256 * if pass < 5 { swapped(i) } else { i }
}

// What a butterfly's i-th result has to be in one lane.
pub spec fn outcome(prime: Prime, pass: Pass, number: Int, from: Quad, i: Int, lane: Int) -> Int {
  opaque

  require 0 <= lane < lanes

  (b, c) = (from[input(pass, 1)][lane], from[input(pass, 2)][lane])
  k = sign(pass) * output(pass, number, lane / 2, i)
  butterfly(prime, from[0][lane], b, c, from[3][lane], k)
}

pub spec fn is_butterfly(
  prime: Prime,
  pass: Pass,
  number: Int,
  from: Quad,
  to: Quad,
  by_frames: Int,
) -> Bool {
  opaque
  every i in 0..4 {
    every lane in 0..lanes {
      prime.same(moved(to, by_frames, i, lane), outcome(prime, pass, number, from, i, lane))
    }
  }
}

// Nothing cites this lemma, but its `about` clause has the prover apply it by itself. The proofs of
// both transforms need it, for each pass in transform.stet that ends with `transposed`.
pub proof fn transposing_keeps_butterfly(
  prime: Prime,
  pass: Pass,
  number: Int,
  from: Quad,
  joined: Quad,
  to: Quad,
  by_frames: Int,
) {
  about is_butterfly(prime, pass, number, from, joined, 0), is_transposed(joined, to, by_frames)
  claim if is_butterfly(prime, pass, number, from, joined, 0)
      and is_transposed(joined, to, by_frames) {
    is_butterfly(prime, pass, number, from, to, by_frames)
  }
}

pub spec fn is_pass(prime: Prime, pass: Pass, from: [Row], to: [Row]) -> Bool {
  opaque
  from.size == rows and to.size == rows and every number in 0..16 {
    is_butterfly(
      prime,
      pass,
      number,
      quad_of(from, stride(pass), number),
      quad_of(to, stride(pass), number),
      width(pass),
    )
  }
}

// Reverses ten bits.
spec fn frequency(block: Int) -> Int { reversed(block / 4) + 256 * swapped(block % 4) }

// Which item of the transform a spectrum has in this place.
pub spec fn frequency_at(row: Int, frame: Int) -> Int {
  claim if 0 <= row < rows and 0 <= frame < 16 { 0 <= result < frames }

  reversed(row / 4 * 16 + frame) + 256 * swapped(row % 4)
}

// After `done` passes, each place has the value at some root of 4^done evenly spaced inputs. This
// is the first of those inputs.
spec fn first_at(is_forward: Bool, done: Int, row: Int, frame: Int) -> Int {
  opaque
  if is_forward {
    match done {
      0 => 16 * row + frame
      1 => row % 16 * 16 + frame
      2 => row % 4 * 16 + frame
      3 => row % 4 * 4 + frame % 4
      4 => row % 4
      else => 0
    }
  } else {
    match done {
      0 => frequency_at(row, frame)
      1 => reversed(row / 4 * 16 + frame / 4 * 4 + row % 4)
      2 => reversed(4 * row)
      3 => reversed(row / 4 * 16)
      4 => reversed(row / 16 * 64)
      else => 0
    }
  }
}

// And this is the root.
spec fn root_at(is_forward: Bool, done: Int, row: Int, frame: Int) -> Int {
  opaque
  if is_forward {
    match done {
      0 => 0
      1 => frequency(row / 16)
      2 => frequency(row / 4)
      3 => frequency(row / 4 * 4 + frame / 4)
      4 => frequency(row / 4 * 16 + frame)
      else => frequency_at(row, frame)
    }
  } else {
    match done {
      0 => 0
      1 => frame % 4 * 256
      2 => frame * 64
      3 => (row % 4 * 16 + frame) * 16
      4 => (row % 16 * 16 + frame) * 4
      else => 16 * row + frame
    }
  }
}

spec fn four_to(n: Int) -> Int {
  match n {
    0 => 1
    1 => 4
    2 => 16
    3 => 64
    4 => 256
    else => 1024
  }
}

spec fn expected(
  prime: Prime,
  xs: [Int],
  is_forward: Bool,
  done: Int,
  row: Int,
  frame: Int,
) -> Int {
  opaque
  k = root_at(is_forward, done, row, frame)
  value_at(
    xs,
    first_at(is_forward, done, row, frame),
    four_to(5 - done),
    four_to(done),
    prime.root(if is_forward { k } else { -k }),
  )
}

// Says that one ear's lanes are `done` passes into the transform of xs.
pub spec fn is_under_way(
  prime: Prime,
  xs: [Int],
  side: Int,
  is_forward: Bool,
  done: Int,
  values: [Row],
) -> Bool {
  opaque
  values.size == rows and 0 <= side < 2 and every row in 0..rows {
    every frame in 0..16 {
      prime.same(values[row][2 * frame + side], expected(prime, xs, is_forward, done, row, frame))
    }
  }
}

// The butterfly, result and frame that a pass puts in this place.
spec fn origin(pass: Pass, row: Int, frame: Int) -> (Int, Int, Int) {
  opaque
  (number, i) = match stride(pass) {
    16 => (row % 16, row / 16)
    4 => (row / 16 * 4 + row % 4, row / 4 % 4)
    else => (row / 4, row % 4)
  }

  match width(pass) {
    1 => (number, frame % 4, frame / 4 * 4 + i)
    4 => (number, frame / 4, 4 * i + frame % 4)
    else => (number, i, frame)
  }
}

// Each butterfly gets the four quarters of what it has to put together, and has the right root.
proof fn places_agree(pass: Pass, row: Int, frame: Int, part: Int) {
  require 0 <= row < rows, 0 <= frame < 16, 0 <= part < 4

  spec source = origin(pass, row, frame)
  spec from = row_of(stride(pass), source.0, input(pass, part))
  spec k = root_at(pass < 5, pass % 5 + 1, row, frame)
  claim k == output(pass, source.0, source.2, source.1)
  claim first_at(pass < 5, pass % 5, from, source.2)
    == first_at(pass < 5, pass % 5 + 1, row, frame) + part * four_to(4 - pass % 5)

  claim root_at(pass < 5, pass % 5, from, source.2) == (4 * k).floor_mod(frames)
}

proof fn origin_is_right(pass: Pass, to: [Row], row: Int, frame: Int, side: Int) {
  require to.size == rows, 0 <= row < rows, 0 <= frame < 16, 0 <= side < 2

  spec source = origin(pass, row, frame)
  claim 0 <= source.0 < 16 and 0 <= source.1 < 4 and 0 <= source.2 < 16
  claim to[row][2 * frame + side]
    == moved(quad_of(to, stride(pass), source.0), width(pass), source.1, 2 * source.2 + side)
}

proof fn place_advances(
  prime: Prime,
  xs: [Int],
  side: Int,
  pass: Pass,
  from: [Row],
  to: [Row],
  row: Int,
  frame: Int,
) {
  require prime.is_used(),
    0 <= row < rows,
    0 <= frame < 16,
    0 <= side < 2,
    from.size == rows,
    to.size == rows
  require is_under_way(prime, xs, side, pass < 5, pass % 5, from), is_pass(prime, pass, from, to)
  claim prime.same(
    to[row][2 * frame + side],
    expected(prime, xs, pass < 5, pass % 5 + 1, row, frame),
  )

  origin_is_right(pass, to, row, frame, side)
  spec source = origin(pass, row, frame)
  spec lane = 2 * source.2 + side
  spec quad = quad_of(from, stride(pass), source.0)
  spec parts = range_list(0, 4).map(i => Int(quad[input(pass, i)][lane]))
  spec k = sign(pass) * output(pass, source.0, source.2, source.1)
  spec first = first_at(pass < 5, pass % 5 + 1, row, frame)
  spec step = four_to(4 - pass % 5)
  spec count = four_to(pass % 5)
  prove every i in 0..4 {
    prime.same(parts[i], value_at(xs, first + i * step, 4 * step, count, prime.root(4 * k)))
  } by {
    places_agree(pass, row, frame, i)
    spec at = row_of(stride(pass), source.0, input(pass, i))
    quad_has_row(from, stride(pass), source.0, input(pass, i))
    place_has_value(
      prime,
      xs,
      side,
      pass,
      from,
      at,
      source.2,
      output(pass, source.0, source.2, source.1),
    )
  }

  fourier.quarters(prime, xs, first, step, count, k, parts)
  places_agree(pass, row, frame, 0)
  pass_gives_outcome(prime, pass, from, to, source.0, source.1, lane)
  prove outcome(prime, pass, source.0, quad, source.1, lane)
    == butterfly(prime, parts[0], parts[1], parts[2], parts[3], k)
  prove expected(prime, xs, pass < 5, pass % 5 + 1, row, frame)
    == value_at(xs, first, step, 4 * count, prime.root(k))
}

proof fn quad_has_row(values: [Row], apart: Int, number: Int, i: Int) {
  require values.size == rows, 0 <= number < 16, 0 <= i < 4
  claim 0 <= row_of(apart, number, i) < rows
    and quad_of(values, apart, number)[i] == values[row_of(apart, number, i)]
}

proof fn pass_gives_outcome(
  prime: Prime,
  pass: Pass,
  from: [Row],
  to: [Row],
  number: Int,
  i: Int,
  lane: Int,
) {
  require from.size == rows, to.size == rows, is_pass(prime, pass, from, to)
  require 0 <= number < 16, 0 <= i < 4, 0 <= lane < lanes
  claim prime.same(
    moved(quad_of(to, stride(pass), number), width(pass), i, lane),
    outcome(prime, pass, number, quad_of(from, stride(pass), number), i, lane),
  )
}

proof fn place_has_value(
  prime: Prime,
  xs: [Int],
  side: Int,
  pass: Pass,
  values: [Row],
  row: Int,
  frame: Int,
  k: Int,
) {
  require values.size == rows, 0 <= row < rows, 0 <= frame < 16, 0 <= side < 2
  require is_under_way(prime, xs, side, pass < 5, pass % 5, values)
  require root_at(pass < 5, pass % 5, row, frame) == (4 * k).floor_mod(frames)

  spec root = prime.root(4 * (sign(pass) * k))
  spec value = value_at(
    xs,
    first_at(pass < 5, pass % 5, row, frame),
    4 * four_to(4 - pass % 5),
    four_to(pass % 5),
    root,
  )
  claim prime.same(values[row][2 * frame + side], value)

  prove prime.same(
    values[row][2 * frame + side],
    expected(prime, xs, pass < 5, pass % 5, row, frame),
  )
}

proof fn pass_advances(prime: Prime, xs: [Int], side: Int, pass: Pass, from: [Row], to: [Row]) {
  require prime.is_used()
  require is_under_way(prime, xs, side, pass < 5, pass % 5, from), is_pass(prime, pass, from, to)
  claim is_under_way(prime, xs, side, pass < 5, pass % 5 + 1, to)

  prove every row in 0..rows {
    every frame in 0..16 {
      prime.same(to[row][2 * frame + side], expected(prime, xs, pass < 5, pass % 5 + 1, row, frame))
    }
  } by {
    place_advances(prime, xs, side, pass, from, to, row, frame)
  }
}

// Says that these are the rows before five passes, and after each of them.
pub spec fn are_passes(prime: Prime, first: Int, states: [[Row]]) -> Bool {
  (first == 0 or first == 5)
    and states.size == 6
    and (every state in states { state.size == rows })
    and every done in 0..5 { is_pass(prime, first + done, states[done], states[done + 1]) }
}

proof fn passes_finish(prime: Prime, xs: [Int], side: Int, first: Int, states: [[Row]]) {
  require prime.is_used(), are_passes(prime, first, states), 0 <= side < 2
  require every row in 0..rows {
    every frame in 0..16 {
      prime.same(
        states[0][row][2 * frame + side],
        xs.get(first_at(first == 0, 0, row, frame)) else 0,
      )
    }
  }

  claim is_under_way(prime, xs, side, first == 0, 5, states[5])

  prove every row in 0..rows {
    every frame in 0..16 {
      expected(prime, xs, first == 0, 0, row, frame)
        == (xs.get(first_at(first == 0, 0, row, frame)) else 0)
    }
  }

  pass_advances(prime, xs, side, first, states[0], states[1])
  pass_advances(prime, xs, side, first + 1, states[1], states[2])
  pass_advances(prime, xs, side, first + 2, states[2], states[3])
  pass_advances(prime, xs, side, first + 3, states[3], states[4])
  pass_advances(prime, xs, side, first + 4, states[4], states[5])
}

// The first five passes transform frames that are in order, and leave them scrambled.
pub proof fn forward_transforms(
  prime: Prime,
  xs: [Int],
  side: Int,
  states: [[Row]],
  row: Int,
  frame: Int,
) {
  require prime.is_used(),
    are_passes(prime, 0, states),
    0 <= side < 2,
    xs.size == frames,
    0 <= row < rows,
    0 <= frame < 16
  require every r in 0..rows {
    every f in 0..16 { prime.same(states[0][r][2 * f + side], xs[16 * r + f]) }
  }

  claim prime.same(
    states[5][row][2 * frame + side],
    fourier.transformed(prime, xs, frequency_at(row, frame)),
  )

  passes_finish(prime, xs, side, 0, states)
  prove prime.same(states[5][row][2 * frame + side], expected(prime, xs, true, 5, row, frame))
}

// The last five transform scrambled frames the other way, and leave them in order.
pub proof fn inverse_transforms(
  prime: Prime,
  xs: [Int],
  side: Int,
  states: [[Row]],
  row: Int,
  frame: Int,
) {
  require prime.is_used(),
    are_passes(prime, 5, states),
    0 <= side < 2,
    xs.size == frames,
    0 <= row < rows,
    0 <= frame < 16
  require every r in 0..rows {
    every f in 0..16 {
      prime.same(states[0][r][2 * f + side], xs[frequency_at(r, f)])
    }
  }

  claim prime.same(
    states[5][row][2 * frame + side],
    fourier.transformed(prime, xs, -(16 * row + frame)),
  )

  passes_finish(prime, xs, side, 5, states)
  prove prime.same(states[5][row][2 * frame + side], expected(prime, xs, false, 5, row, frame))
}
