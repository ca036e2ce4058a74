// The bounds on levels that keep a convolution's sums from wrapping around the modulus.
//
// No output sample can be larger than the loudest input sample times the weight of the taps, which
// is the sum of their magnitudes. A response's weight is limited so that its sums fit an i32, and
// it goes through the transforms in layers that are each light enough for the modulus. So the
// signal can be of any length.
//
// Taps and samples come in frames of two, with the left ear's first.
import ./primes
import ./ratio { Ratio }
import ./shape { Shape }

pub type Sample = i8

const loudest_sample = 128
pub const max_weight = 15 << 19
pub const max_layer_weight = primes.max_magnitude / loudest_sample

// What the ears hear after a single impulse. Its taps are its shape, scaled by the ratio.
pub type Response { shape: Shape, pub readonly ratio: Ratio }
  claim @ratio.numerator == max_weight

pub spec fn weight(taps: [i32]) -> Int { taps.sum(tap => Int(tap).abs()) }

pub spec fn ear(frames: [i32], side: Size) -> [i32] {
  range_list(0, frames.size / 2).map(frame => frames[2 * frame + side])
}

// Returns the weight of each ear's taps.
pub simd fn weigh(taps: [i32]) -> (Int, Int) {
  require taps.size % 2 == 0, taps.size <= max_layer_weight
  claim result == (weight(ear(taps, 0)), weight(ear(taps, 1)))

  var left = 0, right = 0
  for frame in 0..taps.size / 2 {
    invariant left == weight(ear(taps, 0)[..frame]) and right == weight(ear(taps, 1)[..frame])

    left += taps[2 * frame].abs()
    right += taps[2 * frame + 1].abs()
  }

  (left, right)
}

pub fn Response.silent() -> Response {
  Response { shape: Shape.silent(0), ratio: Ratio { numerator: max_weight, divisor: 1 } }
}

// Becomes the shape that `fill` adds to silence, in the memory that it already has. Both ears get
// the same scale, which makes the heavier as loud as a response may be. A shape that's lighter than
// `least_weight` stays that much quieter.
pub fn Response.set(edit self, frames: Size, least_weight: Int, fill: fn(edit Shape)) {
  require least_weight > 0

  @shape.clear(frames)
  fill(edit @shape)

  var left = 0, right = 0
  @shape.each_bin(levels => {
    weights = weigh(levels)
    (left, right) = (left + weights.0, right + weights.1)
  })

  @ratio = Ratio { numerator: max_weight, divisor: max(least_weight, max(left, right)) }
}

pub fn Response.frames(self) -> Size { @shape.frames }

// Reads the taps from a frame on. It's silent before the response starts, and after it ends.
pub fn Response.read(self, first_frame: Int, edit taps: [i32]) {
  @shape.read(2 * first_frame, edit taps)
  @ratio.scale(edit taps)
}

// Passes on layers that add up to these taps, and that each weigh at most `max_layer_weight`. There
// are none for silence, and usually there's just one.
pub fn each_layer(taps: [i32], use: fn([i32])) {
  require taps.size <= max_layer_weight

  (left, right) = weigh(taps)
  if max(left, right) <= max_layer_weight {
    if max(left, right) > 0 { use(taps) }
    return
  }

  // Rounding adds less than 1 to each frame of a layer.
  shift = (max(left, right) / (max_layer_weight - taps.size / 2)).bit_width()
  var layer = List.filled(taps.size, i32(0))
  for number in 0..1 << shift {
    take_share(taps, i32(number), shift, edit layer)
    use(layer)
  }
}

// A tap's shares add up to it, as `number` goes through all 2^shift values.
simd fn take_share(taps: [i32], number: i32, shift: Int, edit layer: [i32]) {
  require layer.size == taps.size, 0 <= shift < 32

  for i, tap in taps { layer[i] = (tap + number) >> shift }
}

// Sample `at` of the direct convolution for one ear, in unlimited integers.
spec fn direct_sum(signal: [Sample], taps: [i32], at: Int) -> Int {
  tap = taps.last() else return 0
  delay = taps.size - 1
  direct_sum(signal, taps[..delay], at) + tap * (signal.get(at - delay) else 0)
}

proof fn weight_limits_sum(signal: [Sample], taps: [i32], at: Int) {
  claim direct_sum(signal, taps, at).abs() <= loudest_sample * weight(taps)

  if taps.size > 0 { weight_limits_sum(signal, taps[..taps.size - 1], at) }
}

// Every sample of a layer's convolution is small enough to be recovered from its residues, and
// every sample of a whole response's fits an i32.
pub proof fn no_sum_wraps(signal: [Sample], taps: [i32], at: Int) {
  claim if weight(taps) <= max_layer_weight {
    direct_sum(signal, taps, at).abs() <= primes.max_magnitude
  }

  claim if weight(taps) <= max_weight { direct_sum(signal, taps, at).abs() < 1 << 31 }

  weight_limits_sum(signal, taps, at)
}
