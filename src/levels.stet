// The bounds on levels that keep a convolution's sums from wrapping around the modulus.
//
// No output sample can be larger than the loudest input sample times the weight of the taps, which
// is the sum of their magnitudes. A response's weight is limited so that its sums fit an i32, and
// it goes through the transforms in layers that are each light enough for the modulus. So the
// signal can be of any length.
//
// Taps and samples come in frames of two, with the left ear's first.
import ./primes
import ./ratio { Ratio }
import ./shape { Shape, bin_slots }

pub type Sample = i8

const loudest_sample = 128
pub const max_weight = 15 << 19
pub const max_layer_weight = primes.max_magnitude / loudest_sample

// What the ears hear after a single impulse. Its taps are its shape, scaled by the ratio.
pub type Response { shape: Shape, pub readonly ratio: Ratio }
  claim @ratio.numerator == max_weight
  claim every side in 0..2 { @shape.weight(side, @shape.frames) <= @ratio.divisor }

// The taps that `read` gives.
pub spec fn Response.taps(self) -> [i32] {
  range_list(0, 2 * @shape.frames).map(slot => scaled(@shape.level(slot), @ratio.divisor))
}

// No level of a response is above its divisor, so `wrap` never changes one.
spec fn scaled(level: Int, divisor: Int) -> i32 {
  require divisor > 0
  claim Int(result).abs() * divisor <= level.abs() * max_weight

  i32.wrap(level * max_weight / divisor)
}

// However loud a room is, neither ear's taps weigh more than the limit.
pub proof fn response_is_light(response: Response, side: Size) {
  require side < 2
  claim weight(ear(response.taps(), side)) <= max_weight

  scaling_limits_weight(response, side, response.frames())
}

proof fn scaling_limits_weight(response: Response, side: Size, frames: Size) {
  require side < 2, frames <= response.frames()
  claim weight(ear(response.taps(), side)[..frames]) * response.ratio.divisor
    <= response.shape.weight(side, frames) * max_weight

  if frames > 0 { scaling_limits_weight(response, side, frames - 1) }
}

pub spec fn weight(taps: [i32]) -> Int { taps.sum(tap => Int(tap).abs()) }

pub spec fn ear(frames: [i32], side: Size) -> [i32] {
  range_list(0, frames.size / 2).map(frame => frames[2 * frame + side])
}

// Returns the weight of each ear's taps.
pub simd fn weigh(taps: [i32]) -> (Int, Int) {
  require taps.size % 2 == 0, taps.size <= max_layer_weight
  claim result == (weight(ear(taps, 0)), weight(ear(taps, 1)))

  var left = 0, right = 0
  for frame in 0..taps.size / 2 {
    invariant left == weight(ear(taps, 0)[..frame]) and right == weight(ear(taps, 1)[..frame])

    left += taps[2 * frame].abs()
    right += taps[2 * frame + 1].abs()
  }

  (left, right)
}

pub fn Response.silent() -> Response {
  Response { shape: Shape.silent(0), ratio: Ratio { numerator: max_weight, divisor: 1 } }
}

// Becomes the shape that `fill` adds to silence, in the memory that it already has. Both ears get
// the same scale, which makes the heavier as loud as a response may be. A shape that's lighter than
// `least_weight` stays that much quieter.
pub fn Response.set(edit self, frames: Size, least_weight: Int, fill: fn(edit Shape)) {
  require least_weight > 0

  @shape.clear(frames)
  fill(edit @shape)
  @ratio = Ratio { numerator: max_weight, divisor: max(least_weight, heavier_ear(@shape)) }
}

fn heavier_ear(shape: Shape) -> Int {
  claim result == max(shape.weight(0, shape.frames), shape.weight(1, shape.frames))

  var left = 0, right = 0, done: Size = 0, bin = [i32(0); bin_slots]
  while done < shape.frames {
    invariant done <= shape.frames
      and left == shape.weight(0, done)
      and right == shape.weight(1, done)

    edit levels = bin[..min(bin_slots, 2 * (shape.frames - done))]
    shape.read(2 * done, edit levels)
    weights = weigh(levels)
    proof weights_add_up(shape, done, levels, 0, levels.size / 2)
    proof weights_add_up(shape, done, levels, 1, levels.size / 2)
    (left, right) = (left + weights.0, right + weights.1)
    done += levels.size / 2
  }

  max(left, right)
}

proof fn weights_add_up(shape: Shape, from: Size, levels: [i32], side: Size, frames: Size) {
  require side < 2, frames <= levels.size / 2
  require every i, level in levels { level == shape.level(2 * from + i) }
  claim shape.weight(side, from + frames)
    == shape.weight(side, from) + weight(ear(levels, side)[..frames])

  if frames > 0 { weights_add_up(shape, from, levels, side, frames - 1) }
}

pub fn Response.frames(self) -> Size { @shape.frames }

// Reads the taps from a frame on. It's silent before the response starts, and after it ends.
pub fn Response.read(self, first_frame: Int, edit taps: [i32]) {
  claim every i, tap in taps { tap == (@taps().get(2 * first_frame + i) else 0) }

  @shape.read(2 * first_frame, edit taps)
  @ratio.scale(edit taps)
}

// Passes on layers that add up to these taps, and that each weigh at most `max_layer_weight`. There
// are none for silence, and usually there's just one.
pub fn each_layer(taps: [i32], use: fn([i32])) {
  require taps.size <= max_layer_weight

  (left, right) = weigh(taps)
  if max(left, right) <= max_layer_weight {
    if max(left, right) > 0 { use(taps) }
    return
  }

  // Rounding adds less than 1 to each frame of a layer.
  shift = (max(left, right) / (max_layer_weight - taps.size / 2)).bit_width()
  var layer = List.filled(taps.size, i32(0))
  for number in 0..1 << shift {
    take_share(taps, i32(number), shift, edit layer)
    use(layer)
  }
}

// A tap's shares add up to it, as `number` goes through all 2^shift values.
simd fn take_share(taps: [i32], number: i32, shift: Int, edit layer: [i32]) {
  require layer.size == taps.size, 0 <= shift < 32

  for i, tap in taps { layer[i] = (tap + number) >> shift }
}

// Sample `at` of the direct convolution for one ear, in unlimited integers.
spec fn direct_sum(signal: [Sample], taps: [i32], at: Int) -> Int {
  tap = taps.last() else return 0
  delay = taps.size - 1
  direct_sum(signal, taps[..delay], at) + tap * (signal.get(at - delay) else 0)
}

proof fn weight_limits_sum(signal: [Sample], taps: [i32], at: Int) {
  claim direct_sum(signal, taps, at).abs() <= loudest_sample * weight(taps)

  if taps.size > 0 { weight_limits_sum(signal, taps[..taps.size - 1], at) }
}

// Every sample of a layer's convolution is small enough to be recovered from its residues, and
// every sample of a whole response's fits an i32.
pub proof fn no_sum_wraps(signal: [Sample], taps: [i32], at: Int) {
  claim if weight(taps) <= max_layer_weight {
    direct_sum(signal, taps, at).abs() <= primes.max_magnitude
  }

  claim if weight(taps) <= max_weight { direct_sum(signal, taps, at).abs() < 1 << 31 }

  weight_limits_sum(signal, taps, at)
}
