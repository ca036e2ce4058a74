// The bounds on levels that keep a convolution's sums from wrapping around the modulus.
//
// No output sample can be larger than the loudest input sample times the weight of the taps, which
// is the sum of their magnitudes. A response's weight is limited so that its sums fit an i32, and
// it goes through the transforms in layers that are each light enough for the modulus. So the
// signal can be of any length.
//
// Taps and samples come in frames of two, with the left ear's first.
part proofs/levels

import ./primes
import ./ratio { Ratio }
import ./shape { Shape, bin_slots }

pub type Sample = i8

const loudest_sample = 128
pub const max_weight = 15 << 19
pub const max_layer_weight = primes.max_magnitude / loudest_sample

// Zero, or a power of two.
pub type LayerCount = Int where 0 <= it < 1 << 31 and (it == 0 or it == 1 << (it.bit_width() - 1))

// What the ears hear after a single impulse. Its taps are its shape, scaled by the ratio.
pub type Response { shape: Shape, pub readonly ratio: Ratio }
  claim @ratio.numerator == max_weight
  claim every side in 0..2 { @shape.weight(side, @shape.frames) <= @ratio.divisor }

// The taps that `read` gives.
pub spec fn Response.taps(self) -> [i32] {
  range_list(0, 2 * @shape.frames).map(slot => scaled(@shape.level(slot), @ratio.divisor))
}

// No level of a response is above its divisor, so `wrap` never changes one.
spec fn scaled(level: Int, divisor: Int) -> i32 {
  require divisor > 0
  claim Int(result).abs() * divisor <= level.abs() * max_weight

  i32.wrap(level * max_weight / divisor)
}

// However loud a room is, neither ear's taps weigh more than the limit.
pub proof fn response_is_light(response: Response, side: Size) {
  require side < 2
  claim weight(ear(response.taps(), side)) <= max_weight

  scaling_limits_weight(response, side, response.frames())
}

pub spec fn weight(taps: [i32]) -> Int { taps.sum(tap => Int(tap).abs()) }

pub spec fn ear(frames: [i32], side: Size) -> [i32] {
  range_list(0, frames.size / 2).map(frame => frames[2 * frame + side])
}

// Returns the weight of each ear's taps.
pub simd fn weigh(taps: [i32]) -> (Int, Int) {
  require taps.size % 2 == 0, taps.size <= max_layer_weight
  claim result == (weight(ear(taps, 0)), weight(ear(taps, 1)))

  var left = 0, right = 0
  for frame in 0..taps.size / 2 {
    invariant left == weight(ear(taps, 0)[..frame]) and right == weight(ear(taps, 1)[..frame])

    left += taps[2 * frame].abs()
    right += taps[2 * frame + 1].abs()
  }

  (left, right)
}

pub fn Response.silent() -> Response {
  Response { shape: Shape.silent(0), ratio: Ratio { numerator: max_weight, divisor: 1 } }
}

// Becomes the shape that `fill` adds to silence, in the memory that it already has. Both ears get
// the same scale, which makes the heavier as loud as a response may be. A shape that's lighter than
// `least_weight` stays that much quieter.
pub fn Response.set(edit self, frames: Size, least_weight: Int, fill: fn(edit Shape)) {
  require least_weight > 0

  @shape.clear(frames)
  fill(edit @shape)
  @ratio = Ratio { numerator: max_weight, divisor: max(least_weight, heavier_ear(@shape)) }
}

fn heavier_ear(shape: Shape) -> Int {
  claim result == max(shape.weight(0, shape.frames), shape.weight(1, shape.frames))

  var left = 0, right = 0, done: Size = 0, bin = [i32(0); bin_slots]
  while done < shape.frames {
    invariant done <= shape.frames
      and left == shape.weight(0, done)
      and right == shape.weight(1, done)

    edit levels = bin[..min(bin_slots, 2 * (shape.frames - done))]
    shape.read(2 * done, edit levels)
    weights = weigh(levels)
    proof weights_add_up(shape, done, levels, 0, levels.size / 2)
    proof weights_add_up(shape, done, levels, 1, levels.size / 2)
    (left, right) = (left + weights.0, right + weights.1)
    done += levels.size / 2
  }

  max(left, right)
}

pub fn Response.frames(self) -> Size { @shape.frames }

// Reads the taps from a frame on. It's silent before the response starts, and after it ends.
pub fn Response.read(self, first_frame: Int, edit taps: [i32]) {
  claim every i, tap in taps { tap == (@taps().get(2 * first_frame + i) else 0) }

  @shape.read(2 * first_frame, edit taps)
  @ratio.scale(edit taps)
}

// Returns how many layers these taps need. There are none for silence, and usually there's just
// one.
pub fn count_layers(taps: [i32]) -> LayerCount {
  require taps.size <= max_layer_weight

  // Each layer is light enough for the modulus, and together they add up to the taps.
  claim every number in 0..result { is_light(layer_of(taps, number, result)) }
  claim every tap in taps { shares(tap, result, result) == tap }

  (left, right) = weigh(taps)
  heavier = max(left, right)
  if heavier == 0 {
    prove every i, tap in taps { tap == 0 } by { tap_is_within_weight(ear(taps, i % 2), i / 2) }
    return 0
  }

  // Rounding adds less than 1 to each frame of a layer.
  spare = max_layer_weight - taps.size / 2
  count = if heavier <= max_layer_weight { 1 } else { 1 << (heavier / spare).bit_width() }
  prove heavier + (count - 1) * (taps.size / 2) <= count * max_layer_weight
  prove every number in 0..count { is_light(layer_of(taps, number, count)) } by {
    sharing_divides_weight(taps, number, count, 0, taps.size / 2)
    sharing_divides_weight(taps, number, count, 1, taps.size / 2)
  }

  prove every tap in taps { shares(tap, count, count) == tap } by {
    shares_add_up(tap, count, count)
  }

  count
}

// Sets `layer` to one of the layers of these taps.
pub simd fn take_layer(taps: [i32], number: Size, count: LayerCount, edit layer: [i32]) {
  require layer.size == taps.size, number < count
  claim layer == layer_of(taps, number, count)

  (extra, shift) = (i32(number), count.bit_width() - 1)
  for i, tap in taps {
    invariant every done in 0..i { layer[done] == share(taps[done], number, count) }

    layer[i] = (tap + extra) >> shift
  }
}

pub spec fn is_light(taps: [i32]) -> Bool {
  weight(ear(taps, 0)) <= max_layer_weight and weight(ear(taps, 1)) <= max_layer_weight
}

pub spec fn layer_of(taps: [i32], number: Int, count: Int) -> [i32] {
  taps.map(tap => share(tap, number, count))
}

// The part of a tap that goes in one of `count` layers.
pub spec fn share(tap: i32, number: Int, count: Int) -> i32 {
  if 0 <= number < count { i32((tap + number).floor_div(count)) } else { 0 }
}

// The sum of a tap's shares in the first layers.
pub spec fn shares(tap: i32, layers: Int, count: Int) -> Int {
  if layers <= 0 {
    0
  } else {
    shares(tap, layers - 1, count) + share(tap, layers - 1, count)
  }
}

// Sample `at` of the direct convolution for one ear, in unlimited integers.
pub spec fn direct_sum(signal: [Int], taps: [i32], at: Int) -> Int {
  sample = signal.last() else return 0
  time = signal.size - 1
  direct_sum(signal[..time], taps, at) + sample * (taps.get(at - time) else 0)
}

// Every sample of a layer's convolution is small enough to be recovered from its residues, and
// every sample of a whole response's fits an i32.
pub proof fn no_sum_wraps(signal: [Int], taps: [i32], at: Int) {
  require every sample in signal { sample.abs() <= loudest_sample }
  claim if weight(taps) <= max_layer_weight {
    direct_sum(signal, taps, at).abs() <= primes.max_magnitude
  }

  claim if weight(taps) <= max_weight { direct_sum(signal, taps, at).abs() < 1 << 31 }

  weight_limits_sum(signal, taps, at)
}
