// The inductions behind the bounds on levels.
part of levels

proof fn scaling_limits_weight(response: Response, side: Size, frames: Size) {
  require side < 2, frames <= response.frames()
  claim weight(ear(response.taps(), side)[..frames]) * response.ratio.divisor
    <= response.shape.weight(side, frames) * max_weight

  if frames > 0 { scaling_limits_weight(response, side, frames - 1) }
}

proof fn weights_add_up(shape: Shape, from: Size, levels: [i32], side: Size, frames: Size) {
  require side < 2, frames <= levels.size / 2
  require every i, level in levels { level == shape.level(2 * from + i) }
  claim shape.weight(side, from + frames)
    == shape.weight(side, from) + weight(ear(levels, side)[..frames])

  if frames > 0 { weights_add_up(shape, from, levels, side, frames - 1) }
}

proof fn weight_limits_sum(signal: [Int], taps: [i32], at: Int) {
  require every sample in signal { sample.abs() <= loudest_sample }
  claim direct_sum(signal, taps, at).abs()
    <= loudest_sample * weight(taps[(at + 1 - signal.size).clamp(0, taps.size)..])

  if signal.last() is some(sample) {
    weight_limits_sum(signal[..signal.size - 1], taps, at)
    spec tap = Int(taps.get(at + 1 - signal.size) else 0)
    prove (sample * tap).abs() <= loudest_sample * tap.abs()
  }
}

proof fn tap_is_within_weight(taps: [i32], at: Int) {
  require 0 <= at < taps.size
  claim Int(taps[at]).abs() <= weight(taps)
}

proof fn sharing_divides_weight(taps: [i32], number: Int, count: Int, side: Size, frames: Int) {
  require 0 <= number < count, side < 2, 0 <= frames <= taps.size / 2
  claim weight(ear(layer_of(taps, number, count), side)[..frames]) * count
    <= weight(ear(taps, side)[..frames]) + (count - 1) * frames

  if frames > 0 {
    sharing_divides_weight(taps, number, count, side, frames - 1)
    share_is_small(taps[2 * (frames - 1) + side], number, count)
  }
}

proof fn share_is_small(tap: i32, number: Int, count: Int) {
  require 0 <= number < count
  claim Int(share(tap, number, count)).abs() * count <= Int(tap).abs() + count - 1
}

// Each layer gets the quotient, and the last few get one more, to use up the remainder.
proof fn shares_add_up(tap: i32, layers: Int, count: Int) {
  require 0 <= layers <= count, count > 0
  claim shares(tap, layers, count)
    == Int(tap).floor_div(count) * layers + max(0, layers - count + Int(tap).floor_mod(count))

  if layers > 0 {
    shares_add_up(tap, layers - 1, count)
    prove share(tap, layers - 1, count)
      == Int(tap).floor_div(count) + Int(layers + Int(tap).floor_mod(count) > count)
  }
}
