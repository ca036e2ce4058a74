// The bounds on levels that keep a convolution's sums from wrapping around the modulus.
//
// No output sample can be larger than the loudest input sample times the response's weight, which
// is the sum of its taps' magnitudes. A type limits each of those, so the signal can be of any
// length.
import ./modular { Signed }

pub type Sample = i8

const loudest_sample = 128
pub const max_weight = modular.max_magnitude / loudest_sample

// What one ear hears, sample by sample, after a single impulse.
pub type Response { pub readonly taps: List<Signed> }
  claim weight(@taps) <= max_weight

pub spec fn weight(taps: [i32]) -> Int { taps.sum(tap => Int(tap).abs()) }

pub fn weigh(taps: [i32]) -> Int {
  claim result == weight(taps)

  var total = 0
  for tap in taps { total += Int(tap).abs() }
  total
}

// Returns the response whose taps are in proportion to `shape`, where a shape that weighs
// `full_weight` would be as loud as a response may be.
pub fn Response.scaled(shape: [i32], full_weight: Int) -> Response {
  proved require full_weight > 0, weight(shape) <= full_weight
  claim result.taps.size == shape.size
  claim every i, tap in result.taps { tap == shape[i] * max_weight / full_weight }

  var taps = List<Signed>()
  for i, level in shape {
    invariant weight(taps) * full_weight <= weight(shape[..i]) * max_weight

    // Division rounds toward zero, so rounding can't add any weight.
    taps.push(i32(Int(level) * max_weight / full_weight))
  }

  Response { taps }
}

// Sample `at` of the direct convolution, in unlimited integers.
spec fn direct_sum(signal: [Sample], taps: [i32], at: Int) -> Int {
  tap = taps.last() else return 0
  delay = taps.size - 1
  direct_sum(signal, taps[..delay], at) + tap * (signal.get(at - delay) else 0)
}

proof fn weight_limits_sum(signal: [Sample], taps: [i32], at: Int) {
  claim direct_sum(signal, taps, at).abs() <= loudest_sample * weight(taps)

  if taps.size > 0 { weight_limits_sum(signal, taps[..taps.size - 1], at) }
}

// Every sample of every convolution is small enough to be recovered from its residue.
pub proof fn no_sum_wraps(signal: [Sample], response: Response, at: Int) {
  claim 2 * direct_sum(signal, response.taps, at).abs() < modular.modulus

  weight_limits_sum(signal, response.taps, at)
}
