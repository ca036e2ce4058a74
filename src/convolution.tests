import random
import ./plain

// Returns a response of this shape that's as loud as one may be.
fn loudest(shape: [i32]) -> Response { Response.scaled(shape, max(levels.weigh(shape), 1)) }

fn convolved(side: ntt.Side, signal: [Sample], response: Response) -> List<Int> {
  plan = Plan.new(side)
  convolve(plan, Source.new(plan, signal), Filter.new(plan, response)).map(sample => Int(sample))
}

expect convolved(2, [1, 2, 3], Response.scaled([1, 0, -1], levels.max_weight)) == [1, 2, 2, -2, -3]

test "equals direct convolution" (signal: List<Sample>, shape: List<i32>, is_wide: Bool) {
  response = loudest(shape)
  expect convolved(if is_wide { 4 } else { 2 }, signal, response)
    == plain.convolve(signal, response.taps)
}

test "equals it for every pair of lengths around three block boundaries" {
  var rng = random.new(2)
  for signal_size in 0..=26 {
    for response_size in 0..=26 {
      signal = List.filled_by(signal_size, _ => i8(rng.below(256) - 128))
      response = loudest(List.filled_by(response_size, _ => i32(rng.below(2001) - 1000)))
      expect convolved(4, signal, response) == plain.convolve(signal, response.taps)
    }
  }
}

test "silent blocks keep their place in time" {
  var signal = List.filled(40, i8(0)), shape = List.filled(33, i32(0))
  signal[each(0, 7, 8, 23, 39)] = -128
  shape[each(0, 7, 8, 31, 32)] = 1
  response = loudest(shape)
  expect convolved(4, signal, response) == plain.convolve(signal, response.taps)
}

test "the loudest possible sum comes back with the right sign" {
  sign = each(1, -1)
  signal = List.filled(50, i8(-128))
  response = loudest(List.filled(32, i32(sign)))
  output = convolved(4, signal, response)
  expect output[40] == -sign * modular.max_magnitude
  expect output == plain.convolve(signal, response.taps)
}

test "a filter and a source can each be used again" {
  plan = Plan.new(4)
  signals: List<List<Sample>> = [List.filled(20, i8(5)), List.filled_by(9, i => i8(i - 4))]
  responses = [loudest(List.filled(19, i32(-1))), loudest([4, 0, 9])]
  filters = responses.map(response => Filter.new(plan, response))
  for signal in signals {
    source = Source.new(plan, signal)
    for i, filter in filters {
      expect convolve(plan, source, filter).map(sample => Int(sample))
        == plain.convolve(signal, responses[i].taps)
    }
  }
}

// The whole direct convolution would take ten billion steps, so this works out only some samples.
test "at the game's size and with no silence, it's exact on each side of every block boundary" {
  set_time_limit(120s)
  var rng = random.new(6)
  signal = List.filled_by(132_300, _ => i8(rng.below(256) - 128))
  response = loudest(List.filled_by(88_200, _ => i32(rng.below(2001) - 1000)))
  output = convolved(128, signal, response)
  expect output.size == 220_499

  var places: List<Int> = [0, output.size - 1]
  for boundary in 8192..output.size by 8192 { places.extend([boundary - 1, boundary]) }
  for at in places {
    var sum = 0
    for delay, tap in response.taps { sum += Int(tap) * Int(signal.get(at - delay) else 0) }
    expect output[at] == sum
  }
}
