import random { Rng }
import ./plain
import ./real

type Ears = (List<Int>, List<Int>)

// Returns a response of this shape that's as loud as one may be.
fn loudest_response(shape: [i32]) -> Response { real.response(shape, 1) }

fn noisy_response(edit rng: Rng, frames: Size) -> Response {
  loudest_response(List.filled_by(2 * frames, _ => i32(rng.below(2001) - 1000)))
}

fn noise(edit rng: Rng, size: Size) -> List<Sample> {
  List.filled_by(size, _ => i8(rng.below(256) - 128))
}

fn unbroken(take samples: List<Sample>) -> Signal {
  Signal { length: samples.size, bursts: [Burst { start: 0, samples }] }
}

fn filter_for(response: Response) -> Filter {
  var filter = Filter.empty()
  filter.set(response)
  filter
}

fn frames_between(source: Source, filter: Filter, from: Size, to: Size) -> Ears {
  frames = real.fast_sums(source, filter, from, to)
  (plain.ear(frames, 0).map(n => Int(n)), plain.ear(frames, 1).map(n => Int(n)))
}

// Works it out in stretches, as the game does.
fn whole(source: Source, filter: Filter) -> Ears {
  var left = List<Int>(), right = List<Int>()
  bounds = share_out(source, filter, 3)
  for number in 0..3 {
    ears = frames_between(source, filter, bounds[number], bounds[number + 1])
    left.extend(ears.0)
    right.extend(ears.1)
  }

  left.grow_to(output_length(source, filter), 0)
  right.grow_to(output_length(source, filter), 0)
  (left, right)
}

fn convolved(signal: Signal, response: Response) -> Ears {
  whole(Source.new(signal), filter_for(response))
}

fn direct(signal: Signal, response: Response) -> Ears {
  (left, right) = real.taps(response)
  (plain.convolve(plain.samples(signal), left), plain.convolve(plain.samples(signal), right))
}

expect convolved(unbroken([1, 2, 3]), real.response([1, 0, 0, 1, -1, 0], levels.max_weight))
  == ([1, 2, 2, -2, -3], [0, 1, 2, 3, 0])

test "the output equals direct convolution for any signal and response" (
  samples: List<Sample>,
  shape: List<(i32, i32)>,
) {
  response = loudest_response(shape.flat_map(((left, right)) => [left, right]))
  expect convolved(unbroken(samples), response) == direct(unbroken(samples), response)
}

test "the output equals direct convolution for bursts at any time, and in any stretch of the output" (
  seed: u64,
) {
  var rng = random.new(seed), bursts = List<Burst>(), length = 0
  for _ in 0..1 + rng.below(4) {
    burst = Burst { start: length + rng.below(1500), samples: noise(edit rng, rng.below(200)) }
    length = burst.start + burst.samples.size
    bursts.push(burst)
  }

  signal = Signal { length: length + rng.below(1000), bursts }
  response = noisy_response(edit rng, 1 + rng.below(3000))
  (left, right) = direct(signal, response)
  expect convolved(signal, response) == (left, right)

  from = rng.between(0, left.size)
  to = rng.between(from, left.size)
  expect frames_between(Source.new(signal), filter_for(response), from, to)
    == (left[from..to].list(), right[from..to].list())
}

test "the output equals direct convolution for lengths around the ends of pieces and partitions" {
  set_time_limit(120s)
  var rng = random.new(2), signal_sizes: List<Size> = [0, 1], response_sizes: List<Size> = [0, 1]
  for count in 1..=3 {
    for miss in -1..=1 {
      signal_sizes.push(count * max_piece + miss)
      response_sizes.extend([count * block_size - overlap + miss, count * block_size + miss])
    }
  }

  for signal_size in signal_sizes {
    for response_size in response_sizes {
      signal = unbroken(noise(edit rng, signal_size))
      response = noisy_response(edit rng, response_size)
      expect convolved(signal, response) == direct(signal, response)
    }
  }
}

test "the output equals direct convolution for every length of signal, up to three pieces" {
  set_time_limit(120s)
  var rng = random.new(3)
  for size in 0..=3 * max_piece + 1 {
    (signal, response) = (unbroken(noise(edit rng, size)), noisy_response(edit rng, 1 + size % 40))
    expect convolved(signal, response) == direct(signal, response)
  }
}

// The signal is a whole piece that sounds only at its ends, which keeps the direct sums quick.
test "the output equals direct convolution for every length of response, up to three partitions" {
  set_time_limit(300s)
  var rng = random.new(4)
  signal = unbroken([i8(-128)] + List.filled(max_piece - 2, i8(0)) + [i8(127)])
  for size in each(0..8)..=3 * block_size + 1 by 8 {
    response = noisy_response(edit rng, size)
    expect convolved(signal, response) == direct(signal, response)
  }
}

test "silent blocks keep their place in time" {
  burst = Burst { start: each(0, 847, 848, 2543, 4239), samples: [-128] }
  signal = Signal { length: 4240, bursts: [burst] }
  var shape = List.filled(2 * 3393, i32(0))
  shape[2 * each(0, 847, 848, 3391, 3392)] = 1
  expect convolved(signal, loudest_response(shape)) == direct(signal, loudest_response(shape))
}

test "the loudest possible sum comes back with the right sign" {
  sign = each(1, -1)
  signal = unbroken(List.filled(50, i8(-128)))
  response = loudest_response(List.filled(2 * 32, i32(sign)))
  output = convolved(signal, response)
  expect output.0[40] == -sign * 128 * levels.max_weight
  expect output == direct(signal, response)
}

test "the loudest sum that one layer can have is exact, and so is one that just needs two" {
  tap = i32(levels.max_layer_weight + each(0, 1))
  signal = unbroken([-128, 127])
  response = real.response([tap, -tap], levels.max_weight)
  expect convolved(signal, response) == direct(signal, response)
}

test "a filter and a source can each be used again, and a filter forgets its last response" {
  signals = [unbroken(List.filled(200, i8(5))), unbroken(List.filled_by(9, i => i8(i - 4)))]
  sources = signals.map(signal => Source.new(signal))
  var filter = Filter.empty()
  for shape in [List.filled(3800, i32(-1)), [4, 0, 9, 1], List.filled(3800, i32(0)) + [1, 1]] {
    filter.set(loudest_response(shape))
    for i, source in sources {
      expect whole(source, filter) == direct(signals[i], loudest_response(shape))
    }
  }
}

// The whole direct convolution would take ten billion steps, so this works out only some samples.
test "at the game's size and with no silence, the output is exact around block boundaries" {
  set_time_limit(120s)
  var rng = random.new(6)
  signal = noise(edit rng, 132_300)
  response = noisy_response(edit rng, 88_200)
  (left, right) = convolved(unbroken(signal), response)
  expect left.size == 220_499

  (left_taps, right_taps) = real.taps(response)
  var places: List<Int> = [0, left.size - 1]
  for boundary in block_size..left.size by 9 * block_size {
    places.extend([boundary - 1, boundary])
  }

  for at in places {
    expect left[at] == direct_sample(signal, left_taps, at)
    expect right[at] == direct_sample(signal, right_taps, at)
  }
}

fn direct_sample(signal: [Sample], taps: [i32], at: Int) -> Int {
  var sum = 0
  for delay, tap in taps { sum += Int(tap) * Int(signal.get(at - delay) else 0) }
  sum
}
