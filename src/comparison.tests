import random
import ./convolution { Burst, Signal }
import ./levels
import ./plain
import ./real

fn samples(first: Half, second: Half) -> List<Int> {
  plain.samples_in(real.file(record(first, second)))
}

fn half(usual_scale: Int, take sums: List<i32>) -> Half { Half { sums, usual_scale } }

test "a half has the direct convolution's sums, to the end of the tail" {
  var rng = random.new(1), filter = Filter.empty()
  slots = List.filled_by(2 * each(1, block_size - 2, 3000), _ => i32(rng.between(-999, 999)))
  response = real.response(slots, levels.max_weight)
  filter.set(response)
  signal = Signal { length: 3, bursts: [Burst { start: 0, samples: [100, -50, 7] }] }
  sums = Half.new(Source.new(signal), filter, 1).sums
  (left, right) = real.taps(response)
  expect plain.ear(sums, 0).map(sum => Int(sum)) == plain.convolve([100, -50, 7], left)
  expect plain.ear(sums, 1).map(sum => Int(sum)) == plain.convolve([100, -50, 7], right)
}

test "the click is at its usual level in both halves, whatever their own scales" {
  expect samples(half(1000, [500, -250]), half(8000, [4000, 8000]))
    == [16_383, -8191, 16_383, 32_767]
}

test "an echo that would clip in either half turns both down, to just reach full scale" {
  (quiet, loud) = (half(1000, [1000, 500]), half(30, [30, -120]))
  expect samples(quiet, loud) == [8191, 4095, 8191, -32_767]
  expect samples(loud, quiet) == [8191, -32_767, 8191, 4095]
}

test "if both would clip, it's the louder against its own click that counts, and not the larger" {
  expect samples(half(1000, [1000, 2000]), half(10, [10, 40])) == [8191, 16_383, 8191, 32_767]
}

test "two halves that differ only in their scales sound the same, however loud" (seed: u64) {
  var rng = random.new(seed)
  (level, times) = (rng.between(1, 1 << 20), rng.between(1, 1000))
  sums = List.filled_by(2 * rng.between(1, 40), _ => i32(rng.between(-level, level) * 2))
  both = samples(half(level, sums), half(level * times, sums.map(sum => i32(sum * times))))
  expect both[..sums.size] == both[sums.size..]
}

test "the header counts the frames of both halves" {
  file = real.file(record(half(1, [0, 0]), half(1, [0, 0, 0, 0])))
  expect file == playback.header(3, 44_100) + List.filled(12, u8(0))
}
