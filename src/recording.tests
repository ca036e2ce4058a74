import ./convolution { Burst, Signal }
import ./levels { Response }
import ./plain
import ./real

// A click and one echo, which is in the right ear and `echo` times as loud.
fn Wav.record_echo(edit self, delay: Size, echo: i32, cores: Size) {
  var shape = List.filled(2 * 9000, i32(0)), filter = Filter.empty()
  (shape[0], shape[1], shape[2 * delay + 1]) = (1000, 1000, 1000 * echo)
  filter.set(real.response(shape, levels.max_weight))
  source = Source.new(Signal { length: 2, bursts: [Burst { start: 0, samples: [100, -50] }] })
  _ = @record(source, filter, Settings { usual_scale: 200_000, slowdown: 1, cores })
}

fn Wav.frame(self, at: Size) -> (Int, Int) {
  samples = plain.samples_in(real.file(self))
  (samples[2 * at], samples[2 * at + 1])
}

test "a quiet sound is scaled by the usual factor, with the left ear first" {
  var wav = Wav { bytes: [], size: 0 }
  wav.record_echo(8999, 1, each(1, 2, 5, 64))
  expect wav.size == header_bytes + 9001 * bytes_per_frame
  expect wav.frame(0) == (16_383, 16_383) and wav.frame(9000) == (0, -8191)
}

test "one loud ear turns both down from the very start, and just reaches full scale" {
  var wav = Wav { bytes: [], size: 0 }
  wav.record_echo(8000, -4, each(1, 2, 5))
  expect wav.frame(0) == (8191, 8191) and wav.frame(8000) == (0, -32_767)
}

test "nothing is left of the last sound" {
  var fresh = Wav { bytes: [], size: 0 }, used = Wav { bytes: [], size: 0 }
  (before, after) = each((8000, 3000), (3000, 8000))
  used.record_echo(before, 1, 3)
  used.record_echo(after, 1, 3)
  fresh.record_echo(after, 1, 1)
  expect real.file(used) == real.file(fresh)
}
