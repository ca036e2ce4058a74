// Two single clicks in one sound, one after the other.
//
// Each response has a scale of its own, so the halves' sums can't be compared as they are. Each is
// measured against its own direct level, and the halves share only the volume.
import ./convolution { Convolver, Filter, Source, block_size }
import ./hearing
import ./playback { bytes_per_frame, header_bytes }
import ./recording { Wav }

// The exact sums of one convolution. At the usual volume, a sum of `direct_level` plays at full
// scale.
pub data Half { sums: List<i32>, direct_level: Int } where direct_level > 0

// A fraction of the usual volume.
data Volume { numerator: Int, divisor: Int } where 0 < numerator <= divisor

pub fn Half.new(source: Source, filter: Filter, direct_level: Int) -> Half {
  frames = convolution.output_length(source, filter)
  var convolver = Convolver.new(source, filter, 0), sums = List.filled(2 * frames, i32(0))
  var done: Size = 0
  while done < frames {
    count = min(block_size, frames - done)
    convolver.convolve(source, filter, done, edit sums[2 * done..2 * (done + count)])
    done += count
  }

  Half { sums, direct_level }
}

pub fn record(first: Half, second: Half) -> Wav {
  volume = quieter(first.loudest_volume(), second.loudest_volume())
  frames = (first.sums.size + second.sums.size) / 2
  size = header_bytes + frames * bytes_per_frame
  middle = header_bytes + 2 * first.sums.size

  var bytes = List.filled(size, u8(0))
  bytes[..header_bytes].copy_from(playback.header(frames, hearing.sample_rate))
  first.write(volume, edit bytes[header_bytes..middle])
  second.write(volume, edit bytes[middle..])
  Wav { bytes, size }
}

// Returns the usual volume, or else the one at which this half just reaches full scale.
fn Half.loudest_volume(self) -> Volume {
  Volume { numerator: @direct_level, divisor: max(@direct_level, Int(playback.peak(@sums))) }
}

fn quieter(a: Volume, b: Volume) -> Volume {
  if i128(a.numerator) * b.divisor <= i128(b.numerator) * a.divisor { a } else { b }
}

// Each sample is rounded only once, so that neither half loses more than the other.
fn Half.write(self, volume: Volume, edit samples: [u8]) {
  require samples.size == 2 * @sums.size

  gain = i128(playback.loudest) * volume.numerator
  full_scale = i128(@direct_level) * volume.divisor
  for slot, sum in @sums {
    samples.store_le16(2 * slot, u16.wrap(i16(sum * gain / full_scale)))
  }
}
