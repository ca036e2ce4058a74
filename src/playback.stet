// Scales finished sums down to 16 bits, and writes them as a WAV file.
import ./ratio { Ratio }

// The largest sample that a sound can have. A sum that becomes it "plays at full scale".
pub const full_scale_sample = 32_767
pub const bytes_per_frame = 4
pub const header_bytes = 44

// The volume, as --volume sets it: the click's level in a saved sound, against its default level.
pub type Percent = Int where 10 <= it <= 150

// Returns the sum that plays at full scale at this volume, unless the sound would then clip.
// `direct_level` is the one that does so at 100. That's in the millions, so rounding it is never
// heard, and a whole number keeps the scaling in vector lanes.
pub fn usual_scale(direct_level: Int, volume: Percent) -> Int {
  claim (result - 1) * volume < direct_level * 100 <= result * volume
  claim if volume == 100 { result == direct_level }

  (direct_level * 100).ceil_div(volume)
}

pub simd fn peak(sums: [i32]) -> u32 {
  claim every sum in sums { Int(sum).abs() <= result }
  claim result == 0 or any sum in sums { Int(sum).abs() == result }

  var largest: u32 = 0
  for sum in sums { largest = max(largest, sum.abs()) }
  largest
}

// Writes the sums as samples, and returns their peak. `full_scale` is the sum that plays at full
// scale. If any is larger, and so would clip, it writes nothing.
pub fn write(edit sums: [i32], full_scale: Int, edit samples: [u8]) -> u32 {
  require full_scale > 0, samples.size == 2 * sums.size
  claim every sum in old sums { Int(sum).abs() <= result }
  claim result == 0 or any sum in old sums { Int(sum).abs() == result }

  // Every sample of both ears is scaled by the same factor, so none is clipped.
  claim if result <= full_scale {
    every i, sum in old sums {
      i16.wrap(samples.load_le16(2 * i)) == sum * full_scale_sample / full_scale
    }
  }

  largest = peak(sums)
  if largest <= full_scale {
    Ratio { numerator: full_scale_sample, divisor: full_scale }.scale(edit sums)
    narrow(sums, edit samples)
  }

  largest
}

simd fn narrow(levels: [i32], edit samples: [u8]) {
  require samples.size == 2 * levels.size
  claim every i, level in levels { i16.wrap(samples.load_le16(2 * i)) == level }

  var at: Size = 0
  while at + 32 <= levels.size {
    invariant every i in 0..at { i16.wrap(samples.load_le16(2 * i)) == levels[i] }

    var row = [i16(0); 32]
    for k in 0..32 { row[k] = i16(levels[at + k]) }
    for k in 0..32 { samples.store_le16(2 * (at + k), u16.wrap(row[k])) }
    at += 32
  }

  for i in at..levels.size { samples.store_le16(2 * i, u16.wrap(i16(levels[i]))) }
}

pub fn header(frames: Size, sample_rate: u32) -> List<u8> {
  data_bytes = frames * bytes_per_frame
  var file = List<u8>()
  file.extend("RIFF")
  file.put_le32(u32(header_bytes - 8 + data_bytes))
  file.extend("WAVEfmt ")
  file.put_le32(16)  // The size of the rest of this chunk.
  file.put_le16(1)   // Plain PCM.
  file.put_le16(2)   // Channels.
  file.put_le32(sample_rate)
  file.put_le32(sample_rate * bytes_per_frame)
  file.put_le16(bytes_per_frame)
  file.put_le16(16)  // Bits in a sample.
  file.extend("data")
  file.put_le32(u32(data_bytes))
  file
}
