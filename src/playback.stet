// Scales a finished convolution down to 16 bits, and writes it as a WAV file.

pub type Signed = i32 where it > i32.min_value()

const loudest = 32_767
const bytes_per_frame = 4
const header_bytes = 44

// The exact sums for each ear, before any scaling.
pub data Sound { left: List<Signed>, right: List<Signed> } where left.size == right.size

pub data Frame { left: i16, right: i16 }

// Returns the level that will play at full volume. That's `usual`, which keeps one click's loudness
// comparable with the next one's, unless the sound would then clip.
fn full_scale(sound: Sound, usual: Signed) -> Signed {
  claim result >= usual
  claim every sample in sound.left { Int(sample).abs() <= result }
  claim every sample in sound.right { Int(sample).abs() <= result }

  max(usual, max(peak(sound.left), peak(sound.right)))
}

pub simd fn peak(samples: [Signed]) -> Signed {
  claim every sample in samples { Int(sample).abs() <= result }

  var largest: Signed = 0
  for sample in samples { largest = max(largest, max(sample, -sample)) }
  largest
}

pub fn scale(sound: Sound, usual_full_scale: Signed) -> List<Frame> {
  proved require usual_full_scale > 0
  claim never panics
  claim result.size == sound.left.size

  // Every sample of both ears is scaled by the same factor, so none is clipped.
  claim every i, frame in result {
    frame.left == Int(sound.left[i]) * loudest / full_scale(sound, usual_full_scale)
      and frame.right == Int(sound.right[i]) * loudest / full_scale(sound, usual_full_scale)
  }

  divisor = full_scale(sound, usual_full_scale)
  List.filled_by(sound.left.size, i => Frame {
    left: i16(Int(sound.left[i]) * loudest / divisor),
    right: i16(Int(sound.right[i]) * loudest / divisor),
  })
}

pub fn wav(frames: [Frame], sample_rate: u32) -> List<u8> {
  data_bytes = frames.size * bytes_per_frame
  var file = List<u8>()
  file.reserve(header_bytes + data_bytes)

  file.extend("RIFF")
  file.put_le32(u32(header_bytes - 8 + data_bytes))
  file.extend("WAVEfmt ")
  file.put_le32(16)  // The size of the rest of this chunk.
  file.put_le16(1)   // Plain PCM.
  file.put_le16(2)   // Channels.
  file.put_le32(sample_rate)
  file.put_le32(sample_rate * bytes_per_frame)
  file.put_le16(bytes_per_frame)
  file.put_le16(16)  // Bits in a sample.
  file.extend("data")
  file.put_le32(u32(data_bytes))

  for frame in frames {
    file.put_le16(u16.wrap(frame.left))
    file.put_le16(u16.wrap(frame.right))
  }

  file
}
