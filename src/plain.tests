// The slow model that the tests compare with: the obvious convolution, with no modulus and no
// blocks, and the files that it should give. It calls none of the game's code. The helpers that do
// are in real.tests.
import ./convolution { Signal }

pub fn convolve(signal: [i8], taps: [i32]) -> List<Int> {
  if signal.is_empty() or taps.is_empty() { return [] }

  var output = List.filled(signal.size + taps.size - 1, 0)
  for i, sample in signal {
    if sample == 0 { continue }
    for j, tap in taps { output[i + j] += Int(sample) * Int(tap) }
  }

  output
}

// Returns every sample of a signal, including the silent ones.
pub fn samples(signal: Signal) -> List<i8> {
  var all = List.filled(signal.length, i8(0))
  for burst in signal.bursts {
    for i, sample in burst.samples { all[burst.start + i] += sample }
  }

  all
}

pub fn ear(frames: [i32], side: Size) -> List<i32> {
  List.filled_by(frames.size / 2, frame => frames[2 * frame + side])
}

pub fn weight(levels: [i32]) -> Int { levels.sum(level => Int(level).abs()) }

// Reads 16-bit samples, with no header before them.
pub fn decode(bytes: [u8]) -> List<Int> { bytes.load_le16s(sample => Int(i16.wrap(sample))) }

// Returns a WAV file's samples, with each frame's left ear first.
pub fn samples_in(file: [u8]) -> List<Int> { decode(file[44..]) }

// Returns the header of a WAV file of 16-bit stereo at 44.1 kHz.
fn header(frames: Int) -> List<u8> {
  format = concat([[u8(1), 0, 2, 0], le32(44_100), le32(4 * 44_100), [u8(4), 0, 16, 0]])
  concat(["RIFF", le32(36 + 4 * frames), "WAVEfmt ", le32(16), format, "data", le32(4 * frames)])
}

fn le32(number: Int) -> [u8; 4] { u32(number).le_bytes() }

// Returns the file for these sums, where `usual` plays at full scale unless that would clip.
pub fn wav(left: [Int], right: [Int], usual: Int) -> List<u8> {
  var full_scale = usual, bytes = header(left.size)
  for i in 0..left.size {
    full_scale = max(full_scale, max(left[i].abs(), right[i].abs()))
  }

  for i in 0..left.size {
    for sum in [left[i], right[i]] { bytes.put_le16(u16.wrap(i16(sum * 32_767 / full_scale))) }
  }

  bytes
}

// One side of a comparison: each ear's sums, and the sum that usually plays at full scale.
pub data Side { left: List<Int>, right: List<Int>, usual: Int }

// Returns the side with every sum at this percentage of its size, and nothing rounded.
pub fn Side.at_volume(self, percent: Int) -> Side {
  Side {
    left: @left.map(sum => sum * percent),
    right: @right.map(sum => sum * percent),
    usual: @usual * 100,
  }
}

// Returns the file that has these sides in turn. All are turned down by the same fraction, which is
// lowered for each sum that would clip.
pub fn versus(sides: [Side]) -> List<u8> {
  var kept: i128 = 1, out_of: i128 = 1
  for side in sides {
    for sum in side.left + side.right {
      if sum.abs() * kept > side.usual * out_of { (kept, out_of) = (side.usual, sum.abs()) }
    }
  }

  var bytes = header(sides.sum(side => side.left.size))
  for side in sides {
    for i in 0..side.left.size {
      for sum in [side.left[i], side.right[i]] {
        bytes.put_le16(u16.wrap(i16(sum * kept * 32_767 / (side.usual * out_of))))
      }
    }
  }

  bytes
}
