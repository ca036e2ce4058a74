// The slow and obvious convolution that the tests compare with. It has no modulus and no blocks.
import ./convolution { Convolver, Filter, Signal, Source, block_size }
import ./levels { Response }
import ./playback
import ./recording { Wav }

pub fn convolve(signal: [i8], taps: [i32]) -> List<Int> {
  if signal.is_empty() or taps.is_empty() { return [] }

  var output = List.filled(signal.size + taps.size - 1, 0)
  for i, sample in signal {
    if sample == 0 { continue }
    for j, tap in taps { output[i + j] += Int(sample) * Int(tap) }
  }

  output
}

// Returns every sample of a signal, including the silent ones.
pub fn samples(signal: Signal) -> List<i8> {
  var all = List.filled(signal.length, i8(0))
  for burst in signal.bursts {
    for i, sample in burst.samples { all[burst.start + i] += sample }
  }

  all
}

// Returns the response with these levels in its slots.
pub fn response(slots: [i32], least_weight: Int) -> Response {
  var made = Response.silent()
  made.set(slots.size / 2, least_weight, (edit shape) => {
    shape.add(List.filled_by(slots.size, slot => u32(slot)), slots)
  })

  made
}

// Returns the left ear's taps and the right ear's.
pub fn taps(heard: Response) -> (List<i32>, List<i32>) {
  var frames = List.filled(2 * heard.frames(), i32(0))
  heard.read(0, edit frames)
  (ear(frames, 0), ear(frames, 1))
}

pub fn ear(frames: [i32], side: Size) -> List<i32> {
  List.filled_by(frames.size / 2, frame => frames[2 * frame + side])
}

pub fn weight(levels: [i32]) -> Int { levels.sum(level => Int(level).abs()) }

// Returns the whole file, with its silent end.
pub fn file(sound: Wav) -> List<u8> {
  sound.bytes + List.filled(sound.size - sound.bytes.size, u8(0))
}

// Returns the file for these sums, where `usual` plays at full scale unless that would clip.
pub fn wav(left: [Int], right: [Int], usual: Int) -> List<u8> {
  var full_scale = usual, bytes = playback.header(left.size, 44_100)
  for i in 0..left.size {
    full_scale = max(full_scale, max(left[i].abs(), right[i].abs()))
  }

  for i in 0..left.size {
    for sum in [left[i], right[i]] { bytes.put_le16(u16.wrap(i16(sum * 32_767 / full_scale))) }
  }

  bytes
}

// Collects the game's own sums for the frames from `from` up to `to`, to compare with these.
pub fn fast_sums(source: Source, filter: Filter, from: Size, to: Size) -> List<i32> {
  var convolver = Convolver.new(source, filter, from), sums = List.filled(2 * (to - from), i32(0))
  for start in from..to by block_size {
    end = min(start + block_size, to)
    convolver.convolve(source, filter, start, edit sums[2 * (start - from)..2 * (end - from)])
  }

  sums
}

// One side of a comparison: each ear's sums, and the sum that usually plays at full scale.
pub data Side { left: List<Int>, right: List<Int>, usual: Int }

// Returns the side with every sum at this percentage of its size, and nothing rounded.
pub fn Side.at_volume(self, percent: Int) -> Side {
  Side {
    left: @left.map(sum => sum * percent),
    right: @right.map(sum => sum * percent),
    usual: @usual * 100,
  }
}

// Returns the file that has these sides in turn. All are turned down by the same fraction, which is
// lowered for each sum that would clip.
pub fn versus(sides: [Side]) -> List<u8> {
  var kept: i128 = 1, out_of: i128 = 1
  for side in sides {
    for sum in side.left + side.right {
      if sum.abs() * kept > side.usual * out_of { (kept, out_of) = (side.usual, sum.abs()) }
    }
  }

  var bytes = playback.header(sides.sum(side => side.left.size), 44_100)
  for side in sides {
    for i in 0..side.left.size {
      for sum in [side.left[i], side.right[i]] {
        bytes.put_le16(u16.wrap(i16(sum * kept * 32_767 / (side.usual * out_of))))
      }
    }
  }

  bytes
}
