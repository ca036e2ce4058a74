// Two single clicks in one sound, one after the other.
//
// Each response has a scale of its own, so the halves' sums can't be compared as they are. Each is
// measured against its own usual scale, and the halves share only the fraction by which they're
// turned down.
import ./convolution { Convolver, Filter, Source, block_size, exact_length, exact_sum }
import ./hearing
import ./playback { bytes_per_frame, header_bytes }
import ./recording { Wav, sample_in }

// The exact sums of one convolution. A sum of `usual_scale` plays at full scale, unless the
// comparison is turned down.
pub data Half { sums: List<i32>, usual_scale: Int } where usual_scale > 0

// How much of its usual level a half keeps. It's whole unless the comparison is turned down.
data Fraction { numerator: Int, divisor: Int } where 0 < numerator <= divisor

// Says that the sums are the direct convolution's, in both ears and to the end of the tail.
pub spec fn Half.is_exact(self, source: Source, filter: Filter) -> Bool {
  @sums.size == 2 * exact_length(source, filter)
    and every slot, sum in @sums { sum == exact_sum(source, filter, slot) }
}

// Says that no sum is past full scale at this fraction.
spec fn Half.fits(self, fraction: Fraction) -> Bool {
  every sum in @sums {
    Int(sum).abs() * fraction.numerator <= @usual_scale * fraction.divisor
  }
}

// Says that some sum is exactly at full scale, so that any larger fraction would clip it.
spec fn Half.fills(self, fraction: Fraction) -> Bool {
  any sum in @sums {
    Int(sum).abs() * fraction.numerator == @usual_scale * fraction.divisor
  }
}

spec fn Fraction.is_whole(self) -> Bool { @numerator == @divisor }

spec fn scaled(sum: Int, usual_scale: Int, fraction: Fraction) -> Int {
  sum * (32_767 * fraction.numerator) / max(usual_scale * fraction.divisor, 1)
}

// Says that the samples from the slot `first` on are this half's, at this fraction.
spec fn Half.is_in(self, samples: [u8], first: Int, fraction: Fraction) -> Bool {
  every slot, sum in @sums {
    sample_in(samples, first + slot) == scaled(sum, @usual_scale, fraction)
  }
}

// The sound is the two halves in turn, both at one fraction of their usual levels. Neither clips,
// and the fraction is whole unless any more would clip.
pub spec fn compares(wav: Wav, first: Half, second: Half) -> Bool {
  wav.size == wav.bytes.size == header_bytes + 2 * (first.sums.size + second.sums.size)
    and any fraction: Fraction {
      first.is_in(wav.bytes[header_bytes..], 0, fraction)
        and second.is_in(wav.bytes[header_bytes..], first.sums.size, fraction)
        and first.fits(fraction)
        and second.fits(fraction)
        and (fraction.is_whole() or first.fills(fraction) or second.fills(fraction))
    }
}

pub fn Half.new(source: Source, filter: Filter, usual_scale: Int) -> Half {
  claim result.is_exact(source, filter) and result.usual_scale == usual_scale

  frames = convolution.output_length(source, filter)
  var convolver = Convolver.new(source, filter, 0), sums = List.filled(2 * frames, i32(0))
  var done: Size = 0
  while done < frames {
    invariant done == frames or (done < frames and convolver.is_at(source, filter, done))

    count = min(block_size, frames - done)
    convolver.convolve(source, filter, done, edit sums[2 * done..2 * (done + count)])
    done += count
  }

  Half { sums, usual_scale }
}

pub fn record(first: Half, second: Half) -> Wav {
  claim compares(result, first, second)

  fraction = shared_fraction(first, second)
  frames = (first.sums.size + second.sums.size) / 2
  size = header_bytes + frames * bytes_per_frame
  middle = header_bytes + 2 * first.sums.size

  var bytes = List.filled(size, u8(0))
  bytes[..header_bytes].copy_from(playback.header(frames, hearing.sample_rate))
  first.write(fraction, edit bytes[header_bytes..middle])
  second.write(fraction, edit bytes[middle..])
  Wav { bytes, size }
}

fn shared_fraction(first: Half, second: Half) -> Fraction {
  claim first.fits(result) and second.fits(result)
  claim result.is_whole() or first.fills(result) or second.fills(result)

  smaller(first.largest_fraction(), second.largest_fraction())
}

// Returns the whole, or else the fraction at which this half just reaches full scale.
fn Half.largest_fraction(self) -> Fraction {
  claim @fits(result) and (result.is_whole() or @fills(result))

  Fraction { numerator: @usual_scale, divisor: max(@usual_scale, Int(playback.peak(@sums))) }
}

fn smaller(a: Fraction, b: Fraction) -> Fraction {
  if i128(a.numerator) * b.divisor <= i128(b.numerator) * a.divisor { a } else { b }
}

// Each sample is rounded only once, so that neither half loses more than the other.
fn Half.write(self, fraction: Fraction, edit samples: [u8]) {
  require samples.size == 2 * @sums.size
  claim @is_in(samples, 0, fraction)

  gain = i128(playback.full_scale_sample) * fraction.numerator
  full_scale = i128(@usual_scale) * fraction.divisor
  for slot, sum in @sums {
    samples.store_le16(2 * slot, u16.wrap(i16(sum * gain / full_scale)))
  }
}
