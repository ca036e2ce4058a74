// A click's WAV file and sketch. They're made straight from the blocks of its convolution, on
// several cores, so the exact sums are never all in memory.
part proofs/recording

import parallel
import ./acoustics { Slowdown }
import ./hearing
import ./convolution { Convolver, Filter, Source, block_size, exact_length, exact_sum }
import ./playback { Percent, bytes_per_frame, header_bytes }
import ./sketch { Sketch }

// The file is `size` bytes long, and is silent after the end of `bytes`.
pub data Wav { bytes: List<u8>, size: Size }

// `usual_scale` is the sum that plays at full scale, unless the sound would then clip.
pub data Settings { usual_scale: Int, slowdown: Slowdown, cores: Size }
  where usual_scale > 0 and cores > 0

// The largest magnitude of any sum of the direct convolution, in either ear.
pub spec fn true_peak(source: Source, filter: Filter) -> Int {
  peak_before(source, filter, 2 * exact_length(source, filter))
}

spec fn peak_before(source: Source, filter: Filter, slots: Int) -> Int {
  opaque

  claim result >= 0 and every slot in 0..slots { exact_sum(source, filter, slot).abs() <= result }

  if slots <= 0 { return 0 }
  max(peak_before(source, filter, slots - 1), exact_sum(source, filter, slots - 1).abs())
}

spec fn scaled(source: Source, filter: Filter, slot: Int, full_scale: Int) -> Int {
  opaque
  exact_sum(source, filter, slot) * playback.full_scale_sample / max(full_scale, 1)
}

// A 16-bit sample, or silence after the end of the bytes.
pub spec fn sample_in(bytes: [u8], slot: Int) -> Int {
  if 0 <= slot < bytes.size / 2 { i16.wrap(bytes[2 * slot] + 256 * bytes[2 * slot + 1]) } else { 0 }
}

// Every sample of both ears is the direct convolution's, scaled by one factor. The full scale is
// the usual one or else the true peak, so nothing clips or is turned down needlessly.
pub spec fn Wav.plays(self, source: Source, filter: Filter, usual_scale: Int) -> Bool {
  frames = exact_length(source, filter)
  full_scale = max(usual_scale, true_peak(source, filter))
  header_bytes <= @bytes.size <= @size
    and @size == header_bytes + frames * bytes_per_frame
    and every slot in 0..2 * frames {
      sample_in(@bytes[header_bytes..], slot) == scaled(source, filter, slot, full_scale)
    }
}

// No sample is past full scale, or has wrapped around to the other sign.
pub proof fn never_clips(source: Source, filter: Filter, usual_scale: Int, slot: Int) {
  require 0 <= slot < 2 * exact_length(source, filter)

  spec sample = scaled(source, filter, slot, max(usual_scale, true_peak(source, filter)))
  claim sample.abs() <= 32_767
  claim if exact_sum(source, filter, slot) >= 0 { sample >= 0 } else { sample <= 0 }
}

// Turning the volume down never makes a sample of a click louder, even where one would clip.
pub proof fn quieter_is_never_louder(
  source: Source,
  filter: Filter,
  direct_level: Int,
  lower: Percent,
  higher: Percent,
  slot: Int,
) {
  require direct_level > 0, lower <= higher

  spec peak = true_peak(source, filter)
  spec quiet = max(playback.usual_scale(direct_level, lower), peak)
  spec loud = max(playback.usual_scale(direct_level, higher), peak)
  claim scaled(source, filter, slot, quiet).abs() <= scaled(source, filter, slot, loud).abs()

  larger_scale_is_quieter(exact_sum(source, filter, slot) * playback.full_scale_sample, loud, quiet)
}

// Records the convolution in place of the last one, and returns its sketch.
pub fn Wav.record(edit self, source: Source, filter: Filter, settings: Settings) -> Sketch {
  claim @plays(source, filter, settings.usual_scale)

  frames = convolution.output_length(source, filter)
  bounds = convolution.share_out(source, filter, settings.cores)
  end = bounds[settings.cores]
  used = header_bytes + end * bytes_per_frame

  @size = header_bytes + frames * bytes_per_frame
  @bytes.reserve(@size - min(@bytes.size, @size))
  @bytes.truncate(used)
  @bytes.grow_to(used, 0)
  @bytes[..header_bytes].copy_from(playback.header(frames, hearing.sample_rate))

  // The click plays equally loudly everywhere, unless the echo of a close wall would clip. Then
  // it's all done again, with that peak as the full scale.
  blank = Sketch.new(frames, settings.slowdown)
  var full_scale = settings.usual_scale
  loop {
    invariant @bytes.size == used
    invariant settings.usual_scale
      <= full_scale
      <= max(settings.usual_scale, true_peak(source, filter))

    whole = record_parts(source, filter, bounds, full_scale, blank, edit @bytes[header_bytes..])
    proof peak_is_least(source, filter, 2 * frames, whole.peak)
    if whole.peak <= full_scale { return whole.sketch }
    full_scale = whole.peak
  }
}

data Part { sketch: Sketch, peak: u32 }

// Records each stretch on a core of its own.
fn record_parts(
  source: Source,
  filter: Filter,
  bounds: [Size],
  full_scale: Int,
  blank: Sketch,
  edit samples: [u8],
) -> Part {
  proved require bounds.size > 0,
    bounds[0] == 0,
    samples.size == bounds[bounds.size - 1] * bytes_per_frame
  proved require every bound in bounds { bound <= exact_length(source, filter) }
  claim covers(result.peak, 0, samples.size / 2, source, filter)
  claim if result.peak <= full_scale {
    holds(samples, 0, 0, samples.size / 2, source, filter, full_scale)
  }

  byte_bounds = bounds.map(frame => frame * bytes_per_frame)
  parts = parallel.map_parts(edit samples, byte_bounds, (number, edit stretch) => {
    record_part(source, filter, bounds[number], full_scale, blank, edit stretch)
  })

  prove every k, part in parts {
    covers(part.peak, 2 * bounds[k], 2 * bounds[k + 1], source, filter)
  }

  prove every k, part in parts {
    part.peak > full_scale
      or holds(samples, 0, 2 * bounds[k], 2 * bounds[k + 1], source, filter, full_scale)
  }

  var sketch = copy blank, peak: u32 = 0
  for number, part in parts {
    invariant covers(peak, 0, 2 * bounds[number], source, filter)
    invariant if peak <= full_scale {
      holds(samples, 0, 0, 2 * bounds[number], source, filter, full_scale)
    }

    sketch.merge(part.sketch)
    peak = max(peak, part.peak)
  }

  Part { sketch, peak }
}

fn record_part(
  source: Source,
  filter: Filter,
  from: Size,
  full_scale: Int,
  take sketch: Sketch,
  edit samples: [u8],
) -> Part {
  require from + samples.size / bytes_per_frame <= convolution.output_length(source, filter)
  spec to = from + samples.size / bytes_per_frame
  claim covers(result.peak, 2 * from, 2 * to, source, filter)
  claim if result.peak <= full_scale {
    holds(samples, 2 * from, 2 * from, 2 * to, source, filter, full_scale)
  }

  var convolver = Convolver.new(source, filter, from), block = [i32(0); 2 * block_size]
  var peak: u32 = 0, done: Size = 0
  frames = samples.size / bytes_per_frame
  while done < frames {
    invariant done == frames or (done < frames and convolver.is_at(source, filter, from + done))

    // Until a block would clip, all that's been written has the same factor.
    invariant if peak <= full_scale {
      holds(samples, 2 * from, 2 * from, 2 * (from + done), source, filter, full_scale)
    }

    count = min(block_size, frames - done)
    convolver.convolve(source, filter, from + done, edit block[..2 * count])
    sketch.add(from + done, block[..2 * count])
    edit bytes = samples[done * bytes_per_frame..(done + count) * bytes_per_frame]
    peak = max(
      peak,
      write_block(
        source,
        filter,
        2 * (from + done),
        edit block[..2 * count],
        full_scale,
        edit bytes,
      ),
    )
    done += count
  }

  Part { sketch, peak }
}

// The sums are those of the slots from `first` on.
fn write_block(
  source: Source,
  filter: Filter,
  first: Size,
  edit sums: [i32],
  full_scale: Int,
  edit bytes: [u8],
) -> u32 {
  proved require first + sums.size <= 2 * exact_length(source, filter)
  proved require every i, sum in sums { sum == exact_sum(source, filter, first + i) }
  claim covers(result, first, first + sums.size, source, filter)
  claim if result <= full_scale {
    holds(bytes, first, first, first + sums.size, source, filter, full_scale)
  }

  playback.write(edit sums, full_scale, edit bytes)
}
