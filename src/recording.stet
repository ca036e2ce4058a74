// A click's WAV file and sketch. They're made straight from the blocks of its convolution, on
// several cores, so the exact sums are never all in memory.
import parallel
import ./acoustics { Slowdown }
import ./hearing
import ./convolution { Convolver, Filter, Source, block_size }
import ./playback { bytes_per_frame, header_bytes }
import ./sketch { Sketch }

// The file is `size` bytes long, and is silent after the end of `bytes`.
pub data Wav { bytes: List<u8>, size: Size }

// `direct_level` is the most that the click itself can add to a sample, without its echoes.
pub data Settings { direct_level: Int, slowdown: Slowdown, cores: Size }
  where direct_level > 0 and cores > 0

// Records the convolution in place of the last one, and returns its sketch.
pub fn Wav.record(edit self, source: Source, filter: Filter, settings: Settings) -> Text {
  frames = convolution.output_length(source, filter)
  bounds = convolution.share_out(source, filter, settings.cores)
  byte_bounds = bounds.map(frame => frame * bytes_per_frame)
  used = header_bytes + byte_bounds[settings.cores]

  @size = header_bytes + frames * bytes_per_frame
  @bytes.reserve(@size - min(@bytes.size, @size))
  @bytes.truncate(used)
  @bytes.grow_to(used, 0)
  @bytes[..header_bytes].copy_from(playback.header(frames, hearing.sample_rate))

  // The click plays equally loudly everywhere, unless the echo of a close wall would clip. Then
  // it's all done again, with that peak as the full scale.
  blank = Sketch.new(frames, settings.slowdown)
  var full_scale = settings.direct_level
  loop {
    parts = parallel.map_parts(edit @bytes[header_bytes..], byte_bounds, (number, edit samples) => {
      record_part(source, filter, bounds[number], full_scale, blank, edit samples)
    })

    var sketch = copy blank, peak: u32 = 0
    for part in parts {
      sketch.merge(part.sketch)
      peak = max(peak, part.peak)
    }

    if peak <= full_scale { return sketch.draw(settings.direct_level) }
    full_scale = peak
  }
}

data Part { sketch: Sketch, peak: u32 }

fn record_part(
  source: Source,
  filter: Filter,
  from: Size,
  full_scale: Int,
  take sketch: Sketch,
  edit samples: [u8],
) -> Part {
  var convolver = Convolver.new(source, filter, from)
  var block = [i32(0); 2 * block_size]
  var peak: u32 = 0
  frames = samples.size / bytes_per_frame
  for number in 0..frames.ceil_div(block_size) {
    invariant convolver.is_at(source, filter, from + number * block_size)

    done = number * block_size
    edit sums = block[..2 * min(block_size, frames - done)]
    convolver.convolve(source, filter, from + done, edit sums)
    sketch.add(from + done, sums)
    at = done * bytes_per_frame
    peak = max(peak, playback.write(edit sums, full_scale, edit samples[at..at + 2 * sums.size]))
  }

  Part { sketch, peak }
}
