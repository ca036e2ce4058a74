// Exact convolution of one signal with both ears' responses, by partitions and overlap-save.
//
// A train of clicks is nearly all silence, so only its bursts are transformed, in pieces as long as
// a click. The response is cut into partitions, and each is transformed once, along with enough of
// the taps before it to reach through a piece. A piece and a partition then give one block of
// output, for one product and one inverse transform.
import ./levels { Response, Sample }
import ./transform { Residues, Spectrum }

// The first rows of a cyclic convolution are spoiled by what wraps around, and are thrown away.
const spoiled_rows = 11
const overlap = spoiled_rows * transform.lanes / 2
const max_piece = overlap + 1

// The frames in a partition, and in a block of output.
pub const block_size = transform.frames - overlap

// A signal is silent except for its bursts.
pub data Signal { length: Size, bursts: List<Burst> }
  where every burst in bursts { burst.start + burst.samples.size <= length }

pub data Burst { start: Size, samples: List<Sample> }

// A signal's transformed pieces, which can be convolved with any number of filters.
pub type Source { length: Size, pieces: List<Piece> }
type Piece { start: Size, spectrum: Spectrum }

// A response's transformed partitions, which can be applied to any number of sources. A partition
// has a spectrum for each of its layers, so a silent one costs nothing.
pub type Filter { length: Size, partitions: List<List<Spectrum>> }

pub fn Source.new(signal: Signal) -> Source {
  var pieces = List<Piece>()
  pieces.reserve_exact(signal.bursts.size)
  for burst in signal.bursts {
    for at in 0..burst.samples.size by max_piece {
      var frames = [i32(0); 2 * transform.frames]
      for i, sample in burst.samples[at..].first_items(max_piece) {
        (frames[2 * i], frames[2 * i + 1]) = (sample, sample)
      }

      var piece = Piece { start: burst.start + at, spectrum: Spectrum.silent() }
      piece.spectrum.set(frames, :divided)
      pieces.push(piece)
    }
  }

  Source { length: signal.length, pieces }
}

pub fn Filter.empty() -> Filter { Filter { length: 0, partitions: [] } }

// Becomes the filter for this response, in the memory that it already has.
pub fn Filter.set(edit self, response: Response) {
  @length = response.frames()
  count = (@length + overlap).ceil_div(block_size)
  @partitions.truncate(count)
  @partitions.grow_to(count, [])
  @partitions.parallel_each((number, edit layers) => {
    var taps = [i32(0); 2 * transform.frames], layer = [i32(0); 2 * transform.frames]
    response.read(number * block_size - overlap, edit taps)
    needed = levels.count_layers(taps)
    layers.truncate(needed)
    layers.reserve_exact(needed - layers.size)
    for used in 0..needed {
      if used == layers.size { layers.push(Spectrum.silent()) }
      levels.take_layer(taps, used, needed, edit layer)
      layers[used].set(layer, :plain)
    }
  })
}

// Returns the number of frames in the whole convolution, to the last one of its tail.
pub fn output_length(source: Source, filter: Filter) -> Size {
  if source.length == 0 or filter.length == 0 { 0 } else { source.length + filter.length - 1 }
}

// Cuts the output into stretches that are about equally much work, and returns the frames at which
// they start and end. It's silent after the last.
pub fn share_out(source: Source, filter: Filter, count: Size) -> List<Size> {
  require count > 0

  // The unit is what it costs to pass on a block, and a product is about two of those.
  length = output_length(source, filter)
  var costs = List.filled(length.ceil_div(block_size) + 1, 1), end = 0
  for piece in source.pieces {
    for number, layers in filter.partitions {
      if layers.is_empty() { continue }
      costs[piece.start / block_size + number] += 2 * layers.size
      end = max(end, piece.start + (number + 1) * block_size)
    }
  }

  end = min(end, length)
  blocks = costs[..end.ceil_div(block_size)]
  total = blocks.sum()
  var bounds = List<Size>(), done = 0
  for number, cost in blocks {
    if done * count >= total * bounds.size { bounds.push(number * block_size) }
    done += cost
  }

  bounds.grow_to(count + 1, end)
  bounds
}

// Works out the frames from `from` up to `to`, and passes them on a block at a time, with the
// number of the block's first frame.
pub fn convolve(source: Source, filter: Filter, from: Size, to: Size, use: fn(Size, edit [i32])) {
  var residues = Residues.silent(), sums = [i32(0); 4 * block_size]

  // A product that starts in one block runs on into the next, so this begins a block early.
  for start in from - block_size..to by block_size {
    for piece in source.pieces {
      number = (start - piece.start).ceil_div(block_size)
      offset = piece.start + number * block_size - start
      layers = filter.partitions.get(number) else continue
      for layer in layers {
        residues.convolve(layer, piece.spectrum)
        residues.add_to(spoiled_rows, edit sums[2 * offset..2 * (offset + block_size)])
      }
    }

    if start >= from { use(start, edit sums[..2 * min(block_size, to - start)]) }
    sums.copy_items(2 * block_size, 0, 2 * block_size)
    sums[2 * block_size..].fill(0)
  }
}
