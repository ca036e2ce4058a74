// Exact convolution of one signal with both ears' responses, by partitions and overlap-save.
//
// A train of clicks is nearly all silence, so only its bursts are transformed, in pieces as long as
// a click. The response is cut into partitions, and each is transformed once, along with enough of
// the taps before it to reach through a piece. A piece and a partition then give one block of
// output, for one product and one inverse transform.
part proofs/convolution

import ./fourier
import ./levels { Response, Sample, direct_sum, ear }
import ./primes
import ./transform { Residues, Spectrum }

// The first rows of a cyclic convolution are spoiled by what wraps around, and are thrown away.
const spoiled_rows = 11
const overlap = spoiled_rows * transform.lanes / 2
const slots = 2 * transform.frames
const max_piece = overlap + 1

// The frames in a partition, and in a block of output.
pub const block_size = transform.frames - overlap

// A signal is silent except for its bursts.
pub data Signal { length: Size, bursts: List<Burst> }
  where every burst in bursts { burst.start + burst.samples.size <= length }

pub data Burst { start: Size, samples: List<Sample> }

spec fn sample_at(bursts: [Burst], time: Int) -> Int {
  bursts.sum(burst => Int(burst.samples.get(time - burst.start) else 0))
}

pub spec fn Signal.samples(self) -> [Int] {
  range_list(0, @length).map(time => sample_at(@bursts, time))
}

// A signal's transformed pieces, which can be convolved with any number of filters.
pub type Source { length: Size, pieces: List<Piece>, pub readonly signal: ProofOnly<Signal> }
  claim @length == @signal.length and every piece in @pieces { piece.is_within(@length) }
  claim every time in 0..@length { mixed(@pieces, time) == sample_at(@signal.bursts, time) }

type Piece { start: Size, spectrum: Spectrum }

// A response's transformed partitions, which can be applied to any number of sources. A partition
// has a spectrum for each of its layers, so a silent one costs nothing.
pub type Filter {
  length: Size,
  partitions: List<List<Spectrum>>,
  pub readonly taps: ProofOnly<List<i32>>,
}
  claim @taps.size == 2 * @length
  claim @length == 0 or @partitions.size * block_size >= @length + overlap
  claim every number, layers in @partitions { are_layers(layers, window(@taps, number)) }

// One slot of the direct convolution of the source's signal with the filter's taps.
pub spec fn exact_sum(source: Source, filter: Filter, slot: Int) -> Int {
  opaque
  if slot < 0 { return 0 }
  direct_sum(source.signal.samples(), ear(filter.taps, slot % 2), slot / 2)
}

pub spec fn exact_length(source: Source, filter: Filter) -> Int {
  (samples, taps) = (source.signal.length, filter.taps.size / 2)
  if samples == 0 or taps == 0 { 0 } else { samples + taps - 1 }
}

pub fn Source.new(signal: Signal) -> Source {
  claim result.signal == signal

  var pieces = List<Piece>()
  pieces.reserve_exact(signal.bursts.size)
  for burst in signal.bursts { add_pieces(burst, signal.length, edit pieces) }

  Source { length: signal.length, pieces, signal: proof_only(signal) }
}

fn add_pieces(burst: Burst, length: Size, edit pieces: List<Piece>) {
  require burst.start + burst.samples.size <= length
  proved require every piece in pieces { piece.is_within(length) }
  claim every piece in pieces { piece.is_within(length) }
  claim every time in 0..length {
    mixed(pieces, time) == mixed(old pieces, time) + (burst.samples.get(time - burst.start) else 0)
  }

  var at: Size = 0
  while at < burst.samples.size {
    samples = burst.samples[at..].first_items(max_piece)
    pieces.push(Piece.new(burst.start + at, samples, length))
    at += samples.size
  }
}

fn Piece.new(start: Size, samples: [Sample], length: Size) -> Piece {
  require samples.size <= max_piece, start + samples.size <= length
  claim result.is_within(length)
  claim every time in 0..length { result.sample(time) == (samples.get(time - start) else 0) }

  var frames = [i32(0); slots]
  for i, sample in samples {
    invariant every slot in 0..slots {
      frames[slot] == if slot / 2 < i { samples[slot / 2] } else { 0 }
    }

    (frames[2 * i], frames[2 * i + 1]) = (sample, sample)
  }

  var piece = Piece { start, spectrum: Spectrum.silent() }
  piece.spectrum.set(frames, :divided)
  piece
}

pub fn Filter.empty() -> Filter { Filter { length: 0, partitions: [], taps: proof_only([]) } }

// Becomes the filter for this response, in the memory that it already has.
pub fn Filter.set(edit self, response: Response) {
  claim @taps == response.taps()

  (@length, @taps) = (response.frames(), proof_only(response.taps()))
  count = (@length + overlap).ceil_div(block_size)
  @partitions.truncate(count)
  @partitions.grow_to(count, [])
  @partitions.parallel_each((number, edit layers) => {
    // The cores give the same result as if they took the partitions in order.
    invariant every done in 0..number {
      are_layers(@partitions[done], window(response.taps(), done))
    }

    set_partition(response, number, edit layers)
  })
}

fn set_partition(response: Response, number: Int, edit layers: List<Spectrum>) {
  claim are_layers(layers, window(response.taps(), number))

  var taps = [i32(0); slots], layer = [i32(0); slots]
  response.read(number * block_size - overlap, edit taps)
  needed = levels.count_layers(taps)
  layers.truncate(needed)
  layers.reserve_exact(needed - layers.size)
  for used in 0..needed {
    invariant used <= layers.size <= needed
    invariant every done in 0..used { is_layer(layers[done], taps, done, needed) }

    if used == layers.size { layers.push(Spectrum.silent()) }
    levels.take_layer(taps, used, needed, edit layer)
    layers[used].set(layer, :plain)
  }
}

// Returns the number of frames in the whole convolution, to the last one of its tail.
pub fn output_length(source: Source, filter: Filter) -> Size {
  claim result == exact_length(source, filter)

  if source.length == 0 or filter.length == 0 { 0 } else { source.length + filter.length - 1 }
}

// Cuts the output into stretches that are about equally much work, and returns the frames at which
// they start and end. It's silent after the last.
pub fn share_out(source: Source, filter: Filter, count: Size) -> List<Size> {
  require count > 0
  claim result.size == count + 1 and result[0] == 0
  claim every bound in result { bound <= result[count] <= output_length(source, filter) }
  claim every slot in 2 * result[count]..2 * output_length(source, filter) {
    exact_sum(source, filter, slot) == 0
  }

  // The unit is what it costs to pass on a block, and a product is about two of those.
  length = output_length(source, filter)
  var costs = List.filled(length.ceil_div(block_size) + 1, 1)
  for piece in source.pieces {
    for number, layers in filter.partitions {
      if layers.is_empty() { continue }
      costs[piece.start / block_size + number] += 2 * layers.size
    }
  }

  end = min(last_echo(source, filter), length)
  blocks = costs[..end.ceil_div(block_size)]
  total = blocks.sum()
  var bounds = List<Size>(), done = 0
  for number, cost in blocks {
    invariant bounds.size <= count and every bound in bounds { bound <= end }
    invariant if number == 0 { done == 0 and bounds.is_empty() } else { bounds.first() == 0 }

    if bounds.size < count and done * count >= total * bounds.size {
      bounds.push(number * block_size)
    }

    done += cost
  }

  bounds.grow_to(count + 1, end)
  bounds
}

// Returns a frame from which the output is silent.
fn last_echo(source: Source, filter: Filter) -> Size {
  claim every slot in 2 * result..2 * (source.length + filter.length) {
    exact_sum(source, filter, slot) == 0
  } by {
    echoes_are_exact(source, filter, slot)
    silent_at_last(source.pieces, source.pieces.size, filter, sounding(filter), slot)
  }

  reach = sounding(filter) * block_size
  var end: Size = 0
  for piece in source.pieces {
    if reach > 0 { end = max(end, piece.start + reach) }
  }

  end
}

// Returns how many partitions there are, up to the last that isn't silent.
fn sounding(filter: Filter) -> Size {
  claim every number in result..filter.partitions.size { filter.partitions[number].is_empty() }

  (filter.partitions.find_last_where(layers => not layers.is_empty()) else -1) + 1
}

// Works out a convolution a block at a time. The second half of `sums` has what the products so far
// add to the next block, which is at the frame `start`.
pub type Convolver { residues: Residues, sums: [i32; 4 * block_size], start: Int }

pub spec fn Convolver.is_at(self, source: Source, filter: Filter, frame: Int) -> Bool {
  opaque
  @start == frame and every i in 0..2 * block_size {
    @sums[2 * block_size + i]
      == begun(source.pieces, source.pieces.size, filter.taps, frame, 2 * frame + i)
  }
}

pub fn Convolver.new(source: Source, filter: Filter, from: Size) -> Convolver {
  claim result.is_at(source, filter, from)

  // A product that starts in one block runs on into the next, so this begins a block early.
  var residues = Residues.silent(), sums = [i32(0); 4 * block_size]
  add_products(source, filter, from - block_size, edit residues, edit sums)
  prove every i in 0..2 * block_size {
    sums[2 * block_size + i]
      == begun(source.pieces, source.pieces.size, filter.taps, from, 2 * from + i)
  } by {
    all_or_none_begun(
      source.pieces,
      source.pieces.size,
      filter.taps,
      from - block_size,
      2 * from + i,
    )
  }

  Convolver { residues, sums, start: from }
}

// Sets `block` to the sums from the frame `start` on, and moves on by a whole block.
pub fn Convolver.convolve(
  edit self,
  source: Source,
  filter: Filter,
  start: Size,
  edit block: [i32],
) {
  require block.size <= 2 * block_size, start == @start
  proved require @is_at(source, filter, start)

  // Every sample equals the direct convolution's.
  claim every i, sum in block { sum == exact_sum(source, filter, 2 * start + i) }
  claim @is_at(source, filter, start + block_size)

  spec count = source.pieces.size
  @sums.copy_items(2 * block_size, 0, 2 * block_size)
  @sums[2 * block_size..].fill(0)
  prove every i in 0..4 * block_size {
    @sums[i] == begun(source.pieces, count, filter.taps, start, 2 * start + i)
  }

  add_products(source, filter, start, edit @residues, edit @sums)
  prove every i in 0..2 * block_size { @sums[i] == exact_sum(source, filter, 2 * start + i) } by {
    all_or_none_begun(source.pieces, count, filter.taps, start + block_size, 2 * start + i)
    echoes_are_exact(source, filter, 2 * start + i)
  }

  block.copy_from(@sums[..block.size])
  @start += block_size
}

// Adds each piece's product that begins in the block at the frame `start`.
fn add_products(
  source: Source,
  filter: Filter,
  start: Int,
  edit residues: Residues,
  edit sums: [i32],
) {
  require sums.size == 4 * block_size
  claim every i, sum in sums {
    sum + begun(source.pieces, source.pieces.size, filter.taps, start, 2 * start + i)
      == (old sums)[i]
        + begun(source.pieces, source.pieces.size, filter.taps, start + block_size, 2 * start + i)
  }

  for done, piece in source.pieces {
    invariant every i, sum in sums {
      sum + begun(source.pieces, done, filter.taps, start, 2 * start + i)
        == (old sums)[i]
          + begun(source.pieces, done, filter.taps, start + block_size, 2 * start + i)
    }

    piece.add_product(proof_only(source.length), filter, start, edit residues, edit sums)
  }
}

fn Piece.add_product(
  self,
  length: ProofOnly<Size>,
  filter: Filter,
  start: Int,
  edit residues: Residues,
  edit sums: [i32],
) {
  require sums.size == 4 * block_size
  proved require @is_within(length)
  claim every i, sum in sums {
    sum + @begun(filter.taps, start, 2 * start + i)
      == (old sums)[i] + @begun(filter.taps, start + block_size, 2 * start + i)
  }

  number = (start - @start).ceil_div(block_size)
  offset = @start + number * block_size - start
  @add_partition(
    length,
    filter,
    number,
    edit residues,
    edit sums[2 * offset..2 * (offset + block_size)],
  )
}

fn Piece.add_partition(
  self,
  length: ProofOnly<Size>,
  filter: Filter,
  number: Int,
  edit residues: Residues,
  edit sums: [i32],
) {
  require sums.size == 2 * block_size
  proved require @is_within(length)
  spec first = 2 * (@start + number * block_size)
  claim every i, sum in sums { sum == (old sums)[i] + @echo(filter.taps, first + i) }

  layers = filter.partitions.get(number) else {
    prove every i in 0..2 * block_size { @echo(filter.taps, first + i) == 0 } by {
      silent_outside(@sound(), filter.taps, 2 * number * block_size + i, max_piece)
    }

    return
  }

  spec taps = window(filter.taps, number)
  prove every i in 0..2 * block_size {
    layered_dot(@sound(), taps, 2 * overlap + i, max_piece, 0, layers.size) == 0
  } by {
    no_layers(@sound(), taps, 2 * overlap + i, max_piece, layers.size)
  }

  for used, layer in layers {
    invariant every i, sum in sums {
      sum
        == (old sums)[i]
          + layered_dot(@sound(), taps, 2 * overlap + i, max_piece, used, layers.size)
    }

    prove is_layer(layer, taps, used, layers.size)
    residues.convolve(layer, @spectrum)

    // No sum that's kept has wrapped around the modulus.
    prove every slot in 2 * overlap..slots {
      layered_dot(@sound(), taps, slot, max_piece, used + 1, layers.size)
        == layered_dot(@sound(), taps, slot, max_piece, used, layers.size) + residues.sample(slot)
    } by {
      layer_is_exact(self, length, layer.samples, slot)
      one_more_layer(@sound(), taps, slot, max_piece, used, layers.size)
    }

    residues.add_to(spoiled_rows, edit sums)
  }

  prove every i, sum in sums { sum == (old sums)[i] + @echo(filter.taps, first + i) } by {
    all_layers(@sound(), filter.taps, number, 2 * overlap + i, max_piece, layers)
  }
}
