// Why the pieces, partitions, layers and blocks add up to the direct convolution.
part of convolution

spec fn Piece.sound(self) -> [Int] { transform.channel(@spectrum.samples, 0) }

// The same short run of 8-bit samples is in both ears, and ends within the signal.
spec fn Piece.is_within(self, length: Int) -> Bool {
  opaque
  @spectrum.is_ready(:divided)
    and transform.channel(@spectrum.samples, 1) == @sound()
    and every i, sample in @sound() {
      sample == 0 or (sample.abs() <= 128 and i < max_piece and @start + i < length)
    }
}

spec fn Piece.sample(self, time: Int) -> Int {
  opaque
  @sound().get(time - @start) else 0
}

spec fn mixed(pieces: [Piece], time: Int) -> Int { pieces.sum(piece => piece.sample(time)) }

// A partition's taps, and those before it that it overlaps.
spec fn window(taps: [i32], number: Int) -> [i32] {
  range_list(0, slots).map(i => taps.get(2 * (number * block_size - overlap) + i) else 0)
}

spec fn is_layer(layer: Spectrum, taps: [i32], number: Int, count: Int) -> Bool {
  opaque
  layer.is_ready(:plain)
    and layer.samples == levels.layer_of(taps, number, count)
    and levels.is_light(levels.layer_of(taps, number, count))
}

spec fn are_layers(layers: [Spectrum], taps: [i32]) -> Bool {
  opaque
  (every number, layer in layers { is_layer(layer, taps, number, layers.size) })
    and every tap in taps { levels.shares(tap, layers.size, layers.size) == tap }
}

// A direct sum over the first samples, with both ears' taps in one list.
spec fn dot(sound: [Int], taps: [i32], slot: Int, count: Int) -> Int {
  opaque
  if count <= 0 { return 0 }
  dot(sound, taps, slot, count - 1)
    + (sound.get(count - 1) else 0) * (taps.get(slot - 2 * (count - 1)) else 0)
}

// The same, with just the taps' first layers.
spec fn layered_dot(
  sound: [Int],
  taps: [i32],
  slot: Int,
  count: Int,
  used: Int,
  layers: Int,
) -> Int {
  opaque
  if count <= 0 { return 0 }
  layered_dot(sound, taps, slot, count - 1, used, layers)
    + (sound.get(count - 1) else 0) * levels.shares(
      taps.get(slot - 2 * (count - 1)) else 0,
      used,
      layers,
    )
}

// What one piece adds to a slot of the output.
spec fn Piece.echo(self, taps: [i32], slot: Int) -> Int {
  opaque
  dot(@sound(), taps, slot - 2 * @start, max_piece)
}

spec fn echoes(pieces: [Piece], count: Int, taps: [i32], slot: Int) -> Int {
  if not (0 < count <= pieces.size) { return 0 }
  echoes(pieces, count - 1, taps, slot) + pieces[count - 1].echo(taps, slot)
}

// What's added to a slot by the first pieces' products that begin before the frame `start`.
spec fn begun(pieces: [Piece], count: Int, taps: [i32], start: Int, slot: Int) -> Int {
  if not (0 < count <= pieces.size) { return 0 }
  begun(pieces, count - 1, taps, start, slot) + pieces[count - 1].begun(taps, start, slot)
}

spec fn Piece.begun(self, taps: [i32], start: Int, slot: Int) -> Int {
  opaque
  end = @start + (start - @start).ceil_div(block_size) * block_size
  if slot < 2 * end { @echo(taps, slot) } else { 0 }
}

proof fn all_or_none_begun(pieces: [Piece], count: Int, taps: [i32], start: Int, slot: Int) {
  claim if slot < 2 * start {
    begun(pieces, count, taps, start, slot) == echoes(pieces, count, taps, slot)
  }

  claim if slot >= 2 * (start + block_size) { begun(pieces, count, taps, start, slot) == 0 }

  if count > 0 { all_or_none_begun(pieces, count - 1, taps, start, slot) }
}

proof fn dot_is_direct(sound: [Int], taps: [i32], slot: Int, count: Int) {
  require taps.size % 2 == 0, slot >= 0, 0 <= count <= sound.size
  claim dot(sound, taps, slot, count) == direct_sum(sound[..count], ear(taps, slot % 2), slot / 2)

  if count > 0 { dot_is_direct(sound, taps, slot, count - 1) }
}

// Past the overlap, nothing wraps around the end of a cyclic convolution.
proof fn cyclic_is_dot(sound: [Int], taps: [i32], slot: Int, from: Int) {
  require 2 * overlap <= slot < slots, 0 <= from <= transform.frames
  require every i in max_piece..sound.size { sound[i] == 0 }
  claim fourier.cyclic(transform.channel(taps, slot % 2), sound, slot / 2, from)
    == dot(sound, taps, slot, max_piece) - dot(sound, taps, slot, min(from, max_piece))
  decreases transform.frames - from

  if from < transform.frames { cyclic_is_dot(sound, taps, slot, from + 1) }
}

proof fn one_more_layer(sound: [Int], taps: [i32], slot: Int, count: Int, used: Int, layers: Int) {
  require 0 <= used < layers, 2 * (count - 1) <= slot < taps.size
  claim layered_dot(sound, taps, slot, count, used + 1, layers)
    == layered_dot(sound, taps, slot, count, used, layers)
      + dot(sound, levels.layer_of(taps, used, layers), slot, count)

  if count > 0 { one_more_layer(sound, taps, slot, count - 1, used, layers) }
}

proof fn no_layers(sound: [Int], taps: [i32], slot: Int, count: Int, layers: Int) {
  claim layered_dot(sound, taps, slot, count, 0, layers) == 0

  if count > 0 { no_layers(sound, taps, slot, count - 1, layers) }
}

proof fn all_layers(
  sound: [Int],
  taps: [i32],
  number: Int,
  slot: Int,
  count: Int,
  layers: [Spectrum],
) {
  require are_layers(layers, window(taps, number)), 2 * (count - 1) <= slot < slots
  claim layered_dot(sound, window(taps, number), slot, count, layers.size, layers.size)
    == dot(sound, taps, slot + 2 * (number * block_size - overlap), count)

  if count > 0 { all_layers(sound, taps, number, slot, count - 1, layers) }
}

proof fn silent_outside(sound: [Int], taps: [i32], slot: Int, count: Int) {
  require taps.is_empty() or slot < 0 or slot - 2 * (count - 1) >= taps.size
  claim dot(sound, taps, slot, count) == 0

  if count > 0 { silent_outside(sound, taps, slot, count - 1) }
}

// A layer's product with a piece doesn't wrap around the modulus, and is their direct sum.
proof fn layer_is_exact(piece: Piece, length: Int, taps: [i32], slot: Int) {
  require piece.is_within(length),
    taps.size == slots,
    levels.is_light(taps),
    2 * overlap <= slot < slots
  claim transform.cyclic_sum(taps, piece.spectrum.samples, slot)
    == dot(piece.sound(), taps, slot, max_piece)
  claim dot(piece.sound(), taps, slot, max_piece).abs() <= primes.max_magnitude

  cyclic_is_dot(piece.sound(), taps, slot, 0)
  dot_is_direct(piece.sound(), taps, slot, max_piece)
  levels.no_sum_wraps(piece.sound()[..max_piece], ear(taps, slot % 2), slot / 2)
}

spec fn mix(pieces: [Piece], count: Int, length: Int) -> [Int] {
  require 0 <= count <= pieces.size

  range_list(0, length).map(time => mixed(pieces[..count], time))
}

proof fn one_more_piece(
  before: [Int],
  after: [Int],
  piece: Piece,
  taps: [i32],
  slot: Int,
  count: Int,
) {
  require piece.is_within(after.size), 0 <= count, before.size == after.size
  require every time in 0..after.size { after[time] == before[time] + piece.sample(time) }
  claim dot(after, taps, slot, min(count, after.size))
    == dot(before, taps, slot, min(count, after.size))
      + dot(piece.sound(), taps, slot - 2 * piece.start, min(count - piece.start, max_piece))

  if count > 0 {
    one_more_piece(before, after, piece, taps, slot, count - 1)
    prove piece.sample(count - 1) == (piece.sound().get(count - 1 - piece.start) else 0)
  }
}

proof fn pieces_add_up(pieces: [Piece], count: Int, length: Size, taps: [i32], slot: Int) {
  require 0 <= count <= pieces.size, every piece in pieces { piece.is_within(length) }
  claim echoes(pieces, count, taps, slot) == dot(mix(pieces, count, length), taps, slot, length)

  if count > 0 {
    spec piece = pieces[count - 1]
    pieces_add_up(pieces, count - 1, length, taps, slot)
    one_more_piece(
      mix(pieces, count - 1, length),
      mix(pieces, count, length),
      piece,
      taps,
      slot,
      length + piece.start + max_piece,
    )
  }
}

proof fn echoes_are_exact(source: Source, filter: Filter, slot: Int) {
  require slot >= 0
  claim echoes(source.pieces, source.pieces.size, filter.taps, slot)
    == exact_sum(source, filter, slot)

  pieces_add_up(source.pieces, source.pieces.size, source.length, filter.taps, slot)
  prove mix(source.pieces, source.pieces.size, source.length) == source.signal.samples()
  dot_is_direct(source.signal.samples(), filter.taps, slot, source.length)
}

proof fn silent_partition(piece: Piece, filter: Filter, number: Int, i: Int) {
  require 0 <= i < 2 * block_size
  require if 0 <= number < filter.partitions.size { filter.partitions[number].is_empty() }
  claim piece.echo(filter.taps, 2 * (piece.start + number * block_size) + i) == 0

  if 0 <= number < filter.partitions.size {
    no_layers(piece.sound(), window(filter.taps, number), 2 * overlap + i, max_piece, 0)
  }
}

proof fn silent_at_last(pieces: [Piece], count: Int, filter: Filter, used: Size, slot: Int) {
  require every number in used..filter.partitions.size { filter.partitions[number].is_empty() }
  require used == 0 or every piece in pieces { 2 * (piece.start + used * block_size) <= slot }
  claim echoes(pieces, count, filter.taps, slot) == 0

  if 0 < count <= pieces.size {
    silent_at_last(pieces, count - 1, filter, used, slot)
    spec delay = slot - 2 * pieces[count - 1].start
    silent_partition(
      pieces[count - 1],
      filter,
      delay.floor_div(2 * block_size),
      delay.floor_mod(2 * block_size),
    )
  }
}
