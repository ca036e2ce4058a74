// The sounds that arrive at the ears, before they're scaled. Most frames have none, so only the
// arrivals are kept, sorted roughly by time as they come.
//
// A slot is one ear in one frame: twice the frame, plus 1 for the right ear.

const slot_bits = 10
pub const bin_slots = 1 << slot_bits
const chunk_size = 32

// An entry has a level in its high bits, and a slot of its bin in the low ones.
const max_level = (1 << (31 - slot_bits)) - 1

// Each bin has a chain of chunks, which all come from one list, so no bin needs spare room of its
// own. Chunk 0 is never used, and ends every chain.
pub type Shape {
  pub readonly frames: Size = 0,
  entries: List<i32> = [],
  earlier: List<u32> = [],  // For each chunk, the one before it in its chain.
  ends: List<u32> = [],     // For each bin, the place after its last entry.
}
  claim @entries.size == chunk_size * @earlier.size
  claim @ends.size == (2 * @frames).ceil_div(bin_slots)
  claim every end in @ends { end <= @entries.size }
  claim every chunk in 1..@earlier.size { @earlier[chunk] < chunk }

// The sum of a slot's entries.
pub spec fn Shape.level(self, slot: Int) -> Int {
  if not (0 <= slot < 2 * @frames) { return 0 }
  @chain_level(@ends[slot / bin_slots], slot % bin_slots)
}

spec fn Shape.chain_level(self, end: Int, slot: Int) -> Int {
  decreases max(end, 0)

  if not (chunk_size < end <= @entries.size) { return 0 }
  chunk = (end - 1) / chunk_size
  level_in(@entries[chunk * chunk_size..end], slot)
    + @chain_level((@earlier[chunk] + 1) * chunk_size, slot)
}

spec fn level_in(entries: [i32], slot: Int) -> Int {
  entries.sum(entry => if (entry & (bin_slots - 1)) == slot { entry >> slot_bits } else { 0 })
}

// The sum of the magnitudes of one ear's levels in the first frames.
pub spec fn Shape.weight(self, side: Int, frames: Int) -> Int {
  if frames <= 0 {
    0
  } else {
    @weight(side, frames - 1) + @level(2 * (frames - 1) + side).abs()
  }
}

pub fn Shape.silent(frames: Size) -> Shape {
  var shape = Shape {}
  shape.clear(frames)
  shape
}

// Becomes silent, and keeps its memory.
pub fn Shape.clear(edit self, frames: Size) {
  @frames = frames
  @entries.clear()
  @entries.grow_by(chunk_size, 0)
  @earlier.clear()
  @earlier.push(0)
  @ends.clear()
  @ends.grow_by((2 * frames).ceil_div(bin_slots), chunk_size)
}

// Makes room for about this many levels. What isn't used is never touched, whereas growing would
// leave a trail of smaller lists behind.
pub fn Shape.reserve(edit self, count: Size) { @entries.reserve_exact(count) }

// Adds each level to its slot, unless the slot is past the end.
pub fn Shape.add(edit self, slots: [u32], levels: [i32]) {
  require levels.size == slots.size

  var done: Size = 0
  while done < slots.size {
    done += add_usual(edit @entries, edit @ends, 2 * @frames, slots[done..], levels[done..])
    if done < slots.size {
      @add_any(slots[done], levels[done])
      done += 1
    }
  }
}

// Stops at the first level that's too large for an entry or needs a new chunk, and returns its
// index.
inline fn add_usual(
  edit entries: [i32],
  edit ends: [u32],
  limit: Size,
  slots: [u32],
  levels: [i32],
) -> Size {
  require levels.size == slots.size

  for i, slot in slots {
    if slot >= limit or not (-max_level <= levels[i] <= max_level) { return i }
    end = ends[slot / bin_slots]
    if end % chunk_size == 0 { return i }
    entries[end] = levels[i] * bin_slots + i32(slot % bin_slots)
    ends[slot / bin_slots] = end + 1
  }

  slots.size
}

fn Shape.add_any(edit self, slot: u32, level: i32) {
  if slot >= 2 * @frames { return }

  // A level that's too large for one entry takes several.
  var rest = level
  while rest != 0 {
    edit end = @ends[slot / bin_slots]
    if end % chunk_size == 0 {
      @earlier.push((end - 1) / chunk_size)
      end = u32(@entries.size)
      @entries.grow_by(chunk_size, 0)
    }

    part = rest.clamp(-max_level, max_level)
    @entries[end] = part * bin_slots + i32(slot % bin_slots)
    (end, rest) = (end + 1, rest - part)
  }
}

// Reads the levels from a slot on. It's silent before the shape starts, and after it ends.
pub fn Shape.read(self, first_slot: Int, edit levels: [i32]) {
  claim every i, level in levels { level == @level(first_slot + i) }

  var done: Size = 0
  while done < levels.size {
    (bin, from) =
      ((first_slot + done).floor_div(bin_slots), (first_slot + done).floor_mod(bin_slots))
    var sums = [i32(0); bin_slots]
    if 0 <= bin < @ends.size { @add_up(bin, edit sums) }

    part = sums[from..].first_items(levels.size - done)
    levels[done..done + part.size].copy_from(part)
    done += part.size
  }

  levels[(2 * @frames - first_slot).clamp(0, levels.size)..].fill(0)
}

fn Shape.add_up(self, bin: Size, edit sums: [i32; bin_slots]) {
  proved require bin < @ends.size
  claim every slot, sum in sums { sum == (old sums)[slot] + @chain_level(@ends[bin], slot) }

  var end = Int(@ends[bin])
  while end > chunk_size {
    invariant every slot, sum in sums {
      sum + @chain_level(end, slot) == (old sums)[slot] + @chain_level(@ends[bin], slot)
    }

    chunk = (end - 1) / chunk_size
    entries = @entries[chunk * chunk_size..end]
    spec before = sums
    for at, entry in entries {
      invariant every slot, sum in sums { sum == before[slot] + level_in(entries[..at], slot) }

      sums[entry & (bin_slots - 1)] += entry >> slot_bits
    }

    end = (Int(@earlier[chunk]) + 1) * chunk_size
  }
}
