import random

test "each slot has the sum of what was added to it, and nothing from before" (seed: u64) {
  var rng = random.new(seed), shape = Shape.silent(900)
  for slot in 0..1800 { shape.add([u32(slot)], [7]) }

  frames = rng.below(2000)
  shape.clear(frames)
  var expected = List.filled(2 * frames, i32(0))
  for _ in 0..rng.below(400) {
    (slot, level) =
      (rng.below(2 * frames + 10), i32(rng.between(-1 << 24, 1 << 24) >> rng.below(8)))
    shape.add([u32(slot)], [level])
    if slot < expected.size { expected[slot] += level }
  }

  first = rng.between(-1500, 4500)
  var levels = List.filled(rng.below(3000), i32(9))
  shape.read(first, edit levels)
  expect levels == List.filled_by(levels.size, i => expected.get(first + i) else 0)

  var all = List.filled(expected.size + bin_slots, i32(9))
  shape.read(0, edit all)
  expect all.starts_with(expected) and all[expected.size..].all(level => level == 0)
}

test "a level of any size comes back" {
  level = i32(each(max_level, max_level + 1, -max_level - 1, i32.max_value(), i32.min_value()))
  var shape = Shape.silent(512), levels = [i32(0)]
  shape.add([1023], [level])
  shape.read(1023, edit levels)
  expect levels == [level]
}
