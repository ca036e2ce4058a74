import random
import ./plain

test "an echo is drawn at its distance, in its own ear, as tall as it is loud" {
  var sums = List.filled(2 * 220_500, i32(0)), sketch = Sketch.new(220_500, 4)
  (sums[0], sums[1]) = (1000, 1000)
  sums[2 * 2100] = -100    // This is 20 dB down, from 2 m away.
  sums[2 * 6200 + 1] = 30  // This is 30 dB down, from 6 m away.
  sketch.add(0, sums)
  expect sketch.draw(1000) == """
           │█
           │█       ▁
           │█       █
    left   │█       █
           │█
           │█
           │█
    right  │█                       ▅
    metres  0       2       4       6       8       10      12      14
    all 5s │█▄

    """
}

test "a column has the peak of its own frames, however the sound is cut up" (seed: u64) {
  var rng = random.new(seed)
  (frames, slowdown) = (rng.between(1, 20_000), rng.between(1, 4))
  sums = List.filled_by(2 * frames, _ => i32.wrap(rng.next()))
  var sketch = Sketch.new(frames, slowdown), start = 0
  while start < frames {
    end = min(start + rng.between(1, 300), frames)
    var part = Sketch.new(frames, slowdown)
    part.add(start, sums[2 * start..2 * end])
    sketch.merge(part)
    start = end
  }

  for meter in [sketch.echoes, sketch.whole] {
    for side in 0..2 {
      ear = plain.ear(sums, side)
      for column in 0..columns {
        own = ear[min(meter.edge(column), frames)..min(meter.edge(column + 1), frames)]
        expect meter.peaks[side][column] == (own.map(sum => sum.abs()).max() else 0)
      }
    }
  }
}

fn last_line(sums: [i32], reference: Int) -> Text {
  var sketch = Sketch.new(sums.size / 2, 4)
  sketch.add(0, sums)
  sketch.draw(reference).lines().last() else panic("a sketch has lines")
}

test "the line for the whole sound shows an echo that only the right ear hears" {
  var sums = List.filled(2 * 220_500, i32(0))
  (sums[0], sums[1], sums[2 * 8000 + 1]) = (1000, 1000, 1000)
  expect last_line(sums, 1000) == "all 5s │█ █"
}

test "the line for the whole sound draws whichever ear is louder at each moment" (seed: u64) {
  var rng = random.new(seed)
  sums = List.filled_by(2 * rng.between(1, 200), _ => i32.wrap(rng.next()) >> rng.between(12, 31))
  louder = List.filled_by(sums.size, slot => i32(max(sums[slot].abs(), sums[slot ^ 1].abs())))
  expect last_line(sums, 1 << 19) == last_line(louder, 1 << 19)
}

test "one chart for both ears has the taller of their columns" {
  var sums = List.filled(2 * 220_500, i32(0)), sketch = Sketch.new(220_500, 4)
  (sums[0], sums[1]) = (1000, 1000)
  (sums[2 * 2100], sums[2 * 2100 + 1]) = (-100, 30)
  (sums[2 * 6200], sums[2 * 6200 + 1]) = (20, 30)
  sketch.add(0, sums)
  expect sketch.draw_echoes("mark", 1000) == """
           │█
           │█       ▁
           │█       █
    mark   │█       █               ▅

    """
}
