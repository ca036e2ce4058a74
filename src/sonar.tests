import ./grid { Cell }
import ./plain
import ./plain_acoustics
import ./real
import ./stages
import ./survey { look_ahead }

test "each click is the direct convolution for where the listener is now, at full size" {
  set_time_limit(120s)
  var rng = random.new(4)
  room = stages.invent_room(edit rng, :vault)
  start = Position { cell: stages.choose_start(edit rng, room), heading: :east }
  turned = Position { ..start, heading: :south }
  moved = Position { ..turned, cell: room.way_out(start.cell)[1] }

  // The second click uses the kept filters, and the others mustn't.
  var sonar = Sonar.new(room, 4, 3, random.new(5)), tongue = random.new(5)
  for position in [start, start, turned, moved] {
    _ = sonar.click(position)
    signal = clicks.train(edit tongue)
    echoes = plain_acoustics.echoes(room, position, 4)
    left = plain.convolve(plain.samples(signal), echoes.left)
    right = plain.convolve(plain.samples(signal), echoes.right)
    expect left.size == 132_300 + 88_200 - 1
    expect real.file(sonar.wav) == plain.wav(left, right, echoes.direct_gain * 127)

    // Scaling hides small errors, so the sums are compared too.
    sums = real.fast_sums(Source.new(signal), sonar.filter, 0, left.size)
    expect plain.ear(sums, 0).map(sum => Int(sum)) == left
    expect plain.ear(sums, 1).map(sum => Int(sum)) == right
  }
}

test "a second click from the same position doesn't transform the responses again" {
  var rng = random.new(4)
  room = stages.invent_room(edit rng, :cellar)
  position = Position { cell: stages.choose_start(edit rng, room), heading: :north }
  var sonar = Sonar.new(room, 4, 3, rng)

  // This mark would be lost if the filter were made again.
  _ = sonar.click(position)
  sonar.filter.set(real.response(List.filled(2 * 88_200, i32(0)), 1))
  _ = sonar.click(position)
  expect real.file(sonar.wav)[44..].all(byte => byte == 0)
}

test "the same position in the next room has that room's sound" {
  var rng = random.new(4)
  rooms = List.filled_by(2, _ => stages.invent_room(edit rng, :cellar))
  position = Position { cell: Cell { x: 2, y: 2 }, heading: :north }
  var used = Sonar.new(rooms[0], 1, 4, rng), fresh = Sonar.new(rooms[1], 1, 1, rng)
  _ = used.click(position)
  used.enter(rooms[1], rng)
  expect used.click(position) == fresh.click(position)
  expect real.file(used.wav) == real.file(fresh.wav)
}

// Returns the height of a chart's bar, in eighths of a line.
fn bar_height(chart: [Str], column: Int) -> Int {
  bars = " ▁▂▃▄▅▆▇█".char_list()
  chart.sum(line => bars.find(line.char_list().get(column) else ' ') else panic("it isn't a bar"))
}

// Reads a sketch at the distance where the floor ends, and returns the spike that both ears have.
fn spike(sketch: Str, cells_ahead: Int) -> Int {
  lines = sketch.lines()
  edge = "metres  ".size + 4 * cells_ahead + 2
  min(
    max(bar_height(lines[0..4], edge - 1), bar_height(lines[0..4], edge)),
    max(bar_height(lines[4..8], edge - 1), bar_height(lines[4..8], edge)),
  )
}

test "as the welcome says, a wall ahead makes a spike in both ears that drops at the doorway" (
  seed: u64,
  stage: stages.Stage,
) {
  set_time_limit(120s)
  var rng = random.new(seed)
  room = stages.invent_room(edit rng, stage)
  positions = room.floor().flat_map(cell => grid.sides.map(heading => Position { cell, heading }))
  facing_door = rng.choice(positions.filter(at => look_ahead(room, at).1)) else panic("no door")
  (cells, _) = look_ahead(room, facing_door)
  facing_wall = rng.choice(positions.filter(at => look_ahead(room, at) == (cells, false)))
    else panic("the wall opposite the doorway can be faced from as far off")

  var sonar = Sonar.new(room, 4, 1, rng)
  wall = spike(sonar.click(facing_wall), cells)
  expect wall > 8
  expect spike(sonar.click(facing_door), cells) < wall
}
