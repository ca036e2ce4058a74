import ./drawn
import ./grid { Cell }
import ./plain_acoustics { Echoes }
import ./real
import ./room { Room }
import ./stages
import ./survey { look_ahead }

const hall = """
  ###DD######
  #.........#
  #.........#
  #.........#
  #.........#
  #.........#
  #.........#
  #.........#
  ###########
  """

fn ears(room: Room, position: Position, slowdown: Slowdown) -> Echoes {
  response = real.echoes(room, position, slowdown)
  (left, right) = real.taps(response)
  Echoes { left, right, direct_gain: direct_gain(response) }
}

fn heard(x: Int, y: Int, heading: Heading, slowdown: Slowdown = 4) -> Echoes {
  ears(drawn.room(hall), Position { cell: Cell { x, y }, heading }, slowdown)
}

// Returns the position of the largest tap in a range.
fn strongest(ear: [i32], from: Size, to: Size) -> Int {
  from + (ear[from..to].find_max_by(tap => tap.abs()) else panic("the range isn't empty"))
}

// Returns the energy in a range of taps, as a fraction of the direct sound's.
fn energy(ear: [i32], from: Size, to: Size) -> F64 {
  ear[from..to].sum(tap => (F64(tap) / F64(ear[0])).powi(2))
}

test "the click itself reaches both ears at once, with the gain that's reported" {
  sound = heard(1, 7, :west)
  expect sound.left[0] == sound.direct_gain and sound.right[0] == sound.direct_gain
}

test "the wall ahead answers after the time that sound takes there and back" {
  // It's 4.5 m away, and 9 m at 343 m/s is 1,157 samples.
  expect strongest(heard(7, 5, :north, slowdown: 1).left, 1, response_length) == 1157
  expect strongest(heard(7, 5, :north, slowdown: 4).right, 1, response_length) == 4629
}

test "a wall to one side is sooner and louder in that ear" {
  // The wall is 1.5 m away, which is 1,543 samples.
  (north, south) = (heard(8, 4, :north), heard(8, 4, :south))
  for (near, far) in [(north.right, north.left), (south.left, south.right)] {
    expect strongest(near, 1, 2000) == 1528 and strongest(far, 1, 2000) == 1557
    expect energy(near, 1, 2000) > 10.0 * energy(far, 1, 2000)
  }
}

test "the doorway leaves a gap where the wall's echo would be" {
  (wall, doorway) = (heard(7, 5, :north), heard(4, 5, :north))
  expect energy(wall.left, 4500, 5000) > 10.0 * energy(doorway.left, 4500, 5000)
  expect energy(wall.right, 4500, 5000) > 5.0 * energy(doorway.right, 4500, 5000)
}

test "nothing comes back before the nearest wall could answer" {
  expect energy(heard(5, 4, each(Heading.all)).left, 1, 3580) == 0.0
}

test "the echoes last over a second, and have died away before the response ends" {
  ear = heard(5, 4, :east).left
  expect energy(ear, sample_rate, response_length) > 0.0
  expect energy(ear, response_length - 4410, response_length) < 1e-5
}

test "every position in a room can be heard from" {
  set_time_limit(120s)
  var rng = random.new(3)
  room = stages.invent_room(edit rng, :vault)
  for i, cell in room.open_cells() {
    if room.is_doorway(cell) { continue }
    sound = real.echoes(room, Position { cell, heading: Heading.north.turned(i) }, 1 + i % 4)
    expect direct_gain(sound) > 1000
  }
}

test "in any room, the echo from straight ahead is sharp for a wall and faint for the doorway" (
  seed: u64,
  stage: stages.Stage,
) {
  set_time_limit(120s)
  var rng = random.new(seed)
  room = stages.invent_room(edit rng, stage)

  // Back away from the doorway, facing it, for a few steps or until something is in the way.
  door = rng.choice(room.open_cells().filter(cell => room.is_doorway(cell))) else panic("no door")
  inward = grid.sides.first_where(side => {
    room.is_open(door.next(side)) and not room.is_doorway(door.next(side))
  }) else panic("a doorway has floor in front of it")

  var cell = door.next(inward)
  for _ in 0..rng.below(13) {
    if room.is_open(cell.next(inward)) { cell = cell.next(inward) }
  }

  expect sharpness_ahead(room, Position { cell, heading: inward.opposite() }) < 0.3
  expect sharpness_ahead(room, Position { cell, heading: inward }) > 0.7
}

test "every tap is the same as the plain version's" (
  seed: u64,
  stage: stages.Stage,
  heading: Heading,
  slowdown: Slowdown,
) {
  set_time_limit(120s)
  var rng = random.new(seed)
  room = stages.invent_room(edit rng, stage)
  cell =
    rng.choice(room.open_cells().filter(open => not room.is_doorway(open))) else panic("no floor")
  position = Position { cell, heading }
  expect ears(room, position, slowdown) == plain_acoustics.echoes(room, position, slowdown)
}

test "no ray ever runs along a grid line" {
  expect launches.all(launch => launch.x != 0.0 and launch.y != 0.0)
  expect draws.all(draw => (draw - 0.5).abs() > 1e-9 and (draw - 0.5).abs() < 0.5 - 1e-9)
}

// Measures the echo from where the floor ends straight ahead. A plain wall there would give 1.
fn sharpness_ahead(room: Room, position: Position) -> F64 {
  (cells, _) = look_ahead(room, position)
  metres = F64(cells) + 0.5
  at = (metres * samples_per_metre(4)).round().to_int() else panic("the room is finite")
  energy(ears(room, position, 4).left, at - 10, at + 10) / (mirrored / metres)
}
