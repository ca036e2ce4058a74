import ./drawn
import ./stages

const hall = """
  ###DD######
  #.........#
  #.........#
  #.........#
  #.........#
  #.........#
  #.........#
  #.........#
  ###########
  """

fn heard(x: Int, y: Int, heading: Heading, slowdown: Slowdown = 4) -> Echoes {
  echoes(drawn.room(hall), Position { cell: Cell { x, y }, heading }, slowdown)
}

// Returns the position of the largest tap in a range.
fn strongest(ear: Response, from: Size, to: Size) -> Int {
  from + (ear.taps[from..to].find_max_by(tap => tap.abs()) else panic("the range isn't empty"))
}

// Returns the energy in a range of taps, as a fraction of the direct sound's.
fn energy(ear: Response, from: Size, to: Size) -> F64 {
  ear.taps[from..to].sum(tap => (F64(tap) / F64(ear.taps[0])).powi(2))
}

test "the click itself reaches both ears at once, with the gain that's reported" {
  sound = heard(1, 7, :west)
  expect sound.left.taps[0] == sound.direct_gain and sound.right.taps[0] == sound.direct_gain
}

test "the wall ahead answers after the time that sound takes there and back" {
  // It's 4.5 m away, and 9 m at 343 m/s is 1,157 samples.
  expect strongest(heard(7, 5, :north, slowdown: 1).left, 1, response_length) == 1157
  expect strongest(heard(7, 5, :north, slowdown: 4).right, 1, response_length) == 4629
}

test "a wall to one side is sooner and louder in that ear" {
  // The wall is 1.5 m away, which is 1,543 samples.
  (north, south) = (heard(8, 4, :north), heard(8, 4, :south))
  for (near, far) in [(north.right, north.left), (south.left, south.right)] {
    expect strongest(near, 1, 2000) == 1528 and strongest(far, 1, 2000) == 1557
    expect energy(near, 1, 2000) > 10.0 * energy(far, 1, 2000)
  }
}

test "the doorway leaves a gap where the wall's echo would be" {
  (wall, doorway) = (heard(7, 5, :north), heard(4, 5, :north))
  expect energy(wall.left, 4500, 5000) > 10.0 * energy(doorway.left, 4500, 5000)
  expect energy(wall.right, 4500, 5000) > 5.0 * energy(doorway.right, 4500, 5000)
}

test "nothing comes back before the nearest wall could answer" {
  expect energy(heard(5, 4, each(Heading.all)).left, 1, 3580) == 0.0
}

test "the echoes last over a second, and have died away before the response ends" {
  ear = heard(5, 4, :east).left
  expect energy(ear, sample_rate, response_length) > 0.0
  expect energy(ear, response_length - 4410, response_length) < 1e-5
}

test "every position in a room can be heard from" {
  set_time_limit(120s)
  var rng = random.new(3)
  room = stages.invent_room(edit rng, :vault)
  for i, cell in room.open_cells() {
    if room.is_doorway(cell) { continue }
    sound = echoes(room, Position { cell, heading: Heading.north.turned(i) }, 1 + i % 4)
    expect sound.direct_gain > 1000
  }
}
