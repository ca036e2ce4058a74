import ./drawn

const pillared = """
  ##D####
  #.....#
  #...#.#
  #.....#
  #######
  """

fn cast_from(x: Int, y: Int, direction: Vector) -> Hit? {
  start = Cell { x, y }
  Walls.new(drawn.room(pillared)).cast(center(start), start, direction)
}

test "a ray stops at the face of the first wall" {
  expect cast_from(1, 2, Vector { x: 1.0, y: 0.0 }) == Hit {
    point: Vector { x: 4.0, y: 2.5 },
    cell: Cell { x: 3, y: 2 },
    normal: Vector { x: -1.0, y: 0.0 },
    distance: 2.5,
  }
}

test "a slanting ray goes further" {
  hit = cast_from(1, 3, Vector { x: 0.8, y: -0.6 }) else panic("it misses the doorway")
  expect hit.cell == Cell { x: 4, y: 1 } and hit.normal == Vector { x: 0.0, y: 1.0 }
  expect (hit.distance - 2.5 / 0.6).abs() < 1e-9
}

test "a ray that reaches the doorway is gone" {
  expect cast_from(2, 3, Vector { x: 0.0, y: -1.0 }) is none
}
