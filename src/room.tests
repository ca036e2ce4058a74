import random
import ./drawn
import ./stages

const divided = """
  #D#####
  #.#.#.#
  #.#.###
  #...###
  #######
  """

test "the way out goes around a wall, and cuts its corners" {
  walk = drawn.room(divided).way_out(Cell { x: 3, y: 1 })
  expect walk.map(cell => (cell.x, cell.y)) == [(3, 1), (3, 2), (2, 3), (1, 2), (1, 1), (1, 0)]
}

test "floor that's shut in becomes solid" {
  expect not drawn.room(divided).is_open(Cell { x: 5, y: 1 })
  expect drawn.room(divided).open_cells().size == 8
}

test "the way out doesn't zigzag when a straight walk is as short" {
  walk = drawn.room("##DD#\n#...#\n#...#\n#...#\n#####").way_out(Cell { x: 3, y: 3 })
  expect walk.map(cell => cell.x) == [3, 3, 3, 3]
}

test "no way out has a shortcut, since no step saves more than itself" (
  seed: u64,
  stage: stages.Stage,
) {
  var rng = random.new(seed)
  room = stages.invent_room(edit rng, stage)
  for cell in room.floor() {
    steps = Heading.all.map(way => cell.next(way)).filter(next => room.is_open(next))
    expect steps.map(next => room.way_out(next).size).min() == room.way_out(cell).size - 1
  }
}
