test "a room has its doorway in an outer wall, and a start that's a real walk from it" (
  seed: u64,
  stage: Stage,
) {
  var rng = random.new(seed)
  room = invent_room(edit rng, stage)
  doorway = room.open_cells().filter(cell => room.is_doorway(cell))
  floor = room.open_cells().filter(cell => not room.is_doorway(cell))

  expect doorway.size == stage.door_width
  expect 4 * floor.size >= 3 * stage.shortest * stage.shortest - 4 * stage.pillars
  for door in doorway {
    expect grid.sides.any(side => floor.all(cell => {
      (door.x - cell.x) * side.dx + (door.y - cell.y) * side.dy > 0
    }))
  }

  expect room.way_out(choose_start(edit rng, room)).size > 3
}
