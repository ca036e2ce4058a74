import random
import ./stages

test "a patch that's sure is seen or hidden from end to end, and nearly all are sure" (
  seed: u64,
  stage: stages.Stage,
) {
  var rng = random.new(seed)
  walls = Walls.new(stages.invent_room(edit rng, stage))
  from = rng.choice(walls.floor()) else panic("a room has a floor")
  view = View.new(walls, from)

  var unsure = 0, total = 0
  for cell in walls.floor() {
    for side in grid.sides.filter(way => not walls.is_floor(cell.next(way))) {
      across = side.dx.abs()
      normal = Vector { x: F64(-side.dx), y: F64(-side.dy) }
      middle = turned(rays.center(cell).plus(normal.times(-0.5)), across)
      for step in 0..per_metre {
        number = (middle.y - 0.5).to_int_clamped() * per_metre + step
        sight = view.sight(patch(across, middle.x.to_int_clamped(), number))
        (unsure, total) = (unsure + Int(sight == :unsure), total + 1)
        expect (sight == :doorway) == walls.is_doorway(cell.next(side))
        if sight is :unsure | :doorway { continue }

        for part in [2e-4, 1.0 - 2e-4] {
          point = turned(Vector { x: middle.x, y: (F64(number) + part) / F64(per_metre) }, across)
          expect walls.can_see(from, point, normal) == (sight == :seen)
        }
      }
    }
  }

  expect 10 * unsure < total
}
