import random { Rng }
import ./drawn
import ./room { Room }
import ./stages

// Follows a ray both ways for some bounces, and compares every landing.
fn compare(room: Room, viewpoint: Cell, launch: Vector, alongs: [F64?]) {
  scene = Scene.new(Walls.new(room))
  sights = View.new(scene.walls, viewpoint)
  var ray = Ray.new(viewpoint, launch), crossings = CrossingTable.new()
  var point = rays.center(viewpoint), cell = viewpoint, direction = launch
  for choice in alongs {
    landing = ray.fly(scene, sights, viewpoint, edit crossings)
    hit = scene.walls.cast(point, cell, direction) else {
      expect landing.sight == :doorway
      return
    }

    expect landing.distance == hit.distance and ray.point() == hit.point
    expect landing.across == Int(hit.normal.x != 0.0)
    expect landing.sight
      == if scene.walls.can_see(viewpoint, hit.point, hit.normal) { :seen } else { :hidden }

    (point, cell) = (hit.point, hit.cell)
    if choice is some(along) {
      ray.scatter(landing, along)
      direction =
        hit.normal.times((1.0 - along * along).sqrt()).plus(hit.normal.to_right().times(along))
    } else {
      ray.reflect(landing)
      direction = direction.plus(hit.normal.times(-2.0 * direction.dot(hit.normal)))
    }
  }
}

fn any_floor(edit rng: Rng, room: Room) -> Cell {
  rng.choice(Walls.new(room).floor()) else panic("a room has a floor")
}

fn toward(x: F64, y: F64) -> Vector { Vector { x, y }.times(1.0 / Vector { x, y }.length()) }

test "a ray lands just where the plain walk does" (seed: u64, stage: stages.Stage) {
  var rng = random.new(seed)
  room = stages.invent_room(edit rng, stage)
  for _ in 0..10 {
    alongs = List.filled_by(50, _ => if rng.chance(0.3) { 2.0 * rng.float() - 1.0 } else { none })
    compare(room, any_floor(edit rng, room), toward(rng.normal(), rng.normal()), alongs)
  }
}

test "a ray that's aimed at or just beside a grid point lands where the plain walk does" (
  seed: u64,
  stage: stages.Stage,
) {
  var rng = random.new(seed)
  room = stages.invent_room(edit rng, stage)
  for miss in [0.0, 1e-15, -1e-12, 1e-9, -1e-6, 2e-6, 1.5e-5, -1.7e-5, 1e-4] {
    aim = toward(F64(rng.between(-4, 3)) + 0.5 + miss, F64(rng.between(-4, 3)) + 0.5)
    compare(room, any_floor(edit rng, room), aim, List.filled(50, none))
  }
}

const maze = """
  ###D#####
  #.......#
  #.##..#.#
  #.#..#..#
  #.#.D...#
  #....##.#
  #########
  """

test "every diagonal ray lands where the plain walk does, in a room that no stage would make" {
  room = drawn.room(maze)
  for cell in Walls.new(room).floor() {
    for (x, y) in [(1.0, 1.0), (-1.0, 1.0), (3.0, -1.0), (-1.0, -3.0), (0.7, 0.2), (1e-9, 1.0)] {
      compare(room, cell, toward(x, y), [none, none, none, 1e-9, none, -0.999_999, none, none])
    }
  }
}
