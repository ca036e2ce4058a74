// Invents the rooms of a game, which get larger and more cluttered as it goes on.
import random { Rng }
import ./grid { Cell, Heading }
import ./room { Room }

pub table Stage | shortest: Size | longest: Size | door_width: Size | has_bend: Bool | pillars: Size
    | title: Str {
  cellar  | 5  | 7  | 3 | false | 0 | "a small cellar with a wide doorway"
  hall    | 7  | 10 | 2 | false | 0 | "a bare hall"
  gallery | 8  | 11 | 2 | true  | 0 | "a gallery that bends around a corner"
  crypt   | 9  | 12 | 2 | false | 3 | "a crypt with pillars"
  vault   | 10 | 13 | 1 | true  | 2 | "a vault with a bend, pillars and a narrow door"
}

pub fn invent_room(edit rng: Rng, stage: Stage) -> Room {
  width = rng.between(stage.shortest, stage.longest)
  depth = rng.between(stage.shortest, stage.longest)
  outline = rectangle(Cell { x: 0, y: 0 }, width, depth)

  var floor = copy outline
  if stage.has_bend { floor = floor.difference(corner(edit rng, width, depth)) }
  doorway = choose_doorway(edit rng, floor, outline, stage.door_width)
  for _ in 0..stage.pillars { add_pillar(edit rng, edit floor) }

  Room.new(floor, doorway)
}

// Picks a cell from the half of the room that's further from the doorway.
pub fn choose_start(edit rng: Rng, room: Room) -> Cell {
  claim room.is_open(result)

  cells = room.open_cells()
  cells[cells.size / 2 + rng.below(cells.size - cells.size / 2)]
}

fn rectangle(origin: Cell, width: Size, depth: Size) -> Set<Cell> {
  var cells = Set<Cell>()
  for y in 0..depth {
    for x in 0..width { cells.add(Cell { x: origin.x + x, y: origin.y + y }) }
  }

  cells
}

// Returns one corner of the floor, from a third to a half as long as it each way.
fn corner(edit rng: Rng, width: Size, depth: Size) -> Set<Cell> {
  cut_width = rng.between(width.ceil_div(3), width / 2)
  cut_depth = rng.between(depth.ceil_div(3), depth / 2)
  origin = Cell { x: rng.below(2) * (width - cut_width), y: rng.below(2) * (depth - cut_depth) }
  rectangle(origin, cut_width, cut_depth)
}

// Returns a run of cells in the outer wall that all have floor in front of them.
fn choose_doorway(edit rng: Rng, floor: Set<Cell>, outline: Set<Cell>, width: Size) -> Set<Cell> {
  var choices = List<List<Cell>>()
  for first in floor {
    for outward in grid.sides {
      if outline.has(first.next(outward)) { continue }
      along = outward.turned(2)
      sill =
        List.filled_by(width, i => Cell { x: first.x + i * along.dx, y: first.y + i * along.dy })
      if sill.all(cell => floor.has(cell)) { choices.push(sill.map(cell => cell.next(outward))) }
    }
  }

  Set.of(rng.choice(choices) else panic("every stage has a wall that's longer than its door"))
}

// A pillar has floor all around it, so it never blocks a path or the doorway.
fn add_pillar(edit rng: Rng, edit floor: Set<Cell>) {
  choices = floor.keys().filter(cell => Heading.all.all(heading => floor.has(cell.next(heading))))
  _ = floor.swap_remove(rng.choice(choices) else panic("every stage has space for its pillars"))
}
