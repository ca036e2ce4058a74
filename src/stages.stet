// Invents the rooms of a game, which get larger and more cluttered as it goes on.
import random { Rng }
import ./grid { Cell, Heading, is_step }
import ./room { Room }

pub table Stage | shortest: Size | longest: Size | door_width: Size | has_bend: Bool | pillars: Size
    | title: Str {
  cellar  | 5  | 7  | 3 | false | 0 | "a small cellar with a wide doorway"
  hall    | 7  | 10 | 2 | false | 0 | "a bare hall"
  gallery | 8  | 11 | 2 | true  | 0 | "a gallery that bends around a corner"
  crypt   | 9  | 12 | 2 | false | 3 | "a crypt with pillars"
  vault   | 10 | 13 | 1 | true  | 2 | "a vault with a bend, pillars and a narrow door"
}

pub fn invent_room(edit rng: Rng, stage: Stage) -> Room {
  // Every room has an open doorway and some floor, and is no larger than its stage allows.
  claim any cell: Cell { result.is_doorway(cell) and result.is_open(cell) }
  claim any cell: Cell { result.is_floor(cell) }
  claim result.fits(stage.longest)

  width = rng.between(stage.shortest, stage.longest)
  depth = rng.between(stage.shortest, stage.longest)
  outline = rectangle(Cell { x: 0, y: 0 }, width, depth)

  var floor = copy outline
  if stage.has_bend { floor = floor.difference(corner(edit rng, width, depth)) }
  spec south = Cell { x: width - 1, y: depth - 1 }
  prove has_sill(floor, outline, stage.door_width, Cell { x: 0, y: 0 }, :north)
    or has_sill(floor, outline, stage.door_width, south, :south)
  doorway = choose_doorway(edit rng, floor, outline, stage.door_width)
  for _ in 0..stage.pillars {
    invariant every cell in floor { cell.is_within(width, depth) }
    invariant opens_onto(doorway, floor)

    add_pillar(edit rng, edit floor)
  }

  Room.new(floor, doorway)
}

// Picks a cell from the half of the room that's further from the doorway.
pub fn choose_start(edit rng: Rng, room: Room) -> Cell {
  proved require any cell: Cell { room.is_floor(cell) }
  claim never panics
  claim room.is_open(result) and not room.is_doorway(result)

  floor = room.floor()
  further = floor.last_items(room.open_cells().size.ceil_div(2))
  further[rng.below(further.size)]
}

spec fn is_in_rectangle(cell: Cell, origin: Cell, width: Int, depth: Int) -> Bool {
  0 <= cell.x - origin.x < width and 0 <= cell.y - origin.y < depth
}

fn rectangle(origin: Cell, width: Size, depth: Size) -> Set<Cell> {
  claim every cell: Cell {
    result.has(cell) == is_in_rectangle(cell, origin, width, depth)
  }

  var cells = Set<Cell>()
  for y in 0..depth {
    for x in 0..width {
      invariant every cell: Cell {
        cells.has(cell)
          == (is_in_rectangle(cell, origin, width, y) or is_in_rectangle(cell, origin, x, y + 1))
      }

      cells.add(Cell { x: origin.x + x, y: origin.y + y })
    }
  }

  cells
}

// Returns one corner of the floor, from a third to a half as long as it each way.
fn corner(edit rng: Rng, width: Size, depth: Size) -> Set<Cell> {
  proved require depth > 0
  claim (every cell in result { cell.y > 0 }) or every cell in result { cell.y < depth - 1 }

  cut_width = rng.between(width.ceil_div(3), width / 2)
  cut_depth = rng.between(depth.ceil_div(3), depth / 2)
  origin = Cell { x: rng.below(2) * (width - cut_width), y: rng.below(2) * (depth - cut_depth) }
  rectangle(origin, cut_width, cut_depth)
}

// The doorway is no part of the floor, but is only a step from it.
spec fn opens_onto(doorway: Set<Cell>, floor: Set<Cell>) -> Bool {
  any door in doorway {
    not floor.has(door) and any sill in floor {
      not doorway.has(sill) and room.is_neighbor(door, sill) and room.is_neighbor(sill, door)
    }
  }
}

// The same, for a doorway that hasn't been chosen yet.
spec fn is_choice(doorway: [Cell], floor: Set<Cell>) -> Bool {
  doorway.size > 0 and not floor.has(doorway[0]) and any sill in floor {
    not doorway.has(sill)
      and room.is_neighbor(doorway[0], sill)
      and room.is_neighbor(sill, doorway[0])
  }
}

// Says that a doorway would fit in the north or south wall, starting beside this cell.
spec fn has_sill(
  floor: Set<Cell>,
  outline: Set<Cell>,
  width: Int,
  first: Cell,
  outward: Heading,
) -> Bool {
  outward is :north | :south
    and floor.has(first)
    and (every cell in outline { not is_step(first, outward, cell) })
    and every cell: Cell {
      if cell.y == first.y and 0 <= (first.x - cell.x) * outward.dy < width { floor.has(cell) }
    }
}

// Returns a run of cells in the outer wall that all have floor in front of them.
fn choose_doorway(edit rng: Rng, floor: Set<Cell>, outline: Set<Cell>, width: Size) -> Set<Cell> {
  proved require width > 0, every cell in floor { outline.has(cell) }
  proved require any cell in floor {
    has_sill(floor, outline, width, cell, :north) or has_sill(floor, outline, width, cell, :south)
  }

  claim opens_onto(result, floor)

  var choices = List<List<Cell>>()
  for first in floor {
    invariant every choice in choices { is_choice(choice, floor) }

    for tried, outward in grid.sides {
      invariant if tried > 0 and has_sill(floor, outline, width, first, :north) { choices.size > 0 }
      invariant if tried > 2 and has_sill(floor, outline, width, first, :south) { choices.size > 0 }

      if outline.has(first.next(outward)) { continue }
      along = outward.turned(2)
      sill =
        List.filled_by(width, i => Cell { x: first.x + i * along.dx, y: first.y + i * along.dy })
      if sill.all(cell => floor.has(cell)) {
        choice = sill.map(cell => cell.next(outward))
        prove every door in choice { door != first }
        choices.push(choice)
      }
    }
  }

  // There's always a choice, so the panic below is never reached.
  prove choices.size > 0
  Set.of(rng.choice(choices) else panic("every stage has a wall that's longer than its door"))
}

// A pillar has floor all around it, so it never blocks a path or the doorway.
fn add_pillar(edit rng: Rng, edit floor: Set<Cell>) {
  claim every cell in floor { (old floor).has(cell) }
  claim every cell in old floor {
    floor.has(cell) or every near: Cell {
      if room.is_neighbor(cell, near) { (old floor).has(near) }
    }
  }

  choices = floor.keys().filter(cell => Heading.all.all(heading => floor.has(cell.next(heading))))
  _ = floor.swap_remove(rng.choice(choices) else panic("every stage has space for its pillars"))
}
