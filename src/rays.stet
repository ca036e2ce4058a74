// Follows straight lines through a room until they meet a wall or leave by the doorway.
import ./grid { Cell, Heading }
import ./room { Room }

// A point or a direction, in metres.
pub data Vector { x: F64, y: F64 }

// `normal` points out of the wall, and `cell` is the open one in front of it.
pub data Hit { point: Vector, cell: Cell, normal: Vector, distance: F64 }

type Tile = wall | floor | doorway

// The room as a flat table, which is quicker than a Map for the many lookups of each click.
pub type Walls { origin: Cell, width: Size, tiles: List<Tile> }

pub fn center(cell: Cell) -> Vector { Vector { x: F64(cell.x) + 0.5, y: F64(cell.y) + 0.5 } }

pub fn Vector.dot(self, other: Vector) -> F64 { @x * other.x + @y * other.y }

pub fn Vector.times(self, factor: F64) -> Vector { Vector { x: @x * factor, y: @y * factor } }

pub fn Vector.plus(self, other: Vector) -> Vector { Vector { x: @x + other.x, y: @y + other.y } }

pub fn Vector.length(self) -> F64 { @dot(self).sqrt() }

// Turns a quarter of a circle clockwise.
pub fn Vector.to_right(self) -> Vector { Vector { x: -@y, y: @x } }

pub fn Walls.new(room: Room) -> Walls {
  claim every size: Size {
    if room.fits(size) { result.fits(size) }
  }

  (first, last) = room.bounds()
  var tiles = List<Tile>()
  for y in first.y..last.y + 1 {
    invariant tiles.size == (y - first.y) * (last.x - first.x + 1)

    for x in first.x..last.x + 1 {
      cell = Cell { x, y }
      tiles.push(
        if room.is_doorway(cell) { :doorway } else if room.is_open(cell) { :floor } else { :wall }
      )
    }
  }

  Walls { origin: first, width: last.x - first.x + 1, tiles }
}

fn Walls.tile(self, cell: Cell) -> Tile {
  @tiles[(cell.y - @origin.y) * @width + cell.x - @origin.x]
}

pub fn Walls.is_floor(self, cell: Cell) -> Bool { @tile(cell) == :floor }

pub fn Walls.is_doorway(self, cell: Cell) -> Bool { @tile(cell) == :doorway }

// Returns the northwest and southeast cells of the smallest rectangle that holds the floor.
pub fn Walls.floor_bounds(self) -> (Cell, Cell) {
  last = Cell { x: @origin.x + @width - 2, y: @origin.y + @tiles.size / @width - 2 }
  (@origin.next(:southeast), last)
}

// Returns whether the floor is within this many cells of the origin, to the east and south.
pub fn Walls.fits(self, size: Size) -> Bool {
  (first, last) = @floor_bounds()
  min(first.x, first.y) >= 0 and max(last.x, last.y) < size
}

fn cells_between(first: Cell, last: Cell) -> List<Cell> {
  width = last.x - first.x + 1
  List.filled_by(width * (last.y - first.y + 1), i => {
    Cell { x: first.x + i % width, y: first.y + i / width }
  })
}

pub fn Walls.floor(self) -> List<Cell> {
  (first, last) = @floor_bounds()
  cells_between(first, last).filter(cell => @is_floor(cell))
}

// Covers all that isn't floor within the floor's bounds. Each rectangle is its first and last
// cells.
pub fn Walls.solid_rectangles(self) -> List<(Cell, Cell)> {
  (first, last) = @floor_bounds()
  var rectangles = List<(Cell, Cell)>(), covered = Set<Cell>()
  for start in cells_between(first, last) {
    if @is_floor(start) or covered.has(start) { continue }

    var end = start
    for way in [Heading.east, :south] {
      while end.next(way).x <= last.x
          and end.next(way).y <= last.y
          and not cells_between(start, end.next(way)).any(cell => @is_floor(cell)) {
        end = end.next(way)
      }
    }

    covered.extend(cells_between(start, end))
    rectangles.push((start, end))
  }

  rectangles
}

// Returns the grid points at which the edge of the floor isn't straight.
pub fn Walls.corners(self) -> List<Vector> {
  (first, last) = @floor_bounds()
  cells_between(first, last.next(:southeast)).filter_map(cell => {
    (here, west) = (@is_floor(cell), @is_floor(cell.next(:west)))
    (north, northwest) = (@is_floor(cell.next(:north)), @is_floor(cell.next(:northwest)))
    is_straight = (here == west and north == northwest) or (here == north and west == northwest)
    if is_straight { none } else { Vector { x: F64(cell.x), y: F64(cell.y) } }
  })
}

// Returns none if the ray leaves by the doorway. The direction has length 1, and `start` is the
// cell that `from` is in, which rounding would leave in doubt for a point on a wall.
pub fn Walls.cast(self, from: Vector, start: Cell, direction: Vector) -> Hit? {
  var along_x = AxisWalk.new(from.x - F64(start.x), direction.x)
  var along_y = AxisWalk.new(from.y - F64(start.y), direction.y)
  var cell = start
  loop {
    is_x_next = along_x.next < along_y.next
    (dx, dy) = if is_x_next { (along_x.step, 0) } else { (0, along_y.step) }
    ahead = Cell { x: cell.x + dx, y: cell.y + dy }
    match @tile(ahead) {
      :floor => cell = ahead
      :doorway => return none
      :wall => {
        distance = if is_x_next { along_x.next } else { along_y.next }
        normal = Vector { x: F64(-dx), y: F64(-dy) }
        return Hit { point: from.plus(direction.times(distance)), cell, normal, distance }
      }
    }

    if is_x_next { along_x.next += along_x.spacing } else { along_y.next += along_y.spacing }
  }
}

// Returns whether a point on a wall faces the center of a cell, with nothing in front of it.
pub fn Walls.can_see(self, from: Cell, point: Vector, normal: Vector) -> Bool {
  offset = point.plus(center(from).times(-1.0))
  distance = offset.length()
  bearing = offset.times(1.0 / distance)
  if bearing.dot(normal) >= 0.0 { return false }

  seen = @cast(center(from), from, bearing) else return false
  seen.distance >= distance - 1e-6
}

// The distances along a ray at which it crosses one set of grid lines.
data AxisWalk { next: F64, spacing: F64, step: Int }

// `offset` is how far into its cell the ray starts, and `rate` how fast it moves along this axis.
fn AxisWalk.new(offset: F64, rate: F64) -> AxisWalk {
  if rate == 0.0 {
    return AxisWalk { next: F64.infinity(), spacing: 0.0, step: 0 }
  }

  spacing = 1.0 / rate.abs()
  if rate > 0.0 {
    AxisWalk { next: (1.0 - offset) * spacing, spacing, step: 1 }
  } else {
    AxisWalk { next: offset * spacing, spacing, step: -1 }
  }
}
