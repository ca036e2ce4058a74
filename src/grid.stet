// Places and directions. A cell is a metre square, x runs east and y runs south.

pub data Cell { x: Int, y: Int }

// These are in clockwise order.
pub table Heading | dx: Int | dy: Int {
  north           | 0       | -1
  northeast       | 1       | -1
  east            | 1       | 0
  southeast       | 1       | 1
  south           | 0       | 1
  southwest       | -1      | 1
  west            | -1      | 0
  northwest       | -1      | -1
}

pub data Position { cell: Cell, heading: Heading }

pub const sides: List<Heading> = [:north, :east, :south, :west]

// Turns clockwise by this many eighths of a circle.
pub fn Heading.turned(self, eighths: Int) -> Heading {
  claim Int(result) == (Int(self) + eighths).floor_mod(8)

  Heading.all[(Int(self) + eighths).floor_mod(8)]
}

pub fn Heading.opposite(self) -> Heading {
  claim result.dx == -@dx and result.dy == -@dy

  @turned(4)
}

pub fn Cell.next(self, heading: Heading) -> Cell { Cell { x: @x + heading.dx, y: @y + heading.dy } }

pub spec fn is_step(from: Cell, way: Heading, to: Cell) -> Bool {
  to.x == from.x + way.dx and to.y == from.y + way.dy
}

// Says that the cell is in a rectangle whose northwest corner is the origin.
pub spec fn Cell.is_within(self, width: Int, depth: Int) -> Bool {
  0 <= @x < width and 0 <= @y < depth
}
