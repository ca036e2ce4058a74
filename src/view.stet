// What the listener can see of each patch of wall, worked out once so that a ray needn't ask at
// every bounce.
import ./grid { Cell, Heading }
import ./rays { Vector, Walls }

// `unsure` is for a patch that the edge of a shadow may cross.
pub type Sight = unsure | seen | hidden | doorway

// The patches are numbered along each grid line, from 0.
pub const patch_bits = 4
const per_metre = 1 << patch_bits
const lines = 16
const per_line = lines * per_metre

// This is far more than the error in any point, so a point can't be in a sure patch by mistake.
const margin = 1e-4

// The axis that runs across a wall. It's 1 for a wall that faces east or west, and 0 for one that
// faces north or south. It's a number so that a ray can compute with it, and never branch on it.
pub type Axis = Int where 0 <= it <= 1
pub type Patch = Int where 0 <= it < 2 * lines * per_line

pub type View { patches: [Sight; 2 * lines * per_line] }

pub fn View.new(walls: Walls, from: Cell) -> View {
  var view = View { patches: [Sight.unsure; 2 * lines * per_line] }
  corners = walls.corners()
  for cell in walls.floor() {
    for side in grid.sides {
      if not walls.is_floor(cell.next(side)) { view.add_face(walls, corners, from, cell, side) }
    }
  }

  view
}

pub inline fn patch(across: Axis, line: Int, number: Int) -> Patch {
  (across * lines + line) * per_line + number
}

pub inline fn View.sight(self, at: Patch) -> Sight { @patches[at] }

// Fills in the metre of wall that's on one side of a cell.
fn View.add_face(
  edit self,
  walls: Walls,
  corners: [Vector],
  from: Cell,
  cell: Cell,
  side: Heading,
) {
  across = side.dx.abs()
  (line, start) = if across == 1 {
    (cell.x + max(side.dx, 0), cell.y)
  } else {
    (cell.y + max(side.dy, 0), cell.x)
  }

  edit patches = @patches[patch(across, line, start * per_metre)..][..per_metre]
  if walls.is_doorway(cell.next(side)) {
    patches.fill(:doorway)
    return
  }

  // Sight only changes along a wall where the line to it passes a corner. Here x is the way to the
  // wall, and y runs along it.
  head = turned(rays.center(from), across)
  var is_sure = [true; per_metre]
  for corner in corners {
    offset = turned(corner, across).plus(head.times(-1.0))
    stretch = (F64(line) - head.x) / offset.x
    edge = head.y + offset.y * stretch - F64(start)
    if stretch <= 1.0 or (edge - 0.5).abs() > 0.5 + margin { continue }
    for near in [edge - margin, edge + margin] {
      is_sure[(near * F64(per_metre)).to_int_clamped(0, per_metre - 1)] = false
    }
  }

  normal = Vector { x: F64(-side.dx), y: F64(-side.dy) }
  var sight = Sight.unsure
  for number in 0..per_metre {
    if not is_sure[number] {
      sight = :unsure
    } else if sight == :unsure {
      middle = Vector { x: F64(line), y: F64(start) + (F64(number) + 0.5) / F64(per_metre) }
      sight = if walls.can_see(from, turned(middle, across), normal) { :seen } else { :hidden }
    }

    patches[number] = sight
  }
}

// Swaps x and y if need be, so that x is the way to the wall.
fn turned(point: Vector, across: Axis) -> Vector {
  if across == 1 { point } else { Vector { x: point.y, y: point.x } }
}
