// Flies a ray from wall to wall. It gives exactly the answers of `Walls.cast` and `Walls.can_see`,
// to the last bit, but visits no cells and has no branch that depends on the ray's direction.
//
// Each axis is mirrored whenever the ray moves backward along it, so the ray always moves forward.
// Pairs are [x, y], and a *quadrant* has bit 0 set if x is mirrored, and bit 1 if y is.
import ./grid { Cell }
import ./rays { Hit, Vector, Walls }
import ./view { Axis, Patch, Sight, View }

// The floor of every room is within this many cells of the origin.
pub const max_size = 13

type Pair = [F64; 2]
type Quadrant = Int where 0 <= it < 4

// A mirrored cell or grid line, plus 16 so that it isn't negative. A cell has its near line's
// number.
type Line = Int where 0 <= it < 32

const signs: [Pair; 4] = [[1.0, 1.0], [-1.0, 1.0], [1.0, -1.0], [-1.0, -1.0]]
const quadrant_bits: [Pair; 4] = [[0.0, 0.0], [1.0, 0.0], [0.0, 1.0], [1.0, 1.0]]

// A rectangle of cells, as a ray in one quadrant meets its sides.
data Block { near_x: Line, far_x: Line, near_y: Line, far_y: Line }

// A room as an outline and some solid blocks, for each quadrant.
pub type Scene { pub readonly walls: Walls, outlines: [Block; 4], blocks: [List<Block>; 4] }

pub fn Scene.new(take walls: Walls) -> Scene {
  // The game is proved to meet this. It's checked as well, for the rooms that tests draw.
  proved require walls.fits(max_size)
  require walls.fits(max_size)

  (first, last) = walls.floor_bounds()
  solid = walls.solid_rectangles()
  var outlines = [Block.new(first, last, 0); 4], blocks: [List<Block>; 4] = [[], [], [], []]
  for quadrant in 0..4 {
    outlines[quadrant] = Block.new(first, last, quadrant)
    blocks[quadrant] = solid.map(((from, to)) => Block.new(from, to, quadrant))
  }

  Scene { walls, outlines, blocks }
}

fn Block.new(first: Cell, last: Cell, quadrant: Quadrant) -> Block {
  (from, to) = (mirrored(first, quadrant), mirrored(last, quadrant))
  Block {
    near_x: min(from.0, to.0),
    far_x: max(from.0, to.0) + 1,
    near_y: min(from.1, to.1),
    far_y: max(from.1, to.1) + 1,
  }
}

inline fn mirrored(cell: Cell, quadrant: Quadrant) -> (Line, Line) {
  flipped(cell.x + 16, cell.y + 16, quadrant)
}

inline fn flipped(x: Line, y: Line, axes: Quadrant) -> (Line, Line) {
  (x ^ (-(axes & 1) & 31), y ^ (-(axes >> 1) & 31))
}

// The distances at which a ray crosses each grid line, where its next is at index 32. Those behind
// it are negative and in reverse order, so a block that's behind it seems to be left before it's
// entered.
pub type CrossingTable { distances: [Pair; 64] }

pub fn CrossingTable.new() -> CrossingTable {
  var distances = [[0.0; 2]; 64]
  for i, edit pair in distances { pair = [-1e300 * F64(i + 1); 2] }
  CrossingTable { distances }
}

pub type Ray {
  quadrant: Quadrant,
  cell_x: Line,
  cell_y: Line,
  at: Pair,
  rate: Pair,     // Its direction, which is never along a grid line.
  spacing: Pair,  // How far it goes between grid lines.
  first: Pair,    // How far it goes to the next ones.
}

// `lines` are the far sides of the cell that the ray stopped in.
pub data Landing { distance: F64, across: Axis, sight: Sight, lines: Pair }

// Starts from the center of a cell.
pub inline fn Ray.new(cell: Cell, direction: Vector) -> Ray {
  quadrant = Int(direction.x < 0.0) + 2 * Int(direction.y < 0.0)
  (cell_x, cell_y) = mirrored(cell, quadrant)
  spacing = [1.0 / direction.x.abs(), 1.0 / direction.y.abs()]
  Ray {
    quadrant,
    cell_x,
    cell_y,
    at: [F64(cell_x) - 15.5, F64(cell_y) - 15.5],
    rate: [direction.x.abs(), direction.y.abs()],
    spacing,
    first: [0.5 * spacing[0], 0.5 * spacing[1]],
  }
}

pub inline fn Ray.point(self) -> Vector { unmirrored(@at, @quadrant) }

inline fn unmirrored(pair: Pair, quadrant: Quadrant) -> Vector {
  Vector { x: pair[0] * signs[quadrant][0], y: pair[1] * signs[quadrant][1] }
}

// Adding `to_fixed` to a coordinate leaves it, plus 16, in the float's low bits, with this many
// after the point. It also takes off two units, so a point on a wall is in the cell before that
// wall.
const point_bits = 20
const metre = 1 << point_bits
const to_fixed = F64(1 << (52 - point_bits)) + 16.0 - 2.0 / F64(metre)

// Moves to the next wall, which is seen from the cell that the view is for.
pub inline fn Ray.fly(
  edit self,
  scene: Scene,
  sights: View,
  viewpoint: Cell,
  edit crossings: CrossingTable,
) -> Landing {
  distance = @distance_to_wall(scene, edit crossings)
  var fixed = [0.0; 2], lines = [0.0; 2]
  for k in 0..2 { fixed[k] = distance.mul_add(@rate[k], @at[k] + to_fixed) }
  for k in 0..2 { lines[k] = distance.mul_add(@rate[k], @at[k] - 1e-9).ceil() }
  (x, y) = (Int(fixed[0].bits() % (32 * metre)), Int(fixed[1].bits() % (32 * metre)))

  // The wall is on the axis where the ray is nearer the end of its cell. If it's near a grid line
  // on the other axis too, only the plain walk can say how the rounding falls. `is_across` is a
  // mask, so that nothing branches on it.
  is_across = (y % metre - x % metre) >> 63
  if ((x ^ ((x ^ y) & is_across)) + 16) & (metre - 1) < 32 {
    cell = @cell()
    hit = scene.walls.cast(@point(), cell, unmirrored(@rate, @quadrant))
      else return Landing { distance, across: 0, sight: :doorway, lines }
    return @land_at(hit, scene.walls, viewpoint)
  }

  (@cell_x, @cell_y) = (x / metre, y / metre)
  for k in 0..2 { @at[k] += @rate[k] * distance }

  (real_x, real_y) = (x ^ -(@quadrant & 1), y ^ -(@quadrant >> 1))
  (on_x, on_y) = (patch_at(1, real_x, real_y), patch_at(0, real_y, real_x))
  var sight = sights.sight(on_y ^ ((on_x ^ on_y) & is_across))
  across = is_across & 1
  if sight == :unsure {
    sight = look(scene.walls, viewpoint, @point(), across, @quadrant)
  }

  Landing { distance, across, sight, lines }
}

// The coordinates are in fixed point, and the first is nearly a whole number.
inline fn patch_at(across: Axis, line: Int, along: Int) -> Patch {
  view.patch(
    across,
    ((line + metre / 2) >> point_bits) & 15,
    (along >> (point_bits - view.patch_bits)) & 255,
  )
}

inline fn Ray.cell(self) -> Cell {
  (x, y) = flipped(@cell_x, @cell_y, @quadrant)
  Cell { x: x - 16, y: y - 16 }
}

inline fn Ray.land_at(edit self, hit: Hit, walls: Walls, viewpoint: Cell) -> Landing {
  (@cell_x, @cell_y) = mirrored(hit.cell, @quadrant)
  for k in 0..2 { @at[k] += @rate[k] * hit.distance }
  across = Int(hit.normal.x != 0.0)
  Landing {
    distance: hit.distance,
    across,
    sight: look(walls, viewpoint, hit.point, across, @quadrant),
    lines: [F64(@cell_x - 15), F64(@cell_y - 15)],
  }
}

// The plain walk finds each crossing by adding the spacing to the last, so this has to as well.
inline fn Ray.distance_to_wall(self, scene: Scene, edit crossings: CrossingTable) -> F64 {
  var next = @first
  for i in 0..max_size {
    crossings.distances[32 + i] = next
    for k in 0..2 { next[k] += @spacing[k] }
  }

  (x, y) = (31 - @cell_x, 31 - @cell_y)
  at = crossings.distances
  outline = scene.outlines[@quadrant]
  var distance = lesser(at[x + outline.far_x][0], at[y + outline.far_y][1])
  for block in scene.blocks[@quadrant] {
    enter = greater(at[x + block.near_x][0], at[y + block.near_y][1])
    leave = lesser(at[x + block.far_x][0], at[y + block.far_y][1])
    distance = lesser(if enter <= leave { enter } else { F64.infinity() }, distance)
  }

  distance
}

// These take one instruction, where `min` and `max` take several to handle NaN.
inline fn lesser(a: F64, b: F64) -> F64 {
  if a < b { a } else { b }
}

inline fn greater(a: F64, b: F64) -> F64 {
  if a > b { a } else { b }
}

fn look(walls: Walls, viewpoint: Cell, point: Vector, across: Axis, quadrant: Quadrant) -> Sight {
  normal = unmirrored([F64(-across), F64(across - 1)], quadrant)
  if walls.can_see(viewpoint, point, normal) { :seen } else { :hidden }
}

// Bounces as off a mirror.
pub inline fn Ray.reflect(edit self, landing: Landing) { @reverse(2 - landing.across, landing) }

// Bounces in a new direction, whose part along the wall is `along`. That's to the right of the
// wall's normal, and is between -1 and 1 but never 0.
pub inline fn Ray.scatter(edit self, landing: Landing, along: F64) {
  wall_axis = 2 - landing.across
  is_wall_axis = quadrant_bits[wall_axis]
  (away, aside) = ((1.0 - along * along).sqrt(), along.abs())
  (away_spacing, aside_spacing) = (1.0 / away, 1.0 / aside)
  for k in 0..2 {
    @rate[k] = if is_wall_axis[k] > 0.0 { away } else { aside }
  }

  for k in 0..2 {
    @spacing[k] = if is_wall_axis[k] > 0.0 { away_spacing } else { aside_spacing }
  }

  // The ray was moving to the normal's right if it's at a north or south wall and both axes or
  // neither are mirrored, or at an east or west wall and just one is.
  turns_back = (Int(along < 0.0) ^ @quadrant ^ (@quadrant >> 1) ^ landing.across) & 1
  @reverse(wall_axis | (3 * turns_back), landing)
}

// Mirrors these axes, so that the near side of the cell becomes the far one.
inline fn Ray.reverse(edit self, axes: Quadrant, landing: Landing) {
  (sign, back) = (signs[axes], quadrant_bits[axes])
  for k in 0..2 {
    @first[k] = (landing.lines[k] - back[k] - @at[k]) * (@spacing[k] * sign[k])
  }

  for k in 0..2 { @at[k] *= sign[k] }
  (@cell_x, @cell_y) = flipped(@cell_x, @cell_y, axes)
  @quadrant ^= axes
}
