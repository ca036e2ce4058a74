// Turns each echo's path into the time and level at which it reaches each ear.
import hint
import ./rays { Vector }
import ./shape { Shape }

pub const sample_rate = 44_100
pub const response_length = 2 * sample_rate

// The direct sound's level while the echoes are being added up.
pub const unit = 1 << 24

const scattered = 0.4  // What a wall that's a metre straight ahead scatters back.
const relief = 0.6     // The most that a rough wall adds to a scattered path, in metres.

const ear_lead = 0.00033  // How many seconds early a sound from its own side reaches an ear.
const head_shadow = 0.8   // How much louder it is there, and how much quieter at the other ear.

pub data Listener { head: Vector, facing: Vector, samples_per_metre: F64 }

// A spot on a wall that a ray has reached, and that the listener can see. `across` is 1 if the wall
// faces east or west, and otherwise 0. The last two are random numbers from 0 to 1.
pub data Spot { point: Vector, across: Int, energy: F64, travelled: F64, phase: F64, depth: F64 }

// Spots wait here, with a list for each field, until there are enough to hear in vector lanes.
pub type Spots {
  count: Count = 0,
  x: [F64; batch] = [0.0; batch],
  y: [F64; batch] = [0.0; batch],
  across: [Int; batch] = [0; batch],
  energy: [F64; batch] = [0.0; batch],
  travelled: [F64; batch] = [0.0; batch],
  phase: [F64; batch] = [0.0; batch],
  depth: [F64; batch] = [0.0; batch],
}

const lanes = 8
const batch = 24 * lanes
type Count = Int where 0 <= it <= batch

// A frame and a level, as whole numbers.
data Arrival { frame: F64, level: F64 }

pub inline fn Listener.delay_of(self, path: F64) -> F64 { path / 2.0 * @samples_per_metre }

// Adds a sound that has come `path` metres in all, and arrives from `bearing`.
pub fn Listener.hear(self, amplitude: F64, path: F64, bearing: Vector, edit shape: Shape) {
  (left, right) = @arrivals(amplitude, path, bearing)
  shape.add(2 * whole(left.frame), whole(left.level))
  shape.add(2 * whole(right.frame) + 1, whole(right.level))
}

inline fn Listener.arrivals(
  self,
  amplitude: F64,
  path: F64,
  bearing: Vector,
) -> (Arrival, Arrival) {
  delay = @delay_of(path)
  rightness = bearing.dot(@facing.to_right())

  // The air takes its share, so that the echoes fade out and aren't cut off.
  faded = amplitude * (1.0 - (delay / F64(response_length)).powi(2))
  (arrival(faded, delay, -rightness), arrival(faded, delay, rightness))
}

// `nearness` runs from 1, for a sound on this ear's side, to -1 for one on the other side.
inline fn arrival(amplitude: F64, delay: F64, nearness: F64) -> Arrival {
  Arrival {
    frame: (delay - nearness * ear_lead * F64(sample_rate)).round(),
    level: (amplitude * (1.0 + head_shadow * nearness) * F64(unit)).round(),
  }
}

inline fn whole(x: F64) -> i32 {
  i32(x.to_int(-1 << 30, 1 << 30) else panic("delays and amplitudes are finite"))
}

pub fn Spots.new() -> Spots { Spots {} }

pub fn Spots.room(self) -> Int { batch - @count }

pub inline fn Spots.push(edit self, spot: Spot) {
  at = @count
  (@x[at], @y[at], @across[at]) = (spot.point.x, spot.point.y, spot.across)
  (@energy[at], @travelled[at]) = (spot.energy, spot.travelled)
  (@phase[at], @depth[at]) = (spot.phase, spot.depth)
  @count = at + 1
}

inline fn Spots.get(self, at: Size) -> Spot {
  Spot {
    point: Vector { x: @x[at], y: @y[at] },
    across: @across[at],
    energy: @energy[at],
    travelled: @travelled[at],
    phase: @phase[at],
    depth: @depth[at],
  }
}

// Adds what each spot scatters back, and empties the list.
pub simd fn Listener.hear_spots(self, edit spots: Spots, edit shape: Shape) {
  hint.no_inline()

  // The last row may have some old spots too, which are worked out and ignored.
  var frames = [[[i32(0); lanes]; 2]; batch / lanes], levels = [[[i32(0); lanes]; 2]; batch / lanes]
  for row in 0..spots.count.ceil_div(lanes) {
    var numbers = [[0.0; lanes]; 4]
    for k in 0..lanes {
      (left, right) = @scatter_from(spots.get(row * lanes + k))
      (numbers[0][k], numbers[1][k]) = (left.frame, right.frame)
      (numbers[2][k], numbers[3][k]) = (left.level, right.level)
    }

    for side in 0..2 {
      for k in 0..lanes { frames[row][side][k] = whole(numbers[side][k]) }
      for k in 0..lanes { levels[row][side][k] = whole(numbers[2 + side][k]) }
    }
  }

  for i in 0..spots.count {
    (row, k) = (i / lanes, i % lanes)
    for side in 0..2 {
      shape.add(2 * Int(frames[row][side][k]) + side, levels[row][side][k])
    }
  }

  spots.count = 0
}

inline fn Listener.scatter_from(self, spot: Spot) -> (Arrival, Arrival) {
  offset = spot.point.plus(@head.times(-1.0))
  distance = offset.length()
  bearing = offset.times(1.0 / distance)
  squareness = if spot.across == 1 { bearing.x.abs() } else { bearing.y.abs() }

  // A rough wall returns each part of a sound with its own phase, and a little late. So the scatter
  // can't cancel a sharp echo and make a false gap.
  sign = if spot.phase < 0.5 { 1.0 } else { -1.0 }
  path = spot.travelled + distance + relief * (0.1 + 0.9 * spot.depth)
  @arrivals(sign * (spot.energy * scattered * squareness / distance).sqrt(), path, bearing)
}
