// Turns each echo's path into the time and level at which it reaches each ear.
import ./rays { Vector }
import ./shape { Shape }
import ./view { Axis }

pub const sample_rate = 44_100
pub const response_length = 2 * sample_rate

// The direct sound's level while the echoes are being added up.
pub const unit = 1 << 24

const scattered = 0.4  // What a wall that's a metre straight ahead scatters back.
const relief = 0.6     // The most that a rough wall adds to a scattered path, in metres.

const ear_lead = 0.00033  // How many seconds early a sound from its own side reaches an ear.
const head_shadow = 0.8   // How much louder it is there, and how much quieter at the other ear.

pub data Listener { head: Vector, facing: Vector, samples_per_metre: F64 }

// A spot on a wall that a ray has reached, and that the listener can see. The last two fields are
// random numbers from 0 to 1.
pub data Spot { point: Vector, across: Axis, energy: F64, travelled: F64, phase: F64, depth: F64 }

// Spots wait here, with a list for each field, until there are enough to hear in vector lanes.
pub type Spots {
  count: Count = 0,
  x: [F64; batch] = [0.0; batch],
  y: [F64; batch] = [0.0; batch],
  across: [Axis; batch] = [0; batch],
  energy: [F64; batch] = [0.0; batch],
  travelled: [F64; batch] = [0.0; batch],
  phase: [F64; batch] = [0.0; batch],
  depth: [F64; batch] = [0.0; batch],
}

const batch = 256
type Count = Int where 0 <= it <= batch

data Arrival { frame: F64, level: F64 }

// No frame or level comes near this.
const most = 1 << 30

pub inline fn Listener.delay_of(self, path: F64) -> F64 { path / 2.0 * @samples_per_metre }

// Adds a sound that has come `path` metres in all, and arrives from `bearing`.
pub fn Listener.hear(self, amplitude: F64, path: F64, bearing: Vector, edit shape: Shape) {
  (left, right) = @arrivals(amplitude, path, bearing)
  add_to_ear(0, [left.frame], [left.level], edit shape)
  add_to_ear(1, [right.frame], [right.level], edit shape)
}

inline fn Listener.arrivals(
  self,
  amplitude: F64,
  path: F64,
  bearing: Vector,
) -> (Arrival, Arrival) {
  delay = @delay_of(path)
  rightness = bearing.dot(@facing.to_right())

  // The air takes its share, so that the echoes fade out and aren't cut off.
  faded = amplitude * (1.0 - (delay / F64(response_length)).powi(2))
  (arrival(faded, delay, -rightness), arrival(faded, delay, rightness))
}

// `nearness` runs from 1, for a sound on this ear's side, to -1 for one on the other side.
inline fn arrival(amplitude: F64, delay: F64, nearness: F64) -> Arrival {
  Arrival {
    frame: delay - nearness * ear_lead * F64(sample_rate),
    level: amplitude * (1.0 + head_shadow * nearness) * F64(unit),
  }
}

// Rounds each arrival to a whole frame and level.
simd fn add_to_ear(side: u32, frames: [F64], levels: [F64], edit shape: Shape) {
  require side < 2, frames.size <= batch, levels.size == frames.size

  var slots = [u32(0); batch], whole_levels = [i32(0); batch], strays = 0
  for i in 0..frames.size {
    strays += Int(
      not ((frames[i] >= 0.0) & (frames[i] < F64(most)) & (levels[i].abs() < F64(most)))
    )
    slots[i] = 2 * u32(i32(frames[i].round().to_int_clamped(0, most))) + side
    whole_levels[i] = i32(levels[i].round().to_int_clamped(-most, most))
  }

  if strays > 0 { panic("no echo is that early, late or loud") }
  shape.add(slots[..frames.size], whole_levels[..frames.size])
}

pub fn Spots.new() -> Spots { Spots {} }

pub fn Spots.room(self) -> Int { batch - @count }

pub inline fn Spots.push(edit self, spot: Spot) {
  at = @count
  (@x[at], @y[at], @across[at]) = (spot.point.x, spot.point.y, spot.across)
  (@energy[at], @travelled[at]) = (spot.energy, spot.travelled)
  (@phase[at], @depth[at]) = (spot.phase, spot.depth)
  @count = at + 1
}

inline fn Spots.get(self, at: Size) -> Spot {
  Spot {
    point: Vector { x: @x[at], y: @y[at] },
    across: @across[at],
    energy: @energy[at],
    travelled: @travelled[at],
    phase: @phase[at],
    depth: @depth[at],
  }
}

// Adds what each spot scatters back, and empties the list.
pub simd fn Listener.hear_spots(self, edit spots: Spots, edit shape: Shape) {
  var left_frames = [0.0; batch], left_levels = [0.0; batch]
  var right_frames = [0.0; batch], right_levels = [0.0; batch]
  count = spots.count
  for i in 0..count {
    (left, right) = @scatter_from(spots.get(i))
    (left_frames[i], left_levels[i]) = (left.frame, left.level)
    (right_frames[i], right_levels[i]) = (right.frame, right.level)
  }

  add_to_ear(0, left_frames[..count], left_levels[..count], edit shape)
  add_to_ear(1, right_frames[..count], right_levels[..count], edit shape)
  spots.count = 0
}

inline fn Listener.scatter_from(self, spot: Spot) -> (Arrival, Arrival) {
  offset = spot.point.plus(@head.times(-1.0))
  distance = offset.length()
  bearing = offset.times(1.0 / distance)
  squareness = if spot.across == 1 { bearing.x.abs() } else { bearing.y.abs() }

  // A rough wall returns each part of a sound with its own phase, and a little late. So the scatter
  // can't cancel a sharp echo and make a false gap.
  sign = if spot.phase < 0.5 { 1.0 } else { -1.0 }
  path = spot.travelled + distance + relief * (0.1 + 0.9 * spot.depth)
  @arrivals(sign * (spot.energy * scattered * squareness / distance).sqrt(), path, bearing)
}
