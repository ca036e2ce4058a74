// The acoustics as they were first written, one ray and one echo at a time. The tests compare every
// tap with these. Of the game's code they use only the room and the plain walk in rays.stet, which
// rays.tests checks by itself.
import math { tau }
import random { Rng }
import ./grid { Cell, Heading, Position }
import ./plain
import ./rays { Hit, Vector, Walls }
import ./room { Room }

const sample_rate = 44_100
const response_length = 2 * sample_rate
const speed_of_sound = 343.0

const ray_count = 1440
const beam_width = 8.0.to_radians()  // The standard deviation of the beam's bell curve.
const beam_floor = 0.006  // What still goes sideways and backward.
const mirrored = 0.25  // What a wall that's a metre straight ahead returns as a sharp echo.
const scattered = 0.4  // What it scatters back besides.
const reflected = 0.68  // What's left of a ray after each bounce.
const roughness = 0.3  // The chance that a ray bounces in a random direction.
const relief = 0.6  // The most that a rough wall adds to a scattered path, in metres.
const faintest = 1e-10

const ear_lead = 0.00033  // How many seconds early a sound from its own side reaches an ear.
const head_shadow = 0.8   // How much louder it is there, and how much quieter at the other ear.

// The direct sound's size while the echoes are being added up.
const unit = 1 << 24
const max_weight = 7_864_320

// How many times longer echoes take than in real air, which helps a beginner to tell them apart.
pub type Slowdown = Int where 1 <= it <= 4

// `direct_gain` is the tap with which the click itself reaches each ear.
pub data Echoes { left: List<i32>, right: List<i32>, direct_gain: Int }

// Returns how many samples an echo is delayed by each metre that its wall is further away.
fn samples_per_metre(slowdown: Slowdown) -> F64 {
  2.0 * F64(slowdown * sample_rate) / speed_of_sound
}

pub fn echoes(room: Room, position: Position, slowdown: Slowdown) -> Echoes {
  require room.is_open(position.cell), not room.is_doorway(position.cell)

  walls = Walls.new(room)
  var listener = Listener.new(position, slowdown)
  for side in grid.sides { listener.hear_sharp_echo(walls, direction_of(side)) }

  // The seed is fixed so that a position always sounds the same.
  var rng = random.new(0)
  for ray in 0..ray_count {
    angle = tau * (F64(ray) + 0.5) / F64(ray_count)
    listener.follow_ray(edit rng, walls, Vector { x: angle.cos(), y: angle.sin() })
  }

  // Both ears get the same scale, which is the largest that can't make a sum wrap.
  full_weight = max(unit, max(plain.weight(listener.left), plain.weight(listener.right)))
  Echoes {
    left: listener.left.map(level => i32(Int(level) * max_weight / full_weight)),
    right: listener.right.map(level => i32(Int(level) * max_weight / full_weight)),
    direct_gain: unit * max_weight / full_weight,
  }
}

fn direction_of(heading: Heading) -> Vector {
  step = Vector { x: F64(heading.dx), y: F64(heading.dy) }
  step.times(1.0 / step.length())
}

type Listener {
  cell: Cell,
  head: Vector,
  facing: Vector,
  samples_per_metre: F64,
  left: List<i32>,
  right: List<i32>,
}

fn Listener.new(position: Position, slowdown: Slowdown) -> Listener {
  var direct = List.filled(response_length, i32(0))
  direct[0] = unit
  Listener {
    cell: position.cell,
    head: rays.center(position.cell),
    facing: direction_of(position.heading),
    samples_per_metre: samples_per_metre(slowdown),
    left: direct,
    right: direct,
  }
}

// Returns the energy that the mouth sends in a direction, which is 1 straight ahead.
fn Listener.beam(self, direction: Vector) -> F64 {
  off_axis = direction.dot(@facing.to_right()).atan2(direction.dot(@facing)) / beam_width
  beam_floor + (1.0 - beam_floor) * (-0.5 * off_axis * off_axis).exp()
}

fn Listener.hear_sharp_echo(edit self, walls: Walls, direction: Vector) {
  hit = walls.cast(@head, @cell, direction) else return
  @hear((@beam(direction) * mirrored / hit.distance).sqrt(), 2.0 * hit.distance, direction)
}

fn Listener.follow_ray(edit self, edit rng: Rng, walls: Walls, launch: Vector) {
  rays_in_beam = F64(ray_count) * beam_width / tau.sqrt()
  var energy = @beam(launch) / rays_in_beam, travelled = 0.0
  var point = @head, cell = @cell, direction = launch
  while energy > faintest and @delay_of(travelled) < F64(response_length) {
    hit = walls.cast(point, cell, direction) else return
    travelled += hit.distance
    @hear_scatter(edit rng, walls, hit, energy, travelled)

    energy *= reflected
    (point, cell, direction) = (hit.point, hit.cell, bounce(edit rng, direction, hit.normal))
  }
}

fn Listener.hear_scatter(
  edit self,
  edit rng: Rng,
  walls: Walls,
  hit: Hit,
  energy: F64,
  travelled: F64,
) {
  offset = hit.point.plus(@head.times(-1.0))
  distance = offset.length()
  bearing = offset.times(1.0 / distance)
  squareness = -bearing.dot(hit.normal)
  if squareness <= 0.0 { return }

  // The spot is only heard if there's nothing in front of it.
  seen = walls.cast(@head, @cell, bearing) else return
  if seen.distance < distance - 1e-6 { return }

  // A rough wall returns each part of a sound with its own phase, and a little late. So the scatter
  // can't cancel a sharp echo and make a false gap.
  sign = if rng.chance(0.5) { 1.0 } else { -1.0 }
  path = travelled + distance + relief * (0.1 + 0.9 * rng.float())
  @hear(sign * (energy * scattered * squareness / distance).sqrt(), path, bearing)
}

fn bounce(edit rng: Rng, direction: Vector, normal: Vector) -> Vector {
  if not rng.chance(roughness) {
    return direction.plus(normal.times(-2.0 * direction.dot(normal)))
  }

  along = 2.0 * rng.float() - 1.0
  normal.times((1.0 - along * along).sqrt()).plus(normal.to_right().times(along))
}

fn Listener.delay_of(self, path: F64) -> F64 { path / 2.0 * @samples_per_metre }

// Adds a sound that has come `path` metres in all, and arrives from `bearing`.
fn Listener.hear(edit self, amplitude: F64, path: F64, bearing: Vector) {
  delay = @delay_of(path)
  rightness = bearing.dot(@facing.to_right())

  // The air takes its share, so that the echoes fade out and aren't cut off.
  faded = amplitude * (1.0 - (delay / F64(response_length)).powi(2))
  add_arrival(edit @left, faded, delay, -rightness)
  add_arrival(edit @right, faded, delay, rightness)
}

// `nearness` runs from 1, for a sound on this ear's side, to -1 for one on the other side.
fn add_arrival(edit ear: [i32], amplitude: F64, delay: F64, nearness: F64) {
  at = nearest(delay - nearness * ear_lead * F64(sample_rate))
  if at < ear.size {
    ear[at] += i32(nearest(amplitude * (1.0 + head_shadow * nearness) * F64(unit)))
  }
}

fn nearest(x: F64) -> Int {
  x.round().to_int() else panic("delays and amplitudes are finite")
}
