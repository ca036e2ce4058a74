// Works out what a room's walls send back to each ear after an impulse from the mouth.
//
// The mouth throws a narrow beam ahead. A wall that's square to the listener returns one sharp
// echo, and every spot that a ray reaches scatters a little back, bounce after bounce. Whatever
// goes through the doorway is lost. Energies are fractions of the click as it's heard directly.
import math { tau }
import random
import ./flight { CrossingTable, Ray, Scene }
import ./grid { Heading, Position }
import ./hearing { Listener, Spot, Spots, response_length, sample_rate, unit }
import ./levels { Response }
import ./rays { Vector }
import ./shape { Shape }
import ./view { View }

const speed_of_sound = 343.0

const ray_count = 1440
const beam_width = 8.0.to_radians()  // The standard deviation of the beam's bell curve.
const beam_floor = 0.006  // What still goes sideways and backward.
const mirrored = 0.25  // What a wall that's a metre straight ahead returns as a sharp echo.
const reflected = 0.68  // What's left of a ray after each bounce.
const roughness = 0.3  // The chance that a ray bounces in a random direction.
const faintest = 1e-10

// Each ray's direction, and for each heading, each ray's energy.
const launches = List.filled_by(ray_count, ray => launch_direction(ray))
const energies = Heading.all.map(heading => launch_energies(heading))

// The most walls that one ray can reach, and that all of them can.
const longest_life = energies.flatten().map(energy => most_bounces(energy)).max() else 0
const most_spots = energies.map(row => row.sum(energy => most_bounces(energy))).max() else 0

// The random numbers are always the same, so that a position always sounds the same. A bounce takes
// up to four, and there are enough for every ray to last as long as it can.
const draws = random_numbers()

// How many times longer echoes take than in real air, which helps a beginner to tell them apart.
pub type Slowdown = Int where 1 <= it <= 4

// Returns how many samples an echo is delayed by each metre that its wall is further away.
pub fn samples_per_metre(slowdown: Slowdown) -> F64 {
  2.0 * F64(slowdown * sample_rate) / speed_of_sound
}

// Returns the tap with which the click itself reaches each ear.
pub fn direct_gain(response: Response) -> Int { response.ratio.of(unit) }

// Sets the response to what's heard from a position.
pub fn listen(scene: Scene, position: Position, slowdown: Slowdown, edit response: Response) {
  require scene.walls.is_floor(position.cell)

  listener = Listener {
    head: rays.center(position.cell),
    facing: direction_of(position.heading),
    samples_per_metre: samples_per_metre(slowdown),
  }

  response.set(response_length, unit, (edit shape) => {
    shape.reserve(2 * most_spots)
    shape.add([0, 1], [unit, unit])
    hear_sharp_echoes(scene, position, listener, edit shape)
    follow_rays(scene, position, listener, edit shape)
  })
}

fn hear_sharp_echoes(scene: Scene, position: Position, listener: Listener, edit shape: Shape) {
  for side in grid.sides {
    direction = direction_of(side)
    hit = scene.walls.cast(listener.head, position.cell, direction) else continue
    amplitude = (beam(listener.facing, direction) * mirrored / hit.distance).sqrt()
    listener.hear(amplitude, 2.0 * hit.distance, direction, edit shape)
  }
}

fn direction_of(heading: Heading) -> Vector {
  step = Vector { x: F64(heading.dx), y: F64(heading.dy) }
  step.times(1.0 / step.length())
}

// Returns the energy that the mouth sends in a direction, which is 1 straight ahead.
fn beam(facing: Vector, direction: Vector) -> F64 {
  off_axis = direction.dot(facing.to_right()).atan2(direction.dot(facing)) / beam_width
  beam_floor + (1.0 - beam_floor) * (-0.5 * off_axis * off_axis).exp()
}

fn launch_direction(ray: Size) -> Vector {
  angle = tau * (F64(ray) + 0.5) / F64(ray_count)
  Vector { x: angle.cos(), y: angle.sin() }
}

fn launch_energies(heading: Heading) -> List<F64> {
  rays_in_beam = F64(ray_count) * beam_width / tau.sqrt()
  launches.map(launch => beam(direction_of(heading), launch) / rays_in_beam)
}

fn most_bounces(launch_energy: F64) -> Int {
  var energy = launch_energy, bounces = 0
  while energy > faintest { (energy, bounces) = (energy * reflected, bounces + 1) }
  bounces
}

fn random_numbers() -> List<F64> {
  var rng = random.new(0)
  List.filled_by(4 * most_spots, _ => rng.float())
}

// Where a ray's random numbers start depends on how many the earlier rays took. So the rays have to
// be followed in order, and can't be shared among cores or vector lanes.
simd fn follow_rays(scene: Scene, position: Position, listener: Listener, edit shape: Shape) {
  sights = View.new(scene.walls, position.cell)
  var crossings = CrossingTable.new(), spots = Spots.new(), drawn: Size = 0
  for number, launch in launches {
    if spots.room() < longest_life { listener.hear_spots(edit spots, edit shape) }

    var ray = Ray.new(position.cell, launch)
    var energy = energies[Int(position.heading)][number], travelled = 0.0
    while energy > faintest and listener.delay_of(travelled) < F64(response_length) {
      landing = ray.fly(scene, sights, position.cell, edit crossings)
      if landing.sight == :doorway { break }

      travelled += landing.distance
      if landing.sight == :seen {
        (phase, depth) = (draws[drawn], draws[drawn + 1])
        spots.push(Spot {
          point: ray.point(),
          across: landing.across,
          energy,
          travelled,
          phase,
          depth,
        })

        drawn += 2
      }

      energy *= reflected
      if draws[drawn] < roughness {
        ray.scatter(landing, 2.0 * draws[drawn + 1] - 1.0)
        drawn += 2
      } else {
        ray.reflect(landing)
        drawn += 1
      }
    }
  }

  listener.hear_spots(edit spots, edit shape)
}
