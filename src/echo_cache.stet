// Keeps the responses of the last few positions, and of some that the listener may go to next.
//
// One position's rays can't be shared among cores. So while one core works out the position that's
// needed, the others work out its neighbors, and most moves then find their response ready.
import ./acoustics { Slowdown }
import ./flight { Scene }
import ./grid { Position }
import ./levels { Response }
import ./rays { Walls }
import ./room { Room }

// A fifth position at once would seldom be visited.
const max_at_once = 4

// How many are kept besides those of the latest batch.
const older_kept = 2

// The entries run from the one that's least likely to be needed again.
pub type EchoCache {
  pub readonly scene: Scene,
  pub readonly slowdown: Slowdown,
  entries: List<Entry>,
} where entries.size > older_kept
  // No response is kept under another position, or from another room.
  claim every entry in @entries { entry.is_right(@scene, @slowdown) }

// One with no position is only spare memory.
type Entry { position: Position?, response: Response }

// Says that this is what `acoustics.listen` gives for this scene, position and slowdown.
pub spec fn is_heard(
  response: Response,
  scene: Scene,
  position: Position,
  slowdown: Slowdown,
) -> Bool {
  any spare: Response {
    identical(response, listened(scene, position, slowdown, spare))
  }
}

// Only claims call this, since they need `listen` to have a result.
fn listened(
  scene: Scene,
  position: Position,
  slowdown: Slowdown,
  take spare: Response,
) -> Response? {
  acoustics.listen(scene, position, slowdown, edit spare)
  spare
}

spec fn Entry.is_right(self, scene: Scene, slowdown: Slowdown) -> Bool {
  if @position is some(position) { is_heard(@response, scene, position, slowdown) } else { true }
}

pub spec fn EchoCache.is_for(self, room: Room) -> Bool { identical(@scene.walls, Walls.new(room)) }

pub fn EchoCache.new(room: Room, slowdown: Slowdown, cores: Size) -> EchoCache {
  proved require room.fits(flight.max_size)
  claim result.is_for(room) and result.slowdown == slowdown

  count = cores.clamp(1, max_at_once) + older_kept
  EchoCache {
    scene: Scene.new(Walls.new(room)),
    slowdown,
    entries: List.filled_by(count, _ => Entry { position: none, response: Response.silent() }),
  }
}

// Forgets every response, so that none can be heard in the new room.
pub fn EchoCache.enter(edit self, room: Room) {
  proved require room.fits(flight.max_size)
  claim @is_for(room) and @slowdown == old @slowdown

  @scene = Scene.new(Walls.new(room))
  for edit entry in @entries { entry.position = none }
}

// Makes this position's response the latest.
pub fn EchoCache.move_to(edit self, position: Position) {
  claim is_heard(@latest(), @scene, position, @slowdown)
  claim identical(@scene, old @scene) and @slowdown == old @slowdown

  if @find(position) is some(at) { @entries[at..].rotate_left(1) } else { @listen_near(position) }
}

pub fn EchoCache.latest(self) -> read Response { @entries[@entries.size - 1].response }

fn EchoCache.find(self, position: Position) -> Int? {
  @entries.find_where(entry => entry.position == position)
}

// Replaces the first entries, and moves them to the end, with this position's last.
fn EchoCache.listen_near(edit self, position: Position) {
  claim @entries[@entries.size - 1].position == position

  unknown =
    neighbors(position).filter(near => @scene.walls.is_floor(near.cell) and @find(near) is none)
  wanted = ([position] + unknown).first_items(@entries.size - older_kept).reversed()
  @entries.rotate_left(wanted.size)

  (scene, slowdown) = (@scene, @slowdown)
  @entries.last_items(wanted.size).parallel_each((number, edit entry) => {
    entry.position = wanted[number]
    acoustics.listen(scene, wanted[number], slowdown, edit entry.response)
  })
}

// The likeliest come first.
fn neighbors(position: Position) -> List<Position> {
  Position { cell, heading } = position
  [
    Position { cell, heading: heading.turned(1) },
    Position { cell, heading: heading.turned(-1) },
    Position { cell: cell.next(heading), heading },
    Position { cell, heading: heading.turned(2) },
    Position { cell, heading: heading.turned(-2) },
    Position { cell: cell.next(heading.opposite()), heading },
  ]
}
