// Keeps the responses of the last few positions, and of some that the player may go to next.
//
// One position's rays can't be shared among cores. So while one core works out the position that's
// needed, the others work out its neighbors, and most moves then find their response ready.
import ./acoustics { Slowdown }
import ./flight { Scene }
import ./grid { Position }
import ./levels { Response }
import ./rays { Walls }
import ./room { Room }

// A fifth position at once would seldom be visited.
const max_at_once = 4

// How many are kept besides those of the latest batch.
const older_kept = 2

// The entries run from the one that's least likely to be needed again.
pub type EchoCache { scene: Scene, slowdown: Slowdown, entries: List<Entry> }
  where entries.size > older_kept

// One with no position is only spare memory.
type Entry { position: Position?, response: Response }

pub fn EchoCache.new(room: Room, slowdown: Slowdown, cores: Size) -> EchoCache {
  proved require room.fits(flight.max_size)

  count = cores.clamp(1, max_at_once) + older_kept
  EchoCache {
    scene: Scene.new(Walls.new(room)),
    slowdown,
    entries: List.filled_by(count, _ => Entry { position: none, response: Response.silent() }),
  }
}

// Forgets every response, so that none can be heard in the new room.
pub fn EchoCache.enter(edit self, room: Room) {
  proved require room.fits(flight.max_size)

  @scene = Scene.new(Walls.new(room))
  for edit entry in @entries { entry.position = none }
}

pub fn EchoCache.response(edit self, position: Position) -> edit Response {
  if @find(position) is some(at) { @entries[at..].rotate_left(1) } else { @listen_near(position) }
  @entries[@entries.size - 1].response
}

fn EchoCache.find(self, position: Position) -> Int? {
  @entries.find_where(entry => entry.position == position)
}

// Replaces the first entries, and moves them to the end, with this position's last.
fn EchoCache.listen_near(edit self, position: Position) {
  unknown =
    neighbors(position).filter(near => @scene.walls.is_floor(near.cell) and @find(near) is none)
  wanted = ([position] + unknown).first_items(@entries.size - older_kept).reversed()
  @entries.rotate_left(wanted.size)

  (scene, slowdown) = (@scene, @slowdown)
  @entries.last_items(wanted.size).parallel_each((number, edit entry) => {
    entry.position = wanted[number]
    acoustics.listen(scene, wanted[number], slowdown, edit entry.response)
  })
}

// The likeliest come first.
fn neighbors(position: Position) -> List<Position> {
  Position { cell, heading } = position
  [
    Position { cell, heading: heading.turned(1) },
    Position { cell, heading: heading.turned(-1) },
    Position { cell: cell.next(heading), heading },
    Position { cell, heading: heading.turned(2) },
    Position { cell, heading: heading.turned(-2) },
    Position { cell: cell.next(heading.opposite()), heading },
  ]
}
