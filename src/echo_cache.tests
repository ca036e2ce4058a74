import random
import ./grid { Cell, Heading }
import ./real
import ./stages

test "wherever the listener wanders, the response is that of where they are" {
  set_time_limit(120s)
  var rng = random.new(8)
  rooms = List.filled_by(2, _ => stages.invent_room(edit rng, :cellar))
  var cache = EchoCache.new(rooms[0], 1, each(1, 2, 4, 64))
  for room in rooms {
    // Each room starts where the last one's entries are.
    cache.enter(room)
    var position = Position { cell: Cell { x: 1, y: 1 }, heading: :north }
    for move in "crlllbrrblfr".bytes {
      position = match move {
        'l' => Position { ..position, heading: position.heading.turned(-1) }
        'r' => Position { ..position, heading: position.heading.turned(1) }
        'f' => Position { ..position, cell: position.cell.next(position.heading) }
        'b' => Position { ..position, cell: position.cell.next(position.heading.opposite()) }
        else => position
      }

      cache.move_to(position)
      expect real.taps(cache.latest()) == real.taps(real.echoes(room, position, 1))
    }

    cache.move_to(Position { cell: Cell { x: 1, y: 1 }, heading: :north })
  }
}

test "with four cores, a turn or a step from a new position finds its response ready" {
  var rng = random.new(8)
  var cache = EchoCache.new(stages.invent_room(edit rng, :cellar), 4, 4)
  position = Position { cell: Cell { x: 2, y: 2 }, heading: Heading.east }
  cache.move_to(position)
  expect neighbors(position)[..3].all(near => cache.find(near) is not none)
}
