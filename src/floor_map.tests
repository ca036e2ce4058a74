import random
import ./drawn
import ./grid { Heading, Position }
import ./stages

const corridor = """
  #######
  D.....#
  D###..#
  #######
  """

test "the map shows where the listener went, and the way out from there" {
  var walker =
    Visit.new(drawn.room(corridor), Position { cell: Cell { x: 5, y: 2 }, heading: :north })
  _ = walker.step(:west)
  _ = walker.step(:northwest)
  expect draw(walker) == """
      ██████████████
      * * * ↑ · · ██
        ██████o S ██
      ██████████████
      S start   o your steps   ↑ you   * the way out

    """
}

// Returns the two characters at a cell's place, after the margin. A line may end before them.
fn shown_at(map: Str, first: Cell, cell: Cell) -> Text {
  line = map.lines()[cell.y - first.y].char_list()
  column = 2 + 2 * (cell.x - first.x)
  "{line.get(column) else ' '}{line.get(column + 1) else ' '}"
}

test "after any walk, the start, every step and the whole way out can be read from the map" (
  seed: u64,
  stage: stages.Stage,
  heading: Heading,
  wandering: List<Heading>,
) {
  var rng = random.new(seed)
  room = stages.invent_room(edit rng, stage)
  start = stages.choose_start(edit rng, room)
  var walker = Visit.new(room, Position { cell: start, heading }), steps = List<Cell>()

  // Like a listener who turns back, it may go part of the way out first, or even all of it.
  toward = room.way_out(start)
  ways = List.filled_by(rng.below(toward.size), i => {
    Heading.all.first_where(way => toward[i].next(way) == toward[i + 1]) else panic("it's a step")
  })

  for way in ways + wandering {
    if not walker.has_escaped() and walker.step(way) == :moved { steps.push(walker.position.cell) }
  }

  (map, way_out, (first, last)) = (draw(walker), walker.way_out(), room.bounds())
  var open = 0
  for y in first.y..=last.y {
    for x in first.x..=last.x {
      cell = Cell { x, y }
      shown = shown_at(map, first, cell)
      expect (shown == "██") == not room.is_open(cell)
      open += Int(room.is_open(cell))
      if cell == walker.position.cell {
        expect shown == "{"↑↗→↘↓↙←↖".char_list()[Int(heading)]} "
      } else {
        expect shown.starts_with("S") == (cell == start)
        expect shown.starts_with("o") == (steps.has(cell) and cell != start)
        expect shown.has('*') == way_out.has(cell)
      }
    }
  }

  expect open == room.open_cells().size
}
