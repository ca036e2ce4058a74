// Draws a room from above, once the listener has left it or given up.
import ./grid { Cell }
import ./visit { Visit }

const arrows: List<Text> = ["↑", "↗", "→", "↘", "↓", "↙", "←", "↖"]

pub fn draw(visit: Visit) -> Text {
  (first, last) = visit.room.bounds()
  way_out = visit.way_out()
  var text = ""
  for y in first.y..=last.y {
    var line = "  "
    for x in first.x..=last.x { line.add(picture(visit, way_out, Cell { x, y })) }
    text.add("{line.trim_end()}\n")
  }

  you = arrows[Int(visit.position.heading)]
  text
    + "  S start   o your steps   {you} you"
    + if visit.has_escaped() { "\n" } else { "   * the way out\n" }
}

// A cell is two characters wide, which makes it about square and leaves space for two marks.
fn picture(visit: Visit, way_out: [Cell], cell: Cell) -> Text {
  proved require every passed in way_out { visit.room.is_open(passed) }
  claim result.char_count() == 2

  // Only the listener's arrow hides a mark, and no cell has one that it shouldn't.
  claim if cell != visit.position.cell {
    result.has('S') == (cell == visit.start)
      and result.has('o') == (visit.trail.has(cell) and cell != visit.start)
      and result.has('*') == way_out.has(cell)
  }

  if not visit.room.is_open(cell) { return "██" }
  if cell == visit.position.cell { return "{arrows[Int(visit.position.heading)]} " }

  is_way_out = way_out.has(cell)
  if cell == visit.start {
    return if is_way_out { "S*" } else { "S " }
  }

  if visit.trail.has(cell) {
    return if is_way_out { "o*" } else { "o " }
  }

  if is_way_out { return "* " }
  if visit.room.is_doorway(cell) { "  " } else { "· " }
}
