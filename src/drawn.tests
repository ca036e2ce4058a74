import ./grid { Cell }
import ./room { Room }

// Makes a room from a picture in which '.' is floor and 'D' is doorway.
pub fn room(picture: Str) -> Room {
  var floor = Set<Cell>(), doorway = Set<Cell>()
  for y, line in picture.lines() {
    for x, mark in line.bytes {
      if mark == '.' { floor.add(Cell { x, y }) }
      if mark == 'D' { doorway.add(Cell { x, y }) }
    }
  }

  Room.new(floor, doorway)
}
