// Measures a room by its cells alone, so that tests know what the echoes should say.
import ./grid { Position }
import ./room { Room }

// Returns how many cells of floor are straight ahead, and whether the doorway comes after them.
pub fn look_ahead(room: Room, position: Position) -> (Int, Bool) {
  var cells = 0, cell = position.cell.next(position.heading)
  while room.is_floor(cell) { (cells, cell) = (cells + 1, cell.next(position.heading)) }
  (cells, room.is_doorway(cell))
}
