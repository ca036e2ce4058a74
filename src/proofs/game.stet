// A listener who follows the way out, with the game's own commands, always escapes.
part of game

// From any state of a game, turning right and stepping forward is enough to leave the room with
// some points. That leads to the next room, or ends the game if it was the last.
pub fn Game.walk_out(edit self) -> Reply {
  proved require not @visit.has_escaped()
  claim @has_won(old self, result)

  spec before = self
  walk = @visit.way_out()
  for at in 1..walk.size - 1 {
    invariant @is_in_same_room(before) and @visit.position.cell == walk[at - 1]

    @face(walk[at])
    _ = @obey(:forward)
  }

  @face(walk[walk.size - 1])
  @obey(:forward)
}

fn Game.face(edit self, cell: Cell) {
  proved require room.is_neighbor(@visit.position.cell, cell)
  claim @is_in_same_room(old self) and @visit.position.cell == old @visit.position.cell
  claim grid.is_step(@visit.position.cell, @heading(), cell)

  for turns in 0..7 {
    invariant every way: Heading {
      if grid.is_step(@visit.position.cell, way, cell) {
        (Int(way) - Int(@heading())).floor_mod(8) <= 7 - turns
      }
    }

    if @visit.position.cell.next(@heading()) == cell { return }
    _ = @obey(:right)
  }
}
