// The listener's time in one room: where they are, where they've been, and what it has cost them.
import ./grid { Cell, Heading, Position }
import ./room { Room }

pub const full_marks = 100
pub const least_marks = 10
pub const click_cost = 1
pub const extra_step_cost = 2
pub const bump_cost = 10

pub type Visit {
  pub readonly room: Room,
  pub readonly position: Position,
  pub readonly start: Cell,
  pub readonly fewest_steps: Size,
  pub readonly trail: List<Cell> = [],  // The cell that each step led to.
  pub readonly clicks: Size = 0,
  pub readonly bumps: Size = 0,
}
  // The listener is never inside a wall, and never has been.
  claim @room.is_open(@position.cell)
  claim @room.is_open(@start) and every cell in @trail { @room.is_open(cell) }

pub type Step = moved | bumped

pub fn Visit.new(take room: Room, position: Position) -> Visit {
  proved require room.is_open(position.cell)

  fewest_steps = room.way_out(position.cell).size - 1
  Visit { room, position, start: position.cell, fewest_steps }
}

pub fn Visit.turn(edit self, eighths: Int) { @position.heading = @position.heading.turned(eighths) }

pub fn Visit.count_click(edit self) { @clicks += 1 }

// Steps one cell in any direction, without turning. Only a wall in that cell can prevent it.
pub fn Visit.step(edit self, way: Heading) -> Step {
  claim identical(@room, old @room) and @position.heading == old @position.heading
  claim (result == :moved) == @room.is_open((old @position.cell).next(way))
  claim @position.cell
    == if result == :moved { (old @position.cell).next(way) } else { old @position.cell }
  claim @start == old @start
  claim @trail == if result == :moved { old @trail + [@position.cell] } else { old @trail }

  target = @position.cell.next(way)
  if not @room.is_open(target) {
    @bumps += 1
    return :bumped
  }

  @position.cell = target
  @trail.push(target)
  :moved
}

pub fn Visit.has_escaped(self) -> Bool { @room.is_doorway(@position.cell) }

// Wherever the listener has wandered, this is a walk from there to the doorway.
pub fn Visit.way_out(self) -> List<Cell> {
  claim never panics
  claim result.size > 0
    and result[0] == @position.cell
    and @room.is_doorway(result[result.size - 1])
  claim every cell in result { @room.is_open(cell) }
  claim every i in 1..result.size {
    room.is_neighbor(result[i - 1], result[i]) and not @room.is_doorway(result[i - 1])
  }

  @room.way_out(@position.cell)
}

pub fn Visit.score(self) -> Int {
  if not @has_escaped() { return 0 }

  extra_steps = @trail.size - @fewest_steps
  cost = @clicks * click_cost + extra_steps * extra_step_cost + @bumps * bump_cost
  max(full_marks - cost, least_marks)
}
