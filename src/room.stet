// A room in which every open cell leads to the doorway.
import ./grid { Cell, Heading, is_step }

// How far a cell is from the doorway, and which way the first of those steps goes.
data Route { steps: Size, way: Heading }

// A cell that has no route is solid, so a room can't have a place that's shut in.
pub type Room { routes: Map<Cell, Route>, doorway: Set<Cell> }
  claim leads_to(@routes, @doorway)

// Every route starts in the doorway, or else has a first step that gets one nearer to it.
spec fn leads_to(routes: Map<Cell, Route>, doorway: Set<Cell>) -> Bool {
  every cell, route in routes {
    if route.steps == 0 {
      doorway.has(cell)
    } else {
      not doorway.has(cell) and any next, onward in routes {
        is_step(cell, route.way, next) and onward.steps == route.steps - 1
      }
    }
  }
}

// All of the doorway has a route, and nothing else does but floor.
spec fn lies_between(routes: Map<Cell, Route>, floor: Set<Cell>, doorway: Set<Cell>) -> Bool {
  (every cell in doorway { routes.has(cell) })
    and every cell, _ in routes { doorway.has(cell) or floor.has(cell) }
}

// All the floor that's a step from this cell has a route.
spec fn is_explored(routes: Map<Cell, Route>, floor: Set<Cell>, cell: Cell) -> Bool {
  every near in floor {
    every way: Heading {
      if is_step(cell, way, near) { routes.has(near) }
    }
  }
}

// Searches outward from the doorway. Any floor that the search doesn't reach is filled in.
pub fn Room.new(floor: Set<Cell>, take doorway: Set<Cell>) -> Room {
  claim every cell: Cell { result.is_doorway(cell) == (old doorway).has(cell) }
  claim every cell in old doorway { result.is_open(cell) }
  claim every cell: Cell {
    if result.is_floor(cell) { floor.has(cell) }
  }

  claim every cell: Cell {
    if result.is_open(cell) { is_explored(result.routes, floor, cell) }
  }

  var routes = Map<Cell, Route>(), queue = Deque<Cell>()
  for cell in doorway {
    invariant every known, route in routes { route.steps == 0 and doorway.has(known) }
    invariant every door in doorway { _rest.has(door) or routes.has(door) }
    invariant every known, _ in routes { queue.items().has(known) }

    routes[cell] = Route { steps: 0, way: :north }
    queue.push_back(cell)
  }

  while queue.pop_front() is some(cell) {
    invariant leads_to(routes, doorway) and lies_between(routes, floor, doorway)
    invariant every known, _ in routes {
      queue.items().has(known) or is_explored(routes, floor, known)
    }

    route = routes.get(cell) else panic("a cell is queued only once it has a route")
    steps = route.steps + 1
    for tried, heading in Heading.all {
      invariant leads_to(routes, doorway) and lies_between(routes, floor, doorway)
      invariant every known, _ in routes {
        known == cell or queue.items().has(known) or is_explored(routes, floor, known)
      }

      invariant every near in floor {
        every way: Heading {
          if Int(way) < tried and is_step(cell, way, near) { routes.has(near) }
        }
      }

      invariant routes.get(cell) is some(known) and known.steps == steps - 1

      neighbor = cell.next(heading)
      if routes.get(neighbor) is some(found) {
        // Of two equally short routes, the one that starts straight looks less like a detour.
        if found.steps == steps and grid.sides.has(heading) {
          routes[neighbor] = Route { steps, way: heading.opposite() }
        }
      } else if floor.has(neighbor) {
        routes[neighbor] = Route { steps, way: heading.opposite() }
        queue.push_back(neighbor)
      }
    }
  }

  Room { routes, doorway }
}

pub fn Room.is_open(self, cell: Cell) -> Bool { @routes.has(cell) }

pub fn Room.is_doorway(self, cell: Cell) -> Bool { @doorway.has(cell) }

pub fn Room.is_floor(self, cell: Cell) -> Bool { @is_open(cell) and not @is_doorway(cell) }

// Says that all of the floor is within this many cells of the origin, to the east and south.
pub spec fn Room.fits(self, size: Int) -> Bool {
  every cell: Cell {
    if @is_floor(cell) { cell.is_within(size, size) }
  }
}

// Lists the doorway first, and then the floor from the nearest cell to the furthest.
pub fn Room.open_cells(self) -> List<Cell> { @routes.keys() }

pub fn Room.floor(self) -> List<Cell> {
  claim every cell: Cell { result.has(cell) == @is_floor(cell) }

  @open_cells().filter(cell => not @is_doorway(cell))
}

// Returns the northwest and southeast corners of a rectangle that holds the room and its walls.
pub fn Room.bounds(self) -> (Cell, Cell) {
  claim every size: Size {
    if @fits(size) {
      min(result.0.x, result.0.y) >= -1 and max(result.1.x, result.1.y) <= size
    }
  }

  claim result.0.x < result.1.x and result.0.y < result.1.y

  floor = @floor()
  var first = floor[0], last = floor[0]
  for cell in floor {
    first = Cell { x: min(first.x, cell.x), y: min(first.y, cell.y) }
    last = Cell { x: max(last.x, cell.x), y: max(last.y, cell.y) }
  }

  (first.next(:northwest), last.next(:southeast))
}

// Returns a shortest walk from an open cell to the doorway, including both of its ends.
pub fn Room.way_out(self, start: Cell) -> List<Cell> {
  proved require @is_open(start)
  claim terminates
  claim never panics
  claim result.size > 0 and result[0] == start and @is_doorway(result[result.size - 1])
  claim every cell in result { @is_open(cell) }
  claim every i in 1..result.size {
    is_neighbor(result[i - 1], result[i]) and not @is_doorway(result[i - 1])
  }

  var walk: List<Cell> = [start], cell = start
  while @routes.get(cell) is some(route) and route.steps > 0 {
    invariant @is_open(cell) and walk.size > 0 and walk[0] == start and walk[walk.size - 1] == cell
    invariant every passed in walk { @is_open(passed) }
    invariant every i in 1..walk.size {
      is_neighbor(walk[i - 1], walk[i]) and not @is_doorway(walk[i - 1])
    }

    decreases @routes.get(cell)?.steps else 0

    cell = cell.next(route.way)
    walk.push(cell)
  }

  walk
}

pub spec fn is_neighbor(a: Cell, b: Cell) -> Bool {
  any way: Heading { is_step(a, way, b) }
}
