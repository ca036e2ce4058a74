import random
import ./drawn
import ./stages { Stage }

const closet = """
  #D##
  #..#
  #..#
  ####
  """

fn in_closet() -> Visit {
  Visit.new(drawn.room(closet), Position { cell: Cell { x: 2, y: 2 }, heading: :north })
}

test "clicks, extra steps and bumps each cost points" {
  var visit = in_closet()
  visit.count_click()
  expect visit.step(:east) == :bumped
  for way in [Heading.west, :north, :north] {
    expect visit.score() == 0
    expect visit.step(way) == :moved
  }

  expect visit.score() == 100 - 1 - 10 - 2
}

test "getting out is always worth something" {
  var visit = in_closet()
  for _ in 0..50 { _ = visit.step(:south) }
  _ = visit.step(:north)
  _ = visit.step(:northwest)
  expect visit.score() == 10
}

test "after any wandering, the way out can be walked and earns at most full marks" (
  seed: u64,
  stage: Stage,
  wandering: List<Heading>,
) {
  var rng = random.new(seed)
  room = stages.invent_room(edit rng, stage)
  var visit =
    Visit.new(room, Position { cell: stages.choose_start(edit rng, room), heading: :east })
  for way in wandering {
    if not visit.has_escaped() { _ = visit.step(way) }
  }

  walk = visit.way_out()
  for cell in walk[1..] {
    way = Heading.all.first_where(heading => visit.position.cell.next(heading) == cell)
    expect visit.step(way else panic("each cell is next to the last")) == :moved
  }

  expect visit.has_escaped() and visit.trail.size >= visit.fewest_steps
  expect 10 <= visit.score() <= 100
  if wandering.is_empty() { expect visit.score() == 100 }
}
