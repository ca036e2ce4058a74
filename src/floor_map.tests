import ./drawn
import ./grid { Position }

const corridor = """
  #######
  D.....#
  D###..#
  #######
  """

test "the map shows where the player went, and the way out from there" {
  var walker =
    Visit.new(drawn.room(corridor), Position { cell: Cell { x: 5, y: 2 }, heading: :north })
  _ = walker.step(:west)
  _ = walker.step(:northwest)
  expect draw(walker) == """
      ██████████████
      * * * ↑ · · ██
        ██████o S ██
      ██████████████
      S start   o your steps   ↑ you   * the way out

    """
}
