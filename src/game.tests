test "every room of any game can be left by turning and stepping, for full marks" (seed: u64) {
  var game = Game.new(seed, 4)
  for _ in 0..4 { expect game.walk_out().outcome == :surprise }
  last = game.walk_out()
  expect last.outcome == :game_over and last.text.contains("You scored 500 of 500.")
}

test "a seed gives the same rooms however the earlier ones were played" {
  var idle = Game.new(7, 4), busy = Game.new(7, 1)
  _ = idle.obey(:light)
  _ = busy.obey(:click)
  _ = busy.walk_out()
  expect idle.obey(:light).text == busy.obey(:light).text
  expect (idle.score, busy.score) == (0, 99)
}

test "stepping back keeps the heading, and left undoes right" {
  var game = Game.new(7, 4)
  before = game.visit.position
  for command in [Command.right, :left, :back, :forward] {
    expect game.obey(command).outcome == :as_expected
  }

  expect game.visit.position == before and game.visit.trail.size == 2
}
