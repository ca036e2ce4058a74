import ./plain

test "every room of any game can be left by turning and stepping, for full marks" (seed: u64) {
  var game = Game.new(seed, 4)
  for _ in 0..4 { expect game.walk_out().outcome == :surprise }
  last = game.walk_out()
  expect last.outcome == :game_over and last.text.contains("You scored 500 of 500.")
}

test "a seed gives the same rooms however the earlier ones were played" {
  var idle = Game.new(7, 4), busy = Game.new(7, 1)
  _ = idle.obey(:light)
  _ = busy.obey(:click)
  _ = busy.walk_out()
  expect idle.obey(:light).text == busy.obey(:light).text
  expect (idle.score, busy.score) == (0, 99)
}

test "stepping back keeps the heading, and left undoes right" {
  var game = Game.new(7, 4)
  before = game.visit.position
  for command in [Command.right, :left, :back, :forward] {
    expect game.obey(command).outcome == :as_expected
  }

  expect game.visit.position == before and game.visit.trail.size == 2
}

fn Game.obey_all(edit self, line: Str) {
  for command in commands.parse(line) { _ = @obey(command) }
}

test "a replay has the click's own heading and sketch, wherever the player has gone" {
  var game = Game.new(3, 4)
  clicked = game.obey(:click).text
  game.obey_all("rrf")
  expect game.obey(:replay).text == clicked.replace("You click,", "Your last click again,")
}

test "there's no last click before the first in each room" {
  var game = Game.new(3, 4)
  game.obey_all(each("", "rf", "c light", "cm light"))
  command = each(Command.replay, :mark, :versus)
  expect not game.would_sound(command)
  expect game.obey(command) == say("You haven't clicked in this room.\n", :surprise)
}

test "a comparison needs a mark" {
  var game = Game.new(3, 4)
  game.obey_all("c")
  expect not game.would_sound(:versus)
  expect game.obey(:versus) == say("You haven't marked a click.\n", :surprise)
}

test "a replay or a click after a comparison has the click's sound" {
  var game = Game.new(3, 4), idle = Game.new(3, 4)
  (busy_line, idle_line) = each(("cmrcvp", "crc"), ("cmrcvc", "crcc"))
  game.obey_all(busy_line)
  idle.obey_all(idle_line)
  expect plain.file(game.sound()) == plain.file(idle.sound())
}
