import ./clicks
import ./plain
import ./plain_acoustics
import ./real

test "every room of any game can be left by turning and stepping, for full marks" (seed: u64) {
  var game = Game.new(seed, 4)
  for _ in 0..4 { expect game.walk_out().outcome == :surprise }
  last = game.walk_out()
  expect last.outcome == :game_over and last.text.contains("You scored 500 of 500.")
}

test "a seed gives the same rooms however the earlier ones were played" {
  var idle = Game.new(7, 4), busy = Game.new(7, 1)
  _ = idle.obey(:light)
  _ = busy.obey(:click)
  _ = busy.walk_out()
  expect idle.obey(:light).text == busy.obey(:light).text
  expect (idle.score, busy.score) == (0, 99)
}

test "stepping back keeps the heading, and left undoes right" {
  var game = Game.new(7, 4)
  before = game.visit.position
  for command in [Command.right, :left, :back, :forward] {
    expect game.obey(command).outcome == :as_expected
  }

  expect game.visit.position == before and game.visit.trail.size == 2
}

fn Game.obey_all(edit self, line: Str) {
  for command in commands.parse(line) { _ = @obey(command) }
}

test "a replay has the click's own heading and sketch, wherever the listener has gone" {
  var game = Game.new(3, 4)
  clicked = game.obey(:click)
  game.obey_all("rrf")
  expect game.obey(:replay) == show("Your last click again, facing east.\n", clicked.drawing)
}

test "there's no last click before the first in each room" {
  var game = Game.new(3, 4)
  game.obey_all(each("", "rf", "c light", "cm light"))
  command = each(Command.replay, :mark, :versus)
  expect not game.would_sound(command)
  expect game.obey(command) == say("You haven't clicked in this room.\n", :surprise)
}

test "a comparison needs a mark" {
  var game = Game.new(3, 4)
  game.obey_all("c")
  expect not game.would_sound(:versus)
  expect game.obey(:versus) == say("You haven't marked a click.\n", :surprise)
}

test "a replay or a click after a comparison has the click's sound" {
  var game = Game.new(3, 4), idle = Game.new(3, 4)
  (busy_line, idle_line) = each(("cmrcvp", "crc"), ("cmrcvc", "crcc"))
  game.obey_all(busy_line)
  idle.obey_all(idle_line)
  expect real.file(game.sound()) == real.file(idle.sound())
}

// Returns the first `length` samples of a room's train number `count`, as they're heard where the
// listener stands. By default that's its first click.
fn Game.plain_side(self, count: Int, slowdown: Slowdown, length: Size = 176) -> plain.Side {
  var tongue = start_visit(@seed, @stage).1
  for _ in 1..count { _ = clicks.train(edit tongue) }
  click = copy plain.samples(clicks.train(edit tongue))[..length]
  echoes = plain_acoustics.echoes(@visit.room, @visit.position, slowdown)
  plain.Side {
    left: plain.convolve(click, echoes.left),
    right: plain.convolve(click, echoes.right),
    usual: echoes.direct_gain * 127,
  }
}

fn would_clip(side: plain.Side) -> Bool {
  (side.left + side.right).any(sum => sum.abs() > side.usual)
}

test "each half is that click with the echoes of where it was made, even in an earlier room" {
  set_time_limit(120s)
  var game = Game.new(3, 4)
  game.obey_all("cmrc")
  mark = game.plain_side(2, 4)
  game.obey_all("rfm light ccc")
  last = game.plain_side(3, 4)
  game.obey_all("lbv")
  expect mark.left.size == 88_375 and not would_clip(mark) and not would_clip(last)
  expect real.file(game.sound()) == plain.versus([mark, last])
}

test "an echo that would clip turns down the whole comparison, whichever half it's in" {
  set_time_limit(120s)
  var game = Game.new(73, 1)
  game.obey_all("cm")
  quiet = game.plain_side(1, 1)
  game.obey_all("rrfllcv")
  loud = game.plain_side(2, 1)
  expect would_clip(loud) and not would_clip(quiet)
  expect real.file(game.sound()) == plain.versus([quiet, loud])

  game.obey_all("mrrbllcv")
  expect real.file(game.sound()) == plain.versus([loud, game.plain_side(3, 1)])
}

test "replaying, marking and comparing change nothing about the rest of any game" (seed: u64) {
  set_time_limit(120s)
  var rng = random.new(seed), busy = Game.new(seed, 1), idle = Game.new(seed, 1)
  moves = [Command.click, :click, :left, :right, :forward, :back, :light]
  for _ in 0..5 {
    for _ in 0..rng.below(3) {
      extra = [Command.replay, :mark, :versus][rng.below(3)]
      has_sound = busy.would_sound(extra)
      expect has_sound == (busy.obey(extra).outcome == :as_expected and extra != :mark)
    }

    move = moves[rng.below(moves.size)]
    expect busy.obey(move) == idle.obey(move)
    expect busy.visit.position == idle.visit.position and busy.score == idle.score
    if move == :click { expect busy.sound() == idle.sound() }
  }

  expect busy.walk_out() == idle.walk_out()
}

// The plain model doesn't round its scale to a whole number, so a sample may differ by one.
fn expect_within_one(sound: Wav, exact: [u8]) {
  file = real.file(sound)
  expect file.size == exact.size and file[..44] == exact[..44]
  wanted = plain.samples_in(exact)
  for slot, sample in plain.samples_in(file) { expect (sample - wanted[slot]).abs() <= 1 }
}

// Facing north, the corner's echo would clip from a volume of 90. Facing east, it would from 121.
test "the volume scales a click, a comparison and a replay, which are turned down only to fit" {
  set_time_limit(120s)
  (line, volumes) = each(("rrfllc", [10, 89, 90, 150]), ("rrfc", [50, 120, 121, 150]))
  var usual = Game.new(73, 1)
  usual.obey_all("cm")
  start = usual.plain_side(1, 1)
  usual.obey_all(line)
  (corner, train) = (usual.plain_side(2, 1), usual.plain_side(2, 1, clicks.train_length))

  for number, volume in volumes {
    var game = Game.new(73, 1, 3, volume)
    game.obey_all("cm" + line)
    whole = train.at_volume(volume)
    expect would_clip(whole) == (number >= 2)
    expect_within_one(game.sound(), plain.wav(whole.left, whole.right, whole.usual))

    clicked = real.file(game.sound())
    game.obey_all("v")
    halves = [start.at_volume(volume), corner.at_volume(volume)]
    expect_within_one(game.sound(), plain.versus(halves))
    game.obey_all("p")
    expect real.file(game.sound()) == clicked
  }
}

test "the volume changes no reply or score in any game" (seed: u64, volume: Percent) {
  set_time_limit(120s)
  var rng = random.new(seed), usual = Game.new(seed, 1), other = Game.new(seed, 1, 1, volume)
  moves = ["l", "r", "ffffffff", "b", "light"]
  line = "cm {moves[rng.below(moves.size)]} {moves[rng.below(moves.size)]} cvp"
  for command in commands.parse(line) { expect other.obey(command) == usual.obey(command) }
  expect other.walk_out() == usual.walk_out()
}
